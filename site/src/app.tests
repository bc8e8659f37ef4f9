import test_tabs { wait }
import ./art/layout
import ./art/point { Point }
import ./canvas { Canvas, paint_at }
import ./diner { open_page }
import ./rules/dishes { noodles_of_dish_7 }

with test_tabs

test "the page opens on a plate with a heap of red sauce" {
  tab = open_page("/", frame_rate: 60)
  wait(100ms)
  sauce = Canvas(tab).color_at(Point { x: 0.3 * layout.width, y: 0.5 * layout.height })
  expect sauce.a == 255 and sauce.r > 2 * sauce.g
}

test "no run of random clicks, keys and reloads breaks the page" {
  set_time_limit(300s)
  tab = open_page("/?dish=7&portion={each("practice", "lunch")}")
  tab.run_random_steps(150)
}

test "with reduced motion, the noodles are on the rack at once" {
  tab = open_page("/?dish=7")
  tab.set_reduced_motion(true)
  diner.name(tab, noodles_of_dish_7)
  wait(400ms)
  expect paint_at(tab, Point { x: 920.0, y: 46.0 }) == :noodle
}
