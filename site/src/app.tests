import test_tabs { css, wait }
import ./art/layout
import ./art/point { Point }
import ./canvas { Canvas, paint_at }
import ./diner { open_page }
import ./rules/dishes { noodles_of_dish_7 }

with test_tabs

test "the page opens on a plate with a heap of red sauce" {
  tab = open_page("/", frame_rate: 60)
  wait(100ms)
  sauce = Canvas(tab).color_at(Point { x: 0.3 * layout.width, y: 0.5 * layout.height })
  expect sauce.a == 255 and sauce.r > 2 * sauce.g
}

test "on a phone, the dish and its buttons fit on one screen" {
  tab = open_page("/?dish=7")
  tab.resize(360, 700)
  diner.ask(tab, "")
  diner.ask(tab, "5-11")
  expect not tab.overflows_horizontally(css("html"))
  button = tab.bounding_box("Name the noodles")
  expect button.y + button.height <= 700.0 and tab.bounding_box(css("canvas")).y > 0.0
  expect tab.bounding_box("End 1").width >= 40.0
}

test "at any width from the smallest phone's, nothing sticks out and no pair is split" {
  set_time_limit(120s)
  tab = open_page("/?dish=7")
  diner.ask(tab, "")
  diner.ask(tab, "13-15")
  for width in [320, 336, 352, 353, 390, 832, 833, 1280] {
    tab.resize(width, 700)
    expect not tab.overflows_horizontally(css("html"))
    expect not tab.overflows_horizontally(css(".moves"))
    expect tab.bounding_boxes(css(".pairs span")).count(it => it.height < 24.0) == 16
  }
}

test "at 1280 by 800, the whole napkin and the whole plate are in view, and clear of each other" {
  set_time_limit(120s)
  (portion, pair_count) = each(("practice", 15), ("lunch", 45), ("dinner", 120))
  tab = open_page("/?dish=4242&portion={portion}")
  tab.resize(1280, 800)
  squares = tab.bounding_boxes(css(".square"))
  for box in squares + [tab.bounding_box(css("canvas")), tab.bounding_box(css(".reason"))] {
    expect box.x >= 0.0 and box.x + box.width <= tab.bounding_box(css(".pad")).x
    expect box.y >= 0.0 and box.y + box.height <= 800.0
  }

  canvas = Canvas(tab)
  expect squares.size == pair_count
  for box in squares {
    nearest_corner = canvas.point_under(Point { x: box.x + box.width, y: box.y })
    expect box.width >= 24.0 and (nearest_corner - layout.center).length() > layout.plate_radius
  }
}

test "on the smallest phone, a finger can press any pair, and its reason is in view" {
  set_time_limit(120s)
  tab = open_page("/?dish=4242", screen: (320, 568), has_touch: true)
  diner.ask(tab, "")
  squares = tab.bounding_boxes(css(".square"))
  expect squares.count(it => min(it.width, it.height) >= 30.0 and it.x + it.width <= 320.0) == 120
  for pair in ["1–2", "15–16"] {
    // Scrolling takes a person a moment. A tap at once, in the same spot, would be a double press.
    wait(1s)
    tab.tap(diner.square(pair))
    reason = tab.bounding_box(css(".reason", showing: "{pair} is ruled out."))
    expect reason.y >= 0.0 and reason.y + reason.height <= 568.5
  }
}

test "at any width, the napkin's marks leave the numbers on the joins clear" {
  set_time_limit(120s)
  tab = open_page("/?dish=4242")
  diner.split_a_loop(tab)
  for pairs in ["1-6", "14-15"] { diner.ask(tab, pairs) }
  for width in [320, 360, 390, 833, 1280] {
    tab.resize(width, 700)
    (marks, numbers) =
      (tab.bounding_boxes(css(".chip .stamp")), tab.bounding_boxes(css(".chip .pair")))
    expect marks.size == 8 and numbers.size == 8
    expect not marks.any(mark => numbers.any(number => mark.overlaps(number)))
  }
}

// The look draws its focus ring this far outside a control.
const ring_width = 4.0

test "the notebook leaves room for the ring round whichever test has the focus" {
  set_time_limit(120s)
  tab = open_page("/?dish=7")
  diner.ask(tab, "")
  diner.ask(tab, "5-11")
  for width in [360, 1280, 1920] {
    tab.resize(width, 800)
    list = tab.bounding_box(css(".notebook ol"))
    entries = tab.bounding_boxes(css(".entry"))
    expect entries.size == 2
    for entry in entries {
      expect entry.x - ring_width >= list.x and entry.y - ring_width >= list.y
      expect entry.x + entry.width + ring_width <= list.x + list.width
      expect entry.y + entry.height + ring_width <= list.y + list.height
    }
  }
}

test "no run of random clicks, keys and reloads breaks the page" {
  set_time_limit(300s)
  tab = open_page("/?dish=7&portion={each("practice", "lunch")}")
  tab.run_random_steps(150)
}

test "with reduced motion, the noodles are on the rack at once" {
  tab = open_page("/?dish=7")
  tab.set_reduced_motion(true)
  diner.name(tab, noodles_of_dish_7)
  wait(400ms)
  expect paint_at(tab, Point { x: 920.0, y: 46.0 }) == :noodle
}
