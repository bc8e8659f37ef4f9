// What's painted on the canvas. Reading a number back from it takes hundreds of pixels.
import test_tabs { BrowserTab, css, wait }
import ./art/layout
import ./art/point { Point, along_points }
import ./art/tangle
import ./canvas { Canvas, paint_at }
import ./diner { headline, open_page, picture }
import ./figures { number_at }
import ./rules/dishes { near_miss, noodles_of_dish_7, noodles_of_practice_7 }
import ./rules/samples { paired }

with test_tabs

test "the page opens on a plate with a heap of red sauce" {
  tab = open_page("/", frame_rate: 60)
  wait(100ms)
  sauce = Canvas(tab).color_at(Point { x: 0.3 * layout.width, y: 0.5 * layout.height })
  expect sauce.a == 255 and sauce.r > 2 * sauce.g
}

test "a practice dish shows its noodles, and the fork pulls its loops apart" {
  tab = open_page("/?dish=7&portion=practice", frame_rate: 60)
  wait(200ms)
  for noodle in paired(noodles_of_practice_7).pairs() {
    expect paint_at(tab, along_points(tangle.route(noodle, 6), 0.5)) != :sauce
  }

  diner.ask(tab, "")
  expect headline(tab) == "2 loops in test 1"
    and picture(tab) == "A slate with 2 loops: 1, 6, 5, 2; 3, 4"
}

const tag_font = 38.0

// The middle of the button that a press on this end goes to, in the picture's units.
fn button_at(tab: BrowserTab, number: Int) -> Point {
  box = tab.bounding_box("End {number}")
  Canvas(tab).point_under(Point { x: box.x + box.width / 2.0, y: box.y + box.height / 2.0 })
}

test "each tag on the plate has the number of the end that a press on it picks up" {
  set_time_limit(120s)
  (portion, end_count) = each(("dinner", 16), ("practice", 6))
  tab = open_page("/?dish=7&portion={portion}", frame_rate: 60)
  wait(200ms)
  numbers = List.filled_by(end_count, end => end + 1)
  expect numbers.map(it => number_at(tab, button_at(tab, it), tag_font))
    == numbers.map(it => "{it}")
}

// The fork has circled out of the way by then, and its count hasn't begun to fade.
fn painted_count(tab: BrowserTab) -> Text {
  wait(1400ms)
  number_at(tab, layout.center + Point { y: -14.0 }, 104.0)
}

test "the fork paints each count from 1 to 8, and an earlier test's own when it's asked again" {
  set_time_limit(120s)
  tab = open_page("/?dish=7")

  // Each of these closes one more noodle into a loop by itself.
  for i, noodle in ["", "1-11", "2-4", "3-15", "5-12", "6-8", "7-9", "10-14"] {
    diner.ask(tab, noodle)
    expect painted_count(tab) == "{i + 1}" and headline(tab).starts_with("{i + 1} loop")
  }

  tab.click(css("li:nth-last-child(3) .entry"))
  tab.click("Ask the fork")
  expect painted_count(tab) == "3" and headline(tab) == "3 loops in test 3"
}

// The noodles hang long and short by turns, with an end on each side of the hook.
fn on_hook(tab: BrowserTab, hook: Int) -> Text {
  middle = Point { x: 80.0 + 120.0 * F64(hook), y: if hook % 2 == 0 { 307.0 } else { 241.0 } }
  [-29.0, 29.0].map(x => number_at(tab, middle + Point { x }, 0.8 * tag_font)).join("-")
}

test "each noodle on the rack is tagged with its own two ends" {
  set_time_limit(120s)
  tab = open_page("/?dish=7")
  diner.name(tab, noodles_of_dish_7)
  wait(14s)
  expect List.filled_by(8, hook => on_hook(tab, hook)).join(" ") == noodles_of_dish_7
}

test "the ends keep their numbers on the plate while it draws back" {
  set_time_limit(120s)
  tab = open_page("/?dish=7&portion=practice", screen: (1920, 1200))
  diner.name(tab, noodles_of_practice_7)

  // The plate has got to the back of the table, and the fork has taken 1–6.
  wait(2600ms)
  tags = [2, 3, 4, 5].map(number => {
    at = Point { x: 500.0, y: 684.0 } + (layout.tag_at(number - 1, 6) - layout.center) * 0.62
    number_at(tab, at, 0.62 * tag_font)
  })

  expect tags == ["2", "3", "4", "5"]
}

// The numbers on a ring, clockwise from its left.
fn round_ring(tab: BrowserTab, middle: Point, radius: F64, end_count: Int) -> Text {
  List
    .filled_by(end_count, i => {
      angle = (180.0 + 360.0 * F64(i) / F64(end_count)).to_radians()
      number_at(tab, middle + Point.polar(radius, angle), 0.86 * tag_font)
    })
    .join(" ")
}

test "the slate's rings are tagged with the ends of their loops, in order" {
  set_time_limit(120s)
  tab = open_page("/?dish=7")
  diner.ask(tab, "5-12 2-4 6-11")
  diner.name(tab, near_miss)
  wait(3s)
  expect round_ring(tab, layout.center + Point { x: -210.0 }, 192.0, 10)
    == "1 16 15 14 13 12 5 4 2 3"
  expect round_ring(tab, layout.center + Point { x: 270.0 }, 132.0, 6) == "6 7 8 9 10 11"
}

test "the fork shows its count over the sauce, and then leaves it as it was" {
  tab = open_page("/?dish=7")
  spot = layout.center + Point { x: -130.0 }
  diner.ask(tab, "")
  wait(1s)
  expect paint_at(tab, spot) != :sauce
  wait(2s)
  expect paint_at(tab, spot) == :sauce
}

test "the fork draws a ring for each loop that it counted" {
  tab = open_page("/?dish=7")
  diner.ask(tab, "5-12 2-4 6-11 1-3")
  wait(1400ms)

  // Three rings are a third of a turn apart, starting from the top. This looks at their inner
  // edges.
  spots =
    List.filled_by(6, i => layout.center + Point.polar(99.0, (60.0 * F64(i) - 90.0).to_radians()))
  expect spots.map(spot => paint_at(tab, spot) == :noodle)
    == [true, false, true, false, true, false]
}

test "the slate draws the named pairs as noodles, and the test's pairs as joins" {
  tab = open_page("/?dish=7")
  diner.ask(tab, "5-12 2-4 6-11")
  diner.name(tab, near_miss)
  wait(3s)

  // The ring of ten ends is on the left, with a radius of 192, and it begins with a noodle.
  ring_center = layout.center + Point { x: -210.0 }
  for i in 0..10 {
    between_tags = ring_center + Point.polar(192.0, (180.0 + 36.0 * (F64(i) + 0.5)).to_radians())
    expect paint_at(tab, between_tags) == if i % 2 == 0 { :noodle } else { :cream }
  }
}

test "the fork lifts the noodles one at a time, until all eight hang on the rack" {
  tab = open_page("/?dish=7")
  diner.name(tab, noodles_of_dish_7)
  expect picture(tab) == "The noodles hang on a rack: 1–11, 2–4, 3–15, 5–12, 6–8, 7–9, 10–14, 13–16"
  hooks = List.filled_by(8, i => Point { x: 80.0 + 120.0 * F64(i), y: 46.0 })
  wait(5500ms)
  expect hooks.map(hook => paint_at(tab, hook) == :noodle).find(false) == 3
  wait(8s)
  expect hooks.all(hook => paint_at(tab, hook) == :noodle)
}

test "with reduced motion, the noodles are on the rack at once" {
  tab = open_page("/?dish=7")
  tab.set_reduced_motion(true)
  diner.name(tab, noodles_of_dish_7)
  wait(400ms)
  expect paint_at(tab, Point { x: 920.0, y: 46.0 }) == :noodle
}

test "a join is drawn over the sauce, until it's loosened" {
  tab = open_page("/", frame_rate: 60)
  pinch = layout.on_join(2, 7, 16, 0.5)
  diner.join(tab, "3-8")
  wait(1s)
  expect paint_at(tab, pinch) == :cream
  tab.click("Loosen")
  wait(1s)
  expect paint_at(tab, pinch) == :sauce
}

test "each join is painted in a color of its own, which both of its tags wear" {
  tab = open_page("/?dish=7")
  knotted = "1-13 2-10 3-12 4-11 5-14 6-9 7-8 15-16"
  diner.join(tab, knotted)
  wait(2s)
  collars = List.filled_by(16, end => {
    outward = Point.polar(layout.tag_radius + 5.0, layout.end_angle(end, 16))
    Canvas(tab).color_at(layout.tag_at(end, 16) + outward)
  })

  for end, color in collars {
    expect collars[paired(knotted).partner(end)] == color and collars.count(it => it == color) == 2
  }
}
