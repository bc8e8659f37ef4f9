// The layout: the page fits every screen from 320 pixels up, and nothing is cut off or covered.
import test_tabs { BoundingBox, BrowserTab, css, role, wait }
import ./art/layout
import ./art/point { Point }
import ./canvas { Canvas }
import ./diner { is_inside, joins, listed, open_page, put_away }
import ./rules/dishes { first_test, noodles_of_dish_4242, second_test, third_test }
import ./scrolling { ring_width }

with test_tabs

// These have the narrowest width of each layout in screens.css, the widths just below some of
// those, common phones, and phones on their sides.
const screens = [
  (320, 568), (320, 640), (320, 700), (336, 700), (344, 640), (352, 700), (353, 640), (353, 700),
  (360, 640), (360, 700), (360, 800), (375, 640), (390, 640), (390, 700), (400, 700), (401, 640),
  (401, 700), (417, 640), (545, 640), (568, 320), (832, 700), (833, 390), (833, 640), (833, 700),
  (1200, 608), (1280, 700), (1280, 720), (1280, 800), (1920, 800),
]

fn on_every_screen(tab: BrowserTab, check: fn(BoundingBox)) {
  for (width, height) in screens {
    tab.resize(width, height)
    check(screen_of(width, height))
  }
}

fn screen_of(width: Int, height: Int) -> BoundingBox {
  BoundingBox { x: 0.0, y: 0.0, width: F64(width), height: F64(height) }
}

const menu_labels = ["Practice", "10 ends", "16 ends", "New dish", "Share this dish", "How to play"]

test "on a phone, a bad link's warning, the whole menu and the help are on the screen" {
  set_time_limit(180s)
  (width, height) = each(screens.filter(it => it.0 <= 390))
  tab = open_page("/?dish=4242.", screen: (width, height), has_touch: true)
  wait(1s)
  expect not tab.overflows_horizontally(css("html"))
  warning = tab.bounding_box(css(".toast", showing: "That link doesn't name a dish"))
  expect is_inside(warning, screen_of(width, height))
  for label in menu_labels {
    button = tab.bounding_box(label)
    expect is_inside(button, screen_of(width, height)) and not button.overlaps(warning)
    expect button.width >= 44.0 and button.height >= 38.0
  }

  tab.tap("How to play")
  expect is_inside(tab.bounding_box(role(:dialog)), screen_of(width, height))
  expect not tab.overflows_horizontally(role(:dialog))
}

test "on a phone, a reason and the question before a new dish are on the screen" {
  set_time_limit(120s)
  tab = open_page("/?dish=4242", screen: (360, 640), has_touch: true)
  diner.split_a_loop(tab)
  for distance in [750.0, -80.0] { tab.scroll_by(css("html"), 0.0, distance) }
  wait(1s)
  tab.tap(diner.square("1-9"))
  reason = tab.bounding_box(css(".reason", showing: "1–9 is ruled out. Tests 1 and 2 show"))
  expect is_inside(reason, screen_of(360, 640)) and not tab.overflows_horizontally(css("html"))
  wait(1s)
  tab.tap("New dish")
  expect is_inside(tab.bounding_box(role(:dialog)), screen_of(360, 640))
}

test "on a phone, the dish and its buttons fit on one screen" {
  tab = open_page("/?dish=7", screen: (360, 700))
  diner.ask(tab, "")
  diner.ask(tab, "5-11")
  expect not tab.overflows_horizontally(css("html"))
  button = tab.bounding_box("Name the noodles")
  expect button.y + button.height <= 700.0 and tab.bounding_box(css("canvas")).y > 0.0
  expect tab.bounding_box("End 1").width >= 40.0
}

test "on the smallest phone, a finger can press any pair, and its reason is in view" {
  set_time_limit(120s)
  tab = open_page("/?dish=4242", screen: (320, 568), has_touch: true)
  diner.ask(tab, "")
  squares = tab.bounding_boxes(css(".square"))
  expect squares.count(it => min(it.width, it.height) >= 30.0 and it.x + it.width <= 320.0) == 120
  for pair in ["1–2", "15–16"] {
    // Scrolling takes a person a moment. A tap at once, in the same spot, would be a double press.
    wait(1s)
    tab.tap(diner.square(pair))
    reason = tab.bounding_box(css(".reason", showing: "{pair} is ruled out."))
    expect reason.y >= 0.0 and reason.y + reason.height <= 568.5
  }
}

test "on the smallest phone, a finger puts a test away and brings it back" {
  set_time_limit(120s)
  tab = open_page("/?dish=4242&portion=lunch", screen: (320, 568), has_touch: true)
  for pairs in [first_test, second_test, third_test] { diner.ask(tab, pairs) }
  for (label, left) in [("Put away test 2", "3 1"), ("Bring back", "3 2 1")] {
    box = tab.bounding_box(label)
    expect min(box.width, box.height) >= 30.0 and box.x + box.width <= 320.0
    wait(1s)
    tab.tap(label)
    expect listed(tab) == left and joins(tab) == third_test
  }
}

test "at 1280 by 800, the whole napkin and the whole plate are in view, and clear of each other" {
  set_time_limit(120s)
  (portion, pair_count) = each(("practice", 15), ("lunch", 45), ("dinner", 120))
  tab = open_page("/?dish=4242&portion={portion}", screen: (1280, 800))
  squares = tab.bounding_boxes(css(".square"))
  for box in squares + [tab.bounding_box(css("canvas")), tab.bounding_box(css(".reason"))] {
    expect box.x >= 0.0 and box.x + box.width <= tab.bounding_box(css(".pad")).x
    expect box.y >= 0.0 and box.y + box.height <= 800.0
  }

  canvas = Canvas(tab)
  expect squares.size == pair_count
  for box in squares {
    nearest_corner = canvas.point_under(Point { x: box.x + box.width, y: box.y })
    expect box.width >= 24.0 and (nearest_corner - layout.center).length() > layout.plate_radius
  }
}

// The notebook has each kind of row, and a warning is still up.
fn open_busy_page(has_touch: Bool = false) -> BrowserTab {
  tab = open_page("/?dish=4242", screen: (417, 800), has_touch: has_touch)
  tab.set_reduced_motion(true)
  for key in ["j", "f", "n", "escape"] { tab.press(key) }
  diner.ask(tab, "13-15")
  tab.click("Put away test 1")
  tab.visit("/?dish=4242.")
  tab
}

fn expect_all_to_fit(tab: BrowserTab) {
  on_every_screen(tab, screen => {
    expect not tab.overflows_horizontally(css("html, .masthead, .pad, .moves, dialog, .toast"))
    for button in tab.bounding_boxes(css("button")) {
      expect button.x >= 0.0 and button.x + button.width <= screen.width
    }

    for box in tab.bounding_boxes(css("dialog, .toast")) { expect is_inside(box, screen) }
  })
}

test "on every screen, with touch or without, each button, dialog and warning fits" {
  set_time_limit(240s)
  tab = open_busy_page(has_touch: each(true, false))
  for (opener, closer) in [("New dish", "Keep it"), ("How to play", "Play")] {
    tab.click(opener)
    expect_all_to_fit(tab)
    tab.click(closer)
  }

  diner.name(tab, noodles_of_dish_4242)
  expect_all_to_fit(tab)
}

test "on every screen, a reason shows whole from the napkin's top and foot, clear of a warning" {
  set_time_limit(240s)
  tab = open_busy_page(has_touch: each(true, false))
  on_every_screen(tab, screen => {
    for pair in ["15–16", "1–2"] {
      tab.press_in(diner.square(pair), "enter")
      reason = tab.bounding_box(css(".reason", showing: "{pair} is ruled out."))
      expect is_inside(reason, screen)
      expect not reason.overlaps(tab.bounding_box(css(".toast")))
    }
  })
}

test "on every screen, nothing sticks out and no pair is split" {
  set_time_limit(120s)
  tab = open_page("/?dish=7")
  diner.ask(tab, "")
  diner.ask(tab, "13-15")
  on_every_screen(tab, _ => {
    expect not tab.overflows_horizontally(css("html"))
    expect not tab.overflows_horizontally(css(".moves"))
    expect tab.bounding_boxes(css(".pairs span")).count(it => it.height < 24.0) == 16
  })
}

test "on every screen, the napkin's marks leave the numbers on the joins clear" {
  set_time_limit(120s)
  tab = open_page("/?dish=4242")
  diner.split_a_loop(tab)
  for pairs in ["1-6", "14-15"] { diner.ask(tab, pairs) }
  on_every_screen(tab, _ => {
    (marks, numbers) =
      (tab.bounding_boxes(css(".chip .stamp")), tab.bounding_boxes(css(".chip .pair")))
    expect marks.size == 8 and numbers.size == 8
    expect not marks.any(mark => numbers.any(number => mark.overlaps(number)))
  })
}

test "on every screen, the notebook's rows fit with their buttons, and a wrong naming has none" {
  set_time_limit(120s)
  tab = open_page("/?dish=4242")
  for pairs in ["", "13-15", "11-13"] { diner.ask(tab, pairs) }
  tab.click("Name the noodles")
  put_away(tab, [1])
  expect tab.count(css(".miss")) == 1 and tab.count(css(".miss button")) == 0
  on_every_screen(tab, _ => {
    for part in ["html", ".notebook ol", "li:first-child .entry"] {
      expect not tab.overflows_horizontally(css(part))
    }
  })
}

test "on every screen, the notebook leaves room for the ring round whichever test has the focus" {
  set_time_limit(120s)
  tab = open_page("/?dish=7")
  diner.ask(tab, "")
  diner.ask(tab, "5-11")
  on_every_screen(tab, _ => {
    list = tab.bounding_box(css(".notebook ol"))
    entries = tab.bounding_boxes(css(".entry"))
    expect entries.size == 2
    for entry in entries {
      expect entry.x - ring_width >= list.x and entry.y - ring_width >= list.y
      expect entry.x + entry.width + ring_width <= list.x + list.width
      expect entry.y + entry.height + ring_width <= list.y + list.height
    }
  })
}
