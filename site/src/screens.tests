// The page fits every screen from 320 pixels up, and its warnings and reasons show whole.
import test_tabs { BoundingBox, BrowserTab, css, role, wait }
import ./diner { is_inside, open_page }
import ./rules/dishes { noodles_of_dish_4242 }

with test_tabs

const menu_labels = ["Practice", "10 ends", "16 ends", "New dish", "Share this dish", "How to play"]

fn screen_of(width: Int, height: Int) -> BoundingBox {
  BoundingBox { x: 0.0, y: 0.0, width: F64(width), height: F64(height) }
}

test "on a phone, a bad link's warning, the whole menu and the help are on the screen" {
  set_time_limit(120s)
  width = each(320, 344, 360, 375, 390)
  tab = open_page("/?dish=4242.", screen: (width, 640), has_touch: true)
  wait(1s)
  expect not tab.overflows_horizontally(css("html"))
  warning = tab.bounding_box(css(".toast", showing: "That link doesn't name a dish"))
  expect is_inside(warning, screen_of(width, 640))
  for label in menu_labels {
    button = tab.bounding_box(label)
    expect is_inside(button, screen_of(width, 640)) and not button.overlaps(warning)
    expect button.width >= 44.0 and button.height >= 38.0
  }

  tab.tap("How to play")
  expect is_inside(tab.bounding_box(role(:dialog)), screen_of(width, 640))
  expect not tab.overflows_horizontally(role(:dialog))
}

test "on a phone, a reason and the question before a new dish are on the screen" {
  set_time_limit(120s)
  tab = open_page("/?dish=4242", screen: (360, 640), has_touch: true)
  diner.split_a_loop(tab)
  for distance in [750.0, -80.0] { tab.scroll_by(css("html"), 0.0, distance) }
  wait(1s)
  tab.tap(diner.square("1-9"))
  reason = tab.bounding_box(css(".reason", showing: "1–9 is ruled out. Tests 1 and 2 show"))
  expect is_inside(reason, screen_of(360, 640)) and not tab.overflows_horizontally(css("html"))
  wait(1s)
  tab.tap("New dish")
  expect is_inside(tab.bounding_box(role(:dialog)), screen_of(360, 640))
}

// The smallest phone, the narrowest screen of each layout in the style sheets, and phones on their
// sides.
const screens = [
  (320, 568), (353, 640), (401, 640), (417, 640), (545, 640), (568, 320), (833, 390), (833, 640),
  (1200, 608), (1280, 720),
]

// The notebook has each kind of row, and a warning is still up.
fn open_busy_page(has_touch: Bool) -> BrowserTab {
  tab = open_page("/?dish=4242", screen: (417, 800), has_touch: has_touch)
  tab.set_reduced_motion(true)
  for key in ["j", "f", "n", "escape"] { tab.press(key) }
  diner.ask(tab, "13-15")
  tab.click("Put away test 1")
  tab.visit("/?dish=4242.")
  tab
}

fn expect_all_to_fit(tab: BrowserTab) {
  for (width, height) in screens {
    tab.resize(width, height)
    expect not tab.overflows_horizontally(css("html, .masthead, .pad, .moves, dialog, .toast"))
    for button in tab.bounding_boxes(css("button")) {
      expect button.x >= 0.0 and button.x + button.width <= F64(width)
    }

    for box in tab.bounding_boxes(css("dialog, .toast")) {
      expect is_inside(box, screen_of(width, height))
    }
  }
}

test "on every screen, with touch or without, each button, dialog and warning fits" {
  set_time_limit(240s)
  tab = open_busy_page(each(true, false))
  for (opener, closer) in [("New dish", "Keep it"), ("How to play", "Play")] {
    tab.click(opener)
    expect_all_to_fit(tab)
    tab.click(closer)
  }

  diner.name(tab, noodles_of_dish_4242)
  expect_all_to_fit(tab)
}

test "on every screen, a reason shows whole from the napkin's top and foot, clear of a warning" {
  set_time_limit(240s)
  tab = open_busy_page(each(true, false))
  for (width, height) in screens {
    tab.resize(width, height)
    for pair in ["15–16", "1–2"] {
      tab.press_in(diner.square(pair), "enter")
      reason = tab.bounding_box(css(".reason", showing: "{pair} is ruled out."))
      expect is_inside(reason, screen_of(width, height))
      expect not reason.overlaps(tab.bounding_box(css(".toast")))
    }
  }
}
