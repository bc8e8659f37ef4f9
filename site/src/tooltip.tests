// A tooltip never takes a press from a button beneath it.
import test_tabs { BoundingBox, BrowserTab, css, role, wait }
import ./diner { open_page, press_pair, square }

with test_tabs

test "a click on a join goes through the tooltip of the join above" {
  set_time_limit(120s)
  (width, height) = each((1280, 800), (1920, 950))
  tab = open_page("/?dish=4242", screen: (width, height))
  tab.click("Join the rest")
  tab.hover("Pin 3–4")
  wait(1s)
  below = tab.bounding_box("Pin 11–12")
  expect tab.bounding_box(role(:tooltip)).overlaps(below)
  tab.point_at("Pin 11–12", below.width / 2.0, below.height / 2.0)
  tab.pointer_down()
  tab.pointer_up()
  expect tab.texts(css(".chip[aria-pressed=true]")) == ["11–12"]
}

test "a square's tooltip names its pair, and doesn't block the square below" {
  set_time_limit(120s)
  tab = open_page("/?dish=4242", screen: (1280, 800))
  tab.hover(square("4-11"))
  wait(1s)
  expect tab.texts(role(:tooltip)) == ["4–11"]
  expect press_pair(tab, "4-12") == "4–12 is open, pencilled no."
}

fn point_at_middle(tab: BrowserTab, box: BoundingBox) {
  tab.point_at(css("html"), box.x + box.width / 2.0, box.y + box.height / 2.0)
}

test "whatever has a tooltip, the pointer reaches what lies beneath it" {
  set_time_limit(120s)
  tab = open_page("/?dish=4242&portion=practice", screen: (1280, 800))
  tab.click("Join the rest")
  for owner in tab.bounding_boxes(css("[data-tip]")) {
    point_at_middle(tab, owner)
    wait(600ms)
    point_at_middle(tab, tab.bounding_box(role(:tooltip)))
    expect tab.count(css(".floating-panel:hover")) == 0
  }
}
