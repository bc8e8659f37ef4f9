// The notebook's list shows the test that the pad is talking about.
import test_tabs { BrowserTab, css, wait }
import ./diner { advice, headline, is_inside, open_page, turns }
import ./rules/dishes { opening }

with test_tabs

fn after_seven_tests(width: Int, height: Int, has_touch: Bool = false) -> BrowserTab {
  tab = open_page("/?dish=4242", screen: (width, height), has_touch: has_touch)
  tab.set_reduced_motion(true)
  for pairs in [opening, "1-13", "1-6", "2-11", "3-7", "4-15", "5-9"] { diner.ask(tab, pairs) }
  tab
}

fn list() -> Text { css(".notebook ol") }
fn row(number: Int) -> Text { css(".test:has([aria-label='Put away test {number}'])") }

fn shows_row(tab: BrowserTab, number: Int) -> Bool {
  is_inside(tab.bounding_box(row(number)), tab.bounding_box(list()))
}

// How far the list's first row is below the top of its window.
fn list_offset(tab: BrowserTab) -> F64 {
  (tab.bounding_box(css(".test:first-child")).y - tab.bounding_box(list()).y).round()
}

fn scroll_list(tab: BrowserTab, distance: F64) {
  tab.scroll_by(list(), 0.0, distance)
  wait(400ms)
}

test "the list goes to the test that answers a wrong naming, and doesn't pull the player back" {
  set_time_limit(180s)
  tab = after_seven_tests(1280, 800)
  expect tab.texts(css(".entry .count")).reversed()
    == ["2 loops", "3 loops", "2 loops", "3 loops", "4 loops", "5 loops", "6 loops"]
  expect turns(tab) == "6 turns" and not shows_row(tab, 1)
  at_top = list_offset(tab)
  diner.name(tab, opening)
  expect headline(tab) == "No. Test 1 rules that out"
  expect advice(tab).contains("would have made 8 loops. The fork counted 2.")
  expect shows_row(tab, 1) and turns(tab) == "7 turns, with 1 wrong naming"
  scroll_list(tab, -1000.0)
  tab.click("Pin 1–9")
  wait(1s)
  expect list_offset(tab) == at_top
}

test "the list goes to a new test and to a repeat, and the page stays where it is" {
  set_time_limit(180s)
  (width, height, has_touch) = each((1280, 800, false), (360, 640, true))
  tab = after_seven_tests(width, height, has_touch: has_touch)
  scroll_list(tab, 1000.0)
  for (pairs, number, said) in [
    ("1-9", 8, "5 loops in test 8"),
    (opening, 1, "2 loops in test 1"),
  ] {
    diner.join(tab, pairs)
    tab.focus("Ask the fork")
    plate = tab.bounding_box(css("canvas"))
    if has_touch { tab.tap("Ask the fork") } else { tab.click("Ask the fork") }
    wait(1s)
    expect headline(tab) == said and turns(tab) == "7 turns" and shows_row(tab, number)
    expect tab.bounding_box(css("canvas")) == plate and tab.is_focused("Ask the fork")
  }
}

// The pad scrolls too on the second and third screens, and on the third it cuts off the list's
// foot.
test "wherever the list was, it shows the test that's cited, and moves only if it has to" {
  set_time_limit(240s)
  (width, height) = each((1280, 800), (1000, 700), (1200, 660))
  tab = after_seven_tests(width, height)
  for (number, key, distance, is_put_away) in [
    (7, "f", 1000.0, false), (6, "n", 20.0, false), (6, "f", 0.0, false), (3, "f", -1000.0, false),
    (2, "n", -1000.0, false), (5, "f", 1000.0, true), (7, "n", 30.0, false),
  ] {
    tab.click(css(".test:has([aria-label='Put away test {number}']) .entry"))
    if is_put_away { tab.click("Put away test {number}") }
    scroll_list(tab, distance)

    // This takes the pad back to its top, where the player reads the answer.
    tab.scroll_by(css(".remark"), 0.0, -2000.0)
    tab.focus("Ask the fork")
    wait(400ms)
    was_in_view = not is_put_away and is_in_view(tab, number)
    (offset, remark) = (list_offset(tab), tab.bounding_box(css(".remark")))
    tab.press(key)
    wait(400ms)
    expect headline(tab).lower_ascii().contains("test {number}") and is_in_view(tab, number)
    if was_in_view { expect list_offset(tab) == offset }
    expect tab.bounding_box(css(".remark")).y == remark.y and tab.is_focused("Ask the fork")
  }
}

// If the pad shows none of the list, the row only has to be there when the player scrolls to it.
fn is_in_view(tab: BrowserTab, number: Int) -> Bool {
  pad = tab.bounding_box(css(".pad"))
  shows_row(tab, number)
    and (is_inside(tab.bounding_box(row(number)), pad)
      or not pad.overlaps(tab.bounding_box(list())))
}
