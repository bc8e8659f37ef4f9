// The count of possible dishes.
import test_tabs { BrowserTab, css, wait }
import ./diner { open_page }
import ./rules/dishes { near_miss, noodles_of_dish_7 }

with test_tabs

fn possible(tab: BrowserTab) -> Text {
  wait(1s)
  tab.texts(css(".possibilities p")).join("")
}

test "the count of possible dishes falls with each test, and with a wrong naming that fits" {
  tab = open_page("/?dish=7")
  expect possible(tab) == "2,027,025 dishes are possible"
  diner.ask(tab, "")
  expect possible(tab) == "645,120 dishes are possible"
  diner.name(tab, near_miss)
  expect possible(tab) == "645,119 dishes are possible"
  diner.ask(tab, noodles_of_dish_7)
  expect possible(tab) == "1 dish is possible"
  expect tab.attribute(css(".bar div"), "style")?.contains("100%") == true
}

test "a dish of ten ends is never given the count for one of sixteen" {
  set_time_limit(120s)
  tab = open_page("/?dish=7")
  tab.click("10 ends")
  diner.ask(tab, "")
  tab.click("16 ends")
  diner.ask(tab, "")
  expect possible(tab) == "645,120 dishes are possible"
  always(
    () => tab.count(css(".noodle-end")) == 16 or not tab.has_text(css(".chef"), "645,120"),
    () => tab.click("10 ends"),
  )
}

// With no test there are 945 dishes of ten ends, of which 384 make one loop with any given joins.
table right_count(end_count: Int, turns: Int) -> Str {
  10 | 0 => "945 dishes are possible"
  10 | 1 => "384 dishes are possible"
  16 | 0 => "2,027,025 dishes are possible"
  16 | 1 => "645,120 dishes are possible"
  16 | 2 => "1 dish is possible"
  _  | _ => "no count"
}

fn is_count_true(tab: BrowserTab) -> Bool {
  right = right_count(tab.count(css(".noodle-end")), tab.count(css(".entry")))
  tab.texts(css(".possibilities p"))
    .all(said => said == right or not said.bytes.any(it => it.is_digit()))
}

test "at every moment, any count that's shown is the one for the tests in the notebook" {
  set_time_limit(120s)
  tab = open_page("/?dish=7")
  always(
    () => is_count_true(tab),
    () => {
      diner.ask(tab, "")
      tab.click("10 ends")
      diner.ask(tab, "")
      tab.click("16 ends")
      diner.ask(tab, noodles_of_dish_7)
      tab.reload()
      tab.click("New dish")
      tab.click("Send it back")
    },
  )

  expect possible(tab) == "2,027,025 dishes are possible"
}
