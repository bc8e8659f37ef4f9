import test_tabs { BrowserTab, css, wait }
import ./diner { advice, open_page }
import ./rules/dishes { near_miss, noodles_of_dish_7, noodles_of_lunch_7 }

with test_tabs

fn possible(tab: BrowserTab) -> Text {
  wait(1s)
  tab.texts(css(".possibilities p")).join("")
}

test "the count of possible dishes falls with each test, and with a wrong naming that fits" {
  tab = open_page("/?dish=7")
  expect possible(tab) == "2,027,025 dishes are possible"
  diner.ask(tab, "")
  expect possible(tab) == "645,120 dishes are possible"
  diner.name(tab, near_miss)
  expect possible(tab) == "645,119 dishes are possible"
  diner.ask(tab, noodles_of_dish_7)
  expect possible(tab) == "1 dish is possible"
  expect tab.attribute(css(".bar div"), "style")?.contains("100%") == true
}

test "a dish of ten ends is never given the count for one of sixteen" {
  set_time_limit(120s)
  tab = open_page("/?dish=7")
  tab.click("10 ends")
  diner.ask(tab, "")
  tab.click("16 ends")
  diner.ask(tab, "")
  expect possible(tab) == "645,120 dishes are possible"
  always(
    () => tab.count(css(".noodle-end")) == 16 or not tab.has_text(css(".chef"), "645,120"),
    () => tab.click("10 ends"),
  )
}

// With no test there are 945 dishes of ten ends, of which 384 make one loop with any given joins.
table right_count(end_count: Int, turns: Int) -> Str {
  10 | 0 => "945 dishes are possible"
  10 | 1 => "384 dishes are possible"
  16 | 0 => "2,027,025 dishes are possible"
  16 | 1 => "645,120 dishes are possible"
  16 | 2 => "1 dish is possible"
  _  | _ => "no count"
}

fn is_count_true(tab: BrowserTab) -> Bool {
  right = right_count(tab.count(css(".noodle-end")), tab.count(css(".entry")))
  tab.texts(css(".possibilities p"))
    .all(said => said == right or not said.bytes.any(it => it.is_digit()))
}

test "at every moment, any count that's shown is the one for the tests in the notebook" {
  set_time_limit(120s)
  tab = open_page("/?dish=7")
  always(
    () => is_count_true(tab),
    () => {
      diner.ask(tab, "")
      tab.click("10 ends")
      diner.ask(tab, "")
      tab.click("16 ends")
      diner.ask(tab, noodles_of_dish_7)
      tab.reload()
      tab.click("New dish")
      tab.click("Send it back")
    },
  )

  expect possible(tab) == "2,027,025 dishes are possible"
}

test "a hint needs a test, says only what follows from the tests, and is counted once" {
  tab = open_page("/?dish=7")
  expect tab.is_disabled("Hint")

  // This is one swap from the noodles, so it makes seven loops, as 56 dishes would. Each of its
  // joins is a noodle in all but the 14 dishes that swap it.
  diner.ask(tab, "{noodles_of_dish_7} 1-2")
  tab.click("Hint")
  tab.click("Hint")
  wait(1s)
  expect advice(tab)
    == "No noodle is certain yet. The best bet is 1–2, which is in 42 of the 56 possible dishes."

  // Seven loops again, after a swap of the same two joins, leaves just the third way to join them.
  diner.ask(tab, "1-4")
  tab.click("Hint")
  wait(1s)
  expect advice(tab) == "Only one dish fits: 1–11, 2–4, 3–15, 5–12, 6–8, 7–9, 10–14, 13–16."
  diner.name(tab, "1-11")
  expect advice(tab).starts_with("That took 2 tests, 0 wrong namings and 2 hints.")
}

test "a hint tells what's certain apart from what's only likely" {
  tab = open_page("/?dish=7&portion=lunch")

  // The first test swaps the noodle 1-4 with 2-9, and the second swaps it with 3-8. Four loops
  // twice also allows 1-2 3-9 4-8, or 1-3 2-8 4-9, in their place.
  diner.ask(tab, "{noodles_of_lunch_7} 1-2")
  diner.ask(tab, "1-4 1-3")
  tab.click("Hint")
  wait(1s)
  expect advice(tab)
    == "You can be sure of 5–6, 7–10. The next best bet is 1–2, which is in 1 of the 3 possible dishes."
}
