// What a reload keeps, and what tabs that share a meal do to each other.
import test_tabs { BrowserTab, css, open_tab }
import ./diner { advice, headline, joins, noodles_of_dish_7, open_dish_7 }

with test_tabs

// All that a reload should bring back. The last remark and the steps to undo aren't kept.
fn kept(tab: BrowserTab) -> List<Text> {
  [".segmented [aria-pressed=true]", ".chip", ".chip[aria-pressed=true]", ".turns", ".entry"].map(
    selector => tab.texts(css(selector)).join(" ")
  )
}

// Takes some steps, and checks that their last one changed something that a reload then keeps.
fn check_saved(tab: BrowserTab, steps: fn()) {
  before = kept(tab)
  steps()
  after = kept(tab)
  tab.reload()
  expect after != before and kept(tab) == after
}

test "each kind of move is saved as it's made" {
  set_time_limit(120s)
  tab = open_dish_7()
  check_saved(tab, () => diner.join(tab, "1-9"))
  check_saved(tab, () => tab.click("Pin 1–9"))
  check_saved(tab, () => tab.click("Join the rest"))
  check_saved(tab, () => tab.click("Ask the fork"))
  check_saved(tab, () => tab.click("Name the noodles"))
  check_saved(tab, () => tab.click("Loosen"))
  check_saved(tab, () => tab.click(css(".entry")))
  check_saved(tab, () => tab.click("10 ends"))
}

test "an Undo is saved" {
  tab = open_dish_7()
  diner.join(tab, "1-9 2-3")
  tab.click("Undo")
  tab.reload()
  expect joins(tab) == "1-9"
}

test "a reload straight after a hint doesn't let the dish set a best result" {
  tab = open_dish_7()
  diner.ask(tab, noodles_of_dish_7)
  tab.click("Hint")
  tab.reload()
  tab.click("Name the noodles")
  expect advice(tab)
    == "That took 1 test, 0 wrong namings and 1 hint. Press any test below to see the loops that it made."
}
