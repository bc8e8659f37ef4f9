// A new dish only throws away tests that the player could see when they agreed to it.
import test_tabs { BrowserTab, css }
import ./diner { open_page }

with test_tabs

fn notebook(tab: BrowserTab) -> List<Text> { tab.texts(css(".entry")) }

test "whatever portion is on the table, a link asks over the very tests that it would lose" {
  set_time_limit(120s)
  (portion, label) = each(("lunch", "10 ends"), ("dinner", "16 ends"))
  tab = open_page("/?dish=7&portion={portion}")
  diner.ask(tab, "")
  at_stake = notebook(tab)
  tab.click(each("Practice", "10 ends", "16 ends"))
  tab.visit("/?dish=8&portion={portion}")
  expect tab.is_visible("Send it back") and notebook(tab) == at_stake
  tab.click("Keep it")
  tab.click(label)
  expect notebook(tab) == at_stake
}

test "a new dish asks about the tests on the table, even if the browser's storage was cleared" {
  set_time_limit(120s)
  tab = open_page("/?dish=7")
  diner.ask(tab, "")
  tab.store(:local, diner.save_key, none)
  tab.click("New dish")
  expect tab.is_visible("Send it back") and notebook(tab).size == 1
}
