// Choosing a portion, and when a new dish asks before it replaces the one on the table.
import test_tabs { BrowserTab, css }
import ./diner { challenge, headline, joins, open_page }
import ./rules/dishes { noodles_of_dish_7 }

with test_tabs

test "each portion keeps its own meal, and an end in the hand isn't carried over" {
  tab = open_page("/?dish=7")
  diner.ask(tab, "")
  tab.click("End 16")
  tab.click("10 ends")
  expect tab.count(css(".noodle-end")) == 10 and tab.count(css(".entry")) == 0
  expect tab.texts(css(".possibilities p")) == ["945 dishes are possible"]
    and tab.is_disabled("Undo")
  diner.join(tab, "1-10")
  expect joins(tab) == "1-10"
  tab.click("16 ends")
  expect headline(tab) == "1 loop in test 1" and tab.count(css(".chip")) == 8
}

test "each new dish is another one" {
  tab = open_page("/?dish=7")
  var links = Set<Text>()
  for _ in 0..4 {
    links.add(challenge(tab))
    tab.click("New dish")
  }

  expect links.size == 4
}

test "a new dish asks before it throws tests away" {
  tab = open_page("/?dish=7")
  diner.ask(tab, "")
  tab.click("New dish")
  tab.click("Keep it")
  expect tab.count(css(".entry")) == 1
  tab.click("New dish")
  tab.click("Send it back")
  diner.name(tab, noodles_of_dish_7)
  tab.reload()
  expect tab.texts(css(".turns")) == ["1 turn, with 1 wrong naming"]
}

test "a link takes up its own dish again, asks before it replaces another, and may be nonsense" {
  tab = open_page("/?dish=7")
  diner.ask(tab, "")
  tab.visit("/?dish=7")
  expect tab.count(css(".entry")) == 1 and not tab.is_visible("Keep it")
  tab.visit("/?dish=8")
  tab.click("Keep it")
  tab.visit("/?dish=-3&portion=feast")
  expect tab.count(css(".entry")) == 1 and not tab.is_visible("Keep it")
}

test "a link to another portion shows the meal that it asks to throw away" {
  set_time_limit(120s)
  tab = open_page("/?dish=7")
  diner.ask(tab, "")
  tab.click("10 ends")
  tab.visit("/?dish=8&portion=dinner")
  expect tab.is_visible("Send it back")
  expect tab.count(css(".noodle-end")) == 16 and tab.count(css(".entry")) == 1
}

fn notebook(tab: BrowserTab) -> List<Text> { tab.texts(css(".entry")) }

test "whatever portion is on the table, a link asks over the very tests that it would lose" {
  set_time_limit(120s)
  (portion, label) = each(("lunch", "10 ends"), ("dinner", "16 ends"))
  tab = open_page("/?dish=7&portion={portion}")
  diner.ask(tab, "")
  at_stake = notebook(tab)
  tab.click(each("Practice", "10 ends", "16 ends"))
  tab.visit("/?dish=8&portion={portion}")
  expect tab.is_visible("Send it back") and notebook(tab) == at_stake
  tab.click("Keep it")
  tab.click(label)
  expect notebook(tab) == at_stake
}

test "a new dish asks about the tests on the table, even if the browser's storage was cleared" {
  set_time_limit(120s)
  tab = open_page("/?dish=7")
  diner.ask(tab, "")
  tab.store(:local, diner.save_key, none)
  tab.click("New dish")
  expect tab.is_visible("Send it back") and notebook(tab).size == 1
}
