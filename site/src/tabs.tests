// Tabs share their meals, and one that has fallen behind never undoes another's move.
import test_tabs { BrowserTab, css }
import ./diner { advice, check_reload_keeps_all, headline, joins, miss, open_page }
import ./rules/dishes { noodles_of_dish_7 }

with test_tabs

test "two tabs take turns at the same dish, and neither loses the other's test" {
  set_time_limit(120s)
  first = open_page("/?dish=7")
  second = open_page("/")
  diner.ask(first, "")
  second.click("End 1")
  diner.ask(first, "5-12")
  diner.ask(second, "2-4")
  expect first.texts(css(".entry .count")) == ["3 loops", "2 loops", "1 loop"]
}

test "no move in a tab that missed another's test loses that test" {
  set_time_limit(120s)
  tab = open_page("/?dish=7")
  diner.ask(tab, "")
  diner.join(tab, "2-4")
  miss(tab, other => diner.ask(other, "5-12"))
  tab.click(
    each(
      "Ask the fork",
      "Name the noodles",
      "Hint",
      "Undo",
      "Loosen",
      css(".entry"),
      "Put away test 1",
      diner.square("3-9"),
    )
  )
  expect tab.texts(css(".entry .count")) == ["3 loops", "1 loop"]
  check_reload_keeps_all(tab)
}

test "a tab that missed another's putting away loses nothing by bringing tests back" {
  set_time_limit(120s)
  tab = open_page("/?dish=7")
  diner.ask(tab, "")
  tab.click("Put away test 1")
  miss(tab, other => {
    diner.ask(other, "5-12")
    other.click("Put away test 2")
  })

  // The first press only brings the tab up to date.
  tab.click("Bring back")
  expect tab.is_visible("2 tests are put away.")
  tab.click("Bring back")
  expect tab.texts(css(".entry .count")) == ["2 loops", "1 loop"]
}

test "a hint that was taken in another tab still bars a best result" {
  set_time_limit(120s)
  tab = open_page("/?dish=7")
  diner.ask(tab, noodles_of_dish_7)
  miss(tab, other => other.click("Hint"))

  // The first press only brings the tab up to date.
  tab.click("Name the noodles")
  expect headline(tab) == "8 loops in test 1"
  tab.click("Name the noodles")
  expect advice(tab).contains("1 hint.") and not advice(tab).contains("Your best")
}

test "a tab that missed the change to another dish doesn't bring the old one back" {
  set_time_limit(120s)
  tab = open_page("/?dish=7")
  diner.join(tab, noodles_of_dish_7)
  miss(tab, other => other.click("New dish"))
  tab.click("Ask the fork")
  expect headline(tab) == "Which ends share a noodle?" and joins(tab) == ""
  check_reload_keeps_all(tab)
}

test "a tab that missed another's test asks before a new dish, and finds it under its portion" {
  set_time_limit(120s)
  tab = open_page("/?dish=7")
  miss(tab, other => diner.ask(other, ""))
  tab.click("New dish")
  tab.click("Keep it")
  miss(tab, other => {
    other.click("10 ends")
    diner.ask(other, "")
  })

  tab.click("10 ends")
  expect tab.count(css(".entry")) == 1
  check_reload_keeps_all(tab)
}

test "a dish that's sent back is replaced, though another tab moved while the question was open" {
  set_time_limit(120s)
  tab = open_page("/?dish=7")
  diner.ask(tab, "")
  tab.click("New dish")
  miss(tab, other => diner.ask(other, "5-12"))
  tab.click("Send it back")
  expect tab.count(css(".entry")) == 0
  check_reload_keeps_all(tab)
}

// Another tab changes the dish while this one's question is open, and tests the new one twice.
fn agree_too_late(other_dish: Int) -> BrowserTab {
  tab = open_page("/?dish=7")
  diner.ask(tab, "")
  tab.visit("/?dish=8")
  miss(tab, other => {
    other.visit("/?dish={other_dish}")
    other.click("Send it back")
    diner.ask(other, "")
    diner.ask(other, "1-3")
  })

  tab.click("Send it back")
  tab
}

test "a yes about one dish doesn't throw away another that has taken its place" {
  set_time_limit(120s)
  tab = agree_too_late(9)
  expect tab.is_visible("Send it back") and tab.count(css(".entry")) == 2
  tab.click("Send it back")
  expect tab.count(css(".entry")) == 0
}

test "a yes doesn't start the linked dish over, if another tab has begun it meanwhile" {
  set_time_limit(120s)
  tab = agree_too_late(8)
  expect not tab.is_visible("Send it back") and tab.count(css(".entry")) == 2
}
