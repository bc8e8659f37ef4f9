// Choosing a portion, and when a new dish asks before it replaces the one on the table.
import test_tabs { BrowserTab, css, wait }
import ./diner { advice, challenge, headline, joins, open_page, press_pair, turns }
import ./rules/dishes { first_test, noodles_of_dish_7, noodles_of_lunch_4242 }

with test_tabs

test "each portion keeps its own meal, and an end in the hand isn't carried over" {
  tab = open_page("/?dish=7")
  diner.ask(tab, "")
  tab.click("End 16")
  tab.click("10 ends")
  expect tab.count(css(".noodle-end")) == 10 and tab.count(css(".entry")) == 0
  expect tab.texts(css(".possibilities p")) == ["945 dishes are possible"]
    and tab.is_disabled("Undo")
  diner.join(tab, "1-10")
  expect joins(tab) == "1-10"
  tab.click("16 ends")
  expect headline(tab) == "1 loop in test 1" and tab.count(css(".chip")) == 8
}

test "each new dish is another one" {
  tab = open_page("/?dish=7")
  var links = Set<Text>()
  for _ in 0..4 {
    links.add(challenge(tab))
    tab.click("New dish")
  }

  expect links.size == 4
}

test "a new dish asks before it throws tests away" {
  tab = open_page("/?dish=7")
  diner.ask(tab, "")
  tab.click("New dish")
  tab.click("Keep it")
  expect tab.count(css(".entry")) == 1
  tab.click("New dish")
  tab.click("Send it back")
  diner.name(tab, noodles_of_dish_7)
  tab.reload()
  expect tab.texts(css(".turns")) == ["1 turn, with 1 wrong naming"]
}

test "a wrong naming alone is asked about, and makes the dish a second helping" {
  set_time_limit(120s)
  tab = open_page("/?dish=4242&portion=lunch")
  diner.name(tab, first_test)
  wait(1s)
  expect turns(tab) == "1 turn, with 1 wrong naming" and tab.is_disabled("Hint")
  expect tab.texts(css(".possibilities p")) == ["944 dishes are possible"]
  tab.click("New dish")
  tab.click("Send it back")
  tab.visit("/?dish=4242&portion=lunch")
  diner.name(tab, noodles_of_lunch_4242)
  expect headline(tab) == "Bravo! Solved in 0 turns"
  expect advice(tab).contains("You've had this dish before, so it can't set a best result.")
}

fn expect_fresh_dish_unasked(tab: BrowserTab) {
  expect not tab.is_visible("Send it back") and turns(tab) == "0 turns"
  expect joins(tab) == "" and tab.count(css(".square .scribble")) == 0
}

test "a new dish doesn't ask in practice, before the first turn, or after the dish is solved" {
  set_time_limit(120s)
  tab = open_page("/?dish=4242&portion=practice")
  diner.ask(tab, "1-2 3-4 5-6")
  tab.click("New dish")
  expect_fresh_dish_unasked(tab)

  tab.visit("/?dish=4242&portion=lunch")
  diner.join(tab, "1-2")
  expect press_pair(tab, "3-4") == "3–4 is open, pencilled no."
  tab.click("New dish")
  expect_fresh_dish_unasked(tab)

  // Joins and pencil didn't make this a second helping.
  tab.visit("/?dish=4242&portion=lunch")
  diner.ask(tab, first_test)
  diner.name(tab, noodles_of_lunch_4242)
  expect advice(tab).contains("Your best without hints is 1 turn.")
  tab.visit("/?dish=7&portion=lunch")
  expect_fresh_dish_unasked(tab)
}

test "a link takes up its own dish again, asks before it replaces another, and may be nonsense" {
  tab = open_page("/?dish=7")
  diner.ask(tab, "")
  tab.visit("/?dish=7")
  expect tab.count(css(".entry")) == 1 and not tab.is_visible("Keep it")
  tab.visit("/?dish=8")
  tab.click("Keep it")
  tab.visit("/?dish=-3&portion=feast")
  expect tab.count(css(".entry")) == 1 and not tab.is_visible("Keep it")
}

test "a link to another portion shows the meal that it asks to throw away" {
  set_time_limit(120s)
  tab = open_page("/?dish=7")
  diner.ask(tab, "")
  tab.click("10 ends")
  tab.visit("/?dish=8&portion=dinner")
  expect tab.is_visible("Send it back")
  expect tab.count(css(".noodle-end")) == 16 and tab.count(css(".entry")) == 1
}

fn notebook(tab: BrowserTab) -> List<Text> { tab.texts(css(".entry")) }

test "whatever portion is on the table, a link asks over the very tests that it would lose" {
  set_time_limit(120s)
  (portion, label) = each(("lunch", "10 ends"), ("dinner", "16 ends"))
  tab = open_page("/?dish=7&portion={portion}")
  diner.ask(tab, "")
  at_stake = notebook(tab)
  tab.click(each("Practice", "10 ends", "16 ends"))
  tab.visit("/?dish=8&portion={portion}")
  expect tab.is_visible("Send it back") and notebook(tab) == at_stake
  tab.click("Keep it")
  tab.click(label)
  expect notebook(tab) == at_stake
}

test "a new dish asks about the tests on the table, even if the browser's storage was cleared" {
  set_time_limit(120s)
  tab = open_page("/?dish=7")
  diner.ask(tab, "")
  tab.store(:local, diner.save_key, none)
  tab.click("New dish")
  expect tab.is_visible("Send it back") and notebook(tab).size == 1
}
