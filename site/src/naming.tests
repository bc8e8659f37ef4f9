// Naming the noodles, rightly and wrongly.
import test_tabs { css }
import ./diner { advice, headline, open_page, picture }
import ./rules/dishes { near_miss, noodles_of_dish_7 }

with test_tabs

test "a wrong naming is answered with the test that it contradicts" {
  tab = open_page("/?dish=7")
  diner.ask(tab, "")
  diner.ask(tab, "5-12 2-4")
  diner.ask(tab, "1-2")
  diner.name(tab, near_miss)
  expect headline(tab) == "No. Test 2 rules that out"
  expect advice(tab).contains("the joins in test 2 would have made 2 loops. The fork counted 3.")
  expect tab.texts(css(".evidence .ordinal")) == ["2"]
  expect picture(tab)
    == "A slate with 2 loops: 1, 16, 15, 14, 13, 12, 5, 4, 2, 3; 6, 7, 8, 9, 10, 11"
  expect tab.texts(css(".turns")) == ["4 turns, with 1 wrong naming"]
}

test "the slate is put away by its button, by Escape, or by a change to the joins" {
  tab = open_page("/?dish=7")
  diner.ask(tab, "")
  diner.name(tab, "")
  expect picture(tab).starts_with("A slate with 8 loops") and not tab.is_visible("End 1")
  tab.click("Back to the dish")
  expect picture(tab).starts_with("A plate") and tab.is_visible("End 1")
  diner.name(tab, "")
  tab.press("escape")
  expect picture(tab).starts_with("A plate")
  diner.name(tab, "")
  tab.click("Loosen")
  expect picture(tab).starts_with("A plate")
  expect tab.texts(css(".turns")) == ["2 turns, with 1 wrong naming"]
}

test "a wrong naming that fits every test is told so, and gives nothing more away" {
  tab = open_page("/?dish=7")
  diner.name(tab, "")
  expect advice(tab).contains("no tests to go on")
  diner.ask(tab, "")
  diner.ask(tab, "5-12")
  diner.name(tab, near_miss)
  expect headline(tab) == "No. But it could have been" and advice(tab).contains("fit every test")
  expect picture(tab).starts_with("A plate") and tab.count(css(".entry")) == 2
}

test "a free test can rule out a naming, which is listed once, and is free to repeat" {
  set_time_limit(120s)
  tab = open_page("/?dish=4242&portion=practice")
  diner.ask_all_three_ways(tab)
  for is_repeat in [false, true] {
    tab.click("Name the noodles")
    expect headline(tab) == "No. Test 3 rules that out"
    expect advice(tab).starts_with("You've named these before, so it's free.") == is_repeat
    expect tab.texts(css(".miss .pairs span")) == ["1–4", "2–3", "5–6"]
    expect diner.turns(tab) == "3 turns, with 1 wrong naming"
  }
}

test "wrong namings that fit every test are listed too, the latest first, and are free to repeat" {
  tab = open_page("/?dish=4242&portion=practice")
  for (joins, is_repeat) in [("", false), ("1-3", false), ("1-2", true)] {
    diner.name(tab, joins)
    expect advice(tab).contains("it's free") == is_repeat
  }

  expect tab.texts(css(".miss .pairs span")).join(" ") == "1–3 2–4 5–6 1–2 3–4 5–6"
}

test "the right naming solves the dish, and takes no turn" {
  tab = open_page("/?dish=7")
  diner.ask(tab, "")
  diner.name(tab, noodles_of_dish_7)
  expect headline(tab) == "Bravo! Solved in 1 turn" and not tab.is_visible("End 1")
}
