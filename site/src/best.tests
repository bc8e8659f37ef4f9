// Best results, and par.
import test_tabs { css }
import ./diner { advice, challenge, headline, open_page }
import ./rules/dishes {
  first_test, noodles_of_dish_116, noodles_of_dish_7, noodles_of_lunch_4242, noodles_of_lunch_7,
  noodles_of_practice_7, second_test,
}

with test_tabs

test "the best result is remembered from one dish to the next" {
  set_time_limit(120s)
  tab = open_page("/?dish=7")
  diner.ask(tab, "")
  diner.name(tab, noodles_of_dish_7)
  tab.click("Another dish")
  tab.visit("/?dish=116")
  diner.ask(tab, "")
  diner.ask(tab, "5-12")
  diner.name(tab, noodles_of_dish_116)
  expect headline(tab) == "Bravo! Solved in 2 turns"
  expect advice(tab).contains("Your best without hints is 1 turn.")

  // That's the best for sixteen ends alone, and a practice dish has none.
  tab.visit("/?dish=7&portion=practice")
  diner.name(tab, noodles_of_practice_7)
  expect advice(tab) == "That took 0 tests, 0 wrong namings and 0 hints."
}

test "a dish that was solved with a hint, and is ordered again, sets no best result" {
  set_time_limit(120s)
  tab = open_page("/?dish=7")
  diner.ask(tab, noodles_of_dish_7)
  tab.click("Hint")
  tab.click("Name the noodles")
  tab.click("Another dish")
  tab.visit("/?dish=7")
  diner.name(tab, noodles_of_dish_7)
  expect advice(tab)
    == "That took 0 tests, 0 wrong namings and 0 hints. That's 22 under par. You've had this dish before, so it can't set a best result."
  tab.click("Challenge a friend")
  expect tab.copied()?.starts_with("I named these 8 noodles in 0 turns, on a second helping.")
    == true
}

test "a hint leaves an older best alone, and isn't blamed on a second helping" {
  set_time_limit(180s)
  tab = open_page("/?dish=4242&portion=lunch")
  for pairs in [first_test, second_test] { diner.ask(tab, pairs) }
  diner.name(tab, noodles_of_lunch_4242)
  expect advice(tab).contains("Your best without hints is 2 turns.")

  tab.visit("/?dish=7&portion=lunch")
  diner.ask(tab, noodles_of_lunch_7)
  tab.click("Hint")
  tab.click("Name the noodles")
  expect headline(tab) == "Bravo! Solved in 1 turn"
  expect advice(tab).contains(
    "This dish took a hint, so it can't set a best result. Your best without hints is 2 turns."
  )

  tab.visit("/?dish=4242&portion=lunch")
  diner.ask(tab, first_test)
  tab.click("Hint")
  diner.name(tab, noodles_of_lunch_4242)
  expect advice(tab).contains(
    "under par. You've had this dish before, so it can't set a best result. Your best without hints is 2 turns."
  )
  expect challenge(tab)
    .starts_with("I named these 5 noodles in 1 turn, with 1 hint, on a second helping.")
}

test "a reload straight after a hint doesn't let the dish set a best result" {
  tab = open_page("/?dish=7")
  diner.ask(tab, noodles_of_dish_7)
  tab.click("Hint")
  tab.reload()
  tab.click("Name the noodles")
  expect advice(tab)
    == "That took 1 test, 0 wrong namings and 1 hint. That's 21 under par. This dish took a hint, so it can't set a best result. Press any test below to see the loops that it made."
}

test "par shows during play, except in practice" {
  tab = open_page("/?dish=4242")
  expect tab.texts(css(".par")) == ["Par 22"]
  tab.click("10 ends")
  expect tab.texts(css(".par")) == ["Par 8"]
  tab.click("Practice")
  expect tab.count(css(".par")) == 0
}

test "a solved dish is said to be under par, over it or level with it" {
  set_time_limit(120s)
  (taken, said) =
    each((7, "That's 1 under par."), (8, "You matched par."), (9, "That's 1 over par."))
  tab = open_page("/?dish=4242&portion=lunch")
  for turn in 1..=taken { diner.name(tab, "1-{turn + 1}") }
  diner.name(tab, noodles_of_lunch_4242)
  expect headline(tab) == "Bravo! Solved in {taken} turns" and advice(tab).contains(said)
}
