// Tests whose count was foretold.
import test_tabs { css, wait }
import ./diner { advice, headline, open_page, split_a_loop, turns }
import ./rules/dishes { noodles_of_dish_4242 }

with test_tabs

const two_loops_foretold =
  "These joins will make 2 loops. That follows from tests 1 and 2, so asking is free."

test "a foretold test takes no turn, in the notebook, the best result or the challenge" {
  set_time_limit(120s)
  tab = open_page("/?dish=4242")
  split_a_loop(tab)
  expect tab.count(css(".forecast")) == 0
  diner.join(tab, "1-6")
  expect advice(tab) == two_loops_foretold
  tab.click("Ask the fork")
  expect headline(tab) == "2 loops in test 3" and turns(tab) == "2 turns"
  expect tab.count(css(".forecast")) == 0
  tab.reload()
  expect tab.texts(css(".entry:has(.free) .ordinal")) == ["3"] and turns(tab) == "2 turns"

  diner.name(tab, noodles_of_dish_4242)
  expect headline(tab) == "Bravo! Solved in 2 turns"
  expect advice(tab).starts_with("That took 3 tests (1 free), 0 wrong namings and 0 hints.")
  expect advice(tab).contains("That's 20 under par. Your best without hints is 2 turns.")
  tab.click("Challenge a friend")
  expect tab.copied()?.starts_with("I named these 8 noodles in 2 turns.") == true
}

test "a count is foretold beside a hint or a wrong naming, and a free test brings no new hint" {
  set_time_limit(120s)
  tab = open_page("/?dish=4242")
  split_a_loop(tab)
  diner.name(tab, "1-6")
  expect headline(tab).starts_with("No.") and tab.texts(css(".forecast")) == [two_loops_foretold]
  tab.click("Hint")
  wait(1s)
  [hint, forecast] = tab.texts(css(".remark p")) else panic("the pad says {advice(tab)}")
  expect forecast == two_loops_foretold
  tab.click("Ask the fork")
  tab.click("Hint")
  wait(1s)
  expect advice(tab) == hint
  diner.name(tab, noodles_of_dish_4242)
  expect advice(tab).contains("and 1 hint.")
}
