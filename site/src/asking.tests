// Asking the fork, and how its answers are written down and explained.
import test_tabs { css }
import ./diner { advice, headline, open_page }
import ./rules/dishes { noodles_of_dish_7 }

with test_tabs

test "the fork can't be asked while any end is loose" {
  tab = open_page("/?dish=7")
  diner.join(tab, "1-2 3-4 5-6 7-8 9-10 11-12 13-14")
  expect tab.is_disabled("Ask the fork")
  diner.join(tab, "15-16")
  expect tab.is_enabled("Ask the fork") and advice(tab).starts_with("Every end is joined")
}

test "each answer is written down with its joins, the latest on top" {
  tab = open_page("/?dish=7")
  diner.ask(tab, "")
  expect headline(tab) == "1 loop in test 1"
  diner.ask(tab, "5-12 2-4")
  expect headline(tab) == "3 loops in test 2"
  expect tab.texts(css(".entry .ordinal")) == ["2", "1"]
  expect tab.texts(css(".entry .count")) == ["3 loops", "1 loop"]
  expect tab.texts(css(".entry[aria-current=true] .pairs span")).join(" ")
    == "1–3 2–4 5–12 6–11 7–8 9–10 13–14 15–16"
}

test "asking the same thing twice is free" {
  tab = open_page("/?dish=7")
  diner.ask(tab, "")
  diner.ask(tab, "5-12")
  diner.ask(tab, "5-6")
  expect headline(tab) == "1 loop in test 1" and advice(tab).contains("it's free")
  expect tab.count(css(".entry")) == 2
}

test "the right joins make a loop for each noodle" {
  tab = open_page("/?dish=7")
  diner.ask(tab, noodles_of_dish_7)
  expect headline(tab) == "8 loops in test 1" and advice(tab).contains("Name them")
}

test "a change of two joins is explained as a twist, a split or a merge" {
  tab = open_page("/?dish=7")
  diner.ask(tab, "")
  diner.ask(tab, "5-11")
  expect advice(tab)
    == "Only a twist: 5–6 and 11–12 were on one loop in test 1. Joining 5–12 and 6–11 would split it."
  diner.ask(tab, "5-12")
  expect advice(tab)
    == "A split! 5–11 and 6–12 were on one loop in test 2. Now 5–12 and 6–11 are on different loops."
  diner.ask(tab, "1-5")
  expect advice(tab)
    == "A merge. 1–2 and 5–12 were on different loops in test 3. Now 1–5 and 2–12 are on one."
  expect tab.texts(css(".entry small")) == ["merge of test 3", "split of test 2", "twist of test 1"]
  expect tab.texts(css(".changed")) == ["1–5", "2–12", "5–12", "6–11", "5–11", "6–12"]
}
