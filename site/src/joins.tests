// Pins, Undo, and going back to a test's joins.
import test_tabs { css, wait }
import ./art/layout
import ./canvas { paint_at }
import ./diner { headline, join, joins, open_page, picture }
import ./rules/dishes { noodles_of_dish_7 }

with test_tabs

test "a pinned join turns green, and stays put until its pin is taken out" {
  tab = open_page("/?dish=7")
  join(tab, "3-8 1-2")
  tab.click("Pin 3–8")
  join(tab, "1-8")
  expect joins(tab) == "1-2 3-8" and headline(tab) == "3–8 is pinned"
  tab.click("Loosen")
  expect joins(tab) == "3-8" and tab.is_disabled("Loosen")
  wait(2s)
  expect paint_at(tab, layout.on_join(2, 7, 16, 0.5)) == :green

  tab.click("Pin 3–8")
  expect headline(tab) == "3–8 is unpinned"
  join(tab, "1-8")
  expect joins(tab) == "1-8"
}

test "Undo takes back each change to the joins, but no test" {
  tab = open_page("/?dish=7")
  expect tab.is_disabled("Undo")
  diner.ask(tab, "1-9")
  join(tab, "1-2 1-2")
  tab.click("Undo")
  expect joins(tab).starts_with("1-9 2-3")
  tab.click("Undo")
  expect joins(tab) == "1-9"
  tab.click("Undo")
  expect joins(tab) == "" and tab.is_disabled("Undo") and tab.count(css(".entry")) == 1
}

test "pressing a test puts its joins back, and Undo restores a pin that it took out" {
  tab = open_page("/?dish=7")
  diner.ask(tab, "")
  diner.ask(tab, "5-12")
  tab.click("Pin 5–12")
  tab.click("Pin 1–2")
  tab.click(css("li:last-child .entry"))
  expect joins(tab) == "1-2 3-4 5-6 7-8 9-10 11-12 13-14 15-16"
    and headline(tab) == "1 loop in test 1"
  expect tab.texts(css(".chip[aria-pressed=true]")) == ["1–2"]
  expect picture(tab).starts_with("A plate")
  expect tab.texts(css(".aside")) == ["The pin in 5–12 came out."]
  tab.click("Undo")
  expect tab.texts(css(".chip[aria-pressed=true]")) == ["1–2", "5–12"]
  expect tab.count(css(".aside")) == 0
  tab.click("Pin 6–11")
  tab.click(css("li:last-child .entry"))
  expect tab.texts(css(".aside")) == ["The pins in 5–12 and 6–11 came out."]
}

test "in practice too, going back to a test says which pin came out, if any did" {
  set_time_limit(120s)
  tab = open_page("/?dish=4242&portion=practice")
  diner.ask_all_three_ways(tab)
  for label in ["Name the noodles", "Pin 1–4", "Pin 5–6"] { tab.click(label) }
  tab.click(css("li:nth-child(3) .entry"))
  expect headline(tab) == "1 loop in test 1"
  expect tab.texts(css(".aside")) == ["The pin in 1–4 came out."]
  expect tab.texts(css(".chip[aria-pressed=true]")) == ["5–6"]
  tab.click(css("li:nth-child(2) .entry"))
  expect tab.count(css(".aside")) == 0
}

test "once the dish is solved, pressing a test shows its real loops" {
  tab = open_page("/?dish=7")
  diner.ask(tab, "1-2 5-12 6-11")
  diner.name(tab, noodles_of_dish_7)
  tab.click(css(".entry"))
  expect picture(tab)
    == "A slate with 2 loops: 1, 11, 6, 8, 7, 9, 10, 14, 13, 16, 15, 3, 4, 2; 5, 12"
  tab.click("Back to the dish")
  expect picture(tab).starts_with("The noodles hang") and headline(tab).starts_with("Bravo!")
}
