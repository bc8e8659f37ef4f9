// The help, and the keyboard's shortcuts.
import test_tabs { css, role }
import ./diner { headline, joins, open_page }
import ./rules/dishes { noodles_of_dish_7 }

with test_tabs

test "each key does what the help says" {
  tab = open_page("/?dish=7")
  for key in ["f", "n", "h"] { tab.press(key) }
  expect headline(tab) == "Which ends share a noodle?"
  tab.press("j")
  tab.press("f")
  expect headline(tab) == "1 loop in test 1"
  tab.press("n")
  expect headline(tab) == "No. Test 1 rules that out"
  tab.press("h")
  expect headline(tab) == "The chef studies your tests"
  tab.press("ctrl+z")
  expect joins(tab) == ""
  tab.press("?")
  expect tab.is_visible(role(:dialog))
}

test "no key changes a dish that's been solved" {
  tab = open_page("/?dish=7")
  diner.name(tab, noodles_of_dish_7)
  for key in ["f", "ctrl+z", "j", "n", "h", "escape"] { tab.press(key) }
  expect headline(tab) == "Bravo! Solved in 0 turns" and tab.count(css(".entry")) == 0
}

test "the help keeps keys from the game, and leads to a practice dish" {
  tab = open_page("/?dish=7")
  tab.click("How does it work?")
  expect tab.has_text(role(:dialog), "The napkin isn't a hint")
  expect tab.has_text(role(:dialog), "“Put away” takes a test off the list")
  tab.press("j")
  tab.click("Play")
  expect joins(tab) == "" and not tab.is_visible(role(:dialog))
  tab.click("How to play")
  tab.click("Try a see-through dish")
  expect tab.count(css(".noodle-end")) == 6 and not tab.is_visible(role(:dialog))
}
