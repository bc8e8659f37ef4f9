// What the napkin shows, the reasons that it gives, and its keys.
import test_tabs { BrowserTab, css }
import ./diner { charted, headline, open_page, press_pair, square, turns }
import ./rules/dishes {
  first_test, noodles_of_dish_4242, noodles_of_practice_4242, opening, second_test, third_test,
}

with test_tabs

fn open_count(tab: BrowserTab) -> Int { charted(tab, "open").words().list().size }

test "a split rules out four pairs, each of which names its two tests" {
  set_time_limit(120s)
  tab = open_page("/?dish=4242")
  diner.ask(tab, opening)
  expect headline(tab) == "2 loops in test 1" and open_count(tab) == 120
  diner.ask(tab, "1-13")
  expect charted(tab, "ruled out") == "1-6 1-9 6-13 9-13" and open_count(tab) == 116
  expect tab.count(css(".square .stamp")) == 4 and tab.count(css(".chip .stamp")) == 0
  for pair in ["1–6", "1–9", "6–13", "9–13"] {
    expect press_pair(tab, pair)
      == "{pair} is ruled out. Tests 1 and 2 show that joining 1–13 and 6–9 instead gains a loop. If it were a noodle, that would lose one."
  }

  diner.join(tab, "1-6")
  expect tab.texts(css(".chip[aria-description='ruled out']:has(.stamp)")) == ["1–6", "9–13"]
  tab.click("Practice")
  expect open_count(tab) == 15 and tab.has_text(css(".reason"), "Your tests fill this in.")
}

test "a twist rules out both of its ways, and the third is a split that's foretold" {
  set_time_limit(120s)
  tab = open_page("/?dish=4242")
  for pairs in [opening, "1-6"] { diner.ask(tab, pairs) }
  expect tab.texts(css(".entry .count")) == ["2 loops", "2 loops"]
  for pair in ["1–6", "1–9", "6–13", "9–13"] {
    expect press_pair(tab, pair).starts_with(
      "{pair} is ruled out. Tests 1 and 2 show that joining 1–13 and 6–9 instead gains a loop."
    )
  }

  diner.join(tab, "1-13")
  expect headline(tab) == "You can tell without the fork"
  expect diner.advice(tab).starts_with("These joins will make 3 loops.")
  tab.click("Ask the fork")
  expect headline(tab) == "3 loops in test 3" and turns(tab) == "2 turns"
  expect tab.texts(css(".entry small")) == ["split of test 2", "twist of test 1"]
}

test "the napkin compares any two tests" {
  set_time_limit(120s)
  tab = open_page("/?dish=4242&portion=lunch")
  diner.ask(tab, first_test)
  diner.ask(tab, second_test)
  expect headline(tab) == "4 loops in test 2" and open_count(tab) == 45
  diner.ask(tab, third_test)
  expect charted(tab, "ruled out") == "1-2 1-10 2-8 3-4 3-6 4-5 5-6 8-10"
  expect open_count(tab) == 37 and turns(tab) == "3 turns"
  expect press_pair(tab, "2-8").contains("Tests 1 and 3 show that joining 1–8 and 2–10 instead")
  expect press_pair(tab, "3-6").contains("Tests 2 and 3 show that joining 3–5 and 4–6 instead")
  diner.join(tab, "1-10")
  expect diner.advice(tab).contains("2 loops. That follows from tests 1 and 3,")
}

test "an end's last pair is sure, and sure pairs still have to be named" {
  set_time_limit(120s)
  tab = open_page("/?dish=4242&portion=practice")
  for joins in ["", "1-3", "1-4", "2-5"] {
    diner.join(tab, joins)
    expect diner.advice(tab).contains("will make 2 loops") == (joins == "1-4")
    diner.ask(tab, "")
    tab.click("Back to the dish")
  }

  expect tab.count(css(".entry")) == 4 and turns(tab) == "3 turns"
  expect charted(tab, "sure") == "2-3" and charted(tab, "open") == "1-5 1-6 4-5 4-6"
  expect press_pair(tab, "5-6")
    .starts_with("5–6 is ruled out. It was joined in test 1, which made just 1 loop.")
  expect press_pair(tab, "2-3") == "2–3 is sure. Every other pair at end 2 is ruled out."
  diner.ask(tab, "1-6 2-3")
  expect charted(tab, "sure") == noodles_of_practice_4242 and open_count(tab) == 0
  expect tab.count(css(".square .sure")) == 3 and tab.texts(css(".chip:has(.sure)")) == ["2–3"]
  expect headline(tab) == "2 loops in test 5" and tab.is_enabled("Name the noodles")
}

test "a loop for every noodle makes each sure, and reading the napkin isn't a hint" {
  set_time_limit(120s)
  tab = open_page("/?dish=4242")
  diner.ask(tab, noodles_of_dish_4242)
  expect charted(tab, "sure") == noodles_of_dish_4242 and open_count(tab) == 0
  expect press_pair(tab, "3-7")
    == "3–7 is sure. It was joined in test 1, which made a loop for every noodle."
  expect press_pair(tab, "3-4") == "3–4 is ruled out. It shares an end with 3–7, which is sure."
  tab.click("Name the noodles")
  expect diner.advice(tab).contains("Your best without hints is 1 turn.")
}

test "the arrows move about the chart and stop at its edges, and Tab leaves it" {
  set_time_limit(120s)
  tab = open_page("/?dish=4242")
  diner.ask(tab, "")
  tab.focus("Hint")
  moves = [
    ("tab", "1-2"), ("up", "1-2"), ("right", "1-2"), ("down", "1-3"), ("left", "1-3"),
    ("down", "1-4"), ("right", "2-4"), ("end", "3-4"),
  ]
  for (key, pair) in moves {
    tab.press(key)
    expect tab.is_focused(square(pair))
  }

  tab.press("enter")
  expect tab.has_text(css(".reason"), "3–4 is ruled out.")
  tab.focus(square("8-16"))
  for key in ["down", "right"] { tab.press(key) }
  expect tab.is_focused(square("9-16"))
  tab.press("tab")
  expect tab.is_focused(css(".entry"))
}
