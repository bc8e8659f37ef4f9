// What a hint says, and what the page says of its cost, before it's taken and after.
import test_tabs { BrowserTab, css, role, wait }
import ./diner { advice, headline, open_page }
import ./rules/dishes {
  first_test, noodles_of_dish_7, noodles_of_lunch_4242, noodles_of_lunch_7,
  noodles_of_practice_4242,
}

with test_tabs

test "a hint needs a test, says only what follows from the tests, and is counted once" {
  tab = open_page("/?dish=7")
  expect tab.is_disabled("Hint")

  // This is one swap from the noodles, so it makes seven loops, as 56 dishes would. Each of its
  // joins is a noodle in all but the 14 dishes that swap it.
  diner.ask(tab, "{noodles_of_dish_7} 1-2")
  tab.click("Hint")
  tab.click("Hint")
  wait(1s)
  expect advice(tab)
    == "No noodle is certain yet. The best bet is 1–2, which is in 42 of the 56 possible dishes."

  // Seven loops again, after a swap of the same two joins, leaves just the third way to join them.
  diner.ask(tab, "1-4")
  tab.click("Hint")
  wait(1s)
  expect advice(tab) == "Only one dish fits: 1–11, 2–4, 3–15, 5–12, 6–8, 7–9, 10–14, 13–16."
  diner.name(tab, "1-11")
  expect advice(tab).starts_with("That took 2 tests, 0 wrong namings and 2 hints.")
}

test "a hint tells what's certain apart from what's only likely" {
  tab = open_page("/?dish=7&portion=lunch")

  // The first test swaps the noodle 1-4 with 2-9, and the second swaps it with 3-8. Four loops
  // twice also allows 1-2 3-9 4-8, or 1-3 2-8 4-9, in their place.
  diner.ask(tab, "{noodles_of_lunch_7} 1-2")
  diner.ask(tab, "1-4 1-3")
  tab.click("Hint")
  wait(1s)
  expect advice(tab)
    == "You can be sure of 5–6, 7–10. The next best bet is 1–2, which is in 1 of the 3 possible dishes."
}

fn is_warned(tab: BrowserTab) -> Bool {
  tab.has_text(css(".chef"), "A hint costs this dish its best result.")
}

fn blames_hint(tab: BrowserTab) -> Bool {
  advice(tab).contains("This dish took a hint, so it can't set a best result.")
}

fn has_best(tab: BrowserTab) -> Bool { advice(tab).contains("Your best without hints is") }

test "a hint's cost is told by its button, in the help, and when the dish is solved" {
  set_time_limit(120s)
  tab = open_page("/?dish=4242&portion=lunch")
  diner.ask(tab, first_test)
  expect headline(tab) == "2 loops in test 1" and is_warned(tab)
  tab.press("h")
  expect headline(tab) == "The chef studies your tests" and not tab.is_visible(role(:dialog))
  expect not is_warned(tab)
  diner.name(tab, noodles_of_lunch_4242)
  for is_reloaded in [false, true] {
    if is_reloaded { tab.reload() }
    expect headline(tab) == "Bravo! Solved in 1 turn" and blames_hint(tab) and not has_best(tab)
  }

  tab.click("How to play")
  expect tab.has_text(role(:dialog), "A dish that takes a hint can't set a best result.")
}

test "nothing is said of a hint that wasn't taken, or that would cost nothing" {
  set_time_limit(120s)
  tab = open_page("/?dish=4242&portion=lunch")
  diner.ask(tab, first_test)
  diner.name(tab, noodles_of_lunch_4242)
  expect advice(tab).contains("Your best without hints is 1 turn.") and not blames_hint(tab)
  tab.click("Another dish")
  expect is_warned(tab)
  tab.visit("/?dish=4242&portion=lunch")
  diner.ask(tab, first_test)
  expect tab.is_enabled("Hint") and not is_warned(tab)
  tab.click("Practice")
  diner.ask(tab, "")
  expect tab.is_enabled("Hint") and not is_warned(tab)
}

// What the page said, and whether the dish set a best result.
data Outcome { was_warned: Bool, is_hint_blamed: Bool, has_best: Bool }

// Plays dish 4242 in a fresh browser.
fn play_dish(portion: Str, is_second_helping: Bool, takes_hint: Bool) -> Outcome {
  tab = open_page("/?dish=4242&portion={portion}", browser: "takes a hint: {takes_hint}")
  tab.set_reduced_motion(true)
  if is_second_helping {
    for key in ["j", "f"] { tab.press(key) }
    tab.click("New dish")
    if tab.is_visible("Send it back") { tab.click("Send it back") }
    tab.visit("/?dish=4242&portion={portion}")
  }

  for key in ["j", "f", "escape"] { tab.press(key) }
  was_warned = is_warned(tab)
  if takes_hint { tab.click("Hint") }
  expect is_warned(tab) == (was_warned and not takes_hint)
  diner.name(tab, if portion == "lunch" { noodles_of_lunch_4242 } else { noodles_of_practice_4242 })
  expect headline(tab) == "Bravo! Solved in 1 turn"
  outcome = Outcome { was_warned, is_hint_blamed: blames_hint(tab), has_best: has_best(tab) }
  tab.close()
  outcome
}

// This doesn't know the rule. It plays each meal both ways, to see what the hint really cost.
test "a hint is warned of, and then blamed, just when the dish would have set a best without it" {
  set_time_limit(180s)
  (portion, is_second_helping) = (each("lunch", "practice"), each(false, true))
  (without, hinted) =
    (play_dish(portion, is_second_helping, false), play_dish(portion, is_second_helping, true))
  did_cost = without.has_best and not hinted.has_best
  expect hinted.was_warned == did_cost and hinted.is_hint_blamed == did_cost
  expect not without.is_hint_blamed
}
