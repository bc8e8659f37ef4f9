// The page says what a hint costs, before it's taken and after.
import test_tabs { BrowserTab, css, role }
import ./diner { advice, headline, open_page }
import ./rules/dishes { first_test, noodles_of_lunch_4242, noodles_of_practice_4242 }

with test_tabs

fn is_warned(tab: BrowserTab) -> Bool {
  tab.has_text(css(".chef"), "A hint costs this dish its best result.")
}

fn blames_hint(tab: BrowserTab) -> Bool {
  advice(tab).contains("This dish took a hint, so it can't set a best result.")
}

fn has_best(tab: BrowserTab) -> Bool { advice(tab).contains("Your best without hints is") }

test "a hint's cost is told by its button, in the help, and when the dish is solved" {
  set_time_limit(120s)
  tab = open_page("/?dish=4242&portion=lunch")
  diner.ask(tab, first_test)
  expect headline(tab) == "2 loops in test 1" and is_warned(tab)
  tab.press("h")
  expect headline(tab) == "The chef studies your tests" and not tab.is_visible(role(:dialog))
  expect not is_warned(tab)
  diner.name(tab, noodles_of_lunch_4242)
  for is_reloaded in [false, true] {
    if is_reloaded { tab.reload() }
    expect headline(tab) == "Bravo! Solved in 1 turn" and blames_hint(tab) and not has_best(tab)
  }

  tab.click("How to play")
  expect tab.has_text(role(:dialog), "A dish that takes a hint can't set a best result.")
}

test "nothing is said of a hint that wasn't taken, or that would cost nothing" {
  set_time_limit(120s)
  tab = open_page("/?dish=4242&portion=lunch")
  diner.ask(tab, first_test)
  diner.name(tab, noodles_of_lunch_4242)
  expect advice(tab).contains("Your best without hints is 1 turn.") and not blames_hint(tab)
  tab.click("Another dish")
  expect is_warned(tab)
  tab.visit("/?dish=4242&portion=lunch")
  diner.ask(tab, first_test)
  expect tab.is_enabled("Hint") and not is_warned(tab)
  tab.click("Practice")
  diner.ask(tab, "")
  expect tab.is_enabled("Hint") and not is_warned(tab)
}

// What the page said, and whether the dish set a best result.
data Outcome { was_warned: Bool, is_hint_blamed: Bool, has_best: Bool }

// Plays dish 4242 in a fresh browser.
fn play_dish(portion: Str, is_second_helping: Bool, takes_hint: Bool) -> Outcome {
  tab = open_page("/?dish=4242&portion={portion}", browser: "takes a hint: {takes_hint}")
  tab.set_reduced_motion(true)
  if is_second_helping {
    for key in ["j", "f"] { tab.press(key) }
    tab.click("New dish")
    if tab.is_visible("Send it back") { tab.click("Send it back") }
    tab.visit("/?dish=4242&portion={portion}")
  }

  for key in ["j", "f", "escape"] { tab.press(key) }
  was_warned = is_warned(tab)
  if takes_hint { tab.click("Hint") }
  expect is_warned(tab) == (was_warned and not takes_hint)
  diner.name(tab, if portion == "lunch" { noodles_of_lunch_4242 } else { noodles_of_practice_4242 })
  expect headline(tab) == "Bravo! Solved in 1 turn"
  outcome = Outcome { was_warned, is_hint_blamed: blames_hint(tab), has_best: has_best(tab) }
  tab.close()
  outcome
}

// This doesn't know the rule. It plays each meal both ways, to see what the hint really cost.
test "a hint is warned of, and then blamed, just when the dish would have set a best without it" {
  set_time_limit(180s)
  (portion, is_second_helping) = (each("lunch", "practice"), each(false, true))
  (without, hinted) =
    (play_dish(portion, is_second_helping, false), play_dish(portion, is_second_helping, true))
  did_cost = without.has_best and not hinted.has_best
  expect hinted.was_warned == did_cost and hinted.is_hint_blamed == did_cost
  expect not without.is_hint_blamed
}
