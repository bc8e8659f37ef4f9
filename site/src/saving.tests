// What a reload keeps, and what becomes of a save that's damaged, old or refused.
import test_tabs { BrowserTab, css }
import ./diner {
  advice, away, challenge, check_reload_keeps_all, headline, joins, kept, listed, open_page,
  picture, turns,
}
import ./rules/dishes { first_test, noodles_of_dish_4242, noodles_of_dish_7, second_test }

with test_tabs

test "a reload keeps the dish, its tests, the joins and the pins" {
  tab = open_page("/?dish=7")
  diner.ask(tab, "")
  diner.join(tab, "5-12")
  tab.click("Pin 5–12")
  tab.reload()
  expect headline(tab) == "1 loop in test 1"
    and tab.texts(css(".chip[aria-pressed=true]")) == ["5–12"]
  diner.name(tab, noodles_of_dish_7)
  tab.reload()
  expect headline(tab) == "Bravo! Solved in 1 turn" and picture(tab).starts_with("The noodles hang")
}

test "a reload forgets the slate, the evidence, the steps to undo and the last remark" {
  set_time_limit(120s)
  tab = open_page("/?dish=4242&portion=lunch")
  for pairs in [first_test, second_test] { diner.ask(tab, pairs) }
  diner.name(tab, first_test)
  expect headline(tab) == "No. Test 1 rules that out"
  expect advice(tab).contains("would have made 5 loops. The fork counted 2.")
  expect picture(tab).starts_with("A slate") and tab.texts(css(".evidence .ordinal")) == ["1"]
  expect tab.is_enabled("Undo")

  tab.reload()
  expect joins(tab) == first_test and turns(tab) == "3 turns, with 1 wrong naming"
  expect tab.texts(css(".miss .pairs span")).join(" ").replace("–", "-") == first_test
  expect picture(tab).starts_with("A plate") and tab.count(css(".evidence")) == 0
  expect tab.is_disabled("Undo") and headline(tab) == "4 loops in test 2"
}

fn check_saved(tab: BrowserTab, move: fn()) {
  before = kept(tab)
  move()
  expect kept(tab) != before
  check_reload_keeps_all(tab)
}

test "each kind of move is saved as it's made" {
  set_time_limit(120s)
  tab = open_page("/?dish=7")
  check_saved(tab, () => diner.join(tab, "1-9"))
  check_saved(tab, () => tab.click("Pin 1–9"))
  check_saved(tab, () => tab.click(diner.square("3-9")))
  check_saved(tab, () => tab.click("Join the rest"))
  check_saved(tab, () => tab.click("Ask the fork"))
  check_saved(tab, () => tab.click("Name the noodles"))
  check_saved(tab, () => tab.click("Loosen"))
  check_saved(tab, () => tab.click(css(".entry")))
  check_saved(tab, () => tab.click("Put away test 1"))
  check_saved(tab, () => tab.click("Bring back"))
  check_saved(tab, () => tab.click("10 ends"))
}

test "the first dish is still there after it's been shared and the page reloaded" {
  tab = open_page("/")
  sent = challenge(tab)
  tab.reload()
  expect challenge(tab) == sent
}

type Arrival = first_visit | unreadable_save | link | new_dish | other_portion

test "however a dish came to the table, it's kept before any move is made" {
  set_time_limit(120s)
  arrival = each(Arrival.all)
  saved: Str? = if arrival == :unreadable_save { "soup" } else { none }
  tab = open_page(if arrival == :link { "/?dish=7" } else { "/" }, saved: saved)
  if arrival == :new_dish { tab.click("New dish") }
  if arrival == :other_portion { tab.click("10 ends") }

  (sent, portion) = (challenge(tab), tab.texts(css(".segmented [aria-pressed=true]")).join(""))
  tab.click("Practice")
  tab.reload()
  tab.click(portion)
  expect challenge(tab) == sent
}

test "an Undo is saved" {
  tab = open_page("/?dish=7")
  diner.join(tab, "1-9 2-3")
  tab.click("Undo")
  tab.reload()
  expect joins(tab) == "1-9"
}

test "the game goes on when the browser can save nothing more, and says so" {
  tab = open_page("/?dish=7")
  tab.set_storage_full(true)
  diner.ask(tab, "")
  diner.ask(tab, "5-12")
  expect tab.texts(css(".entry .count")) == ["2 loops", "1 loop"]
  expect tab.is_visible("Your changes couldn't be saved on this device.")
}

test "saved text that can't be read gives way to a fresh dish" {
  tab = open_page("/?dish=7")
  diner.ask(tab, "")
  saved = tab.stored(:local, diner.save_key) else panic("nothing was saved")
  tab.store(:local, diner.save_key, saved.replace(`"loops":1`, `"loops":5`), is_heard: false)
  tab.reload()
  expect headline(tab) == "Which ends share a noodle?" and tab.count(css(".noodle-end")) == 16
}

const lost_save = "Your saved games couldn't be read, so this is a fresh start."

test "the player is told, once, when what they had saved is set aside" {
  tab = open_page("/?dish=7")
  expect not tab.is_visible(lost_save)
  tab.store(:local, diner.save_key, `{"latest":"din`, is_heard: false)
  tab.reload()
  expect tab.is_visible(lost_save)
  expect tab.stored(:local, "{diner.save_key}.unread") == `{"latest":"din`
  tab.reload()
  expect not tab.is_visible(lost_save)
}

// The page wrote this before there were free tests. Its third test is the third way of the others.
const save_before_free_tests =
  `{"latest":"dinner","meals":{"dinner":{"dish":{"portion":"dinner","number":4242},`
    + `"game":{"noodles":{"partners":[12,10,6,14,8,11,2,13,4,15,1,5,0,7,3,9]},`
    + `"is_see_through":false,"tests":[`
    + `{"joins":{"partners":[8,9,11,10,13,12,7,6,0,1,3,2,5,4,15,14]},"loops":2},`
    + `{"joins":{"partners":[12,9,11,10,13,8,7,6,5,1,3,2,0,4,15,14]},"loops":3},`
    + `{"joins":{"partners":[5,9,11,10,13,0,7,6,12,1,3,2,8,4,15,14]},"loops":2}],`
    + `"wrong_names":[],"is_solved":false},`
    + `"board":{"partners":[5,9,11,10,13,0,7,6,12,1,3,2,8,4,15,14],"pins":[false,false,false,`
    + `false,false,false,false,false,false,false,false,false,false,false,false,false]},`
    + `"hinted_turns":[],"is_second_helping":false}},"fewest_turns":{},`
    + `"tasted":[{"portion":"dinner","number":4242}]}`

test "a game from before there were free tests has its napkin filled, and keeps its turns and best" {
  set_time_limit(120s)
  tab = open_page("/", saved: save_before_free_tests.replace(`_turns":{}`, `_turns":{"dinner":2}`))
  expect turns(tab) == "3 turns" and tab.count(css(".entry")) == 3 and tab.count(css(".free")) == 0
  expect diner.charted(tab, "ruled out") == "1-6 1-9 6-13 9-13"
  tab.click("Ask the fork")
  diner.name(tab, noodles_of_dish_4242)
  expect headline(tab) == "Bravo! Solved in 3 turns"
  expect advice(tab).contains("Your best without hints is 2 turns.")
}

// The page wrote this before tests could be put away. Its untouched dinner is left out.
const save_before_putting_away =
  `{"latest":"lunch","meals":{"lunch":{"dish":{"portion":"lunch","number":4242},`
    + `"game":{"noodles":{"partners":[7,9,4,6,2,8,3,0,5,1]},"is_see_through":false,"tests":[`
    + `{"joins":{"partners":[1,0,3,2,5,4,8,9,6,7]},"loops":2,"is_free":false},`
    + `{"joins":{"partners":[7,9,4,5,2,3,8,0,6,1]},"loops":4,"is_free":false},`
    + `{"joins":{"partners":[7,9,3,2,5,4,8,0,6,1]},"loops":3,"is_free":false}],`
    + `"wrong_names":[],"is_solved":false},"board":{"partners":[7,9,3,2,5,4,8,0,6,1],`
    + `"pins":[false,false,false,false,false,false,false,false,false,false]},`
    + `"hinted_turns":[],"is_second_helping":false,"pencil":{"marks":[]}}},"fewest_turns":{},`
    + `"tasted":[{"portion":"lunch","number":4242}]}`

test "a game from before tests could be put away lists them all" {
  tab = open_page("/", saved: save_before_putting_away)
  expect listed(tab) == "3 2 1" and away(tab) == "" and turns(tab) == "3 turns"
}
