// What a reload keeps, and what tabs that share a meal do to each other.
import test_tabs { BrowserTab, css }
import ./diner { advice, headline, joins, miss, open_page }
import ./rules/dishes { noodles_of_dish_7 }

with test_tabs

// All that a reload should bring back. The last remark and the steps to undo aren't kept.
fn kept(tab: BrowserTab) -> List<Text> {
  [
    ".segmented [aria-pressed=true]",
    ".chip",
    ".chip[aria-pressed=true]",
    ".turns",
    ".entry",
    ".square .scribble",
  ].map(selector => tab.texts(css(selector)).join(" "))
}

fn check_reload_keeps_all(tab: BrowserTab) {
  before = kept(tab)
  tab.reload()
  expect kept(tab) == before
}

fn check_saved(tab: BrowserTab, move: fn()) {
  before = kept(tab)
  move()
  expect kept(tab) != before
  check_reload_keeps_all(tab)
}

test "each kind of move is saved as it's made" {
  set_time_limit(120s)
  tab = open_page("/?dish=7")
  check_saved(tab, () => diner.join(tab, "1-9"))
  check_saved(tab, () => tab.click("Pin 1–9"))
  check_saved(tab, () => tab.click(diner.square("3-9")))
  check_saved(tab, () => tab.click("Join the rest"))
  check_saved(tab, () => tab.click("Ask the fork"))
  check_saved(tab, () => tab.click("Name the noodles"))
  check_saved(tab, () => tab.click("Loosen"))
  check_saved(tab, () => tab.click(css(".entry")))
  check_saved(tab, () => tab.click("Put away test 1"))
  check_saved(tab, () => tab.click("Bring back"))
  check_saved(tab, () => tab.click("10 ends"))
}

fn challenge(tab: BrowserTab) -> Text {
  tab.click("Share this dish")
  tab.copied() else panic("nothing was copied")
}

test "the first dish is still there after it's been shared and the page reloaded" {
  tab = open_page("/")
  sent = challenge(tab)
  tab.reload()
  expect challenge(tab) == sent
}

type Arrival = first_visit | unreadable_save | link | new_dish | other_portion

test "however a dish came to the table, it's kept before any move is made" {
  set_time_limit(120s)
  arrival = each(Arrival.all)
  saved: Str? = if arrival == :unreadable_save { "soup" } else { none }
  tab = open_page(if arrival == :link { "/?dish=7" } else { "/" }, saved: saved)
  if arrival == :new_dish { tab.click("New dish") }
  if arrival == :other_portion { tab.click("10 ends") }

  (sent, portion) = (challenge(tab), tab.texts(css(".segmented [aria-pressed=true]")).join(""))
  tab.click("Practice")
  tab.reload()
  tab.click(portion)
  expect challenge(tab) == sent
}

test "an Undo is saved" {
  tab = open_page("/?dish=7")
  diner.join(tab, "1-9 2-3")
  tab.click("Undo")
  tab.reload()
  expect joins(tab) == "1-9"
}

test "a reload straight after a hint doesn't let the dish set a best result" {
  tab = open_page("/?dish=7")
  diner.ask(tab, noodles_of_dish_7)
  tab.click("Hint")
  tab.reload()
  tab.click("Name the noodles")
  expect advice(tab)
    == "That took 1 test, 0 wrong namings and 1 hint. That's 21 under par. This dish took a hint, so it can't set a best result. Press any test below to see the loops that it made."
}

test "no move in a tab that missed another's test loses that test" {
  set_time_limit(120s)
  tab = open_page("/?dish=7")
  diner.ask(tab, "")
  diner.join(tab, "2-4")
  miss(tab, other => diner.ask(other, "5-12"))
  tab.click(
    each(
      "Ask the fork",
      "Name the noodles",
      "Hint",
      "Undo",
      "Loosen",
      css(".entry"),
      "Put away test 1",
      diner.square("3-9"),
    )
  )
  expect tab.texts(css(".entry .count")) == ["3 loops", "1 loop"]
  check_reload_keeps_all(tab)
}

test "a tab that missed another's putting away loses nothing by bringing tests back" {
  set_time_limit(120s)
  tab = open_page("/?dish=7")
  diner.ask(tab, "")
  tab.click("Put away test 1")
  miss(tab, other => {
    diner.ask(other, "5-12")
    other.click("Put away test 2")
  })

  // The first press only brings the tab up to date.
  tab.click("Bring back")
  expect tab.is_visible("2 tests are put away.")
  tab.click("Bring back")
  expect tab.texts(css(".entry .count")) == ["2 loops", "1 loop"]
}

test "a hint that was taken in another tab still bars a best result" {
  set_time_limit(120s)
  tab = open_page("/?dish=7")
  diner.ask(tab, noodles_of_dish_7)
  miss(tab, other => other.click("Hint"))

  // The first press only brings the tab up to date.
  tab.click("Name the noodles")
  expect headline(tab) == "8 loops in test 1"
  tab.click("Name the noodles")
  expect advice(tab).contains("1 hint.") and not advice(tab).contains("Your best")
}

test "a tab that missed the change to another dish doesn't bring the old one back" {
  set_time_limit(120s)
  tab = open_page("/?dish=7")
  diner.join(tab, noodles_of_dish_7)
  miss(tab, other => other.click("New dish"))
  tab.click("Ask the fork")
  expect headline(tab) == "Which ends share a noodle?" and joins(tab) == ""
  check_reload_keeps_all(tab)
}

test "a tab that missed another's test asks before a new dish, and finds it under its portion" {
  set_time_limit(120s)
  tab = open_page("/?dish=7")
  miss(tab, other => diner.ask(other, ""))
  tab.click("New dish")
  tab.click("Keep it")
  miss(tab, other => {
    other.click("10 ends")
    diner.ask(other, "")
  })

  tab.click("10 ends")
  expect tab.count(css(".entry")) == 1
  check_reload_keeps_all(tab)
}

test "a dish that's sent back is replaced, though another tab moved while the question was open" {
  set_time_limit(120s)
  tab = open_page("/?dish=7")
  diner.ask(tab, "")
  tab.click("New dish")
  miss(tab, other => diner.ask(other, "5-12"))
  tab.click("Send it back")
  expect tab.count(css(".entry")) == 0
  check_reload_keeps_all(tab)
}

test "the game goes on when the browser can save nothing more, and says so" {
  tab = open_page("/?dish=7")
  tab.set_storage_full(true)
  diner.ask(tab, "")
  diner.ask(tab, "5-12")
  expect tab.texts(css(".entry .count")) == ["2 loops", "1 loop"]
  expect tab.is_visible("Your changes couldn't be saved on this device.")
}
