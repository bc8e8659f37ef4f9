import test_tabs { css, wait }
import ./art/point { along_points }
import ./art/tangle
import ./canvas { Canvas, paint_at }
import ./diner { advice, headline, joins, open_page, picture }
import ./rules/dishes { noodles_of_dish_116, noodles_of_dish_7, noodles_of_practice_7 }
import ./rules/samples { paired }

with test_tabs

test "each portion keeps its own meal, and an end in the hand isn't carried over" {
  tab = open_page("/?dish=7")
  diner.ask(tab, "")
  tab.click("End 16")
  tab.click("10 ends")
  expect tab.count(css(".noodle-end")) == 10 and tab.count(css(".entry")) == 0
  expect tab.texts(css(".possibilities p")) == ["945 dishes are possible"]
    and tab.is_disabled("Undo")
  diner.join(tab, "1-10")
  expect joins(tab) == "1-10"
  tab.click("16 ends")
  expect headline(tab) == "1 loop in test 1" and tab.count(css(".chip")) == 8
}

test "a new dish asks before it throws tests away" {
  tab = open_page("/?dish=7")
  diner.ask(tab, "")
  tab.click("New dish")
  tab.click("Keep it")
  expect tab.count(css(".entry")) == 1
  tab.click("New dish")
  tab.click("Send it back")
  diner.name(tab, noodles_of_dish_7)
  tab.reload()
  expect tab.texts(css(".turns")) == ["1 turn, with 1 wrong naming"]
}

test "a link takes up its own dish again, asks before it replaces another, and may be nonsense" {
  tab = open_page("/?dish=7")
  diner.ask(tab, "")
  tab.visit("/?dish=7")
  expect tab.count(css(".entry")) == 1 and not tab.is_visible("Keep it")
  tab.visit("/?dish=8")
  tab.click("Keep it")
  tab.visit("/?dish=-3&portion=feast")
  expect tab.count(css(".entry")) == 1 and not tab.is_visible("Keep it")
}

test "a link to another portion shows the meal that it asks to throw away" {
  set_time_limit(120s)
  tab = open_page("/?dish=7")
  diner.ask(tab, "")
  tab.click("10 ends")
  tab.visit("/?dish=8&portion=dinner")
  expect tab.is_visible("Send it back")
  expect tab.count(css(".noodle-end")) == 16 and tab.count(css(".entry")) == 1
}

test "the best result is remembered from one dish to the next" {
  set_time_limit(120s)
  tab = open_page("/?dish=7")
  diner.ask(tab, "")
  diner.name(tab, noodles_of_dish_7)
  tab.click("Another dish")
  tab.visit("/?dish=116")
  diner.ask(tab, "")
  diner.ask(tab, "5-12")
  diner.name(tab, noodles_of_dish_116)
  expect headline(tab) == "Bravo! Solved in 2 turns"
  expect advice(tab).contains("Your best without hints is 1 turn.")

  // That's the best for sixteen ends alone, and a practice dish has none.
  tab.visit("/?dish=7&portion=practice")
  diner.name(tab, noodles_of_practice_7)
  expect advice(tab) == "That took 0 tests, 0 wrong namings and 0 hints."
}

test "a dish that was solved with a hint, and is ordered again, sets no best result" {
  set_time_limit(120s)
  tab = open_page("/?dish=7")
  diner.ask(tab, noodles_of_dish_7)
  tab.click("Hint")
  tab.click("Name the noodles")
  tab.click("Another dish")
  tab.visit("/?dish=7")
  diner.name(tab, noodles_of_dish_7)
  expect advice(tab)
    == "That took 0 tests, 0 wrong namings and 0 hints. That's 22 under par. You've had this dish before, so it can't set a best result."
  tab.click("Challenge a friend")
  expect tab.copied()?.starts_with("I named these 8 noodles in 0 turns, on a second helping.")
    == true
}

const broken_link = "That link doesn't name a dish, so this one isn't the one that was shared."

test "a link that was pasted with a full stop isn't taken for the challenge" {
  expect open_page("/?dish=7&portion=dinner.").is_visible(broken_link)
}

test "a link either serves the dish that it names, or says that it can't" {
  set_time_limit(180s)
  query = each(
    "dish=7&portion=lunch",
    "portion=lunch&dish=7&from=chat",
    "dish=7&portion=lu",
    "dish=&portion=lunch",
    "dish=7x&portion=lunch",
    "dish=1000000007&portion=lunch",
    "portion=lunch",
  )
  tab = open_page("/?{query}")
  is_warned = tab.is_visible(broken_link)
  tab.click("Share this dish")
  expect is_warned != (tab.copied()?.ends_with("/?dish=7&portion=lunch") == true)
  tab.reload()
  expect not tab.is_visible(broken_link)
}

test "a practice dish shows its noodles, and the fork pulls its loops apart" {
  tab = open_page("/?dish=7&portion=practice", frame_rate: 60)
  wait(200ms)
  for noodle in paired(noodles_of_practice_7).pairs() {
    expect paint_at(tab, along_points(tangle.route(noodle, 6), 0.5)) != :sauce
  }

  diner.ask(tab, "")
  expect headline(tab) == "2 loops in test 1"
    and picture(tab) == "A slate with 2 loops: 1, 6, 5, 2; 3, 4"
}

test "dishes whose noodles are hidden look alike" {
  tab = open_page("/?dish=7")
  spots =
    paired(noodles_of_dish_7).pairs().map(noodle => along_points(tangle.route(noodle, 16), 0.5))
  wait(1s)
  over_dish_7 = spots.map(spot => Canvas(tab).color_at(spot))
  tab.visit("/?dish=8")
  wait(1s)
  expect spots.map(spot => Canvas(tab).color_at(spot)) == over_dish_7
}

test "a friend who follows the challenge gets the same noodles, and none of the tests" {
  tab = open_page("/?dish=7&portion=practice")
  diner.ask(tab, "")
  tab.click("Hint")
  diner.name(tab, noodles_of_practice_7)
  tab.click("Challenge a friend")
  copied = tab.copied() else panic("nothing was copied")
  expect copied.starts_with(
    "I named these 3 noodles in 1 turn, with 1 hint. Can you beat that? http"
  )

  friend = open_page("/{copied.cut_last('/').1 else ""}", browser: "friend")
  expect friend.count(css(".entry")) == 0
  diner.name(friend, noodles_of_practice_7)
  expect headline(friend) == "Bravo! Solved in 0 turns"
}

test "a challenge boasts only of a dish that's solved, and owns up only to hints that were taken" {
  tab = open_page("/?dish=7")
  diner.ask(tab, noodles_of_dish_7)
  tab.click("Share this dish")
  expect tab.copied()?.starts_with("Can you work out these 8 noodles? http") == true
  expect tab.copied()?.ends_with("/?dish=7&portion=dinner") == true
  tab.click("Name the noodles")
  tab.click("Share this dish")
  expect tab.copied()?.starts_with("I named these 8 noodles in 1 turn. Can you beat that? http")
    == true
}

test "each new dish is another one" {
  tab = open_page("/?dish=7")
  var links = Set<Text>()
  for _ in 0..4 {
    tab.click("Share this dish")
    links.add(tab.copied() else panic("nothing was copied"))
    tab.click("New dish")
  }

  expect links.size == 4
}
