// Sharing a dish by its link, and following one.
import test_tabs { css }
import ./diner { headline, open_page }
import ./rules/dishes { noodles_of_dish_7, noodles_of_practice_7 }

with test_tabs

test "a friend who follows the challenge gets the same noodles, and none of the tests" {
  tab = open_page("/?dish=7&portion=practice")
  diner.ask(tab, "")
  tab.click("Hint")
  diner.name(tab, noodles_of_practice_7)
  tab.click("Challenge a friend")
  copied = tab.copied() else panic("nothing was copied")
  expect copied.starts_with(
    "I named these 3 noodles in 1 turn, with 1 hint. Can you beat that? http"
  )

  friend = open_page("/{copied.cut_last('/').1 else ""}", browser: "friend")
  expect friend.count(css(".entry")) == 0
  diner.name(friend, noodles_of_practice_7)
  expect headline(friend) == "Bravo! Solved in 0 turns"
}

test "a challenge boasts only of a dish that's solved, and owns up only to hints that were taken" {
  tab = open_page("/?dish=7")
  diner.ask(tab, noodles_of_dish_7)
  tab.click("Share this dish")
  expect tab.copied()?.starts_with("Can you work out these 8 noodles? http") == true
  expect tab.copied()?.ends_with("/?dish=7&portion=dinner") == true
  tab.click("Name the noodles")
  tab.click("Share this dish")
  expect tab.copied()?.starts_with("I named these 8 noodles in 1 turn. Can you beat that? http")
    == true
}

const broken_link = "That link doesn't name a dish, so this one isn't the one that was shared."

test "a link that was pasted with a full stop isn't taken for the challenge" {
  expect open_page("/?dish=7&portion=dinner.").is_visible(broken_link)
}

test "a link either serves the dish that it names, or says that it can't" {
  set_time_limit(180s)
  query = each(
    "dish=7&portion=lunch",
    "portion=lunch&dish=7&from=chat",
    "dish=7&portion=lu",
    "dish=&portion=lunch",
    "dish=7x&portion=lunch",
    "dish=1000000007&portion=lunch",
    "portion=lunch",
  )
  tab = open_page("/?{query}")
  is_warned = tab.is_visible(broken_link)
  tab.click("Share this dish")
  expect is_warned != (tab.copied()?.ends_with("/?dish=7&portion=lunch") == true)
  tab.reload()
  expect not tab.is_visible(broken_link)
}
