// The page as a whole. Each rule's tests are in a file that's named for it.
import test_tabs
import ./diner { advice, headline, open_page }
import ./rules/dishes { first_test }

with test_tabs

test "the README's first dish goes as it says" {
  set_time_limit(120s)
  tab = open_page("/?dish=4242&portion=lunch")
  diner.ask(tab, first_test)
  expect headline(tab) == "2 loops in test 1"
  for i, pair in ["1-8", "3-5", "4-7"] {
    diner.ask(tab, pair)
    expect headline(tab) == "{i + 3} loops in test {i + 2}"
    expect advice(tab).starts_with(if i < 2 { "A split!" } else { "Every noodle is a loop" })
  }

  tab.click("Name the noodles")
  expect headline(tab) == "Bravo! Solved in 4 turns"
}

test "no run of random clicks, keys and reloads breaks the page" {
  set_time_limit(300s)
  tab = open_page("/?dish=7&portion={each("practice", "lunch")}")
  tab.run_random_steps(150)
}
