// The page as a whole. Each rule's tests are in a file that's named for it.
import test_tabs
import ./diner { open_page }

with test_tabs

test "no run of random clicks, keys and reloads breaks the page" {
  set_time_limit(300s)
  tab = open_page("/?dish=7&portion={each("practice", "lunch")}")
  tab.run_random_steps(150)
}
