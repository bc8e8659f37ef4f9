// Putting tests away, and bringing them back.
import test_tabs { BrowserTab, css, wait }
import ./diner { advice, away, charted, headline, joins, listed, open_page, put_away, turns }
import ./rules/dishes { first_test, noodles_of_lunch_4242, second_test, third_test }

with test_tabs

fn after_three_tests() -> BrowserTab {
  tab = open_page("/?dish=4242&portion=lunch")
  for pairs in [first_test, second_test, third_test] { diner.ask(tab, pairs) }
  tab
}

test "a test that's put away leaves the list and changes nothing else, also after a reload" {
  set_time_limit(120s)
  tab = after_three_tests()
  put_away(tab, [1])
  for is_reloaded in [false, true] {
    if is_reloaded { tab.reload() }
    wait(1s)
    expect listed(tab) == "3 2" and away(tab) == "1 test is put away."
    expect joins(tab) == third_test and turns(tab) == "3 turns"
    expect tab.texts(css(".possibilities strong")) == ["16"]
    expect charted(tab, "ruled out") == "1-2 1-10 2-8 3-4 3-6 4-5 5-6 8-10"
    expect diner.press_pair(tab, "1-2").starts_with("1–2 is ruled out. Tests 1 and 3 show")
  }
}

test "tests that are put away still foretell a count, and come back to their places" {
  set_time_limit(120s)
  tab = after_three_tests()
  put_away(tab, [1, 3])
  diner.join(tab, "1-10")
  expect advice(tab)
    == "These joins will make 2 loops. That follows from tests 1 and 3, so asking is free."
  tab.click("Ask the fork")
  expect listed(tab) == "4 2" and away(tab) == "2 tests are put away." and turns(tab) == "3 turns"
  expect tab.texts(css(".entry:has(.free) .ordinal")) == ["4"]
  expect tab.texts(css(".entry small")) == ["merge of test 3"]
  expect advice(tab).starts_with("A merge. 1–8 and 2–10 were on different loops in test 3.")
  tab.click("Bring back")
  expect listed(tab) == "4 3 2 1" and away(tab) == "" and not tab.is_visible("Bring back")
}

test "a wrong naming is answered with the latest test on the list that it contradicts" {
  set_time_limit(120s)
  tab = after_three_tests()
  diner.ask(tab, "1-10")
  put_away(tab, [4])
  diner.name(tab, "1-2 7-8")
  expect joins(tab) == "1-2 3-4 5-6 7-8 9-10" and headline(tab) == "No. Test 2 rules that out"
  expect advice(tab).contains("would have made 2 loops. The fork counted 4.")
  expect listed(tab) == "3 2 1" and turns(tab) == "4 turns, with 1 wrong naming"
  tab.click("Bring back")
  tab.click("Name the noodles")
  expect headline(tab) == "No. Test 4 rules that out" and advice(tab).contains("so it's free")
  expect advice(tab).contains("would have made 3 loops. The fork counted 2.")
  expect turns(tab) == "4 turns, with 1 wrong naming"
}

test "the test of those very pairs stays put away, if one on the list rules them out" {
  set_time_limit(120s)
  tab = after_three_tests()
  put_away(tab, [3])
  tab.click("Name the noodles")
  expect headline(tab) == "No. Test 1 rules that out" and tab.count(css(".aside")) == 0
  expect advice(tab).contains("would have made 4 loops. The fork counted 2.")
  expect listed(tab) == "2 1" and turns(tab) == "4 turns, with 1 wrong naming"
}

test "if only tests that are put away rule a naming out, one comes back to say so" {
  set_time_limit(120s)
  tab = after_three_tests()
  put_away(tab, [1, 3])
  tab.click("Name the noodles")
  expect headline(tab) == "No. Test 3 rules that out"
  expect advice(tab).contains("would have made 5 loops. The fork counted 3.")
  expect tab.texts(css(".aside")) == ["That test was put away, and is back on the list."]
  expect listed(tab) == "3 2" and tab.texts(css(".evidence .ordinal")) == ["3"]
  put_away(tab, [3])
  expect tab.count(css(".aside")) == 0
}

test "asking a test that's put away is a free repeat, and brings back that test alone" {
  set_time_limit(120s)
  tab = after_three_tests()
  put_away(tab, [2, 3])
  tab.click("Ask the fork")
  expect headline(tab) == "3 loops in test 3" and advice(tab).contains("so it's free")
  expect listed(tab) == "3 1" and away(tab) == "1 test is put away." and turns(tab) == "3 turns"
}

test "Undo leaves a test put away, which is no hint, and solving brings it back for good" {
  set_time_limit(120s)
  tab = after_three_tests()
  diner.join(tab, "1-10")
  put_away(tab, [1])
  tab.click("Undo")
  expect joins(tab) == third_test and listed(tab) == "3 2" and tab.count(css(".put-away")) == 2
  diner.name(tab, noodles_of_lunch_4242)
  expect headline(tab) == "Bravo! Solved in 3 turns"
  expect advice(tab).contains("That's 5 under par. Your best without hints is 3 turns.")
  expect listed(tab) == "3 2 1" and tab.count(css(".put-away")) == 0
  expect not tab.is_visible("Bring back")
}

test "each meal has its own tests put away, and a new dish still asks first" {
  set_time_limit(120s)
  tab = after_three_tests()
  put_away(tab, [1, 2, 3])
  tab.click("16 ends")
  expect away(tab) == "" and tab.count(css(".blank")) == 1
  tab.click("10 ends")
  expect listed(tab) == "" and away(tab) == "3 tests are put away."
  expect tab.count(css(".blank")) == 0
  tab.click("New dish")
  tab.click("Send it back")
  diner.ask(tab, "")
  expect listed(tab) == "1" and away(tab) == ""
}

test "the keyboard puts tests away and brings them back, and keeps its place" {
  set_time_limit(120s)
  tab = after_three_tests()
  tab.focus(css("li:nth-child(2) .entry"))
  tab.press("tab")
  expect tab.is_focused("Put away test 2")
  for (key, next) in [
    ("enter", "Put away test 1"), ("space", "Put away test 3"), ("enter", "Bring back"),
  ] {
    tab.press(key)
    expect tab.is_focused(next)
  }

  tab.press("enter")
  tab.press("tab")
  expect listed(tab) == "3 2 1" and tab.is_focused(css("li:first-child .entry"))
}
