// The player's own marks on the napkin.
import test_tabs { BrowserTab, css }
import ./diner { charted, open_page, press_pair, square, turns }

with test_tabs

// The pairs that have a pencilled no, and those that have a yes.
fn marks(tab: BrowserTab) -> (Text, Text) {
  (charted(tab, "open, pencilled no"), charted(tab, "open, pencilled yes"))
}

test "an open pair goes through no, yes and blank, and a settled one takes no pencil" {
  set_time_limit(120s)
  tab = open_page("/?dish=4242")
  diner.ask(tab, "")
  expect press_pair(tab, "2-9") == "2–9 is open, pencilled no."
    and tab.texts(square("2-9")) == ["no"]
  expect press_pair(tab, "2-9") == "2–9 is open, pencilled yes."
    and tab.texts(square("2-9")) == ["yes"]
  expect press_pair(tab, "2-9") == "2–9 is open." and tab.count(css(".square .scribble")) == 0
  tab.click(square("1-2"))
  expect tab.name_of(square("1-2")) == "1–2, ruled out"
}

test "pencil settles nothing, outlasts a reload, and goes when the napkin settles its pair" {
  set_time_limit(120s)
  tab = open_page("/?dish=4242")
  tab.double_click(square("1-2"))
  for pair in ["3-4", "1-13"] { tab.click(square(pair)) }
  tab.reload()
  expect marks(tab) == ("1-13 3-4", "1-2") and tab.count(css(".square .stamp")) == 0
  expect tab.has_text(css(".chef"), "2,027,025 dishes") and turns(tab) == "0 turns"

  diner.ask(tab, "")
  expect charted(tab, "ruled out") == "1-2 3-4 5-6 7-8 9-10 11-12 13-14 15-16"
  expect diner.advice(tab).ends_with("You're after 8. Your pencil was wrong about 1–2.")
  tab.reload()
  expect marks(tab) == ("1-13", "") and tab.count(css(".square[aria-label*=pencilled]")) == 1
  tab.click("New dish")
  tab.click("Send it back")
  expect tab.count(css(".square[aria-label$=open]")) == 120
}

test "the pad names every wrong mark, whether a no on a sure pair or a yes on one that's ruled out" {
  set_time_limit(120s)
  tab = open_page("/?dish=4242&portion=practice")
  for pair in ["4-6", "3-4", "1-5"] { tab.click(square(pair)) }
  for pair in ["2-3", "2-6"] { tab.double_click(square(pair)) }
  diner.ask(tab, "1-5")
  expect tab.texts(css(".aside")) == ["Your pencil was wrong about 1–5, 2–6 and 4–6."]
}

test "Undo leaves pencil alone, and each portion has its own" {
  set_time_limit(120s)
  tab = open_page("/?dish=4242")
  diner.join(tab, "1-9")
  tab.click(square("3-4"))
  tab.click("Undo")
  expect diner.joins(tab) == "" and tab.is_disabled("Undo") and marks(tab) == ("3-4", "")
  tab.click("10 ends")
  expect marks(tab) == ("", "")
  tab.click("16 ends")
  expect marks(tab) == ("3-4", "")
}
