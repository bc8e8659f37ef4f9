// What the page tests do and read, in a player's terms.
import test_tabs { BoundingBox, BrowserTab, css, open_blank_tab }
import ./rules/dishes { opening }

// Where the page keeps its games in the browser's storage.
pub const save_key = "noodle-loops"

// Opens the page in a new tab, which finds `saved` in its storage. A screen is a width and a
// height. The tests' clock waits for each frame to be painted, so a low frame rate keeps them
// quick.
pub fn open_page(
  address: Str,
  screen: (Int, Int)? = none,
  has_touch: Bool = false,
  browser: Str = "tab",
  saved: Str? = none,
  frame_rate: Int = 5,
) -> BrowserTab {
  tab = open_blank_tab(browser: browser)
  if has_touch { tab.add_touch_screen() }
  if screen is some((width, height)) { tab.resize(width, height) }
  if saved is not none { tab.store(:local, save_key, saved) }
  tab.visit(address)
  tab.set_frame_rate(frame_rate)
  tab
}

// Layout is in fractions of a pixel, and scrolling in whole ones.
pub fn is_inside(box: BoundingBox, frame: BoundingBox) -> Bool {
  box.x >= frame.x - 0.5
    and box.y >= frame.y - 0.5
    and box.x + box.width <= frame.x + frame.width + 0.5
    and box.y + box.height <= frame.y + frame.height + 0.5
}

// On dish 4242, these make 2 loops and then 3.
pub fn split_a_loop(tab: BrowserTab) {
  ask(tab, opening)
  ask(tab, "1-13")
}

// In practice, this asks about 1-2 3-4, 1-3 2-4 and 1-4 2-3, and puts each slate away.
pub fn ask_all_three_ways(tab: BrowserTab) {
  for pairs in ["", "1-3", "1-4"] {
    ask(tab, pairs)
    tab.click("Back to the dish")
  }
}

// Presses the two ends of each pair, which are written as in "1-2 3-4".
pub fn join(tab: BrowserTab, pairs: Str) {
  for pair in pairs.words() {
    for number in pair.split('-') { tab.click("End {number}") }
  }
}

pub fn joins(tab: BrowserTab) -> Text { tab.texts(css(".chip")).join(" ").replace("–", "-") }

// Makes these joins, joins any ends that are left loose, and asks the fork.
pub fn ask(tab: BrowserTab, pairs: Str) {
  join(tab, pairs)
  if tab.is_visible("Join the rest") { tab.click("Join the rest") }
  tab.click("Ask the fork")
}

pub fn name(tab: BrowserTab, pairs: Str) {
  join(tab, pairs)
  if tab.is_visible("Join the rest") { tab.click("Join the rest") }
  tab.click("Name the noodles")
}

pub fn put_away(tab: BrowserTab, numbers: [Int]) {
  for number in numbers { tab.click("Put away test {number}") }
}

// Another tab takes these steps while this one is frozen, so this one never hears of them. Whatever
// it does next, it does at the same time as the other, for all it knows.
pub fn miss(tab: BrowserTab, steps: fn(BrowserTab)) {
  other = open_page("/", browser: "other", saved: tab.stored(:local, save_key))
  steps(other)
  tab.store(:local, save_key, other.stored(:local, save_key), is_heard: false)
  other.close()
}

// Presses "Share this dish", and returns what that copies.
pub fn challenge(tab: BrowserTab) -> Text {
  tab.click("Share this dish")
  tab.copied() else panic("nothing was copied")
}

pub fn picture(tab: BrowserTab) -> Text { tab.name_of(css("canvas")) }
pub fn turns(tab: BrowserTab) -> Text { tab.texts(css(".turns")).join("") }
pub fn headline(tab: BrowserTab) -> Text { tab.texts(css(".remark h2")).join("") }
pub fn advice(tab: BrowserTab) -> Text { tab.texts(css(".remark p")).join(" ") }

// The numbers of the tests on the notebook's list, and what it says of those that aren't.
pub fn listed(tab: BrowserTab) -> Text { tab.texts(css(".entry .ordinal")).join(" ") }
pub fn away(tab: BrowserTab) -> Text { tab.texts(css(".notebook [role=status]")).join("") }

// All that a reload should bring back. The last remark and the steps to undo aren't kept.
pub fn kept(tab: BrowserTab) -> List<Text> {
  [
    ".segmented [aria-pressed=true]",
    ".chip",
    ".chip[aria-pressed=true]",
    ".turns",
    ".entry",
    ".square .scribble",
  ].map(selector => tab.texts(css(selector)).join(" "))
}

pub fn check_reload_keeps_all(tab: BrowserTab) {
  before = kept(tab)
  tab.reload()
  expect kept(tab) == before
}

// The pairs that the napkin calls "open", "ruled out" or "sure", in order.
pub fn charted(tab: BrowserTab, standing: Str) -> Text {
  var found = List<(Int, Int)>()
  for label in tab.screen().split('[') {
    (pair, some(_)) = label.cut_text(", {standing}") else continue
    (low, some(high)) = pair.cut_text("–") else continue
    found.push((low.to_int() else continue, high.to_int() else continue))
  }

  found.sorted().map(((low, high)) => "{low}-{high}").join(" ")
}

pub fn square(pair: Str) -> Text { css(".square[aria-label^='{pair.replace("-", "–")},']") }

// Presses a pair on the napkin, and returns what it says.
pub fn press_pair(tab: BrowserTab, pair: Str) -> Text {
  tab.click(square(pair))
  tab.texts(css(".reason")).join("")
}
