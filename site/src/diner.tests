// What the page tests do and read, in a player's terms.
import test_tabs { BrowserTab, css }
import ./art/layout
import ./art/point { Point }

// Presses the two ends of each pair, which are written as in "1-2 3-4".
pub fn join(tab: BrowserTab, pairs: Str) {
  for pair in pairs.words() {
    for number in pair.split('-') { tab.click("End {number}") }
  }
}

pub fn joins(tab: BrowserTab) -> Text { tab.texts(css(".chip")).join(" ").replace("–", "-") }

pub type Paint = sauce | cream | other

// What's painted at a point of the picture.
pub fn paint_at(tab: BrowserTab, point: Point) -> Paint {
  scale = tab.bounding_box(css("canvas")).width / layout.width
  color = tab.color_at(css("canvas"), point.x * scale, point.y * scale)
  if color.a < 255 { return :other }
  if color.r > 2 * color.g { return :sauce }
  if color.r > 245 and color.g > 225 { :cream } else { :other }
}
