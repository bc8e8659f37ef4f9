// Looks at the canvas in the picture's own units, whatever size the page has given it.
import test_tabs { BrowserTab, TestColor, css }
import ./art/layout
import ./art/point { Point }

// `scale` is how many of the window's pixels there are to one of the picture's units.
pub type Canvas { tab: BrowserTab, corner: Point, scale: F64 }

pub fn Canvas.new(tab: BrowserTab) -> Canvas {
  box = tab.bounding_box(css("canvas"))
  Canvas { tab, corner: Point { x: box.x, y: box.y }, scale: box.width / layout.width }
}

// The point of the picture that's at this spot of the window.
pub fn Canvas.point_under(self, spot: Point) -> Point { (spot - @corner) * (1.0 / @scale) }

pub fn Canvas.color_at(self, point: Point) -> TestColor {
  @tab.color_at(css("canvas"), point.x * @scale, point.y * @scale)
}

pub type Paint = sauce | cream | noodle | green | other

// What's painted at a point of the picture.
pub fn paint_at(tab: BrowserTab, point: Point) -> Paint {
  color = Canvas(tab).color_at(point)
  if color.a < 255 { return :other }
  if color.r > 120 and color.r > 2 * color.g { return :sauce }
  if color.g > 170 and color.g > color.r + 20 { return :green }
  if color.r > 230 and color.g > 170 and color.b < 170 { return :noodle }
  if color.r > 245 and color.g > 225 { :cream } else { :other }
}
