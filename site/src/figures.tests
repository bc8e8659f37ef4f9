// Reads a number off the canvas's pixels, as a player does. It knows what digits look like, and
// nothing of the code that paints them.
import test_tabs { BrowserTab }
import ./art/point { Point }
import ./canvas { Canvas }

const digit_width = 9
const digit_height = 13

// The digits of a bold sans serif, five to a line, each stretched to fill its box.
const digit_rows = [
  "..#####.. ...###... ..#####.. ..#####.. ....####.",
  ".#######. .#####... .#######. .#######. ....####.",
  ".##...##. ######... ###...### ###...### ...#####.",
  "###...### #..###... ###...### ###...### ..######.",
  "###...### ...###... ......### ......### ..##.###.",
  "###...### ...###... .....###. ...#####. .##..###.",
  "###...### ...###... ....###.. ...####.. .##..###.",
  "###...### ...###... ...####.. .....###. ##...###.",
  "###...### ...###... ..###.... ......### #########",
  "###...### ...###... .###..... ###...### #########",
  ".##...##. ...###... ###...... ###...### .....###.",
  ".#######. ######### ######### .#######. .....###.",
  "..#####.. ######### ######### ..#####.. .....###.",

  ".#######. ...####.. ######### ..#####.. ..####...",
  ".#######. .#######. ######### .#######. .#######.",
  ".##...... .###..##. ......### ###...### ###..###.",
  ".##...... .##...... .....###. ###...### ###...##.",
  ".##.###.. ###...... .....##.. .##...##. ###...###",
  "########. ########. ....###.. .#######. ###...###",
  "####.#### ########. ....##... ..#####.. ####.####",
  "......### ###...### ...###... .###.###. .########",
  "......### ###...### ...##.... ###...### ......###",
  "##....### ###...### ..###.... ###...### ......##.",
  "###..#### .##...### ..###.... ###...### ###..###.",
  ".#######. .#######. ..###.... .#######. .#######.",
  "..#####.. ..#####.. ..###.... ..#####.. ..####...",
]

// A number is looked at in this many steps for each em of its font.
const steps_per_em = 18

// Whether there's ink at each spot, column by column.
type Ink = List<List<Bool>>

// The one or two pale digits that are centered on a point, in a font of about this size. It's empty
// if there's no ink there.
pub fn number_at(tab: BrowserTab, at: Point, font_size: F64) -> Text {
  ink = cropped(scan(tab, at, font_size))
  if ink.is_empty() { return "" }
  if 3 * ink.size < 2 * steps_per_em { return digit_in(ink) }
  gap = List.filled_by(3, i => ink.size / 2 - 1 + i).min_by(x => ink[x].count(it => it))
    else panic("there are three columns")
  digit_in(cropped(ink[..gap])) + digit_in(cropped(ink[gap + 1..]))
}

fn scan(tab: BrowserTab, at: Point, font_size: F64) -> Ink {
  canvas = Canvas(tab)
  step = font_size / F64(steps_per_em)
  List.filled_by(23, x => List.filled_by(15, y => {
    color = canvas.color_at(at + Point { x: F64(x - 11), y: F64(y - 7) } * step)
    color.r > 150 and color.g > 160 and color.b > 150
  }))
}

fn cropped(ink: [List<Bool>]) -> Ink {
  left = ink.find_where(column => column.has(true)) else return []
  right = ink.find_last_where(column => column.has(true)) else left
  top = ink.filter_map(column => column.find(true)).min() else 0
  bottom = ink.filter_map(column => column.find_last_where(it => it)).max() else 0
  ink[left..=right].map(column => column[top..=bottom].map(it => it))
}

fn digit_in(ink: Ink) -> Text {
  if ink.is_empty() { return "?" }
  best = List.filled_by(10, digit => digit).min_by(digit => difference(ink, digit))
  "{best else panic("there are ten digits")}"
}

// How many spots are unlike the digit, when that's stretched over them.
fn difference(ink: Ink, digit: Int) -> Int {
  (left, top) = (digit % 5 * (digit_width + 1), digit / 5 * digit_height)
  var count = 0
  for x, column in ink {
    for y, is_inked in column {
      row = digit_rows[top + (2 * y + 1) * digit_height / (2 * column.size)]
      cell = row[left + (2 * x + 1) * digit_width / (2 * ink.size)]
      if is_inked != (cell == '#') { count += 1 }
    }
  }

  count
}
