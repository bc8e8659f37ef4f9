// Brings a test into view in the notebook's list.
import browser

pub fn row_id(position: Int) -> HtmlName { "test-{position}" }

// How many pixels a row's focus ring reaches outside it. The list draws its rings this wide, and
// leaves them this much room.
pub const ring_width = 4.0

// Scrolls the list just far enough to show a test's whole row. The browser's own way to do that
// would scroll the pad and the page too.
pub action show_row(position: Int) {
  restart if running

  await next_draw()
  row = document.get_element_by_id(row_id(position)) else return
  list = row.closest("ol") else panic("a row is in the list")
  pad = row.closest(".pad") else panic("the list is on the pad")
  box = row.get_bounding_client_rect()
  (top, bottom) = window_for(box, list.get_bounding_client_rect(), pad.get_bounding_client_rect())

  // Rows are laid out in fractions of a pixel, and the list scrolls in whole ones.
  if box.top < top - 0.5 {
    list.scroll_by(0.0, box.top - top - ring_width)
  } else if box.bottom > bottom + 0.5 {
    list.scroll_by(0.0, box.bottom - bottom + ring_width)
  }
}

// On a short screen the pad cuts the list off. A row then goes in the part that shows, if it fits.
fn window_for(row: DOMRect, list: DOMRect, pad: DOMRect) -> (F64, F64) {
  (top, bottom) = (max(list.top, pad.top), min(list.bottom, pad.bottom))
  if bottom - top >= row.height + ring_width { (top, bottom) } else { (list.top, list.bottom) }
}
