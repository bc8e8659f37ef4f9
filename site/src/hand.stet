// The two ways to join ends: press one and then another, or drag one to another.
import ./art/layout
import ./art/point { Point }
import ./art/tips { Grip }

// A press only becomes a drag once the pointer has left the end that it went down on.
data Press { end: Int, pointer_id: Int, dragged_to: Point? = none }

var picked: Int? = none
var press: Press? = none

// A mouse sends a click at the end of a drag, even an abandoned one, and that mustn't pick the end
// up again.
var has_just_dragged = false

pub live grip: Grip? = if @press is some(press) and press.dragged_to is some(pointer) {
  Grip { end: press.end, pointer }
} else {
  @picked.map(end => Grip { end })
}

// The end in the hand, and the one that it would be joined to if it were dropped now.
pub fn lit_ends(end_count: Int) -> List<Int> {
  match @grip {
    none => []
    some(Grip { end, pointer: none }) => [end]
    some(Grip { end, pointer: some(at) }) => [end, layout.end_near(at, end_count) else end]
  }
}

pub fn let_go() {
  @picked = none
  @press = none
}

// Returns the two ends to join, if this is the second.
fn choose(end: Int, event: PointerEvent) -> (Int, Int)? {
  is_from_keyboard = event.click_count == 0
  if replace(edit @has_just_dragged, false) and not is_from_keyboard { return none }
  first = @picked.take() else {
    @picked = end
    return none
  }

  if first == end { none } else { (first, end) }
}

fn press_down(end: Int, event: PointerEvent) {
  @has_just_dragged = false
  if event.button == 0 { @press = Press { end, pointer_id: event.id } }
}

fn drag(event: PointerEvent, end_count: Int) {
  current = own_press(event) else return
  pointer = pointer_at(current.end, end_count, event)
  is_home = layout.end_near(pointer, end_count) == current.end
  if is_home and current.dragged_to is none { return }
  @press = Press { ..current, dragged_to: pointer }
  @picked = none
  @has_just_dragged = true
}

// Returns the two ends to join, if one was dropped on another.
fn release(event: PointerEvent, end_count: Int) -> (Int, Int)? {
  current = try own_press(event)
  @press = none
  if current.dragged_to is none { return none }
  target = try layout.end_near(pointer_at(current.end, end_count, event), end_count)
  if target == current.end { none } else { (current.end, target) }
}

// A second finger's events are ignored.
fn own_press(event: PointerEvent) -> Press? {
  if @press?.pointer_id == event.id { @press } else { none }
}

// An event is measured from the corner of the end's button, which is centered on its tag.
fn pointer_at(end: Int, end_count: Int, event: PointerEvent) -> Point {
  share = Point { x: event.x / event.width - 0.5, y: event.y / event.height - 0.5 }
  layout.tag_at(end, end_count) + share * (2.0 * layout.reach)
}

// An unseen button lies over each tag, for the pointer, the keyboard and a screen reader.
pub view EndButtons(end_count: Int, on.join: (Int, Int)) {
  for end in 0..end_count {
    tag = layout.tag_at(end, end_count)
    <button
      class="plain noodle-end"
      aria-label="End {end + 1}"
      aria-pressed={@picked == end}
      style.left="{100.0 * tag.x / layout.width}%"
      style.top="{100.0 * tag.y / layout.height}%"
      style.width="{200.0 * layout.reach / layout.width}%"
      on.click={if choose(end, event) is some(ends) { on.join(ends) }}
      on.pointerdown={press_down(end, event)}
      on.pointermove={drag(event, end_count)}
      on.pointerup={if release(event, end_count) is some(ends) { on.join(ends) }}
      on.pointercancel={@press = none}
    ></button>
  }
}
