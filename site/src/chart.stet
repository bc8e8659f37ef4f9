// The napkin, as a chart with a square for each pair of ends.
import icons { Icon }
import widgets/list_keys
import ./play
import ./prose { Prose }
import ./rules/pairing { Pair }
import ./words

// A phone has no room for fifteen columns that a finger can hit, so there they're in two bands.
const band_width = 8

pub view Chart(end_count: Int) {
  // The chart is one stop for the Tab key, and the arrows move within it.
  var cursor = Pair { low: 0, high: 1 }
  var pressed: Pair? = none

  live is_reason_told = @pressed is some(pair) and play.napkin.reason(pair) is not none

  fn press(pair: Pair) {
    @pressed = pair
    play.pencil_in(pair)
  }

  fn hear_key(event: KeyEvent) {
    next = square_after(@cursor, event.key, end_count) else return
    event.prevent_default()
    @cursor = next
    Window.focus("pair-{next.low}-{next.high}")
  }

  <section class="napkin napkin-{play.dish.portion.name}" aria-label="Your napkin">
    <header><h2>"Your napkin"</h2></header>
    <Legend/>
    <div class="chart" role="group" aria-label="Pairs of ends" on.keydown={hear_key(event)}>
      for band in bands(end_count) key band.0 {
        (from, to) = band
        <div class="band">
          for high in from..end_count {
            <div class="squares">
              <span class="row-number" aria-hidden="true">
                if high > from { "{high + 1}" }
              </span>
              for low in from..min(high, to) {
                pair = Pair { low, high }
                <Square
                  pair={pair}
                  tabindex={if @cursor == pair { 0 } else { -1 }}
                  aria-current={@pressed == pair}
                  on.focus={@cursor = pair}
                  on.click={press(pair)}
                />
              }
              if high < to { <span aria-hidden="true">"{high + 1}"</span> }
            </div>
          }
          <div class="squares foot" aria-hidden="true">
            <span></span>
            for low in from..to { <span>"{low + 1}"</span> }
          </div>
        </div>
      }
    </div>
    <p class="reason" class.told={@is_reason_told} role="status">
      if @pressed is some(pair) {
        <Prose text={caption(pair)}/>
      } else {
        "Your tests fill this in. Press a settled pair to see why, or an open one to pencil a guess."
      }
    </p>
  </section>
}

// The columns in each band, as a range of the pairs' lower ends.
fn bands(end_count: Int) -> List<(Int, Int)> {
  if end_count <= 10 { return [(0, end_count - 1)] }
  [(0, band_width), (band_width, end_count - 1)]
}

// This is none unless the key is one that moves.
fn square_after(from: Pair, key: Str, end_count: Int) -> Pair? {
  if list_keys.move_for(key, :row) is some(move) {
    low = list_keys.item_after(move, from.low, from.high, :stop, _ => true)
    return Pair { ..from, low: try low }
  }

  move = try list_keys.move_for(key, :column)
  Pair {
    ..from,
    high: try list_keys.item_after(move, from.high, end_count, :stop, it => it > from.low),
  }
}

fn caption(pair: Pair) -> Text {
  match play.napkin.reason(pair) {
    some(reason) => words.give_reason(pair, reason)
    none => "{words.pair(pair)} is {state_of(pair)}."
  }
}

fn state_of(pair: Pair) -> Text {
  standing = words.standing(play.napkin.reason(pair))
  is_yes = play.pencilled.says(pair) else return standing
  "{standing}, pencilled {words.yes_or_no(is_yes)}"
}

view Square(pair: Pair, ...button) {
  <button
    class="plain square"
    id="pair-{pair.low}-{pair.high}"
    aria-label="{words.pair(pair)}, {state_of(pair)}"
    data-tip={words.pair(pair)}
    ...
  >
    if play.napkin.reason(pair) is some(found) {
      <Stamp is_sure={found.is_sure()}/>
    } else if play.pencilled.says(pair) is some(is_yes) {
      <Scribble is_yes={is_yes}/>
    }
  </button>
}

// The napkin's own mark on a settled pair.
pub view Stamp(is_sure: Bool) {
  <span class="stamp" class.sure={is_sure}>
    if is_sure { <Icon name={icons.check}/> } else { <Icon name={icons.x}/> }
  </span>
}

view Scribble(is_yes: Bool) {
  <span class="scribble" class.yes={is_yes}>{words.yes_or_no(is_yes)}</span>
}

view Legend() {
  <ul class="legend" aria-hidden="true">
    <li><Stamp is_sure={false}/>"ruled out"</li>
    <li><Stamp is_sure={true}/>"sure"</li>
    <li><Scribble is_yes={false}/><Scribble is_yes={true}/>"pencil"</li>
  </ul>
}
