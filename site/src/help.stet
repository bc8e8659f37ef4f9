// How to play, and the keyboard's shortcuts.
import widgets/dialog
import widgets/shortcuts { Command }
import ./hand
import ./meals
import ./play

type Shortcut = ask | name | join_the_rest | undo | hint | help

live commands = [
  Command { id: Shortcut.ask, label: "Ask the fork", keys: "f" },
  Command { id: Shortcut.name, label: "Name the noodles", keys: "n" },
  Command { id: Shortcut.join_the_rest, label: "Join the rest", keys: "j" },
  Command { id: Shortcut.undo, label: "Undo", keys: "mod+z" },
  Command { id: Shortcut.hint, label: "Hint", keys: "h" },
  Command { id: Shortcut.help, label: "How to play", keys: "?" },
]

var listener = shortcuts.Listener()
var is_open = false

pub fn open() { @is_open = true }

pub fn hear_key(event: KeyEvent) {
  if event.key == "Escape" {
    hand.let_go()
    play.put_slate_away()
  }

  match (@listener.press(event, @commands) else return) {
    :ask => play.ask()
    :name => play.name()
    :join_the_rest => play.join_the_rest()
    :undo => play.take_back()
    :hint => play.take_hint()
    :help => open()
  }
}

fn practice() {
  @is_open = false
  meals.switch_to(:practice)
}

pub view Help() {
  if not @is_open { return }
  <dialog.Dialog class="help light" aria-label="How to play" on.close={@is_open = false}>
    <h2 tabindex="-1" autofocus>"How to play"</h2>
    <ol>
      <li>
        <b>"Join the ends in pairs."</b>
        " Drag one to another, or press both. If both were already joined, the two ends that they "
        "leave join up too."
      </li>
      <li>
        <b>"Ask the fork."</b>
        " It counts the closed loops that your joins and the hidden noodles make. Noodles that cross "
        "don't stick, so crossings never matter."
      </li>
      <li>
        <b>"Name the noodles"</b>
        " once you think that every join matches one. Each test or wrong naming takes a turn, and the "
        "right naming is free."
      </li>
    </ol>
    <h3>"Change just two joins, and the count tells you something"</h3>
    <div class="swaps">
      <Swap title="One more" joins="M44 18Q54 30 44 42M76 18Q66 30 76 42">
        "A split. They were on one loop, and you've cut it in two."
      </Swap>
      <Swap title="One fewer" joins="M44 18Q60 26 76 18M44 42Q60 34 76 42">
        "A merge. They were on two loops, and now those are one."
      </Swap>
      <Swap title="No change" joins="M44 18L76 42M44 42L76 18">
        "A twist. They're on one loop, and the third way to join them splits it."
      </Swap>
    </div>
    <p>
      "Keep splitting until each noodle is a loop by itself. Press a join in the list to pin it once "
      "you're sure of it, and press a test to go back to its joins. "
      "“Put away” takes a test off the list until you press “Bring back”, and it still counts."
    </p>
    <h3>"Your napkin keeps what follows from your tests"</h3>
    <p>
      "It has a square for each pair of ends, where one's row meets the other's column. A cross means "
      "ruled out, and a tick means sure. Press either to see why. The napkin isn't a hint, and it "
      "knows just three rules:"
    </p>
    <ol>
      <li>
        "A test with one loop rules out its joins. One with a loop for every noodle makes them sure."
      </li>
      <li>
        "Two tests that differ by just two joins leave a third way to join those four ends. One of "
        "the three ways makes a loop more than the other two, whose joins there are ruled out."
      </li>
      <li>
        "The last pair that's left at an end is sure. A sure pair rules out the others at both its ends."
      </li>
    </ol>
    <p>
      "Press an open pair to pencil a no, again for a yes, and once more to rub it out. Pencil is "
      "only your guess, and goes when the napkin settles that pair."
    </p>
    <p>
      "When your joins are a third way, the pad foretells their count, and asking takes no turn. "
      "Par is 8 turns for ten ends, and 22 for sixteen. "
      "A dish that takes a hint can't set a best result."
    </p>
    <details class="wide-only">
      <summary>"Keys"</summary><shortcuts.Sheet commands={@commands}/>
      <p>"On the napkin, the arrows move between pairs, and Enter or Space presses one."</p>
    </details>
    <footer>
      <button on.click={practice()}>"Try a see-through dish"</button>
      <button class="primary" on.click={@is_open = false}>"Play"</button>
    </footer>
  </dialog.Dialog>
}

// Two noodles, and one of the three ways to join their ends.
view Swap(title: Str, joins: Str, children: view()) {
  <figure>
    <svg viewBox="0 0 120 60" aria-hidden="true">
      <path class="noodles" d="M44 18C4-8 4 68 44 42M76 18C116-8 116 68 76 42"/>
      <path class="pinches" d={joins}/>
    </svg>
    <figcaption><b>{title}</b> children()</figcaption>
  </figure>
}
