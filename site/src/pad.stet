// The waiter's pad beside the dish, which has the player's joins and the buttons.
import icons { Icon }
import ./chart { Chart, Stamp }
import ./chef
import ./menu
import ./notebook { Notebook }
import ./play
import ./rules/pairing { Pair }
import ./waiter { Remark }
import ./words

pub view Pad() {
  <section class="pad light" aria-label="Your moves">
    <Remark/>
    if not play.game.is_solved {
      <Moves/>
      <Joins/>
      <div class="chef"><chef.Possibilities/><HintButton/></div>
    } else {
      <div class="moves">
        <button class="primary" on.click={menu.order_another()}>"Another dish"</button>
        <button on.click={menu.share()}>"Challenge a friend"</button>
      </div>
    }
    <Chart key="{play.dish.portion.name} {play.dish.number}" end_count={play.game.end_count()}/>
    <Notebook/>
  </section>
}

view Moves() {
  <div class="moves">
    <button class="primary" disabled={play.ready_joins is none} on.click={play.ask()}>
      <Icon name={icons.sparkles}/>"Ask the fork"
    </button>
    <button
      data-tip="Say that your joins are the real noodles"
      disabled={play.ready_joins is none}
      on.click={play.name()}
    >
      <Icon name={icons.utensils}/>"Name the noodles"
    </button>
  </div>
}

view HintButton() {
  live has_cost = play.bar_to_best is none

  <button
    class="ghost small"
    aria-describedby={if @has_cost { "hint-cost" } else { none }}
    disabled={not play.can_hint}
    on.click={play.take_hint()}
  >
    <Icon name={icons.chef_hat}/>"Hint"
  </button>
  if @has_cost {
    <small id="hint-cost">"A hint costs this dish its best result."</small>
  }
}

view Joins() {
  live loose = play.board.loose_count()
  live can_loosen = play.board.joins().any(pair => not play.board.pins[pair.low])

  <div class="joins">
    <header>
      <h2>"Your joins"</h2>
      <button class="ghost small" disabled={not play.can_undo} on.click={play.take_back()}>
        <Icon name={icons.undo_2}/>"Undo"
      </button>
      <button class="ghost small" disabled={not @can_loosen} on.click={play.loosen()}>
        <Icon name={icons.scissors}/>"Loosen"
      </button>
    </header>
    <div class="chips">
      for pair in play.board.joins() key pair.low { <Chip pair={pair}/> }
      if @loose > 0 {
        <button
          class="rest"
          style.grid-column="span {4 - play.board.joins().size % 4}"
          on.click={play.join_the_rest()}
        >
          "Join the rest"
        </button>
      }
    </div>
  </div>
}

view Chip(pair: Pair) {
  live reason = play.napkin.reason(pair)

  <button
    class="chip"
    data-tip="Pin a join that you're sure of"
    aria-label="Pin {words.pair(pair)}"
    aria-description={words.standing(@reason)}
    aria-pressed={play.board.pins.get(pair.low) == true}
    on.click={play.toggle_pin(pair.low)}
  >
    <Icon name={icons.pin}/><span class="pair">{words.pair(pair)}</span>
    if @reason is some(found) { <Stamp is_sure={found.is_sure()}/> }
  </button>
}
