// The waiter's pad beside the dish, which has the player's joins and the buttons.
import icons { Icon }
import ./hand
import ./notebook { Notebook }
import ./play
import ./remark { Remark }
import ./words

pub view Pad() {
  <section class="pad light" aria-label="Your moves">
    <Remark/>
    <Moves/>
    <Joins/>
    <Notebook/>
  </section>
}

view Moves() {
  <div class="moves">
    <button
      class="primary"
      disabled={play.ready_joins is none}
      on.click={
        hand.let_go()
        play.ask()
      }
    >
      <Icon name={icons.sparkles}/>"Ask the fork"
    </button>
    <button
      disabled={play.ready_joins is none}
      on.click={
        hand.let_go()
        play.name()
      }
    >
      <Icon name={icons.utensils}/>"Name the noodles"
    </button>
  </div>
}

view Joins() {
  live loose = play.board.loose_count()

  <div class="joins">
    <header>
      <h2>"Your joins"</h2>
      <button class="ghost small" disabled={@loose == play.board.size()} on.click={play.loosen()}>
        <Icon name={icons.scissors}/>"Loosen"
      </button>
    </header>
    <div class="chips">
      for pair in play.board.joins() key pair.low {
        <span class="chip">{words.pair(pair)}</span>
      }
      if @loose > 0 {
        <button
          class="rest"
          style.grid-column="span {min(@loose / 2, 4)}"
          on.click={play.join_the_rest()}
        >
          "Join the rest"
        </button>
      }
    </div>
  </div>
}
