// The canvas, and the loop that keeps it up to date.
import browser
import ./art/dyes { Dyes }
import ./art/lanes
import ./art/rings
import ./art/scene { Easel, Scene }
import ./art/tips { Tip }
import ./hand
import ./play
import ./show
import ./words

live description = match show.current {
  :untangling(knot) => words.describe_rings(rings.arrange(knot).map(ring => ring.ends))
  :lifting(noodles) | :lifted(noodles) =>
    "The noodles hang on a rack: {noodles.pairs().map(words.pair).join(", ")}"
  else => "A plate of noodles under a heap of sauce"
}

pub view Picture() {
  <canvas role="img" aria-label={@description} on.mount={await animate(element)}></canvas>
}

live planned = lanes.plan(play.board)
live resting_places = tips.resting_places(@planned, play.board.size(), hand.grip)
live lit_ends = hand.lit_ends(play.board.size())

// When the browser resets its graphics, it gives each canvas back in its own time, blank and with
// its pen's scale forgotten.
var is_easel_wiped = false

fn animate(canvas: HTMLCanvasElement) {
  easel = Easel(canvas)
  easel.prime(pixels_needed())
  for surface in easel.canvases() { surface.on_contextrestored(_ => @is_easel_wiped = true) }
  var moving_tips = List<Tip>(), colors = Dyes()
  var painted: Scene? = none
  var age = 0.0, shows_seen = 0
  var last_frame = await Window.next_frame()
  loop {
    // A hidden tab gets no frames, so a long gap counts as a short one.
    now = await Window.next_frame()
    seconds = min(now - last_frame, 250.0) / 1000.0
    last_frame = now

    age = if shows_seen == show.times_begun { age + seconds } else { 0.0 }
    shows_seen = show.times_begun
    if age > show.current.seconds() or prefers_stillness() { age = show.current.seconds() }

    move_tips(edit moving_tips, seconds)
    colors.follow(play.board.joins())
    scene = current_scene(moving_tips, colors, age)
    if @is_easel_wiped or canvas.width != pixels_needed() {
      easel.prime(pixels_needed())
      @is_easel_wiped = false
      painted = none
    }

    if painted != scene { easel.paint(scene) }
    painted = scene
  }
}

fn current_scene(moving_tips: [Tip], colors: Dyes, age: F64) -> Scene {
  Scene {
    visible_noodles: if play.game.is_see_through { play.game.revealed() } else { none },
    board: play.board,
    dyes: colors,
    tips: moving_tips,
    lit_ends: @lit_ends,
    show: show.current,
    age,
  }
}

fn move_tips(edit moving: List<Tip>, seconds: F64) {
  if moving.size != @resting_places.size or prefers_stillness() {
    moving = @resting_places.map(place => Tip.at_rest(place))
  }

  for end, place in @resting_places { moving[end].follow(place, seconds) }
}

fn prefers_stillness() -> Bool { Window.matches_media("(prefers-reduced-motion: reduce)") }

// The picture is never much wider than the window's shorter side.
fn pixels_needed() -> Int {
  (across, down) = Window.size()
  (F64(min(across, down * 9 / 8)) * window.device_pixel_ratio).to_int_clamped(320, 2240)
}
