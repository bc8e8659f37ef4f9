// One frame of the picture, as a plain value, so that a frame that's like the last can be skipped.
import browser
import ../rules/board { Board }
import ../rules/pairing { Pair, Pairing }
import ./brush { Pen }
import ./dyes { Dyes }
import ./fork
import ./layout
import ./pasta { Dough, Glaze }
import ./plate
import ./rack
import ./rings { Knot }
import ./sauce
import ./tangle
import ./tips { Tip }

// What's being acted out on the table.
pub type Show =
  | nothing
  | counting(loops: Int)
  | refusing
  | untangling(Knot)
  | lifting(noodles: Pairing)
  | lifted(noodles: Pairing)

pub fn Show.seconds(self) -> F64 {
  match self {
    :nothing | :lifted(_) => 0.0
    :counting(_) => fork.counting_seconds
    :refusing => fork.refusing_seconds
    :untangling(_) => rings.untangling_seconds
    :lifting(noodles) => rack.seconds(noodles)
  }
}

// `age` is how many seconds of the show have been played.
pub data Scene {
  visible_noodles: Pairing?,
  board: Board,
  dyes: Dyes,
  tips: List<Tip>,
  lit_ends: List<Int>,
  show: Show,
  age: F64,
}

// The plate and the sauce take hundreds of strokes, so each is painted once, on a canvas of its
// own.
pub type Easel { pen: Pen, plate: HTMLCanvasElement, sauce: HTMLCanvasElement }

// It has to be primed before it can paint.
pub fn Easel.new(canvas: HTMLCanvasElement) -> Easel {
  Easel {
    pen: pen_of(canvas),
    plate: document.create_element("canvas"),
    sauce: document.create_element("canvas"),
  }
}

pub fn Easel.canvases(self) -> List<HTMLCanvasElement> { [@pen.canvas, @plate, @sauce] }

// Starts every canvas afresh, at this size.
pub fn Easel.prime(self, pixels_across: Int) {
  for canvas in @canvases() { fit(canvas, pixels_across) }
  plate.paint(pen_of(@plate))
  sauce.paint(pen_of(@sauce))
}

fn pen_of(canvas: HTMLCanvasElement) -> Pen {
  canvas.get_context("2d") else panic("a canvas has a 2D context")
}

// Sizes a canvas, and sets its pen to draw in the picture's units.
fn fit(canvas: HTMLCanvasElement, pixels_across: Int) {
  scale = F64(pixels_across) / layout.width
  canvas.width = pixels_across
  canvas.height = (layout.height * scale).round()
  pen_of(canvas).scale(scale, scale)
}

pub fn Easel.paint(self, scene: Scene) {
  @pen.clear_rect(0, 0, layout.width, layout.height)
  match scene.show {
    :nothing => {
      @paint_dish(scene)
      fork.paint(@pen, fork.at_rest)
    }
    :counting(loops) => {
      @paint_dish(scene)
      fork.paint_counting(@pen, loops, scene.age)
    }
    :refusing => {
      @paint_dish(scene)
      fork.paint(@pen, fork.wagging(scene.age))
    }
    :untangling(knot) => {
      @paint_dish(scene)
      fork.paint(@pen, fork.at_rest)
      rings.paint(@pen, knot, scene.age)
    }
    :lifting(noodles) => @paint_finish(scene, noodles)
    :lifted(noodles) => @paint_finish(Scene { ..scene, age: rack.seconds(noodles) }, noodles)
  }
}

fn Easel.paint_finish(self, scene: Scene, noodles: Pairing) {
  rack.on_plate(@pen, scene.age, () => @paint_emptying_dish(scene, noodles))
  rack.paint(@pen, noodles, scene.age)
}

fn Easel.paint_dish(self, scene: Scene) {
  count = scene.board.size()
  @copy_layer(@plate)
  if scene.visible_noodles is some(noodles) {
    @paint_tangle(noodles.pairs(), count, 1.0)
  } else {
    for end in 0..count { pasta.paint_strand(@pen, layout.stub(end, count), :noodle) }
    @copy_layer(@sauce)
  }

  paint_tips(@pen, scene)
  for end in 0..count {
    pasta.paint_tag(@pen, end, layout.tag_at(end, count), glaze: scene.glaze(end))
    if not scene.board.is_loose(end) {
      pasta.paint_collar(@pen, layout.tag_at(end, count), scene.dough(end))
    }
  }
}

// The joins melt away, and the tangle shows through the sauce until it has all been lifted out.
fn Easel.paint_emptying_dish(self, scene: Scene, noodles: Pairing) {
  count = noodles.size()
  lying = rack.still_lying(noodles, scene.age)
  @copy_layer(@plate)
  @paint_tangle(
    lying,
    count,
    if scene.visible_noodles is none { rack.opening(scene.age) } else { 1.0 },
  )
  @pen.global_alpha = 1.0 - rack.opening(scene.age)
  paint_tips(@pen, scene)
  @pen.global_alpha = 1.0
  for noodle in lying {
    for end in [noodle.low, noodle.high] { pasta.paint_tag(@pen, end, layout.tag_at(end, count)) }
  }
}

// `clarity` goes from 0, where the sauce hides the noodles, to 1, where it only tints them.
fn Easel.paint_tangle(self, noodles: [Pair], end_count: Int, clarity: F64) {
  @copy_layer(@sauce)
  for noodle in noodles {
    pasta.paint_strand(@pen, tangle.route(noodle, end_count), :noodle)
  }

  @pen.global_alpha = 1.0 - 0.78 * clarity
  @copy_layer(@sauce)
  @pen.global_alpha = 1.0
}

fn Scene.glaze(self, end: Int) -> Glaze {
  if @lit_ends.has(end) { :held } else if @board.pins[end] { :pinned } else { :plain }
}

// What the join at this end is made of.
fn Scene.dough(self, end: Int) -> Dough {
  if @board.pins[end] { :pinned } else { @dyes.dough(Pair.of(end, @board.partners[end])) }
}

// Two tips that have met are painted as one strand, so that no other can pass between them.
fn paint_tips(pen: Pen, scene: Scene) {
  for end, tip in scene.tips {
    partner = scene.board.partners[end]
    other = scene.tips[partner]
    if partner == end {
      pasta.paint_strand(
        pen,
        tip.points,
        if scene.lit_ends.first() == end { :join } else { :noodle },
      )
      continue
    }

    dough = scene.dough(end)
    if (tip.last_point() - other.last_point()).length() > 12.0 {
      pasta.paint_strand(pen, tip.points, dough)
    } else if end < partner {
      pasta.paint_strand(pen, tip.points + other.points.reversed(), dough)
      pasta.paint_pinch(pen, tip.last_point(), dough)
    }
  }
}

fn Easel.copy_layer(self, layer: HTMLCanvasElement) {
  @pen.draw_image(layer, 0, 0, layout.width, layout.height)
}
