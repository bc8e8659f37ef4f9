// One frame of the picture, as a plain value, so that a frame that's like the last can be skipped.
import browser
import ./brush { Pen }
import ./layout
import ./pasta
import ./plate
import ./sauce

pub data Scene { end_count: Int }

// The plate and the sauce take hundreds of strokes, so each is painted once, on a canvas of its
// own.
pub type Easel { pen: Pen, plate: HTMLCanvasElement, sauce: HTMLCanvasElement }

pub fn Easel.new(canvas: HTMLCanvasElement, pixels_across: Int) -> Easel {
  Easel {
    pen: fit(canvas, pixels_across),
    plate: layer(pixels_across, pen => plate.paint(pen)),
    sauce: layer(pixels_across, pen => sauce.paint(pen)),
  }
}

fn layer(pixels_across: Int, paint: fn(Pen)) -> HTMLCanvasElement {
  canvas = document.create_element("canvas")
  paint(fit(canvas, pixels_across))
  canvas
}

// Sizes a canvas, and returns a pen that draws on it in the picture's units.
fn fit(canvas: HTMLCanvasElement, pixels_across: Int) -> Pen {
  scale = F64(pixels_across) / layout.width
  canvas.width = pixels_across
  canvas.height = (layout.height * scale).round()
  pen = canvas.get_context("2d") else panic("a canvas has a 2D context")
  pen.scale(scale, scale)
  pen
}

pub fn Easel.paint(self, scene: Scene) {
  count = scene.end_count
  @pen.clear_rect(0, 0, layout.width, layout.height)
  @show(@plate)
  for end in 0..count { pasta.paint_strand(@pen, layout.stub(end, count), :noodle) }
  @show(@sauce)
  for end in 0..count {
    pasta.paint_strand(@pen, layout.loose_tip(end, count, 12), :noodle)
    pasta.paint_tag(@pen, end, layout.tag_at(end, count))
  }
}

fn Easel.show(self, layer: HTMLCanvasElement) {
  @pen.draw_image(layer, 0, 0, layout.width, layout.height)
}
