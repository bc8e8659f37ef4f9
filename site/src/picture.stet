// The canvas, and the loop that keeps it up to date.
import browser
import ./art/scene { Easel, Scene }

pub view Picture() {
  <canvas
    role="img"
    aria-label="A plate of noodles under a heap of sauce"
    on.mount={await animate(element)}
  ></canvas>
}

fn animate(canvas: HTMLCanvasElement) {
  var easel = Easel(canvas, pixels_needed())
  var painted: Scene? = none
  loop {
    _ = await Window.next_frame()
    if canvas.width != pixels_needed() { (easel, painted) = (Easel(canvas, pixels_needed()), none) }
    scene = Scene { end_count: 16 }
    if painted != scene { easel.paint(scene) }
    painted = scene
  }
}

// The picture is never much wider than the window's shorter side.
fn pixels_needed() -> Int {
  (across, down) = Window.size()
  (F64(min(across, down * 9 / 8)) * window.device_pixel_ratio).to_int_clamped(320, 2240)
}
