// A white plate with a blue rim.
import browser
import math { tau }
import ./brush { Pen }
import ./layout { center, plate_radius }
import ./point { Point }

const glaze = "#2f5d8c"

pub fn paint(pen: Pen) {
  for spread in 0..7 {
    brush.disc(
      pen,
      center + Point { x: 4.0, y: 10.0 },
      plate_radius + 2.0 * F64(spread),
      "rgb(0 0 0 / 0.07)",
    )
  }

  brush.ball(pen, center, plate_radius, "#fffefb", "#efe7d8")
  brush.ring(pen, center, plate_radius - 5.0, 10.0, glaze)
  brush.ring(pen, center, plate_radius - 34.0, 2.0, glaze)
  for dot in 0..96 {
    at = center + Point.polar(plate_radius - 22.0, tau * F64(dot) / 96.0)
    brush.disc(pen, at, if dot % 2 == 0 { 4.0 } else { 2.0 }, glaze)
  }

  paint_well(pen)
}

// The well is a hollow, so it's dark on the side that's nearest the light.
fn paint_well(pen: Pen) {
  hollow = pen.create_linear_gradient(260, 240, 740, 760)
  hollow.add_color_stop(0, "#e2d8c5")
  hollow.add_color_stop(0.45, "#f6f0e3")
  hollow.add_color_stop(1, "#fffdf7")
  pen.fill_style = hollow
  brush.circle(pen, center, 338.0)
  pen.fill()
  brush.ring(pen, center, 338.0, 3.0, "rgb(120 100 70 / 0.14)")
}
