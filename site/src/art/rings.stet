// Some noodles and joins, pulled apart on a slate into separate rings that anyone can count.
import browser
import math { pi, tau }
import ../rules/loops { Loop, trace_loops }
import ../rules/pairing { Pair, Pairing }
import ./brush { Pen }
import ./layout { center }
import ./pasta
import ./point { Point, along_points, ease, sample }
import ./tangle

pub const untangling_seconds = 2.4

const slate_radius = 452.0

// A ring needs this much room outside its strands, for its tags.
const margin = 42.0

pub data Knot { noodles: Pairing, joins: Pairing }
pub data Ring { ends: List<Int>, center: Point, radius: F64 }

// One ring goes in the middle. Several go round the slate's edge, with the spare room shared out.
pub fn arrange(knot: Knot) -> List<Ring> {
  loops = trace_loops(knot.noodles, knot.joins).sorted_by(it => -it.ends.size)
  if loops is [only] {
    return [Ring { ends: only.ends, center, radius: radius_of(only) }]
  }

  gaps = List.filled_by(loops.size, i => least_angle(loops[i], loops[(i + 1) % loops.size]))
  spare = (tau - gaps.sum()) / F64(loops.size)
  var rings = List<Ring>(), angle = pi
  for i, it in loops {
    rings.push(Ring {
      ends: it.ends,
      center: center + Point.polar(orbit_of(it), angle),
      radius: radius_of(it),
    })

    angle += gaps[i] + spare
  }

  rings
}

fn radius_of(it: Loop) -> F64 { 42.0 + 15.0 * F64(it.ends.size) }
fn orbit_of(it: Loop) -> F64 { slate_radius - 8.0 - margin - radius_of(it) }

// The angle between two rings that just clear each other, by the law of cosines.
fn least_angle(a: Loop, b: Loop) -> F64 {
  apart = radius_of(a) + radius_of(b) + 2.0 * margin
  (p, q) = (orbit_of(a), orbit_of(b))
  ((p * p + q * q - apart * apart) / (2.0 * p * q)).clamp(-1.0, 1.0).acos()
}

// A position of 2 is the ring's third end, and 2.5 is halfway from there to the fourth.
pub fn Ring.point(self, position: F64) -> Point {
  @center + Point.polar(@radius, pi + tau * position / F64(@ends.size))
}

pub fn paint(pen: Pen, knot: Knot, age: F64) {
  rings = arrange(knot)
  pulled = ease(age, 0.7, 2.2)
  pen.global_alpha = ease(age, 0.0, 0.4)
  brush.ball(pen, center, slate_radius, "#3a3047", "#221b2c")
  for ring in rings {
    for at in 0..ring.ends.size by 2 { paint_noodle(pen, ring, at, knot.joins.size(), pulled) }
  }

  for ring in rings {
    for at in 1..ring.ends.size by 2 { paint_join(pen, ring, at, knot.joins.size(), pulled) }
    for at, end in ring.ends {
      tag = layout.tag_at(end, knot.joins.size()).toward(ring.point(F64(at)), pulled)
      pasta.paint_tag(pen, end, tag, scale: 1.0 - 0.14 * pulled)
    }
  }

  pen.global_alpha = ease(age, 2.0, untangling_seconds)
  for i, ring in rings {
    brush.write(pen, "loop {i + 1}", ring.center, 0.1 * ring.radius + 15.0, "#d9cdea")
  }

  pen.global_alpha = 1.0
}

fn paint_noodle(pen: Pen, ring: Ring, at: Int, end_count: Int, pulled: F64) {
  (from, to) = (ring.ends[at], ring.ends[at + 1])
  route = tangle.route(Pair.of(from, to), end_count)
  points = sample(90, along => {
    tangled = along_points(route, if from < to { along } else { 1.0 - along })
    tangled.toward(ring.point(F64(at) + along), pulled)
  })

  pasta.paint_strand(pen, points, :noodle, scale: 1.0 + 0.25 * pulled)
}

fn paint_join(pen: Pen, ring: Ring, at: Int, end_count: Int, pulled: F64) {
  (from, to) = (ring.ends[at], ring.ends[(at + 1) % ring.ends.size])
  points = sample(
    31,
    along => layout.on_join(from, to, end_count, along).toward(ring.point(F64(at) + along), pulled),
  )
  pasta.paint_strand(pen, points, :join, scale: 1.0 - 0.3 * pulled)
  pasta.paint_pinch(pen, along_points(points, 0.5), :join)
}
