// The board, in two layers, so that a bag can hang between them.
import browser
import ../board { frame_depth, half_width, hole_along, hole_radius, length }
import ../vector { Vector }
import ./brush { Brush, on_deck, ring, sunward }

const hole = Vector { y: hole_along }

// The shadow, the legs, the frame and the inside of the hole.
pub fn draw_underside(brush: Brush) {
  brush.fill(shaded_grass(), "#10301a66")

  for x in [-half_width + 0.06, half_width - 0.02] {
    top = on_deck(x, length - 0.08, -0.02)
    foot = Vector(x, top.y + 0.05, 0.0)
    brush.fill(plank(top, foot, Vector { x: -0.04 }), "#77502d")
    brush.fill(plank(top, foot, Vector { y: 0.07 }), "#5d3d22")
  }

  down = board.outward * -frame_depth
  corners = outline(0.0)
  brush.fill(plank(corners[1], corners[2], down), "#8a5c33")
  brush.fill(plank(corners[0], corners[1], down), "#b27c46")

  brush.fill(ring(hole, hole_radius + 0.002), "#8f6236")
  brush.fill(ring(hole - Vector { z: board.deck_thickness }, hole_radius), "#14200f")
}

pub fn draw_deck(brush: Brush) {
  brush.pen.save()
  clip_to_deck(brush)
  brush.fill(outline(-0.01), "#ebc48b")
  draw_grain(brush)
  draw_paint(brush)
  brush.pen.restore()
}

// Until the pen is restored, it only marks the deck.
pub fn clip_to_deck(brush: Brush) {
  brush.pen.begin_path()
  brush.trace(outline(0.0))
  brush.trace(ring(hole, hole_radius))
  brush.pen.clip(:evenodd)
}

// Until the pen is restored, it leaves the board's shadow alone.
pub fn clip_to_sunlight(brush: Brush) {
  brush.pen.begin_path()
  brush.pen.rect(0, 0, brush.width, brush.height)
  brush.trace(shaded_grass())
  brush.pen.clip(:evenodd)
}

fn shaded_grass() -> List<Vector> {
  shadow = outline(0.0).map(corner => corner - sunward * (corner.z / sunward.z))
  under = outline(-0.01).map(corner => Vector { ..corner, z: 0.0 })
  [under[0], shadow[0], shadow[1], shadow[2], under[2], under[3]]
}

fn draw_grain(brush: Brush) {
  scale = brush.lens.scale_at(on_deck(0.0, length / 2.0))
  for line in 0..34 {
    seed = F64(line)
    x = half_width * (seed / 16.5 - 1.0) + 0.006 * (seed * 2.4).sin()
    grain = List.filled_by(17, i => {
      y = length * F64(i) / 16.0
      on_deck(x + 0.007 * (y * 5.0 + seed * 0.45).sin() + 0.002 * (y * 14.0 + seed).sin(), y)
    })

    brush.stroke(grain, "#a86c2c1f", scale * (0.0035 + 0.0025 * (seed * 1.7).sin()))
  }
}

// An arrowhead shows the lane, and a ring sets off the hole.
fn draw_paint(brush: Brush) {
  scale = brush.lens.scale_at(on_deck(0.0, length / 2.0))
  for (spread, color) in [(0.29, "#1f5a4ed8"), (0.245, "#fff4dce6"), (0.215, "#e9bd7fd0")] {
    brush.fill([on_deck(-spread, 0.0), on_deck(spread, 0.0), on_deck(0.0, spread * 3.1)], color)
  }

  brush.fill(ring(hole, hole_radius + 0.036), "#1f5a4ed8")
  brush.fill(ring(hole, hole_radius + 0.014), "#fff4dc")
  brush.stroke(outline(0.0), "#1f5a4e", scale * 0.026)
  brush.stroke(outline(0.0), "#f8deb0", scale * 0.006)
}

// The deck's corners, counterclockwise from the front left and back to it again.
fn outline(inset: F64) -> List<Vector> {
  (x, near, far) = (half_width - inset, inset, length - inset)
  [on_deck(-x, near), on_deck(x, near), on_deck(x, far), on_deck(-x, far), on_deck(-x, near)]
}

fn plank(from: Vector, to: Vector, breadth: Vector) -> List<Vector> {
  [from, to, to + breadth, from + breadth]
}
