// The shape of a regulation board, in meters.
//
// The board has coordinates of its own: x across it from its middle, y up the slope from its front
// edge, and z straight out of its top.
import ./vector { Vector }

pub const half_width = 0.305
pub const length = 1.22
pub const hole_along = 0.99
pub const hole_radius = 0.076

// The deck is thin at the hole, and has a deeper frame around its edges.
pub const deck_thickness = 0.02
pub const frame_depth = 0.08

// The wood is only as thick as the deck within this distance of the hole's middle. That's just the
// board's shape, and needn't match `referee.under_hole_radius`.
const thin_deck_radius = 2.5 * hole_radius

const front_height = 0.08
const back_height = 0.305
pub const slope: F64 = ((back_height - front_height) / length).asin()

const uphill = Vector(0.0, slope.cos(), slope.sin())
pub const outward = Vector(0.0, -slope.sin(), slope.cos())
const front_edge = Vector { z: front_height }

pub fn to_yard(local: Vector) -> Vector { front_edge + direction_in_yard(local) }

pub fn from_yard(point: Vector) -> Vector {
  offset = point - front_edge
  Vector(offset.x, offset.dot(uphill), offset.dot(outward))
}

fn direction_in_yard(local: Vector) -> Vector {
  Vector { x: local.x } + uphill * local.y + outward * local.z
}

// The way from the middle of the hole to a point in the board's coordinates, ignoring its height.
pub fn from_hole(local: Vector) -> Vector { Vector { x: local.x, y: local.y - hole_along } }

// How far a point is from the wood, which is negative inside it, and the quickest way to get clear.
pub data Clearance { distance: F64, away: Vector }

pub fn clearance(point: Vector) -> Clearance {
  local = from_yard(point)
  nearest = around_corner(past_edges(local), past_faces(local))
  Clearance { distance: nearest.distance, away: direction_in_yard(nearest.away) }
}

// The clearance as it's seen from above, from the rim of the hole or from an outer edge.
fn past_edges(local: Vector) -> Clearance {
  from_middle = local.y - length / 2.0
  outer = around_corner(
    Clearance { distance: local.x.abs() - half_width, away: Vector { x: local.x.sign() } },
    Clearance {
      distance: from_middle.abs() - length / 2.0,
      away: Vector { y: from_middle.sign() },
    },
  )

  spoke = from_hole(local)
  inside_rim = hole_radius - spoke.length()
  if inside_rim > outer.distance {
    Clearance { distance: inside_rim, away: -spoke.unit() }
  } else {
    outer
  }
}

// The clearance as it's seen from the side, over the top or under the bottom.
fn past_faces(local: Vector) -> Clearance {
  is_near_hole = from_hole(local).length() < thin_deck_radius
  thickness = if is_near_hole { deck_thickness } else { frame_depth }
  if local.z > -thickness / 2.0 {
    return Clearance { distance: local.z, away: Vector { z: 1.0 } }
  }

  Clearance { distance: -thickness - local.z, away: Vector { z: -1.0 } }
}

// Combines the clearances from two sides of a solid that meet at a right angle.
fn around_corner(a: Clearance, b: Clearance) -> Clearance {
  if a.distance <= 0.0 or b.distance <= 0.0 {
    return if a.distance > b.distance { a } else { b }
  }

  offset = a.away * a.distance + b.away * b.distance
  Clearance { distance: offset.length(), away: offset.unit() }
}
