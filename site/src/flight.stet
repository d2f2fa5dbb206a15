// A bag's way through the air. Nothing can touch it there, so it follows an exact parabola, and its
// beads only need simulating for the last of its fall.
import ./bag { Bag, Bead }
import ./board
import ./throwing { Face, Throw }
import ./vector { Vector }

pub const gravity = 9.81

// Both sides throw from the same place, so that the same throw does the same thing for either.
const hand = Vector { y: -7.0, z: 0.9 }

// In radians a second. A flat spin is what keeps a real bag from tumbling.
const spin = 8.0

// The beads take over at this height, which is clear of the tallest pile of bags.
const handover_height = 0.26

pub data Flight { velocity: Vector, seconds: F64, face: Face }

// The flight that leaves the hand at the throw's arc, and comes down on its spot.
pub fn Flight.new(throw: Throw) -> Flight {
  reach = board.to_yard(throw.spot.local() + Vector { z: bag.bead_radius }) - hand
  climb = reach.x.hypot(reach.y) * F64(throw.arc).to_radians().tan()
  seconds = (2.0 * (climb - reach.z) / gravity).sqrt()
  Flight { velocity: Vector(reach.x, reach.y, climb) / seconds, seconds, face: throw.face }
}

pub fn Flight.position_at(self, time: F64) -> Vector {
  hand + @velocity * time - Vector { z: gravity * time * time / 2.0 }
}

fn Flight.velocity_at(self, time: F64) -> Vector { @velocity - Vector { z: gravity * time } }

// How fast the bag is moving straight into the board when it lands.
fn Flight.impact(self) -> F64 { -@velocity_at(@seconds).dot(board.outward) }

pub fn Flight.handover_time(self) -> F64 { @seconds - handover_height / @impact() }

pub fn Flight.bag_at(self, time: F64) -> Bag {
  (center, velocity) = (@position_at(time), @velocity_at(time))
  (sine, cosine) = ((spin * time).sin(), (spin * time).cos())

  // The corners flap as the bag leaves the hand, and calm down as it flies.
  flap = 6.0 * (1.0 - time / @seconds) * (16.0 * time).cos()
  Bag(List.filled_by(bag.bead_count, bead => {
    flat = bag.flat_place(bead, @face)
    (x, y) = (flat.x * cosine - flat.y * sine, flat.x * sine + flat.y * cosine)
    Bead {
      position: center + Vector(x, y, flap * flat.x * flat.y),
      velocity: velocity + Vector(-y, x, 0.0) * spin,
    }
  }))
}

// About how far the bag would slide on a bare board, going by a solid block of the same friction.
pub fn Flight.slide(self) -> F64 {
  landing = @velocity_at(@seconds)
  skim = (landing + board.outward * @impact()).length()
  speed = max(0.0, skim - @face.friction * @impact())
  braking = gravity * (board.slope.sin() + @face.friction * board.slope.cos())
  speed * speed / (2.0 * braking)
}
