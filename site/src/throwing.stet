// What a thrower chooses, and how an unsteady hand changes it. Lengths here are whole millimeters,
// so that the limit on a wobble is exact.
import random { Rng }
import ./vector { Vector }

// A face's friction is the share of its weight that it takes to keep it sliding on the board.
pub table Face | friction: F64 {
  slick        | 0.36
  grippy       | 0.72
}

pub const lowest_arc = 20
pub const highest_arc = 60

// The angle at which the bag leaves the hand, in degrees above level.
pub type Arc = Int where lowest_arc <= it <= highest_arc

// A place on the board's plane, across from its middle and along from its front edge.
pub data Spot { across: Int, along: Int }

// The spot that's nearest to a point in the board's coordinates.
pub fn Spot.at(local: Vector) -> Spot {
  Spot { across: millimeters(local.x), along: millimeters(local.y) }
}

// The player can aim at the board or just beside it.
pub fn Spot.nearest_aim(self) -> Spot {
  Spot { across: @across.clamp(-450, 450), along: @along.clamp(0, 1220) }
}

pub fn Spot.local(self) -> Vector { Vector { x: meters(@across), y: meters(@along) } }

pub fn millimeters(length: F64) -> Int { (length * 1000.0).round().to_int_clamped() }
pub fn meters(length: Int) -> F64 { F64(length) / 1000.0 }

// `spot` is where the bag comes down, and `face` is the one that it lands on.
pub data Throw { spot: Spot, arc: Arc, face: Face }

pub fn Throw.shifted(self, across: Int, along: Int) -> Throw {
  Throw { ..self, spot: Spot { across: @spot.across + across, along: @spot.along + along } }
}

// This is far beyond what any side really has. It bounds the type below, and how far from an aim a
// kept throw may be coming down.
pub const wobble_ceiling = 1000

// The furthest that a bag can come down from where it was aimed.
pub type Wobble = Int where 0 <= it <= wobble_ceiling

// Whether a throw differs from the one that was meant only in its spot, and by no more than this.
pub spec fn is_within_wobble(made: Throw, aimed: Throw, wobble: Int) -> Bool {
  wide = made.spot.across - aimed.spot.across
  long = made.spot.along - aimed.spot.along
  wide * wide + long * long <= wobble * wobble and made.arc == aimed.arc and made.face == aimed.face
}

// What really leaves the hand. Each spot within the wobble is as likely as any other.
pub fn Throw.wobbled(self, wobble: Wobble, edit luck: Rng) -> Throw {
  claim is_within_wobble(result, self, wobble)

  loop {
    across = luck.between(-wobble, wobble)
    along = luck.between(-wobble, wobble)
    if across * across + along * along <= wobble * wobble { return @shifted(across, along) }
  }
}
