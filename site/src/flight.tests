import ./throwing { Arc, Spot }

test "a bag leaves at its arc, and comes down on its spot and face" (
  across: i8,
  along: u8,
  arc: Arc,
  face: Face,
) {
  spot = Spot { across: 5 * Int(across), along: 8 * Int(along) - 400 }
  flight = Flight(Throw { spot, arc, face })
  rise = (flight.velocity.z / flight.velocity.length()).asin()
  expect rise.to_degrees().is_near(F64(arc), 1e-6)

  landed = flight.bag_at(flight.seconds)
  expect Spot.at(board.from_yard(landed.center())) == spot
  expect landed.beads.all(bead => bead.face_toward(Vector { z: -1.0 }) == face)
}
