import ./helpers { bags_after, dropped_at, lies_after, throw_at }
import ./toss { Toss }

test "a bag is removed if it falls short, misses the side or runs off the back" {
  throw = each(
    throw_at(0, -200, 22, :slick),
    throw_at(420, 600, 45, :grippy),
    throw_at(180, 700, 22, :slick),
  )
  expect lies_after([throw]) == [:removed]
}

test "a bag that lands on the front edge and droops to the grass is removed" {
  expect lies_after([throw_at(0, 0, 55, :grippy)]) == [:removed]
}

test "a bag that touches the grass is removed, even if the board still holds the rest of it" {
  var toss = Toss([], throw_at(0, 0, 55, :grippy))
  while toss.bags[0].lie == :on_board and not toss.is_over { toss.tick() }
  beads = toss.bags[0].beads
  expect toss.bags[0].lie == :removed
  expect (beads.map(bead => bead.position.z).min() else 1.0).is_near(0.015, 0.002)
  expect beads.any(bead => board.from_yard(bead.position).z > 0.0 and bead.position.y > 0.0)
}

test "a bag that's shoved over the back is removed, though it comes down near the hole" {
  expect lies_after([
    throw_at(48, 1151, 57, :slick), throw_at(0, 620, 45, :grippy), throw_at(54, 1082, 32, :grippy),
  ]) == [:removed, :on_board, :on_board]
}

test "a bag can't have been left on the board if it's wholly under the hole" {
  var moved = copy bags_after([dropped_at(0, 700)])[0]
  expect could_be_left(moved)
  under_hole = board.to_yard(Vector { y: board.hole_along, z: -0.06 })
  way = under_hole - moved.center()
  for edit bead in moved.beads { bead.position += way }
  expect not touches_grass(moved) and not could_be_left(moved)
}
