// The calls on where each bag lies, and the check that a kept bag could really lie as it does.
import ./bag { Bag, Bead }
import ./board
import ./scoring { Lie }
import ./vector { Vector }

// How far from the hole's middle a bag's center may be as the last of it drops through. It allows
// for a whole bag that trails to one side of the rim, and needn't match `board.thin_deck_radius`.
const under_hole_radius = 2.5 * board.hole_radius

// Nobody loses a bag that's clear of the grass, or gets three for one that's still on top.
pub spec fn is_fair_call(call: Lie, thrown: Bag) -> Bool {
  match call {
    :on_board => true
    :removed => thrown.beads.any(bead => bead.position.z < bag.bead_radius + 0.002)
    :in_hole => thrown.beads.all(bead => board.from_yard(bead.position).z < 0.0)
  }
}

// Some of the bag is in the hole's opening or right over it, and has yet to pass the deck.
pub spec fn is_at_the_hole(thrown: Bag) -> Bool {
  thrown.beads.any(bead => {
    place = board.from_yard(bead.position)
    place.z >= -board.deck_thickness and board.from_hole(place).length() < board.hole_radius
  })
}

// The call that's made on every bag after every step. A bag that falls off the back can curl in
// under the hole, so it also matters whether it `is_sinking` before that step.
pub fn judge(thrown: Bag, was_sinking: Bool) -> Lie {
  claim if thrown.lie != :on_board { result == thrown.lie }
  claim if result == :on_board { not thrown.beads.any(bead => is_on_grass(bead.position)) }
  claim if thrown.lie == :on_board { is_fair_call(result, thrown) }
  claim if thrown.lie == :on_board and result == :in_hole {
    was_sinking and board.from_hole(board.from_yard(thrown.center())).length() < 0.2
  }

  if thrown.lie != :on_board { return thrown.lie }
  if touches_grass(thrown) { return :removed }
  if was_sinking and is_under_hole(thrown) { :in_hole } else { :on_board }
}

// Whether some of the bag has yet to pass the deck, and all of that is within the hole's rim.
pub fn is_sinking(thrown: Bag) -> Bool {
  claim if result { is_at_the_hole(thrown) }

  thrown.lie == :on_board
    and thrown.beads.all(bead => {
      is_below_deck(bead)
        or board.from_hole(board.from_yard(bead.position)).length() < board.hole_radius
    })
    and not thrown.beads.all(is_below_deck)
}

// Whether a landing could have left a bag like this. The lengths are generous, so that no real bag
// is refused, and a number that isn't finite fails them.
pub fn could_be_left(thrown: Bag) -> Bool {
  center = thrown.center()
  is_whole = thrown.beads.size == bag.bead_count and thrown.beads.all(bead => {
    (bead.position - center).length() < 0.25 and bead.slick_way.length() < 1.01
  })

  is_at_rest = not thrown.is_moving and thrown.beads.all(bead => bead.velocity == Vector {})
  if not is_whole or not is_at_rest { return false }
  if thrown.lie != :on_board { return 0.0 <= thrown.presence < 1.0 }

  // Nothing holds up a bag that's wholly under the hole, however it got there.
  if touches_grass(thrown) or is_under_hole(thrown) { return false }
  thrown.presence == 1.0 and board.clearance(center).distance < 0.4
}

fn touches_grass(thrown: Bag) -> Bool { thrown.beads.any(bead => is_on_grass(bead.position)) }

fn is_on_grass(bead: Vector) -> Bool { bead.z < bag.bead_radius + 0.001 }

fn is_below_deck(bead: Bead) -> Bool { board.from_yard(bead.position).z < -board.deck_thickness }

fn is_under_hole(thrown: Bag) -> Bool {
  thrown.beads.all(is_below_deck)
    and board.from_hole(board.from_yard(thrown.center())).length() < under_hole_radius
}
