// Where beads touch the grass, the board and one another, and what that does to their velocities.
import ./bag { Bag, Bead, bead_count, bead_radius }
import ./board { Clearance }
import ./vector { Vector }

// Beads this close to something may touch it during the next step.
pub const margin = 0.008

const grass_friction = 1.1

// Cloth on cloth grips this much, as a share of what the same cloth does on wood.
const cloth_grip = 1.1

data Address { bag: Int, bead: Int }

// `other` is none for the grass or the board. `push` and `drag` are the changes of velocity that
// the contact has made so far in this step, along `away` and across it.
pub type Contact {
  at: Address,
  other: Address?,
  gap: Clearance,
  friction: F64,
  push: F64 = 0.0,
  drag: Vector = Vector {},
}

// Finds all that the moving bags touch, and wakes any resting bag that's among it.
pub fn find_all(edit bags: [Bag]) -> List<Contact> {
  var found = List<Contact>()
  for a in 0..bags.size {
    for b in 0..a {
      if not can_meet(bags[a], bags[b]) { continue }
      size_before = found.size
      find_between(bags, a, b, edit found)
      if found.size > size_before {
        bags[a].is_moving = true
        bags[b].is_moving = true
      }
    }
  }

  for number, thrown in bags {
    if not thrown.is_moving { continue }
    if thrown.is_folded() { find_folds(thrown, number, edit found) }
    find_with_yard(thrown, number, edit found)
  }

  found
}

// A bag that's out of play can't disturb the others, even in the moment before it's taken away.
fn can_meet(a: Bag, b: Bag) -> Bool {
  a.lie == :on_board and b.lie == :on_board and (a.is_moving or b.is_moving)
}

fn find_with_yard(moving: Bag, number: Int, edit found: List<Contact>) {
  for i, bead in moving.beads {
    at = Address { bag: number, bead: i }
    wood = board.clearance(bead.position)
    if wood.distance < bead_radius + margin {
      gap = Clearance { distance: wood.distance - bead_radius, away: wood.away }
      found.push(Contact { at, other: none, gap, friction: bead.face_toward(-wood.away).friction })
    }

    if bead.position.z < bead_radius + margin {
      gap = Clearance { distance: bead.position.z - bead_radius, away: Vector { z: 1.0 } }
      found.push(Contact { at, other: none, gap, friction: grass_friction })
    }
  }
}

fn find_between(bags: [Bag], a: Int, b: Int, edit found: List<Contact>) {
  near_b = beads_near(bags[a], bags[b])
  if near_b.is_empty() { return }
  for j in beads_near(bags[b], bags[a]) {
    for i in near_b {
      if not are_close(bags[a].beads[i], bags[b].beads[j]) { continue }
      (at, other) = (Address { bag: a, bead: i }, Address { bag: b, bead: j })
      found.push(between(at, bags[a].beads[i], other, bags[b].beads[j]))
    }
  }
}

// The beads of one bag that could be touching another, which saves trying every pair.
fn beads_near(these: Bag, other: Bag) -> List<Int> {
  center = other.center()
  reach = 1.1 * bag.flat_place(0, :slick).length() + 2.0 * bead_radius + margin
  var near = List<Int>()
  for i, bead in these.beads {
    offset = bead.position - center
    if offset.dot(offset) < reach * reach { near.push(i) }
  }

  near
}

fn find_folds(folded: Bag, number: Int, edit found: List<Contact>) {
  for i in 0..bead_count {
    for j in 0..i {
      if not are_close(folded.beads[i], folded.beads[j]) or bag.are_neighbors(i, j) { continue }
      (at, other) = (Address { bag: number, bead: i }, Address { bag: number, bead: j })
      found.push(between(at, folded.beads[i], other, folded.beads[j]))
    }
  }
}

fn are_close(a: Bead, b: Bead) -> Bool {
  offset = a.position - b.position
  reach = 2.0 * bead_radius + margin
  offset.dot(offset) < reach * reach
}

fn between(at: Address, bead: Bead, other: Address, met: Bead) -> Contact {
  offset = bead.position - met.position
  away = smoothed(offset, bead.slick_way, met.slick_way)
  gap = Clearance { distance: offset.dot(away) - 2.0 * bead_radius, away }
  grip = (bead.face_toward(-away).friction + met.face_toward(away).friction) / 2.0
  Contact { at, other, gap, friction: cloth_grip * grip }
}

// Bare beads would lock together like egg boxes. The cloth bridges the dips between them, so a push
// that's nearly straight out of either face is taken to be exactly so. A bead that has dented the
// cloth is pushed straight back, or it could slide in deeper sideways.
fn smoothed(offset: Vector, one_face: Vector, other_face: Vector) -> Vector {
  away = offset.unit()
  if offset.length() < 1.85 * bead_radius { return away }
  face = if away.dot(one_face).abs() > away.dot(other_face).abs() { one_face } else { other_face }
  agreement = away.dot(face)
  if agreement.abs() > 0.6 { face * agreement.sign() } else { away }
}

pub fn Contact.is_between_beads(self) -> Bool { @other is not none }

pub fn Contact.is_dented(self) -> Bool { @gap.distance < -0.004 }

// Stops the bead from sinking in during a step of `seconds`, and rubs it as hard as it's pressed.
// Nothing bounces, because a bag's filling takes all of the blow.
pub fn Contact.resolve(edit self, edit bags: [Bag], seconds: F64) {
  var relative = bags[@at.bag].beads[@at.bead].velocity
  if @other is some(other) { relative -= bags[other.bag].beads[other.bead].velocity }
  parting = relative.dot(@gap.away)
  push = max(0.0, @push + @least_parting(seconds) - parting)

  var drag = @drag - (relative - @gap.away * parting)
  needed = drag.length()
  if needed > @friction * push { drag *= @friction * push / needed }

  change = @gap.away * (push - @push) + drag - @drag
  @push = push
  @drag = drag
  if @other is some(other) {
    bags[@at.bag].beads[@at.bead].velocity += change / 2.0
    bags[other.bag].beads[other.bead].velocity -= change / 2.0
  } else {
    bags[@at.bag].beads[@at.bead].velocity += change
  }
}

// A gap may close within the step. An overlap is undone gently, so that it doesn't fling a bag.
fn Contact.least_parting(self, seconds: F64) -> F64 {
  closing = -@gap.distance / seconds
  if closing < 0.0 { closing } else { min(0.2 * closing, 0.3) }
}
