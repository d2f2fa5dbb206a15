// A bag is a square patch of beads of equal weight, which threads hold loosely together.
import ./scoring { Lie }
import ./throwing { Face }
import ./vector { Vector }

pub const beads_across = 6
pub const bead_count = beads_across * beads_across
pub const bead_radius = 0.015
pub const bead_spacing = 0.024

// How hard a bunched bag tries to spread out again, and how quickly its filling soaks up a jolt.
const springiness = 2500.0
const damping = 25.0

// The share of a thread's error that one step takes out. More than this makes a bag twitch.
const firmness = 0.4

// `slick_way` points straight out of the bag's slick face at this bead.
pub data Bead { position: Vector, velocity: Vector = Vector {}, slick_way: Vector = Vector {} }

// The beads are in rows. Seen from the slick side, columns count to the right and rows upward.
// `presence` falls from 1 to 0 once the bag is out of play, and then it's no longer seen or moved.
pub data Bag {
  beads: List<Bead>,
  lie: Lie = :on_board,
  is_moving: Bool = true,
  presence: F64 = 1.0,
}

// Where a bead is in a level bag that has this face down, measured from the bag's middle.
pub fn flat_place(bead: Int, down: Face) -> Vector {
  middle = F64(beads_across - 1) / 2.0
  x = (F64(bead % beads_across) - middle) * bead_spacing
  y = (F64(bead / beads_across) - middle) * bead_spacing
  Vector { x: if down == :slick { -x } else { x }, y }
}

pub fn Bag.new(take beads: List<Bead>) -> Bag {
  require beads.size == bead_count

  var bag = Bag { beads }
  bag.find_faces()
  bag
}

pub fn Bag.center(self) -> Vector {
  var total = Vector {}
  for bead in @beads { total += bead.position }
  total / F64(bead_count)
}

// The speed of the fastest bead.
pub fn Bag.top_speed(self) -> F64 {
  var squared = 0.0
  for bead in @beads { squared = max(squared, bead.velocity.dot(bead.velocity)) }
  squared.sqrt()
}

// The face that meets something which lies in this direction from the bead.
pub fn Bead.face_toward(self, direction: Vector) -> Face {
  if @slick_way.dot(direction) > 0.0 { :slick } else { :grippy }
}

// Works out which way the cloth faces at each bead, so that a fold or a flip changes its grip.
pub fn Bag.find_faces(edit self) {
  for i in 0..bead_count {
    (column, row) = (i % beads_across, i / beads_across)
    left = if column > 0 { i - 1 } else { i }
    right = if column < beads_across - 1 { i + 1 } else { i }
    below = if row > 0 { i - beads_across } else { i }
    above = if row < beads_across - 1 { i + beads_across } else { i }
    @beads[i].slick_way = @span(left, right).cross(@span(below, above)).unit()
  }
}

fn Bag.span(self, from: Int, to: Int) -> Vector { @beads[to].position - @beads[from].position }

// Whether the bag is bent so far that it could touch itself.
pub fn Bag.is_folded(self) -> Bool {
  middle = @beads[(bead_count + beads_across) / 2].slick_way
  @beads.any(bead => bead.slick_way.dot(middle) < 0.3)
}

// Whether two beads are so near in the cloth that its threads already keep them apart.
pub fn are_neighbors(a: Int, b: Int) -> Bool {
  columns = a % beads_across - b % beads_across
  rows = a / beads_across - b / beads_across
  columns.abs() + rows.abs() <= 2
}

// Cloth bunches easily but doesn't stretch, so a thread may shorten and may not lengthen.
data Thread { from: Int, to: Int, length: F64, shortest: F64 }

const threads: List<Thread> = sew()

fn sew() -> List<Thread> {
  var sewn = List<Thread>()
  for from in 0..bead_count {
    for to in from + 1..bead_count {
      if not are_neighbors(from, to) { continue }
      length = (flat_place(to, :grippy) - flat_place(from, :grippy)).length()
      sewn.push(Thread { from, to, length, shortest: 0.62 * length })
    }
  }

  sewn
}

// Changes the beads' velocities so that the threads will hold through a step of `seconds`.
pub fn Bag.pull_threads(edit self, seconds: F64) {
  haste = firmness / seconds
  for thread in threads {
    span = @span(thread.from, thread.to)
    length = max(span.length(), 1e-9)
    parting = (@beads[thread.to].velocity - @beads[thread.from].velocity).dot(span) / length
    eased = parting + (springiness * (thread.length - length) - damping * parting) * seconds
    allowed =
      eased.clamp((thread.shortest - length) * haste, (1.03 * thread.length - length) * haste)
    tug = span * ((allowed - parting) / (2.0 * length))
    @beads[thread.from].velocity -= tug
    @beads[thread.to].velocity += tug
  }
}

pub fn Bag.come_to_rest(edit self) {
  @is_moving = false
  for edit bead in @beads { bead.velocity = Vector {} }
}
