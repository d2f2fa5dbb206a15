// One bag's landing, from just above the board until everything is still. Nothing here is random,
// and nothing knows who threw, so a toss plays out alike for either side, in the rival's head and
// in a replay.
import ./bag { Bag }
import ./contact
import ./flight { Flight }
import ./referee
import ./throwing { Throw }
import ./vector { Vector }

pub const tick_seconds = 1.0 / 240.0

// A step goes over its threads and contacts several times. A hard blow or a tight squeeze takes
// many passes to get through a pile of bags, and with too few, one bag's beads end up woven into
// another's.
const usual_passes = 2
const passes_under_strain = 8
const crash_speed = 1.0

// The passes leave a little velocity in a bag that friction ought to hold, and it would creep.
// A bag this slow stays put. It keeps its velocity, so one that's really slipping soon gets going.
const creep_speed = 0.05

const fade_seconds = 0.7
const ticks_between_looks = 24
const most_ticks = 2400

// `last_look` has where each bead was when we last looked to see whether the bags had stopped.
pub type Toss {
  pub readonly bags: List<Bag>,
  pub readonly is_over: Bool = false,
  ticks: Int = 0,
  last_look: List<Vector> = [],
}
  // No bag that touches the ground is left to count as on the board.
  claim if @is_over {
    every thrown in @bags { is_off_ground_or_out(thrown) }
  }

spec fn is_off_ground_or_out(thrown: Bag) -> Bool {
  thrown.lie != :on_board or not thrown.beads.any(bead => bead.position.z <= bag.bead_radius)
}

// No bag has come or gone, and one that had left the board is still where it was called.
spec fn keeps_calls(before: [Bag], after: [Bag]) -> Bool {
  after.size == before.size
    and every i, was in before { was.lie == :on_board or after[i].lie == was.lie }
}

spec fn has_same_calls(before: [Bag], after: [Bag]) -> Bool {
  after.size == before.size and every i, was in before { after[i].lie == was.lie }
}

// `lying` has the round's earlier bags, in the order that they were thrown.
pub fn Toss.new(lying: [Bag], throw: Throw) -> Toss {
  claim identical(result.bags[..lying.size], lying) and result.bags.size == lying.size + 1
  claim not result.is_over

  path = Flight(throw)
  Toss { bags: lying + [path.bag_at(path.handover_time())] }
}

// The round's bags after one more throw.
pub fn play_out(lying: [Bag], throw: Throw) -> List<Bag> {
  claim result.size == lying.size + 1
  claim keeps_calls(lying, result[..lying.size])
  claim every thrown in result { is_off_ground_or_out(thrown) }

  var toss = Toss(lying, throw)
  while not toss.is_over { toss.tick() }
  toss.bags
}

pub fn Toss.seconds(self) -> F64 { F64(@ticks) * tick_seconds }

pub fn Toss.tick(edit self) {
  claim keeps_calls(old @bags, @bags)

  // Ending a landing changes none of the calls that the steps made.
  claim last step(stepped, _) returned _ and has_same_calls(stepped, @bags)

  // A fast bag takes several short steps, so that no bead can pass through anything.
  steps = (top_speed(@bags) * tick_seconds / contact.margin).ceil().to_int_clamped(1, 8)
  for _ in 0..steps { step(edit @bags, tick_seconds / F64(steps)) }

  @ticks += 1
  if @ticks % ticks_between_looks == 0 { @end_if_still() }
}

fn top_speed(bags: [Bag]) -> F64 { bags.map(thrown => thrown.top_speed()).max() else 0.0 }

fn step(edit bags: [Bag], seconds: F64) {
  claim keeps_calls(old bags, bags)
  claim every i, was in old bags {
    was.lie != :on_board or referee.is_fair_call(bags[i].lie, bags[i])
  }

  claim every thrown in bags { is_off_ground_or_out(thrown) }

  // The only way to three points is down through the hole.
  claim every i, was in old bags {
    bags[i].lie != :in_hole or was.lie == :in_hole or referee.is_at_the_hole(was)
  }

  were_sinking = bags.map(referee.is_sinking)
  var contacts = contact.find_all(edit bags)
  for edit thrown in bags {
    if not thrown.is_moving { continue }
    for edit bead in thrown.beads { bead.velocity.z -= flight.gravity * seconds }
  }

  is_crash = contacts.any(touch => touch.is_between_beads()) and top_speed(bags) > crash_speed
  is_squeeze = contacts.any(touch => touch.is_dented())
  passes = if is_crash or is_squeeze { passes_under_strain } else { usual_passes }
  for _ in 0..passes {
    for edit thrown in bags {
      if thrown.is_moving { thrown.pull_threads(seconds) }
    }

    for edit touch in contacts { touch.resolve(edit bags, seconds) }
  }

  for i, edit thrown in bags {
    invariant every j in 0..i {
      bags[j].lie != :in_hole or (old bags)[j].lie == :in_hole or were_sinking[j]
    }

    if thrown.is_moving { move(edit thrown, seconds) }
    thrown.lie = referee.judge(thrown, were_sinking[i])
    if thrown.is_moving and thrown.lie != :on_board { fade(edit thrown, seconds) }
  }
}

fn move(edit moving: Bag, seconds: F64) {
  if moving.top_speed() > creep_speed {
    for edit bead in moving.beads { bead.position += bead.velocity * seconds }
    moving.find_faces()
  }
}

fn fade(edit moving: Bag, seconds: F64) {
  moving.presence = max(0.0, moving.presence - seconds / fade_seconds)
  if moving.presence == 0.0 { moving.come_to_rest() }
}

fn Toss.end_if_still(edit self) {
  proved require every thrown in @bags { is_off_ground_or_out(thrown) }

  look = @bags.flat_map(thrown => thrown.beads.map(bead => bead.position))

  // The longer this goes on, the more creeping counts as being still. A fall never does.
  slack = 0.0006 * max(1.0, @seconds() * @seconds())
  @is_over = @ticks >= most_ticks or is_within(slack, look, @last_look) and not @bags.any(is_fading)
  @last_look = look
  if @is_over {
    for edit thrown in @bags { thrown.come_to_rest() }
  }
}

fn is_fading(thrown: Bag) -> Bool { thrown.lie != :on_board and thrown.presence > 0.0 }

fn is_within(slack: F64, now: [Vector], before: [Vector]) -> Bool {
  if now.size != before.size { return false }
  for i, position in now {
    if (position - before[i]).length() > slack { return false }
  }

  true
}
