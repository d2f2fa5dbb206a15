// The computer's side. It thinks of several throws, plays each one out with the real physics as it
// might wobble, and picks the one that does best on average.
import math { tau }
import ./bag { Bag }
import ./board
import ./scoring { bags_per_round }
import ./throwing { Arc, Face, Spot, Throw, Wobble }
import ./toss
import ./vector { Vector }

// The rivals all think alike, and differ only in how steady they are.
pub table Rival | title: Str | about: Str                       | wobble: Wobble {
  walt          | "Walt"     | "Has a drink in his other hand"  | 260
  dee           | "Dee"      | "Plays in a league on Thursdays" | 150
  june          | "June"     | "Built the board in 1974"        | 80
}

pub table Tactic | label: Str {
  slide          | "Slide it in"
  block          | "Block"
  push           | "Push"
  over           | "Over the top"
}

pub data Plan { tactic: Tactic, detail: Text, throw: Throw }

// `gain` is the average change in the round's difference, and `position` is how much better placed
// the rival's bags would be for the throws to come.
pub data Thought { plan: Plan, gain: F64, position: F64 }

pub fn Thought.worth(self) -> F64 { @gain + @position }

pub const tries_per_plan = 7

// What a bag in the lane is worth beyond its point, since it's in the other side's way and may yet
// be pushed in.
pub const lane_bonus = 1.8

pub fn plans(lying: [Bag]) -> List<Plan> {
  var found: List<Plan> = [
    plan(:slide, "up the middle", Vector { y: 0.42 }, 36, :slick),
    plan(:block, "near the hole", Vector { y: 0.78 }, 45, :grippy),
    plan(:block, "down the lane", Vector { y: 0.62 }, 45, :grippy),
    plan(:over, "at the hole", Vector { y: board.hole_along }, 58, :grippy),
  ]

  if lying.filter(is_in_lane).map(place_of).min_by(place => place.y) is some(blocker) {
    behind = Vector { x: blocker.x, y: max(0.2, blocker.y - 0.35) }
    found.push(plan(:push, "gently", behind, 31, :slick))
    found.push(plan(:push, "hard", behind, 22, :slick))
  }

  found
}

fn plan(tactic: Tactic, detail: Str, place: Vector, arc: Arc, face: Face) -> Plan {
  Plan { tactic, detail, throw: Throw { spot: Spot.at(place), arc, face } }
}

fn place_of(thrown: Bag) -> Vector { board.from_yard(thrown.center()) }

// Whether a bag lies where it would stop one that's sliding up to the hole.
pub fn is_in_lane(thrown: Bag) -> Bool {
  place = place_of(thrown)
  thrown.lie == :on_board and place.x.abs() < 0.11 and 0.45 < place.y < board.hole_along
}

// The first try is true, and the others spiral out to the edge of the wobble. `whim`, from 0 to 1,
// turns that spiral, so that the rival doesn't always settle a close call in the same way.
fn tries_of(aimed: Throw, wobble: Wobble, whim: F64) -> List<Throw> {
  claim result.size == 7
  claim every tried in result { tried.arc == aimed.arc and tried.face == aimed.face }

  List.filled_by(tries_per_plan, i => {
    angle = tau * (whim + 0.382 * F64(i))
    reach = throwing.meters(wobble) * (F64(i) / F64(tries_per_plan - 1)).sqrt()
    miss = Spot.at(Vector(angle.cos(), angle.sin(), 0.0) * reach)
    aimed.shifted(miss.across, miss.along)
  })
}

// The bags that each of those tries would leave.
fn outcomes_of(lying: [Bag], aimed: Throw, wobble: Wobble, whim: F64) -> List<List<Bag>> {
  tries_of(aimed, wobble, whim).map(tried => toss.play_out(lying, tried))
}

pub fn imagine(lying: [Bag], idea: Plan, wobble: Wobble, whim: F64) -> Thought {
  claim result.plan == idea

  outcomes = outcomes_of(lying, idea.throw, wobble, whim)
  is_last_bag = lying.size + 1 == bags_per_round
  Thought {
    plan: idea,
    gain: average_change(lying, outcomes, points_of),
    position: if is_last_bag { 0.0 } else { average_change(lying, outcomes, bonus_of) },
  }
}

fn points_of(bags: [Bag]) -> F64 { F64(bags.sum(thrown => thrown.lie.points)) }

// A second blocker adds nothing, since the lane is shut already.
fn bonus_of(bags: [Bag]) -> F64 {
  if bags.any(is_in_lane) { lane_bonus } else { 0.0 }
}

fn average_change(lying: [Bag], outcomes: [List<Bag>], measure: fn([Bag]) -> F64) -> F64 {
  own = lying.size
  outcomes.sum(after => lead(after, own, measure)) / F64(outcomes.size) - lead(lying, own, measure)
}

// How far ahead the side that throws bag number `own` is, by some measure. The sides alternate.
fn lead(bags: [Bag], own: Int, measure: fn([Bag]) -> F64) -> F64 {
  var ours = List<Bag>(), theirs = List<Bag>()
  for i, thrown in bags {
    if i % 2 == own % 2 { ours.push(thrown) } else { theirs.push(thrown) }
  }

  measure(ours) - measure(theirs)
}

// A thought's worth in hundredths of a point, by which thoughts are compared.
fn Thought.rank(self) -> Int {
  claim if @worth().abs() <= 100.0 { (F64(result) - 100.0 * @worth()).abs() <= 0.501 }

  (100.0 * @worth()).round().to_int_clamped()
}

// The position of the thought to act on.
pub fn choose(thoughts: [Thought]) -> Int {
  require not thoughts.is_empty()
  claim 0 <= result < thoughts.size
  claim every thought in thoughts { thought.rank() <= thoughts[result].rank() }

  var best = 0
  for i, thought in thoughts {
    if thought.rank() > thoughts[best].rank() { best = i }
  }

  best
}
