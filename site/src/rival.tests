import ./helpers { bags_after, throw_at }
import ./scoring { Round, Side }

// The bags that are left by dropping one on each of these places.
fn board_with(places: [(Int, Int)]) -> List<Bag> {
  bags_after(places.map(((across, along)) => throw_at(across, along, 50, :grippy)))
}

fn choice(lying: [Bag], wobble: Wobble) -> Thought {
  thoughts = plans(lying).map(idea => imagine(lying, idea, wobble, 0.0))
  thoughts[choose(thoughts)]
}

const missed = (900, 0)

test "a shaky rival opens with a block, and a steady one goes for the hole" {
  expect choice([], 200).plan.tactic == :block
  expect choice([], 30).gain == 3.0
}

test "it doesn't block with the round's last bag" {
  expect choice(board_with(List.filled(7, missed)), 150).plan.tactic != :block
}

test "it goes over the other side's blocker, and doesn't push it in for them" {
  expect choice(board_with([(0, 820)]), 80).plan.tactic == :over
}

test "it pushes its own blocker in" {
  lying = board_with([(0, 820), missed])
  idea = choice(lying, 150).plan
  if_true = outcomes_of(lying, idea.throw, 150, 0.0)[0]
  expect idea.tactic == :push and if_true[0].lie == :in_hole
}

test "what it pictures is just what the same throw really does" {
  lying = board_with([(20, 780)])
  idea = each(plans(lying))
  expect outcomes_of(lying, idea.throw, 150, 0.3)[0] == toss.play_out(lying, idea.throw)
}

test "knocking the other side's bag in costs two, and staying on the board earns one" {
  shove = plan(:push, "", Vector { y: 0.5 }, 31, :slick)
  expect imagine(board_with([(0, 820)]), shove, 0, 0.0).gain == -1.0
}

test "its tries start true, and spread all around out to the edge of its wobble" (
  wobble: Wobble,
  turn: u8,
) {
  aimed = throw_at(30, 700, 45, :slick)
  tries = tries_of(aimed, wobble, F64(turn) / 256.0)
  misses = tries.map(tried => tried.spot.local() - aimed.spot.local())
  reach = F64(wobble) / 1000.0
  expect tries[0] == aimed
  expect (misses.map(miss => miss.length()).max() else 0.0).is_near(reach, 0.001)
  expect misses.sum(miss => miss.x).hypot(misses.sum(miss => miss.y)) / 7.0 <= 0.15 * reach + 0.001
}

// The rival's lead as the scoreboard would have it, if the rival is blue and throws bag number
// `own`.
fn blues_lead(bags: [Bag], own: Int) -> Int {
  first = if own % 2 == 0 { Side.blue } else { :red }
  round = Round { first, lies: bags.map(thrown => thrown.lie) }
  round.award(:blue) - round.award(:red)
}

test "a plan's gain is the average of what its tries would do to the round's score" {
  set_time_limit(120s)
  lying =
    board_with(each([(0, 820)][..], [(0, 990), (200, 300)][..], [(20, 700), missed, (0, 990)][..]))
  for idea in plans(lying) {
    leads = tries_of(idea.throw, 150, 0.3)
      .map(tried => blues_lead(toss.play_out(lying, tried), lying.size))

    gain = F64(leads.sum()) / 7.0 - F64(blues_lead(lying, lying.size))
    expect imagine(lying, idea, 150, 0.3).gain.is_near(gain, 1e-9)
  }
}

test "the lane's bonus is for its own bag left there, and not for a second or for the last" {
  block = plan(:block, "", Vector { y: 0.55 }, 58, :grippy)
  aside = plan(:block, "", Vector { x: 0.2, y: 0.55 }, 58, :grippy)
  expect imagine([], block, 0, 0.0).worth().is_near(1.0 + 1.8, 1e-9)
  expect imagine([], aside, 0, 0.0).worth() == 1.0
  for (before, bonus) in [
    ([(0, 820)][..], 1.8),
    ([(0, 820), missed][..], 0.0),
    (List.filled(6, missed)[..], 1.8),
    (List.filled(7, missed)[..], 0.0),
  ] {
    expect imagine(board_with(before), block, 0, 0.0).position.is_near(bonus, 1e-9)
  }
}
