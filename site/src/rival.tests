fn dropped_at(places: [(Int, Int)]) -> List<Bag> {
  var bags = List<Bag>()
  for (across, along) in places {
    bags = toss.play_out(bags, Throw { spot: Spot { across, along }, arc: 50, face: :grippy })
  }

  bags
}

fn choice(lying: [Bag], wobble: Wobble) -> Thought {
  thoughts = plans(lying).map(idea => imagine(lying, idea, wobble, 0.0))
  thoughts[choose(thoughts)]
}

const missed = (900, 0)

test "a shaky rival opens with a block, and a steady one goes for the hole" {
  expect choice([], 200).plan.tactic == :block
  expect choice([], 30).gain == 3.0
}

test "it doesn't block with the round's last bag" {
  expect choice(dropped_at(List.filled(7, missed)), 150).plan.tactic != :block
}

test "it goes over the other side's blocker, and doesn't push it in for them" {
  expect choice(dropped_at([(0, 820)]), 80).plan.tactic == :over
}

test "it pushes its own blocker in" {
  thought = choice(dropped_at([(0, 820), missed]), 150)
  expect thought.plan.tactic == :push and thought.pictured[0].lie == :in_hole
}

test "what it pictures is just what the same throw really does" {
  lying = dropped_at([(20, 780)])
  idea = each(plans(lying))
  expect imagine(lying, idea, 150, 0.3).pictured == toss.play_out(lying, idea.throw)
}

test "knocking the other side's bag in costs two, and staying on the board earns one" {
  shove = plan(:push, "", Vector { y: 0.5 }, 31, :slick)
  expect imagine(dropped_at([(0, 820)]), shove, 0, 0.0).gain == -1.0
}
