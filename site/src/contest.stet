// A match: whose turn it is, what the score is, and who has won.
import json { Json }
import ./scoring { Lie, Round, Side }

pub type Goal = Int where 1 <= it <= 21

pub const usual_goal = 21

// A scored round leaves only its points, so a long match is no larger than a short one.
pub type Match {
  pub readonly goal: Goal,
  red_score: Int,
  blue_score: Int,
  pub readonly round: Round,
}
  // These name the fields and not `score`, since a kept match is only tested against claims that
  // call none of its methods. A round adds at most twelve, to a score that's short of the goal.
  claim 0 <= @red_score < @goal + 12 and 0 <= @blue_score < @goal + 12
  // Play stops as soon as a side reaches the goal, so the other side never does.
  claim @red_score < @goal or @blue_score < @goal
  claim @round.lies.is_empty() or (@red_score < @goal and @blue_score < @goal)
  // Red throws first until someone scores, and after that it's whoever scored last.
  claim if @round.first == :red { @blue_score < @goal and (@red_score > 0 or @blue_score == 0) }
  claim if @round.first == :blue { @red_score < @goal and @blue_score > 0 }

pub Match is Json

pub fn Match.new(goal: Goal) -> Match {
  claim result.goal == goal and result.round.lies.is_empty()
  claim result.score(:red) == 0 and result.score(:blue) == 0
  claim result.thrower() == Side.red

  Match { goal, red_score: 0, blue_score: 0, round: Round { first: :red } }
}

pub fn Match.score(self, side: Side) -> Int {
  if side == :red { @red_score } else { @blue_score }
}

pub fn Match.winner(self) -> Side? {
  claim if result is some(side) { @score(side) >= @goal }
  claim if result is some(side) { @score(side) > @score(side.other()) }
  claim (result is none) == (@score(:red) < @goal and @score(:blue) < @goal)

  if @score(:red) >= @goal { return :red }
  if @score(:blue) >= @goal { return :blue }
  none
}

// Nobody throws while a round is waiting to be scored, or once the match is won.
pub fn Match.thrower(self) -> Side? {
  claim (result is none) == (@round.is_complete() or @winner() is not none)
  claim if result is some(side) { @round.bags_left(side) > 0 }

  // The side that's first throws when the two have as many bags left, and the other then catches
  // up.
  claim if result is some(side) {
    @round.bags_left(side) - @round.bags_left(side.other())
      == if side == @round.first { 0 } else { 1 }
  }

  if @round.is_complete() or @winner() is not none { return none }
  @round.owner(@round.lies.size)
}

// Records a throw. `lies` says where each of the round's bags is now, with the new one last.
pub fn Match.record_throw(edit self, lies: [Lie]) {
  require @thrower() is not none and lies.size == @round.lies.size + 1
  claim @round.lies.size == lies.size and @round.lies.last() == lies.last()
  claim @thrower() != old @thrower()
  claim every side: Side { @score(side) == old @score(side) }
  claim @goal == old @goal and @round.first == old @round.first

  // The new bag counts for the side whose turn it was.
  claim if old @thrower() is some(side) { @round.lies_of(side).last() == lies.last() }
  claim if old @thrower() is some(side) { @round.bags_left(side) == old @round.bags_left(side) - 1 }

  // A bag that has left the board never comes back, and never changes its worth.
  claim every bag, was in old @round.lies {
    @round.lies[bag] == if was == :on_board { lies[bag] } else { was }
  }

  before = @round.lies
  after = List.filled_by(lies.size, bag => {
    if bag < before.size and before[bag] != :on_board { before[bag] } else { lies[bag] }
  })

  @round = Round { first: @round.first, lies: after }
}

// Adds the round to the score and clears the board. Whoever scored throws first in the next.
pub fn Match.score_round(edit self) {
  require @round.is_complete()
  claim every side: Side { @score(side) == old @score(side) + old @round.award(side) }
  claim every side: Side { @score(side) >= old @score(side) }
  claim @score(:red) == old @score(:red) or @score(:blue) == old @score(:blue)
  claim @round.lies.is_empty() and @goal == old @goal
  claim @round.first == (old @round.scorer() else old @round.first)
  claim if @winner() is none { @thrower() == @round.first }

  @red_score += @round.award(:red)
  @blue_score += @round.award(:blue)
  @round = Round { first: @round.scorer() else @round.first }
}
