// What the bags of one round are worth.

pub const bags_per_side = 4
pub const bags_per_round = 2 * bags_per_side

pub type Side = red | blue

pub fn Side.other(self) -> Side {
  claim result != self

  if self == :red { :blue } else { :red }
}

// Where a thrown bag is. One that hangs in the hole is on the board until all of it has dropped.
pub table Lie | points: Int {
  on_board    | 1
  in_hole     | 3
  removed     | 0
}

// The bags that have been thrown in a round, in the order that they were thrown.
pub data Round { first: Side, lies: List<Lie> = [] } where lies.size <= bags_per_round

// Whose bag this is, counting from 0.
pub fn Round.owner(self, bag: Int) -> Side {
  if bag % 2 == 0 { @first } else { @first.other() }
}

pub fn Round.is_complete(self) -> Bool { @lies.size == bags_per_round }

pub fn Round.lies_of(self, side: Side) -> List<Lie> {
  spec skipped = if side == @first { 0 } else { 1 }
  claim result.size == (@lies.size + 1 - skipped) / 2
  claim every i in 0..result.size { result[i] == @lies[2 * i + skipped] }

  var found = List<Lie>()
  for bag, lie in @lies {
    if @owner(bag) == side { found.push(lie) }
  }

  found
}

pub fn Round.bags_left(self, side: Side) -> Int {
  claim 0 <= result <= 4
  claim result + @lies_of(side).size == 4
  claim if @is_complete() { result == 0 }

  bags_per_side - @lies_of(side).size
}

// How many of a side's bags lie like this.
pub fn Round.count(self, side: Side, lie: Lie) -> Int { @lies_of(side).count(it => it == lie) }

// What a side's bags are worth, before the other side's are taken off.
pub fn Round.points(self, side: Side) -> Int {
  spec own = @lies_of(side)
  claim result == 3 * own.count(lie => lie == :in_hole) + own.count(lie => lie == :on_board)
  claim 0 <= result <= 12

  var total = 0
  for lie in @lies_of(side) { total += lie.points }
  total
}

// What the round adds to a side's score.
pub fn Round.award(self, side: Side) -> Int {
  claim 0 <= result <= 12

  max(0, @points(side) - @points(side.other()))
}

// The side that scores, or none if the two cancel out.
pub fn Round.scorer(self) -> Side? {
  claim every side: Side { (result == side) == (@award(side) > 0) }

  if @award(:red) > 0 { return :red }
  if @award(:blue) > 0 { return :blue }
  none
}

pub proof fn only_the_difference_is_scored(round: Round) {
  claim round.award(:red) - round.award(:blue) == round.points(:red) - round.points(:blue)
  claim round.award(:red) == 0 or round.award(:blue) == 0
}

pub proof fn the_counts_explain_the_points(round: Round, side: Side) {
  claim round.points(side) == 3 * round.count(side, :in_hole) + round.count(side, :on_board)
}
