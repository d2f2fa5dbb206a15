// Plays a round in which all of a side's bags end up alike.
fn play_round(edit contest: Match, red: Lie, blue: Lie) {
  while contest.thrower() is some(side) {
    contest.record_throw(contest.round.lies + [if side == :red { red } else { blue }])
  }

  contest.score_round()
}

test "whoever scores throws first, and a tied round leaves the order alone" {
  var contest = Match(21)
  play_round(edit contest, :removed, :on_board)
  expect contest.score(:blue) == 4 and contest.thrower() == Side.blue
  play_round(edit contest, :in_hole, :in_hole)
  expect contest.score(:blue) == 4 and contest.thrower() == Side.blue
  play_round(edit contest, :in_hole, :on_board)
  expect contest.score(:red) == 8 and contest.thrower() == Side.red
}

test "the match ends when a side reaches the goal or passes it" {
  var contest = Match(each(15, 16))
  play_round(edit contest, :in_hole, :removed)
  expect contest.winner() is none
  play_round(edit contest, :on_board, :removed)
  expect contest.winner() == Side.red and contest.thrower() is none
}

test "a side that's behind can still win, and one point short isn't enough" {
  var contest = Match(13)
  play_round(edit contest, :in_hole, :removed)
  play_round(edit contest, :removed, :in_hole)
  expect contest.winner() is none and contest.thrower() == Side.blue
  play_round(edit contest, :removed, :on_board)
  expect contest.winner() == Side.blue and contest.thrower() is none
  expect contest.score(:red) == 12 and contest.score(:blue) == 16
}

test "a later throw can move a bag on the board, but not one that has left it" {
  var contest = Match(21)
  contest.record_throw([:on_board])
  contest.record_throw([:on_board, :removed])
  contest.record_throw([:in_hole, :on_board, :on_board])
  expect contest.round.lies == [:in_hole, :removed, :on_board]
}

test "rounds that cancel out leave no trace, however many there are" {
  var contest = Match(21)
  for _ in 0..100 { play_round(edit contest, :in_hole, :in_hole) }
  expect contest == Match(21)
}
