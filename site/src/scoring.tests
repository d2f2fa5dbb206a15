test "a hole is three, the board is one, and only the difference is scored" {
  round = Round {
    first: :blue,
    lies: [:in_hole, :on_board, :in_hole, :removed, :on_board, :in_hole, :removed, :on_board],
  }

  expect round.points(:blue) == 7 and round.points(:red) == 5
  expect round.award(:blue) == 2 and round.award(:red) == 0
  expect round.scorer() == Side.blue
}

test "three on the board cancel one in the hole" {
  round = Round { first: :red, lies: [:on_board, :in_hole, :on_board, :removed, :on_board] }
  expect round.scorer() is none
  expect round.bags_left(:red) == 1 and round.bags_left(:blue) == 2
}
