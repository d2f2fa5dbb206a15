import ./throwing { Spot }

test "real throws miss by all sorts of distances, up to the whole wobble" with Luck = Chance {} {
  aimed = Throw { spot: Spot { across: -70, along: 500 }, arc: 41, face: :grippy }
  wobble = each(80, 120, 260)
  misses = List.filled_by(1000, _ => {
    landed = Luck.release(aimed, wobble).spot
    F64(landed.across + 70).hypot(F64(landed.along - 500)) / F64(wobble)
  })

  expect 200 < misses.count(miss => miss < 0.5) < 300
  expect 0.99 < (misses.max() else 0.0) < 1.000001
}

test "the rival's whims cover their range" with Luck = Chance {} {
  whims = List.filled_by(1000, _ => Luck.whim())
  expect whims.all(whim => 0.0 <= whim < 1.0)
  expect 450 < whims.count(whim => whim < 0.5) < 550
}
