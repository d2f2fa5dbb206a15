const aimed = Throw { spot: Spot { across: 40, along: 600 }, arc: 35, face: :slick }

test "a wobble spreads throws evenly over its whole circle" {
  var luck = random.new(1)
  misses =
    List.filled_by(4000, _ => aimed.wobbled(200, edit luck).spot.local() - aimed.spot.local())

  // A circle of half the radius has a quarter of the area, and so does each quadrant.
  expect 900 < misses.count(miss => miss.length() < 0.1) < 1100
  expect 900 < misses.count(miss => miss.x > 0.0 and miss.y > 0.0) < 1100
  expect 900 < misses.count(miss => miss.x < 0.0 and miss.y < 0.0) < 1100
  expect misses.any(miss => miss.length() > 0.199)
}

test "no wobble leaves a throw alone" {
  var luck = random.new(1)
  expect aimed.wobbled(0, edit luck) == aimed
}
