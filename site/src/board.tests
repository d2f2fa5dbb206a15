fn millimeters_clear(x: F64, y: F64, z: F64) -> Int {
  (clearance(to_yard(Vector(x, y, z))).distance * 1000.0).round().to_int_clamped()
}

test millimeters_clear {
  0.0, 0.5, 0.1     => 100  // Over the deck.
  0.0, 0.5, -0.005  => -5   // In the wood.
  0.0, 0.99, -0.01  => 76   // In the middle of the hole.
  0.046, 0.99, 0.04 => 50   // Over the hole, nearest to its rim.
  0.335, 0.5, 0.04  => 50   // Over the grass, nearest to the right edge.
  0.0, -0.02, -0.03 => 20   // In front of the frame.
  0.1, 0.99, -0.05  => 30   // Under the deck.
}

test "the board rises from 8 cm to a foot" {
  expect to_yard(Vector {}).z.is_near(0.08, 1e-9)
  expect to_yard(Vector { y: length }).z.is_near(0.305, 1e-9)
}
