test "pointing at a place on the board finds that place" (across: i8, along: u8) {
  lens = Lens(on_board, each(390.0, 1400.0), 700.0)
  place = Vector { x: F64(across) / 400.0, y: F64(along) / 200.0 }
  found = lens.point_on_board(lens.pixel(board.to_yard(place))) else panic("it's on the board")
  expect (found - place).length() < 1e-9
}

test "the whole board is in the picture, whatever its shape" {
  (width, height) = each((320.0, 900.0), (390.0, 400.0), (1900.0, 600.0))
  corner = Vector { x: each(-0.305, 0.305), y: each(0.0, 1.22) }
  pixel = Lens(on_board, width, height).pixel(board.to_yard(corner))
  expect 0.0 < pixel.x < width and 0.0 < pixel.y < height
}
