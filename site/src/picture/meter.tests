import ../board
import ../camera

test "the meter is in the picture and near the aim, wherever that is" {
  (width, height) = each((320.0, 240.0), (390.0, 320.0), (390.0, 392.0), (928.0, 800.0))
  aim = Spot { across: each(-450, 0, 450), along: each(0, 420, 1220) }
  lens = Lens(camera.on_board, width, height)
  bar = track(aim, lens, width, height)
  expect 3.0 < bar.start.x < width - bar.length - 3.0 and 16.0 < bar.start.y < height - 16.0
  (mark, center) = (bar.at(900ms), lens.pixel(board.to_yard(aim.local())))
  expect (mark.x - center.x).hypot(mark.y - center.y) < height / 3.0
}
