import ./helpers

fn line_after(held: Duration) -> Text { let_go(held)?.line() else "nothing" }

test line_after {
  -1ms      => "nothing"
  0ms       => "nothing"
  199_999us => "nothing"
  200ms     => "700 ms early · 30 cm"
  680ms     => "220 ms early · 30 cm"
  681ms     => "210 ms early · 29 cm"
  840ms     => "60 ms early · 14 cm"
  890ms     => "10 ms early · 9 cm"
  890_100us => "On the mark · 8 cm"
  900ms     => "On the mark · 8 cm"
  909ms     => "On the mark · 8 cm"
  910ms     => "10 ms late · 9 cm"
  965ms     => "60 ms late · 14 cm"
  1120ms    => "220 ms late · 30 cm"
  1499ms    => "590 ms late · 30 cm"
  1500ms    => "Held too long · 30 cm"
  24h       => "Held too long · 30 cm"
}

fn line_after_cut(held: Duration) -> Text { cut_off(held)?.line() else "nothing" }

test line_after_cut {
  199ms  => "nothing"
  200ms  => "Interrupted · 30 cm"
  900ms  => "Interrupted · 30 cm"
  1499ms => "Interrupted · 30 cm"
  1500ms => "Held too long · 30 cm"
}

test "a hold is timed to the nearest millisecond" {
  held = Swing { aimed: helpers.in_hole, holder: :pointer(1), began: 5000.7 }
  expect held.held_at(each(5840.3, 5840.7, 5841.1)) == 840ms
}
