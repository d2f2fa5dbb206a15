// The page as a whole, with its own luck.
import test_tabs { css }
import ./helpers {
  blank_phone, canvas, choose_rival, hold, open_with_steady_hand, open_with_swing, scores, status,
  storage_key, take_turn, tallies, wait_for_status, wait_for_turn,
}

with test_tabs

test "a player who throws every bag away loses the round by all that the rival has" {
  set_time_limit(120s)
  tab = open_with_steady_hand()
  for _ in 0..23 { tab.press_in(canvas(), "left") }
  for _ in 0..4 { take_turn(tab) }
  at_the_end = tallies(tab)
  expect at_the_end[0] == "0 this round · 0 left"
  tab.click("Score the round")
  expect scores(tab) == ["0", "{at_the_end[1].cut(' ').0}"]
}

test "the first round in README.md goes as it's shown there" {
  set_time_limit(120s)
  tab = open_with_swing()
  for _ in 0..4 {
    hold(tab, 900ms)
    wait_for_turn(tab)
  }

  expect tallies(tab) == ["8 this round · 0 left", "4 this round · 0 left"]
  expect status(tab) == "You took the round by 4"
}

test "with the page's own luck, the same throw at the edge may stay on or fall off" {
  set_time_limit(120s)
  tab = open_with_steady_hand()
  tab.click("Grippy side down")
  for _ in 0..15 { tab.press_in(canvas(), "right") }
  var outcomes = Set<Text>()
  for _ in 0..12 {
    tab.click("Throw")
    wait_for_status(tab, "Dee is thinking")
    outcomes.add(tallies(tab)[0])
    if outcomes.size == 2 { break }
    choose_rival(tab, "Dee")
  }

  expect outcomes.has("0 this round · 3 left") and outcomes.has("1 this round · 3 left")
}

test "on a phone the yard, Throw and the switch are on the first screen, even under a notice" {
  tab = blank_phone()
  if each(false, true) { tab.store(:local, storage_key, "oops") }
  tab.visit("/")
  expect tab.bounding_box(canvas()).y == 0.0
  for button in ["Throw", "Swing", "Steady hand"] {
    box = tab.bounding_box(button)
    expect box.y + box.height <= 800.0
  }

  expect not tab.overflows_horizontally(css("html"))
}
