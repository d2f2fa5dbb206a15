// Several open pages, which all have the one match.
import test_tabs { BrowserTab, css, wait }
import ./helpers {
  SteadyHands, all_in, all_out, come_down, hold, in_hole, on_grass, open_yard, play_round, scores,
  status, swing_news, tallies, untouched, visit_yard, wait_for_turn, wobbles,
}
import ./luck { Luck }

with test_tabs, Luck = SteadyHands {}

fn marked(tab: BrowserTab) -> Text { tab.texts(css(".hands [aria-pressed=true]")).join("|") }

fn switch(from: BrowserTab, to: BrowserTab) {
  from.hide()
  to.show()
}

test "a page that comes back at 0 to 0 shows the round that another has scored, and plays on" {
  set_time_limit(300s)
  first = open_yard()
  first.hide()
  second = open_yard()
  play_round(second, all_in, all_out)
  second.click("Score the round")
  second.close()

  first.show()
  expect scores(first) == ["12", "0"]
  come_down([in_hole, on_grass])
  first.click("Throw")
  first.reload()
  wait_for_turn(first)
  expect scores(first) == ["12", "0"]
  expect tallies(first) == ["3 this round · 3 left", "0 this round · 3 left"]
}

test "an old tab drops the bag that it had in the air, and its change of hands then reaches both" {
  set_time_limit(300s)
  first = visit_yard()
  for _ in 0..4 { come_down([in_hole, on_grass]) }
  hold(first, 900ms)
  first.hide()
  second = visit_yard()
  wait_for_turn(second)
  for _ in 0..3 {
    hold(second, 900ms)
    wait_for_turn(second)
  }

  second.click("Score the round")
  switch(second, first)
  for _ in 0..2 {
    wait(10s)
    expect scores(first) == ["12", "0"] and tallies(first) == untouched
    first.reload()
  }

  first.click("Steady hand")
  switch(first, second)
  expect marked(second) == "Steady hand" and scores(second) == ["12", "0"]
}

test "a bag that's swung in one tab comes down once, on its spot, in the other" {
  set_time_limit(120s)
  (one, other) = (visit_yard(), visit_yard())
  other.hide()
  come_down([helpers.dropped_at(200, 300), on_grass])
  hold(one, 400ms)
  wait(500ms)

  // Side by side, both pages go on playing.
  if each(true, false) { one.hide() }
  other.show()
  expect swing_news(other) == ["500 ms early · 30 cm"] and status(other) == "Your bag is moving"
  hold(other, 900ms)
  wait_for_turn(other)
  one.show()
  wait(20s)
  for tab in [one, other] {
    expect tallies(tab) == ["1 this round · 3 left", "0 this round · 3 left"]
    expect swing_news(tab) == ["500 ms early · 30 cm"] and status(tab) == "You to throw"
  }

  expect wobbles() == [300, 150]
}
