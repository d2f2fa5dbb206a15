import test_tabs { BrowserTab, css, wait }
import ./helpers {
  Grip, NoWobble, advice, all_in, all_out, before_swings, canvas, choose_rival, come_down,
  dropped_at, final_score, hold, in_hole, kept_text, marked, names, notices, on_grass, open_stored,
  open_with_steady_hand, open_with_swing, play_round, says_to_hold, scores, status, swing_news,
  take_turn, tallies, unreadable_notice, wait_for_status, wait_for_turn, wobbles, wobbles_in_pairs,
}
import ./luck { Luck }

with test_tabs, Luck = NoWobble {}

test "a first visit marks Swing, and with Steady hand one click throws" {
  set_time_limit(120s)
  tab = open_with_swing()
  expect marked(tab) == "Swing" and tab.has_text(css("aside"), "choose Steady hand on the switch")
  tab.click("Steady hand")
  expect marked(tab) == "Steady hand" and not says_to_hold(tab)
  expect tab.has_text(css("aside"), "within 12 cm. To time your own throws, choose Swing on the")
  take_turn(tab)
  expect wobbles() == [120, 150]
}

test "a match from before there were swings changes hands where it stands" {
  set_time_limit(120s)
  tab = open_stored(before_swings)
  expect marked(tab) == "Steady hand"
  tab.click("Swing")
  expect scores(tab) == ["7", "5"] and tallies(tab) == List.filled(2, "1 this round · 3 left")
  expect kept_text(tab).starts_with(before_swings.cut_text(`,"last_aim"`).0)
  expect status(tab) == "You to throw"

  hold(tab, 100ms)
  tab.click("Swing")
  expect swing_news(tab) == [advice] and wobbles() == []
  for hand in ["Steady hand", "Swing"] {
    tab.click(hand)
    expect swing_news(tab) == []
  }

  hold(tab, 840ms)
  expect swing_news(tab) == ["60 ms early · 14 cm"] and wobbles() == [140]
}

test "the rival throws one bag, with its own wobble, if hands change while it thinks" {
  set_time_limit(120s)
  tab = open_with_steady_hand()
  tab.click("Throw")
  wait_for_status(tab, "Dee is thinking")
  tab.click("Swing")
  expect marked(tab) == "Swing" and status(tab) == "Dee is thinking"
  wait_for_turn(tab)
  expect wobbles() == [120, 150]
  hold(tab, 900ms)
  expect swing_news(tab) == ["On the mark · 8 cm"] and wobbles() == [120, 150, 80]
}

test "the choice lasts through a reload and Play again, and New match starts at it" {
  set_time_limit(300s)
  tab = open_with_swing()
  choose_rival(tab, "Walt")
  tab.click("Steady hand")
  tab.reload()
  expect marked(tab) == "Steady hand"
  tab.click("New match")
  expect tab.texts(css("dialog [aria-pressed=true]")) == ["Steady hand"]
  tab.click("Keep playing")
  for _ in 0..2 {
    play_round(tab, all_in, all_out)
    tab.click("Score the round")
  }

  tab.click("Swing")
  expect final_score(tab) == ["You won", "24 to 0"] and not says_to_hold(tab)
  tab.click("Play again")
  expect marked(tab) == "Swing" and names(tab) == ["You", "Walt"]
  hold(tab, 900ms)
  expect wobbles().last() == 80
}

test "Steady hand is chosen for a match, and lasts through a reload and Play again" {
  set_time_limit(300s)
  tab = open_with_swing()
  tab.click("New match")
  expect tab.texts(css("dialog [aria-pressed=true]")) == ["Swing"]
  tab.click("Steady hand")
  tab.click("Walt")
  for _ in 0..2 {
    play_round(tab, all_in, all_out)
    tab.click("Score the round")
    tab.reload()
  }

  tab.click("Play again")
  take_turn(tab)
  expect wobbles_in_pairs() == List.filled(9, (120, 260))
  expect swing_news(tab) == []
}

test "the hand that's chosen under New match is used only if a match starts" {
  tab = open_with_steady_hand()
  tab.click("New match")
  tab.click("Swing")
  tab.click("Keep playing")
  tab.click("Throw")
  tab.click("New match")
  expect tab.texts(css("dialog [aria-pressed=true]")) == ["Steady hand"]
  tab.click("Swing")
  tab.click("Dee")
  tab.reload()
  hold(tab, 900ms)
  expect wobbles() == [120, 80]
}

test "a round still waits to be scored after a change of hands" {
  set_time_limit(120s)
  tab = open_with_steady_hand()
  play_round(tab, all_in, all_out)
  tab.click("Swing")
  wait(2s)
  expect tab.is_visible("Score the round") and scores(tab) == ["0", "0"] and not says_to_hold(tab)
  tab.click("Score the round")
  expect scores(tab) == ["12", "0"] and tab.is_visible("Throw") and says_to_hold(tab)
}

test "a change of hands keeps nothing else differently, at any moment of either side's throw" {
  set_time_limit(120s)
  tab = open_with_swing()
  come_down([dropped_at(0, 820), dropped_at(10, 760)])
  hold(tab, 840ms)
  var seen = Set<Text>()
  while status(tab) != "You to throw" {
    before = (kept_text(tab), status(tab), tallies(tab), swing_news(tab))
    tab.click("Steady hand")
    expect kept_text(tab) == before.0.replace(`"hand":"swing"`, `"hand":"steady"`)
    tab.click("Swing")
    expect (kept_text(tab), status(tab), tallies(tab), swing_news(tab)) == before
    seen.add(status(tab))
    wait(500ms)
  }

  expect seen.size == 3 and wobbles() == [140, 150]
}

test "a change of hands and a reload give neither side's moving bag a second try" {
  set_time_limit(120s)
  tab = open_with_swing()
  come_down([in_hole, on_grass])
  hold(tab, 840ms)
  for (moving, hand) in [("Your bag is moving", "Steady hand"), ("Dee's bag is moving", "Swing")] {
    wait_for_status(tab, moving)
    wait(1s)
    tab.click(hand)
    tab.reload()
    expect status(tab) == moving and marked(tab) == hand
    expect swing_news(tab) == ["60 ms early · 14 cm"]
  }

  wait_for_turn(tab)
  expect tallies(tab) == ["3 this round · 3 left", "0 this round · 3 left"]
  expect wobbles() == [140, 150]
}

test "a change of hands leaves the notice of an unreadable match" {
  tab = open_stored("oops")
  tab.click("Steady hand")
  expect notices(tab) == [unreadable_notice]
  tab.click("Throw")
  expect notices(tab) == []
}

// Chooses Steady hand with whatever isn't holding the swing.
fn steady_during(tab: BrowserTab, grip: Grip) {
  if grip == :mouse { tab.press_in("Steady hand", "enter") } else { tab.click("Steady hand") }
  expect marked(tab) == "Steady hand"
}

test "a swing outlasts a change of hands, and no steady press takes its place" {
  set_time_limit(300s)
  (grip, time) = (each(Grip.all), each(100ms, 500ms))
  tab = open_with_swing()
  grip.press(tab)
  wait(time)
  steady_during(tab, grip)
  grip.tap_the_others(tab)
  wait(840ms - time)
  expect wobbles() == []
  grip.release(tab)
  expect swing_news(tab) == ["60 ms early · 14 cm"] and wobbles() == [140]
  expect marked(tab) == "Steady hand"
}

test "a short press throws nothing and gives no advice, if Steady hand is chosen during it" {
  set_time_limit(120s)
  grip = each(Grip.all)
  tab = open_with_swing()
  grip.press(tab)
  wait(100ms)
  steady_during(tab, grip)
  grip.release(tab)
  wait(2s)
  expect wobbles() == [] and swing_news(tab) == []
  hold(tab, 0ms, grip: grip)
  expect wobbles() == [120]
}

test "letting go of a swing that was held too long isn't a steady throw in the next turn" {
  set_time_limit(300s)
  grip = each(Grip.all)
  tab = open_with_swing()
  grip.press(tab)
  wait(500ms)
  steady_during(tab, grip)
  wait(1s)
  expect swing_news(tab) == ["Held too long · 30 cm"]
  if grip is :space | :enter { tab.focus("Throw") }
  wait_for_turn(tab)
  grip.repeat(tab)
  grip.release(tab)
  wait(1s)
  expect wobbles() == [300, 150]
}

test "a change of hands and a reload don't trade a swing for a steady throw" {
  set_time_limit(120s)
  tab = open_with_swing()
  time = each(100ms, 500ms)
  Grip.space.press(tab)
  wait(time)
  steady_during(tab, :space)
  wait(600ms - time)
  tab.reload()
  expect swing_news(tab) == ["Interrupted · 30 cm"] and marked(tab) == "Steady hand"
  wait_for_turn(tab)
  tab.click("Throw")
  expect wobbles() == [300, 150, 120]
}

test "a press that began with Steady hand throws nothing once Swing is chosen" {
  tab = open_with_steady_hand()
  Grip.mouse.press(tab)
  tab.press_in("Swing", "enter")
  wait(900ms)
  Grip.mouse.release(tab)
  wait(2s)
  expect wobbles() == [] and marked(tab) == "Swing"
}

test "a second finger changes hands while the first holds a swing" {
  tab = open_with_swing()
  Grip.finger.press(tab)
  wait(500ms)
  tab.finger_down("Steady hand", 20.0, 10.0, finger: 2)
  tab.finger_up(finger: 2)
  expect marked(tab) == "Steady hand"
  wait(400ms)
  Grip.finger.release(tab)
  expect wobbles() == [80]
}

test "holding H changes hands once, and the line stays until the steady throw" {
  set_time_limit(120s)
  tab = open_with_swing()
  expect tab.has_text(css("aside"), "H there changes hands.")
  hold(tab, 965ms)
  wait_for_turn(tab)
  tab.focus(canvas())
  tab.key_down("h")
  for _ in 0..5 {
    wait(400ms)
    tab.key_repeat("h")
    expect marked(tab) == "Steady hand"
  }

  tab.key_up("h")
  expect marked(tab) == "Steady hand" and swing_news(tab) == ["60 ms late · 14 cm"]
  tab.press("space")
  expect wobbles() == [140, 150, 120] and swing_news(tab) == []
}

test "H changes hands either way, in either case, and only on the board" {
  tab = open_with_swing()
  for (key, hand) in [("h", "Steady hand"), ("shift+h", "Swing")] {
    tab.press_in(canvas(), key)
    expect marked(tab) == hand
  }

  for key in ["ctrl+h", "alt+h", "meta+h", "g"] {
    tab.press_in(canvas(), key)
    expect marked(tab) == "Swing"
  }

  tab.press_in("Throw", "h")
  expect marked(tab) == "Swing"
}

test "H doesn't end a swing that Space holds on the board" {
  tab = open_with_swing()
  Grip.space_on_board.press(tab)
  for hand in ["Steady hand", "Swing", "Steady hand"] {
    wait(300ms)
    tab.press("h")
    Grip.space_on_board.repeat(tab)
    expect marked(tab) == hand and wobbles() == []
  }

  Grip.space_on_board.release(tab)
  expect wobbles() == [80]
}
