import json
import test_tabs { BrowserTab, css, wait }
import ./helpers {
  Grip, NoWobble, advice, aims, canvas, choose_rival, come_down, final_score, hold, in_hole,
  on_grass, open_stored, open_with_swing, open_with_swing_before_last_bag, says_to_hold, scores,
  status, storage_key, swing_news, tallies, throw_at, untouched, wait_for_status, wait_for_turn,
  wobbles,
}
import ./luck { Luck }
import ./kept

with test_tabs, Luck = NoWobble {}

test "a first visit swings, and the rival's wobble is its own" {
  set_time_limit(120s)
  tab = open_with_swing()
  expect tab.has_text(css("aside"), "Hold Throw to swing, and let go on the meter's mark.")
  expect tab.has_text(css("aside"), "at 900 ms, earns 8 cm, and each 10 ms early or late adds 1")
  expect tab.has_text(css("aside"), "held for 1,500 ms, the bag goes within 30 cm.")
  expect swing_news(tab) == []
  hold(tab, 900ms)
  wait_for_turn(tab)
  expect swing_news(tab) == ["On the mark · 8 cm"] and wobbles() == [80, 150]
}

test "a hold earns the same by any grip, at two frames a second" {
  set_time_limit(120s)
  grip = each(Grip.all)
  tab = open_with_swing()
  for (time, line, wobble) in [
    (200ms, "700 ms early · 30 cm", 300),
    (840ms, "60 ms early · 14 cm", 140),
    (909ms, "On the mark · 8 cm", 80),
    (965ms, "60 ms late · 14 cm", 140),
    (1120ms, "220 ms late · 30 cm", 300),
  ] {
    hold(tab, time, grip: grip)
    expect swing_news(tab) == [line] and wobbles().last() == wobble
    choose_rival(tab, "Dee")
    expect swing_news(tab) == []
  }

  expect wobbles().size == 5
}

test "a short press throws nothing, and leaves the last swing's line" {
  set_time_limit(120s)
  grip = each(Grip.all)
  tab = open_with_swing()
  hold(tab, 199ms, grip: grip)
  wait(3s)
  expect swing_news(tab) == [advice] and tallies(tab) == untouched and wobbles() == []

  hold(tab, 840ms, grip: grip)
  wait_for_turn(tab)
  expect swing_news(tab) == ["60 ms early · 14 cm"]
  hold(tab, 0ms, grip: grip)
  expect swing_news(tab) == ["60 ms early · 14 cm", advice] and wobbles() == [140, 150]
}

test "a bag that's held too long goes by itself, and letting go doesn't then score the round" {
  set_time_limit(300s)
  grip = each(Grip.all)
  tab = open_with_swing_before_last_bag()
  grip.press(tab)
  wait(1499ms)
  expect wobbles() == []
  wait(1ms)
  expect swing_news(tab) == ["Held too long · 30 cm"] and wobbles() == [300]
  wait(8500ms)
  grip.repeat(tab)
  grip.release(tab)
  wait(1s)
  expect tab.is_visible("Score the round") and wobbles() == [300]
  expect swing_news(tab) == ["Held too long · 30 cm"]
}

test "the aim, the arc and the face are fixed as the swing begins" {
  tab = open_with_swing()
  Grip.space_on_board.press(tab)
  wait(300ms)
  tab.press("right")
  tab.type("Arc", "50")
  tab.click("Grippy side down")
  wait(600ms)
  Grip.space_on_board.release(tab)
  expect aims() == [kept.fresh.last_aim]
  expect wobbles() == [80]
}

test "sliding off the button doesn't end a swing, and nor does it scroll" {
  tab = open_with_swing()
  tab.resize(390, 600)
  grip = each(Grip.mouse, Grip.finger)
  grip.press(tab)
  top = tab.bounding_box(canvas()).y
  wait(300ms)
  if grip == :mouse {
    tab.point_at("Throw", 40.0, -400.0)
  } else {
    tab.finger_move("Throw", 40.0, -400.0)
  }

  wait(600ms)
  grip.release(tab)
  expect wobbles() == [80] and tab.bounding_box(canvas()).y == top
}

test "other keys and fingers neither end a swing nor start another" {
  set_time_limit(120s)
  grip = each(Grip.all)
  tab = open_with_swing()
  grip.press(tab)
  wait(100ms)
  grip.tap_the_others(tab)
  wait(200ms)
  tab.finger_down("Throw", 80.0, 20.0, finger: 2)
  wait(300ms)
  tab.finger_up(finger: 2)
  tab.finger_down("Throw", 80.0, 20.0, finger: 2)
  wait(300ms)
  expect wobbles() == [] and swing_news(tab) == []
  grip.release(tab)
  wait_for_turn(tab)
  tab.finger_up(finger: 2)
  expect wobbles() == [80, 150] and swing_news(tab) == ["On the mark · 8 cm"]
}

test "a right click doesn't swing" {
  tab = open_with_swing()
  tab.right_click("Throw")
  wait(2s)
  expect wobbles() == [] and swing_news(tab) == []
}

test "a press that began in the rival's turn never becomes a swing" {
  set_time_limit(120s)
  grip = each(Grip.all)
  tab = open_with_swing()
  hold(tab, 900ms)
  wait_for_status(tab, "Dee is thinking")
  grip.press(tab)
  wait_for_turn(tab)
  grip.repeat(tab)
  wait(1s)
  grip.release(tab)
  wait(2s)
  expect wobbles() == [80, 150] and tallies(tab)[0] == "3 this round · 3 left"
  expect swing_news(tab) == ["On the mark · 8 cm"]
}

test "a new match drops a swing" {
  tab = open_with_swing()
  Grip.space.press(tab)
  wait(500ms)
  choose_rival(tab, "June")
  wait(400ms)
  Grip.space.release(tab)
  wait(2s)
  tab.reload()
  expect wobbles() == [] and tallies(tab) == untouched and swing_news(tab) == []
}

test "a match is won by swinging, and no press that scores or starts a match swings" {
  set_time_limit(300s)
  tab = open_with_swing()
  for _ in 0..2 {
    for _ in 0..4 {
      come_down([in_hole, on_grass])
      hold(tab, 900ms, grip: :space_on_board)
      wait_for_turn(tab)
    }

    expect tab.is_visible("Score the round") and not says_to_hold(tab)
    tab.key_down("space")
    expect_no_swing(tab, :space_on_board)
  }

  for _ in 0..2 {
    expect final_score(tab) == ["You won", "24 to 0"]
    expect swing_news(tab) == ["On the mark · 8 cm"] and not says_to_hold(tab)
    tab.reload()
  }

  tab.focus("Play again")
  tab.key_down("enter")
  expect_no_swing(tab, :enter)
  expect final_score(tab) == [] and swing_news(tab) == [] and scores(tab) == ["0", "0"]
  expect says_to_hold(tab)
  hold(tab, 840ms)
  expect wobbles().last() == 140
}

fn expect_no_swing(tab: BrowserTab, held: Grip) {
  thrown = wobbles().size
  for _ in 0..3 {
    wait(900ms)
    held.repeat(tab)
  }

  held.release(tab)
  expect wobbles().size == thrown and tallies(tab) == untouched
}

type Cut = reload | crash | cancelled_touch | hiding

// Cuts off a finger's swing, and gives the tab in which play goes on.
fn Cut.happen(self, tab: BrowserTab) -> BrowserTab {
  match self {
    :reload => tab.reload()
    :cancelled_touch => tab.cancel_touch()
    :hiding => {
      tab.hide()
      tab.show()
      tab.finger_up()
    }
    :crash => {
      // The next page gets what was kept before this one knew that it was going.
      before = tab.stored(:local, storage_key) else json.encode(kept.fresh)
      choose_rival(tab, "Dee")
      tab.close()
      return open_stored(before)
    }
  }

  tab
}

test "a swing that counts is thrown once, as it was aimed, however it's cut off" {
  set_time_limit(300s)
  (cut, time) = (each(Cut.all), each(200ms, 500ms, 900ms))
  first = open_with_swing()
  first.press_in(canvas(), "right")
  first.type("Arc", "47")
  first.click("Grippy side down")
  come_down([on_grass, on_grass])
  Grip.finger.press(first)
  wait(time)
  tab = cut.happen(first)
  expect swing_news(tab) == ["Interrupted · 30 cm"] and status(tab) == "Your bag is moving"
  expect tab.value("Arc") == "47"

  tab.reload()
  wait_for_turn(tab)
  expect swing_news(tab) == ["Interrupted · 30 cm"] and wobbles() == [300, 150]
  expect tallies(tab) == List.filled(2, "0 this round · 3 left")
  expect aims()[0] == throw_at(20, 420, 47, :grippy)
}

test "a swing that's cut off before it counts is forgotten" {
  set_time_limit(120s)
  first = open_with_swing()
  Grip.finger.press(first)
  wait(199ms)
  tab = each(Cut.all).happen(first)
  wait(2s)
  expect wobbles() == [] and swing_news(tab) == [] and status(tab) == "You to throw"
}

test "a cancelled touch doesn't end a swing that a key holds" {
  tab = open_with_swing()
  Grip.space.press(tab)
  Grip.finger.press(tab)
  wait(500ms)
  tab.cancel_touch()
  wait(400ms)
  Grip.space.release(tab)
  expect wobbles() == [80]
}

test "a line outlasts a reload in flight, and stays until the next throw" {
  set_time_limit(120s)
  tab = open_with_swing()
  come_down([in_hole, on_grass])
  hold(tab, 840ms)
  wait(500ms)
  tab.reload()
  hold(tab, 900ms)
  wait_for_turn(tab)
  expect swing_news(tab) == ["60 ms early · 14 cm"] and wobbles() == [140, 150]
  expect tallies(tab) == ["3 this round · 3 left", "0 this round · 3 left"]
  Grip.mouse.press(tab)
  wait(900ms)
  expect swing_news(tab) == ["60 ms early · 14 cm"]
  Grip.mouse.release(tab)
  expect swing_news(tab) == ["On the mark · 8 cm"]
}
