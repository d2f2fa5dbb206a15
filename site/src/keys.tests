// Playing from the keyboard, with Steady hand. grip.tests has the keys that hold a swing.
import test_tabs { BrowserTab, css }
import ./helpers {
  NoWobble, aims, all_in, all_out, canvas, come_down, in_hole, on_grass, open_with_steady_hand,
  play_round, scores, status, tallies, throw_at, wait_for_status, wait_for_turn, wobbles,
}
import ./luck { Luck }
import ./swing

with test_tabs, Luck = NoWobble {}

test "the arrow keys aim, and Space throws only in the player's turn" {
  tab = open_with_steady_hand()
  expect tab.has_text(css("aside"), "Tab to it for the arrow keys and Space.")
  for key in ["right", "right", "right", "left", "down", "down", "down", "down", "up", "space"] {
    tab.press_in(canvas(), key)
  }

  expect aims()[0] == throw_at(40, 360, 36, :slick)
  tab.press("space")
  wait_for_status(tab, "Dee is thinking")
  tab.press("space")
  expect wobbles().size == 1 and tab.is_disabled("Throw")
}

test "Enter on Throw throws again in the player's next turn" {
  set_time_limit(120s)
  tab = open_with_steady_hand()
  tab.press_in("Throw", "enter")

  // The button keeps the focus while the bag is in the air, but does nothing.
  tab.press("enter")
  expect tab.is_focused("Throw") and tab.is_disabled("Throw") and wobbles().size == 1
  wait_for_turn(tab)
  tab.press("enter")
  expect wobbles().size == 3
}

test "holding Space throws one bag" {
  set_time_limit(120s)
  tab = open_with_steady_hand()
  tab.focus(canvas())
  tab.key_down("space")
  wait_for_turn(tab)
  tab.key_repeat("space")
  expect tallies(tab)[0] == "3 this round · 3 left" and wobbles().size == 2
}

test "a held key throws once and aims again and again, wherever it works" {
  set_time_limit(120s)
  (target, key) = each((canvas(), "space"), ("Throw", "space"), ("Throw", "enter"))
  tab = open_with_steady_hand()
  tab.focus(canvas())
  tab.key_down("right")
  for _ in 0..2 { tab.key_repeat("right") }
  tab.key_up("right")

  tab.focus(target)
  tab.key_down(key)
  wait_for_turn(tab)
  tab.key_repeat(key)
  tab.key_up(key)
  players = Luck.release.calls.filter(call => call.args.wobble == swing.steady_wobble)
  expect players.map(call => call.args.aimed.spot.across) == [60]
}

test "Space on the board scores a waiting round, and that press throws nothing" {
  set_time_limit(120s)
  tab = open_with_steady_hand()
  play_round(tab, all_in, all_out)
  tab.focus(canvas())
  tab.key_down("space")
  expect scores(tab) == ["12", "0"]
  tab.key_repeat("space")
  tab.key_up("space")
  expect wobbles().size == 8 and status(tab) == "You to throw"
}

test "a whole match and the start of the next can be played with Enter alone" {
  set_time_limit(300s)
  tab = open_with_steady_hand()
  tab.focus("Throw")
  for _ in 0..2 {
    for _ in 0..4 {
      come_down([in_hole, on_grass])
      press_enter_on(tab, "Throw")
    }

    press_enter_on(tab, "Score the round")
  }

  expect scores(tab) == ["24", "0"]
  press_enter_on(tab, "Play again")
  expect scores(tab) == ["0", "0"] and tab.is_focused("Throw")
}

// The button has to have the focus already.
fn press_enter_on(tab: BrowserTab, button: Str) {
  expect tab.is_focused(button)
  tab.press("enter")
  wait_for_turn(tab)
}

test "a player who throws from the board still has the focus there when the round ends" {
  set_time_limit(120s)
  tab = open_with_steady_hand()
  tab.focus(canvas())
  for _ in 0..4 {
    come_down([on_grass, on_grass])
    tab.press("space")
    wait_for_turn(tab)
  }

  expect tab.is_visible("Score the round") and tab.is_focused(canvas())

  // Nor does the button that comes next take the second half of a double click.
  tab.double_click("Score the round")
  expect wobbles().size == 8 and tab.is_enabled("Throw")
}
