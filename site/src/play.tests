import test_tabs { BrowserTab, css, wait }
import ./helpers {
  NoWobble, aims, all_in, all_out, canvas, choose_rival, come_down, dropped_at, final_score,
  in_hole, names, on_grass, open_with_steady_hand, play_round, scores, status, take_turn, tallies,
  throw_at, untouched, wait_for_moment, wobbles, wobbles_in_pairs,
}

with test_tabs, Luck = NoWobble {}

test "each side throws with the wobble that the page states for it" {
  set_time_limit(120s)
  (name, centimeters) = each(("Walt", 26), ("Dee", 15), ("June", 8))
  tab = open_with_steady_hand()
  tab.click("New match")
  expect tab.count(css("dialog small"), showing: "Wobbles up to {centimeters} cm.") == 1
  tab.click(name)
  expect tab.has_text(css("aside"), "Your bag lands in the ring, within 12 cm.")
  expect tab.has_text(css("aside"), "Wobbles up to {centimeters} cm.")
  take_turn(tab)
  expect wobbles() == [120, 10 * centimeters]
}

test "a bag lands where its wobble takes it, and not where it was aimed" {
  set_time_limit(120s)
  tab = open_with_steady_hand()
  come_down([on_grass, on_grass])
  take_turn(tab)
  expect tallies(tab) == ["0 this round · 3 left", "0 this round · 3 left"]

  // The same aim goes in when it's true.
  come_down([aims()[0], dropped_at(200, 300)])
  take_turn(tab)
  expect tallies(tab) == ["3 this round · 2 left", "1 this round · 2 left"]
}

test "the player wins at 21 and not at 20, and can then play again" {
  set_time_limit(300s)
  tab = open_with_steady_hand()
  expect status(tab) == "You to throw" and tab.is_visible("· first to 21")
  play_round(tab, all_in, all_out)
  expect status(tab) == "You took the round by 12" and scores(tab) == ["0", "0"]
  tab.click("Score the round")

  play_round(tab, all_in, [on_grass, on_grass, in_hole, dropped_at(200, 300)])
  expect tallies(tab) == ["12 this round · 0 left", "4 this round · 0 left"]
  expect status(tab) == "You took the round by 8"
  tab.click("Score the round")
  expect scores(tab) == ["20", "0"] and status(tab) == "You to throw" and final_score(tab) == []

  play_round(tab, [on_grass, on_grass, on_grass, dropped_at(200, 300)], all_out)
  tab.click("Score the round")
  expect scores(tab) == ["21", "0"] and status(tab) == "You won the match!"
  expect final_score(tab) == ["You won", "21 to 0"]
  (banner, yard) = (tab.bounding_box(css(".final")), tab.bounding_box(canvas()))
  expect banner.overlaps(yard) and banner.height > 150.0
  expect_no_more_throws(tab)

  tab.click("Play again")
  expect scores(tab) == ["0", "0"] and status(tab) == "You to throw"
  expect tab.is_enabled("Throw") and tab.is_visible("· first to 21") and final_score(tab) == []
}

test "the rival throws first once it has scored, even after a tie, and can win" {
  set_time_limit(300s)
  tab = open_with_steady_hand()
  choose_rival(tab, "Walt")
  play_round(tab, all_out, all_in)
  expect status(tab) == "Walt took the round by 12"
  tab.click("Score the round")
  expect scores(tab) == ["0", "12"] and status(tab) == "Walt is thinking"

  play_round(tab, all_in, all_in)
  expect status(tab) == "The bags cancel out"
  tab.click("Score the round")
  expect scores(tab) == ["0", "12"] and status(tab) == "Walt is thinking"

  play_round(tab, all_in, all_out)
  tab.click("Score the round")
  expect scores(tab) == ["0", "24"] and status(tab) == "Walt won the match!"
  expect final_score(tab) == ["Walt won", "24 to 0"]
  expect names(tab) == ["You", "Walt"]
  expect_no_more_throws(tab)

  expect wobbles_in_pairs() == List.filled(4, (120, 260)) + List.filled(8, (260, 120))

  tab.click("Play again")
  expect scores(tab) == ["0", "0"] and tab.is_visible("In Walt's head")
}

fn expect_no_more_throws(tab: BrowserTab) {
  thrown = wobbles().size
  tab.press_in(canvas(), "space")
  wait(10s)
  expect wobbles().size == thrown and not tab.is_visible("Throw")
}

test "a new match drops the bag that's in the air" {
  tab = open_with_steady_hand()
  tab.click("Throw")
  expect tab.is_disabled("Throw")
  choose_rival(tab, "June")
  wait(10s)
  expect tallies(tab) == untouched
  expect tab.is_enabled("Throw") and tab.is_visible("In June's head")
}

test "a new match stops the rival, whether it's thinking, has chosen or has thrown" {
  set_time_limit(120s)
  tab = open_with_steady_hand()
  tab.click("Throw")
  (rows, thrown) = each((".thought", 1), (".thought.chosen", 1), (".thought.chosen", 2))
  wait_for_moment(() => tab.count(css(rows)) > 0 and wobbles().size == thrown)
  expect status(tab) == if thrown == 1 { "Dee is thinking" } else { "Dee's bag is moving" }
  choose_rival(tab, "June")
  wait(10s)
  expect wobbles().size == thrown and tab.count(css(".thought")) == 0
  expect tallies(tab) == untouched
  expect tab.is_enabled("Throw") and status(tab) == "You to throw"
}

test "the status says whose bag is moving, or that the rival is thinking" {
  set_time_limit(120s)
  tab = open_with_steady_hand()
  tab.click("Throw")
  var said: List<Text> = [status(tab)]
  wait_for_moment(() => {
    if said.last() != status(tab) { said.push(status(tab)) }
    tab.is_enabled("Throw")
  })

  expect said == ["Your bag is moving", "Dee is thinking", "Dee's bag is moving", "You to throw"]
}

test "each side's bags in the hole and on the board are counted, until the round is scored" {
  set_time_limit(120s)
  tab = open_with_steady_hand()
  come_down([in_hole, dropped_at(200, 500), on_grass, in_hole])
  for _ in 0..2 { take_turn(tab) }
  expect tab.texts(css(".score li"))
    == ["1 in the hole", "0 on the board", "1 in the hole", "1 on the board"]

  expect tallies(tab) == ["3 this round · 2 left", "4 this round · 2 left"]

  come_down([in_hole, on_grass, dropped_at(-200, 300), on_grass])
  for _ in 0..2 { take_turn(tab) }
  expect tab.texts(css(".score li"))
    == ["2 in the hole", "1 on the board", "1 in the hole", "1 on the board"]

  tab.click("Score the round")
  expect tab.texts(css(".score li")).all(count => count.starts_with("0 "))
}

test "bags that go over the back score nothing, beside one that hangs there and one in the hole" {
  set_time_limit(120s)
  tab = open_with_steady_hand()
  come_down([
    throw_at(-28, 1197, 32, :grippy), throw_at(61, 991, 46, :grippy),
    throw_at(18, 1106, 49, :slick), throw_at(5, 1113, 40, :grippy),
  ])

  for _ in 0..2 { take_turn(tab) }
  for _ in 0..2 {
    expect tallies(tab) == ["0 this round · 2 left", "4 this round · 2 left"]
    expect tab.texts(css(".score li"))
      == ["0 in the hole", "0 on the board", "1 in the hole", "1 on the board"]

    tab.reload()
  }
}
