// What a reload leaves of a match.
import test_tabs { BrowserTab, TestColor, css, wait }
import ./helpers {
  Grip, NoWobble, aims, all_in, all_out, before_swings, canvas, choose_rival, come_down, dropped_at,
  hold, in_hole, kept_text, names, notices, on_grass, open_same_match, open_stored,
  open_with_steady_hand, pixel_of, play_round, scores, status, storage_key, take_turn, tallies,
  throw_at, unreadable_notice, untouched, wait_for_moment, wait_for_status, wait_for_turn, wobbles,
  wobbles_in_pairs,
}
import ./flight { Flight }
import ./luck { Luck }
import ./throwing { Spot, Throw }

with test_tabs, Luck = NoWobble {}

test "the rival, the round and the turn outlast a reload, and the closing of the tab" {
  set_time_limit(120s)
  tab = open_with_steady_hand()
  choose_rival(tab, "June")
  come_down([in_hole, in_hole])
  take_turn(tab)
  tab.reload()
  expect_a_bag_each_in_the_hole(tab)
  tab.close()
  expect_a_bag_each_in_the_hole(open_same_match())
  expect wobbles() == [120, 80]
}

fn expect_a_bag_each_in_the_hole(tab: BrowserTab) {
  expect names(tab) == ["You", "June"] and tallies(tab) == List.filled(2, "3 this round · 3 left")
  expect status(tab) == "You to throw" and tab.is_enabled("Throw")
}

test "the aim, the arc and the face are as they were last thrown" {
  set_time_limit(120s)
  tab = open_with_steady_hand()
  for arrow in ["right", "up", "up"] { tab.press_in(canvas(), arrow) }
  tab.type("Arc", "47")
  tab.click("Grippy side down")
  come_down([on_grass, on_grass])
  take_turn(tab)

  tab.press_in(canvas(), "left")
  tab.type("Arc", "25")
  tab.click("Slick side down")
  choose_rival(tab, "Walt")
  tab.reload()
  expect tab.value("Arc") == "47"
  expect tab.texts(css("[aria-pressed=true]")) == ["Grippy side down", "Steady hand"]
  tab.click("Throw")
  expect aims()[2] == throw_at(20, 460, 47, :grippy)
}

test "a round still waits to be scored, and is then scored once" {
  set_time_limit(300s)
  tab = open_with_steady_hand()
  play_round(tab, all_out, all_in)
  tab.reload()
  wait(5s)
  expect scores(tab) == ["0", "0"] and status(tab) == "Dee took the round by 12"
  tab.click("Score the round")
  tab.reload()
  expect scores(tab) == ["0", "12"]
    and status(tab) == "Dee is thinking"
    and tallies(tab) == untouched
  come_down([on_grass])
  wait_for_turn(tab)
  expect wobbles()[8..] == [150] and scores(tab) == ["0", "12"]
  expect tallies(tab) == ["0 this round · 4 left", "0 this round · 3 left"]
}

// The picture all around the hole.
fn look(tab: BrowserTab) -> List<TestColor> {
  wait(1s)
  List.filled_by(81, i => {
    pixel = pixel_of(tab, 30 * (i % 9) - 120, 800 + 30 * (i / 9))
    tab.color_at(canvas(), pixel.x, pixel.y)
  })
}

test "a reload doesn't disturb bags that were still creeping when their landing ended" {
  set_time_limit(120s)
  tab = open_with_steady_hand()
  bare = look(tab)
  come_down([throw_at(-30, 882, 45, :grippy), throw_at(64, 947, 60, :grippy)])
  take_turn(tab)
  before = look(tab)
  expect tallies(tab) == List.filled(2, "1 this round · 3 left") and before != bare
  tab.reload()
  wait(10s)
  expect tallies(tab) == List.filled(2, "1 this round · 3 left") and look(tab) == before
}

test "a won match stays won, until a new one replaces it" {
  set_time_limit(300s)
  tab = open_with_steady_hand()
  for _ in 0..2 {
    play_round(tab, all_in, all_out)
    tab.click("Score the round")
  }

  tab.reload()
  wait(5s)
  expect scores(tab) == ["24", "0"] and status(tab) == "You won the match!"
  tab.click("Play again")
  tab.reload()
  expect scores(tab) == ["0", "0"] and status(tab) == "You to throw"
}

test "a rival that's chosen replaces the kept match at once" {
  set_time_limit(120s)
  tab = open_with_steady_hand()
  bare = look(tab)
  come_down([dropped_at(0, 820)])
  tab.click("Throw")
  wait_for_status(tab, "Dee is thinking")
  choose_rival(tab, "Walt")
  tab.reload()
  wait(5s)
  expect names(tab) == ["You", "Walt"] and scores(tab) == ["0", "0"] and tallies(tab) == untouched
  expect look(tab) == bare and wobbles() == [120]
}

test "a bag that's reloaded in the air, and again as it lands, gets no second try" {
  set_time_limit(120s)
  tab = open_with_steady_hand()
  tab.set_frame_rate(10)
  come_down([on_grass, on_grass])
  tab.click("Throw")
  as_it_lands = Duration.from_ms((1000.0 * Flight(on_grass).seconds).to_int_clamped()) + 300ms
  for pause in [0s, 500ms, as_it_lands] {
    wait(pause)
    expect tallies(tab) == untouched
    tab.reload()
    expect tab.is_disabled("Throw") and status(tab) == "Your bag is moving"
    tab.press_in(canvas(), "space")
  }

  wait_for_turn(tab)
  expect tallies(tab) == List.filled(2, "0 this round · 3 left") and wobbles() == [120, 150]
}

test "a rival thinks again after a reload and throws once, and its bag keeps its spot" {
  set_time_limit(120s)
  tab = open_with_steady_hand()
  come_down([in_hole, on_grass])
  tab.click("Throw")
  for rows in [".thought", ".thought.chosen"] {
    wait_for_moment(() => tab.count(css(rows)) > 0)
    tab.reload()
    expect wobbles() == [120] and status(tab) == "Dee is thinking"
  }

  // None of her own plans would put a bag on the grass.
  wait_for_moment(() => wobbles().size == 2)
  expect tallies(tab) == ["3 this round · 3 left", "0 this round · 4 left"]
  tab.reload()
  expect status(tab) == "Dee's bag is moving"
  wait_for_turn(tab)
  wait(10s)
  expect tallies(tab) == ["3 this round · 3 left", "0 this round · 3 left"]
  expect wobbles() == [120, 150]
}

test "a new match drops a bag that's in the air for good" {
  tab = open_with_steady_hand()
  tab.click("Throw")
  tab.reload()
  choose_rival(tab, "June")
  wait(10s)
  tab.reload()
  wait(10s)
  expect tallies(tab) == untouched and tab.is_enabled("Throw") and wobbles() == [120]
}

// These fold, shove and drag one another, so the least change to one would show in the rest.
const crowded: List<Throw> = [
  throw_at(-30, 882, 45, :grippy),
  throw_at(64, 947, 60, :grippy),
  dropped_at(10, 760),
  throw_at(0, 400, 30, :slick),
  throw_at(-20, 350, 22, :slick),
  in_hole,
]

test "a crowded round ends just the same, bead for bead, however it's reloaded" {
  set_time_limit(300s)
  calm = open_with_steady_hand()
  come_down(crowded)
  for _ in 0..3 { take_turn(calm) }
  expected = (kept_text(calm), tallies(calm), look(calm))
  choose_rival(calm, "Dee")
  calm.close()

  // The pauses differ, so that some reloads fall in flights and some in landings.
  tab = open_same_match()
  come_down(crowded)
  for thrown in 1..=6 {
    if thrown % 2 == 1 {
      wait_for_turn(tab)
      tab.reload()
      tab.click("Throw")
    }

    wait_for_moment(() => wobbles().size == 6 + thrown)
    wait(2400ms - 300ms * thrown)
    tab.reload()
  }

  wait_for_turn(tab)
  expect (kept_text(tab), tallies(tab), look(tab)) == expected
  expect wobbles_in_pairs() == List.filled(6, (120, 150))
}

test "what can't be read, or couldn't be a match, gives way to a new match and a notice" {
  set_time_limit(120s)
  tab = open_with_steady_hand()
  expect notices(tab) == []
  choose_rival(tab, "Walt")
  tab.store(
    :local,
    storage_key,
    each(
      `{oops`,
      kept_text(tab).replace(`"red_score":0`, `"red_score":99`),
      kept_text(tab).replace(`"lies":[]`, `"lies":["in_hole"]`),
    ),
  )

  tab.reload()
  expect notices(tab) == [unreadable_notice]
  expect names(tab) == ["You", "Dee"] and scores(tab) == ["0", "0"] and tallies(tab) == untouched
  if each(true, false) {
    tab.reload()
    expect notices(tab) == []
  }

  hold(tab, 900ms)
  expect notices(tab) == [] and names(tab) == ["You", "Dee"] and wobbles() == [80]
}

test "that notice outlasts a short press, and goes once a swing counts or a match starts" {
  tab = open_stored("oops")
  hold(tab, 199ms)
  expect notices(tab) == [unreadable_notice]
  if each(true, false) {
    Grip.mouse.press(tab)
    wait(200ms)
  } else {
    choose_rival(tab, "Dee")
  }

  expect notices(tab) == []
}

test "if the browser won't keep the match, play goes on, and a reload doesn't go back a throw" {
  set_time_limit(120s)
  tab = open_with_steady_hand()
  is_full_from_start = each(true, false)
  tab.set_storage_full(is_full_from_start)
  choose_rival(tab, "June")
  come_down([in_hole, on_grass, on_grass, in_hole])
  take_turn(tab)
  tab.set_storage_full(true)
  take_turn(tab)
  expect tallies(tab) == List.filled(2, "3 this round · 2 left") and notices(tab) == []
  tab.reload()
  expect names(tab) == ["You", "Dee"] and tallies(tab) == untouched and notices(tab) == []
}

test "a match that was kept before there were swings goes on where it was, with Steady hand" {
  tab = open_stored(before_swings)
  expect names(tab) == ["You", "June"] and scores(tab) == ["7", "5"] and notices(tab) == []
  expect tallies(tab) == List.filled(2, "1 this round · 3 left") and status(tab) == "You to throw"
  tab.click("Throw")
  expect wobbles() == [120]

  // It's kept again as the bag leaves the hand, with the others just as they lay.
  expect kept_text(tab).starts_with(before_swings.cut_text(`,"last_aim"`).0)
}
