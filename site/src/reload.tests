// What a reload leaves of a match.
import test_tabs { BrowserTab, TestColor, css, wait }
import ./helpers {
  SteadyHands, all_in, all_out, canvas, come_down, dropped_at, in_hole, on_grass, open_yard,
  play_round, scores, status, take_turn, tallies, wait_for_moment, wait_for_turn,
}
import ./luck { Luck }
import ./throwing { Spot, Throw }

with test_tabs, Luck = SteadyHands {}

fn choose_rival(tab: BrowserTab, name: Str) {
  tab.click("New match")
  tab.click(name)
}

fn names(tab: BrowserTab) -> List<Text> { tab.texts(css(".score span")) }

// A wobble shows who threw each bag.
fn wobbles() -> List<Int> { Luck.release.calls.map(call => Int(call.args.wobble)) }

const untouched: List<Text> = List.filled(2, "0 this round · 4 left")

test "the rival, the round and the turn outlast a reload, and the closing of the tab" {
  set_time_limit(120s)
  tab = open_yard()
  choose_rival(tab, "June")
  come_down([in_hole, in_hole])
  take_turn(tab)
  tab.reload()
  expect_a_bag_each_in_the_hole(tab)
  tab.close()
  expect_a_bag_each_in_the_hole(open_yard())
  expect wobbles() == [120, 80]
}

fn expect_a_bag_each_in_the_hole(tab: BrowserTab) {
  expect names(tab) == ["You", "June"] and tallies(tab) == List.filled(2, "3 this round · 3 left")
  expect status(tab) == "You to throw" and tab.is_enabled("Throw")
}

test "the aim, the arc and the face are as they were last thrown" {
  set_time_limit(120s)
  tab = open_yard()
  for key in ["right", "up", "up"] { tab.press_in(canvas(), key) }
  tab.type("Arc", "47")
  tab.click("Grippy side down")
  come_down([on_grass, on_grass])
  take_turn(tab)

  tab.press_in(canvas(), "left")
  tab.type("Arc", "25")
  tab.click("Slick side down")
  choose_rival(tab, "Walt")
  tab.reload()
  expect tab.value("Arc") == "47" and tab.texts(css("[aria-pressed=true]")) == ["Grippy side down"]
  tab.click("Throw")
  expect Luck.release.calls[2].args.aimed
    == Throw { spot: Spot { across: 20, along: 460 }, arc: 47, face: :grippy }
}

test "a round still waits to be scored, and is then scored once" {
  set_time_limit(300s)
  tab = open_yard()
  play_round(tab, all_out, all_in)
  tab.reload()
  wait(5s)
  expect scores(tab) == ["0", "0"] and status(tab) == "Dee took the round by 12"
  tab.click("Score the round")
  tab.reload()
  expect scores(tab) == ["0", "12"] and status(tab) == "Dee to throw" and tallies(tab) == untouched
  come_down([on_grass])
  wait_for_turn(tab)
  expect wobbles()[8..] == [150] and scores(tab) == ["0", "12"]
  expect tallies(tab) == ["0 this round · 4 left", "0 this round · 3 left"]
}

// The picture all around the hole.
fn look(tab: BrowserTab) -> List<TestColor> {
  wait(1s)
  List.filled_by(81, i => {
    pixel = helpers.pixel_of(tab, 30 * (i % 9) - 120, 800 + 30 * (i / 9))
    tab.color_at(canvas(), pixel.x, pixel.y)
  })
}

test "a reload doesn't disturb bags that were still creeping when their landing ended" {
  set_time_limit(120s)
  tab = open_yard()
  bare = look(tab)
  come_down([Throw { ..dropped_at(-30, 882), arc: 45 }, Throw { ..dropped_at(64, 947), arc: 60 }])
  take_turn(tab)
  before = look(tab)
  expect tallies(tab) == List.filled(2, "1 this round · 3 left") and before != bare
  tab.reload()
  wait(10s)
  expect tallies(tab) == List.filled(2, "1 this round · 3 left") and look(tab) == before
}

test "a won match stays won, until a new one replaces it" {
  set_time_limit(300s)
  tab = open_yard()
  for _ in 0..2 {
    play_round(tab, all_in, all_out)
    tab.click("Score the round")
  }

  tab.reload()
  wait(5s)
  expect scores(tab) == ["24", "0"] and status(tab) == "You won the match!"
  tab.click("Play again")
  tab.reload()
  expect scores(tab) == ["0", "0"] and status(tab) == "You to throw"
}

test "a rival that's chosen replaces the kept match at once" {
  set_time_limit(120s)
  tab = open_yard()
  bare = look(tab)
  come_down([dropped_at(0, 820)])
  tab.click("Throw")
  wait_for_moment(() => status(tab) == "Dee to throw")
  choose_rival(tab, "Walt")
  tab.reload()
  wait(5s)
  expect names(tab) == ["You", "Walt"] and scores(tab) == ["0", "0"] and tallies(tab) == untouched
  expect look(tab) == bare and wobbles() == [120]
}
