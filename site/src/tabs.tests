// Several open pages, which all have the one match.
import json
import random
import test_tabs { BrowserTab, css, wait }
import ./helpers {
  Grip, SteadyHands, all_in, all_out, come_down, hold, in_hole, on_grass, open_yard, play_round,
  scores, status, swing_news, tallies, untouched, visit_yard, wait_for_turn, wobbles,
}
import ./kept { Kept }
import ./luck { Luck }
import ./rival { Rival }
import ./scoring { Side }
import ./throwing { Throw, Wobble }
import ./toss

with test_tabs, Luck = SteadyHands {}

fn marked(tab: BrowserTab) -> Text { tab.texts(css(".hands [aria-pressed=true]")).join("|") }

fn switch(from: BrowserTab, to: BrowserTab) {
  from.hide()
  to.show()
}

test "a page that comes back at 0 to 0 shows the round that another has scored, and plays on" {
  set_time_limit(300s)
  first = open_yard()
  first.hide()
  second = open_yard()
  play_round(second, all_in, all_out)
  second.click("Score the round")
  second.close()

  first.show()
  expect scores(first) == ["12", "0"]
  come_down([in_hole, on_grass])
  first.click("Throw")
  first.reload()
  wait_for_turn(first)
  expect scores(first) == ["12", "0"]
  expect tallies(first) == ["3 this round · 3 left", "0 this round · 3 left"]
}

test "an old tab drops the bag that it had in the air, and its change of hands then reaches both" {
  set_time_limit(300s)
  first = visit_yard()
  for _ in 0..4 { come_down([in_hole, on_grass]) }
  hold(first, 900ms)
  first.hide()
  second = visit_yard()
  wait_for_turn(second)
  for _ in 0..3 {
    hold(second, 900ms)
    wait_for_turn(second)
  }

  second.click("Score the round")
  switch(second, first)
  for _ in 0..2 {
    wait(10s)
    expect scores(first) == ["12", "0"] and tallies(first) == untouched
    first.reload()
  }

  first.click("Steady hand")
  switch(first, second)
  expect marked(second) == "Steady hand" and scores(second) == ["12", "0"]
}

test "a bag that's swung in one tab comes down once, on its spot, in the other" {
  set_time_limit(120s)
  (one, other) = (visit_yard(), visit_yard())
  other.hide()
  come_down([helpers.dropped_at(200, 300), on_grass])
  hold(one, 400ms)
  wait(500ms)

  // Side by side, both pages go on playing.
  if each(true, false) { one.hide() }
  other.show()
  expect swing_news(other) == ["500 ms early · 30 cm"] and status(other) == "Your bag is moving"
  hold(other, 900ms)
  wait_for_turn(other)
  one.show()
  wait(20s)
  for tab in [one, other] {
    expect tallies(tab) == ["1 this round · 3 left", "0 this round · 3 left"]
    expect swing_news(tab) == ["500 ms early · 30 cm"] and status(tab) == "You to throw"
  }

  expect wobbles() == [300, 150]
}

// Every round goes to the player by twelve, so the score tells how many have been played.
data OneSided {}

OneSided is Luck {
  fn release(self, _aimed: Throw, wobble: Wobble) -> Throw {
    if wobble == Rival.dee.wobble { on_grass } else { in_hole }
  }

  fn whim(self) -> F64 { helpers.steady_whim }
}

// A one-sided match in which each side has thrown this many bags.
fn one_sided_after(turns: Int) -> Kept {
  var so_far = kept.fresh
  for _ in 0..turns {
    for throw in [in_hole, on_grass] {
      so_far.bags = toss.play_out(so_far.bags, throw)
      so_far.game.record_throw(so_far.bags.map(thrown => thrown.lie))
    }
  }

  so_far
}

fn kept_match(tab: BrowserTab) -> Kept {
  json.decode<Kept>(tab.stored(:local, helpers.storage_key) else panic("nothing is kept"))
}

fn bags_counted(found: Kept) -> Int {
  8 * (found.game.score(:red) / 12) + found.game.round.lies.size
}

fn bags_thrown(found: Kept) -> Int {
  bags_counted(found) + if found.in_air is none { 0 } else { 1 }
}

// Each of these only ever grows, unless one before it does.
fn progress(found: Kept) -> (Int, Int, Int, Bool) {
  (found.game.score(:red), bags_thrown(found), bags_counted(found), found.mid_swing is not none)
}

fn expect_to_show(tab: BrowserTab, found: Kept) {
  round = found.game.round
  expect scores(tab) == Side.all.map(side => "{found.game.score(side)}")
  expect tallies(tab)
    == Side.all.map(side => "{round.points(side)} this round · {round.bags_left(side)} left")

  expect marked(tab) == found.hand.label
  expect swing_news(tab).filter(line => line != helpers.advice)
    == if found.last_timing is some(timing) { [timing.line()] } else { [] }
}

type Step = press_or_let_go | change_hands | hide | reload | wait_a_little | wait_long

// A page is shown before anything is done in it. Both may be in view at once.
test "whatever is done in two pages, the match never goes back, and no bag is thrown twice" (
  seed: u32,
) with Luck = OneSided {} {
  set_time_limit(120s)
  var dice = random.new(seed), before = one_sided_after(3)
  tabs = [helpers.open_kept(json.encode(before)), visit_yard()]
  var is_hidden = [false, false], is_pressed = [false, false]
  for tab in tabs { tab.resize(400, 300) }
  for _ in 0..30 {
    i = dice.below(2)
    tab = tabs[i]
    if is_hidden[i] {
      tab.show()
      is_hidden[i] = false
      expect_to_show(tab, kept_match(tab))
    }

    match Step.all[dice.below(Step.all.size)] {
      :press_or_let_go => {
        if is_pressed[i] {
          Grip.space_on_board.release(tab)
        } else {
          Grip.space_on_board.press(tab)
        }

        is_pressed[i] = not is_pressed[i]
      }
      :change_hands => tab.press_in(helpers.canvas(), "h")
      :hide => {
        tab.hide()
        is_hidden[i] = true
      }
      :reload => tab.reload()
      :wait_a_little => wait(300ms)
      :wait_long => wait(3s)
    }

    now = kept_match(tab)
    expect progress(now) >= progress(before) and wobbles().size == bags_thrown(now) - 6
    before = now
  }
}
