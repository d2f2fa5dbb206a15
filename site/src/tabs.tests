// Several open pages, which all have the one match.
import json
import random
import test_tabs { BrowserTab, css, wait }
import ./helpers {
  Grip, NoWobble, advice, aims, all_in, all_out, before_swings, canvas, choose_rival, come_down,
  dropped_at, fixed_whim, hold, in_hole, kept_text, marked, match_after, names, notices, on_grass,
  open_match, open_same_match, open_with_steady_hand, open_with_swing, play_round, scores, status,
  storage_key, swing_news, take_turn, tallies, throw_at, unreadable_notice, untouched,
  wait_for_moment, wait_for_turn, wobbles,
}
import ./kept { Kept }
import ./luck { Luck }
import ./rival { Rival }
import ./scoring { Side }
import ./throwing { Throw, Wobble }

with test_tabs, Luck = NoWobble {}

fn switch(from: BrowserTab, to: BrowserTab) {
  from.hide()
  to.show()
}

test "a page that comes back at 0 to 0 shows the round that another has scored, and plays on" {
  set_time_limit(300s)
  first = open_with_steady_hand()
  first.hide()
  second = open_same_match()
  play_round(second, all_in, all_out)
  second.click("Score the round")
  second.close()

  first.show()
  expect scores(first) == ["12", "0"]
  come_down([in_hole, on_grass])
  first.click("Throw")
  first.reload()
  wait_for_turn(first)
  expect scores(first) == ["12", "0"]
  expect tallies(first) == ["3 this round · 3 left", "0 this round · 3 left"]
}

test "an old tab drops the bag that it had in the air, and its change of hands then reaches both" {
  set_time_limit(300s)
  first = open_with_swing()
  for _ in 0..4 { come_down([in_hole, on_grass]) }
  hold(first, 900ms)
  first.hide()
  second = open_same_match()
  wait_for_turn(second)
  for _ in 0..3 {
    hold(second, 900ms)
    wait_for_turn(second)
  }

  second.click("Score the round")
  switch(second, first)
  for _ in 0..2 {
    wait(10s)
    expect scores(first) == ["12", "0"] and tallies(first) == untouched
    first.reload()
  }

  first.click("Steady hand")
  switch(first, second)
  expect marked(second) == "Steady hand" and scores(second) == ["12", "0"]
}

test "a bag that's swung in one tab comes down once, on its spot, in the other" {
  set_time_limit(120s)
  (one, other) = (open_with_swing(), open_same_match())
  other.hide()
  come_down([dropped_at(200, 300), on_grass])
  hold(one, 400ms)
  wait(500ms)

  // Side by side, both pages go on playing.
  if each(true, false) { one.hide() }
  other.show()
  expect swing_news(other) == ["500 ms early · 30 cm"] and status(other) == "Your bag is moving"
  hold(other, 900ms)
  wait_for_turn(other)
  one.show()
  wait(20s)
  for tab in [one, other] {
    expect tallies(tab) == ["1 this round · 3 left", "0 this round · 3 left"]
    expect swing_news(tab) == ["500 ms early · 30 cm"] and status(tab) == "You to throw"
  }

  expect wobbles() == [300, 150]
}

test "if two tabs swing at once, one bag is thrown, and both then show it" {
  (one, other) = (open_with_swing(), open_same_match())
  for tab in [one, other] { Grip.space.press(tab) }
  wait(840ms)
  Grip.space.release(one)
  wait(60ms)
  Grip.space.release(other)

  // The second swing to count finds the first one kept, as a reload would.
  expect wobbles() == [300]
  for tab in [one, other] { expect swing_news(tab) == ["Interrupted · 30 cm"] }
}

// Another page keeps this, and this one hears nothing of it.
fn fall_behind(tab: BrowserTab, text: Str) { tab.store(:local, storage_key, text, is_heard: false) }

fn come_back(tab: BrowserTab) { switch(tab, tab) }

const one_sided_round: List<Throw> = all_in.flat_map(throw => [throw, on_grass])

// What a page may be in the middle of, or about to do, when it falls behind.
type Doing =
  | changing_hands
  | steady_throw
  | young_swing
  | counted_swing
  | cut_swing
  | landing
  | thinking
  | scoring
  | playing_again

fn Doing.set_up(self) -> BrowserTab {
  var from = if self is :scoring | :playing_again {
    match_after(one_sided_round)
  } else {
    kept.fresh
  }

  if self == :playing_again {
    from.game.score_round()
    from.game = json.decode(json.encode(from.game).replace("12", "24"))
    from.bags = []
  }

  if self is :steady_throw | :landing | :thinking { from.hand = :steady }
  tab = open_match(from)
  if self is :landing | :thinking { tab.click("Throw") }
  if self is :young_swing | :counted_swing | :cut_swing { Grip.finger.press(tab) }
  if self is :counted_swing | :cut_swing { wait(500ms) }
  if self == :thinking { wait_for_moment(() => tab.count(css(".thought")) > 0) }
  tab
}

fn Doing.go_on(self, tab: BrowserTab) {
  match self {
    :changing_hands => tab.click("Steady hand")
    :steady_throw | :scoring | :playing_again => tab.click(css("button.primary"))
    :young_swing => {
      wait(900ms)
      tab.finger_up()
    }
    :counted_swing => tab.finger_up()
    :cut_swing => tab.cancel_touch()
    :landing | :thinking => {}
  }
}

// June is behind by 7 to 5, and the player's last throw was a swing.
fn newer_match() -> Text {
  var newer = json.decode<Kept>(before_swings)
  newer.hand = :swing
  newer.last_timing = :let_go(-6)
  newer.last_aim = Throw { ..in_hole, arc: 47 }
  json.encode(newer)
}

test "a page that's behind drops whatever it was doing, and is left as a reload would leave it" {
  set_time_limit(300s)
  doing = each(Doing.all)
  tab = doing.set_up()
  thrown = wobbles()
  fall_behind(tab, newer_match())
  doing.go_on(tab)
  wait(10s)
  expect kept_text(tab) == newer_match() and wobbles() == thrown and scores(tab) == ["7", "5"]
  taken_up = tab.screen()
  tab.reload()
  expect tab.screen() == taken_up
}

test "the next throw in a match that's taken up has the aim that was last thrown in it" {
  tab = open_with_swing()
  tab.press_in(canvas(), "left")
  fall_behind(tab, newer_match())
  come_back(tab)
  hold(tab, 900ms)
  expect aims() == [Throw { ..in_hole, arc: 47 }]
}

test "a rival can be chosen from a page that's behind, whatever was kept meanwhile" {
  set_time_limit(120s)
  tab = open_with_swing()
  tab.click("New match")
  tab.click(css("dialog button", text: "Steady hand"))
  swung = json.encode(Kept { ..kept.fresh, mid_swing: in_hole })
  fall_behind(tab, each(newer_match(), swung, "oops"))
  tab.click("Walt")
  for _ in 0..2 {
    wait(5s)
    expect names(tab) == ["You", "Walt"] and marked(tab) == "Steady hand"
    expect scores(tab) == ["0", "0"] and tallies(tab) == untouched and wobbles() == []
    expect notices(tab) == []
    tab.reload()
  }
}

test "a rival that's chosen from a page that's behind leaves its aim, but keeps the newer one" {
  tab = open_with_swing()
  aimed = throw_at(0, 990, 47, :grippy)
  fall_behind(tab, each(newer_match(), json.encode(Kept { ..kept.fresh, mid_swing: aimed })))
  choose_rival(tab, "Walt")
  expect tab.value("Arc") == "36" and kept_match(tab).last_aim == aimed
}

test "choosing the hand that's marked keeps nothing, and catches up a page that's behind" {
  tab = open_with_swing()
  tab.click("Swing")
  expect tab.stored(:local, storage_key) is none
  fall_behind(tab, before_swings)
  tab.click("Swing")
  expect marked(tab) == "Steady hand" and kept_text(tab) == before_swings
}

test "a page that catches up on a change of hands alone still starts the turn over" {
  set_time_limit(120s)
  tab = open_with_steady_hand()
  come_down([in_hole, on_grass])
  tab.click("Throw")
  if each(false, true) { wait_for_moment(() => tab.count(css(".thought")) == 2) } else { wait(3s) }
  before = status(tab)
  fall_behind(tab, json.encode(Kept { ..kept_match(tab), hand: :swing }))
  come_back(tab)
  expect marked(tab) == "Swing" and tab.count(css(".thought")) <= 1
  wait(if before == "Dee is thinking" { 1400ms } else { 3s })
  expect status(tab) == before
  wait_for_turn(tab)
  expect tab.count(css(".thought")) == 4 and wobbles() == [120, 150]
  expect tallies(tab) == ["3 this round · 3 left", "0 this round · 3 left"]
}

test "a page that finds a swing kept throws it as interrupted, and replaces what it can't read" {
  tab = open_with_swing()
  fall_behind(tab, json.encode(Kept { ..kept.fresh, opponent: :june, mid_swing: in_hole }))
  come_back(tab)
  expect swing_news(tab) == ["Interrupted · 30 cm"] and wobbles() == [300]
  fall_behind(tab, "oops")
  come_back(tab)
  wait(5s)
  expect notices(tab) == [unreadable_notice] and names(tab) == ["You", "Dee"]
  expect tallies(tab) == untouched and wobbles() == [300]
}

test "a page that isn't behind, or whose browser keeps nothing, carries on undisturbed" {
  set_time_limit(120s)
  tab = open_with_steady_hand()
  come_down([in_hole, on_grass])
  keeping = each("kept", "refused", "cleared")
  tab.set_storage_full(keeping == "refused")
  take_turn(tab)
  tab.type("Arc", "50")
  if keeping == "cleared" { tab.store(:local, storage_key, none) }
  before = tab.screen()
  come_back(tab)
  expect tab.screen() == before and tab.count(css(".thought.chosen")) == 1
  tab.click("Throw")
  expect tallies(tab)[0] == "3 this round · 3 left" and wobbles() == [120, 150, 120]
}

test "a page that's still finishing an old turn doesn't cut off the swing that another holds" {
  set_time_limit(120s)
  first = open_with_steady_hand()
  first.click("Throw")
  wait_for_moment(() => first.count(css(".thought.chosen")) == 1)
  first.hide()

  // The first page's rival is about to throw.
  second = open_same_match()
  second.click("New match")
  second.click(css("dialog button", text: "Swing"))
  second.click("June")
  hold(second, 900ms)
  expect swing_news(second) == ["On the mark · 8 cm"] and wobbles() == [120, 80]
  wait(1500ms)
  expect swing_news(first) == ["On the mark · 8 cm"] and wobbles() == [120, 80]
}

// Every round goes to the player by twelve, so the score tells how many have been played.
data OneSided {}

OneSided is Luck {
  fn release(self, _aimed: Throw, wobble: Wobble) -> Throw {
    if wobble == Rival.dee.wobble { on_grass } else { in_hole }
  }

  fn whim(self) -> F64 { fixed_whim }
}

fn kept_match(tab: BrowserTab) -> Kept { json.decode<Kept>(kept_text(tab)) }

fn bags_counted(found: Kept) -> Int {
  8 * (found.game.score(:red) / 12) + found.game.round.lies.size
}

fn bags_thrown(found: Kept) -> Int {
  bags_counted(found) + if found.in_air is none { 0 } else { 1 }
}

// Each of these only ever grows, unless one before it does.
fn progress(found: Kept) -> (Int, Int, Int, Bool) {
  (found.game.score(:red), bags_thrown(found), bags_counted(found), found.mid_swing is not none)
}

fn expect_to_show(tab: BrowserTab, found: Kept) {
  round = found.game.round
  expect scores(tab) == Side.all.map(side => "{found.game.score(side)}")
  expect tallies(tab)
    == Side.all.map(side => "{round.points(side)} this round · {round.bags_left(side)} left")

  expect marked(tab) == found.hand.label
  expect swing_news(tab).filter(line => line != advice)
    == if found.last_timing is some(timing) { [timing.line()] } else { [] }
}

type Step = press_or_let_go | change_hands | hide | reload | wait_a_little | wait_long

// A page is shown before anything is done in it. Both may be in view at once.
test "whatever is done in two pages, the match never goes back, and no bag is thrown twice"
    with Luck = OneSided {} {
  set_time_limit(120s)
  var dice = random.new(each(0..4)), before = match_after(one_sided_round[..6])
  tabs = [open_match(before), open_same_match()]
  var is_hidden = [false, false], is_pressed = [false, false]
  for tab in tabs { tab.resize(400, 300) }
  for _ in 0..30 {
    i = dice.below(2)
    tab = tabs[i]
    if is_hidden[i] {
      tab.show()
      is_hidden[i] = false
      expect_to_show(tab, kept_match(tab))
    }

    match Step.all[dice.below(Step.all.size)] {
      :press_or_let_go => {
        if is_pressed[i] {
          Grip.space_on_board.release(tab)
        } else {
          Grip.space_on_board.press(tab)
        }

        is_pressed[i] = not is_pressed[i]
      }
      :change_hands => tab.press_in(canvas(), "h")
      :hide => {
        tab.hide()
        is_hidden[i] = true
      }
      :reload => tab.reload()
      :wait_a_little => wait(300ms)
      :wait_long => wait(3s)
    }

    now = kept_match(tab)
    expect progress(now) >= progress(before) and wobbles().size == bags_thrown(now) - 6
    before = now
  }
}
