// What the tests share.
import json
import test_tabs { BrowserTab, becomes_true, css, open_blank_tab, role, wait }
import ./bag { Bag }
import ./board
import ./camera { Lens, Pixel }
import ./kept { Kept }
import ./luck { Luck }
import ./scoring { Lie }
import ./throwing { Arc, Face, Spot, Throw, Wobble }
import ./toss
import ./vector { Vector }

// Every throw is true, unless the test says where it comes down with `come_down`.
pub data NoWobble {}

pub const fixed_whim = 0.3

pub NoWobble is Luck {
  fn release(self, aimed: Throw, _wobble: Wobble) -> Throw { aimed }
  fn whim(self) -> F64 { fixed_whim }
}

pub fn throw_at(across: Int, along: Int, arc: Arc, face: Face) -> Throw {
  Throw { spot: Spot { across, along }, arc, face }
}

// A throw that stops about where it lands.
pub fn dropped_at(across: Int, along: Int) -> Throw { throw_at(across, along, 58, :grippy) }

pub const in_hole = dropped_at(0, 990)
pub const on_grass = dropped_at(900, 300)

// The bags that these throws leave on a bare board.
pub fn bags_after(throws: [Throw]) -> List<Bag> {
  var bags = List<Bag>()
  for throw in throws { bags = toss.play_out(bags, throw) }
  bags
}

pub fn lies_after(throws: [Throw]) -> List<Lie> { bags_after(throws).map(thrown => thrown.lie) }

// The next throws are these, whatever is aimed.
pub fn come_down(throws: [Throw]) {
  for throw in throws { Luck.release.answer_next(throw) }
}

pub const storage_key = "bags-on-the-board"

pub fn kept_text(tab: BrowserTab) -> Text {
  tab.stored(:local, storage_key) else panic("nothing is kept")
}

// Every frame has to be painted, so a match is much quicker with few of them.
pub fn load_page(tab: BrowserTab) -> BrowserTab {
  tab.visit("/")
  tab.set_frame_rate(2)
  tab
}

// A first visit, to a browser that has kept nothing.
pub fn open_with_swing() -> BrowserTab { open_stored(none) }

// A new match in which one click throws.
pub fn open_with_steady_hand() -> BrowserTab { open_match(Kept { ..kept.fresh, hand: :steady }) }

pub fn open_match(so_far: Kept) -> BrowserTab { open_stored(json.encode(so_far)) }

pub fn open_stored(text: Text?) -> BrowserTab {
  tab = open_blank_tab()
  tab.store(:local, storage_key, text)
  load_page(tab)
}

// Another tab, which has the match and the hand that the earlier ones left.
pub fn open_same_match() -> BrowserTab { load_page(open_blank_tab()) }

// A phone with a touch screen, which has yet to load the page.
pub fn blank_phone() -> BrowserTab {
  tab = open_blank_tab()
  tab.add_touch_screen()
  tab.resize(390, 800, pixel_ratio: 3.0)
  tab
}

pub type Grip = mouse | finger | space | enter | space_on_board

pub fn Grip.press(self, tab: BrowserTab) {
  match self {
    :mouse => {
      tab.hover("Throw")
      tab.pointer_down()
    }
    :finger => tab.finger_down("Throw", 40.0, 20.0)
    else => {
      tab.focus(if self == :space_on_board { canvas() } else { "Throw" })
      tab.key_down(@key())
    }
  }
}

pub fn Grip.release(self, tab: BrowserTab) {
  match self {
    :mouse => tab.pointer_up()
    :finger => tab.finger_up()
    else => tab.key_up(@key())
  }
}

// A key that's held goes on repeating.
pub fn Grip.repeat(self, tab: BrowserTab) {
  if self is not :mouse | :finger { tab.key_repeat(@key()) }
}

// Presses and releases each grip that's free while this one is held.
pub fn Grip.tap_the_others(self, tab: BrowserTab) {
  for other in Grip.all {
    is_same_key = [self, other].all(it => it is :space | :space_on_board)
    if other != self and not is_same_key { hold(tab, 0ms, grip: other) }
  }
}

fn Grip.key(self) -> Str {
  if self == :enter { "enter" } else { "space" }
}

pub fn hold(tab: BrowserTab, time: Duration, grip: Grip = :mouse) {
  grip.press(tab)
  wait(time)
  grip.release(tab)
}

pub const advice = "Hold to swing, and let go on the mark"

// The line on the last swing, and then any advice to hold.
pub fn swing_news(tab: BrowserTab) -> List<Text> { tab.texts(css(".swing-news p")) }

// Whether the panel says how to use Throw for a swing.
pub fn says_to_hold(tab: BrowserTab) -> Bool { tab.has_text(css("aside"), "Hold Throw to swing") }

// The hand that the switch marks.
pub fn marked(tab: BrowserTab) -> Text { tab.texts(css(".hands [aria-pressed=true]")).join("|") }

// A wobble shows who threw each bag.
pub fn wobbles() -> List<Int> { Luck.release.calls.map(call => Int(call.args.wobble)) }

pub fn wobbles_in_pairs() -> List<(Int, Int)> {
  wobbles().chunks(2).map(pair => (pair[0], pair[1]))
}

// What each throw was aimed as, before its wobble.
pub fn aims() -> List<Throw> { Luck.release.calls.map(call => call.args.aimed) }

pub fn choose_rival(tab: BrowserTab, name: Str) {
  tab.click("New match")
  tab.click(name)
}

pub const untouched: List<Text> = List.filled(2, "0 this round · 4 left")

// Throws, and waits for the rival's answer if there is one.
pub fn take_turn(tab: BrowserTab) {
  tab.click("Throw")
  wait_for_turn(tab)
}

pub fn wait_for_turn(tab: BrowserTab) {
  expect becomes_true(60s, () => tab.is_enabled(css("button.primary")))
}

pub fn tallies(tab: BrowserTab) -> List<Text> { tab.texts(css(".score small")) }

pub fn status(tab: BrowserTab) -> Text { tab.texts(role(:status)).join("|") }
pub fn names(tab: BrowserTab) -> List<Text> { tab.texts(css(".score span")) }
pub fn scores(tab: BrowserTab) -> List<Text> { tab.texts(css(".score strong")) }
pub fn final_score(tab: BrowserTab) -> List<Text> { tab.texts(css(".final > *")) }

pub const unreadable_notice = "The old match couldn't be read. This one is new."

pub fn notices(tab: BrowserTab) -> List<Text> { tab.texts(role(:alert)) }

// Plays until the round can be scored. `first` has the throws of the side that throws first.
pub fn play_round(tab: BrowserTab, first: [Throw], second: [Throw]) {
  for i in 0..4 { come_down([first[i], second[i]]) }
  wait_for_turn(tab)
  for _ in 0..4 { take_turn(tab) }
}

pub const all_in: List<Throw> = List.filled(4, in_hole)
pub const all_out: List<Throw> = List.filled(4, on_grass)

pub fn canvas() -> Text { css("canvas") }

// Where the canvas shows a place on the board, or a point `height` meters over it.
pub fn pixel_of(tab: BrowserTab, across: Int, along: Int, height: F64 = 0.0) -> Pixel {
  size = tab.bounding_box(canvas())
  place = Spot { across, along }.local() + Vector { z: height }
  Lens(camera.on_board, size.width, size.height).pixel(board.to_yard(place))
}

// `becomes_true` can step right over something that lasts only a second or two.
pub fn wait_for_moment(is_reached: fn() -> Bool) {
  for _ in 0..200 {
    if is_reached() { break }
    wait(100ms)
  }

  expect is_reached()
}

pub fn wait_for_status(tab: BrowserTab, wanted: Str) {
  wait_for_moment(() => status(tab) == wanted)
}

// A first round in which these bags have been thrown.
pub fn match_after(throws: [Throw]) -> Kept {
  var so_far = kept.fresh
  for throw in throws {
    so_far.bags = toss.play_out(so_far.bags, throw)
    so_far.game.record_throw(so_far.bags.map(thrown => thrown.lie))
  }

  so_far
}

// Dee threw first, so the round's last bag is the player's.
pub fn open_with_swing_before_last_bag() -> BrowserTab {
  var match_so_far = kept.fresh
  for _ in 0..4 {
    for lie in [Lie.removed, Lie.in_hole] {
      match_so_far.game.record_throw(match_so_far.game.round.lies + [lie])
    }
  }

  match_so_far.game.score_round()
  for _ in 0..7 {
    match_so_far.bags = toss.play_out(match_so_far.bags, on_grass)
    match_so_far.game.record_throw(match_so_far.bags.map(thrown => thrown.lie))
  }

  open_match(match_so_far)
}

// The page wrote this before it had swings. Each side has a bag on the board.
pub const before_swings: Str = embed "kept_before_swings.json"
