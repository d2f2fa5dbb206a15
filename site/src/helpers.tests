// What the page tests share.
import test_tabs { BrowserTab, becomes_true, css, open_tab, role, wait }
import ./board
import ./camera { Lens, Pixel }
import ./luck { Luck }
import ./throwing { Spot, Throw, Wobble }
import ./vector { Vector }

// Every throw is true, unless the test says where it comes down with `come_down`.
pub data SteadyHands {}

pub const steady_whim = 0.3

pub SteadyHands is Luck {
  fn release(self, aimed: Throw, _wobble: Wobble) -> Throw { aimed }
  fn whim(self) -> F64 { steady_whim }
}

pub const in_hole = Throw { spot: Spot { across: 0, along: 990 }, arc: 58, face: :grippy }
pub const on_grass = Throw { spot: Spot { across: 900, along: 300 }, arc: 58, face: :grippy }

// A throw that stops on the board about where it lands.
pub fn dropped_at(across: Int, along: Int) -> Throw {
  Throw { spot: Spot { across, along }, arc: 58, face: :grippy }
}

// The next throws are these, whatever is aimed.
pub fn come_down(throws: [Throw]) {
  for throw in throws { Luck.release.answer_next(throw) }
}

// Every frame has to be painted, so a match is much quicker with few of them.
pub fn open_yard() -> BrowserTab {
  tab = open_tab("/")
  tab.set_frame_rate(2)
  tab
}

// Throws, and waits for the rival's answer if there is one.
pub fn take_turn(tab: BrowserTab) {
  tab.click("Throw")
  wait_for_turn(tab)
}

pub fn wait_for_turn(tab: BrowserTab) {
  expect becomes_true(60s, () => tab.is_enabled(css("button.primary")))
}

pub fn tallies(tab: BrowserTab) -> List<Text> { tab.texts(css(".score small")) }

pub fn status(tab: BrowserTab) -> Text { tab.texts(role(:status)).join("|") }
pub fn scores(tab: BrowserTab) -> List<Text> { tab.texts(css(".score strong")) }
pub fn final_score(tab: BrowserTab) -> List<Text> { tab.texts(css(".final > *")) }

// Plays until the round can be scored. `first` has the throws of the side that throws first.
pub fn play_round(tab: BrowserTab, first: [Throw], second: [Throw]) {
  for i in 0..4 { come_down([first[i], second[i]]) }
  wait_for_turn(tab)
  for _ in 0..4 { take_turn(tab) }
}

pub const all_in: List<Throw> = List.filled(4, in_hole)
pub const all_out: List<Throw> = List.filled(4, on_grass)

pub fn canvas() -> Text { css("canvas") }

// Where the canvas shows a place on the board, or a point `height` meters over it.
pub fn pixel_of(tab: BrowserTab, across: Int, along: Int, height: F64 = 0.0) -> Pixel {
  size = tab.bounding_box(canvas())
  place = Spot { across, along }.local() + Vector { z: height }
  Lens(camera.on_board, size.width, size.height).pixel(board.to_yard(place))
}

// `becomes_true` can step right over something that lasts only a second or two.
pub fn wait_for_moment(is_reached: fn() -> Bool) {
  for _ in 0..200 {
    if is_reached() { break }
    wait(100ms)
  }

  expect is_reached()
}
