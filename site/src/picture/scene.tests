import test_tabs { BrowserTab, TestColor, css, wait }
import ../helpers {
  Grip, NoWobble, blank_phone, canvas, choose_rival, come_down, dropped_at, hold, in_hole,
  load_page, on_grass, open_with_steady_hand, open_with_swing, pixel_of, status, swing_news,
  take_turn, tallies, throw_at, wait_for_moment, wait_for_turn,
}
import ../luck { Luck }
import ../throwing { Spot }
import ../toss
import ../board

with test_tabs, Luck = NoWobble {}

fn color_over(tab: BrowserTab, across: Int, along: Int, height: F64 = 0.0) -> TestColor {
  pixel = pixel_of(tab, across, along, height: height)
  tab.color_at(canvas(), pixel.x, pixel.y)
}

// The top of the bag that this throw leaves, a little to one side of any stripe.
fn color_of_bag(tab: BrowserTab, throw: Throw) -> TestColor {
  bead = toss.play_out([], throw)[0].beads[8]
  lies_at = Spot.at(board.from_yard(bead.position))
  color_over(tab, lies_at.across, lies_at.along, height: 0.03)
}

fn is_red(color: TestColor) -> Bool { color.r > 2 * color.g and color.r > 2 * color.b }
fn is_blue(color: TestColor) -> Bool { color.b > 2 * color.r and color.b > color.g }

fn wait_for_paint() { wait(1s) }

// These lie clear of the lines that show the opening aim.
const on_left = dropped_at(-210, 200)
const on_right = dropped_at(210, 700)

test "the board stands on a lawn" {
  tab = test_tabs.open_tab("/")
  tab.resize(1280, 720)
  wait(100ms)
  grass = tab.color_at(canvas(), 60.0, 500.0)
  wood = tab.color_at(canvas(), 440.0, 600.0)
  expect grass.g > grass.r and wood.r > wood.g
}

test "the player's bags are red and the rival's are blue, whoever throws first" {
  set_time_limit(120s)
  tab = open_with_steady_hand()
  expect tab.texts(css(".score.blue span")) == ["Dee"]
  come_down([on_left, on_right])
  take_turn(tab)
  wait_for_paint()
  expect is_red(color_of_bag(tab, on_left)) and is_blue(color_of_bag(tab, on_right))

  for _ in 0..3 {
    come_down([on_grass, in_hole])
    take_turn(tab)
  }

  // The board is cleared, and the rival opens the next round.
  come_down([on_left, on_right, on_grass])
  tab.click("Score the round")
  wait_for_turn(tab)
  wait_for_paint()
  expect is_blue(color_of_bag(tab, on_left)) and not is_blue(color_of_bag(tab, on_right))
  take_turn(tab)
  wait_for_paint()
  expect is_blue(color_of_bag(tab, on_left)) and is_red(color_of_bag(tab, on_right))
}

test "a bag shows its bright slick face when it has landed on the grippy one" {
  set_time_limit(120s)
  slick_down = Throw { ..dropped_at(210, 200), face: :slick }
  tab = open_with_steady_hand()
  come_down([on_left, on_grass, slick_down, on_grass])
  for _ in 0..2 { take_turn(tab) }
  wait_for_paint()
  (slick, grippy) = (color_of_bag(tab, on_left), color_of_bag(tab, slick_down))
  expect is_red(slick) and is_red(grippy) and slick.r > grippy.r + 20
}

test "bags that fall on the grass or through the hole leave the picture" {
  set_time_limit(120s)
  beside = dropped_at(-480, 500)
  tab = open_with_steady_hand()
  wait_for_paint()
  (grass, hole) = (color_of_bag(tab, beside), color_over(tab, 20, 980))
  expect grass.g > grass.r and hole.r + hole.g + hole.b < 100
  come_down([beside, in_hole])
  take_turn(tab)
  wait_for_paint()
  expect tallies(tab) == ["0 this round · 3 left", "3 this round · 3 left"]
  expect color_of_bag(tab, beside) == grass and color_over(tab, 20, 980) == hole
}

// Whether a ring of this color passes to the left and right of a spot, at this distance.
fn has_ring(tab: BrowserTab, spot: Spot, radius: Int, color: TestColor) -> Bool {
  [-radius, radius].all(offset => {
    seen = color_over(tab, spot.across + offset, spot.along)
    (seen.r - color.r).abs() + (seen.g - color.g).abs() + (seen.b - color.b).abs() < 30
  })
}

test "the rings show each side's aim, and are as wide as its wobble" {
  set_time_limit(120s)
  pale_blue = TestColor { r: 156, g: 200, b: 255 }
  tab = open_with_steady_hand()
  choose_rival(tab, "June")
  for _ in 0..3 { tab.press_in(canvas(), "right") }
  wait_for_paint()
  expect has_ring(tab, Spot { across: 60, along: 420 }, 120, white)

  // She goes over this blocker, straight at the hole.
  come_down([dropped_at(0, 820)])
  tab.click("Throw")
  wait_for_moment(() => tab.count(css(".thought.chosen")) == 1)
  wait(550ms)
  expect has_ring(tab, Spot { across: 0, along: 990 }, 80, pale_blue)
  expect not has_ring(tab, Spot { across: 60, along: 420 }, 120, white)
}

fn color_of_grass(tab: BrowserTab, x: F64, y: F64) -> TestColor {
  size = tab.bounding_box(canvas())
  pixel = Lens(camera.on_board, size.width, size.height).pixel(Vector { x, y })
  tab.color_at(canvas(), pixel.x, pixel.y)
}

test "a bag on the board's right edge casts no shadow through the board" {
  set_time_limit(120s)
  tab = open_with_steady_hand()
  wait_for_paint()
  shade = color_of_grass(tab, 0.35, 0.72)
  come_down([dropped_at(240, 700), on_grass])
  take_turn(tab)
  wait_for_paint()
  expect color_of_grass(tab, 0.35, 0.72) == shade
}

// The grass all along the board's right side, where its shadow can be seen.
fn shaded_strip(tab: BrowserTab) -> List<TestColor> {
  List.filled_by(21, i => color_of_grass(tab, 0.34, 0.1 + 0.05 * F64(i)))
}

test "bags shade the grass where the sun reaches it, and nowhere in the board's shadow" {
  set_time_limit(120s)
  tab = open_with_steady_hand()
  wait_for_paint()
  (shaded, sunlit) = (shaded_strip(tab), color_of_grass(tab, 0.04, -0.035))

  // The first bag hangs over the front edge, and the rest line the right one.
  come_down([dropped_at(0, 50)] + List.filled_by(5, i => dropped_at(235, 200 + 220 * i)))
  for _ in 0..3 { take_turn(tab) }
  wait_for_paint()
  expect tallies(tab) == ["3 this round · 1 left", "3 this round · 1 left"]
  expect color_of_grass(tab, 0.04, -0.035).g < sunlit.g - 15
  expect shaded_strip(tab) == shaded
}

// When in this flight the bag would be where red is seen now. Only its last fifth is looked at.
fn moment_seen(tab: BrowserTab, path: Flight) -> F64? {
  size = tab.bounding_box(canvas())
  lens = Lens(camera.on_board, size.width, size.height)
  moments = List.filled_by(40, i => path.seconds * (1.0 - 0.005 * F64(i))).filter(time => {
    pixel = lens.pixel(path.position_at(time))
    is_red(tab.color_at(canvas(), pixel.x, pixel.y))
  })

  if moments.is_empty() { none } else { moments.sum() / F64(moments.size) }
}

test "a bag is seen moving along its flight, and the others are seen where they lie" {
  set_time_limit(120s)
  low = throw_at(0, 500, 20, :grippy)
  path = Flight(low)
  far_left = dropped_at(-210, 900)
  tab = open_with_steady_hand()
  come_down([on_right, far_left, low])
  take_turn(tab)
  wait_for_paint()
  lying = (color_of_bag(tab, on_right), color_of_bag(tab, far_left))
  expect is_red(lying.0) and is_blue(lying.1) and moment_seen(tab, path) is none

  tab.set_frame_rate(50)
  wait_for_paint()
  tab.click("Throw")

  // After a reload, the flight is shown again from its start.
  if each(false, true) {
    wait(500ms)
    tab.reload()
  }

  var moments = List<F64>()
  for pause in [700ms, 60ms] {
    wait(pause)
    expect (color_of_bag(tab, on_right), color_of_bag(tab, far_left)) == lying
    moments.push(moment_seen(tab, path) else panic("the flying bag isn't seen"))
  }

  expect moments[0] < moments[1] < path.handover_time()
  expect (moments[1] - moments[0]).is_near(0.06, 0.015)
}

test "the guide's arc never turns by as much as a degree at once" {
  spot = Spot { across: each(-450, 0, 450), along: each(0, 420, 1220) }
  path = Flight(Throw { spot, arc: each(20, 36, 60), face: :slick })
  lens = Lens(camera.on_board, 928.0, 800.0)
  pixels = end_of_arc(path).map(point => lens.pixel(point))
  steps = List.filled_by(pixels.size - 1, i => {
    Vector { x: pixels[i + 1].x - pixels[i].x, y: pixels[i + 1].y - pixels[i].y }.unit()
  })

  for i in 1..steps.size { expect steps[i].dot(steps[i - 1]) > (1.0).to_radians().cos() }
}

const white = TestColor { r: 255, g: 255, b: 255 }
const opening_aim = Spot { across: 0, along: 420 }

// Which of the rings that a swing can earn are drawn around the opening aim.
fn rings_seen(tab: BrowserTab) -> List<Int> {
  List.filled_by(23, i => 80 + 10 * i).filter(radius => has_ring(tab, opening_aim, radius, white))
}

fn open_swinging(frame_rate: Int) -> BrowserTab {
  tab = open_with_swing()
  tab.set_frame_rate(frame_rate)
  wait_for_paint()
  tab
}

test "both rings show before a swing, and the earned one until the bag has landed" {
  set_time_limit(300s)
  (time, wobble) = each((200ms, 300), (840ms, 140), (909ms, 80), (965ms, 140), (1120ms, 300))
  tab = open_swinging(2)
  expect rings_seen(tab) == [80, 300]
  come_down([on_grass])
  hold(tab, time)

  // Aiming the next throw doesn't move it, and nor does a reload.
  tab.press_in(canvas(), "right")
  for _ in 0..2 {
    wait(500ms)
    expect rings_seen(tab) == [wobble]
    tab.reload()
  }

  wait(500ms)
  while status(tab) == "Your bag is moving" {
    expect has_ring(tab, opening_aim, wobble, white)
    wait(500ms)
  }

  wait(500ms)
  expect rings_seen(tab) == []
}

// The meter's color where it stands for this time, if it's 1,500 ms long.
fn meter_color(tab: BrowserTab, time: Duration) -> TestColor {
  size = tab.bounding_box(canvas())
  lens = Lens(camera.on_board, size.width, size.height)
  bar = meter.track(opening_aim, lens, size.width, size.height)
  tab.color_at(canvas(), bar.start.x + bar.length * F64(time.ms()) / 1500.0, bar.start.y)
}

test "during a swing the meter fills, and the ring is what letting go would earn, by either hand" {
  set_time_limit(120s)
  amber = TestColor { r: 242, g: 184, b: 75, a: 255 }
  tab = open_swinging(10)
  expect meter_color(tab, 20ms) != amber
  Grip.space_on_board.press(tab)
  tab.press("right")
  if each(false, true) { tab.click("Steady hand") }
  var held = 0ms
  for (time, wobble) in [(100ms, 300), (500ms, 300), (800ms, 180), (900ms, 80), (1100ms, 280)] {
    wait(time - held)
    held = time
    expect rings_seen(tab) == [wobble]
    expect meter_color(tab, time - 25ms) == amber and meter_color(tab, time + 25ms) != amber
    expect meter_color(tab, 900ms) == TestColor { ..white, a: 255 }
  }
}

test "a steady hand has one ring, and no meter" {
  tab = open_with_steady_hand()
  wait_for_paint()
  expect rings_seen(tab) == [120] and meter_color(tab, 900ms) != TestColor { ..white, a: 255 }
}

test "the rings and the meter follow the switch" {
  set_time_limit(120s)
  tab = open_swinging(2)
  for hand in ["Steady hand", "Swing"] {
    tab.click(hand)
    wait_for_paint()
    expect rings_seen(tab) == if hand == "Swing" { [80, 300] } else { [120] }
    expect (meter_color(tab, 900ms) == TestColor { ..white, a: 255 }) == (hand == "Swing")
  }
}

test "on a phone the switch, the meter and Throw are used with no scrolling" {
  set_time_limit(120s)
  tab = load_page(blank_phone())
  for hand in ["Steady hand", "Swing"] {
    tab.tap(hand)
    wait_for_paint()
    expect (meter_color(tab, 900ms) == TestColor { ..white, a: 255 }) == (hand == "Swing")
  }

  hold(tab, 900ms, grip: :finger)
  expect swing_news(tab) == ["On the mark · 8 cm"]
  expect tab.bounding_box(canvas()).y == 0.0
}

test "a moving bag has a ring just if it was swung, whatever the switch says by then" {
  set_time_limit(120s)
  was_swung = each(true, false)
  tab = open_swinging(2)
  if not was_swung { tab.click("Steady hand") }
  come_down([on_grass])
  hold(tab, 840ms)
  tab.click(if was_swung { "Steady hand" } else { "Swing" })
  for _ in 0..2 {
    wait(500ms)
    expect status(tab) == "Your bag is moving"
    expect rings_seen(tab) == if was_swung { [140] } else { [] }
    tab.reload()
  }
}
