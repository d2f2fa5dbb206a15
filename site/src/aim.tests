import random
import test_tabs { BrowserTab, css }
import ./helpers {
  NoWobble, aims, canvas, choose_rival, open_with_steady_hand, pixel_of, take_turn, tallies,
  wait_for_status,
}
import ./luck { Luck }
import ./throwing { Face, Spot }

with test_tabs, Luck = NoWobble {}

fn point_at(tab: BrowserTab, across: Int, along: Int) {
  pixel = pixel_of(tab, across, along)
  tab.point_at(canvas(), pixel.x, pixel.y)
}

// A pixel is about 5 mm of the board's length on a desktop, and 9 on a phone.
fn is_aimed_at(across: Int, along: Int) -> Bool {
  found = aims()[0].spot
  (found.across - across).abs() <= 9 and (found.along - along).abs() <= 9
}

test "a drag aims where it ends, and the pointer then moves freely" {
  tab = open_with_steady_hand()
  point_at(tab, -200, 200)
  tab.pointer_down()
  point_at(tab, 150, 800)
  tab.pointer_up()
  point_at(tab, -100, 500)
  tab.click("Throw")
  expect is_aimed_at(150, 800)
}

test "a press aims without a drag" {
  tab = open_with_steady_hand()
  point_at(tab, -200, 200)
  tab.pointer_down()
  tab.pointer_up()
  tab.click("Throw")
  expect is_aimed_at(-200, 200)
}

test "a finger aims on a phone, and doesn't scroll the page" {
  tab = open_with_steady_hand()
  tab.resize(390, 600, pixel_ratio: 3.0)
  (from, to) = (pixel_of(tab, 100, 100), pixel_of(tab, -150, 900))
  tab.finger_down(canvas(), from.x, from.y)
  tab.finger_move(canvas(), to.x, to.y)
  tab.finger_up()
  tab.click("Throw")
  expect is_aimed_at(-150, 900)
}

test "a drag that leaves the board aims just beside it" {
  (across, along, nearest) = each(
    (-700, -100, Spot { across: -450, along: 0 }),
    (700, 1600, Spot { across: 450, along: 1220 }),
  )

  tab = open_with_steady_hand()
  point_at(tab, 0, 600)
  tab.pointer_down()
  point_at(tab, across, along)
  tab.pointer_up()
  tab.click("Throw")
  expect aims()[0].spot == nearest
}

test "a right click leaves the aim where it was" {
  tab = open_with_steady_hand()
  point_at(tab, -200, 800)
  tab.right_click(canvas())
  tab.click("Throw")
  expect aims()[0].spot == Spot { across: 0, along: 420 }
}

test "the arrow keys stop at the edge of the aim, and come straight back from it" {
  tab = open_with_steady_hand()
  for (key, presses) in [("left", 30), ("right", 1), ("up", 50), ("down", 1)] {
    for _ in 0..presses { tab.press_in(canvas(), key) }
  }

  tab.click("Throw")
  expect aims()[0].spot == Spot { across: -430, along: 1200 }
}

test "the bag is thrown with the chosen arc and face" {
  set_time_limit(120s)

  // From the opening aim, only the slick face at a middling arc slides into the hole.
  (degrees, button, landed_on, points) = each(
    (36, "Slick side down", Face.slick, 3),
    (36, "Grippy side down", Face.grippy, 1),
    (60, "Slick side down", Face.slick, 1),
    (20, "Slick side down", Face.slick, 0),
  )

  tab = open_with_steady_hand()
  tab.click("Grippy side down")
  tab.click(button)
  tab.type("Arc", "{degrees}")
  expect tab.texts(css("[aria-pressed=true]")) == [button, "Steady hand"]
  expect tab.has_text(css("label"), "Arc: {degrees}°")
  tab.click("Throw")
  expect aims()[0].arc == degrees and aims()[0].face == landed_on
  wait_for_status(tab, "Dee is thinking")
  expect tallies(tab)[0] == "{points} this round · 3 left"
}

fn open_phone_with_steady_hand() -> BrowserTab {
  tab = open_with_steady_hand()
  tab.resize(390, 800, pixel_ratio: 3.0)
  tab
}

test "a second touch on the yard neither takes the aim nor ends the drag" {
  set_time_limit(120s)
  tab = open_phone_with_steady_hand()
  second = each("never touches", "lifts", "stays down")
  tab.finger_down(canvas(), 190.0, 250.0)
  if second != "never touches" { tab.finger_down(canvas(), 20.0, 300.0, finger: 2) }
  if second == "lifts" { tab.finger_up(finger: 2) }
  tab.finger_move(canvas(), 205.0, 144.0)
  tab.finger_up()
  if second == "stays down" {
    tab.finger_move(canvas(), 60.0, 200.0, finger: 2)
    tab.finger_up(finger: 2)
  }

  take_turn(tab)
  expect aims()[0].spot == Spot { across: -2, along: 984 }

  // A new drag aims as usual.
  to = pixel_of(tab, -700, -100)
  tab.finger_down(canvas(), 190.0, 250.0)
  tab.finger_move(canvas(), to.x, to.y)
  tab.finger_up()
  tab.click("Throw")
  expect aims()[2].spot == Spot { across: -450, along: 0 }
}

test "a finger that came down beside a resting thumb doesn't aim, even once the thumb lifts" {
  tab = open_phone_with_steady_hand()
  tab.finger_down(canvas(), 20.0, 300.0)
  tab.finger_down(canvas(), 190.0, 250.0, finger: 2)
  tab.finger_up()
  tab.finger_move(canvas(), 205.0, 144.0, finger: 2)
  tab.finger_up(finger: 2)
  tab.click("Throw")
  expect aims()[0].spot == Spot { across: -450, along: 0 }
}

test "however three fingers come and go, the aim is where the last drag's own finger left it" {
  set_time_limit(120s)
  tab = open_phone_with_steady_hand()
  var dice = random.new(each(0..3)), aim = Spot { across: 0, along: 420 }
  for _ in 0..6 {
    var down = Set<Int>(), dragging: Int? = none
    for _ in 0..8 {
      finger = dice.between(1, 3)
      place = Spot { across: 100 * dice.between(-3, 3), along: 100 * dice.between(1, 11) }
      pixel = pixel_of(tab, place.across, place.along)
      if not down.has(finger) {
        tab.finger_down(canvas(), pixel.x, pixel.y, finger: finger)
        down.add(finger)
        dragging = dragging else finger
      } else if dice.chance(0.5) {
        tab.finger_move(canvas(), pixel.x, pixel.y, finger: finger)
      } else {
        tab.finger_up(finger: finger)
        _ = down.swap_remove(finger)
        if dragging == finger { dragging = none }
      }

      if dragging == finger { aim = place }
    }

    if not down.is_empty() { tab.cancel_touch() }
    tab.click("Throw")
    thrown = aims()[aims().size - 1].spot
    expect (thrown.across - aim.across).abs() <= 9 and (thrown.along - aim.along).abs() <= 9
    choose_rival(tab, "Dee")
  }
}
