import test_tabs { css }
import ./helpers { SteadyHands, come_down, dropped_at, on_grass, open_yard, take_turn, tallies }

with test_tabs, Luck = SteadyHands {}

test "each side throws with the wobble that the page states for it" {
  set_time_limit(120s)
  (name, centimeters) = each(("Walt", 26), ("Dee", 15), ("June", 8))
  tab = open_yard()
  tab.click("New match")
  expect tab.count(css("dialog small"), showing: "Wobbles up to {centimeters} cm.") == 1
  tab.click(name)
  expect tab.has_text(css("aside"), "Your bag lands in the ring, within 12 cm.")
  expect tab.has_text(css("aside"), "Wobbles up to {centimeters} cm.")
  take_turn(tab)
  expect Luck.release.calls.map(call => Int(call.args.wobble)) == [120, 10 * centimeters]
}

test "a bag lands where its wobble takes it, and not where it was aimed" {
  set_time_limit(120s)
  tab = open_yard()
  come_down([on_grass, on_grass])
  take_turn(tab)
  expect tallies(tab) == ["0 this round · 3 left", "0 this round · 3 left"]

  // The same aim goes in when it's true.
  come_down([Luck.release.calls[0].args.aimed, dropped_at(200, 300)])
  take_turn(tab)
  expect tallies(tab) == ["3 this round · 2 left", "1 this round · 2 left"]
}
