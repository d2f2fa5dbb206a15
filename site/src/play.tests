import test_tabs { css }
import ./helpers { SteadyHands, come_down, dropped_at, on_grass, open_yard, take_turn, tallies }

with test_tabs, Luck = SteadyHands {}

test "each side throws with the wobble that the page states for it" {
  set_time_limit(120s)
  (name, centimeters) = each(("Walt", 26), ("Dee", 15), ("June", 8))
  tab = open_yard()
  tab.click("New match")
  expect tab.count(css("dialog small"), showing: "Wobbles up to {centimeters} cm.") == 1
  tab.click(name)
  expect tab.has_text(css("aside"), "Your bag lands in the ring, within 12 cm.")
  expect tab.has_text(css("aside"), "Wobbles up to {centimeters} cm.")
  take_turn(tab)
  expect Luck.release.calls.map(call => Int(call.args.wobble)) == [120, 10 * centimeters]
}

test "a bag lands where its wobble takes it, and not where it was aimed" {
  set_time_limit(120s)
  tab = open_yard()
  come_down([on_grass, on_grass])
  take_turn(tab)
  expect tallies(tab) == ["0 this round · 3 left", "0 this round · 3 left"]

  // The same aim goes in when it's true.
  come_down([Luck.release.calls[0].args.aimed, dropped_at(200, 300)])
  take_turn(tab)
  expect tallies(tab) == ["3 this round · 2 left", "1 this round · 2 left"]
}

test "the rival throws the plan that the panel marks, which is the one that it rates highest" {
  set_time_limit(120s)
  blocker = dropped_at(0, 820)
  tab = open_yard()
  tab.click("New match")
  tab.click("June")
  come_down([blocker])
  take_turn(tab)

  lying = toss.play_out([], blocker)
  rated = rival.plans(lying).map(idea => rival.imagine(lying, idea, 80, helpers.steady_whim))
  expect tab.texts(css(".thought span:first-child")) == [
    "Slide it in, up the middle", "Block, near the hole", "Block, down the lane",
    "Over the top, at the hole", "Push, gently", "Push, hard",
  ]

  expect tab.texts(css(".thought span:last-child")) == rated.map(it => it.worth().to_fixed(1))
  best = rated.max_by(it => it.worth()) else panic("it always has plans")
  expect tab.texts(css(".thought.chosen span:first-child")) == ["Over the top, at the hole"]
  expect best.plan.tactic == :over and Luck.release.calls[1].args.aimed == best.plan.throw
}
