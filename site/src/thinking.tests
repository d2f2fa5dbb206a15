import test_tabs { css }
import ./helpers {
  NoWobble, aims, choose_rival, come_down, dropped_at, fixed_whim, open_with_steady_hand, take_turn,
  throw_at,
}
import ./toss

with test_tabs, Luck = NoWobble {}

test "the rival throws the plan that the panel marks, which is the one that it rates highest" {
  set_time_limit(120s)
  blocker = dropped_at(0, 820)
  tab = open_with_steady_hand()
  choose_rival(tab, "June")
  come_down([blocker])
  take_turn(tab)

  lying = toss.play_out([], blocker)
  rated = rival.plans(lying).map(idea => rival.imagine(lying, idea, 80, fixed_whim))
  expect tab.texts(css(".thought span:first-child")) == [
    "Slide it in, up the middle", "Block, near the hole", "Block, down the lane",
    "Over the top, at the hole", "Push, gently", "Push, hard",
  ]

  expect tab.texts(css(".thought span:last-child")) == rated.map(it => it.worth().to_fixed(1))
  expect tab.texts(css(".headings span")) == ["Plan", "Points gained on you"]
  expect tab.has_text(css("aside"), "Having a bag in the lane counts for 1.8 more")
  best = rated.max_by(it => it.worth()) else panic("it always has plans")
  expect tab.texts(css(".thought.chosen span:first-child")) == ["Over the top, at the hole"]
  expect best.plan.tactic == :over and aims()[1] == best.plan.throw
}

test "a rating just under zero reads 0.0" {
  set_time_limit(120s)
  tab = open_with_steady_hand()
  for (across, along) in [(24, 840), (-119, 595), (-19, 789)] {
    come_down([throw_at(across, along, 45, :grippy)])
  }

  for _ in 0..2 { take_turn(tab) }
  expect tab.texts(css(".thought span:first-child")).last() == "Push, hard"
  expect tab.texts(css(".thought span:last-child")).last() == "0.0"
}
