import test_tabs { becomes_true, css, open_tab, wait }

test "a player who throws every bag away loses the round by all that the rival has" with test_tabs {
  set_time_limit(120s)
  tab = open_tab("/")
  tab.set_frame_rate(2)
  for _ in 0..23 { tab.press_in(css("canvas"), "left") }
  for _ in 0..4 {
    expect becomes_true(60s, () => tab.is_enabled("Throw"))
    tab.click("Throw")
  }

  expect becomes_true(60s, () => tab.is_visible("Score the round"))
  tallies = tab.texts(css(".score small"))
  expect tallies[0] == "0 this round · 0 left"
  tab.click("Score the round")
  expect tab.texts(css(".score strong")) == ["0", "{tallies[1].cut(' ').0}"]
}

test "a new match drops the bag that's in the air" with test_tabs {
  tab = open_tab("/")
  tab.set_frame_rate(2)
  tab.click("Throw")
  expect tab.is_disabled("Throw")
  tab.click("New match")
  tab.click("June")
  wait(10s)
  expect tab.texts(css(".score small")) == ["0 this round · 4 left", "0 this round · 4 left"]
  expect tab.is_enabled("Throw") and tab.is_visible("In June's head")
}

test "the board stands on a lawn" with test_tabs {
  tab = open_tab("/")
  tab.resize(1280, 720)
  wait(100ms)
  grass = tab.color_at(css("canvas"), 60.0, 500.0)
  wood = tab.color_at(css("canvas"), 440.0, 600.0)
  expect grass.g > grass.r and wood.r > wood.g
}
