import test_tabs { becomes_true, css, open_tab, wait }
import ./looking { hue_at, hurry, look, open_unseen, opening_time }
import ./scene/course

// looking.tests says why each test sets a time limit.
with test_tabs

test "a browser with no GPU is told why there's no picture" {
  set_time_limit(48m)
  expect open_tab("/").is_visible("This page needs WebGPU.")
}

test "the first visit in README.md goes as it says, whether Pause is pressed early or late" {
  set_time_limit(48m)
  (paused_at, rows_down) = each((1s, F32(2.5)), (10s, F32(9.5)))
  (tab, spot) = (open_unseen(), course.station(:heather_upper, rows_down).at)
  hurry(tab, paused_at - opening_time)
  expect tab.is_visible("Autumn, year 1") and tab.is_visible("12 logs in hand")

  looking.touch(tab, spot)
  expect tab.is_visible("11 logs in hand")

  tab.click("Follow a fish from Cedar")
  tab.click("Play")
  expect tab.texts(css(".memory")) == ["100% Cedar"]
  expect becomes_true(10s, () => tab.is_visible("She casts from bank to bank for a trace of home."))
  expect becomes_true(25s, () => tab.is_visible("This is the place. She digs her nest."))

  tab.click("Stop following")
  expect tab.is_enabled("Put back 1 log")

  tab.click("Fast forward")
  expect becomes_true(25s, () => tab.is_visible("Summer, year 1"))
  tab.click("Put back 1 log")
  expect tab.is_visible("1 log put back.")
  wait(1s)
  look(tab)
  expect hue_at(tab, spot) == :amber and tab.is_disabled("Put back logs")
}
