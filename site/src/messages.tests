import test_tabs { BrowserTab, becomes_true, css, wait }
import ./looking { hue_at, open_world }
import ./rules/fixtures { three_rows }
import ./rules/map { Reach }
import ./scene/course

// looking.tests says why each test sets a time limit.
with test_tabs

const no_logs_left = "All 12 logs are in the river. Touch one to lift it out."

// After this, the page complains of any attempt to drop another.
fn use_every_log(tab: BrowserTab) {
  for channel in [Reach.snow_channel, Reach.heather_channel] {
    for row in 12..36 by 4 {
      looking.touch(tab, course.station(channel, F32(row) + 0.5).at)
    }
  }
}

test "the viewer is told when the logs run out, and when a gate has founded a run" {
  set_time_limit(48m)
  tab = open_world()
  use_every_log(tab)
  expect tab.count(css(".toast")) == 0
  looking.touch(tab, course.station(:long_channel, 20).at)
  expect tab.is_visible(no_logs_left)

  tab.click("Iron channel: Shut")
  tab.click("Fast forward")
  expect becomes_true(
    30s,
    () => tab.is_visible("A new run has hatched. To them, home is Iron + Moss."),
  )
  expect tab.is_enabled("Follow a fish from Iron + Moss")
}

const heather_flood = "The Heather flood is tearing logs loose."

test "three logs tear loose with one message, can each be seen adrift, and one comes back to hand" {
  set_time_limit(48m)
  tab = open_world()
  for place in three_rows { looking.touch_row(tab, place) }

  looking.hurry(tab, 43600ms)
  expect tab.count(css(".toast"), showing: heather_flood) == 0
  looking.hurry(tab, 4s)
  expect tab.count(css(".toast"), showing: heather_flood) == 1

  // Across the stream there's wood, then water, and so on, three times over.
  looking.look(tab)
  raft = course.station(:south_middle, 24)
  is_wood = List.filled_by(41, k => hue_at(tab, raft.beside(F32(k - 20) / 5)) == :amber)
  expect List.filled_by(40, k => is_wood[k + 1] and not is_wood[k]).count(is_edge => is_edge) == 3

  looking.hurry(tab, 11200ms)
  expect tab.is_visible("9 logs in hand")
  looking.hurry(tab, 2s)
  expect tab.is_visible("10 logs in hand")
}

test "a log that's dropped in a flood drifts, counts among the twelve, and is lifted by a touch" {
  set_time_limit(48m)
  (tab, open_water) = (looking.open_unseen(), course.station(:moss_upper, 9).at)
  use_every_log(tab)
  looking.touch(tab, course.station(:snow_channel, 12.5).at)
  looking.hurry(tab, 20s)
  looking.touch(tab, course.station(:heather_upper, 2.5).at)
  expect tab.is_visible(heather_flood)

  // It goes twelve rows, and then waits for as long as time does.
  looking.hurry(tab, 2s)
  wait(3s)
  looking.touch(tab, open_water)
  expect tab.is_visible(no_logs_left) and tab.is_visible("0 logs in hand")
  looking.touch(tab, course.station(:heather_upper, 14.5).at)
  expect tab.is_visible("1 log in hand")
  looking.touch(tab, open_water)
  expect tab.is_visible("0 logs in hand")
}
