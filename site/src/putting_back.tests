// The button that puts the logs back. A tab opens a fifth of a second into the year.
import shading
import test_tabs { BrowserTab, css, wait }
import ./looking { hue_at, hurry, look, open_unseen, touch_row, work_by_keys }
import ./rules/fixtures { above_north_rapids, three_rows }
import ./rules/map { Place, Reach }
import ./scene/driftwood { Pose }

// looking.tests says why each test sets a time limit.
with test_tabs

const snow_flood = "The Snow flood is tearing logs loose."

fn open_with_logs(places: [Place]) -> BrowserTab {
  tab = open_unseen()
  for place in places { touch_row(tab, place) }
  tab
}

// Whether each row is mostly wood in the last picture. Leaping fish may cover part of a log.
fn shows_logs(tab: BrowserTab, places: [Place]) -> List<Bool> {
  places.map(place => {
    log = Pose.lodged(place)
    half =
      log.middle.upstream.perpendicular().rotate(shading.direction(log.slant)) * log.half_length
    hues = List.filled_by(7, k => hue_at(tab, log.middle.at + half * F32(k - 3) / 4))
    hues.count(hue => hue == :amber) >= 4
  })
}

test "the button counts the logs astray, and puts three back while paused, until the next flood" {
  set_time_limit(48m)
  (tab, pools) = (open_with_logs(three_rows), [Reach.south_lower.top(), Reach.estuary.top()])
  expect tab.is_disabled("Put back logs")
  hurry(tab, 40s)
  expect tab.is_disabled("Put back logs")
  hurry(tab, 10s)
  expect tab.is_enabled("Put back 3 logs") and tab.is_visible("9 logs in hand")
  hurry(tab, 20s)
  expect tab.is_enabled("Put back 3 logs") and tab.is_visible("10 logs in hand")
  look(tab)
  expect shows_logs(tab, three_rows + pools) == [false, false, false, true, true]

  tab.click("Put back 3 logs")
  expect tab.is_visible("3 logs put back.") and tab.is_visible("9 logs in hand")
  expect tab.is_disabled("Put back logs")
  look(tab)
  expect shows_logs(tab, three_rows + pools) == [true, true, true, false, false]

  hurry(tab, 124s)
  expect tab.is_disabled("Put back logs")
  hurry(tab, 6s)
  expect tab.is_enabled("Put back 3 logs")
}

test "a log that's put back in a flood drifts to the same pool, and stays put once it has passed" {
  set_time_limit(48m)
  (tab, rows) =
    (open_with_logs([above_north_rapids]), [above_north_rapids, Reach.north_middle.top()])
  hurry(tab, 86s)
  tab.click("Put back 1 log")
  expect tab.is_visible("1 log put back.") and tab.is_enabled("Put back 1 log")
  look(tab)
  expect shows_logs(tab, rows) == [true, false]
  hurry(tab, 4400ms)
  look(tab)
  expect shows_logs(tab, rows) == [false, true] and tab.is_enabled("Put back 1 log")

  hurry(tab, 9600ms)
  tab.click("Put back 1 log")
  hurry(tab, 2s)
  look(tab)
  expect shows_logs(tab, rows) == [true, false] and tab.is_disabled("Put back logs")
}

test "a drifting log starts again from its row, and its tearing loose again prolongs the batch" {
  set_time_limit(48m)
  tab = open_with_logs([above_north_rapids])
  hurry(tab, 82s)
  expect tab.is_visible(snow_flood)
  wait(6s)
  tab.click("Put back 1 log")
  look(tab)
  expect shows_logs(tab, [above_north_rapids]) == [true] and not tab.is_visible(snow_flood)

  // This is over eight seconds after it first tore loose, but not after it last did.
  hurry(tab, 7200ms)
  tab.click("Put back 1 log")
  expect tab.is_enabled("Put back 1 log") and not tab.is_visible(snow_flood)
}

test "a log that's put back in a flood is news, if that flood has torn none for eight seconds" {
  set_time_limit(48m)
  tab = open_with_logs([Reach.heather_upper.top()])
  hurry(tab, 30s)
  wait(6s)
  expect tab.count(css(".toast"), showing: "flood") == 0
  tab.click("Put back 1 log")
  expect tab.is_visible("The Heather flood is tearing logs loose.")
}

test "a log that has been lifted isn't put back" {
  set_time_limit(48m)
  tab = open_with_logs(three_rows)
  hurry(tab, 70s)
  touch_row(tab, Reach.estuary.top())
  expect tab.is_visible("11 logs in hand")
  tab.click("Put back 2 logs")
  look(tab)
  expect shows_logs(tab, three_rows) == [true, false, true] and tab.is_visible("10 logs in hand")
}

test "the astray log in hand is the last to be dropped, and a press leaves those dropped alone" {
  set_time_limit(48m)
  tab = open_with_logs(three_rows)
  down_moss = List.filled_by(10, k => Place { reach: :moss_upper, row: 1 + k * 3 })
  hurry(tab, 70s)
  for place in down_moss[..9] { touch_row(tab, place) }
  expect tab.is_visible("1 log in hand") and tab.is_enabled("Put back 3 logs")
  touch_row(tab, down_moss[9])
  expect tab.is_visible("0 logs in hand")
  tab.click("Put back 2 logs")
  look(tab)
  expect shows_logs(tab, three_rows) == [true, true, false]
  expect shows_logs(tab, down_moss) == [true; 10]
}

test "Enter on the button puts back the astray log, and leaves the other log and the gate alone" {
  set_time_limit(48m)
  rows = [above_north_rapids, Place { reach: :cedar_lower, row: 12 }]
  tab = open_with_logs(rows)
  tab.click("Snow channel: Shut")
  hurry(tab, 110s)
  work_by_keys(tab, "Put back 1 log")
  expect tab.is_visible("1 log put back.") and tab.is_visible("Snow channel: Open")
  look(tab)
  expect shows_logs(tab, rows + [Reach.north_middle.top()]) == [true, true, false]
}

test "the message says so when a log can't go back, and the button goes on offering it" {
  set_time_limit(48m)
  tab = open_with_logs(three_rows)
  hurry(tab, 70s)
  touch_row(tab, three_rows[0])
  tab.click("Put back 3 logs")
  expect tab.is_visible("2 logs put back. 1 can't go back, since another log has its row.")
  touch_row(tab, three_rows[0])
  tab.click("Put back 1 log")
  expect tab.is_visible("1 log put back.") and tab.is_disabled("Put back logs")
}
