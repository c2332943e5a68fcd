import test_tabs { BrowserTab, becomes_true, css, role, wait }
import ./looking { hurry, is_inside, open_unseen, opening_time, touch_row }
import ./rules/fixtures { estuary_jam }
import ./rules/map { Place }
import ./rules/scent { Scent }
import ./scene/course
import ./twin { Twin }

// looking.tests says why each test sets a time limit.
with test_tabs

test "the bar counts the runs and the latest climbs" {
  set_time_limit(48m)
  tab = open_unseen()
  valley = Twin().valley
  moss = valley.lives.count(life => life.stage.memory() == Scent.pure(:moss))
  expect tab.texts(css(".runs li"))[3] == "Moss {moss}"
  worn_out = valley.endings.count(ending => ending == :worn_out)
  expect 0 < worn_out < 25
  expect tab.texts(css(".endings p"))
    == ["Of the last 50: {50 - worn_out} came home {worn_out} wore out 0 got lost"]
  expect tab.count(css(".tally .ended-worn_out")) == worn_out
}

test "time can be stopped or hurried" {
  set_time_limit(48m)
  tab = open_unseen()
  tab.click("Fast forward")
  wait(4400ms)
  tab.click("Pause")
  wait(3s)
  expect tab.is_visible("Autumn, year 1")
  tab.click("Play")
  wait(2s)
  expect tab.is_visible("Winter, year 1")
}

test "the bar shows how far the year has gone, what comes next, and the logs in hand" {
  set_time_limit(48m)
  tab = open_unseen()
  expect tab.texts(css(".year p"))
    == ["Autumn, year 1", "Next: Winter floods Heather and lowers Snow"]
  expect tab.attribute(role(:progressbar), "aria-valuenow") == "0"
  expect tab.is_visible("12 logs in hand")

  looking.touch(tab, course.station(:moss_upper, 9).at)
  hurry(tab, 30s)
  expect tab.texts(css(".year p")) == ["Winter, year 1", "Next: Spring floods Snow"]
  expect tab.attribute(role(:progressbar), "aria-valuenow") == "20"
  (track, mark) = (tab.bounding_box(css(".track")), tab.bounding_box(css(".track span")))
  expect (mark.x + mark.width / 2.0 - track.x - track.width * 0.2).abs() < 1.0
  expect tab.is_visible("11 logs in hand") and tab.count(css(".woodpile .in-hand")) == 11
}

test "the bar names spring, summer and autumn in turn, and then the second year" {
  set_time_limit(48m)
  tab = open_unseen()
  hurry(tab, 60s - opening_time)
  expect tab.texts(css(".year p"))
    == ["Spring, year 1", "Next: Summer lowers the streams, Heather most"]
  hurry(tab, 100s - 60s)
  expect tab.texts(css(".year p")) == ["Summer, year 1", "Next: Autumn brings back the usual flows"]
  hurry(tab, 140s - 100s)
  expect tab.is_visible("Autumn, year 1")
  hurry(tab, 152s - 140s)
  expect tab.is_visible("Autumn, year 2")
}

// Fish that wear out low in the river found the runs with the longest names. Time is left hurrying.
fn found_eleven_runs(tab: BrowserTab) {
  for gate in ["Snow", "Iron", "Long", "Heather"] { tab.click("{gate} channel: Shut") }
  for place in estuary_jam { touch_row(tab, place) }
  tab.click("Fast forward")
  expect becomes_true(60s, () => tab.count(css(".runs button")) >= 11)
}

test "at 1280 by 800, each of eleven runs has a whole button" {
  set_time_limit(48m)
  tab = open_unseen()
  tab.resize(1280, 800)
  picture = tab.bounding_box(looking.canvas)
  found_eleven_runs(tab)
  tab.click("Pause")

  list = tab.bounding_box(css(".runs"))
  for button in tab.bounding_boxes(css(".runs button")) { expect is_inside(button, list) }
  for part in tab.bounding_boxes(css(".ledger > *")) {
    expect is_inside(part, tab.bounding_box(css(".ledger")))
  }

  expect tab.bounding_box(looking.canvas) == picture
}

test "with eleven runs, the button for twelve logs is whole, and nothing in the bar covers another" {
  set_time_limit(48m)
  tab = open_unseen()
  found_eleven_runs(tab)
  expect becomes_true(60s, () => tab.has_text(css(".spring-name.snow"), "25"))
  tab.click("Pause")

  // Logs that are dropped in Snow's flood are astray at once.
  for place in estuary_jam { touch_row(tab, place) }
  for _ in 0..2 {
    for row in 0..24 by 4 { touch_row(tab, Place { reach: :snow_upper, row }) }
    hurry(tab, 4400ms)
  }

  expect tab.count(css(".runs button")) >= 11
  for (width, height) in [(1280, 800), (390, 800), (844, 390), (820, 700)] {
    tab.resize(width, height)
    expect not tab.overflows_horizontally("Put back 12 logs")
    parts = tab.bounding_boxes(css(".runs, .tally, .woodpile, .track, .segmented, .ledger p"))
      + [tab.bounding_box("Put back 12 logs")]
    for index, part in parts {
      expect is_inside(part, tab.bounding_box(css(".ledger")))
      expect not parts[..index].any(other => other.overlaps(part))
    }

    for words in [".endings p", ".logs p", ".forecast"] {
      expect not tab.overflows_horizontally(css(words))
    }
  }

  tab.click("Put back 12 logs")
  expect tab.is_visible("12 logs put back.")
}
