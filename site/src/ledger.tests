import test_tabs { becomes_true, css, role }
import ./looking { hurry, is_inside, open_unseen }
import ./scene/course

with test_tabs

test "the bar shows how far the year has gone, what comes next, and the logs in hand" {
  set_time_limit(48m)
  tab = open_unseen()
  expect tab.texts(css(".year p"))
    == ["Autumn, year 1", "Next: Winter floods Heather and lowers Snow"]
  expect tab.attribute(role(:progressbar), "aria-valuenow") == "0"
  expect tab.is_visible("12 logs in hand")

  looking.touch(tab, course.station(:moss_upper, 9).at)
  hurry(tab, 30s)
  expect tab.texts(css(".year p")) == ["Winter, year 1", "Next: Spring floods Snow"]
  expect tab.attribute(role(:progressbar), "aria-valuenow") == "20"
  (track, mark) = (tab.bounding_box(css(".track")), tab.bounding_box(css(".track span")))
  expect (mark.x + mark.width / 2.0 - track.x - track.width * 0.2).abs() < 1.0
  expect tab.is_visible("11 logs in hand") and tab.count(css(".woodpile .in-hand")) == 11
}

test "at 1280 by 800, each of eleven runs has a whole button" {
  set_time_limit(48m)
  tab = open_unseen()
  tab.resize(1280, 800)
  picture = tab.bounding_box(looking.canvas)
  for gate in ["Snow", "Iron", "Long", "Heather"] { tab.click("{gate} channel: Shut") }

  // Fish that wear out low in the river found the runs with the longest names.
  for row in 9..29 by 4 {
    looking.touch(tab, course.station(:estuary, F32(row) + 0.5).at)
  }

  tab.click("Fast forward")
  expect becomes_true(60s, () => tab.count(css(".runs button")) >= 11)
  tab.click("Pause")

  list = tab.bounding_box(css(".runs"))
  for button in tab.bounding_boxes(css(".runs button")) { expect is_inside(button, list) }
  for part in tab.bounding_boxes(css(".ledger > *")) {
    expect is_inside(part, tab.bounding_box(css(".ledger")))
  }

  expect tab.bounding_box(looking.canvas) == picture
}
