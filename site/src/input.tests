import test_tabs { BrowserTab, css }
import ./looking { commonest, hue_at, hues_along, open_world, skip, tab_to, work_by_keys }
import ./rules/fixtures { flow_between }
import ./rules/map { Reach }
import ./scene/course

// ## The faint log under the pointer

test "the pointer shows no log to drop once all twelve are in the river" {
  var waters = River()
  for reach in Reach.all[..12] {
    expect ghost_log(waters, :bed(Reach.long_channel.foot())) == Reach.long_channel.foot()
    waters.touch(reach.foot())
  }

  expect ghost_log(waters, :bed(Reach.long_channel.foot())) is none
}

test "the pointer shows no log to drop while the twelfth is adrift, or over a log" {
  var waters = River()
  flow_between(edit waters, 0, 20)
  for reach in Reach.all[..11] { waters.touch(reach.foot()) }
  expect ghost_log(waters, :log(0)) is none
  waters.touch(Reach.heather_upper.top())
  expect waters.logs[11].whereabouts is :adrift(_)
  expect ghost_log(waters, :bed(Reach.long_channel.foot())) is none
}

test "the pointer shows just the log that a touch would drop" (touches: List<Place>) {
  var waters = River()
  for reach in Reach.all[..8] { waters.touch(reach.top()) }
  for touched in touches {
    (shown, before) = (ghost_log(waters, :bed(touched)), copy waters.logs)
    waters.touch(touched) catch river.NoLogsLeft(_) {}
    expect shown == waters.logs.filter(log => not before.has(log)).first()?.place()
  }
}

// ## Pointers and keys, on the page

// looking.tests says why each of these sets a time limit.

test "a touch drops a log, which outlasts the loss of the GPU, and another lifts it"
    with test_tabs {
  set_time_limit(48m)
  (tab, spot) = (open_world(), course.station(:slate_upper, 5.5).at)
  expect hue_at(tab, spot) == :blue
  looking.touch(tab, spot)
  tab.lose_gpu(missing_for: 1s)
  skip(tab, 1900ms)
  looking.look(tab)
  looking.look(tab)
  expect hue_at(tab, spot) == :amber
  looking.touch(tab, spot)
  looking.touch(tab, vec2(100, 44))
  looking.look(tab)
  expect hue_at(tab, spot) == :blue
}

test "the wheel zooms in on what's under the pointer" with test_tabs {
  set_time_limit(48m)
  tab = open_world()
  before = tab.bounding_box("Long channel: Shut").x
  tab.scroll_by(looking.canvas, 0.0, -200.0)
  looking.look(tab)
  expect tab.bounding_box("Long channel: Shut").x > before + 10.0
  expect commonest(hues_along(tab, :heather_upper, 4, 12)) != :pink
}

test "a touch off the middle of the log below the first fork lifts it out" with test_tabs {
  set_time_limit(48m)
  tab = looking.open_unseen()
  looking.touch(tab, course.station(:estuary, 4).at)
  expect tab.is_visible("11 logs in hand")
  looking.touch(tab, course.station(:estuary, 0.5).beside(3))
  expect tab.is_visible("12 logs in hand") and tab.count(css(".toast")) == 0
}

// A gate's button stands on the map, so it shows how the picture has moved.
fn landmark(tab: BrowserTab) -> (F64, F64) {
  box = tab.bounding_box("Long channel: Shut")
  (box.x + box.width / 2.0, box.y + box.height / 2.0)
}

fn is_landmark_at(tab: BrowserTab, x: F64, y: F64) -> Bool {
  found = landmark(tab)
  (found.0 - x).abs() < 1.0 and (found.1 - y).abs() < 1.0
}

test "over the river, a pinch zooms and a drag pans, and only a tap drops a log" with test_tabs {
  set_time_limit(48m)
  (tab, canvas) = (open_world(), looking.canvas)
  tab.click("Pause")

  // The water follows each pointer, so they're all still over it when they lift.
  (x, y) = looking.pixel_of(tab, course.station(:south_middle, 6).at)
  (far_x, far_y) = looking.pixel_of(tab, course.station(:south_middle, 18).at)
  (mark_x, mark_y) = landmark(tab)
  tab.finger_down(canvas, x, y)
  tab.finger_down(canvas, far_x, far_y, finger: 2)
  tab.finger_move(canvas, 2.0 * far_x - x, 2.0 * far_y - y, finger: 2)
  tab.finger_up(finger: 2)
  tab.finger_up()
  (zoomed_x, zoomed_y) = (2.0 * mark_x - x, 2.0 * mark_y - y)
  expect is_landmark_at(tab, zoomed_x, zoomed_y)
  expect tab.is_visible("12 logs in hand")

  tab.point_at(canvas, x, y)
  tab.pointer_down()
  tab.point_at(canvas, x + 60.0, y - 40.0)
  tab.pointer_up()
  expect is_landmark_at(tab, zoomed_x + 60.0, zoomed_y - 40.0)
  expect tab.is_visible("12 logs in hand")

  tab.finger_down(canvas, x + 60.0, y - 40.0)
  tab.finger_move(canvas, x - 30.0, y - 70.0)
  tab.finger_up()
  expect is_landmark_at(tab, zoomed_x - 30.0, zoomed_y - 70.0)
  expect tab.is_visible("12 logs in hand")

  // A touch that's interrupted is no tap, and doesn't spoil the next one.
  tab.finger_down(canvas, x - 30.0, y - 70.0)
  tab.cancel_touch()
  expect tab.is_visible("12 logs in hand")
  tab.finger_down(canvas, x - 30.0, y - 70.0)
  tab.finger_up()
  expect tab.is_visible("11 logs in hand")
}

test "a log can be dropped with the keyboard" with test_tabs {
  set_time_limit(48m)
  tab = looking.open_unseen()

  // Seven steps below the middle of the picture is dry land, and ten is the south river. A key
  // that's still held when the ring gets there drops nothing.
  tab.focus(looking.canvas)
  for _ in 0..7 { tab.press("shift+down") }
  tab.key_down("enter")
  for _ in 0..3 { tab.press("shift+down") }
  tab.key_repeat("enter")
  tab.key_up("enter")
  expect tab.is_visible("12 logs in hand")
  tab.press("enter")
  expect tab.is_visible("11 logs in hand")
}

test "all that a pointer can do, keys alone can do" with test_tabs {
  set_time_limit(48m)
  tab = looking.open_unseen()
  expect not tab.is_visible(css(".keyboard-ring"))
  tab_to(tab, looking.canvas)
  expect tab.is_visible(css(".keyboard-ring")) and tab.is_visible(css(".keys"))

  // A step is one of the map's units. This lays twelve logs down the Heather and its channel.
  for _ in 0..34 { tab.press("shift+down") }
  for _ in 0..62 { tab.press("shift+right") }
  (ring, aimed) = (tab.bounding_box(css(".keyboard-ring")), looking.pixel_of(tab, vec2(150, 84)))
  expect (ring.x + ring.width / 2.0 - aimed.0).abs() < 1.0
  expect (ring.y + ring.height / 2.0 - aimed.1).abs() < 1.0
  for _ in 0..12 {
    tab.press("enter")
    for _ in 0..4 { tab.press("shift+left") }
  }

  expect tab.is_visible("0 logs in hand")

  // The last one is lifted and dropped further on, and then there's none to drop.
  for _ in 0..4 { tab.press("shift+right") }
  for in_hand in ["1 log in hand", "0 logs in hand"] {
    tab.press("enter")
    expect tab.is_visible(in_hand) and tab.count(css(".toast")) == 0
    for _ in 0..4 { tab.press("shift+left") }
  }

  tab.press("enter")
  expect tab.has_text(css(".toast"), "All 12 logs are in the river.")

  (x, _) = landmark(tab)
  tab.press("+")
  (zoomed_x, _) = landmark(tab)
  tab.press("right")
  expect zoomed_x > x + 5.0 and landmark(tab).0 < zoomed_x - 50.0

  // That left the Snow gate above the picture, where Tab skips it.
  expect not tab.bounding_box("Snow channel: Shut").overlaps(tab.bounding_box(looking.canvas))
  for _ in 0..3 { tab.press("up") }
  work_by_keys(tab, "Snow channel: Shut")
  expect tab.is_visible("Snow channel: Open")
  work_by_keys(tab, "Things to try")
  expect tab.is_visible("Muddle a fork")
  tab.press("escape")
  work_by_keys(tab, "Follow a fish from Moss")
  expect tab.is_visible("Stop following")
  work_by_keys(tab, "Pause")
  expect tab.attribute("Pause", "aria-pressed") == "true"
  work_by_keys(tab, "Stop following")
  expect tab.is_visible("The Smell of Home")
}
