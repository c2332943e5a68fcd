import shading { vec2 }
import test_tabs { BrowserTab, TestColor, becomes_true, css, open_tab, wait }
import ./looking {
  brightness, color_at, commonest, hue_at, hue_of, hues_along, open_world, skip, tab_to,
  work_by_keys,
}
import ./rules/fixtures { three_rows }
import ./rules/map { Reach }
import ./rules/runs { Run }
import ./rules/scent { Scent }
import ./scene/course
import ./scene/timber
import ./twin { Twin }

with test_tabs

test "a browser with no GPU is told why there's no picture" {
  expect open_tab("/").is_visible("This page needs WebGPU.")
}

// The colors along a line through the woods north of the river.
fn woods(tab: BrowserTab) -> List<TestColor> {
  List.filled_by(10, k => color_at(tab, vec2(36 + F32(k) * 1.5, 20)))
}

test "the world opens in autumn, and snow falls in winter" {
  set_time_limit(48m)
  tab = open_world()
  (meadow, alder) = (vec2(100, 44), vec2(27.2, 8))
  expect commonest(woods(tab).map(hue_of)) == :green
  expect hue_at(tab, alder) is :red | :amber and color_at(tab, alder).r > 90
  expect hue_at(tab, course.station(:long_channel, 20).at) == :gray
  expect color_at(tab, meadow).b < 70
  skip(tab, 36s)
  expect color_at(tab, meadow).b > 130
}

test "six dyes rise among boulders, keep to their banks below a fork, and foam down to the sea" {
  set_time_limit(48m)
  tab = open_world()
  expect commonest(hues_along(tab, :cedar_upper, 4, 20)) == :amber
  expect commonest(hues_along(tab, :snow_upper, 4, 20)) == :cyan
  expect commonest(hues_along(tab, :iron_upper, 4, 20)) == :red
  expect commonest(hues_along(tab, :moss_upper, 4, 20)) == :green
  expect commonest(hues_along(tab, :heather_upper, 4, 20)) == :pink
  expect commonest(hues_along(tab, :slate_upper, 4, 20)) == :blue
  expect commonest(hues_along(tab, :south_upper, 1, 12, offset: -2)) == :green
  expect commonest(hues_along(tab, :south_upper, 1, 12, offset: 2)) == :pink

  sea = color_at(tab, vec2(3, 85))
  expect sea.b > sea.g > sea.r

  rapids =
    List.filled_by(12, k => color_at(tab, course.station(:south_lower, 23).beside(F32(k) / 2 - 3)))
  expect rapids.any(foam => hue_of(foam) == :gray and brightness(foam) > 170)
  expect hue_at(tab, course.station(:moss_upper, -1.4).at) == :gray
}

test "each salmon is drawn where it is, brighter than the water, in the color of its home" {
  set_time_limit(48m)
  tab = open_world()
  var seen = 0
  for (life, at) in Twin().lone_lives() {
    :climbing(climber) = life.stage else continue
    color = color_at(tab, at)
    expect hue_of(color) == looking.hue_for(Run.of(climber.salmon.home).dyes[0])
    expect brightness(color) > 210
    seen += 1
  }

  expect seen >= 15
}

test "salmon wait at sea, and fry swim down to it" {
  set_time_limit(48m)
  (tab, lives) = (open_world(), Twin().lone_lives())
  (_, adult) =
    lives.first_where(((life, at)) => life.stage is :at_sea(_) and at.y > 66) else panic("no adult")
  (_, shoal) = lives.first_where(((life, _)) => life.stage is :fry(_, _)) else panic("no fry")
  expect brightness(color_at(tab, adult)) > 130
  around =
    List.filled_by(25, k => color_at(tab, shoal + vec2(F32(k % 5 - 2), F32(k / 5 - 2)) * 0.17))
  expect around.any(color => brightness(color) > 200 and min(color.r, min(color.g, color.b)) > 130)
}

test "an open gate fills its channel with dye, and a shut one drains it" {
  set_time_limit(48m)
  tab = open_world()
  leaf = timber.gate_station(:iron).beside(0.9) + timber.gate_station(:iron).upstream * 0.35
  expect hue_at(tab, leaf) == :amber
  tab.click("Iron channel: Shut")
  skip(tab, 5s)
  expect commonest(hues_along(tab, :iron_channel, 10, 18)) == :red
  expect hue_at(tab, leaf) == :red
  expect commonest(hues_along(tab, :snow_channel, 10, 18)) == :gray
  tab.click("Iron channel: Open")
  skip(tab, 5s)
  expect commonest(hues_along(tab, :iron_channel, 10, 18)) == :gray
}

// The colors down Heather's stream, this far toward each bank in turn.
fn heather_colors(tab: BrowserTab, offset: F32) -> List<TestColor> {
  List.filled_by(40, k => {
    color_at(
      tab,
      course.station(:heather_lower, 9 + F32(k) / 4).beside(offset * F32(k % 2 * 2 - 1)),
    )
  })
}

fn is_foam(color: TestColor) -> Bool { min(color.r, min(color.g, color.b)) > 150 }

test "a flood is wide and rough but keeps its dye, and a low stream bares its gravel" {
  set_time_limit(48m)
  tab = open_world()
  expect commonest(heather_colors(tab, 1.9).map(hue_of)) is some(:pink)
  expect heather_colors(tab, 3).count(color => hue_of(color) == :pink) <= 2
  expect heather_colors(tab, 1.2).count(is_foam) <= 2

  looking.hurry(tab, 44s)
  looking.look(tab)
  expect commonest(heather_colors(tab, 3).map(hue_of)) == :pink
  expect 3 <= heather_colors(tab, 1.2).count(is_foam) <= 14

  looking.hurry(tab, 74s)
  looking.look(tab)
  expect commonest(heather_colors(tab, 1.9).map(hue_of)) == :gray
  expect commonest(heather_colors(tab, 0.3).map(hue_of)) == :pink
}

test "no tree stands in the spring flood" {
  set_time_limit(48m)
  tab = open_world()
  looking.hurry(tab, 82s)
  looking.look(tab)

  // Trees are green in spring, and nothing in Snow's water is.
  for half_rows in 6..44 {
    for offset in [F32(-3.6), 3.6] {
      expect hue_at(tab, course.station(:snow_lower, F32(half_rows) / 2).beside(offset)) != :green
    }
  }

  expect commonest(woods(tab).map(hue_of)) == :green
}

test "a touch drops a log, which outlasts the loss of the GPU, and another lifts it" {
  set_time_limit(48m)
  (tab, spot) = (open_world(), course.station(:slate_upper, 5.5).at)
  expect hue_at(tab, spot) == :blue
  looking.touch(tab, spot)
  tab.lose_gpu(missing_for: 1s)
  skip(tab, 1900ms)
  looking.look(tab)
  looking.look(tab)
  expect hue_at(tab, spot) == :amber
  looking.touch(tab, spot)
  looking.touch(tab, vec2(100, 44))
  looking.look(tab)
  expect hue_at(tab, spot) == :blue
}

test "the wheel zooms in on what's under the pointer" {
  set_time_limit(48m)
  tab = open_world()
  before = tab.bounding_box("Long channel: Shut").x
  tab.scroll_by(looking.canvas, 0.0, -200.0)
  looking.look(tab)
  expect tab.bounding_box("Long channel: Shut").x > before + 10.0
  expect commonest(hues_along(tab, :heather_upper, 4, 12)) != :pink
}

test "a fish that has come home sends out a ring, and leaves orange eggs" {
  set_time_limit(48m)
  (spawner, at) = Twin().lone_lives().first_where(((life, _)) => {
    life.stage is :climbing(climber)
      and climber.activity == :spawning(:home)
      and Run.of(climber.salmon.home).dyes != [:cedar]
  }) else panic("no fish is spawning")

  (tab, center) = (open_world(), at + vec2(1, 0))
  bank = List.filled_by(16, k => center + vec2(0, 3.2 + F32(k) * 0.1))
  skip(tab, 100ms * ((spawner.ticks - spawner.ticks_done) / 6) + 1100ms)
  with_ring = bank.map(point => brightness(color_at(tab, point)))
  skip(tab, 2s)
  expect List
    .filled_by(16, k => with_ring[k] - brightness(color_at(tab, bank[k])))
    .any(fade => fade > 25)
  expect hue_at(tab, at) == :amber and color_at(tab, at).r > 220
}

test "the ledger counts the runs and the latest climbs, and the springs are named" {
  set_time_limit(48m)
  tab = open_world()
  expect tab.texts(css(".spring-name"))
    == ["Cedar 99%", "Snow 99%", "Iron 99%", "Moss 99%", "Heather 100%", "Slate 99%"]

  valley = Twin().valley
  moss = valley.lives.count(life => life.stage.memory() == Scent.pure(:moss))
  expect tab.texts(css(".runs li"))[3] == "Moss {moss}"
  worn_out = valley.endings.count(ending => ending == :worn_out)
  expect 0 < worn_out < 25
  expect tab.texts(css(".endings p"))
    == ["Of the last 50: {50 - worn_out} came home {worn_out} wore out 0 got lost"]
  expect tab.count(css(".tally .ended-worn_out")) == worn_out
}

test "time can be stopped or hurried" {
  set_time_limit(48m)
  tab = open_world()
  tab.click("Fast forward")
  wait(4400ms)
  tab.click("Pause")
  wait(3s)
  expect tab.is_visible("Autumn, year 1")
  tab.click("Play")
  wait(2s)
  expect tab.is_visible("Winter, year 1")
}

test "the guide opens and closes" {
  tab = open_tab("/")
  expect tab.is_visible("The Smell of Home")
  tab.click("Things to try")
  expect tab.is_visible("Muddle a fork")
  expect tab.is_visible("Beat the floods") and tab.is_visible("Watch for low water")
  expect tab.has_text(css(".guide"), "the Put back button")
  tab.click("Back to the river")
  expect not tab.is_visible("Muddle a fork")
}

test "a fish that's followed has a ring, a card and a close-up, and other dyes fade" {
  set_time_limit(48m)
  tab = open_world()
  tab.click("Follow a fish from Snow")
  expect tab.texts(css(".memory")) == ["100% Snow"]
  expect tab.is_visible("Generation 1") and tab.is_visible("She swims upstream.")
  [fat_at_mouth] = gauges(tab) else panic("there should be one gauge")

  expect becomes_true(10s, () => tab.has_text(css(".doing"), "casts from bank to bank"))
  expect becomes_true(10s, () => tab.has_text(css(".doing"), "She takes the left arm."))
  [fat, left, right] = gauges(tab) else panic("there should be three gauges")
  expect fat < fat_at_mouth and left > right

  // While time stands still, the camera comes to rest with the fish in the middle.
  tab.click("Pause")
  skip(tab, 3s)
  box = tab.bounding_box(looking.canvas)
  (x, y, unit) = (box.width / 2.0, box.height / 2.0, box.height / 42.0)
  ring = tab.color_at(looking.canvas, x, y - 2.4 * unit)
  expect hue_of(ring) == :gray and brightness(ring) > 220
  across = List.filled_by(
    12,
    k => hue_of(tab.color_at(looking.canvas, x + 12.0 * unit, y + F64(k + 4) * unit)),
  )
  expect across.has(:cyan) and across.count(hue => hue is :pink | :blue) <= 2

  tab.click("Stop following")
  skip(tab, 3s)
  expect tab.is_visible("The Smell of Home")
  expect commonest(hues_along(tab, :heather_upper, 4, 12)) == :pink
}

fn gauges(tab: BrowserTab) -> List<Int> {
  tab.texts(css(".gauge")).filter_map(text => text.to_int())
}

const no_logs_left = "All 12 logs are in the river. Touch one to lift it out."

// After this, the page complains of any attempt to drop another.
fn use_every_log(tab: BrowserTab) {
  for channel in [Reach.snow_channel, Reach.heather_channel] {
    for row in 12..36 by 4 {
      looking.touch(tab, course.station(channel, F32(row) + 0.5).at)
    }
  }
}

test "the viewer is told when the logs run out, and when a gate has founded a run" {
  set_time_limit(48m)
  tab = open_world()
  use_every_log(tab)
  expect tab.count(css(".toast")) == 0
  looking.touch(tab, course.station(:long_channel, 20).at)
  expect tab.is_visible(no_logs_left)

  tab.click("Iron channel: Shut")
  tab.click("Fast forward")
  expect becomes_true(
    30s,
    () => tab.is_visible("A new run has hatched. To them, home is Iron + Moss."),
  )
  expect tab.is_enabled("Follow a fish from Iron + Moss")
}

test "a touch off the middle of the log below the first fork lifts it out" {
  set_time_limit(48m)
  tab = looking.open_unseen()
  looking.touch(tab, course.station(:estuary, 4).at)
  expect tab.is_visible("11 logs in hand")
  looking.touch(tab, course.station(:estuary, 0.5).beside(3))
  expect tab.is_visible("12 logs in hand") and tab.count(css(".toast")) == 0
}

const heather_flood = "The Heather flood is tearing logs loose."

test "three logs tear loose with one message, can each be seen adrift, and one comes back to hand" {
  set_time_limit(48m)
  tab = open_world()
  for place in three_rows { looking.touch_row(tab, place) }

  looking.hurry(tab, 43600ms)
  expect tab.count(css(".toast"), showing: heather_flood) == 0
  looking.hurry(tab, 4s)
  expect tab.count(css(".toast"), showing: heather_flood) == 1

  // Across the stream there's wood, then water, and so on, three times over.
  looking.look(tab)
  raft = course.station(:south_middle, 24)
  is_wood = List.filled_by(41, k => hue_at(tab, raft.beside(F32(k - 20) / 5)) == :amber)
  expect List.filled_by(40, k => is_wood[k + 1] and not is_wood[k]).count(is_edge => is_edge) == 3

  looking.hurry(tab, 11200ms)
  expect tab.is_visible("9 logs in hand")
  looking.hurry(tab, 2s)
  expect tab.is_visible("10 logs in hand")
}

test "a log that's dropped in a flood drifts, counts among the twelve, and is lifted by a touch" {
  set_time_limit(48m)
  (tab, open_water) = (looking.open_unseen(), course.station(:moss_upper, 9).at)
  use_every_log(tab)
  looking.touch(tab, course.station(:snow_channel, 12.5).at)
  looking.hurry(tab, 20s)
  looking.touch(tab, course.station(:heather_upper, 2.5).at)
  expect tab.is_visible(heather_flood)

  // It goes twelve rows, and then waits for as long as time does.
  looking.hurry(tab, 2s)
  wait(3s)
  looking.touch(tab, open_water)
  expect tab.is_visible(no_logs_left) and tab.is_visible("0 logs in hand")
  looking.touch(tab, course.station(:heather_upper, 14.5).at)
  expect tab.is_visible("1 log in hand")
  looking.touch(tab, open_water)
  expect tab.is_visible("0 logs in hand")
}

// A gate's button stands on the map, so it shows how the picture has moved.
fn landmark(tab: BrowserTab) -> (F64, F64) {
  box = tab.bounding_box("Long channel: Shut")
  (box.x + box.width / 2.0, box.y + box.height / 2.0)
}

fn is_landmark_at(tab: BrowserTab, x: F64, y: F64) -> Bool {
  found = landmark(tab)
  (found.0 - x).abs() < 1.0 and (found.1 - y).abs() < 1.0
}

test "over the river, a pinch zooms and a drag pans, and only a tap drops a log" {
  set_time_limit(48m)
  (tab, canvas) = (open_world(), looking.canvas)
  tab.click("Pause")

  // The water follows each pointer, so they're all still over it when they lift.
  (x, y) = looking.pixel_of(tab, course.station(:south_middle, 6).at)
  (far_x, far_y) = looking.pixel_of(tab, course.station(:south_middle, 18).at)
  (mark_x, mark_y) = landmark(tab)
  tab.finger_down(canvas, x, y)
  tab.finger_down(canvas, far_x, far_y, finger: 2)
  tab.finger_move(canvas, 2.0 * far_x - x, 2.0 * far_y - y, finger: 2)
  tab.finger_up(finger: 2)
  tab.finger_up()
  (zoomed_x, zoomed_y) = (2.0 * mark_x - x, 2.0 * mark_y - y)
  expect is_landmark_at(tab, zoomed_x, zoomed_y)
  expect tab.is_visible("12 logs in hand")

  tab.point_at(canvas, x, y)
  tab.pointer_down()
  tab.point_at(canvas, x + 60.0, y - 40.0)
  tab.pointer_up()
  expect is_landmark_at(tab, zoomed_x + 60.0, zoomed_y - 40.0)
  expect tab.is_visible("12 logs in hand")

  tab.finger_down(canvas, x + 60.0, y - 40.0)
  tab.finger_move(canvas, x - 30.0, y - 70.0)
  tab.finger_up()
  expect is_landmark_at(tab, zoomed_x - 30.0, zoomed_y - 70.0)
  expect tab.is_visible("12 logs in hand")

  // A touch that's interrupted is no tap, and doesn't spoil the next one.
  tab.finger_down(canvas, x - 30.0, y - 70.0)
  tab.cancel_touch()
  expect tab.is_visible("12 logs in hand")
  tab.finger_down(canvas, x - 30.0, y - 70.0)
  tab.finger_up()
  expect tab.is_visible("11 logs in hand")
}

test "a log can be dropped with the keyboard" {
  set_time_limit(48m)
  tab = looking.open_unseen()

  // Seven steps below the middle of the picture is dry land, and ten is the south river. A key
  // that's still held when the ring gets there drops nothing.
  tab.focus(looking.canvas)
  for _ in 0..7 { tab.press("shift+down") }
  tab.key_down("enter")
  for _ in 0..3 { tab.press("shift+down") }
  tab.key_repeat("enter")
  tab.key_up("enter")
  expect tab.is_visible("12 logs in hand")
  tab.press("enter")
  expect tab.is_visible("11 logs in hand")
}

test "all that a pointer can do, keys alone can do" {
  set_time_limit(48m)
  tab = looking.open_unseen()
  expect not tab.is_visible(css(".keyboard-ring"))
  tab_to(tab, looking.canvas)
  expect tab.is_visible(css(".keyboard-ring")) and tab.is_visible(css(".keys"))

  // A step is one of the map's units. This lays twelve logs down the Heather and its channel.
  for _ in 0..34 { tab.press("shift+down") }
  for _ in 0..62 { tab.press("shift+right") }
  (ring, aimed) = (tab.bounding_box(css(".keyboard-ring")), looking.pixel_of(tab, vec2(150, 84)))
  expect (ring.x + ring.width / 2.0 - aimed.0).abs() < 1.0
  expect (ring.y + ring.height / 2.0 - aimed.1).abs() < 1.0
  for _ in 0..12 {
    tab.press("enter")
    for _ in 0..4 { tab.press("shift+left") }
  }

  expect tab.is_visible("0 logs in hand")

  // The last one is lifted and dropped further on, and then there's none to drop.
  for _ in 0..4 { tab.press("shift+right") }
  for in_hand in ["1 log in hand", "0 logs in hand"] {
    tab.press("enter")
    expect tab.is_visible(in_hand) and tab.count(css(".toast")) == 0
    for _ in 0..4 { tab.press("shift+left") }
  }

  tab.press("enter")
  expect tab.has_text(css(".toast"), "All 12 logs are in the river.")

  (x, _) = landmark(tab)
  tab.press("+")
  (zoomed_x, _) = landmark(tab)
  tab.press("right")
  expect zoomed_x > x + 5.0 and landmark(tab).0 < zoomed_x - 50.0

  // That left the Snow gate above the picture, where Tab skips it.
  expect not tab.bounding_box("Snow channel: Shut").overlaps(tab.bounding_box(looking.canvas))
  for _ in 0..3 { tab.press("up") }
  work_by_keys(tab, "Snow channel: Shut")
  expect tab.is_visible("Snow channel: Open")
  work_by_keys(tab, "Things to try")
  expect tab.is_visible("Muddle a fork")
  tab.press("escape")
  work_by_keys(tab, "Follow a fish from Moss")
  expect tab.is_visible("Stop following")
  work_by_keys(tab, "Pause")
  expect tab.attribute("Pause", "aria-pressed") == "true"
  work_by_keys(tab, "Stop following")
  expect tab.is_visible("The Smell of Home")
}
