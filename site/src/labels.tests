import random
import shading { vec2 }
import test_tabs { BoundingBox, BrowserTab, css, wait }
import ./looking {
  canvas, commonest, hue_at, hues_along, hurry, is_inside, open_unseen, open_world, skip, tab_to,
}
import ./rules/map { Gate, Reach }
import ./scene/course
import ./scene/timber

// looking.tests says why each test sets a time limit.
with test_tabs

test "each spring's name shows its present flow, which a pause holds still" {
  set_time_limit(48m)
  tab = open_unseen()
  expect tab.texts(css(".spring-name"))
    == ["Cedar 99%", "Snow 99%", "Iron 99%", "Moss 99%", "Heather 100%", "Slate 99%"]

  // That makes 15 seconds, with the fifth of a second that it took to open.
  hurry(tab, 14800ms)
  wait(2s)
  expect tab.texts(css(".spring-name"))
    == ["Cedar 92%", "Snow 72%", "Iron 92%", "Moss 92%", "Heather 164%", "Slate 92%"]
}

test "a gate says whether it's shut, open, or open but too low to run" {
  set_time_limit(48m)
  tab = open_unseen()
  expect tab.texts(css(".gate")) == ["Shut", "Shut", "Shut", "Shut"]
  tab.click("Snow channel: Shut")
  tab.click("Iron channel: Shut")
  hurry(tab, 30s)
  expect tab.texts(css(".gate")) == ["Open", "Open", "Shut", "Shut"]
  hurry(tab, 2s)
  expect tab.texts(css(".gate")) == ["Open, too low", "Open", "Shut", "Shut"]
  expect tab.attribute("Snow channel: Open, too low", "title") == "Shut the Snow channel"
  hurry(tab, 14s)
  expect tab.texts(css(".gate")) == ["Open", "Open", "Shut", "Shut"]
}

test "an open gate fills its channel with dye, and a shut one drains it" {
  set_time_limit(48m)
  tab = open_world()
  leaf = timber.gate_station(:iron).beside(0.9) + timber.gate_station(:iron).upstream * 0.35
  expect hue_at(tab, leaf) == :amber
  tab.click("Iron channel: Shut")
  skip(tab, 5s)
  expect commonest(hues_along(tab, :iron_channel, 10, 18)) == :red
  expect hue_at(tab, leaf) == :red
  expect commonest(hues_along(tab, :snow_channel, 10, 18)) == :gray
  tab.click("Iron channel: Open")
  skip(tab, 5s)
  expect commonest(hues_along(tab, :iron_channel, 10, 18)) == :gray
}

// The gates that Tab stops at on its way from the river to the bar.
fn gates_reached(tab: BrowserTab) -> List<Gate> {
  var reached = List<Gate>()
  tab.focus(canvas)
  tab.press("tab")
  while Gate.all.first_where(gate => tab.is_focused(css(".gate.{gate.name}"))) is some(gate) {
    reached.push(gate)
    tab.press("tab")
  }

  reached
}

test "Tab skips the gates that a zoom has put out of the picture, and doesn't move the view" {
  set_time_limit(48m)
  tab = open_unseen()
  tab.resize(1280, 800)
  wait(100ms)
  tab_to(tab, canvas)
  for _ in 0..3 { tab.press("+") }
  places = tab.bounding_boxes(css("canvas, .gate"))
  expect gates_reached(tab) == [:long]
  expect tab.bounding_boxes(css("canvas, .gate")) == places

  for _ in 0..3 { tab.press_in(canvas, "-") }
  expect gates_reached(tab) == Gate.all
}

test "no key works a gate that has left the picture with the focus, until it's back" {
  set_time_limit(48m)
  tab = open_unseen()
  tab.resize(1280, 800)
  wait(100ms)
  looking.work_by_keys(tab, "Snow channel: Shut")
  tab.point_at(canvas, 80.0, 360.0)
  tab.scroll_by(canvas, 0.0, -600.0)
  expect not tab.bounding_box(css(".gate.snow")).overlaps(tab.bounding_box(canvas))
  for key in ["enter", "space"] {
    tab.press(key)
    expect tab.texts(css(".gate")) == ["Open", "Shut", "Shut", "Shut"]
  }

  tab.scroll_by(canvas, 0.0, 600.0)
  expect tab.is_visible("Snow channel: Open") and tab.is_visible("12 logs in hand")
  tab.press("space")
  expect tab.is_visible("Snow channel: Shut")
}

test "a pointer works a gate by the part of its button that shows" {
  set_time_limit(48m)
  tab = open_unseen()
  tab.press_in(canvas, "+")
  tab.press("+")
  button = tab.bounding_box(css(".gate.long"))
  (x, y) = (button.x + button.width / 2.0, button.y + button.height / 2.0)
  picture = tab.bounding_box(canvas)
  tab.point_at(canvas, 20.0, y)
  tab.pointer_down()
  tab.point_at(canvas, 20.0 + picture.width - x + 5.0, y)
  tab.pointer_up()
  expect gates_reached(tab) == []

  tab.point_at(css(".gate.long"), 10.0, button.height / 2.0)
  tab.pointer_down()
  tab.pointer_up()
  expect tab.texts(css(".gate")) == ["Shut", "Shut", "Open", "Shut"]
}

type Whereabouts = in_sight | out_of_picture | under_card

fn whereabouts_of_gates(tab: BrowserTab) -> List<Whereabouts> {
  boxes = tab.bounding_boxes(css("canvas, .story"))
  (picture, cards) = (boxes[0], boxes[1..])
  tab.bounding_boxes(css(".gate")).map(button => {
    (x, y) = (button.x + button.width / 2.0, button.y + button.height / 2.0)
    middle = BoundingBox { x, y, width: 0.0, height: 0.0 }
    if not is_inside(middle, picture) { return Whereabouts.out_of_picture }
    if cards.any(card => is_inside(middle, card)) { :under_card } else { :in_sight }
  })
}

test "keys reach and work just the gates that are in sight, in any window and any view" {
  set_time_limit(48m)
  tab = open_unseen()
  tab.click("Pause")
  var rng = random.new(1), seen = Set<Whereabouts>()
  for round in 0..24 {
    (width, height) = looking.any_window(edit rng)
    tab.resize(width, height)
    if round == 6 { tab.click("Follow a fish from Moss") }
    wait(100ms)

    tab.press_in(canvas, "0")
    for _ in 0..rng.below(3) { tab.press("+") }
    for _ in 0..rng.below(6) { tab.press(["right", "right", "up", "down"][rng.below(4)]) }
    places = whereabouts_of_gates(tab)
    expect gates_reached(tab) == Gate.all.filter(gate => places[Int(gate)] == :in_sight)

    before = tab.texts(css(".gate"))
    for gate in Gate.all {
      tab.press_in(css(".gate.{gate.name}"), ["enter", "space"][rng.below(2)])
    }

    for at, words in tab.texts(css(".gate")) {
      expect (words != before[at]) == (places[at] == :in_sight)
      seen.add(places[at])
    }
  }

  expect seen.size == Whereabouts.all.size
}

// The picture must have the sea, the springs and the gates, and no label may cover one, or another.
fn expect_whole_river(tab: BrowserTab) {
  picture = tab.bounding_box(canvas)
  labels = tab.bounding_boxes(css(".spring-name, .gate"))
  heading = tab.bounding_boxes(css(".heading > *"))
  expect labels.size == 10
  for index, label in labels {
    expect is_inside(label, picture)
    expect not labels[..index].any(other => other.overlaps(label))
    expect not heading.any(words => words.overlaps(label))
  }

  sources = Reach.all.filter(reach => reach.head() is :spring(_))
  sights = sources.map(reach => course.station(reach, 0).at)
    + Gate.all.map(gate => timber.gate_station(gate).at)
    + [vec2(3, 54)]
  for point in sights {
    (x, y) = looking.pixel_in(picture, point)
    dot = BoundingBox { x: x - 2.0, y: y - 2.0, width: 4.0, height: 4.0 }
    expect is_inside(dot, picture) and not labels.any(label => label.overlaps(dot))
  }
}

// The tightest that each of the style sheet's layouts gets.
const tight_windows: List<(Int, Int)> = [
  (320, 550), (320, 663), (381, 550), (801, 550), (1020, 1100), (1021, 641), (1101, 761),
]

const windows: List<(Int, Int)> = [
  (320, 568), (375, 553), (390, 800), (844, 390), (820, 1100), (1280, 800), (1366, 657),
]

test "the opening view has the whole river, and no label is cut or covered, in any window" {
  set_time_limit(48m)
  tab = open_unseen()
  var rng = random.new(1)
  for gate in Gate.all { tab.click("{gate.label}: Shut") }
  wait(100ms)

  // The labels are largest while the Snow gate is too low, and then the Heather gate.
  for (time, heather) in [(0s, "101%"), (37200ms, "260%"), (74800ms, "30%")] {
    hurry(tab, time)
    expect tab.texts(css(".spring-name.heather small")) == [heather]
    expect tab.count(css(".gate.too_low")) == if time == 0s { 0 } else { 1 }
    drawn = List.filled_by(40, _ => looking.any_window(edit rng))
    for (width, height) in drawn + windows + tight_windows {
      tab.resize(width, height)
      wait(100ms)
      expect_whole_river(tab)
    }
  }
}
