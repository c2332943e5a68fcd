import test_tabs { BoundingBox, BrowserTab, css, wait }
import ./looking { hurry, is_inside, open_unseen }
import ./rules/map { Gate, Reach }
import ./scene/course
import ./scene/timber

with test_tabs

test "each spring's name shows its present flow, which a pause holds still" {
  set_time_limit(48m)
  tab = open_unseen()

  // That makes 15 seconds, with the fifth of a second that it took to open.
  hurry(tab, 14800ms)
  wait(2s)
  expect tab.texts(css(".spring-name"))
    == ["Cedar 92%", "Snow 72%", "Iron 92%", "Moss 92%", "Heather 164%", "Slate 92%"]
}

test "a gate says whether it's shut, open, or open but too low to run" {
  set_time_limit(48m)
  tab = open_unseen()
  expect tab.texts(css(".gate")) == ["Shut", "Shut", "Shut", "Shut"]
  tab.click("Snow channel: Shut")
  tab.click("Iron channel: Shut")
  hurry(tab, 30s)
  expect tab.texts(css(".gate")) == ["Open", "Open", "Shut", "Shut"]
  hurry(tab, 2s)
  expect tab.texts(css(".gate")) == ["Open, too low", "Open", "Shut", "Shut"]
  expect tab.attribute("Snow channel: Open, too low", "title") == "Shut the Snow channel"
  hurry(tab, 14s)
  expect tab.texts(css(".gate")) == ["Open", "Open", "Shut", "Shut"]
}

// The picture must have the sea, the springs and the gates, and no label may cover one, or another.
fn expect_whole_river(tab: BrowserTab) {
  picture = tab.bounding_box(looking.canvas)
  labels = tab.bounding_boxes(css(".spring-name, .gate"))
  expect labels.size == 10
  for index, label in labels {
    expect is_inside(label, picture)
    expect not labels[..index].any(other => other.overlaps(label))
    expect not tab.bounding_boxes(css(".heading > *")).any(words => words.overlaps(label))
  }

  sources = Reach.all.filter(reach => reach.head() is :spring(_))
  sights = sources.map(reach => course.station(reach, 0).at)
    + Gate.all.map(gate => timber.gate_station(gate).at)
    + [vec2(3, 54)]
  for point in sights {
    (x, y) = looking.pixel_of(tab, point)
    dot = BoundingBox { x: x - 2.0, y: y - 2.0, width: 4.0, height: 4.0 }
    expect is_inside(dot, picture) and not labels.any(label => label.overlaps(dot))
  }
}

test "the opening view has the whole river, and no label covers another, even on a phone" {
  set_time_limit(48m)
  tab = open_unseen()
  for gate in Gate.all { tab.click("{gate.label}: Shut") }

  // The labels are largest while the Snow gate is too low, and then the Heather gate.
  for time in [0s, 36s, 76s] {
    hurry(tab, time)
    expect tab.count(css(".gate.too_low")) == if time == 0s { 0 } else { 1 }
    for (width, height) in [(390, 800), (844, 390), (1280, 800)] {
      tab.resize(width, height)
      wait(1s)
      expect_whole_river(tab)
    }
  }
}
