import test_tabs { css, wait }
import ./looking { hurry, open_unseen }

with test_tabs

test "each spring's name shows its present flow, which a pause holds still" {
  set_time_limit(48m)
  tab = open_unseen()

  // That makes 15 seconds, with the fifth of a second that it took to open.
  hurry(tab, 14800ms)
  wait(2s)
  expect tab.texts(css(".spring-name"))
    == ["Cedar 92%", "Snow 72%", "Iron 92%", "Moss 92%", "Heather 164%", "Slate 92%"]
}

test "a gate says whether it's shut, open, or open but too low to run" {
  set_time_limit(48m)
  tab = open_unseen()
  expect tab.texts(css(".gate")) == ["Shut", "Shut", "Shut", "Shut"]
  tab.click("Snow channel: Shut")
  tab.click("Iron channel: Shut")
  hurry(tab, 30s)
  expect tab.texts(css(".gate")) == ["Open", "Open", "Shut", "Shut"]
  hurry(tab, 2s)
  expect tab.texts(css(".gate")) == ["Open, too low", "Open", "Shut", "Shut"]
  expect tab.attribute("Snow channel: Open, too low", "title") == "Shut the Snow channel"
  hurry(tab, 14s)
  expect tab.texts(css(".gate")) == ["Open", "Open", "Shut", "Shut"]
}
