// "Things to try", which needs no GPU.
import random
import test_tabs { BrowserTab, css, open_tab }
import ./looking { is_inside }

// looking.tests says why each test sets a time limit.
with test_tabs

fn can_see(tab: BrowserTab, words: Str) -> Bool {
  is_inside(tab.bounding_box(css("dialog *", text: words)), tab.bounding_box(css("dialog")))
}

fn is_at_title(tab: BrowserTab) -> Bool {
  can_see(tab, "Things to try") and can_see(tab, "Calm the rapids")
}

test "the guide opens and closes" {
  set_time_limit(48m)
  tab = open_tab("/")
  expect tab.is_visible("The Smell of Home")
  tab.click("Things to try")
  expect tab.is_visible("Muddle a fork")
  expect tab.is_visible("Beat the floods") and tab.is_visible("Watch for low water")
  expect tab.has_text(css(".guide"), "the Put back button")
  tab.click("Back to the river")
  expect not tab.is_visible("Muddle a fork")
}

test "the guide opens at its title, and again after it's been read to the end" {
  set_time_limit(48m)
  tab = open_tab("/")
  for (width, height) in [(390, 664), (844, 390), (1366, 657)] {
    tab.resize(width, height)
    for _ in 0..2 {
      tab.click("Things to try")
      expect is_at_title(tab) and not can_see(tab, "Back to the river")
      tab.scroll_by(css("dialog"), 0.0, 2000.0)
      expect can_see(tab, "Look closer") and can_see(tab, "Back to the river")
      tab.click("Back to the river")
    }
  }
}

test "in any window, keys alone open the guide at its title, read it to the end and close it" {
  set_time_limit(48m)
  tab = open_tab("/")
  var rng = random.new(1)
  for _ in 0..20 {
    (width, height) = looking.any_window(edit rng)
    tab.resize(width, height)
    looking.work_by_keys(tab, "Things to try")
    expect is_at_title(tab) and not tab.overflows_horizontally(css("dialog"))
    expect is_inside(tab.bounding_box(css("dialog")), tab.bounding_box(css("main")))
    tab.press("end")
    expect can_see(tab, "Look closer") and can_see(tab, "Back to the river")
    looking.tab_to(tab, "Back to the river")
    tab.press("enter")
    expect tab.count(css("dialog")) == 0 and tab.is_focused("Things to try")
  }
}

test "the introduction is in the heading, or in a small window in the guide" {
  set_time_limit(48m)
  tab = open_tab("/")
  tab.click("Things to try")
  for (width, height, is_small) in [
    (375, 553, true), (844, 390, true), (390, 800, false), (1366, 657, false),
  ] {
    tab.resize(width, height)
    expect tab.is_visible(css("dialog .introduction")) == is_small
    expect tab.is_visible(css(".heading .introduction")) != is_small
  }
}
