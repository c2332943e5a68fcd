// Helpers for tests that open the page and look at its picture.
//
// Every test of the page begins with `set_time_limit(48m)`. The picture is drawn in software, and
// the tests share a few cores, so the longest can take 15 minutes and even a short one may be held
// up for over a minute. The limit is only there to stop a test that hangs, so it leaves room for a
// machine that's three times as slow. It can't be named or set by a helper, since Stet wants it as
// a literal in each test's own block.
import random { Rng }
import shading { Vec2 }
import test_tabs { BoundingBox, BrowserTab, TestColor, css, open_blank_tab, wait }
import ./rules/map { Place, Reach }
import ./rules/water { Dye }
import ./scene/course

pub const canvas = css("canvas")

// The world's clock shows this once a tab has been opened.
pub const opening_time = 200ms

// The GPU is drawn in software, so it only draws when a test is about to look.
pub fn open_world() -> BrowserTab {
  tab = visit_with_gpu()
  wait(100ms)
  look(tab)
  tab
}

// This is quicker, for a test that never looks at the picture.
pub fn open_unseen() -> BrowserTab {
  tab = visit_with_gpu()
  tab.set_gpu_drawing(false)
  wait(200ms)
  tab
}

fn visit_with_gpu() -> BrowserTab {
  tab = open_blank_tab()
  tab.add_gpu()
  tab.resize(1056, 748)
  tab.set_frame_rate(10)
  tab.visit("/")
  tab
}

// A window that's at least 320x550, or at least 844x390. Small ones are the likeliest.
pub fn any_window(edit rng: Rng) -> (Int, Int) {
  (width, height) = if rng.below(3) == 0 { (844, 390) } else { (320, 550) }
  (width + rng.below(1 + rng.below(1600)), height + rng.below(1 + rng.below(800)))
}

// Lets this much of the world's time go by, and pauses. A frame at fast forward is 0.4 s of it, so
// any tenths that are left over are played at the usual pace.
pub fn hurry(tab: BrowserTab, time: Duration) {
  left_over = Duration.from_ms(time.ms() % 400)
  tab.click("Fast forward")
  wait((time - left_over) / 4)
  if left_over > 0s {
    tab.click("Play")
    wait(left_over)
  }

  tab.click("Pause")
}

pub fn look(tab: BrowserTab) {
  tab.set_gpu_drawing(true)
  wait(100ms)
  tab.set_gpu_drawing(false)
}

pub fn skip(tab: BrowserTab, time: Duration) {
  wait(time)
  look(tab)
}

// Where a point of the map is on the canvas, while all 176 by 100 units of it are in view.
pub fn pixel_of(tab: BrowserTab, point: Vec2) -> (F64, F64) {
  pixel_in(tab.bounding_box(canvas), point)
}

pub fn pixel_in(box: BoundingBox, point: Vec2) -> (F64, F64) {
  scale = min(box.width / 176.0, box.height / 100.0)
  (box.width / 2.0 + F64(point.x - 88) * scale, box.height / 2.0 + F64(point.y - 50) * scale)
}

pub fn is_inside(inner: BoundingBox, outer: BoundingBox) -> Bool {
  outer.x <= inner.x
    and outer.y <= inner.y
    and inner.x + inner.width <= outer.x + outer.width
    and inner.y + inner.height <= outer.y + outer.height
}

pub fn color_at(tab: BrowserTab, point: Vec2) -> TestColor {
  (x, y) = pixel_of(tab, point)
  tab.color_at(canvas, x, y)
}

pub fn touch(tab: BrowserTab, point: Vec2) {
  (x, y) = pixel_of(tab, point)
  tab.point_at(canvas, x, y)
  tab.pointer_down()
  tab.pointer_up()
}

pub fn touch_row(tab: BrowserTab, place: Place) { touch(tab, course.middle_of(place).at) }

pub fn tab_to(tab: BrowserTab, target: Str) {
  for _ in 0..30 {
    if tab.is_focused(target) { return }
    tab.press("tab")
  }

  panic("Tab never reaches it")
}

pub fn work_by_keys(tab: BrowserTab, target: Str) {
  tab_to(tab, target)
  tab.press("enter")
}

pub type Hue = gray | red | amber | green | cyan | blue | pink

pub fn hue_of(color: TestColor) -> Hue {
  (r, g, b) = (F64(color.r), F64(color.g), F64(color.b))
  brightest = max(r, max(g, b))
  if brightest - min(r, min(g, b)) <= brightest * 0.25 { return :gray }
  match (1.732 * (g - b)).atan2(2.0 * r - g - b).to_degrees().to_int_clamped() {
    -19..=17 => :red
    18..=65 => :amber
    66..=165 => :green
    -80..=-20 => :pink
    -155..=-81 => :blue
    else => :cyan
  }
}

pub fn hue_at(tab: BrowserTab, point: Vec2) -> Hue { hue_of(color_at(tab, point)) }

// The hues at several rows of a reach, this far toward its right bank.
pub fn hues_along(tab: BrowserTab, reach: Reach, from: Int, to: Int, offset: F32 = 0) -> List<Hue> {
  List.filled_by(to - from, k => hue_at(tab, course.station(reach, F32(from + k)).beside(offset)))
}

// Fish and thin patches of dye can cover any one point.
pub fn commonest(hues: [Hue]) -> Hue? { hues.max_by(hue => hues.count(other => other == hue)) }

pub table hue_for(dye: Dye) -> Hue {
  :cedar   => :amber
  :snow    => :cyan
  :iron    => :red
  :moss    => :green
  :heather => :pink
  :slate   => :blue
}

pub fn brightness(color: TestColor) -> Int { max(color.r, max(color.g, color.b)) }
