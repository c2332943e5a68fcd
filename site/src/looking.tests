// Helpers for tests that open the page and look at its picture.
import shading { Vec2 }
import test_tabs { BrowserTab, TestColor, css, open_blank_tab, wait }
import ./rules/map { Reach }
import ./scene/course

pub const canvas = css("canvas")

// The GPU is drawn in software, so it only draws when a test is about to look.
pub fn open_world() -> BrowserTab {
  tab = open_blank_tab()
  tab.add_gpu()
  tab.resize(1056, 700)
  tab.set_frame_rate(10)
  tab.visit("/")
  wait(100ms)
  look(tab)
  tab
}

pub fn look(tab: BrowserTab) {
  tab.set_gpu_drawing(true)
  wait(100ms)
  tab.set_gpu_drawing(false)
}

pub fn skip(tab: BrowserTab, time: Duration) {
  wait(time)
  look(tab)
}

// Where a point of the map is on the canvas, while all 176 by 100 units of it are in view.
pub fn pixel_of(tab: BrowserTab, point: Vec2) -> (F64, F64) {
  box = tab.bounding_box(canvas)
  scale = min(box.width / 176.0, box.height / 100.0)
  (box.width / 2.0 + F64(point.x - 88) * scale, box.height / 2.0 + F64(point.y - 50) * scale)
}

pub fn color_at(tab: BrowserTab, point: Vec2) -> TestColor {
  (x, y) = pixel_of(tab, point)
  tab.color_at(canvas, x, y)
}

pub type Hue = gray | red | amber | green | cyan | blue | pink

pub fn hue_of(color: TestColor) -> Hue {
  (r, g, b) = (F64(color.r), F64(color.g), F64(color.b))
  brightest = max(r, max(g, b))
  if brightest - min(r, min(g, b)) <= brightest * 0.25 { return :gray }
  match (1.732 * (g - b)).atan2(2.0 * r - g - b).to_degrees().to_int_clamped() {
    -19..=17 => :red
    18..=65 => :amber
    66..=165 => :green
    -80..=-20 => :pink
    -155..=-81 => :blue
    else => :cyan
  }
}

pub fn hue_at(tab: BrowserTab, point: Vec2) -> Hue { hue_of(color_at(tab, point)) }

// The hues at several rows of a reach, this far toward its right bank.
pub fn hues_along(tab: BrowserTab, reach: Reach, from: Int, to: Int, offset: F32 = 0) -> List<Hue> {
  List.filled_by(to - from, k => hue_at(tab, course.station(reach, F32(from + k)).beside(offset)))
}

// Fish and thin patches of dye can cover any one point.
pub fn commonest(hues: [Hue]) -> Hue? { hues.max_by(hue => hues.count(other => other == hue)) }
