import shading { vec2 }
import test_tabs { open_tab }
import ./looking { hue_at, open_world }
import ./scene/course

with test_tabs

test "a browser with no GPU is told why there's no picture" {
  expect open_tab("/").is_visible("This page needs WebGPU.")
}

test "the land has meadows and woods, and a shut channel is bare gravel" {
  set_time_limit(3m)
  tab = open_world()
  expect hue_at(tab, vec2(35, 30)) == :amber
  expect hue_at(tab, vec2(63, 20)) == :green
  expect hue_at(tab, course.station(:long_channel, 20).at) == :gray
}
