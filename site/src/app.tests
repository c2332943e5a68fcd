import test_tabs { open_tab }

// looking.tests says why each test sets a time limit.
with test_tabs

test "a browser with no GPU is told why there's no picture" {
  set_time_limit(48m)
  expect open_tab("/").is_visible("This page needs WebGPU.")
}
