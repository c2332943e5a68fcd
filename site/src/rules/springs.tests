// Cedar, Snow, Iron, Moss, Heather and Slate, in that order.
fn percents_at(tick: Int) -> List<Int> { Dye.all.map(dye => Int(percent_at(dye, tick))) }

test "each spring has its own flow at the height of each season, in every year" {
  start = each(-1, 0, 1, 1_000_000) * 150 * 60
  expect percents_at(start) == [100, 100, 100, 100, 100, 100]
  expect percents_at(start + 2250) == [80, 30, 80, 80, 260, 80]
  expect percents_at(start + 4500) == [100, 260, 100, 100, 100, 100]
  expect percents_at(start + 6750) == [60, 100, 60, 60, 30, 60]
}

test "between the heights the flow changes evenly, and is rounded down whether it rises or falls" {
  expect percents_at(each(15, 165) * 60) == [92, 72, 92, 92, 164, 92]
  expect percents_at(1) == [99, 99, 99, 99, 100, 99]
  expect percents_at(-1) == [99, 100, 99, 99, 99, 99]
}

test "no spring's flow ever jumps" {
  dye = each(Dye.all)
  for tick in -1..ticks_per_year {
    expect (Int(percent_at(dye, tick + 1)) - percent_at(dye, tick)).abs() <= 1
  }
}
