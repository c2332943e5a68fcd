// The world's time is counted in ticks. A year begins at the height of autumn.
import random { Rng }

pub const ticks_per_second = 60
pub const ticks_per_year = 150 * ticks_per_second

pub table Season | label: Str {
  autumn         | "Autumn"
  winter         | "Winter"
  spring         | "Spring"
  summer         | "Summer"
}

pub fn Season.next(self) -> Season { Season.all[(Int(self) + 1) % 4] }

pub const height_of_autumn = 0

pub fn year_at(tick: Int) -> Int { tick / ticks_per_year + 1 }

pub fn percent_of_year(tick: Int) -> Int { tick.floor_mod(ticks_per_year) * 100 / ticks_per_year }

pub fn season_at(tick: Int) -> Season {
  Season.all[((tick + ticks_per_year / 8) * 4 / ticks_per_year).floor_mod(4)]
}

fn ticks_from_autumn(tick: Int) -> Int {
  since = tick.floor_mod(ticks_per_year)
  min(since, ticks_per_year - since)
}

// Salmon come back all year, but of two possible days a fish takes the one that's nearer to autumn.
pub fn ticks_at_sea(now: Int, edit rng: Rng) -> Int {
  (one, other) = (any_stay(edit rng), any_stay(edit rng))
  if ticks_from_autumn(now + one) < ticks_from_autumn(now + other) { one } else { other }
}

fn any_stay(edit rng: Rng) -> Int { 6 * ticks_per_second + rng.below(40 * ticks_per_second) }

expect [0, 20, 60, 100, 140].map(seconds => season_at(seconds * 60))
  == [:autumn, :winter, :spring, :summer, :autumn]

expect [0, 75, 149, 165].map(seconds => percent_of_year(seconds * 60)) == [0, 50, 99, 10]
expect (year_at(149 * 60), year_at(150 * 60)) == (1, 2)
