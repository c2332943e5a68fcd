// Places, and ways to run the river, that several files of tests share.
import ./map { Place }
import ./river { River }

// Winter's flood takes logs from these rows below the Long gate. It leaves one in each of the next
// two pools, and carries the third to the sea.
pub const three_rows: List<Place> = [8, 14, 20].map(row => Place { reach: :south_middle, row })

// Spring's flood takes a log from here.
pub const above_north_rapids = Place { reach: :north_upper, row: 18 }

// The ticks at which the water moves, after one second of the year and up to another. There are
// six rows to a second, and ten ticks to a row.
pub fn flow_ticks(from: Int, to: Int) -> List<Int> {
  List.filled_by((to - from) * 6, row => from * 60 + (row + 1) * 10)
}

pub fn nearest_second(tick: Int) -> Int { (tick + 30) / 60 }

// Runs the river from one second of the year to another.
pub fn flow_between(edit waters: River, from: Int, to: Int) {
  for now in flow_ticks(from, to) { waters.flow(now) }
}
