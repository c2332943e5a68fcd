// Places, and ways to run the river, that several files of tests share.
import ./map { Gate, Place, Reach }
import ./river { LogNumber, River }

// Winter's flood takes logs from these rows below the Long gate. It leaves one in each of the next
// two pools, and carries the third to the sea.
pub const three_rows: List<Place> = [8, 14, 20].map(row => Place { reach: :south_middle, row })

// Spring's flood takes a log from here.
pub const above_north_rapids = Place { reach: :north_upper, row: 18 }

// Logs in these rows wear fish out low in the river.
pub const estuary_jam: List<Place> = [9, 13, 17, 21, 25].map(row => Place { reach: :estuary, row })

// A few rows that flood, and the pools below them, so that logs often want the same one.
pub const busy_rows: List<Place> = three_rows + [
  Reach.heather_lower.foot(), Reach.south_upper.top(), Reach.south_lower.top(), Reach.estuary.top(),
  above_north_rapids, Reach.north_upper.top(), Reach.north_middle.top(),
]

// The ticks at which the water moves, after one second of the year and up to another. There are
// six rows to a second, and ten ticks to a row.
pub fn flow_ticks(from: Int, to: Int) -> List<Int> {
  List.filled_by((to - from) * 6, row => from * 60 + (row + 1) * 10)
}

pub fn nearest_second(tick: Int) -> Int { (tick + 30) / 60 }

// Runs the river from one second of the year to another.
pub fn flow_between(edit waters: River, from: Int, to: Int) {
  for now in flow_ticks(from, to) { waters.flow(now) }
}

pub type BusyRow = Int where 0 <= it < 10

pub type LogMove = touch(Place) | touch_busy_row(BusyRow) | put_back

// What the viewer does at one moment, for tests to generate. Each test waits in its own way.
pub data Meddling { gate: Gate?, logs: LogMove? }

// Returns the logs that were put back.
pub fn meddle(edit waters: River, meddling: Meddling) -> ignorable List<LogNumber> {
  if meddling.gate is some(gate) { waters.work_gate(gate) }
  touched = match meddling.logs {
    none => return []
    some(:put_back) => return waters.put_back()
    some(:touch(place)) => place
    some(:touch_busy_row(row)) => busy_rows[row]
  }

  waters.touch(touched) catch river.NoLogsLeft(_) {}
  []
}
