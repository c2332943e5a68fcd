// What the river asks of a climbing fish, a row at a time.
import ./map { Place }
import ./river { Log, River, usual_volumes }

// A log shelters this many rows below it from the current.
const lee_rows = 7

// What a fish meets in a row, and the fat that it costs at the stream's usual volume.
pub table Going | usual_cost: Int {
  slack         | 3
  steady        | 10
  rapids        | 60
  leap          | 150
}

pub fn going_at(waters: River, place: Place) -> Going {
  if waters.has_log_at(place) { return :leap }
  if waters.logs.any(log => shelters(log, place)) { return :slack }
  if place.is_rapids() { :rapids } else { :steady }
}

fn shelters(log: Log, place: Place) -> Bool {
  log.whereabouts is :lodged(at) and at.reach == place.reach and 0 < place.row - at.row <= lee_rows
}

// The fat that it takes to swim into a row. A swollen stream costs more, and a drained one less.
pub fn effort_at(waters: River, place: Place) -> Size {
  claim result >= 1

  // However low the stream runs, a log costs at least half of a usual leap.
  claim if waters.has_log_at(place) { result >= 75 }

  usual = usual_volumes[Int(place.reach)]
  max(going_at(waters, place).usual_cost * (usual + waters.at(place).volume()) / (2 * usual), 1)
}
