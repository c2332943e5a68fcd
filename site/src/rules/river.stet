// The water in every reach, and how it moves. The gates and logs with which the viewer changes it
// are in this module's two parts.
import ./calendar { height_of_autumn }
import ./log_laws {
  changes_only, has_fresh_log, is_accounted_for, is_flooded, is_just_dropped, is_left_alone,
  keeps_its_row, may_carry,
}
import ./map { Gate, Place, Reach }
import ./springs
import ./water { Band, Dye, Water }
import ./water_laws { drops_along, is_balanced }

part gates, logs

// At its usual flow, this many drops rise from a spring whenever the water moves on by a row.
pub const spring_volume = 10_000

// A row is in flood above this percentage of its usual volume.
const high_water = 160

// Left alone, the two halves of a stream blend by this much in each row.
const gentle_stir = 5

// Fish cast for a scent in this many rows below a fork.
pub const pool_rows = 8

// Water takes fewer rows than this to reach the sea by any route.
const longest_route = 240

pub type River {
  bands: List<List<Band>>,
  open_gates: Set<Gate> = Set(),
  pub readonly logs: [Log; max_logs] = [Log {}; max_logs],
}
  // Every row of the map has its water.
  claim @bands.size == Reach.all.size
    and every reach: Reach { @bands[Int(reach)].size == reach.rows }
  // No log lodges at the mouth, or anywhere in a pool but at its top, or in a row with another.
  claim every log in @logs {
    if log.whereabouts is :lodged(place) { place == lodging_place(place) }
  }
  claim every later in 0..max_logs {
    every earlier in 0..later {
      @logs[later].whereabouts is not :lodged(_)
        or @logs[earlier].whereabouts != @logs[later].whereabouts
    }
  }
  // Every drifting log is astray, and an astray log remembers a row where it could lodge.
  claim every log in @logs {
    match log.astray_from {
      some(place) => place == lodging_place(place)
      none => log.whereabouts is not :adrift(_)
    }
  }

// A river that has run with its gates shut for long enough to fill.
pub fn River.new() -> River {
  var river = River { bands: Reach.all.map(reach => List.filled(reach.rows, Band {})) }
  river.settle()
  river
}

// Runs the river at steady autumn flows, until all of its water is new.
pub fn River.settle(edit self) {
  for _ in 0..longest_route { @flow(height_of_autumn) }
}

pub fn River.at(self, place: Place) -> read Band { @bands[Int(place.reach)][place.row] }

pub fn River.is_running(self, reach: Reach) -> Bool { not @at(reach.foot()).is_dry() }

pub fn River.is_in_flood(self, place: Place) -> Bool {
  claim result == is_flooded(self, place)

  @at(place).volume() * 100 > usual_volumes[Int(place.reach)] * high_water
}

// The left and right arms of the fork at the head of a reach, if both have water to offer.
pub fn River.running_arms(self, reach: Reach) -> (Reach, Reach)? {
  :fork(left, right) = reach.head() else return none
  if @is_running(left) and @is_running(right) { (left, right) } else { none }
}

// A side channel is dug to hold the whole of the stream that feeds it.
pub const usual_volumes: List<Int> = Reach.all.map(reach => {
  volume_with_gates_shut(if reach.head() is :through(gate) { gate.above } else { reach })
})

fn volume_with_gates_shut(reach: Reach) -> Int {
  match reach.head() {
    :spring(_) => spring_volume
    :fork(left, right) => volume_with_gates_shut(left) + volume_with_gates_shut(right)
    :past(gate) => volume_with_gates_shut(gate.above)
    :through(_) => 0
  }
}

// ## Flowing

// Moves all the water down by a row, with any logs that it carries. The springs give what they do
// at the tick `now`, and what was at the mouth is lost to the sea.
pub fn River.flow(edit self, now: Int) {
  claim identical(@open_gates, old @open_gates)
  claim is_balanced(old self, self, now)
  claim every number in 0..max_logs { may_carry((old @logs)[number], number, self) }
  claim every number in 0..max_logs { is_accounted_for((old @logs)[number], @logs[number], self) }
  claim every number in 0..max_logs { keeps_its_row(old self, self, number) }

  @move_water(now)
  @move_logs()
  @churn()
}

fn River.move_water(edit self, now: Int) {
  claim identical(self, River { ..old self, bands: @bands })
  claim is_balanced(old self, self, now)

  arriving = Reach.all.map(reach => @arriving_in(reach, now))
  for next in 0..Reach.all.size {
    invariant identical(self, River { ..old self, bands: @bands })
    invariant every later in next..@bands.size { identical(@bands[later], (old @bands)[later]) }
    invariant every dye: Dye {
      @drops_of(dye) == old @drops_of(dye) + water_laws.gain_of_first(next, old self, dye, now)
    }

    shift(edit @bands[next], arriving[next])
  }

  prove every dye: Dye {
    water_laws.gain_of_first(Reach.all.size, old self, dye, now)
      == water_laws.given(dye, now) - water_laws.leaving(old self, :estuary, dye)
  } by {
    water_laws.gains_add_up(old self, dye, now)
  }
}

pub spec fn River.drops_of(self, dye: Dye) -> Int { @bands.sum(rows => drops_along(rows, dye)) }

// A lodged log leaves both banks smelling alike.
fn River.churn(edit self) {
  claim identical(self, River { ..old self, bands: @bands })
  claim every place: Place { @at(place).volume() == old @at(place).volume() }
  claim every dye: Dye { @drops_of(dye) == old @drops_of(dye) }

  for log in @logs {
    if log.whereabouts is :lodged(place) {
      @bands[Int(place.reach)][place.row] = @at(place).stirred(100)
    }
  }
}

fn River.arriving_in(self, reach: Reach, now: Int) -> Band {
  claim every dye: Dye {
    result.drops_of(dye) == water_laws.entering(self, reach, dye, now)
  }

  match reach.head() {
    :spring(dye) => {
      half = Water.pure(dye, spring_volume * springs.percent_at(dye, now) / 100 / 2)
      Band { left: half, right: half }
    }
    :fork(left, right) => water.meet(@at(left.foot()), @at(right.foot()))
    :through(gate) => @divided_at(gate).0
    :past(gate) => @divided_at(gate).1
  }
}

fn shift(edit rows: List<Band>, arriving: Band) {
  require rows.size > 0
  claim rows.size == old rows.size
  claim every dye: Dye {
    drops_along(rows, dye)
      == old drops_along(rows, dye) + arriving.drops_of(dye) - old rows[rows.size - 1].drops_of(dye)
  }

  _ = rows.pop()
  for edit band in rows { band = band.stirred(gentle_stir) }
  rows.insert(0, arriving)
}
