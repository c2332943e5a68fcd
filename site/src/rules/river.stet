// The water in every reach, and the gates and logs with which the viewer changes it.
import ./calendar { Season, height_of_autumn }
import ./log_laws {
  changes_only, has_fresh_log, is_accounted_for, is_flooded, is_just_dropped, is_left_alone,
  keeps_its_row, may_carry,
}
import ./map { Gate, Place, Reach }
import ./springs
import ./water { Band, Dye, Water }
import ./water_laws { drops_along, is_balanced }

// At its usual flow, this many drops rise from a spring whenever the water moves on by a row.
pub const spring_volume = 10_000

// An open gate takes this much of its stream.
const diverted_share = 55

// It takes nothing from a stream that's below this percentage of its usual volume.
const low_water = 50

// A row is in flood above this percentage of its usual volume.
const high_water = 160

// Left alone, the two halves of a stream blend by this much in each row.
const gentle_stir = 5

// A log shelters this many rows below it from the current.
pub const lee_rows = 7

// Fish cast for a scent in this many rows below a fork.
pub const pool_rows = 8

pub const max_logs = 12

// A touch finds a log from this many rows away, in the same reach.
const touch_rows = 2

// Water takes fewer rows than this to reach the sea by any route.
const longest_route = 240

pub data NoLogsLeft {}

pub type Whereabouts = in_hand | lodged(Place) | adrift(Place)

// A log is astray from when a flood tears it loose. `astray_from` then has the row where the viewer
// last dropped it.
pub data Log { whereabouts: Whereabouts = :in_hand, astray_from: Place? = none }

pub fn Log.is_in_hand(self) -> Bool { @whereabouts == :in_hand }

pub fn Log.place(self) -> Place? {
  if @whereabouts is :lodged(place) | :adrift(place) { place } else { none }
}

fn Log.lodged_place(self) -> Place? {
  if @whereabouts is :lodged(place) { place } else { none }
}

// Each of the twelve logs keeps its number, wherever it is.
pub type LogNumber = Int where 0 <= it < max_logs

pub type River {
  bands: List<List<Band>>,
  open_gates: Set<Gate> = Set(),
  pub readonly logs: [Log; max_logs] = [Log {}; max_logs],
}
  // Every row of the map has its water.
  claim @bands.size == Reach.all.size
    and every reach: Reach { @bands[Int(reach)].size == reach.rows }
  // No log lodges at the mouth, or anywhere in a pool but at its top, or in a row with another.
  claim every log in @logs {
    if log.whereabouts is :lodged(place) { place == lodging_place(place) }
  }
  claim every later in 0..max_logs {
    every earlier in 0..later {
      @logs[later].whereabouts is not :lodged(_)
        or @logs[earlier].whereabouts != @logs[later].whereabouts
    }
  }
  // Every drifting log is astray, and an astray log remembers a row where it could lodge.
  claim every log in @logs {
    match log.astray_from {
      some(place) => place == lodging_place(place)
      none => log.whereabouts is not :adrift(_)
    }
  }

// A river that has run with its gates shut for long enough to fill.
pub fn River.new() -> River {
  var river = River { bands: Reach.all.map(reach => List.filled(reach.rows, Band {})) }
  river.settle()
  river
}

// Runs the river at steady autumn flows, until all of its water is new.
pub fn River.settle(edit self) {
  for _ in 0..longest_route { @flow(height_of_autumn) }
}

pub fn River.at(self, place: Place) -> read Band { @bands[Int(place.reach)][place.row] }

pub fn River.is_running(self, reach: Reach) -> Bool { not @at(reach.foot()).is_dry() }

pub fn River.is_in_flood(self, place: Place) -> Bool {
  claim result == is_flooded(self, place)

  @at(place).volume() * 100 > usual_volumes[Int(place.reach)] * high_water
}

// The left and right arms of the fork at the head of a reach, if both have water to offer.
pub fn River.running_arms(self, reach: Reach) -> (Reach, Reach)? {
  :fork(left, right) = reach.head() else return none
  if @is_running(left) and @is_running(right) { (left, right) } else { none }
}

// ## Flowing

// Moves all the water down by a row, with any logs that it carries. The springs give what they do
// at the tick `now`, and what was at the mouth is lost to the sea.
pub fn River.flow(edit self, now: Int) {
  claim identical(@open_gates, old @open_gates)
  claim is_balanced(old self, self, now)
  claim every number in 0..max_logs { may_carry((old @logs)[number], number, self) }
  claim every number in 0..max_logs { is_accounted_for((old @logs)[number], @logs[number], self) }
  claim every number in 0..max_logs { keeps_its_row(old self, self, number) }

  @move_water(now)
  @move_logs()
  @churn()
}

fn River.move_water(edit self, now: Int) {
  claim identical(self, River { ..old self, bands: @bands })
  claim is_balanced(old self, self, now)

  arriving = Reach.all.map(reach => @arriving_in(reach, now))
  for next in 0..Reach.all.size {
    invariant identical(self, River { ..old self, bands: @bands })
    invariant every later in next..@bands.size { identical(@bands[later], (old @bands)[later]) }
    invariant every dye: Dye {
      @drops_of(dye) == old @drops_of(dye) + water_laws.gain_of_first(next, old self, dye, now)
    }

    shift(edit @bands[next], arriving[next])
  }

  prove every dye: Dye {
    water_laws.gain_of_first(Reach.all.size, old self, dye, now)
      == water_laws.given(dye, now) - water_laws.leaving(old self, :estuary, dye)
  } by {
    water_laws.gains_add_up(old self, dye, now)
  }
}

pub spec fn River.drops_of(self, dye: Dye) -> Int { @bands.sum(rows => drops_along(rows, dye)) }

// Logs take turns, so of two that enter a pool together, only the first lodges.
fn River.move_logs(edit self) {
  claim identical(self, River { ..old self, logs: @logs })
  claim every number in 0..max_logs { may_carry((old @logs)[number], number, self) }
  claim every number in 0..max_logs { keeps_its_row(old self, self, number) }

  for next in 0..max_logs {
    invariant every number in 0..next { may_carry((old @logs)[number], number, self) }

    @logs[next] = @carried(@logs[next])
  }
}

// A lodged log leaves both banks smelling alike.
fn River.churn(edit self) {
  claim identical(self, River { ..old self, bands: @bands })
  claim every place: Place { @at(place).volume() == old @at(place).volume() }
  claim every dye: Dye { @drops_of(dye) == old @drops_of(dye) }

  for log in @logs {
    if log.whereabouts is :lodged(place) {
      @bands[Int(place.reach)][place.row] = @at(place).stirred(100)
    }
  }
}

fn River.carried(self, log: Log) -> Log {
  match log.whereabouts {
    :lodged(place) if @is_in_flood(place) => Log {
      whereabouts: :adrift(place),
      astray_from: log.astray_from else place,
    }
    :adrift(place) => Log { ..log, whereabouts: @drifted_from(place) }
    :lodged(_) | :in_hand => log
  }
}

// A drifting log keeps to the main stream, and lodges at the top of the first pool that has room.
fn River.drifted_from(self, place: Place) -> Whereabouts {
  below = place.downstream() else return :in_hand
  is_top_of_pool = below.row == 0 and below.reach.head() is :fork(_, _)
  has_room = is_top_of_pool and not @has_log_at(below) and not @is_in_flood(below)
  if has_room { :lodged(below) } else { :adrift(below) }
}

fn River.arriving_in(self, reach: Reach, now: Int) -> Band {
  claim every dye: Dye {
    result.drops_of(dye) == water_laws.entering(self, reach, dye, now)
  }

  match reach.head() {
    :spring(dye) => {
      half = Water.pure(dye, spring_volume * springs.percent_at(dye, now) / 100 / 2)
      Band { left: half, right: half }
    }
    :fork(left, right) => water.meet(@at(left.foot()), @at(right.foot()))
    :through(gate) => @divided_at(gate).0
    :past(gate) => @divided_at(gate).1
  }
}

fn River.divided_at(self, gate: Gate) -> (Band, Band) {
  claim every dye: Dye {
    result.0.drops_of(dye) == water_laws.diverted(self, gate, dye)
  }

  @at(gate.above.foot()).divide(if @state_of(gate) == :open { diverted_share } else { 0 })
}

fn shift(edit rows: List<Band>, arriving: Band) {
  require rows.size > 0
  claim rows.size == old rows.size
  claim every dye: Dye {
    drops_along(rows, dye)
      == old drops_along(rows, dye) + arriving.drops_of(dye) - old rows[rows.size - 1].drops_of(dye)
  }

  _ = rows.pop()
  for edit band in rows { band = band.stirred(gentle_stir) }
  rows.insert(0, arriving)
}

// ## Gates and logs

pub fn River.is_open(self, gate: Gate) -> Bool { @open_gates.has(gate) }

// A gate that's `too_low` is open, but its stream can't feed the channel.
pub type GateState = shut | open | too_low

pub fn River.state_of(self, gate: Gate) -> GateState {
  if not @is_open(gate) { return :shut }
  volume = @at(gate.above.foot()).volume()
  if volume * 100 >= usual_volumes[Int(gate.above)] * low_water { :open } else { :too_low }
}

pub fn River.work_gate(edit self, gate: Gate) {
  claim every other: Gate { (@is_open(other) != old @is_open(other)) == (other == gate) }
  claim identical(self, River { ..old self, open_gates: @open_gates })

  if @is_open(gate) { @open_gates.swap_remove(gate) } else { @open_gates.add(gate) }
}

// A log that's dropped in the pool below a fork lodges at its head, above all the casting fish.
// The fish set out from the mouth, so one that's dropped there lodges a row ahead of them.
pub fn lodging_place(place: Place) -> Place {
  if place == map.mouth { return Place { reach: place.reach, row: place.row - 1 } }
  is_in_pool = place.reach.head() is :fork(_, _) and place.row < pool_rows
  if is_in_pool { place.reach.top() } else { place }
}

pub fn River.has_log_at(self, place: Place) -> Bool {
  claim result == any log in @logs { log.whereabouts == :lodged(place) }

  @logs.any(log => log.whereabouts is :lodged(at) and at == place)
}

pub fn River.logs_in_hand(self) -> Int {
  claim result
      + @logs.count(log => log.whereabouts is :lodged(_))
      + @logs.count(log => log.whereabouts is :adrift(_))
    == 12

  @logs.count(log => log.is_in_hand())
}

pub fn River.logs_astray(self) -> Int { @logs.count(log => log.astray_from is not none) }

// Lifts out the log that a touch finds, or else drops one.
pub fn River.touch(edit self, touched: Place) {
  claim if fails {
    (every log in old @logs { log.whereabouts != :in_hand }) and identical(self, old self)
  }

  claim identical(self, River { ..old self, logs: @logs })

  // Just one log is lifted or dropped, and the rest stay put. One that's dropped in a flood drifts.
  spec spot = lodging_place(touched)
  spec dropped = if is_flooded(old self, spot) {
    Whereabouts.adrift(spot)
  } else {
    Whereabouts.lodged(spot)
  }

  claim match old @log_touched_at(touched) {
    some(found) => succeeds and changes_only(old @logs, @logs, found, :in_hand)
    none => fails or any spare in 0..max_logs {
      (old @logs)[spare].whereabouts == :in_hand and changes_only(old @logs, @logs, spare, dropped)
    }
  }

  // Only that log forgets its row. An astray one is dropped only if all those in hand are astray.
  claim every number in 0..max_logs {
    is_left_alone(old self, self, number)
      or if @logs[number].whereabouts == :in_hand {
        (old @logs)[number].whereabouts != :in_hand and @logs[number].astray_from is none
      } else {
        is_just_dropped(self, number, spot)
          and ((old @logs)[number].astray_from is none or not has_fresh_log(old self))
      }
  }

  claim if old @log_touched_at(touched) is some(found) { @logs[found].astray_from is none }

  if @log_touched_at(touched) is some(found) {
    @lift_log(found)
    return
  }

  spare = @spare_log() else fail NoLogsLeft {}
  @drop_log(spare, lodging_place(touched))
}

// An astray log would forget its row, so it's only used if there's no other in hand.
fn River.spare_log(self) -> LogNumber? {
  for number, log in @logs {
    if log.is_in_hand() and log.astray_from is none { return number }
  }

  try @logs.find_where(log => log.is_in_hand())
}

fn River.drop_log(edit self, number: LogNumber, place: Place) {
  proved require place == lodging_place(place) and not @has_log_at(place)

  @logs[number] = if @is_in_flood(place) {
    Log { whereabouts: :adrift(place), astray_from: place }
  } else {
    Log { whereabouts: :lodged(place) }
  }
}

pub fn River.lift_log(edit self, number: LogNumber) {
  claim identical(self, River { ..old self, logs: @logs })
  claim changes_only(old @logs, @logs, number, :in_hand)
  claim @logs[number].astray_from is none
  claim every other in 0..max_logs { other == number or is_left_alone(old self, self, other) }

  @logs[number] = Log { whereabouts: :in_hand }
}

// The log that a touch would lift.
pub fn River.log_touched_at(self, place: Place) -> LogNumber? {
  @log_beside(place) else @log_in_the_way(place)
}

// A touch lifts a log that's close by, whether it's lodged or adrift.
fn River.log_beside(self, place: Place) -> LogNumber? { @nearest_log(place, log => log.place()) }

// It also lifts one that's lodged where a new log would land, such as at the top of a touched pool.
fn River.log_in_the_way(self, place: Place) -> LogNumber? {
  @nearest_log(lodging_place(place), log => log.lodged_place())
}

fn River.nearest_log(self, place: Place, place_of: fn(Log) -> Place?) -> LogNumber? {
  var nearest: LogNumber? = none, least = touch_rows + 1
  for number, log in @logs {
    at = place_of(log) else continue
    rows = (at.row - place.row).abs()
    if at.reach == place.reach and rows < least { (nearest, least) = (number, rows) }
  }

  nearest
}

// Drops each astray log in the row that it remembers, and returns those that went back. One whose
// row stays taken by another log is left as it is.
pub fn River.put_back(edit self) -> List<LogNumber> {
  claim identical(self, River { ..old self, logs: @logs })
  claim every number in 0..max_logs {
    match (old @logs)[number].astray_from {
      some(place) if result.has(number) => is_just_dropped(self, number, place)
      some(place) => is_left_alone(old self, self, number) and @has_log_at(place)
      none => is_left_alone(old self, self, number) and not result.has(number)
    }
  }

  claim every later in 0..result.size {
    every earlier in 0..later { result[earlier] != result[later] }
  }

  // What must never happen: a press sends a log out of the river, or makes one stray.
  claim every number in 0..max_logs {
    (before, after) = ((old @logs)[number], @logs[number])
    (after.whereabouts != :in_hand or before.whereabouts == :in_hand)
      and (after.astray_from is none or after.astray_from == before.astray_from)
  }

  var returned = List<LogNumber>()

  // A log that leaves a pool may free the row of one that had to wait.
  while @next_to_put_back(returned) is some((next, row)) {
    invariant every number in 0..max_logs {
      if returned.has(number) {
        (old @logs)[number].astray_from is some(place) and is_just_dropped(self, number, place)
      } else {
        is_left_alone(old self, self, number)
      }
    }

    @drop_log(next, row)
    returned.push(next)
  }

  returned
}

// A log in the river goes before one in hand, so that if both want one row, a pool is cleared.
fn River.next_to_put_back(self, returned: [LogNumber]) -> (LogNumber, Place)? {
  claim match result {
    some((number, place)) =>
      @logs[number].astray_from == place and not returned.has(number) and not @has_log_at(place)
    none => every number in 0..max_logs {
      if @logs[number].astray_from is some(place) { returned.has(number) or @has_log_at(place) }
    }
  }

  var in_hand: (LogNumber, Place)? = none
  for number, log in @logs {
    place = log.astray_from else continue
    if returned.has(number) or @has_log_at(place) { continue }
    if not log.is_in_hand() { return (number, place) }
    in_hand = (number, place)
  }

  in_hand
}

// ## The effort of the climb

// What a fish meets in a row, and the fat that it costs at the stream's usual volume.
pub table Going | usual_cost: Int {
  slack         | 3
  steady        | 10
  rapids        | 60
  leap          | 150
}

pub fn River.going_at(self, place: Place) -> Going {
  if @has_log_at(place) { return :leap }
  if @logs.any(log => log.shelters(place)) { return :slack }
  if place.is_rapids() { :rapids } else { :steady }
}

fn Log.shelters(self, place: Place) -> Bool {
  @whereabouts is :lodged(at) and at.reach == place.reach and 0 < place.row - at.row <= lee_rows
}

// The fat that it takes to swim into a row. A swollen stream costs more, and a drained one less.
pub fn River.effort_at(self, place: Place) -> Size {
  claim result >= 1

  // However low the stream runs, a log costs at least half of a usual leap.
  claim if @has_log_at(place) { result >= 75 }

  usual = usual_volumes[Int(place.reach)]
  max(@going_at(place).usual_cost * (usual + @at(place).volume()) / (2 * usual), 1)
}

// A side channel is dug to hold the whole of the stream that feeds it.
pub const usual_volumes: List<Int> = Reach.all.map(reach => {
  volume_with_gates_shut(if reach.head() is :through(gate) { gate.above } else { reach })
})

// The most that a reach can carry at the height of any season, with the gates set to swell it.
pub fn peak_volume(reach: Reach) -> Int {
  volumes = Season.all.map(season => Dye.all.sum(dye => {
    spring_volume * springs.percent_in(dye, season) * greatest_share(dye, reach) / 10_000
  }))

  volumes.max() else panic("there are seasons")
}

// The percentage of a spring's water that can be sent down a reach.
fn greatest_share(dye: Dye, reach: Reach) -> Int {
  match reach.head() {
    :spring(source) => if source == dye { 100 } else { 0 }
    :fork(left, right) => min(greatest_share(dye, left) + greatest_share(dye, right), 100)
    :past(gate) => greatest_share(dye, gate.above)
    :through(gate) => greatest_share(dye, gate.above) * diverted_share / 100
  }
}

fn volume_with_gates_shut(reach: Reach) -> Int {
  match reach.head() {
    :spring(_) => spring_volume
    :fork(left, right) => volume_with_gates_shut(left) + volume_with_gates_shut(right)
    :past(gate) => volume_with_gates_shut(gate.above)
    :through(_) => 0
  }
}
