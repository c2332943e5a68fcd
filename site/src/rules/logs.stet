// The twelve logs: where each one is, and how floods and the viewer move them.
part of river

pub const max_logs = 12

// A touch finds a log from this many rows away, in the same reach.
const touch_rows = 2

pub type Whereabouts = in_hand | lodged(Place) | adrift(Place)

// A log is astray from when a flood tears it loose. `astray_from` then has the row where the viewer
// last dropped it.
pub data Log { whereabouts: Whereabouts = :in_hand, astray_from: Place? = none }

pub fn Log.is_in_hand(self) -> Bool { @whereabouts == :in_hand }

pub fn Log.place(self) -> Place? {
  if @whereabouts is :lodged(place) | :adrift(place) { place } else { none }
}

fn Log.lodged_place(self) -> Place? {
  if @whereabouts is :lodged(place) { place } else { none }
}

// Each of the twelve logs keeps its number, wherever it is.
pub type LogNumber = Int where 0 <= it < max_logs

// A log that's dropped in the pool below a fork lodges at its head, above all the casting fish.
// The fish set out from the mouth, so one that's dropped there lodges a row ahead of them.
pub fn lodging_place(place: Place) -> Place {
  if place == map.mouth { return Place { reach: place.reach, row: place.row - 1 } }
  is_in_pool = place.reach.head() is :fork(_, _) and place.row < pool_rows
  if is_in_pool { place.reach.top() } else { place }
}

pub fn River.has_log_at(self, place: Place) -> Bool {
  claim result == any log in @logs { log.whereabouts == :lodged(place) }

  @logs.any(log => log.whereabouts is :lodged(at) and at == place)
}

pub fn River.logs_in_hand(self) -> Int {
  claim result
      + @logs.count(log => log.whereabouts is :lodged(_))
      + @logs.count(log => log.whereabouts is :adrift(_))
    == 12

  @logs.count(log => log.is_in_hand())
}

pub fn River.logs_astray(self) -> Int { @logs.count(log => log.astray_from is not none) }

// ## Floods

// Logs take turns, so of two that enter a pool together, only the first lodges.
fn River.move_logs(edit self) {
  claim identical(self, River { ..old self, logs: @logs })
  claim every number in 0..max_logs { may_carry((old @logs)[number], number, self) }
  claim every number in 0..max_logs { keeps_its_row(old self, self, number) }

  for next in 0..max_logs {
    invariant every number in 0..next { may_carry((old @logs)[number], number, self) }

    @logs[next] = @carried(@logs[next])
  }
}

fn River.carried(self, log: Log) -> Log {
  match log.whereabouts {
    :lodged(place) if @is_in_flood(place) => Log {
      whereabouts: :adrift(place),
      astray_from: log.astray_from else place,
    }
    :adrift(place) => Log { ..log, whereabouts: @drifted_from(place) }
    :lodged(_) | :in_hand => log
  }
}

// A drifting log keeps to the main stream, and lodges at the top of the first pool that has room.
fn River.drifted_from(self, place: Place) -> Whereabouts {
  below = place.downstream() else return :in_hand
  is_top_of_pool = below.row == 0 and below.reach.head() is :fork(_, _)
  has_room = is_top_of_pool and not @has_log_at(below) and not @is_in_flood(below)
  if has_room { :lodged(below) } else { :adrift(below) }
}

// ## Dropping and lifting

pub data NoLogsLeft {}

// Lifts out the log that a touch finds, or else drops one.
pub fn River.touch(edit self, touched: Place) {
  claim if fails {
    (every log in old @logs { log.whereabouts != :in_hand }) and identical(self, old self)
  }

  claim identical(self, River { ..old self, logs: @logs })

  // Just one log is lifted or dropped, and the rest stay put. One that's dropped in a flood drifts.
  spec spot = lodging_place(touched)
  spec dropped = if is_flooded(old self, spot) {
    Whereabouts.adrift(spot)
  } else {
    Whereabouts.lodged(spot)
  }

  claim match old @log_touched_at(touched) {
    some(found) => succeeds and changes_only(old @logs, @logs, found, :in_hand)
    none => fails or any spare in 0..max_logs {
      (old @logs)[spare].whereabouts == :in_hand and changes_only(old @logs, @logs, spare, dropped)
    }
  }

  // Only that log forgets its row. An astray one is dropped only if all those in hand are astray.
  claim every number in 0..max_logs {
    is_left_alone(old self, self, number)
      or if @logs[number].whereabouts == :in_hand {
        (old @logs)[number].whereabouts != :in_hand and @logs[number].astray_from is none
      } else {
        is_just_dropped(self, number, spot)
          and ((old @logs)[number].astray_from is none or not has_fresh_log(old self))
      }
  }

  claim if old @log_touched_at(touched) is some(found) { @logs[found].astray_from is none }

  if @log_touched_at(touched) is some(found) {
    @lift_log(found)
    return
  }

  spare = @spare_log() else fail NoLogsLeft {}
  @drop_log(spare, lodging_place(touched))
}

// An astray log would forget its row, so it's only used if there's no other in hand.
fn River.spare_log(self) -> LogNumber? {
  for number, log in @logs {
    if log.is_in_hand() and log.astray_from is none { return number }
  }

  try @logs.find_where(log => log.is_in_hand())
}

fn River.drop_log(edit self, number: LogNumber, place: Place) {
  proved require place == lodging_place(place) and not @has_log_at(place)

  @logs[number] = if @is_in_flood(place) {
    Log { whereabouts: :adrift(place), astray_from: place }
  } else {
    Log { whereabouts: :lodged(place) }
  }
}

pub fn River.lift_log(edit self, number: LogNumber) {
  claim identical(self, River { ..old self, logs: @logs })
  claim changes_only(old @logs, @logs, number, :in_hand)
  claim @logs[number].astray_from is none
  claim every other in 0..max_logs { other == number or is_left_alone(old self, self, other) }

  @logs[number] = Log { whereabouts: :in_hand }
}

// The log that a touch would lift.
pub fn River.log_touched_at(self, place: Place) -> LogNumber? {
  @log_beside(place) else @log_in_the_way(place)
}

// A touch lifts a log that's close by, whether it's lodged or adrift.
fn River.log_beside(self, place: Place) -> LogNumber? { @nearest_log(place, log => log.place()) }

// It also lifts one that's lodged where a new log would land, such as at the top of a touched pool.
fn River.log_in_the_way(self, place: Place) -> LogNumber? {
  @nearest_log(lodging_place(place), log => log.lodged_place())
}

fn River.nearest_log(self, place: Place, place_of: fn(Log) -> Place?) -> LogNumber? {
  var nearest: LogNumber? = none, least = touch_rows + 1
  for number, log in @logs {
    at = place_of(log) else continue
    rows = (at.row - place.row).abs()
    if at.reach == place.reach and rows < least { (nearest, least) = (number, rows) }
  }

  nearest
}

// ## Putting back

// Drops each astray log in the row that it remembers, and returns those that went back. One whose
// row stays taken by another log is left as it is.
pub fn River.put_back(edit self) -> List<LogNumber> {
  claim identical(self, River { ..old self, logs: @logs })
  claim every number in 0..max_logs {
    match (old @logs)[number].astray_from {
      some(place) if result.has(number) => is_just_dropped(self, number, place)
      some(place) => is_left_alone(old self, self, number) and @has_log_at(place)
      none => is_left_alone(old self, self, number) and not result.has(number)
    }
  }

  claim every later in 0..result.size {
    every earlier in 0..later { result[earlier] != result[later] }
  }

  // What must never happen: a press sends a log out of the river, or makes one stray.
  claim every number in 0..max_logs {
    (before, after) = ((old @logs)[number], @logs[number])
    (after.whereabouts != :in_hand or before.whereabouts == :in_hand)
      and (after.astray_from is none or after.astray_from == before.astray_from)
  }

  var returned = List<LogNumber>()

  // A log that leaves a pool may free the row of one that had to wait.
  while @next_to_put_back(returned) is some((next, row)) {
    invariant every number in 0..max_logs {
      if returned.has(number) {
        (old @logs)[number].astray_from is some(place) and is_just_dropped(self, number, place)
      } else {
        is_left_alone(old self, self, number)
      }
    }

    @drop_log(next, row)
    returned.push(next)
  }

  returned
}

// A log in the river goes before one in hand, so that if both want one row, a pool is cleared.
fn River.next_to_put_back(self, returned: [LogNumber]) -> (LogNumber, Place)? {
  claim match result {
    some((number, place)) =>
      @logs[number].astray_from == place and not returned.has(number) and not @has_log_at(place)
    none => every number in 0..max_logs {
      if @logs[number].astray_from is some(place) { returned.has(number) or @has_log_at(place) }
    }
  }

  var in_hand: (LogNumber, Place)? = none
  for number, log in @logs {
    place = log.astray_from else continue
    if returned.has(number) or @has_log_at(place) { continue }
    if not log.is_in_hand() { return (number, place) }
    in_hand = (number, place)
  }

  in_hand
}
