import ./effort { effort_at, going_at }
import ./fixtures {
  Meddling, above_north_rapids, busy_rows, flow_between, flow_ticks, meddle, nearest_second,
  three_rows,
}
import ./scent { Scent }

const pool = Place { reach: :north_upper, row: 4 }

fn snow_at(river: River, bank: water.Side) -> Int {
  Scent.of(river.at(pool).along(bank)).shares[Int(Dye.snow)]
}

fn effort_through(river: River, reach: Reach) -> Int {
  List.filled_by(reach.rows, row => Int(effort_at(river, Place { reach, row }))).sum()
}

test "the banks below a fork smell different, until a log churns them together" {
  var river = River()
  expect (snow_at(river, :left), snow_at(river, :right)) == (90, 9)
  river.touch(pool)
  river.settle()
  expect (snow_at(river, :left), snow_at(river, :right)) == (50, 50)
}

test "at every fork, a log in the pool leaves the banks alike in all of the pool's rows" {
  reach = each(Reach.all.filter(reach => reach.head() is :fork(_, _)))
  var river = River()
  for gate in Gate.all { river.work_gate(gate) }
  river.touch(Place { reach, row: 4 })
  river.settle()
  for row in 0..pool_rows {
    band = river.at(Place { reach, row })
    (left, right) = (Scent.of(band.left), Scent.of(band.right))

    // Each bank's shares are rounded down.
    for dye in 0..water.dye_count {
      expect (Int(left.shares[dye]) - right.shares[dye]).abs() <= 1
    }
  }
}

test "a log eases the rapids below it, but is only an obstacle in steady water" {
  var river = River()
  expect effort_through(river, :north_middle) == 18 * 10 + 6 * 60
  river.touch(Place { reach: :north_middle, row: 10 })
  expect effort_through(river, :north_middle) == 16 * 10 + 150 + 7 * 3
  expect effort_through(river, :snow_lower) == 23 * 10
  river.touch(Place { reach: :snow_lower, row: 10 })
  expect effort_through(river, :snow_lower) == 15 * 10 + 150 + 7 * 3
}

test "a second touch lifts the log that the first one dropped" (place: Place) {
  var river = River { bands: Reach.all.map(reach => List.filled(reach.rows, Band {})) }
  river.touch(place)
  expect river.logs_in_hand() == 11
  river.touch(place)
  expect river.logs_in_hand() == 12
}

fn logs_after(reach: Reach, touched_rows: [Int]) -> List<Int> {
  var river = River()
  for row in touched_rows { river.touch(Place { reach, row }) }
  river.logs.filter_map(log => log.place()?.row)
}

test "a log stays where it's dropped, but for one in a fork's pool, which lodges at its head" {
  expect logs_after(:north_upper, [each(0..8)]) == [0]
  expect logs_after(:north_upper, [8]) == [8]
  expect logs_after(:snow_lower, [0, 4]) == [0, 4]
}

test "a touch lifts a log from two rows away, and drops another from three" {
  expect logs_after(:estuary, [20, each(18..=22)]) == []
  expect logs_after(:estuary, [20, 17, 23]) == [20, 17, 23]
}

test "a touch between two logs lifts the nearer, whichever was dropped first" {
  expect logs_after(:estuary, each([10, 13, 11], [13, 10, 11])) == [13]
  expect logs_after(:estuary, each([10, 13, 12], [13, 10, 12])) == [10]
}

test "there are only twelve logs" {
  var river = River()
  for reach in Reach.all[..12] { river.touch(reach.foot()) }
  expect river.touch(Reach.long_channel.foot()) fails NoLogsLeft {}
  expect river.logs_in_hand() == 0
}

// ## Floods

fn set_adrift(edit river: River, number: LogNumber, place: Place) {
  river.logs[number] = Log { whereabouts: :adrift(place), astray_from: place }
}

fn whereabouts_in(river: River) -> List<Whereabouts> { river.logs.map(log => log.whereabouts) }

// What has become of a log, to the nearest second.
data Event { number: Int, seconds: Int, log: Whereabouts }

// Each time that a log tears loose, lodges or reaches the sea.
fn events_until(edit river: River, seconds: Int) -> List<Event> {
  var events = List<Event>()
  for now in flow_ticks(0, seconds) {
    before = whereabouts_in(river)
    river.flow(now)
    for number, log in whereabouts_in(river) {
      if log != before[number] and not (log is :adrift(_) and before[number] is :adrift(_)) {
        events.push(Event { number, seconds: nearest_second(now), log })
      }
    }
  }

  events
}

const cedar_pool = Reach.north_middle.top()

test "the spring flood carries a log to the pool where Cedar joins, where it's leapt and churns" {
  var river = River()
  river.touch(above_north_rapids)
  expect events_until(edit river, 300) == [
    Event { number: 0, seconds: 80, log: :adrift(above_north_rapids) },
    Event { number: 0, seconds: 84, log: :lodged(cedar_pool) },
  ]

  expect going_at(river, cedar_pool) == :leap and going_at(river, above_north_rapids) == :steady
  (left, right) = (Scent.of(river.at(cedar_pool).left), Scent.of(river.at(cedar_pool).right))
  expect left.likeness(right) >= 97
}

test "the Snow gate spares a log below it, and floods one below its channel" {
  below_channel = Place { reach: :cedar_lower, row: 12 }
  var river = River()
  river.work_gate(:snow)
  for place in [above_north_rapids, below_channel] { river.touch(place) }
  expect events_until(edit river, 150) == [
    Event { number: 1, seconds: 66, log: :adrift(below_channel) },
    Event { number: 1, seconds: 67, log: :lodged(cedar_pool) },
  ]
}

test "of three logs that drift together, one lodges in each pool, and the third reaches the sea" {
  var river = River()
  for place in three_rows { river.touch(place) }
  expect events_until(edit river, 150) == [
    Event { number: 0, seconds: 45, log: :adrift(three_rows[0]) },
    Event { number: 1, seconds: 46, log: :adrift(three_rows[1]) },
    Event { number: 2, seconds: 47, log: :adrift(three_rows[2]) },
    Event { number: 0, seconds: 48, log: :lodged(Reach.south_lower.top()) },
    Event { number: 1, seconds: 55, log: :lodged(Reach.estuary.top()) },
    Event { number: 2, seconds: 60, log: :in_hand },
  ]

  expect river.logs_in_hand() == 10
}

test "a log stays in a row at exactly 160%, and tears loose at a drop more, even if just dropped" {
  (place, above) = (Place { reach: :snow_upper, row: 9 }, Place { reach: :snow_upper, row: 8 })
  (drops, expected) = each((16_000, Whereabouts.lodged(place)), (16_001, Whereabouts.adrift(place)))
  var river = River()
  river.touch(place)
  fill(edit river, above, drops)
  river.flow(0)
  expect river.logs[0].whereabouts == expected
  river.lift_log(0)
  river.touch(place)
  expect river.logs[0].whereabouts == expected
}

test "a drifting log keeps to the main stream at an open gate, and lodges where an arm is dry" {
  (from, pool_top) = each(
    (Reach.snow_upper.foot(), Reach.north_upper.top()),
    (Reach.cedar_upper.foot(), Reach.cedar_lower.top()),
  )
  var river = River()
  if from.reach == :snow_upper { river.work_gate(:snow) }
  set_adrift(edit river, 0, from)
  expect events_until(edit river, 10).map(event => event.log) == [:lodged(pool_top)]
}

test "a drifting log passes a pool that's in flood, and one that has a log, which it leaves be" {
  var river = River()
  river.touch(cedar_pool)
  set_adrift(edit river, 1, Reach.snow_lower.foot())
  fill(edit river, Reach.snow_lower.foot(), 22_001)
  expect events_until(edit river, 15).map(event => (event.number, event.log))
    == [(1, :lodged(Reach.north_lower.top()))]
}

test "a drifting log costs no leap, shelters nothing and churns nothing" {
  var river = River(), untouched = River()
  set_adrift(edit river, 0, Reach.north_upper.top())
  for _ in 0..30 {
    river.flow(0)
    untouched.flow(0)
    expect river.bands == untouched.bands
    expect effort_through(river, :north_upper) == effort_through(untouched, :north_upper)
  }
}

test "a drifting log counts among the twelve until a touch lifts it" {
  var river = River()
  for reach in Reach.all[..11] { river.touch(reach.foot()) }
  set_adrift(edit river, 11, Reach.north_upper.top())

  // Only a lodged log is lifted from anywhere in its pool.
  expect river.touch(pool) fails NoLogsLeft {}
  river.touch(Reach.north_upper.top())
  expect river.logs[11].whereabouts == :in_hand
  river.touch(pool)
  expect river.logs[11].whereabouts == :lodged(Reach.north_upper.top())
}

// ## Logs astray

// The river at a second of the year, if logs were dropped in these rows in autumn.
fn river_at(seconds: Int, dropped: [Place]) -> River {
  var river = River()
  for place in dropped { river.touch(place) }
  flow_between(edit river, 0, seconds)
  river
}

test "a log is astray from when it tears loose, whether adrift, lodged or in hand, for years" {
  expect river_at(each(0, 40), three_rows).logs_astray() == 0
  river = river_at(each(48, 50, 70, 460), three_rows)
  expect river.logs_astray() == 3
  expect river.logs.filter_map(log => log.astray_from) == three_rows
}

test "a log that's torn loose a second time still remembers where it was dropped" {
  var river = river_at(30, [Reach.heather_lower.foot()])
  expect river.logs[0].whereabouts == :lodged(Reach.south_upper.top())
  flow_between(edit river, 30, 70)
  expect river.logs[0].whereabouts == :lodged(Reach.south_lower.top())
  expect river.logs[0].astray_from == Reach.heather_lower.foot()
}

test "a log that's dropped in a flood is astray at once, from the row where it would have lodged" {
  var river = river_at(44, [])
  river.touch(Place { reach: :south_upper, row: 5 })
  expect river.logs[0].astray_from == Reach.south_upper.top()
}

test "a log that's lifted forgets its row, and the others don't" {
  var river = river_at(70, three_rows)
  river.touch(Reach.estuary.top())
  expect river.logs[..3].map(log => log.astray_from) == [three_rows[0], none, three_rows[2]]
  expect (river.logs_astray(), river.logs_in_hand()) == (2, 11)
}

test "an astray log from the sea is the last to be dropped, and forgets its old row" {
  var river = river_at(70, three_rows)
  for row in 0..27 by 3 { river.touch(Place { reach: :moss_upper, row }) }
  expect (river.logs_astray(), river.logs_in_hand()) == (3, 1)
  river.touch(Reach.moss_upper.foot())
  expect (river.logs_astray(), river.logs_in_hand()) == (2, 0)
  expect river.logs[2].whereabouts == :lodged(Reach.moss_upper.foot())
    and river.logs[2].astray_from is none
}

// ## Putting logs back

fn lodged_in(places: [Place]) -> List<Whereabouts> {
  places.map(place => Whereabouts.lodged(place))
}

test "three logs go back from two pools and the sea, and stay until the next winter's flood" {
  var river = river_at(70, three_rows)
  expect river.put_back() == [0, 1, 2]
  expect (river.logs_astray(), river.logs_in_hand()) == (0, 9)
  expect river.put_back() == []
  flow_between(edit river, 70, 194)
  expect whereabouts_in(river)[..3] == lodged_in(three_rows)
  flow_between(edit river, 194, 200)
  expect river.logs_astray() == 3
}

test "a log that's put back in a flood drifts from its row again, whether it had lodged or not" {
  (pressed, lodges) = each((86, 89), (82, 85))
  var river = river_at(pressed, [above_north_rapids])
  expect river.put_back() == [0]
  expect river.logs[0].whereabouts == :adrift(above_north_rapids)
  flow_between(edit river, pressed, lodges)
  expect river.logs[0].whereabouts is :adrift(_)
  flow_between(edit river, lodges, lodges + 1)
  expect river.logs[0].whereabouts == :lodged(cedar_pool) and river.logs_astray() == 1

  flow_between(edit river, lodges + 1, 100)
  expect river.put_back() == [0]
  expect river.logs[0].whereabouts == :lodged(above_north_rapids) and river.logs_astray() == 0
  expect going_at(river, Place { reach: :north_upper, row: 19 }) == :slack
}

test "a log that was lifted isn't put back" {
  var river = river_at(70, three_rows)
  river.touch(Reach.estuary.top())
  expect river.put_back() == [0, 2]
  expect whereabouts_in(river)[..3] == [:lodged(three_rows[0]), :in_hand, :lodged(three_rows[2])]
}

test "a log goes back to exactly its row, even right beside another" {
  beside = Place { reach: :south_middle, row: 9 }
  var river = river_at(70, three_rows)
  river.touch(beside)
  expect river.put_back() == [0, 1, 2]
  expect whereabouts_in(river)[..4] == lodged_in(three_rows + [beside])
}

test "a log whose row has been filled stays astray where it is, until that row is free" {
  var river = river_at(70, three_rows)
  river.touch(three_rows[0])
  expect river.put_back() == [1, 2]
  expect whereabouts_in(river)[..4]
    == lodged_in([Reach.south_lower.top()] + three_rows[1..] + [three_rows[0]])
  expect river.put_back() == [] and river.logs_astray() == 1
  river.touch(three_rows[0])
  expect river.put_back() == [0]
  expect whereabouts_in(river)[..3] == lodged_in(three_rows)
}

test "a log goes back to a pool that another astray log leaves in the same press" {
  (top, stream) = (Reach.south_upper.top(), Reach.heather_lower.foot())
  var river = river_at(150, [top])
  river.touch(stream)
  flow_between(edit river, 150, 180)
  expect whereabouts_in(river)[..2] == lodged_in([Reach.south_lower.top(), top])
  expect river.put_back() == [1, 0]
  expect whereabouts_in(river)[..2] == [:lodged(top), :adrift(stream)]
}

test "of two logs that remember one calm row, the one in a pool goes back, and not the one in hand" {
  (in_pool, in_hand) = each((0, 1), (1, 0))
  var river = River()
  river.logs[in_pool] = Log { whereabouts: :lodged(cedar_pool), astray_from: above_north_rapids }
  river.logs[in_hand] = Log { whereabouts: :in_hand, astray_from: above_north_rapids }
  expect river.put_back() == [in_pool]
  expect river.logs[in_pool].whereabouts == :lodged(above_north_rapids)
    and river.logs[in_hand].whereabouts == :in_hand
  expect river.logs_astray() == 1
}

test "two logs that remember one flooded row both go back, and drift from it" {
  var river = river_at(84, [above_north_rapids])
  river.touch(above_north_rapids)
  flow_between(edit river, 84, 86)
  expect river.put_back() == [0, 1]
  expect whereabouts_in(river)[..2] == [:adrift(above_north_rapids); 2]
}

type Seconds = Int where 0 <= it <= 40

// A log is astray from the row where it was last dropped, unless it's still lodged there.
fn expect_astray(river: River, last_dropped: [Place?]) {
  for number, log in river.logs {
    is_astray = last_dropped[number] is some(place) and log.whereabouts != :lodged(place)
    expect log.astray_from == if is_astray { last_dropped[number] } else { none }
  }
}

test "whatever the viewer does, a press returns each log to where it was last dropped, if it can" (
  turns: List<(Meddling, Seconds)>,
) {
  var river = river_at(40, busy_rows[..5]), now = 40
  var last_dropped = List.filled_by(max_logs, number => busy_rows[..5].get(number))
  for (meddling, seconds) in turns {
    before = whereabouts_in(river)
    returned = meddle(edit river, meddling)
    for number, log in river.logs {
      has_moved = log.whereabouts != before[number]
      if meddling.logs != :put_back {
        if has_moved { last_dropped[number] = log.place() }
        continue
      }

      expect returned.has(number) or not has_moved
      place = last_dropped[number] else continue
      expect if river.is_in_flood(place) {
        log.whereabouts == :adrift(place)
      } else {
        river.has_log_at(place)
      }
    }

    expect_astray(river, last_dropped)
    flow_between(edit river, now, now + seconds)
    now += seconds
    expect_astray(river, last_dropped)
  }
}
