import ../rules/fixtures { flow_ticks }

test "a row is about a unit long everywhere, so that the water seems to keep its speed" {
  reach = each(Reach.all)
  length = distances_along(trace_curve(reach)).last() else 0
  expect 0.9 < length / F32(reach.rows) < 1.1
}

test "every reach is on the map, and ends in the one below it" {
  reach = each(Reach.all)
  head = station(reach, 0).at
  expect 0 < head.x < map_size.x and 0 < head.y < map_size.y
  below = reach.below() else return
  expect (station(reach, F32(reach.rows)).at - station(below, 0).at).length()
    < bed_half_width(below)
}

test "a fork's right arm is on the right of its left arm" {
  reach = each(Reach.all)
  :fork(left, right) = reach.head() else return
  apart = station(right, F32(right.rows - 6)).at - station(left, F32(left.rows - 6)).at
  expect apart.dot(station(reach, 0).upstream.perpendicular()) > 3
}

test "a point finds the row that it's in, and a point in the forest finds none" {
  place = Place { reach: each(Reach.all), row: 9 }
  expect place_near(middle_of(place).beside(1)) == place
  expect place_near(vec2(50, 10)) is none
}

test "a point near the bank of the first pool is in the pool, and not in an arm above it" {
  expect place_near(station(:estuary, 2.5).beside(5))?.reach == :estuary
}

test "a point in the stream that flows past a gate isn't in the gate's channel" {
  expect place_near(station(:south_middle, 1.5).beside(each(-1.0, 1.0)))?.reach == :south_middle
}

test "every point of a bed finds a row that crosses it, in that stream or one at least as large" {
  for place in places {
    half_width = bed_half_width(place.reach)
    for fifths in -5..=5 {
      point = middle_of(place).beside(half_width * F32(fifths) / 5)
      found = place_near(point) else panic("a point in a bed found no place")
      expect bed_half_width(found.reach) >= half_width

      offset = point - middle_of(found).at
      expect offset.dot(middle_of(found).upstream).abs() < 1
      expect offset.length() < bed_half_width(found.reach) + 1
    }
  }
}

test "in any season and with any gates open, the water stays within the trees' bounds" {
  var waters = River()
  for gate in map.Gate.all {
    if each(false, true) { waters.work_gate(gate) }
  }

  bounds = Reach.all.map(flood_half_width)
  for now in flow_ticks(0, 170) {
    waters.flow(now)
    for reach in Reach.all {
      expect wet_half_width(waters, reach.foot()) < bounds[Int(reach)] + 0.1
    }
  }
}
