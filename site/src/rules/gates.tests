import ./effort { effort_at }
import ./fixtures { flow_between, flow_ticks, nearest_second }

test "a gate carries its dye into the next valley until it's shut" {
  var river = River()
  expect river.at(Reach.snow_channel.top()).is_dry()
  river.work_gate(:snow)
  river.settle()
  expect river.at(Reach.cedar_lower.foot()).whole().drops == [10_000, 5500, 0, 0, 0, 0]
  expect river.at(Reach.snow_lower.foot()).whole().drops == [0, 4500, 0, 0, 0, 0]
  river.work_gate(:snow)
  river.settle()
  expect river == River()
}

test "each gate sends 55% of its stream down a channel that's easier than steady water" {
  (gate, stream) =
    each((Gate.snow, 10_000), (Gate.iron, 10_000), (Gate.long, 20_000), (Gate.heather, 10_000))
  var river = River()
  river.work_gate(gate)
  river.settle()

  // Each bank's share of each dye is rounded down, and no gate has more than two dyes.
  expect 0 <= stream * 55 / 100 - river.at(gate.channel.foot()).volume() < 4
  expect effort_at(river, gate.channel.foot()) == 7
}

test "a gate eases the stream that it drains, and hardens the one that it swells" {
  var river = River()
  river.work_gate(:snow)
  river.settle()
  expect effort_at(river, Reach.snow_lower.foot()) == 7
  expect effort_at(river, Reach.cedar_lower.foot()) == 12
}

// ## Low water

test "an open gate takes its share of exactly half its usual stream, and nothing of a drop less" {
  (gate, half) = each((Gate.snow, 5000), (Gate.long, 10_000))
  (drops, taken) = each((half, half * 55 / 100), (half - 1, 0))
  var river = River()
  river.work_gate(gate)
  fill(edit river, gate.above.foot(), drops)
  expect river.state_of(gate) == if taken > 0 { :open } else { :too_low }
  river.flow(0)
  expect river.at(gate.channel.top()).volume() == taken
}

test "with all four gates open, Snow's runs dry in winter and Heather's in summer, and they refill" {
  var river = River(), changes = List<(Gate, GateState, Int)>()
  for gate in Gate.all { river.work_gate(gate) }
  for now in flow_ticks(0, 150) {
    before = Gate.all.map(gate => river.state_of(gate))
    snow_stream = river.at(Reach.snow_upper.foot()).volume()
    river.flow(now)
    for gate in Gate.all {
      state = river.state_of(gate)
      if state != before[Int(gate)] { changes.push((gate, state, nearest_second(now))) }
      expect river.at(gate.channel.top()).is_dry() == (before[Int(gate)] == :too_low)
    }

    if before[Int(Gate.snow)] == :too_low {
      expect river.at(Reach.snow_lower.top()).volume() == snow_stream
    }
  }

  expect changes == [
    (:snow, :too_low, 31), (:snow, :open, 45), (:heather, :too_low, 106), (:heather, :open, 127),
  ]
}

test "a gate that's shut in low water says so, and stays shut when the water is back" {
  var river = River()
  river.work_gate(:snow)
  flow_between(edit river, 0, 40)
  river.work_gate(:snow)
  expect river.state_of(:snow) == :shut
  flow_between(edit river, 40, 60)
  expect river.state_of(:snow) == :shut and river.at(Reach.snow_channel.top()).is_dry()
}
