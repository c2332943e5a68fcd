// Runs the valley until a second of the year, and shows the logs' poses before and after each tick.
fn watch(places: [Place], seconds: Int, look: fn(Valley, Driftwood, Driftwood)) {
  var world = Valley(1), wood = Driftwood()
  for place in places { world.river.toggle_log(place) }
  wood.notice(world.river)
  while world.now < seconds * ticks_per_second {
    before = copy wood
    world.tick()
    wood.follow(world)
    look(world, before, wood)
  }
}

const below_long_gate: List<Place> = [8, 14, 20].map(row => Place { reach: :south_middle, row })

test "a log never jumps or backs up, and the first of a raft stays by its row" {
  places = each(
    below_long_gate,
    below_long_gate.reversed(),
    [Reach.snow_upper.top()],
    [Reach.heather_upper.top()],
  )
  var ticks_adrift = 0
  watch(places, 90, (world, before, after) => {
    for number, log in world.river.logs {
      pose = after.poses[number] else continue

      // Logs may have traded poses.
      expect before.poses.filter_map(was => was).any(was => {
        step = pose.middle.at - was.middle.at
        step.length() < 0.3
          and (pose.slant - was.slant).abs() < 0.04
          and (log is :lodged(_) or step.dot(pose.middle.upstream) < 0)
      })

      :adrift(place) = log else continue
      if number == 0 {
        expect (pose.middle.at - course.middle_of(place).at).length() < 2
      }

      ticks_adrift += 1
    }
  })

  expect ticks_adrift > 180
}

test "logs that drift in one row are drawn apart, and each comes to rest in its pool" {
  watch(below_long_gate, 62, (world, _, wood) => {
    shown = wood.poses.filter_map(pose => pose?.middle.at)
    if world.now == 48 * ticks_per_second - 10 {
      expect Set.of(world.river.logs[..3]).size == 1
      expect (shown[0] - shown[1]).length() > 1.6 and (shown[1] - shown[2]).length() > 1.6
    }

    if world.now == 62 * ticks_per_second {
      expect shown.size == 2
      expect (shown[0] - course.middle_of(Reach.south_lower.top()).at).length() < 0.01
      expect (shown[1] - course.middle_of(Reach.estuary.top()).at).length() < 0.01
    }
  })
}

test "a log that's lifted and dropped while time stands still is drawn in its new place" {
  var waters = River(), wood = Driftwood()
  for place in [Reach.snow_upper.top(), Reach.snow_upper.top(), Reach.moss_upper.top()] {
    waters.toggle_log(place)
    wood.notice(waters)
  }

  expect wood.poses[0]?.middle.at == course.middle_of(Reach.moss_upper.top()).at
}
