import ../rules/fixtures { three_rows }
import ../rules/valley { Valley }

fn drawn(waters: River) -> Driftwood {
  var logs = Driftwood()
  logs.notice(waters)
  logs
}

// Points along the middle and both edges of a beam.
fn points_on(beam: Beam) -> List<Vec2> {
  edge = (beam.to - beam.from).normalize_or_zero().perpendicular() * beam.radius
  List.filled_by(15, k => beam.from.mix(beam.to, F32(k / 3) / 4) + edge * F32(k % 3 - 1))
}

test "wherever a log lies, a touch on any part of it lifts it" {
  var waters = River()
  for place in course.places {
    waters.touch(place)
    log = waters.logs[0].place() else panic("no log was dropped")
    logs = drawn(waters)
    for point in log_beams(Pose.lodged(log), seconds: F32(place.row)).flat_map(points_on) {
      expect target_at(logs, point) == :log(0)
    }

    waters.touch(log)
  }
}

test "of two logs that lie side by side, a touch finds the one that it's on" {
  (upper, lower) = (map.Reach.snow_upper.foot(), Place { reach: :snow_lower, row: 0 })
  var waters = River()
  for log in each([upper, lower], [lower, upper]) { waters.touch(log) }
  for log in [upper, lower] {
    expect target_at(drawn(waters), course.middle_of(log).at) is some(:log(number))
      and waters.logs[number].whereabouts == :lodged(log)
  }
}

test "of logs that drift together, a touch finds the one that it's on" {
  var world = Valley(1), logs = Driftwood()
  for place in three_rows { world.river.touch(place) }
  while world.now < 2870 {
    world.tick()
    logs.catch_up(world)
  }

  for number in 0..3 {
    expect world.river.logs[number].whereabouts is :adrift(_)
    pose = logs.poses[number] else panic("a drifting log has no pose")
    expect target_at(logs, pose.middle.at) == :log(number)
  }
}
