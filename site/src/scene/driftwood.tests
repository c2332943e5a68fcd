import ../rules/calendar { ticks_per_second }
import ../rules/fixtures { three_rows }

// Runs the valley until a second of the year, and shows the logs' poses before and after each tick.
fn watch(places: [Place], seconds: Int, look: fn(Valley, Driftwood, Driftwood)) {
  var world = Valley(1), wood = Driftwood()
  for place in places { world.river.touch(place) }
  wood.notice(world.river)
  while world.now < seconds * ticks_per_second {
    before = copy wood
    world.tick()
    wood.catch_up(world)
    look(world, before, wood)
  }
}

// Seven logs make a raft of three lines.
const down_heather: List<Place> =
  List.filled_by(7, k => Place { reach: :heather_upper, row: k * 3 })

test "a log never jumps or backs up, and the first of a raft stays by its row" {
  places = each(three_rows, three_rows.reversed(), down_heather, [Reach.snow_upper.top()])
  var ticks_adrift = 0
  watch(places, 90, (world, before, after) => {
    for number, log in world.river.logs {
      (some(was), some(pose)) = (before.poses[number], after.poses[number]) else continue
      step = pose.middle.at - was.middle.at
      expect step.length() < 0.3 and (pose.slant - was.slant).abs() < 0.16
      :adrift(place) = log.whereabouts else continue
      expect step.dot(was.middle.upstream) < 0.01
      if number == 0 {
        row = course.middle_of(place)
        offset = pose.middle.at - row.at
        expect offset.dot(row.upstream).abs() < 2
        expect offset.dot(row.upstream.perpendicular()).abs()
          < course.bed_half_width(place.reach) + 1
      }

      ticks_adrift += 1
    }
  })

  expect ticks_adrift > 180
}

test "logs that drift in one row are drawn apart, and each comes to rest in its pool" {
  watch(three_rows, 62, (world, _, wood) => {
    shown = wood.poses.filter_map(pose => pose?.middle.at)
    if world.now == 48 * ticks_per_second - 10 {
      expect Set.of(world.river.logs[..3].map(log => log.whereabouts)).size == 1
      expect (shown[0] - shown[1]).length() > 2 and (shown[1] - shown[2]).length() > 2
    }

    if world.now == 62 * ticks_per_second {
      expect shown.size == 2
      expect (shown[0] - course.middle_of(Reach.south_lower.top()).at).length() < 0.01
      expect (shown[1] - course.middle_of(Reach.estuary.top()).at).length() < 0.01
    }
  })
}

test "at no moment does one of three logs hide another, even as it tears loose" {
  watch(each(three_rows, three_rows.reversed()), 62, (_, _, wood) => {
    shown = wood.poses.filter_map(pose => pose)
    for index, one in shown {
      for other in shown[..index] {
        expect (one.middle.at - other.middle.at).length() > 0.7
          or (one.slant - other.slant).abs() > 0.3
      }
    }
  })
}

test "a log that's lifted and dropped while time stands still is drawn in its new place" {
  var waters = River(), wood = Driftwood()
  for place in [Reach.snow_upper.top(), Reach.snow_upper.top(), Reach.moss_upper.top()] {
    waters.touch(place)
    wood.notice(waters)
  }

  expect wood.poses[0]?.middle.at == course.middle_of(Reach.moss_upper.top()).at
}
