import ./fixtures { flow_ticks, nearest_second, three_rows }
import ./map { Place, Reach }

// The news of two years and the second of each item, if logs are dropped at the given seconds.
fn flood_news(drops: [(Int, Place)]) -> List<(Int, News)> {
  var waters = River(), watch = FloodWatch(), heard = List<(Int, News)>()
  for now in [0] + flow_ticks(0, 300) {
    waters.flow(now)
    for (seconds, place) in drops {
      if seconds * 60 == now { waters.touch(place) }
    }

    for item in watch.update(waters, now) { heard.push((nearest_second(now), item)) }
  }

  heard
}

test "a flood's batch of logs is one piece of news, and the next year's is another" {
  expect flood_news(three_rows.map(place => (0, place)) + three_rows.map(place => (150, place)))
    == [(45, :torn_loose(:heather)), (195, :torn_loose(:heather))]
}

test "logs at both ends of a stream are one batch, and the same flood's later batch is news again" {
  expect flood_news([(0, Reach.snow_upper.top()), (0, Reach.snow_lower.foot())])
    == [(59, :torn_loose(:snow)), (77, :torn_loose(:snow))]
}

test "a log that's dropped in one flood is news, and doesn't hide another flood's" {
  expect flood_news([(0, Reach.snow_upper.top()), (56, Reach.heather_upper.top())])[..2]
    == [(56, :torn_loose(:heather)), (59, :torn_loose(:snow))]
}
