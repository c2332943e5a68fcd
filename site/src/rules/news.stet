// Notices when a run is founded or dies out, and when a flood tears logs loose.
import ./calendar { ticks_per_second }
import ./life
import ./river { LogNumber, River, max_logs }
import ./runs { Count, Run }
import ./water { Dye }

// Eggs belong to no run yet, so a run isn't given up until its last nest has had time to hatch.
const ticks_of_grace = life.ticks_to_hatch + 3 * ticks_per_second

// A flood's front takes this long to pass down the longest stream between two forks.
const ticks_per_batch = 8 * ticks_per_second

// A flood is known by its spring.
pub type News = founded(Run) | died_out(Run) | torn_loose(Dye)

pub type Watch { last_seen: Map<Run, Int> = Map() }

// The runs that are there already aren't news.
pub fn Watch.new(census: [Count], now: Int) -> Watch {
  var watch = Watch {}
  _ = watch.update(census, now)
  watch
}

// Call this every second.
pub fn Watch.update(edit self, census: [Count], now: Int) -> List<News> {
  var found = List<News>()
  for count in census {
    if count.fish == 0 { continue }
    if not @last_seen.has(count.run) { found.push(:founded(count.run)) }
    @last_seen[count.run] = now
  }

  for run, seen in @last_seen {
    if now - seen > ticks_of_grace { found.push(:died_out(run)) }
  }

  @last_seen.retain((_, seen) => now - seen <= ticks_of_grace)
  found
}

pub type FloodWatch {
  was_adrift: [Bool; max_logs] = [false; max_logs],
  last_torn: Map<Dye, Int> = Map(),
}

pub fn FloodWatch.new() -> FloodWatch { FloodWatch {} }

// A log that's put back in a flood tears loose anew, even if it was adrift already.
pub fn FloodWatch.forget(edit self, number: LogNumber) { @was_adrift[number] = false }

// Call this whenever the logs may have changed. A log isn't news if the same flood has just torn
// another loose.
pub fn FloodWatch.update(edit self, waters: River, now: Int) -> List<News> {
  var found = List<News>()
  for number, log in waters.logs {
    was_adrift = replace(edit @was_adrift[number], log.whereabouts is :adrift(_))
    :adrift(place) = log.whereabouts else continue
    if was_adrift { continue }

    // Only these two springs ever give more than their usual flow.
    row = waters.at(place)
    spring: Dye = if row.drops_of(:snow) > row.drops_of(:heather) { :snow } else { :heather }
    is_same_batch = @last_torn.get(spring) is some(then) and now - then <= ticks_per_batch
    if not is_same_batch { found.push(:torn_loose(spring)) }
    @last_torn[spring] = now
  }

  found
}

test "a run is announced once, and mourned once its last eggs would have hatched" {
  (first, blend) = (Run { dyes: [:moss] }, Run { dyes: [:iron, :moss] })
  var watch = Watch([Count { run: first, fish: 9 }], 0)
  later = [Count { run: first, fish: 0 }, Count { run: blend, fish: 1 }]
  expect watch.update(later, 60) == [:founded(blend)]
  expect watch.update(later, 13 * 60) == []
  expect watch.update(later, 16 * 60) == [:died_out(first)]
  expect watch.update(later, 17 * 60) == []
}
