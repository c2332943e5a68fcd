// Notices when a run is founded or dies out.
import ./calendar { ticks_per_second }
import ./life
import ./runs { Count, Run }

// Eggs belong to no run yet, so a run isn't given up until its last nest has had time to hatch.
const ticks_of_grace = life.ticks_to_hatch + 3 * ticks_per_second

pub type News = founded(Run) | died_out(Run)

pub type Watch { last_seen: Map<Run, Int> = Map() }

// The runs that are there already aren't news.
pub fn Watch.new(census: [Count], now: Int) -> Watch {
  var watch = Watch {}
  _ = watch.update(census, now)
  watch
}

// Call this every second.
pub fn Watch.update(edit self, census: [Count], now: Int) -> List<News> {
  var found = List<News>()
  for count in census {
    if count.fish == 0 { continue }
    if not @last_seen.has(count.run) { found.push(:founded(count.run)) }
    @last_seen[count.run] = now
  }

  for run, seen in @last_seen {
    if now - seen > ticks_of_grace { found.push(:died_out(run)) }
  }

  @last_seen.retain((_, seen) => now - seen <= ticks_of_grace)
  found
}

test "a run is announced once, and mourned once its last eggs would have hatched" {
  (first, blend) = (Run { dyes: [:moss] }, Run { dyes: [:iron, :moss] })
  var watch = Watch([Count { run: first, fish: 9 }], 0)
  later = [Count { run: first, fish: 0 }, Count { run: blend, fish: 1 }]
  expect watch.update(later, 60) == [:founded(blend)]
  expect watch.update(later, 13 * 60) == []
  expect watch.update(later, 16 * 60) == [:died_out(first)]
  expect watch.update(later, 17 * 60) == []
}
