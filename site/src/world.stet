// The page's valley, and all that has to keep in step with it. Only this file can change them.
import ./messages
import ./rules/calendar { ticks_per_second }
import ./rules/map { Gate }
import ./rules/news { FloodWatch, Watch }
import ./rules/river { LogNumber, NoLogsLeft }
import ./rules/runs
import ./rules/valley { Valley }
import ./scene/driftwood { Driftwood }
import ./scene/ripples { Ripples }
import ./scene/swimmers { Swimmers }
import ./scene/timber { Target }

// By this time, there are salmon at every stage of life.
const lead_in = 70 * ticks_per_second

pub var valley = Valley(1, lead_in: lead_in)
pub var bodies = Swimmers(@valley)
pub var logs = Driftwood()
pub var rings = Ripples()

var run_watch = Watch(runs.census(@valley.lives), @valley.now)
var flood_watch = FloodWatch()

pub fn tick() {
  @valley.tick()
  @bodies.catch_up(@valley)
  @logs.catch_up(@valley)
  @rings.catch_up(@valley.lives, @bodies)
  announce_floods()
  if @valley.now % ticks_per_second == 0 {
    messages.announce(@run_watch.update(runs.census(@valley.lives), @valley.now))
  }
}

pub fn work_gate(gate: Gate) { @valley.river.work_gate(gate) }

pub fn touch(target: Target) {
  change_logs(() => {
    match target {
      :log(number) => @valley.river.lift_log(number)
      :bed(place) => @valley.river.touch(place) catch NoLogsLeft(_) { messages.say_no_logs_left() }
    }

    []
  })
}

pub fn put_back_logs() {
  change_logs(() => {
    astray = @valley.river.logs_astray()
    returned = @valley.put_back_logs()
    messages.say_logs_put_back(returned.size, astray - returned.size)
    returned
  })
}

// Time may be paused, so the picture and the news can't wait for a tick to learn what the viewer
// did with the logs. `change` returns any that it put back, which both then take as newly dropped.
fn change_logs(change: fn() -> List<LogNumber>) {
  for number in change() {
    @logs.forget(number)
    @flood_watch.forget(number)
  }

  @logs.notice(@valley.river)
  announce_floods()
}

fn announce_floods() {
  messages.announce(@flood_watch.update(@valley.river, @valley.now))
}
