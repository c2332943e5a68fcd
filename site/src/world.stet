// The state of the page's world, and the clock that moves it on.
import shading { Vec2 }
import widgets/toasts
import ./rules/calendar { ticks_per_second }
import ./rules/map { Gate, Place }
import ./rules/news { FloodWatch, News, Watch }
import ./rules/river { River }
import ./rules/runs
import ./rules/valley { Valley }
import ./scene/driftwood { Driftwood }
import ./scene/ripples { Ripples }
import ./scene/scene { Viewpoint }
import ./scene/swimmers { Swimmers }
import ./scene/timber { Target }
import ./viewing

// By this time, there are salmon at every stage of life.
const lead_in = 70 * ticks_per_second

pub table Pace | label: Str     | speed: F64 {
  paused       | "Pause"        | 0.0
  usual        | "Play"         | 1.0
  fast         | "Fast forward" | 4.0
}

pub var valley = Valley(1, lead_in: lead_in)
pub var bodies = Swimmers(@valley)
pub var logs = Driftwood()
pub var rings = Ripples()
pub var pace = Pace.usual

var pointer: Vec2? = none
var ticks_owed = 0.25
var watch = Watch(runs.census(@valley.lives), @valley.now)
var flood_watch = FloodWatch()

pub live hovered = if @pointer is some(pixel) {
  timber.target_at(@logs, viewing.camera.to_map(pixel))
} else {
  none
}

pub live viewpoint = Viewpoint {
  shown: viewing.camera.shown(),
  ghost_log: ghost_log(@valley.river, @hovered),
  followed: viewing.followed_body,
}

fn ghost_log(waters: River, pointed_at: Target?) -> Place? {
  :bed(place) = try pointed_at else return none
  if waters.logs_in_hand() == 0 { return none }
  if waters.log_touched_at(place) is none { river.lodging_place(place) } else { none }
}

pub fn pass_time(seconds: F64) {
  @ticks_owed += seconds * ticks_per_second * @pace.speed
  while @ticks_owed >= 1.0 {
    tick()
    @ticks_owed -= 1.0
  }
}

fn tick() {
  @valley.tick()
  @bodies.catch_up(@valley)
  @logs.catch_up(@valley)
  @rings.catch_up(@valley.lives, @bodies)
  announce_floods()
  if @valley.now % ticks_per_second != 0 { return }
  for item in @watch.update(runs.census(@valley.lives), @valley.now) { toasts.show(headline(item)) }
}

fn announce_floods() {
  for item in @flood_watch.update(@valley.river, @valley.now) { toasts.show(headline(item)) }
}

fn headline(item: News) -> Text {
  match item {
    :founded(run) => "A new run has hatched. To them, home is {run.title()}."
    :died_out(run) => "No fish remembers {run.title()} any more."
    :torn_loose(spring) => "The {spring.label} flood is tearing logs loose."
  }
}

pub fn set_pace(chosen: Pace) { @pace = chosen }

pub fn hover(pixel: Vec2?) { @pointer = pixel }

pub fn touch(pixel: Vec2) {
  target = timber.target_at(@logs, viewing.camera.to_map(pixel)) else return
  match target {
    :log(number) => @valley.river.lift_log(number)
    :bed(place) => @valley.river.touch(place) catch river.NoLogsLeft(_) {
      toasts.show("All {river.max_logs} logs are in the river. Touch one to lift it out.")
    }
  }

  @logs.notice(@valley.river)
  announce_floods()
}

pub fn put_back_logs() {
  astray = @valley.river.logs_astray()
  returned = @valley.put_back_logs()
  toasts.show(put_back_message(returned.size, astray - returned.size))
  for number in returned {
    @logs.forget(number)
    @flood_watch.forget(number)
  }

  @logs.notice(@valley.river)
  announce_floods()
}

fn put_back_message(returned: Int, left: Int) -> Text {
  message = "{returned.with_noun("log", "logs")} put back."
  match left {
    0 => message
    1 => "{message} 1 can't go back, since another log has its row."
    else => "{message} {left} can't go back, since other logs have their rows."
  }
}

pub fn work_gate(gate: Gate) { @valley.river.work_gate(gate) }
