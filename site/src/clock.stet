// Turns the seconds between frames into the world's ticks, at the pace that the viewer chose.
import ./rules/calendar { ticks_per_second }
import ./world

pub table Pace | label: Str     | speed: F64 {
  paused       | "Pause"        | 0.0
  usual        | "Play"         | 1.0
  fast         | "Fast forward" | 4.0
}

pub var pace = Pace.usual

// It starts with part of a tick, so that rounding can't cost a frame one of its ticks.
var ticks_owed = 0.25

pub fn set_pace(chosen: Pace) { @pace = chosen }

pub fn pass_time(seconds: F64) {
  @ticks_owed += seconds * ticks_per_second * @pace.speed
  while @ticks_owed >= 1.0 {
    world.tick()
    @ticks_owed -= 1.0
  }
}
