// The state of the page's world, and the clock that moves it on.
import shading
import ./rules/calendar { ticks_per_second }
import ./rules/valley { Valley }
import ./scene/camera { Camera }
import ./scene/swimmers { Swimmers }

// By this time, there are salmon at every stage of life.
const lead_in = 70 * ticks_per_second

pub var valley = Valley(1, lead_in: lead_in)
pub var bodies = Swimmers(@valley)
pub var camera = Camera()

var ticks_owed = 0.25

pub fn pass_time(milliseconds: F64) {
  // A hidden tab gets no frames, so the gap is limited.
  @ticks_owed += min(milliseconds, 100.0) / 1000.0 * ticks_per_second
  while @ticks_owed >= 1.0 {
    @valley.tick()
    @bodies.follow(@valley)
    @ticks_owed -= 1.0
  }
}

pub fn resize(width: Int, height: Int) {
  @camera.frame = shading.vec2(F32(max(width, 1)), F32(max(height, 1)))
}
