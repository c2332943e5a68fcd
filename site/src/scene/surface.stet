// The sea and the streams are first drawn into one texture, where they run together like drops.
// Each adds a weight that grows steeply with its depth, and its color times that weight. So the
// weights' logarithm is a depth that rounds off every junction, and the colors blend there.
import shading { Rgb, Rgba, Vec2, exp, ln, noise, rgb, smoothstep, vec2 }
import ./land
import ./light { Light }

const steepness = 1.7
const deepest = 1.6

pub const clear_water = rgb(0.002, 0.016, 0.026)

// `depth` is the distance in from the water's edge, and is negative on the bank.
pub fn contribution(color: Rgb, depth: F32, presence: F32) -> Rgba {
  color.opaque() * (exp(min(depth, deepest) * steepness) * presence)
}

// Lays the water over the ground, which is damp at its edge.
pub fn flood(ground: Rgb, sum: Rgba, at: Vec2, now: Light) -> Rgb {
  if sum.a < 0.1 { return ground }
  color = sum.rgb() / sum.a
  depth = ln(sum.a) / steepness + (noise(at * 0.8) - 0.5) * 0.45
  bank =
    ground * (1 - 0.5 * smoothstep(-0.6, 0, depth)) + color * smoothstep(-1.1, 0.3, depth) * 0.07
  lapping = smoothstep(0.25, 0, depth) * noise(at * 0.9 + vec2(now.seconds * 1.5, 0))
  water = seen_through(color, depth, at, now) + rgb(0.1, 0.14, 0.15) * lapping
  bank.mix(water, now.coverage(-depth))
}

// Two sets of wavelets cross. They bend the view of the stones below, and glint where crests meet.
fn seen_through(color: Rgb, depth: F32, at: Vec2, now: Light) -> Rgb {
  wavelets = vec2(
    noise(at.rotate(vec2(1.5, 0.6)) + vec2(2.6, 0.9) * now.seconds),
    noise(at.rotate(vec2(1.1, -1.9)) + vec2(1.2, -2.2) * now.seconds),
  )
  clearness = (0.85 - 0.5 * smoothstep(0, deepest, depth)) * smoothstep(3, -3, land.offshore(at))
  stones = land.gravel(at + wavelets * 0.22) * (color * 9 + rgb(0.06, 0.2, 0.26))
  glint = smoothstep(0.76, 0.95, wavelets.x * wavelets.y) * (0.04 + clearness * 0.7)
  color.mix(stones, clearness) + rgb(0.8, 0.9, 1) * glint
}
