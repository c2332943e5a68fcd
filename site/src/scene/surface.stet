// The sea and the streams are first drawn into one texture, where they run together like drops.
// Each adds a weight that grows steeply with its depth, and its color times that weight. So the
// weights' logarithm is a depth that rounds off every junction, and the colors blend there.
import shading { Rgb, Rgba, Vec2, exp, ln, noise, rgb, smoothstep, vec2 }
import ./light { Light }

const steepness = 1.7
const deepest = 1.6

pub const clear_water = rgb(0.002, 0.016, 0.026)

// `depth` is the distance in from the water's edge, and is negative on the bank.
pub fn contribution(color: Rgb, depth: F32, presence: F32) -> Rgba {
  color.opaque() * (exp(min(depth, deepest) * steepness) * presence)
}

// Lays the water over the ground, which shows through in the shallows and is damp beside them.
pub fn flood(ground: Rgb, sum: Rgba, at: Vec2, now: Light) -> Rgb {
  if sum.a < 0.1 { return ground }
  color = sum.rgb() / sum.a
  depth = ln(sum.a) / steepness + (noise(at * 0.8) - 0.5) * 0.45
  bank =
    ground * (1 - 0.5 * smoothstep(-0.6, 0, depth)) + color * smoothstep(-1.1, 0.3, depth) * 0.07
  bed = ground * (color * 2 + rgb(0.2, 0.36, 0.4))
  lapping = smoothstep(0.25, 0, depth) * noise(at * 0.9 + vec2(now.seconds * 1.5, 0))
  water = bed.mix(color, 0.35 + 0.6 * smoothstep(0, 1, depth)) + rgb(0.1, 0.14, 0.15) * lapping
  bank.mix(water, now.coverage(-depth))
}
