// The time and the season, which every shader is given, and a few formulas that they share.
import shading { Vec2, abs, fract, noise, smoothstep, vec2 }
import ../rules/calendar

// The sun is low in the northwest, over the sea.
pub const sunward = vec2(-0.75, -0.66)

// `seconds` starts again every hour, before an F32 gets too coarse for smooth motion. `pixel` is a
// pixel's width in the map's units. The seasons fade in and out, from 0 to 1.
pub data Light { seconds: F32, pixel: F32, autumn: F32, winter: F32, spring: F32 }

pub fn Light.new(tick: Int, pixel: F32) -> Light {
  year = F32(tick % calendar.ticks_per_year) / calendar.ticks_per_year
  Light {
    seconds: F32(tick % (3600 * calendar.ticks_per_second)) / calendar.ticks_per_second,
    pixel,
    autumn: nearness(year, 0.03, 0.26),
    winter: nearness(year, 0.26, 0.17),
    spring: nearness(year, 0.48, 0.22),
  }
}

fn nearness(year: F32, peak: F32, reach: F32) -> F32 {
  smoothstep(reach, reach * 0.3, abs(fract(year - peak + 0.5) - 0.5))
}

// How much of a pixel a shape covers, given how far the pixel is outside its edge.
pub fn Light.coverage(self, outside: F32) -> F32 {
  smoothstep(@pixel * 0.7, @pixel * -0.7, outside)
}

// Noise at three scales. Each is turned, which hides the grid that it's made on.
pub fn rough_noise(at: Vec2) -> F32 {
  noise(at) * 0.57
    + noise(at.rotate(vec2(1.7, 1.2))) * 0.29
    + noise(at.rotate(vec2(1.6, 4.1))) * 0.14
}
