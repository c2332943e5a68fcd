// The ground: hills, meadows, the beach and the river's gravel bed.
import gpu
import graphics { Sampler, Texture }
import shading {
  Camera2d, Quad, Rgb, Rgba, Vec2, abs, exp, floor, noise, rgb, rgba, saturate, smoothstep, vec2,
}
import ../rules/map { Reach }
import ./course
import ./light { Light, rough_noise }

// The land goes on for some way round the map, for windows of any shape.
pub const region = Camera2d { top_left: vec2(-40, -40), size: vec2(256, 180) }

const texels_across = 1024
const texels_down = 720

// The ground slopes down to a stream from this far away.
const valley_width = 24

// The shape of the land never changes, so it's worked out once and kept in a texture.
pub type Land { relief: Texture }

// `inland` is the distance from the nearest bank or shore, and is negative in a stream's bed.
pub data Ground { inland: F32, height: F32, sunlight: F32, lushness: F32 }

data Bed { at: Vec2, half_width: F32 }

pub fn Land.new() -> Land {
  banks = draw_banks(course.bed_half_width)
  relief = survey(shading.transparent, (edit pass) => pass.fill_with_alpha(:replace, pixel => {
    at = pixel.position_2d()
    toward_sun = at + light.sunward * 0.6
    height = height_at(at, inland_at(banks, at))
    rise = height_at(toward_sun, inland_at(banks, toward_sun)) - height
    rgba(inland_at(banks, at), height, saturate(0.55 - rise * 0.9), rough_noise(at * 0.09 + 7))
  }))

  Land { relief }
}

fn survey(background: Rgba, draw: fn(edit graphics.RenderPass)) -> Texture {
  sampler = Sampler { repeats: false, mipmaps: false }
  graphics.create_texture_by_drawing(texels_across, texels_down, background, (edit pass) => {
    pass.camera = region
    draw(edit pass)
  }, sampler: sampler)
}

// Each texel's red says how far inside the nearest bank it is.
pub fn draw_banks(half_width_of: fn(Reach) -> F32) -> Texture {
  beds = gpu.Buffer.of(course.places.map(place => Bed {
    at: course.middle_of(place).at,
    half_width: half_width_of(place.reach) * course.taper(place.reach, F32(place.row)),
  }))

  survey(
    rgba(-valley_width, 0, 0, 0),
    (edit pass) => pass.draw_quads(
      beds,
      :max,
      bed => Quad.square(bed.at, bed.half_width + valley_width),
      (pixel, bed) => rgba(bed.half_width - (pixel.position_2d() - bed.at).length(), 0, 0, 0),
    ),
  )
}

fn uv_of(at: Vec2) -> Vec2 { (at - region.top_left) / region.size }

pub fn inland_at(banks: Texture, at: Vec2) -> F32 { -max(banks.sample(uv_of(at)).r, offshore(at)) }

// About how far out to sea a point is. The coast curves in to a bay at the river's mouth.
pub fn offshore(at: Vec2) -> F32 {
  bay = 8 * exp(((at.y - 54) / 17).powi(2) * -1)
  11 + bay + noise(vec2(at.y * 0.07, 3)) * 8 + noise(at * 0.23) * 2.5 - at.x
}

// Ridges rise between the streams, and grow into mountains toward the east.
fn height_at(at: Vec2, inland: F32) -> F32 {
  ridges = 1 - abs(rough_noise(at * 0.06) * 2 - 1)
  crags = 1 - abs(rough_noise(at * 0.21) * 2 - 1)
  uplift = 5 + 12 * smoothstep(70, 180, at.x)
  (1 - (1 - saturate(inland / valley_width)).powi(2)) * uplift
    * (0.25 + ridges * 0.75 + crags * 0.2)
}

pub fn Land.ground_at(self, at: Vec2) -> Ground {
  texel = @relief.sample(uv_of(at))
  Ground { inland: texel.r, height: texel.g, sunlight: texel.b, lushness: texel.a }
}

pub const tree_line = 8

// Slopes that face the sun are warm, and the rest have only the blue of the sky.
pub fn Ground.daylight(self) -> Rgb { rgb(0.3, 0.42, 0.62).mix(rgb(1.55, 1.3, 1), @sunlight) }

pub fn Ground.color(self, at: Vec2, now: Light) -> Rgb {
  grain = rough_noise(at * 1.3) * 0.75 + noise(at.rotate(vec2(0.9, 0.4)) * vec2(11, 5)) * 0.25
  green = rgb(0.05, 0.085, 0.03).mix(rgb(0.075, 0.13, 0.035), now.spring)
  meadow = green.mix(rgb(0.062, 0.068, 0.028), now.autumn)
  turf = meadow.mix(rgb(0.016, 0.04, 0.028), smoothstep(0.3, 0.55, @lushness))
  upland = turf.mix(rgb(0.06, 0.07, 0.09), smoothstep(-2, 2, @height + grain * 2 - tree_line - 1))

  snow_line = shading.mix(15.5, -4, now.winter)
  snow = smoothstep(-0.5, 1.5, @height + (grain - @lushness) * 5 - snow_line)
  cover = (upland * (0.55 + grain * 0.9)).mix(rgb(0.2, 0.3, 0.5), snow)

  beach = smoothstep(-7, -1, offshore(at))
  bareness = smoothstep(0.5, -0.3, @inland - grain * 1.1 - beach * 2.5)
  cover.mix(gravel(at).mix(rgb(0.24, 0.2, 0.14) * (0.8 + grain * 0.4), beach), bareness)
    * @daylight()
}

pub fn gravel(at: Vec2) -> Rgb {
  stones = max(pebbles(at.rotate(vec2(1.3, 0.7))), pebbles(at.rotate(vec2(0.8, 2.1))) * 0.7)
  rgb(0.06, 0.062, 0.062).mix(rgb(0.15, 0.155, 0.15), stones)
}

// One round stone in each square of a grid, each of its own size and shade.
fn pebbles(at: Vec2) -> F32 {
  square = at.map(floor)
  (size, shade) = (noise(square), noise(square + 31))
  from_center = at - square - 0.5 + vec2(size - 0.5, shade - 0.5) * 0.25
  smoothstep(0.1, 0, from_center.length() - 0.1 - size * 0.25)
    * (0.3 + shade * 0.6 + from_center.dot(light.sunward))
}
