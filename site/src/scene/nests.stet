// A nest is a dark hollow in the gravel, with a clutch of eggs in it.
import gpu
import graphics { RenderPass }
import shading { Quad, Rgba, Vec2, direction, rgb, smoothstep, sqrt }
import ../rules/life { Life }
import ./light { Light, sunward }
import ./paths

const eggs_drawn = 11
const egg_radius = 0.2

data Nest { at: Vec2, opacity: F32 }

pub fn draw(edit pass: RenderPass, lives: [Life], now: Light) {
  pass.draw_quads(
    gpu.Buffer.of(lives.filter_map(nest_of)),
    :alpha,
    nest => Quad.square(nest.at, 1.4),
    (pixel, nest) => nest.color(pixel.position_2d() - nest.at, now),
  )
}

fn nest_of(life: Life) -> Nest? {
  :eggs(place) = life.stage else return none
  progress = paths.progress_of(life)
  opacity = smoothstep(0, 0.06, progress) * smoothstep(1, 0.96, progress)
  Nest { at: paths.at_nest(life, place).at, opacity }
}

fn Nest.color(self, offset: Vec2, now: Light) -> Rgba {
  var color = rgb(0.012, 0.01, 0.01).with_alpha(smoothstep(1.4, 0.6, offset.length()) * 0.85)
  for k in 0..eggs_drawn {
    on_egg = offset - direction(F32(k) * 2.4 + @at.x) * (sqrt(F32(k)) * 0.23)
    gleam = smoothstep(egg_radius, 0, (on_egg - sunward * 0.07).length())
    egg = rgb(0.95, 0.2, 0.03).mix(rgb(1, 0.62, 0.25), gleam)
    color = color.mix(egg.opaque(), now.coverage(on_egg.length() - egg_radius))
  }

  color.rgb().with_alpha(color.a * @opacity)
}
