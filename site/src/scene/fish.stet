// A salmon from above. Its flanks have the colors of the blend that it remembers, and it grows
// thinner as it burns its fat.
import gpu
import graphics { RenderPass }
import math { pi }
import shading {
  Quad, Rgb, Rgba, Vec2, abs, black, direction, mix, noise, rgb, saturate, sin, smoothstep, sqrt,
  vec2, white,
}
import ../rules/life { Life }
import ../rules/valley { Valley, most_fat }
import ./light { Light, sunward }
import ./paths
import ./swimmers { Body, Swimmers }

const silver = rgb(0.8, 0.86, 0.9)
const ink = rgb(0.004, 0.008, 0.016)
const fry_drawn_per_nest = 5

// `size` is half its length. The rest run from 0 to 1, and `lift` is its height in a leap.
pub data Fish {
  body: Body,
  size: F32 = 1.6,
  plumpness: F32 = 1,
  lift: F32 = 0,
  pallor: F32 = 0,
  opacity: F32 = 1,
}

pub fn Fish.is_in_air(self) -> Bool { @lift > 0 }

pub fn all_in(world: Valley, bodies: Swimmers) -> List<Fish> {
  var all = List<Fish>()
  for life in world.lives {
    if bodies.body_of(life) is some(body) { all.append(fish_for(life, body)) }
  }

  all
}

pub fn draw(edit pass: RenderPass, all: [Fish], now: Light) {
  buffer = gpu.Buffer.of(all)
  pass.draw_quads(
    buffer,
    :alpha,
    fish => fish.shadow_quad(),
    (pixel, fish) => fish.shadow(pixel.uv),
  )
  pass.draw_quads(buffer, :alpha, fish => fish.quad(), (pixel, fish) => fish.color(pixel.uv, now))
}

fn fish_for(life: Life, body: Body) -> List<Fish> {
  progress = paths.progress_of(life)
  match life.stage {
    :at_sea(_) => {
      depth = smoothstep(30, 300, F32(life.ticks - life.ticks_done))
      opacity = smoothstep(0, 90, F32(life.ticks_done)) * (1 - depth * 0.55)
      [Fish { body, size: 1.6 - depth * 0.5, pallor: depth * 0.2, opacity }]
    }
    :climbing(climber) => {
      lift: F32 = if climber.activity == :leaping { sin(progress * pi) } else { 0 }
      [Fish { body, plumpness: F32(climber.salmon.fat) / most_fat, lift }]
    }
    :eggs(_) if progress < 0.2 => [
      Fish { body, plumpness: 0, pallor: progress * 5, opacity: 1 - progress * 5 },
    ]
    :fry(_, _) => shoal(body, 1)
    :smolts(_) => shoal(body, 1 - progress * progress)
    else => []
  }
}

fn shoal(leader: Body, opacity: F32) -> List<Fish> {
  List.filled_by(fry_drawn_per_nest, k => {
    offset = direction(F32(k) * 2.4 + leader.stroke * 0.03) * (sqrt(F32(k) + 0.3) * 0.5)
    body = Body { ..leader, at: leader.at + offset, stroke: leader.stroke * 1.5 + F32(k) }
    Fish { body, size: 0.55, pallor: 0.25, opacity }
  })
}

fn Fish.quad(self) -> Quad {
  forward = @body.heading * (@size * 1.2 * (1 + @lift * 0.5))
  Quad { center: @body.at, across: forward, down: forward.perpendicular() * 0.5 }
}

fn Fish.shadow_quad(self) -> Quad {
  Quad { ..@quad(), center: @body.at - sunward * @size * (0.2 + @lift * 1.1) }
}

// A point on the fish as if it lay straight. Its tail is at x = -1, and its nose at x = 1.
fn Fish.straightened(self, uv: Vec2) -> Vec2 {
  at = (uv - 0.5) * vec2(2.4, 1.2)
  vec2(at.x, at.y - sin(@body.stroke + at.x * 2.6) * (0.02 + (1 - at.x).powi(2) * 0.045))
}

fn Fish.girth_at(self, x: F32) -> F32 {
  snout = sqrt(saturate(1 - (max(x - 0.25, 0) / 0.75).powi(2)))
  mix(0.04, mix(0.17, 0.28, @plumpness), smoothstep(-0.9, 0.25, x)) * snout
}

fn Fish.outside_body(self, at: Vec2) -> F32 {
  max(abs(at.y) - @girth_at(at.x), abs(at.x - 0.1) - 0.9)
}

fn Fish.outside_fins(self, at: Vec2) -> F32 {
  side = abs(at.y)
  tail = max(side - (-0.62 - at.x) * 0.65, -0.88 - side * 0.55 - at.x)
  out = side - @girth_at(0.4)
  pectoral = max(abs(at.x - 0.42 + out * 1.1) - 0.1 + out * 0.62, -0.05 - out)
  min(tail, pectoral)
}

fn Fish.shadow(self, uv: Vec2) -> Rgba {
  black.with_alpha(smoothstep(0.16, -0.1, @outside_body(@straightened(uv))) * 0.6 * @opacity)
}

// The back is speckled, and gleams along the spine.
fn Fish.skin(self, at: Vec2, flank: Rgb, now: Light) -> Rgb {
  roundness = saturate(1 - (at.y / max(@girth_at(at.x), 0.01)).powi(2))
  head = smoothstep(0.52, 0.6, at.x - at.y * at.y * 2)
  speckle = smoothstep(0.68, 0.8, noise(at.rotate(vec2(17, 9)))) * smoothstep(0.1, 0.04, now.pixel)
  eye = now.coverage(
    (vec2(at.x - 0.78, abs(at.y) - @girth_at(0.78) * 0.8).length() - 0.028) * @size
  )
  scales = (flank * (1 - speckle * 0.6)).mix(flank.mix(silver, 0.6) * 0.75, head)
  (scales * (0.6 + sqrt(roundness) * 0.55) + white * (roundness.powi(8) * 0.1)).mix(ink, eye)
}

fn Fish.color(self, uv: Vec2, now: Light) -> Rgba {
  at = @straightened(uv)
  (body, fins) = (@outside_body(at) * @size, @outside_fins(at) * @size)
  flank =
    @body.tint.banded((0.58 - at.x - abs(at.y) * 0.5) / 1.15).mix(silver, 0.06 + @pallor * 0.9)
  painted = (flank.mix(silver, 0.3) * 0.8).mix(@skin(at, flank, now), now.coverage(body))

  // A dark outline keeps a fish in sight when it's in water of its own color.
  outside = min(body, fins)
  outline = (0.02 + now.pixel * 0.8) * saturate(@size - 0.5)
  ink.mix(painted, now.coverage(outside)).with_alpha(now.coverage(outside - outline) * @opacity)
}
