// Firs on the slopes, and alders along the water that turn with the seasons.
import gpu
import graphics { RenderPass }
import shading {
  Quad, Rgb, Rgba, Vec2, abs, black, fract, mix, noise, random, rgb, saturate, sin, smoothstep,
  vec2,
}
import ./course
import ./land { Land, region }
import ./light { Light, rough_noise, sunward }

// A tree may stand in each square of a grid over the land.
const columns = 128
const rows = 90

// A crown keeps this far from the highest flood, which surges, and spreads where streams meet.
const flood_margin = 0.7

// A square that has no tree has a radius of 0.
pub data Tree { at: Vec2, radius: F32, seed: F32, daylight: Rgb, is_alder: Bool }

pub fn plant(terrain: Land) -> gpu.Buffer<Tree> {
  flood_banks = land.draw_banks(course.flood_half_width)
  gpu.Buffer.filled_by(columns * rows, k => {
    square = vec2(F32(k % columns) + random(4 *% k), F32(k / columns) + random(4 *% k +% 1))
    at = region.top_left + region.size * square / vec2(columns, rows)
    (ground, seed, luck) = (terrain.ground_at(at), random(4 *% k +% 2), random(4 *% k +% 3))
    chance = (0.03 + smoothstep(0.36, 0.52, ground.lushness) * 0.9)
      * smoothstep(1.7, 2.6, min(ground.inland, -land.offshore(at) - 3))
      * smoothstep(1, -2.5, ground.height - land.tree_line)
    radius = 1 + seed * seed * 0.9
    is_above_floods = land.inland_at(flood_banks, at) > radius + flood_margin
    Tree {
      at,
      radius: if luck < chance and is_above_floods { radius } else { 0 },
      seed,
      daylight: ground.daylight(),
      is_alder: fract(seed * 37) < 0.04 + smoothstep(7, 2, ground.inland) * noise(at * 0.12),
    }
  })
}

pub fn draw(edit pass: RenderPass, trees: gpu.Buffer<Tree>, now: Light) {
  pass.draw_quads(
    trees,
    :alpha,
    tree => Quad {
      center: tree.at - sunward * tree.radius * 0.8,
      across: sunward * tree.radius * 1.8,
      down: sunward.perpendicular() * tree.radius * 1.1,
    },
    (pixel, _) => rgb(0, 0.004, 0.012)
      .with_alpha(smoothstep(0.5, 0.25, (pixel.uv - 0.5).length()) * 0.5),
  )
  pass.draw_quads(
    trees,
    :alpha,
    tree => Quad.square(tree.at + tree.sway(now), tree.radius),
    (pixel, tree) => if tree.is_alder {
      tree.alder(pixel.uv * 2 - 1, now)
    } else {
      tree.fir(pixel.uv * 2 - 1, now)
    },
  )
}

// Gusts roll in from the sea.
fn Tree.sway(self, now: Light) -> Vec2 {
  gust = noise(@at * 0.05 - vec2(now.seconds * 0.3, 0))
  vec2(sin(now.seconds * 1.7 + @seed * 9 - @at.x * 0.2) * gust * 0.12, 0)
}

// From above, a fir is a stack of ever smaller stars. `at` runs from -1 to 1 across the tree.
fn Tree.fir(self, at: Vec2, now: Light) -> Rgba {
  (angle, blur) = (at.y.atan2(at.x + 0.0001), now.pixel / @radius)
  lit = saturate(0.5 + at.normalize_or_zero().dot(sunward) * 0.5)
  needles = rgb(0.01, 0.05, 0.042).mix(rgb(0.035, 0.078, 0.03), fract(@seed * 13))
  frosted = needles.mix(rgb(0.22, 0.33, 0.5), now.winter * lit * lit * 0.8)
  var color = needles * 0.3, cover: F32 = 0
  for tier in 0..3 {
    spikes = abs(sin(angle * (5.5 - F32(tier)) + @seed * 40 + F32(tier)))
    inside = smoothstep(blur, -blur, at.length() - (0.92 - F32(tier) * 0.28) * (1 - spikes * 0.26))
    color = color.mix(frosted * ((0.3 + lit) * (0.55 + F32(tier) * 0.35)), inside)
    cover = max(cover, inside)
  }

  (color * @daylight).with_alpha(cover)
}

fn Tree.alder(self, at: Vec2, now: Light) -> Rgba {
  clumps = rough_noise(at * 3.2 + @seed * 90)
  relief = clumps - rough_noise(at * 3.2 + @seed * 90 + sunward * 0.25)
  lit = saturate(0.3 + at.dot(sunward) * 0.4 + clumps * 0.5 + relief * 1.3)
  green = rgb(0.05, 0.11, 0.025).mix(rgb(0.13, 0.2, 0.05), now.spring)
  turned = rgb(0.24, 0.14, 0.018).mix(rgb(0.19, 0.045, 0.015), fract(@seed * 13))
  leaves =
    green.mix(turned, saturate(now.autumn * 2 - @seed * 0.8)).mix(rgb(0.26, 0.32, 0.5), now.winter)
  outside = (at.length() - 0.58 - clumps * 0.4) * @radius
  bareness = now.winter * smoothstep(0.55, 0.35, clumps)
  (leaves * @daylight * (0.15 + lit * lit * 1.3)).with_alpha(now.coverage(outside) * (1 - bareness))
}
