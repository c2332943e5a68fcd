// Rings on the water. A small one marks each whiff, a white one each leap, and a wide one in the
// color of its home marks a fish that has found it.
import gpu
import graphics { RenderPass }
import math { tau }
import shading { Quad, Rgba, Vec2, abs, smoothstep, sqrt, white }
import ../rules/climb { Activity }
import ../rules/life { Life }
import ./dyes { Tint }
import ./light { Light }
import ./swimmers { Swimmers }

// `age` runs from 0 to 1, by which time the ring has spread to its `radius`.
data Ring { at: Vec2, tint: Tint, radius: F32, whiteness: F32, age: F32 = 0 }

pub type Ripples { rings: List<Ring> = [] }

pub fn Ripples.new() -> Ripples { Ripples {} }

// Call this after each of the valley's ticks.
pub fn Ripples.catch_up(edit self, lives: [Life], bodies: Swimmers) {
  for edit ring in @rings { ring.age += 0.04 / ring.radius }
  @rings.retain(ring => ring.age < 1)
  @rings.append(lives.filter_map(life => ring_from(life, bodies)))
}

fn ring_from(life: Life, bodies: Swimmers) -> Ring? {
  :climbing(climber) = life.stage else return none
  (radius, whiteness) = try ring_style(climber.activity, life.is_due())
  body = try bodies.body_of(life)
  Ring { at: body.at + body.heading, tint: body.tint, radius, whiteness }
}

table ring_style(activity: Activity, has_just_ended: Bool) -> (F32, F32)? {
  :casting         | true => (1.5, 0.3)
  :leaping         | true => (2.2, 1)
  :spawning(:home) | true => (5.5, 0.1)
  _                | _    => none
}

pub fn Ripples.draw(self, edit pass: RenderPass, now: Light) {
  pass.draw_quads(
    gpu.Buffer.of(@rings),
    :add,
    ring => Quad.square(ring.at, ring.radius + 0.5),
    (pixel, ring) => ring.color(pixel.position_2d() - ring.at, now),
  )
}

fn Ring.color(self, offset: Vec2, now: Light) -> Rgba {
  (distance, spread, width) = (offset.length(), @radius * sqrt(@age), 0.06 + now.pixel)
  crests = smoothstep(width, 0, abs(distance - spread))
    + smoothstep(width, 0, abs(distance - spread * 0.7)) * 0.4
  glow = smoothstep(spread + width, 0, distance) * 0.25
  around = offset.y.atan2(offset.x + 0.0001) / tau + 0.5
  @tint.banded(around).mix(white, @whiteness).with_alpha((crests + glow) * (1 - @age).powi(2) * 0.8)
}

pub const marker_radius = 2.4

// A ring that stays round the fish that the viewer is following.
pub fn draw_marker(edit pass: RenderPass, at: Vec2, now: Light) {
  pass.draw_quads(
    gpu.Buffer.of([at]),
    :alpha,
    center => Quad.square(center, 3),
    (pixel, center) => {
      off_ring = abs((pixel.position_2d() - center).length() - marker_radius)
      white.with_alpha(now.coverage(off_ring - now.pixel) * 0.9)
    },
  )
}
