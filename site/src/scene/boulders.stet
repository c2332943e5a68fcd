// Boulders line the rapids, so that those can still be found when a log has calmed them, and a
// ring of them stands round each spring.
import gpu
import graphics { RenderPass }
import shading { Quad, Rgba, Vec2, black, direction, noise, random, rgb, saturate, smoothstep }
import ../rules/map { Place }
import ./course
import ./light { Light, rough_noise, sunward }

pub data Boulder { at: Vec2, radius: F32 }

pub fn scatter() -> gpu.Buffer<Boulder> {
  spots = course.places.flat_map(spots_by)
  gpu.Buffer.of(List.filled_by(spots.size, k => Boulder {
    at: spots[k] + direction(F32(k) * 2.4) * 0.45,
    radius: 0.55 + random(k).powi(2) * 0.7,
  }))
}

fn spots_by(place: Place) -> List<Vec2> {
  (middle, bank) = (course.middle_of(place), course.bed_half_width(place.reach) + 0.3)
  if place.is_rapids() { return [middle.beside(-bank), middle.beside(bank)] }
  if place.row > 0 or place.reach.head() is not :spring(_) { return [] }
  List.filled_by(7, k => middle.at + middle.upstream.rotate(direction(F32(k - 3) * 0.6)) * 1.9)
}

pub fn draw(edit pass: RenderPass, boulders: gpu.Buffer<Boulder>, now: Light) {
  pass.draw_quads(
    boulders,
    :premultiplied,
    boulder => Quad.square(boulder.at, boulder.radius * 1.8),
    (pixel, boulder) => boulder.color(pixel.position_2d(), now),
  )
}

fn Boulder.color(self, at: Vec2, now: Light) -> Rgba {
  offset = (at - @at) / @radius
  shadow = black.with_alpha(smoothstep(1.35, 0.7, (offset + sunward * 0.4).length()) * 0.7)
  lit = saturate(offset.dot(sunward) * 0.45 + rough_noise(offset * 1.8 + @at) * 0.8)
  stone =
    rgb(0.025, 0.035, 0.055).mix(rgb(0.26, 0.25, 0.24).mix(rgb(0.4, 0.48, 0.62), now.winter), lit)
  outside = (offset.length() - 0.75 - noise(offset * 1.3 + @at) * 0.45) * @radius
  shadow.mix(stone.opaque(), now.coverage(outside))
}
