// The sea, with its surf and the plume in which the river's dyes fan out and fade.
import graphics { RenderPass }
import shading { Rgb, Vec2, abs, exp, noise, rgb, sin, smoothstep, transparent, vec2 }
import ../rules/map
import ../rules/river { River }
import ../rules/scent { Scent }
import ./course
import ./dyes { Tint }
import ./land
import ./light { Light, rough_noise }
import ./surface

pub fn draw(edit pass: RenderPass, waters: River, sought: Tint, now: Light) {
  outflow = waters.at(map.mouth)
  (left, right) = (Tint.of(Scent.of(outflow.left)), Tint.of(Scent.of(outflow.right)))
  pass.fill_with_alpha(:sum, pixel => {
    at = pixel.position_2d()
    depth = land.offshore(at)
    if depth < -4 { return transparent }
    surface.contribution(open_water(at, depth, now) + plume(at, left, right, sought, now), depth, 1)
  })
}

fn open_water(at: Vec2, depth: F32, now: Light) -> Rgb {
  chop = rough_noise(at * vec2(0.5, 0.2) - vec2(now.seconds * 0.35, 0))
  body = rgb(0.012, 0.085, 0.1).mix(rgb(0.003, 0.016, 0.04), 1 - exp(depth * -0.17))
  crest = sin(depth * 1.5 + now.seconds * 1.2 + noise(at * 0.14) * 7)
  beside_mouth = smoothstep(7, 13, abs(at.y - course.river_mouth.y))
  surf = smoothstep(1.1, 1.6, crest + chop) * smoothstep(7, 0, depth) * beside_mouth
  body * (0.7 + chop * 0.6) + rgb(0.3, 0.38, 0.4) * surf * (0.3 + noise(at * 2.5))
}

// The threads spread like spokes from a point a little way up the estuary.
fn plume(at: Vec2, left: Tint, right: Tint, sought: Tint, now: Light) -> Rgb {
  eddy = noise(at * 0.2 + vec2(now.seconds * 0.25, 0)) - 0.5
  out = at - course.river_mouth - vec2(11, 0)
  across = out.y.atan2(-out.x) * 7 + eddy * out.length() * 0.11
  swirled = vec2((now.seconds * 2.2 - out.length()) * 1.4, across)
  thickness = smoothstep(8, 3, abs(across)) * smoothstep(34, 4, out.length()).powi(2)
  left.mix(right, smoothstep(-1, 1, across)).marbled(swirled, sought)
    * (thickness * (0.05 + 0.9 * dyes.billows(swirled).powi(2)))
}
