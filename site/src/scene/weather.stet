// The shadows of clouds, and the mist in which the land ends.
import graphics { RenderPass }
import shading { noise, rgb, smoothstep, vec2, Vec2 }
import ./course { map_size }
import ./light { Light, rough_noise }

pub fn draw(edit pass: RenderPass, now: Light) {
  pass.fill_with_alpha(:premultiplied, pixel => {
    at = pixel.position_2d()
    cloud = rough_noise(at * 0.022 - vec2(0.02, 0.006) * now.seconds)
    beyond_map = ((at - map_size / 2).abs() - map_size * 0.42).max(Vec2.zero()).length()
    mist = smoothstep(4, 44, beyond_map + cloud * 10)
    shade = smoothstep(0.5, 0.75, cloud) * 0.28
    (rgb(0.018, 0.034, 0.05) * mist).with_alpha(mist + shade * (1 - mist))
  })
}
