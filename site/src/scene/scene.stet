// Draws the valley, from the ground up.
import browser
import gpu
import graphics { Frame }
import shading { Camera2d, black, transparent }
import ../rules/map { Place }
import ../rules/valley { Valley }
import ./boulders { Boulder }
import ./driftwood { Driftwood }
import ./dyes
import ./fish
import ./forest { Tree }
import ./land { Land }
import ./light { Light }
import ./nests
import ./ripples { Ripples }
import ./sea
import ./streams
import ./surface
import ./swimmers { Body, Swimmers }
import ./timber
import ./weather

// What stays on the GPU from frame to frame. It can all be made again if the GPU is lost.
pub type Scene { land: Land, trees: gpu.Buffer<Tree>, boulders: gpu.Buffer<Boulder> }

pub fn Scene.new() -> Scene {
  terrain = Land()
  Scene { land: terrain, trees: forest.plant(terrain), boulders: boulders.scatter() }
}

// What the viewer brings to the picture. `ghost_log` is where the pointer would drop a log.
pub data Viewpoint { shown: Camera2d, ghost_log: Place?, followed: Body? }

pub fn Scene.draw(
  self,
  canvas: HTMLCanvasElement,
  valley: Valley,
  bodies: Swimmers,
  logs: Driftwood,
  rings: Ripples,
  viewpoint: Viewpoint,
) {
  shown = viewpoint.shown
  var frame = Frame.new(canvas)
  now = Light(valley.now, shown.size.y / F32(frame.height))
  sought = viewpoint.followed?.tint else dyes.all_dyes
  water = frame.render_to_texture(frame.width, frame.height, transparent, (edit pass) => {
    pass.camera = shown
    sea.draw(edit pass, valley.river, sought, now)
    streams.draw(edit pass, valley, sought, now)
  })

  all_fish = fish.all_in(valley, bodies)
  frame.render_to_screen(black, (edit pass) => {
    pass.camera = shown
    pass.fill(pixel => {
      at = pixel.position_2d()
      surface.flood(@land.ground_at(at).color(at, now), water.sample(pixel.uv), at, now)
    })

    boulders.draw(edit pass, @boulders, now)
    forest.draw(edit pass, @trees, now)
    weather.draw(edit pass, now)
    nests.draw(edit pass, valley.lives, now)
    rings.draw(edit pass, now)
    fish.draw(edit pass, all_fish.filter(one => not one.is_in_air()), now)
    timber.draw(edit pass, valley.river, logs, viewpoint.ghost_log, now)
    fish.draw(edit pass, all_fish.filter(one => one.is_in_air()), now)
    if viewpoint.followed is some(body) { ripples.draw_marker(edit pass, body.at, now) }
  })
}
