// Draws the valley, from the ground up.
import browser
import graphics { Frame }
import shading { Camera2d, black }
import ../rules/valley { Valley }
import ./land { Land }
import ./light { Light }

// What stays on the GPU from frame to frame. It can all be made again if the GPU is lost.
pub type Scene { land: Land }

pub fn Scene.new() -> Scene { Scene { land: Land() } }

pub fn Scene.draw(self, canvas: HTMLCanvasElement, shown: Camera2d, valley: Valley) {
  var frame = Frame.new(canvas)
  now = Light(valley.now, shown.size.y / F32(frame.height))
  frame.render_to_screen(black, (edit pass) => {
    pass.camera = shown
    pass.fill(pixel => @land.ground_at(pixel.position_2d()).color(pixel.position_2d(), now))
  })
}
