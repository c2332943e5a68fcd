// Finds the GPU, and then in each frame moves the world and the camera on, and draws the picture.
import browser
import gpu
import graphics
import shading { Vec2, vec2 }
import ./clock
import ./input
import ./scene/scene { Scene, Viewpoint }
import ./story
import ./viewing
import ./world

pub var has_gpu: Bool? = none
var screen: HTMLCanvasElement? = none

live viewpoint = Viewpoint {
  shown: viewing.camera.shown(),
  ghost_log: input.ghost_log(world.valley.river, input.hovered),
  followed: viewing.followed_body,
}

pub fn draw_on(canvas: HTMLCanvasElement) { @screen = canvas }

// A browser may take its GPU away, as after a long sleep, and then have none for a while.
task find_gpu {
  loop {
    @has_gpu = await gpu.start()
    if @has_gpu == true {
      await gpu.lost()
      @has_gpu = none
    }

    await sleep(2s)
  }
}

task play {
  run while @has_gpu == true and @screen is some(canvas)

  scene = Scene()
  var last_frame = await Window.next_frame()
  loop {
    now = await Window.next_frame()
    graphics.resize_to_display(canvas)
    viewing.resize(canvas.client_width, canvas.client_height)

    // A hidden tab gets no frames, so the gap is limited.
    seconds = min(now - last_frame, 100.0) / 1000.0
    last_frame = now
    clock.pass_time(seconds)
    viewing.give_up_if_died_out()

    // The card grows and shrinks with its story, so it's measured once it has the latest.
    await next_draw()
    viewing.place_card(card_corner())
    viewing.move_camera(seconds)
    scene.draw(canvas, world.valley, world.bodies, world.logs, world.rings, @viewpoint)
  }
}

// The canvas starts at the window's top left, so their pixels are the same.
fn card_corner() -> Vec2 {
  card = story.card_box() else return Vec2.zero()
  vec2(F32(card.x + card.width), F32(card.y + card.height))
}
