// The page: a canvas, on which the world is drawn at every frame.
import browser
import gpu
import graphics
import ./scene/scene { Scene }
import ./world

var screen: HTMLCanvasElement? = none
var has_gpu: Bool? = none

// A browser may take its GPU away, as after a long sleep, and then have none for a while.
task find_gpu {
  loop {
    @has_gpu = await gpu.start()
    if @has_gpu == true {
      await gpu.lost()
      @has_gpu = none
    }

    await sleep(2s)
  }
}

task play {
  run while @has_gpu == true and @screen is some(canvas)

  scene = Scene()
  var last_frame = await Window.next_frame()
  loop {
    now = await Window.next_frame()
    world.pass_time(now - last_frame)
    last_frame = now
    graphics.resize_to_display(canvas)
    world.resize(canvas.client_width, canvas.client_height)
    scene.draw(canvas, world.camera.shown(), world.valley, world.bodies)
  }
}

view Page() {
  <main>
    <canvas
      role="img"
      aria-label="A branching river seen from above. Six springs dye its water, and salmon follow the dyes upstream."
      on.mount={@screen = element}
    ></canvas>
    if @has_gpu == false { <p>"This page needs WebGPU."</p> }
  </main>
}
