// The canvas, with the springs' names and the gates' buttons standing on it.
import browser
import gpu
import graphics
import shading { Vec2, vec2 }
import extra/gestures
import ./rules/map { Gate, Reach }
import ./scene/course
import ./scene/scene { Scene }
import ./scene/timber
import ./world

var screen: HTMLCanvasElement? = none
var has_gpu: Bool? = none
var pointers = gestures.Pointers()

// A browser may take its GPU away, as after a long sleep, and then have none for a while.
task find_gpu {
  loop {
    @has_gpu = await gpu.start()
    if @has_gpu == true {
      await gpu.lost()
      @has_gpu = none
    }

    await sleep(2s)
  }
}

task play {
  run while @has_gpu == true and @screen is some(canvas)

  scene = Scene()
  var last_frame = await Window.next_frame()
  loop {
    now = await Window.next_frame()
    graphics.resize_to_display(canvas)
    world.resize(canvas.client_width, canvas.client_height)
    world.pass_time(now - last_frame)
    last_frame = now
    scene.draw(canvas, world.valley, world.bodies, world.rings, world.viewpoint)
  }
}

fn pixel_of(event: PointerEvent) -> Vec2 { vec2(F32(event.x), F32(event.y)) }

fn move_pointer(event: PointerEvent) {
  if @pointers.move(event) is some(motion) { world.steer(motion) }
  world.hover(if event.touch { none } else { pixel_of(event) })
}

pub view Stage() {
  <canvas
    role="img"
    aria-label="A branching river from above, in which salmon follow six dyes to their springs."
    tabindex="0"
    class.over-water={world.hovered is not none}
    on.mount={@screen = element}
    on.pointerdown={if event.button == 0 { @pointers.press(event) }}
    on.pointermove={move_pointer(event)}
    on.pointerup={if @pointers.lift(event) { world.touch(pixel_of(event)) }}
    on.pointercancel={@pointers.cancel(event)}
    on.pointerleave={world.hover(none)}
    on.wheel.prevent={world.steer(gestures.wheel(event, always_zooms: true))}
    on.keydown={
      frame = world.camera.frame.to_f64()
      if gestures.key(event, frame.x, frame.y) is some(motion) { world.steer(motion) }
    }
  ></canvas>
  if @has_gpu == true {
    <SpringNames/>
    for gate in Gate.all { <GateButton gate={gate}/> }
  }
  if @has_gpu == false { <p class="alert no-gpu">"This page needs WebGPU."</p> }
}

view SpringNames() {
  for reach in Reach.all {
    :spring(dye) = reach.head() else continue
    at = world.camera.to_pixel(course.station(reach, 0).at + vec2(3.2, 0))
    <span class="spring-name" style.left="{at.x}px" style.top="{at.y}px">{dye.label}</span>
  }
}

// Where a gate's button stands in relation to it, so that it hides no water.
table button_offset(gate: Gate) -> Vec2 {
  :snow    => vec2(0, -6.2)
  :iron    => vec2(8.5, 2)
  :long    => vec2(3, -6)
  :heather => vec2(0, 6.2)
}

view GateButton(gate: Gate) {
  live at = world.camera.to_pixel(timber.gate_station(gate).at + button_offset(gate))
  live verb = if world.valley.river.is_open(gate) { "Shut" } else { "Open" }

  <button
    class="gate small"
    class.open={world.valley.river.is_open(gate)}
    style.left="{@at.x}px"
    style.top="{@at.y}px"
    aria-label="{@verb} the {gate.label}"
    on.click={world.toggle(gate)}
  >
    {@verb}
  </button>
}
