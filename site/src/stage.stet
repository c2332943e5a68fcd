// The canvas, with the springs' names and the gates' buttons standing on it.
import browser
import ./frames
import ./input
import ./labels { GateButton, SpringNames }
import ./rules/map { Gate }

pub view Stage() {
  <canvas
    role="img"
    aria-label="A branching river from above, in which salmon follow six dyes to their springs."
    tabindex="0"
    class.over-water={input.hovered is not none}
    on.mount={frames.draw_on(element)}
    on.pointerdown={input.press_pointer(event)}
    on.pointermove={input.move_pointer(event)}
    on.pointerup={input.lift_pointer(event)}
    on.pointercancel={input.cancel_pointer(event)}
    on.pointerleave={input.hover(none)}
    on.wheel.prevent={input.turn_wheel(event)}
    on.keydown={input.press_key(event)}
    on.blur={input.hover(none)}
  ></canvas>
  if frames.has_gpu == true {
    <SpringNames/>
    for gate in Gate.all { <GateButton gate={gate}/> }
    <KeyboardRing/>
  }
  if frames.has_gpu == false { <p class="alert no-gpu">"This page needs WebGPU."</p> }
}

// The style sheet shows this only while the keyboard has the canvas.
view KeyboardRing() {
  <span
    class="keyboard-ring"
    style.left="{input.keyboard_ring.x * 100}%"
    style.top="{input.keyboard_ring.y * 100}%"
  ></span>
  <p class="keys">
    "Shift and the arrows move the ring, and Enter drops or lifts a log there. The arrows alone pan, and + and − zoom."
  </p>
}
