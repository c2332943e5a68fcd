// The canvas, with the springs' names and the gates' buttons standing on it.
import browser
import gpu
import graphics
import page
import shading { Vec2, saturate, vec2 }
import extra/gestures
import ./clock
import ./rules/map { Gate, Reach }
import ./rules/river { GateState }
import ./rules/springs
import ./scene/course
import ./scene/scene { Scene }
import ./scene/timber
import ./viewing
import ./world

// A key moves the sight by this many pixels.
const sight_step = 6

// Fingers seldom lift together, so the last one of a pinch has to go this far to make a drag.
const pinch_slack = 24.0

// A view is a close-up if it has more pixels than this to a unit of the map.
const close_up_scale = 6

var screen: HTMLCanvasElement? = none
var has_gpu: Bool? = none
var pointers = gestures.Pointers()
var slack_left = 0.0

// Where the keyboard points, in shares of the canvas's width and height.
var sight = vec2(0.5, 0.5)

// A browser may take its GPU away, as after a long sleep, and then have none for a while.
task find_gpu {
  loop {
    @has_gpu = await gpu.start()
    if @has_gpu == true {
      await gpu.lost()
      @has_gpu = none
    }

    await sleep(2s)
  }
}

task play {
  run while @has_gpu == true and @screen is some(canvas)

  scene = Scene()
  var last_frame = await Window.next_frame()
  loop {
    now = await Window.next_frame()
    graphics.resize_to_display(canvas)
    viewing.resize(canvas.client_width, canvas.client_height)

    // A hidden tab gets no frames, so the gap is limited.
    seconds = min(now - last_frame, 100.0) / 1000.0
    last_frame = now
    clock.pass_time(seconds)
    viewing.give_up_if_died_out()

    // The card grows and shrinks with its story, so it's measured once it has the latest.
    await next_draw()
    viewing.place_card(card_corner())
    viewing.move_camera(seconds)
    scene.draw(canvas, world.valley, world.bodies, world.logs, world.rings, world.viewpoint)
  }
}

// The canvas starts at the window's top left, so their pixels are the same.
fn card_corner() -> Vec2 {
  card = page.rect(".story") else return Vec2.zero()
  vec2(F32(card.x + card.width), F32(card.y + card.height))
}

fn pixel_of(event: PointerEvent) -> Vec2 { vec2(F32(event.x), F32(event.y)) }

fn press_pointer(event: PointerEvent) {
  @pointers.press(event)
  @slack_left = 0.0
}

fn move_pointer(event: PointerEvent) {
  if @pointers.move(event) is some(motion) {
    distance = motion.dx.hypot(motion.dy)
    @slack_left = if motion.pointer_count > 1 { pinch_slack } else { @slack_left - distance }
    if @slack_left > 0.0 { viewing.zoom(motion) } else { viewing.steer(motion) }
  }

  world.hover(if event.touch { none } else { pixel_of(event) })
}

// A key that's held down would drop and lift the log over and over.
pub fn is_log_key(event: KeyEvent) -> Bool {
  claim if result { event.key == "Enter" }

  event.key == "Enter" and not event.repeat
}

table direction_of(key: Str) -> Vec2? {
  "ArrowLeft"  => vec2(-1, 0)
  "ArrowRight" => vec2(1, 0)
  "ArrowUp"    => vec2(0, -1)
  "ArrowDown"  => vec2(0, 1)
  else         => none
}

fn press_key(event: KeyEvent) {
  frame = viewing.camera.frame
  if is_log_key(event) {
    world.touch(@sight * frame)
  } else if event.shift and direction_of(event.key) is some(direction) {
    @sight = (@sight + direction * sight_step / frame).map(saturate)
    world.hover(@sight * frame)
  } else if gestures.key(event, F64(frame.x), F64(frame.y)) is some(motion) {
    if direction_of(event.key) is none { viewing.zoom(motion) } else { viewing.steer(motion) }
  }
}

pub view Stage() {
  <canvas
    role="img"
    aria-label="A branching river from above, in which salmon follow six dyes to their springs."
    tabindex="0"
    class.over-water={world.hovered is not none}
    on.mount={@screen = element}
    on.pointerdown={if event.button == 0 { press_pointer(event) }}
    on.pointermove={move_pointer(event)}
    on.pointerup={if @pointers.lift(event) { world.touch(pixel_of(event)) }}
    on.pointercancel={@pointers.cancel(event)}
    on.pointerleave={world.hover(none)}
    on.wheel.prevent={viewing.zoom(gestures.wheel(event, always_zooms: true))}
    on.keydown={press_key(event)}
    on.blur={world.hover(none)}
  ></canvas>
  if @has_gpu == true {
    <SpringNames/>
    for gate in Gate.all { <GateButton gate={gate}/> }
    <Sight/>
  }
  if @has_gpu == false { <p class="alert no-gpu">"This page needs WebGPU."</p> }
}

// The style sheet shows this only while the keyboard has the canvas.
view Sight() {
  <span class="sight" style.left="{@sight.x * 100}%" style.top="{@sight.y * 100}%"></span>
  <p class="keys">
    "Shift and the arrows move the ring, and Enter drops or lifts a log there. The arrows alone pan, and + and − zoom."
  </p>
}

// While a fish is followed from close by, each name stands past its spring, where she never goes.
view SpringNames() {
  live is_close_up =
    viewing.followed is not none and viewing.camera.pixels_per_unit() > close_up_scale

  for reach in Reach.all {
    :spring(dye) = reach.head() else continue
    at = viewing.camera.to_pixel(course.station(reach, 0).at + vec2(3.2, 0))
    <span
      class="spring-name {dye.name}"
      class.close-up={@is_close_up}
      style.left="{at.x}px"
      style.top="{at.y}px"
    >
      "{dye.label} "<small>"{springs.percent_at(dye, world.valley.now)}%"</small>
    </span>
  }
}

// Where a gate's button stands in relation to it, so that it hides no water.
table button_offset(gate: Gate) -> Vec2 {
  :snow    => vec2(0, -6.2)
  :iron    => vec2(8.5, 2)
  :long    => vec2(3, -6)
  :heather => vec2(0, 6.2)
}

table words_for(state: GateState) -> Str {
  :shut    => "Shut"
  :open    => "Open"
  :too_low => "Open, too low"
}

// The style sheet has the last word on where a button stands, so this measures it.
fn is_in_sight(gate: Gate) -> Bool {
  button = page.rect(".gate.{gate.name}") else return false
  picture = page.rect("canvas") else return false
  (x, y) = (button.x + button.width / 2.0, button.y + button.height / 2.0)
  covers(picture, x, y) and not (page.rect(".story") is some(card) and covers(card, x, y))
}

fn covers(box: page.Rect, x: F64, y: F64) -> Bool {
  box.x <= x <= box.x + box.width and box.y <= y <= box.y + box.height
}

// Enter and Space click a button too, but the browser doesn't count those clicks.
fn is_by_pointer(click: PointerEvent) -> Bool {
  claim result == (click.click_count > 0)

  click.click_count > 0
}

// A button that goes out of sight keeps the focus, so that its keys aren't passed to the river.
view GateButton(gate: Gate) {
  var is_tab_stop = true
  live at = viewing.camera.to_pixel(timber.gate_station(gate).at + button_offset(gate))
  live state = world.valley.river.state_of(gate)
  live verb = if @state == :shut { "Open" } else { "Shut" }

  task watch {
    restart on viewing.camera, viewing.family, @state

    await next_draw()
    @is_tab_stop = is_in_sight(gate)
  }

  <button
    class="gate small {gate.name} {@state.name}"
    style.left="{@at.x}px"
    style.top="{@at.y}px"
    aria-label="{gate.label}: {words_for(@state)}"
    title="{@verb} the {gate.label}"
    tabindex={if @is_tab_stop { 0 } else { -1 }}
    on.click={if is_by_pointer(event) or is_in_sight(gate) { world.work_gate(gate) }}
  >
    {words_for(@state)}
  </button>
}
