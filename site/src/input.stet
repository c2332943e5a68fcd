// What the pointers and the keys do on the picture.
import shading { Vec2, saturate, vec2 }
import extra/gestures
import ./rules/map { Place }
import ./rules/river { River }
import ./scene/timber { Target }
import ./viewing
import ./world

// A key moves the keyboard's ring by this many pixels.
const ring_step = 6

// Fingers seldom lift together, so the last one of a pinch has to go this far to make a drag.
const pinch_slack = 24.0

var pointers = gestures.Pointers()
var slack_left = 0.0

// Where the keyboard points, in shares of the canvas's width and height.
pub var keyboard_ring = vec2(0.5, 0.5)

var hovered_pixel: Vec2? = none
pub live hovered = if @hovered_pixel is some(pixel) { target_at(pixel) } else { none }

pub fn hover(pixel: Vec2?) { @hovered_pixel = pixel }

// Where a touch would drop a log, which the picture shows faintly.
pub fn ghost_log(waters: River, pointed_at: Target?) -> Place? {
  :bed(place) = try pointed_at else return none
  if waters.logs_in_hand() == 0 { return none }
  if waters.log_touched_at(place) is none { river.lodging_place(place) } else { none }
}

fn target_at(pixel: Vec2) -> Target? { timber.target_at(world.logs, viewing.camera.to_map(pixel)) }

fn touch(pixel: Vec2) {
  if target_at(pixel) is some(target) { world.touch(target) }
}

// ## Pointers

fn pixel_of(event: PointerEvent) -> Vec2 { vec2(F32(event.x), F32(event.y)) }

pub fn press_pointer(event: PointerEvent) {
  if event.button != 0 { return }
  @pointers.press(event)
  @slack_left = 0.0
}

pub fn move_pointer(event: PointerEvent) {
  if @pointers.move(event) is some(motion) {
    distance = motion.dx.hypot(motion.dy)
    @slack_left = if motion.pointer_count > 1 { pinch_slack } else { @slack_left - distance }
    if @slack_left > 0.0 { viewing.zoom(motion) } else { viewing.steer(motion) }
  }

  hover(if event.touch { none } else { pixel_of(event) })
}

pub fn lift_pointer(event: PointerEvent) {
  if @pointers.lift(event) { touch(pixel_of(event)) }
}

pub fn cancel_pointer(event: PointerEvent) { @pointers.cancel(event) }

pub fn turn_wheel(event: PointerEvent) { viewing.zoom(gestures.wheel(event, always_zooms: true)) }

// ## Keys

// A key that's held down would drop and lift the log over and over.
pub fn is_log_key(event: KeyEvent) -> Bool {
  claim if result { event.key == "Enter" }

  event.key == "Enter" and not event.repeat
}

table direction_of(key: Str) -> Vec2? {
  "ArrowLeft"  => vec2(-1, 0)
  "ArrowRight" => vec2(1, 0)
  "ArrowUp"    => vec2(0, -1)
  "ArrowDown"  => vec2(0, 1)
  else         => none
}

pub fn press_key(event: KeyEvent) {
  frame = viewing.camera.frame
  if is_log_key(event) {
    touch(@keyboard_ring * frame)
  } else if event.shift and direction_of(event.key) is some(direction) {
    @keyboard_ring = (@keyboard_ring + direction * ring_step / frame).map(saturate)
    hover(@keyboard_ring * frame)
  } else if gestures.key(event, F64(frame.x), F64(frame.y)) is some(motion) {
    if direction_of(event.key) is none { viewing.zoom(motion) } else { viewing.steer(motion) }
  }
}
