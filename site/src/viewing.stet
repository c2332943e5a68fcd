// Drives the camera, which shows the whole river, follows a family, or goes where it's steered.
// Nothing here changes the world.
import shading { Vec2, vec2 }
import extra/gestures { Motion }
import ./messages
import ./rules/runs { Run }
import ./scene/camera { Camera, Chase }
import ./world

// The camera moves by itself in `overview` and `following`. Once the viewer steers it, those become
// `roaming` and `let_go`, where it stays as it was left. A family is known by its life's id.
type Mode = overview | roaming | following(family: Int, chase: Chase) | let_go(family: Int)

var mode = Mode.overview
pub var camera = Camera()

// The family on the card, whether or not the camera has let go of it.
pub live family = if @mode is :following(id, _) | :let_go(id) { id } else { none }
pub live followed = if @family is some(id) { world.valley.find(id) } else { none }

// Young that are stranded have no body, so there's nothing to follow or to find.
pub live followed_body = if @followed is some(life) { world.bodies.body_of(life) } else { none }
pub live can_find_her = @mode is :let_go(_) and @followed_body is not none

pub fn follow(run: Run) {
  next = run.next_to_climb(world.valley.lives)
  @mode = if next is some(life) { :following(life.id, Chase()) } else { :overview }
}

pub fn find_her() {
  if @family is some(id) { @mode = :following(id, Chase()) }
}

pub fn stop_following() { @mode = :overview }

// Call this once time has passed.
pub fn give_up_if_died_out() {
  if @family is not none and @followed is none {
    messages.say_family_died_out()
    stop_following()
  }
}

pub fn steer(motion: Motion) {
  @mode = if @family is some(id) { :let_go(id) } else { :roaming }
  @camera.steer(motion)
}

// A zoom doesn't let go of a fish that the camera is following.
pub fn zoom(motion: Motion) {
  if @followed_body is some(body) and edit @mode is :following(_, chase) {
    @camera.zoom_on(body.at, edit chase, motion.scale)
  } else {
    steer(motion)
  }
}

// Call this once in each frame.
pub fn move_camera(seconds: F64) {
  if @mode is :roaming | :let_go(_) { return }
  if @followed_body is some(body) and edit @mode is :following(_, chase) {
    @camera.follow(body.at, edit chase, seconds)
  } else {
    @camera.glide_to_overview(seconds)
  }
}

pub fn resize(width: Int, height: Int) {
  @camera.frame = vec2(F32(max(width, 1)), F32(max(height, 1)))
}

pub fn place_card(corner: Vec2) { @camera.card_corner = corner }
