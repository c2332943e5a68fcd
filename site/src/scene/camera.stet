// Which part of the map the canvas shows.
import shading { Camera2d, Vec2, mix, vec2 }
import extra/gestures { Motion }
import extra/zoomable/zoom { Extent, Zoom }
import ./course { map_size }
import ./ripples { marker_radius }

const closest_scale = 8.0

// A close-up shows this many units along the frame's shorter side.
const close_up_span = 42

// The pixels between a followed fish's ring and the card or the frame's edge.
const usual_clearance = 80
const least_clearance = 4

// A fish that's picked is in sight by then, which is under two of the world's seconds at any pace.
const approach_seconds = 0.4

// `frame` is the canvas's size on the page, in CSS pixels. The card covers its top left, as far as
// `card_corner`. `zoom` keeps within the map's edges, and the picture is then slid by `shift`
// pixels, to bring a fish clear of the card even where she's at one of those edges.
pub type Camera {
  pub frame: Vec2 = vec2(1, 1),
  pub card_corner: Vec2 = Vec2.zero(),
  zoom: Zoom = Zoom(),
  shift: Vec2 = Vec2.zero(),
}

pub fn Camera.new() -> Camera { Camera {} }

// The pixels to a unit at which the whole map just fits.
fn Camera.fit(self) -> F32 { min(@frame.x / map_size.x, @frame.y / map_size.y) }

pub fn Camera.pixels_per_unit(self) -> F32 { @fit() * F32(@zoom.scale) }

fn Camera.middle(self) -> Vec2 { vec2(F32(@zoom.x), F32(@zoom.y)) * map_size }

pub fn Camera.shown(self) -> Camera2d {
  size = @frame / @pixels_per_unit()
  Camera2d { top_left: @middle() - size / 2 - @shift / @pixels_per_unit(), size }
}

pub fn Camera.to_map(self, pixel: Vec2) -> Vec2 { @shown().top_left + pixel / @pixels_per_unit() }

pub fn Camera.to_pixel(self, point: Vec2) -> Vec2 {
  (point - @shown().top_left) * @pixels_per_unit()
}

// Pans or zooms from wherever the view is, keeping the point that's held under the pointer.
pub fn Camera.steer(edit self, motion: Motion) {
  pointer = vec2(F32(motion.x), F32(motion.y))
  held = @to_map(pointer - vec2(F32(motion.dx), F32(motion.dy)))

  // The shift is added to the motion, so `zoom` takes over as much of it as the map's edges allow.
  inside = @moved(Motion { ..motion, dx: motion.dx + F64(@shift.x), dy: motion.dy + F64(@shift.y) })
  wanted_shift = pointer - inside.to_pixel(held)

  // The viewer can't go any further past an edge, and zooming out draws the view back in.
  greatest_shift = @shift * F32(min(motion.scale, 1.0))
  (@zoom, @shift) = (inside.zoom, between_zero_and(greatest_shift, wanted_shift))
}

// The nearest to `wanted` that lies between zero and a limit, which may be negative, on each axis.
fn between_zero_and(limit: Vec2, wanted: Vec2) -> Vec2 {
  (low, high) = (limit.min(Vec2.zero()), limit.max(Vec2.zero()))
  wanted.max(low).min(high)
}

// The view after a motion, kept within the map's edges and with no shift.
fn Camera.moved(self, motion: Motion) -> Camera {
  (frame, picture) = (@frame.to_f64(), (map_size * @fit()).to_f64())
  var zoom = @zoom
  zoom.follow(motion, Extent(frame.x, picture.x), Extent(frame.y, picture.y), closest_scale)
  Camera { ..self, zoom, shift: Vec2.zero() }
}

pub fn Camera.glide_to_overview(edit self, seconds: F64) {
  @glide(@looking_at(map_size / 2, @fit()), seconds)
}

// A view that has a point as near to its middle as the map's edges allow.
fn Camera.looking_at(self, point: Vec2, pixels_per_unit: F32) -> Camera {
  middle = (point / map_size).to_f64()
  zoom = Zoom(pixels_per_unit / @fit(), middle.x, middle.y)

  // A motion that goes nowhere still pulls the view back inside the map's edges.
  Camera { ..self, zoom }.moved(Motion { x: 0.0, y: 0.0 })
}

fn Camera.glide(edit self, goal: Camera, seconds: F64) {
  easing = F32(1.0 - (seconds * -3.0).exp())
  middle = @middle().mix(goal.middle(), easing)
  @zoom = @looking_at(middle, mix(@pixels_per_unit(), goal.pixels_per_unit(), easing)).zoom
  @shift = @shift.mix(goal.shift, easing)
}

// ## Following a fish

// One spell of following. The camera glides to her first, and keeps to the usual closeness until a
// zoom chooses another.
pub type Chase { seconds_to_arrive: F64 = approach_seconds, chosen_scale: F64? = none }

pub fn Chase.new() -> Chase { Chase {} }

// Zooms about the fish that's being followed, and follows her at that closeness from now on.
pub fn Camera.zoom_on(edit self, fish: Vec2, edit chase: Chase, factor: F64) {
  pixel = (@to_pixel(fish) - @shift).to_f64()
  @zoom = @moved(Motion { x: pixel.x, y: pixel.y, scale: factor }).zoom
  chase.chosen_scale = @zoom.scale
}

// The camera trails after a fish, but once it has arrived it never lets her ring out of sight.
pub fn Camera.follow(edit self, fish: Vec2, edit chase: Chase, seconds: F64) {
  usual = min(@frame.x, @frame.y) / close_up_span
  var goal = @looking_at(fish, chase.chosen_scale.map(scale => @fit() * F32(scale)) else usual)
  goal.shift = goal.way_to_clear(fish, usual_clearance)
  @glide(goal, seconds)

  share = if seconds < chase.seconds_to_arrive { seconds / chase.seconds_to_arrive } else { 1.0 }
  @shift += @way_to_clear(fish, least_clearance) * F32(share)
  chase.seconds_to_arrive = max(chase.seconds_to_arrive - seconds, 0.0)
}

// The least shift that leaves this many pixels round a fish's ring, either beside the card or below
// it. If neither has that much room, she goes in the middle of the one that has more.
fn Camera.way_to_clear(self, fish: Vec2, clearance: F32) -> Vec2 {
  (pixel, wanted) = (@to_pixel(fish), marker_radius * @pixels_per_unit() + clearance)
  ways = [vec2(@card_corner.x, 0), vec2(0, @card_corner.y)].map(room_start => {
    margin = ((@frame - room_start) / 2).min(vec2(wanted, wanted))
    (min(margin.x, margin.y), pixel.max(room_start + margin).min(@frame - margin) - pixel)
  })

  ways.min_by(((margin, way)) => (-margin, way.length()))?.1 else panic("there are two ways")
}
