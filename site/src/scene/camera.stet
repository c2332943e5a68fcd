// Which part of the map the canvas shows.
import shading { Camera2d, Vec2, mix, vec2 }
import extra/gestures { Motion }
import extra/zoomable/zoom { Extent, Zoom }
import ./course { map_size }

const closest_scale = 8.0

// A close-up shows this many units along the frame's shorter side.
const close_up_span = 42

// `frame` is the canvas's size on the page, in CSS pixels.
pub type Camera { pub frame: Vec2 = vec2(1, 1), zoom: Zoom = Zoom() }

pub fn Camera.new() -> Camera { Camera {} }

// The pixels to a unit at which the whole map just fits.
fn Camera.fit(self) -> F32 { min(@frame.x / map_size.x, @frame.y / map_size.y) }

fn Camera.pixels_per_unit(self) -> F32 { @fit() * F32(@zoom.scale) }

fn Camera.middle(self) -> Vec2 { vec2(F32(@zoom.x), F32(@zoom.y)) * map_size }

pub fn Camera.shown(self) -> Camera2d {
  size = @frame / @pixels_per_unit()
  Camera2d { top_left: @middle() - size / 2, size }
}

pub fn Camera.to_map(self, pixel: Vec2) -> Vec2 { @shown().top_left + pixel / @pixels_per_unit() }

pub fn Camera.to_pixel(self, point: Vec2) -> Vec2 {
  (point - @shown().top_left) * @pixels_per_unit()
}

pub fn Camera.steer(edit self, motion: Motion) {
  (frame, picture) = (@frame.to_f64(), (map_size * @fit()).to_f64())
  @zoom.follow(motion, Extent(frame.x, picture.x), Extent(frame.y, picture.y), closest_scale)
}

pub fn Camera.glide_to_overview(edit self, seconds: F64) { @glide(map_size / 2, @fit(), seconds) }

pub fn Camera.glide_close_to(edit self, point: Vec2, seconds: F64) {
  @glide(point, min(@frame.x, @frame.y) / close_up_span, seconds)
}

fn Camera.glide(edit self, point: Vec2, pixels_per_unit: F32, seconds: F64) {
  easing = F32(1.0 - (seconds * -3.0).exp())
  middle = (@middle().mix(point, easing) / map_size).to_f64()
  @zoom = Zoom(mix(@pixels_per_unit(), pixels_per_unit, easing) / @fit(), middle.x, middle.y)

  // A motion that goes nowhere still pulls the view back inside the map's edges.
  @steer(Motion { x: 0.0, y: 0.0 })
}
