// Which part of the map the canvas shows.
import shading { Camera2d, Vec2, vec2 }
import ./course { map_size }

// `frame` is the canvas's size on the page, in CSS pixels.
pub type Camera { pub frame: Vec2 = vec2(1, 1) }

pub fn Camera.new() -> Camera { Camera {} }

fn Camera.pixels_per_unit(self) -> F32 { min(@frame.x / map_size.x, @frame.y / map_size.y) }

pub fn Camera.shown(self) -> Camera2d {
  size = @frame / @pixels_per_unit()
  Camera2d { top_left: (map_size - size) / 2, size }
}

pub fn Camera.to_map(self, pixel: Vec2) -> Vec2 { @shown().top_left + pixel / @pixels_per_unit() }

pub fn Camera.to_pixel(self, point: Vec2) -> Vec2 {
  (point - @shown().top_left) * @pixels_per_unit()
}
