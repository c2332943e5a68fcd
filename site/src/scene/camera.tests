import random
import ../looking
import ./course

// The canvas in any window, under a card that's as tall as its story can make it. A story is at its
// longest when her home has all six dyes, and wraps most on the narrowest phones.
fn any_camera(edit rng: random.Rng) -> Camera {
  (width, height) = looking.any_window(edit rng)
  bar = if height <= 520 { 90 } else if width <= 800 { 184 } else { 128 }
  var camera = Camera { frame: vec2(F32(width), F32(height - bar)) }
  camera.retell(edit rng)
  camera
}

fn Camera.retell(edit self, edit rng: random.Rng) {
  tallest = if @frame.x < 394 { 266 } else { 226 }
  @card_corner = vec2(min(381, @frame.x - 13), F32(80 + rng.below(tallest - 79)))
}

fn anywhere(edit rng: random.Rng) -> Vec2 { vec2(F32(rng.float()), F32(rng.float())) * map_size }

fn Camera.shows_ring_at(self, fish: Vec2) -> Bool {
  (least, most) = (@to_pixel(fish - 2.4), @to_pixel(fish + 2.4))
  min(least.x, least.y) > 0
    and most.x < @frame.x
    and most.y < @frame.y
    and (least.x > @card_corner.x or least.y > @card_corner.y)
}

test "a fish is in sight half a second after she's picked, at any zoom, wherever she goes" (
  seed: Int,
) {
  var rng = random.new(seed)
  var camera = any_camera(edit rng), fish = anywhere(edit rng), chase = Chase()
  for frame in 1..=300 {
    if rng.below(30) == 0 { fish = anywhere(edit rng) }
    if rng.below(10) == 0 { camera.retell(edit rng) }
    if rng.below(30) == 0 { camera.zoom_on(fish, edit chase, 0.2 + rng.float() * 3.0) }
    camera.follow(fish, edit chase, 1.0 / 60.0)
    expect frame < 30 or camera.shows_ring_at(fish)
  }
}

test "the camera glides to a fish that's under the card, and doesn't jump" {
  var camera = Camera { frame: vec2(844, 300), card_corner: vec2(381, 186) }, chase = Chase()
  for _ in 0..120 {
    before = camera.to_pixel(course.river_mouth)
    camera.follow(course.river_mouth, edit chase, 1.0 / 60.0)
    expect (camera.to_pixel(course.river_mouth) - before).length() < 20
  }
}

test "a view that's past the map's edge is dragged from where it is, and only back" {
  var camera = Camera { frame: vec2(320, 366), card_corner: vec2(307, 206) }, chase = Chase()
  spring = course.station(:cedar_upper, 0).at
  camera.follow(spring, edit chase, 10.0)
  start = camera.to_pixel(spring)
  expect camera.shown().top_left.y < -20

  camera.steer(Motion { x: 100.0, y: 300.0, dx: 15.0, dy: -10.0 })
  expect (camera.to_pixel(spring) - start - vec2(15, -10)).length() < 0.1
  camera.steer(Motion { x: 100.0, y: 300.0, dy: 50.0 })
  expect (camera.to_pixel(spring) - start - vec2(15, -10)).length() < 0.1
  camera.steer(Motion { x: 100.0, y: 300.0, dy: -2000.0 })
  expect (camera.to_pixel(map_size).y - 366).abs() < 0.1
}
