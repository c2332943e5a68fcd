// Where the river runs in the picture. The sea is to the west, y runs south, and a row of the
// rules is about one unit long.
import math { pi }
import shading { Vec2, direction, sin, smoothstep, sqrt, vec2 }
import ../rules/calendar { Season }
import ../rules/map { Place, Reach }
import ../rules/river { River }
import ../rules/springs
import ../rules/water { Dye }

pub const map_size = vec2(176, 100)

// A reach's head is at `x` and `y`, where a climbing fish has this `heading`, in degrees south of
// east. Its foot leaves the reach below by a `turn`. In between it makes a number of `bends`, which
// swing out by `sway`.
data Shape { x: F32, y: F32, heading: F32, turn: F32, bends: F32, sway: F32 }

fn Shape.new(x: F32, y: F32, heading: F32, turn: F32, bends: F32, sway: F32) -> Shape {
  Shape { x, y, heading, turn, bends, sway }
}

table shape_of(reach: Reach) -> Shape {
  :estuary         => Shape(46, 52, -12, 0, 1, 2)
  :north_lower     => Shape(61, 38, -38, -24, 1, -1)
  :north_middle    => Shape(83, 28, 0, -14, 1, -1.5)
  :north_upper     => Shape(119, 33, -12, 24, 2, 3.2)
  :south_lower     => Shape(78, 71, 8, 36, 2, 3)
  :south_middle    => Shape(101, 60, 0, -26, 2, 1.8)
  :south_upper     => Shape(120, 68, 14, 0, 1, 0.5)
  :cedar_lower     => Shape(97, 14, -30, -42, 1, -0.8)
  :cedar_upper     => Shape(117, 4, -18, -12, 2, -1.2)
  :snow_lower      => Shape(138, 20, -12, -26, 2, 1.2)
  :snow_upper      => Shape(160, 10, -30, 0, 3, 1.4)
  :iron_lower      => Shape(146, 38, -28, 34, 2, -1.6)
  :iron_upper      => Shape(168, 33, -10, 0, 2, -2)
  :moss_lower      => Shape(135, 63, -18, -34, 1, -0.6)
  :moss_upper      => Shape(165, 60, -20, 16, 3, 2.2)
  :heather_lower   => Shape(138, 84, 14, 26, 2, -1.2)
  :heather_upper   => Shape(161, 88, 15, 0, 2, 2)
  :slate_lower     => Shape(90, 85, 32, 40, 1, 0.8)
  :slate_upper     => Shape(113, 95, 12, 12, 2, 1.2)
  :snow_channel    => Shape(138, 20, 24, 58, 2, 2)
  :iron_channel    => Shape(146, 38, -72, -42, 2, -1.2)
  :long_channel    => Shape(101, 60, 42, 52, 3, -2.6)
  :heather_channel => Shape(138, 84, -20, -54, 2, -2.2)
}

pub const river_mouth = vec2(16, 54)

fn half_width_for(volume: F32) -> F32 { 2.4 * sqrt(volume / river.spring_volume) }

// Half the width of a reach's bed, which the water may fall short of or spill over.
pub fn bed_half_width(reach: Reach) -> F32 {
  dug: F32 = if reach.head() is :through(_) { 0.7 } else { 1 }
  half_width_for(F32(river.usual_volumes[Int(reach)])) * dug
}

// Half the width of a reach's highest flood.
pub fn flood_half_width(reach: Reach) -> F32 { half_width_for(F32(peak_volume(reach))) }

// The most that a reach can carry at the height of any season, with the gates set to swell it.
fn peak_volume(reach: Reach) -> Int {
  volumes = Season.all.map(season => Dye.all.sum(dye => {
    river.spring_volume * springs.percent_in(dye, season) * greatest_share(dye, reach) / 10_000
  }))

  volumes.max() else panic("there are seasons")
}

// The percentage of a spring's water that can be sent down a reach.
fn greatest_share(dye: Dye, reach: Reach) -> Int {
  match reach.head() {
    :spring(source) => if source == dye { 100 } else { 0 }
    :fork(left, right) => min(greatest_share(dye, left) + greatest_share(dye, right), 100)
    :past(gate) => greatest_share(dye, gate.above)
    :through(gate) => greatest_share(dye, gate.above) * river.diverted_share / 100
  }
}

// The share of its usual width that a reach has at some point. It narrows toward a spring.
pub fn taper(reach: Reach, rows_down: F32) -> F32 {
  if reach.head() is :spring(_) { 1 - 0.4 * smoothstep(18, 0, rows_down) } else { 1 }
}

pub fn wet_half_width(waters: River, place: Place) -> F32 {
  half_width_for(F32(waters.at(place).volume())) * taper(place.reach, F32(place.row))
}

// A point in the middle of a stream, and the way upstream from it.
pub data Station { at: Vec2, upstream: Vec2 }

// The point that's this far toward the right bank.
pub fn Station.beside(self, offset: F32) -> Vec2 { @at + @upstream.perpendicular() * offset }

// Each reach has a station at the upper edge of every row, and one more at its foot.
const stations: List<List<Station>> = Reach.all.map(lay_out)

// `rows_down` is measured from the reach's head. Beyond either end, the course runs straight on.
pub fn station(reach: Reach, rows_down: F32) -> Station {
  inside = rows_down.clamp(0, F32(reach.rows))
  row = inside.to_int_clamped(0, reach.rows - 1)
  (upper, lower) = (stations[Int(reach)][row], stations[Int(reach)][row + 1])
  upstream = upper.upstream.mix(lower.upstream, inside - F32(row))
  Station {
    at: upper.at.mix(lower.at, inside - F32(row)) + upstream * (inside - rows_down),
    upstream,
  }
}

pub fn middle_of(place: Place) -> Station { station(place.reach, F32(place.row) + 0.5) }

pub const places: List<Place> =
  Reach.all.flat_map(reach => List.filled_by(reach.rows, row => Place { reach, row }))

// A row covers this much of the bed on either side of its line, even on the outside of a bend.
const row_cover = 0.75

// A point may be this far up the bank, and still find the river.
const bank_margin = 1.5

// The place in the river's bed that's at a point, or just beside it. Where beds overlap at a
// junction, it's in the widest.
pub fn place_near(point: Vec2) -> Place? {
  places.filter(place => distance_from_row(place, point) < bank_margin).min_by(place => {
    distance = distance_from_row(place, point)
    (max(distance, row_cover), -bed_half_width(place.reach), distance)
  })
}

// How far a point is from the line that a row makes from bank to bank.
fn distance_from_row(place: Place, point: Vec2) -> F32 {
  (middle, half_width) = (middle_of(place), bed_half_width(place.reach))
  rightward = (point - middle.at).dot(middle.upstream.perpendicular())
  (point - middle.beside(rightward.clamp(-half_width, half_width))).length()
}

// Spaces a reach's stations evenly along its curve.
fn lay_out(reach: Reach) -> List<Station> {
  points = trace_curve(reach)
  distances = distances_along(points)
  List.filled_by(reach.rows + 1, row => {
    wanted = distances[points.size - 1] * (1 - F32(row) / F32(reach.rows))
    after = distances.partition_point(distance => distance <= wanted).clamp(1, points.size - 1)
    upstream = (points[after] - points[after - 1]).normalize_or_zero()
    Station { at: points[after] + upstream * (wanted - distances[after]), upstream }
  })
}

fn distances_along(points: [Vec2]) -> List<F32> {
  var distances: List<F32> = [0]
  for k in 1..points.size {
    distances.push(distances[k - 1] + (points[k] - points[k - 1]).length())
  }

  distances
}

// A Bézier curve from the reach's foot to its head, with bends that die away toward both ends.
fn trace_curve(reach: Reach) -> List<Vec2> {
  (shape, foot) = (shape_of(reach), foot_of(reach))
  head = vec2(shape.x, shape.y)
  handle = (head - foot.at).length() / 3
  second = foot.at + foot.upstream * handle
  third = head - direction(shape.heading.to_radians()) * handle
  sideways = (head - foot.at).normalize_or_zero().perpendicular() * shape.sway
  List.filled_by(201, k => {
    (t, u) = (F32(k) / 200, 1 - F32(k) / 200)
    foot.at * (u * u * u)
      + second * (3 * u * u * t)
      + third * (3 * u * t * t)
      + head * (t * t * t)
      + sideways * (sin(t * pi * shape.bends) * sin(t * pi))
  })
}

// An arm that turns to one side starts from that side, so that its water enters along that bank.
fn foot_of(reach: Reach) -> Station {
  below = reach.below() else return Station { at: river_mouth, upstream: vec2(1, 0) }
  (junction, turn) = (shape_of(below), shape_of(reach).turn)
  middle = Station {
    at: vec2(junction.x, junction.y),
    upstream: direction(junction.heading.to_radians()),
  }

  to_spare = bed_half_width(below) - bed_half_width(reach)
  Station {
    at: middle.beside(to_spare.copysign(turn)),
    upstream: direction((junction.heading + turn).to_radians()),
  }
}
