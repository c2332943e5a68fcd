// Everything that's made of wood: the viewer's logs, and the gates of the side channels.
import gpu
import graphics { RenderPass }
import shading {
  Quad, Rgba, Vec2, abs, black, direction, noise, rgb, saturate, sin, smoothstep, sqrt, vec2,
}
import ../rules/map { Gate, Place }
import ../rules/river { LogNumber, River }
import ./course { Station }
import ./driftwood { Driftwood, Pose }
import ./light { Light, sunward }

// A gate is drawn a little way down its channel, where that has parted from the stream.
const gate_row = 7

// A touch may miss a log by this much, which is far more than it rocks.
const grasp = 0.8

data Beam { from: Vec2, to: Vec2, radius: F32, opacity: F32 = 1 }

pub fn gate_station(gate: Gate) -> Station { course.station(gate.channel, gate_row) }

pub type Target = log(LogNumber) | bed(Place)

// What's meant by a touch at a point. A log comes before the bed below it, since it may lie across
// several rows, or reach into another stream.
pub fn target_at(logs: Driftwood, point: Vec2) -> Target? {
  var nearest: Target? = none, least: F32 = grasp
  for number, pose in logs.poses {
    distance = distance_from_log(pose else continue, point)
    if distance < least { (nearest, least) = (Target.log(number), distance) }
  }

  nearest else Target.bed(try course.place_near(point))
}

fn distance_from_log(log: Pose, point: Vec2) -> F32 {
  distances = log_beams(log).map(beam => beam.outside(beam.local(point)))
  distances.min() else panic("a log has beams")
}

// `ghost` is where the pointer would drop a log.
pub fn draw(edit pass: RenderPass, waters: River, logs: Driftwood, ghost: Place?, now: Light) {
  var beams = Gate.all.flat_map(gate => gate_beams(gate, waters.is_open(gate)))
  for pose in logs.poses {
    beams.append(log_beams(pose else continue, seconds: now.seconds))
  }

  if ghost is some(place) {
    beams.append(log_beams(Pose { ..Pose.lodged(place), opacity: 0.45 }, seconds: now.seconds))
  }

  buffer = gpu.Buffer.of(beams)
  pass.draw_quads(
    buffer,
    :alpha,
    beam => Quad.stroke(beam.from, beam.to, beam.radius + 1.3),
    (pixel, beam) => beam.shadow(pixel.position_2d()),
  )
  pass.draw_quads(
    buffer,
    :alpha,
    beam => Quad.stroke(beam.from, beam.to, beam.radius + 0.4),
    (pixel, beam) => beam.color(pixel.position_2d(), now),
  )
}

// A log rocks in the current, and has the stubs of two branches.
fn log_beams(pose: Pose, seconds: F32 = 0) -> List<Beam> {
  Pose { middle, slant, half_length, opacity } = pose
  rocking = sin(seconds * 1.3 + slant * 40) * 0.012
  half = middle.upstream.perpendicular().rotate(direction(slant + rocking)) * half_length
  stub = middle.upstream * 1.3 + half.normalize_or_zero() * 0.8
  (upper, lower) = (middle.at + half * 0.45, middle.at - half * 0.5)
  [
    Beam { from: upper, to: upper + stub, radius: 0.2, opacity },
    Beam { from: lower, to: lower + stub - middle.upstream * 2.5, radius: 0.24, opacity },
    Beam { from: middle.at - half, to: middle.at + half, radius: 0.7, opacity },
  ]
}

// Two leaves meet in the middle of a shut gate, and lie back along the banks of an open one.
fn gate_beams(gate: Gate, is_open: Bool) -> List<Beam> {
  (station, half_width) = (gate_station(gate), course.bed_half_width(gate.channel))
  banks: [F32; 2] = [-1, 1]
  banks.flat_map(bank => {
    hinge = station.beside(bank * (half_width + 0.4))
    tip = if is_open { hinge - station.upstream * 2.2 } else { station.at + station.upstream * 0.6 }
    [
      Beam { from: hinge, to: tip, radius: 0.42 },
      Beam { from: hinge, to: station.beside(bank * (half_width + 1.5)), radius: 0.62 },
    ]
  })
}

// x runs along the beam from its middle, and y across it.
fn Beam.local(self, at: Vec2) -> Vec2 {
  (along, offset) = ((@to - @from).normalize_or_zero(), at - (@from + @to) / 2)
  vec2(offset.dot(along), offset.dot(along.perpendicular()))
}

fn Beam.past_end(self, local: Vec2) -> F32 {
  abs(local.x) - (@to - @from).length() / 2 + local.y * local.y * 0.3 - 0.1
}

fn Beam.outside(self, local: Vec2) -> F32 { max(abs(local.y) - @radius, @past_end(local)) }

fn Beam.shadow(self, at: Vec2) -> Rgba {
  black.with_alpha(smoothstep(0.7, -0.2, @outside(@local(at + sunward * 0.35))) * 0.8 * @opacity)
}

fn Beam.color(self, at: Vec2, now: Light) -> Rgba {
  local = @local(at)
  across = local.y / @radius
  facing_sun = (@to - @from).normalize_or_zero().perpendicular().dot(sunward) * across
  grain = noise(local * vec2(0.7, 7) + @radius * 50) * 0.7 + noise(local * vec2(3, 12)) * 0.3
  bark = rgb(0.15, 0.07, 0.03).mix(rgb(0.48, 0.28, 0.13), grain)
  wood = bark.mix(rgb(0.75, 0.55, 0.3), smoothstep(-0.3, -0.22, @past_end(local)))
  lit = wood * (0.3 + sqrt(saturate(1 - across * across)) * 0.7 + facing_sun * 0.28)
  lit.with_alpha(now.coverage(@outside(local) + (grain - 0.5) * 0.12) * @opacity)
}
