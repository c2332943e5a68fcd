// The rules only say which row a log is in. Each log has a pose in the picture, which eases after
// it.
import math { tau }
import shading { Vec2, mix, random, sin, smoothstep }
import ../rules/map { Place, Reach }
import ../rules/river { LogNumber, River, max_logs }
import ../rules/valley { Valley, ticks_per_row }
import ./course { Station }

// In each tick, a log goes this share of the way to its goal.
const easing = 0.08

// So it trails a drifting goal by this many rows, and the goal is set that far ahead.
const trail = (1 - easing) / easing / ticks_per_row

// Logs that drift in the same row make a raft, with this many abreast, and this far apart.
const lanes = 3
const lane_width = 2.4

const drifting_length = 6

// `slant` is the angle by which a log is turned from lying straight across the stream.
pub data Pose { middle: Station, slant: F32, half_length: F32, opacity: F32 = 1 }

// A lodged log lies a little aslant, from bank to bank.
pub fn Pose.lodged(place: Place) -> Pose {
  Pose {
    middle: course.middle_of(place),
    slant: random(Int(place.reach) * 64 + place.row) * 0.5 - 0.25,
    half_length: course.bed_half_width(place.reach) + 0.9,
  }
}

// A log has its pose under its own number, and none while it's in hand.
pub type Driftwood { pub readonly poses: [Pose?; max_logs] = [none; max_logs] }

pub fn Driftwood.new() -> Driftwood { Driftwood {} }

// Call this when a log has been dropped or lifted.
pub fn Driftwood.notice(edit self, waters: River) {
  for number, log in waters.logs {
    @poses[number] = log.place().map(place => @poses[number] else Pose.lodged(place))
  }
}

// A log that's put back is drawn afresh in its row, and doesn't glide there over the land.
pub fn Driftwood.forget(edit self, number: LogNumber) { @poses[number] = none }

// Call this after each of the valley's ticks.
pub fn Driftwood.catch_up(edit self, world: Valley) {
  @notice(world.river)
  for number, log in world.river.logs {
    if edit @poses[number] is some(pose) {
      match log.whereabouts {
        :lodged(place) => pose.ease_toward(Pose.lodged(place))
        :adrift(place) => pose.drift_toward(drifting(number, place, world))
        :in_hand => {}
      }
    }
  }
}

fn Pose.ease_toward(edit self, goal: Pose) {
  @middle.at = @middle.at.mix(goal.middle.at, easing)
  @middle.upstream = @middle.upstream.mix(goal.middle.upstream, easing)
  @slant = mix(@slant, goal.slant, easing)
  @half_length = mix(@half_length, goal.half_length, easing)
  @opacity = goal.opacity
}

// A log that moves to another line of its raft neither swims upstream nor darts ahead.
fn Pose.drift_toward(edit self, goal: Pose) {
  way = goal.middle.at - @middle.at
  onward = way - @middle.upstream * max(way.dot(@middle.upstream), 0)
  at = @middle.at + onward.normalize_or_zero() * min(onward.length(), 2 * trail)
  @ease_toward(Pose { ..goal, middle: Station { ..goal.middle, at } })
}

// A flood gathers its logs into one row. They swing round to lie along the current, side by side,
// so that one is still seen as it crosses a lodged log. The first is the first to lodge, so any
// further lines go ahead of it. They fade as they reach the sea.
fn drifting(number: LogNumber, place: Place, world: Valley) -> Pose {
  raft = world.river.logs.count(log => log.whereabouts == :adrift(place))
  rank = world.river.logs[..number].count(log => log.whereabouts == :adrift(place))
  (line, lane) = (rank / lanes, F32(rank % lanes) - F32(min(raft, lanes) - 1) / 2)
  rows_down = F32(place.row) + 0.5 + F32(world.now.floor_mod(ticks_per_row)) / ticks_per_row
  middle = run_on(place.reach, rows_down + trail + F32(line) * (drifting_length + 1))
  rows_to_sea = F32(map.mouth.row) + 1.5 - rows_down
  Pose {
    middle: Station { ..middle, at: middle.beside(lane * lane_width) },
    slant: 1.45 + sin(rows_down / F32(place.reach.rows) * tau) * 0.15,
    half_length: drifting_length / 2,
    opacity: if place.reach == map.mouth.reach { smoothstep(0, 3, rows_to_sea) } else { 1 },
  }
}

// Follows the main stream, for a distance that may be past the foot of a reach.
fn run_on(reach: Reach, rows_down: F32) -> Station {
  if rows_down > F32(reach.rows) and reach.below() is some(below) {
    return run_on(below, rows_down - F32(reach.rows))
  }

  course.station(reach, rows_down)
}
