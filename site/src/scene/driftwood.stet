// The rules only say which row a log is in. Each log has a pose in the picture, which eases after
// it.
import shading { Vec2, mix, random, sin, smoothstep }
import ../rules/calendar { ticks_per_second }
import ../rules/map { Place, Reach }
import ../rules/river { LogNumber, River, max_logs }
import ../rules/valley { Valley, ticks_per_row }
import ./course { Station }

// In each tick, a log goes this share of the way to its goal.
const easing = 0.04

// So it trails a drifting goal by this many rows, and the goal is set that far ahead.
const trail = (1 - easing) / easing / ticks_per_row

// Logs that drift in the same row are drawn this many rows apart.
const raft_spacing = 2.3

// `slant` is the angle by which a log is turned from lying straight across the stream.
pub data Pose { middle: Station, slant: F32, half_length: F32, opacity: F32 = 1 }

// A lodged log lies a little aslant, from bank to bank.
pub fn Pose.lodged(place: Place) -> Pose {
  Pose {
    middle: course.middle_of(place),
    slant: random(Int(place.reach) * 64 + place.row) * 0.5 - 0.25,
    half_length: course.bed_half_width(place.reach) + 0.9,
  }
}

// A log has its pose under its own number, and none while it's in hand.
pub type Driftwood { pub readonly poses: [Pose?; max_logs] = [none; max_logs] }

pub fn Driftwood.new() -> Driftwood { Driftwood {} }

// Call this when a log has been dropped or lifted.
pub fn Driftwood.notice(edit self, waters: River) {
  for number, log in waters.logs {
    @poses[number] = log.place().map(place => @poses[number] else Pose.lodged(place))
  }
}

// Call this after each of the valley's ticks.
pub fn Driftwood.follow(edit self, world: Valley) {
  @notice(world.river)
  @keep_rafts_in_order(world.river)
  for number, log in world.river.logs {
    if edit @poses[number] is some(pose) {
      match log {
        :lodged(place) => pose.ease_toward(Pose.lodged(place))
        :adrift(place) => pose.ease_toward(drifting(number, place, world))
        :in_hand => {}
      }
    }
  }
}

// Logs look alike, so those in one row trade poses, and needn't swim through each other to get to
// their ranks.
fn Driftwood.keep_rafts_in_order(edit self, waters: River) {
  for later, log in waters.logs {
    for earlier in 0..later {
      if log is not :adrift(_) or waters.logs[earlier] != log { continue }
      (some(rear), some(front)) = (@poses[earlier], @poses[later]) else continue
      is_reversed = (front.middle.at - rear.middle.at).dot(rear.middle.upstream) > 0
      if is_reversed { @poses.swap(earlier, later) }
    }
  }
}

fn Pose.ease_toward(edit self, goal: Pose) {
  @middle.at = @middle.at.mix(goal.middle.at, easing)
  @middle.upstream = @middle.upstream.mix(goal.middle.upstream, easing)
  @slant = mix(@slant, goal.slant, easing)
  @half_length = mix(@half_length, goal.half_length, easing)
  @opacity = goal.opacity
}

// A flood gathers its logs into one row. The first of them is the first to lodge, so it's drawn in
// that row, and the rest go ahead of it. They swing as they go, and fade as they reach the sea.
fn drifting(number: LogNumber, place: Place, world: Valley) -> Pose {
  rank = world.river.logs[..number].count(log => log == :adrift(place))
  rows_down = F32(place.row) + 0.5 + F32(world.now.floor_mod(ticks_per_row)) / ticks_per_row
  (reach, ahead) = run_on(place.reach, rows_down + trail + F32(rank) * raft_spacing)
  rows_to_sea = F32(map.mouth.row) + 1.5 - rows_down
  Pose {
    middle: course.station(reach, ahead),
    slant: 0.45 + sin(F32(F64(world.now) / ticks_per_second) * 1.4 + F32(number) * 0.4) * 0.2,
    half_length: course.bed_half_width(reach) * 0.85,
    opacity: if place.reach == map.mouth.reach { smoothstep(0, 3, rows_to_sea) } else { 1 },
  }
}

// Follows the main stream, for a distance that may be past the foot of a reach.
fn run_on(reach: Reach, rows_down: F32) -> (Reach, F32) {
  if rows_down > F32(reach.rows) and reach.below() is some(below) {
    return run_on(below, rows_down - F32(reach.rows))
  }

  (reach, rows_down)
}
