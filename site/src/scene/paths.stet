// The rules only say which row a fish is in. This says just where in the picture it should be.
import math { pi }
import shading { Vec2, cos, direction, mix, random, sin, smoothstep, vec2 }
import ../rules/calendar { ticks_per_second }
import ../rules/climb { Climber }
import ../rules/life { Life }
import ../rules/map { Place }
import ../rules/river { River }
import ../rules/valley { Valley }
import ../rules/water { Side }
import ./course

// `facing` is the way that the fish would point if it were holding still. It's a velocity, to which
// the fish's own is added.
pub data Goal { at: Vec2, facing: Vec2 = Vec2.zero() }

pub fn progress_of(life: Life) -> F32 { F32(life.ticks_done) / F32(max(life.ticks, 1)) }

// A number from -1 to 1 that's always the same for one fish.
pub fn quirk(life: Life, which: Int) -> F32 { random(life.id * 8 + which) * 2 - 1 }

pub fn goal_of(life: Life, world: Valley) -> Goal? {
  seconds = F32(world.now) / ticks_per_second
  lane = quirk(life, 0) * 0.5 + sin(seconds * 0.7 + quirk(life, 1) * pi) * 0.18
  match life.stage {
    :at_sea(_) => Goal { at: at_sea(life, seconds) }
    :climbing(climber) => climbing(life, climber, world.river, lane)
    :eggs(place) => at_nest(life, place)
    :fry(_, place) => Goal { at: in_stream(world.river, place, progress_of(life), lane).at }
    :smolts(_) => Goal {
      at: course.river_mouth + vec2(0, lane * 6) + vec2(-12, lane * 8) * progress_of(life),
    }
    :stranded => none
  }
}

// `lane` runs from -1 at the water's left edge to 1 at its right.
fn in_stream(waters: River, place: Place, rows_down: F32, lane: F32) -> Goal {
  station = course.station(place.reach, F32(place.row) + rows_down)
  Goal {
    at: station.beside(lane * course.wet_half_width(waters, place)),
    facing: station.upstream * 4,
  }
}

pub fn at_nest(life: Life, place: Place) -> Goal {
  station = course.middle_of(place)
  half_width = course.bed_half_width(place.reach) * course.taper(place.reach, F32(place.row))
  Goal { at: station.beside(quirk(life, 0) * 0.55 * half_width), facing: station.upstream * 4 }
}

fn climbing(life: Life, climber: Climber, waters: River, usual_lane: F32) -> Goal {
  (place, progress) = (climber.place, progress_of(life))
  lane = if climber.search.verdict() is some(side) { lane_of(side) * 0.8 } else { usual_lane }
  match climber.activity {
    :swimming => in_stream(waters, place, 1 - progress, lane)
    :leaping => in_stream(waters, place, 1.8 - progress * 3.8, lane)
    :falling_back => in_stream(waters, place, progress, lane)
    :spawning(_) => at_nest(life, place)
    :casting => {
      to = lane_of(climber.search.next_bank)
      from = if climber.search.casts == 0 { usual_lane } else { -to }
      in_stream(
        waters,
        place,
        sin(progress * pi) * 0.6,
        mix(from, to, smoothstep(0, 0.9, progress)),
      )
    }
  }
}

fn lane_of(bank: Side) -> F32 {
  if bank == :left { -0.7 } else { 0.7 }
}

// The fish cruise the coast in three schools, and each peels off for the mouth as its time comes.
fn at_sea(life: Life, seconds: F32) -> Vec2 {
  angle = seconds * 0.11 + F32(life.id % 3) * 2.1 + quirk(life, 2) * 0.3
  in_school =
    vec2(7, 54) + direction(angle) * vec2(3.5, 27) + vec2(quirk(life, 3), quirk(life, 4)) * 2.4
  seconds_left = F32(life.ticks - life.ticks_done) / ticks_per_second
  lined_up = course.river_mouth + vec2(-min(seconds_left * 3.5, 12), quirk(life, 0) * 3)
  lined_up.mix(in_school, smoothstep(1, 9, seconds_left))
}
