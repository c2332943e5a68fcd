// What time may do to a life. Like the laws of the climb, these are only for proofs.
import random { Rng }
import ./climb_laws { may_move }
import ./life { Life, Stage }
import ./map
import ./river { River }
import ./scent { Scent }
import ./water { Band, dye_count }

// What must never happen, even if a law below is wrong. No memory changes, no climber gains fat,
// and none goes back to sea to feed.
pub spec fn is_unharmed(before: Stage, after: Stage) -> Bool {
  if before.memory() is some(was) and after.memory() is some(home) and home != was { return false }
  :climbing(climber) = before else return true
  after is :eggs(_) or (after is :climbing(moved) and moved.salmon.fat <= climber.salmon.fat)
}

// An adult at sea has just the memory of the smolts that it came from.
pub spec fn may_grow_up(brood: Life, adult: Life) -> Bool {
  brood.stage is :smolts(young)
    and adult.stage is :at_sea(salmon)
    and salmon.home == young.home
    and adult.generation == brood.generation + 1
}

// One tick. A life moves on when its time is up, or its young are left dry, and at no other time.
pub spec fn may_age(before: Life, after: Life, waters: River) -> Bool {
  opaque

  if after.id != before.id or after.generation != before.generation { return false }
  if before.ticks_done >= before.ticks or has_young_aground(before.stage, waters) {
    after.ticks_done < after.ticks
      and any dice: Rng { may_become(before.stage, after.stage, waters, dice) }
  } else {
    after.stage == before.stage
      and after.ticks == before.ticks
      and after.ticks_done == before.ticks_done + 1
  }
}

// The whole circle but for growing up, which is the valley's job.
pub spec fn may_become(before: Stage, after: Stage, waters: River, dice: Rng) -> Bool {
  if has_young_aground(before, waters) { return after == :stranded }
  match before {
    :at_sea(salmon) => after is :climbing(climber)
      and climber.salmon == salmon
      and climber.place == map.mouth
      and climber.activity == :swimming
      and (climber.search.casts, climber.search.left, climber.search.right) == (0, 0, 0)
    :climbing(climber) if climber.activity is :spawning(_) => after == :eggs(climber.place)
    :climbing(climber) => after is :climbing(moved) and may_move(climber, moved, waters, dice)
    :eggs(nest) =>
      after is :fry(young, place) and place == nest and is_blend_of(young.home, waters.at(nest))
    :fry(young, place) => match place.downstream() {
      some(below) => after == :fry(young, below)
      none => after == :smolts(young)
    }
    :smolts(_) | :stranded => after == before
  }
}

spec fn has_young_aground(stage: Stage, waters: River) -> Bool {
  match stage {
    :eggs(place) | :fry(_, place) => waters.at(place).volume() == 0
    :at_sea(_) | :climbing(_) | :smolts(_) | :stranded => false
  }
}

spec fn is_blend_of(home: Scent, row: Band) -> Bool {
  every dye in 0..dye_count {
    home.shares[dye] == (row.left.drops[dye] + row.right.drops[dye]) * 100 / max(row.volume(), 1)
  }
}
