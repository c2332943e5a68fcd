// The circle of a salmon's life: the sea, the climb, the nest, and the way back down.
import random { Rng }
import ./climb { Climber }
import ./life_laws { is_unharmed, may_age, may_become }
import ./map { Place }
import ./river { River }
import ./salmon { Fry, Salmon }
import ./scent { Scent }

pub const ticks_to_hatch = 720

// The young of one nest travel together, so a single Fry stands for them all. They're called smolts
// once they reach salt water.
pub type Stage =
  | at_sea(Salmon)
  | climbing(Climber)
  | eggs(Place)
  | fry(Fry, Place)
  | smolts(Fry)
  | stranded

pub fn Stage.next(self, waters: River, edit rng: Rng) -> Stage {
  claim may_become(self, result, waters, old rng)

  // No fish swims through a log, whether it comes from the sea or from the row below.
  claim if result is :climbing(fish) and fish.activity == :swimming {
    not waters.has_log_at(fish.place)
  }

  match self {
    :at_sea(salmon) => :climbing(Climber(salmon, edit rng))
    :climbing(climber) if climber.activity is :spawning(_) => :eggs(climber.place)
    :climbing(climber) => {
      var moved = climber
      moved.advance(waters, edit rng)
      :climbing(moved)
    }
    :eggs(_) | :fry(_, _) if @is_left_dry(waters) => :stranded
    :eggs(place) => :fry(Fry.hatch(waters.at(place).whole()), place)
    :fry(young, place) => if place.downstream() is some(below) {
      :fry(young, below)
    } else {
      :smolts(young)
    }
    :smolts(_) | :stranded => self
  }
}

// Adults don't count, since they fall back to the water.
fn Stage.is_left_dry(self, waters: River) -> Bool {
  self is :eggs(place) | :fry(_, place) and waters.at(place).is_dry()
}

// Eggs remember nothing yet.
pub fn Stage.memory(self) -> Scent? {
  match self {
    :at_sea(salmon) => salmon.home
    :climbing(climber) => climber.salmon.home
    :fry(young, _) | :smolts(young) => young.home
    :eggs(_) | :stranded => none
  }
}

// A fish's `id` passes to its eggs and then to the first of its young, so that a viewer can follow
// one family. The present move lasts `ticks`, of which `ticks_done` have gone by.
pub type Life {
  pub readonly id: Int,
  pub readonly generation: Int,
  pub readonly stage: Stage,
  pub readonly ticks: Int,
  pub readonly ticks_done: Int = 0,
}

pub fn Life.new(id: Int, generation: Int, salmon: Salmon, ticks_at_sea: Int) -> Life {
  Life { id, generation, stage: :at_sea(salmon), ticks: ticks_at_sea }
}

pub fn Life.is_due(self) -> Bool { @ticks_done >= @ticks }

pub fn Life.tick(edit self, waters: River, edit rng: Rng) {
  claim may_age(old self, self, waters)
  claim is_unharmed(old @stage, @stage)

  // The young don't outlast a dry spell, however soon the water is back.
  if @is_due() or @stage.is_left_dry(waters) {
    @stage = @stage.next(waters, edit rng)
    (@ticks, @ticks_done) = (@length_of_move(), 0)
  }

  @ticks_done += 1
}

// Some fish swim faster than others, so that they don't travel in step.
fn Life.length_of_move(self) -> Int {
  match @stage {
    :climbing(climber) => match climber.activity {
      :swimming => (11 + @id % 5) * (if climber.place.is_rapids() { 2 } else { 1 })
      :leaping => 44
      :casting => 54
      :falling_back => 8
      :spawning(_) => 200
    }
    :eggs(_) => ticks_to_hatch
    :fry(_, _) => 9
    else => 180
  }
}
