// The whole world: the river, and every life in it and in the sea beyond.
import random { Rng }
import ./calendar { ticks_per_second }
import ./climb { Ending }
import ./life { Life }
import ./river { River }
import ./runs { Run }
import ./salmon { Fry }
import ./water { Dye, Water }

// The water moves on by a row once in this many ticks.
pub const ticks_per_row = 10

const founders_per_stream = 36
const founding_ticks = 85 * ticks_per_second

// A salmon leaves the sea with a reserve in this range.
const least_fat = 1650
pub const most_fat = 2900

const smolts_per_nest = 3

// A smolt has no chance at sea if there are this many of its own run, or this many lives in all.
const room_for_run = 75
const room_for_all = 900

const endings_kept = 50

// `endings` tells how the latest climbs ended, from the oldest to the newest.
pub type Valley {
  pub river: River,
  pub readonly lives: List<Life> = [],
  pub readonly endings: List<Ending> = [],
  pub readonly now: Int = 0,
  next_id: Int = 0,
  rng: Rng,
}

// The founders hatched at the six springs, and are all at sea. The calendar starts after `lead_in`
// ticks, which are run at once so that the viewer needn't wait for the first fish.
pub fn Valley.new(seed: Int, lead_in: Int = 0) -> Valley {
  var valley = Valley { river: River(), now: -lead_in, rng: random.new(seed) }
  for _ in 0..founders_per_stream {
    for dye in Dye.all {
      founder = Fry.hatch(Water.pure(dye, river.spring_volume))
      valley.add_adult(valley.new_id(), 1, founder, valley.rng.below(founding_ticks))
    }
  }

  for _ in 0..lead_in { valley.tick() }
  valley
}

pub fn Valley.find(self, id: Int) -> Life? { @lives.first_where(life => life.id == id) }

pub fn Valley.tick(edit self) {
  @now += 1
  if @now % ticks_per_row == 0 { @river.flow() }

  @endings.append(@lives.filter_map(ending_of))
  @endings.remove_range(0, max(@endings.size - endings_kept, 0))
  for edit life in @lives { life.tick(@river, edit @rng) }

  finished = @lives.filter(is_finished)
  @lives.retain(life => not is_finished(life))
  for brood in finished { @grow_up(brood) }
}

// How a climb ended, at the one tick when its fish has just finished spawning.
fn ending_of(life: Life) -> Ending? {
  if not life.is_due() { return none }
  :climbing(climber) = life.stage else return none
  :spawning(ending) = climber.activity else return none
  ending
}

fn is_finished(life: Life) -> Bool { life.is_due() and life.stage is :smolts(_) | :stranded }

// The sea thins a brood by how crowded it is, so a small run recovers and a large one levels off.
fn Valley.grow_up(edit self, brood: Life) {
  :smolts(young) = brood.stage else return
  run = Run.of(young.home)
  crowding =
    100 * @lives.count(life => run.includes(life)) / room_for_run + 100 * @lives.size / room_for_all
  var family_id: Int? = brood.id
  for _ in 0..smolts_per_nest {
    if @rng.below(100) < crowding { continue }
    id = family_id.take() else @new_id()
    @add_adult(id, brood.generation + 1, young, calendar.ticks_at_sea(@now, edit @rng))
  }
}

fn Valley.add_adult(edit self, id: Int, generation: Int, young: Fry, ticks_at_sea: Int) {
  fat = least_fat + @rng.below(most_fat - least_fat + 1)
  @lives.push(Life(id, generation, young.grown(fat), ticks_at_sea))
}

fn Valley.new_id(edit self) -> Int {
  @next_id += 1
  @next_id
}
