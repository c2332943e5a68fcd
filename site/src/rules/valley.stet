// The whole world: the river, and every life in it and in the sea beyond.
import random { Rng }
import ./calendar { ticks_per_second }
import ./climb { Ending }
import ./life { Life }
import ./life_laws { is_unharmed, may_age, may_grow_up }
import ./log_laws { is_accounted_for, keeps_its_row, may_carry }
import ./map { Gate }
import ./river { LogNumber, River }
import ./runs { Run }
import ./salmon { Fry }
import ./water { Dye, Water }
import ./water_laws { is_balanced }

// The water moves on by a row once in this many ticks.
pub const ticks_per_row = 10

const founders_per_stream = 36
const founding_ticks = 85 * ticks_per_second

// A salmon leaves the sea with a reserve in this range.
const least_fat = 1650
pub const most_fat = 2900

const smolts_per_nest = 3

// A smolt has no chance at sea if there are this many of its own run, or this many lives in all.
const room_for_run = 75
const room_for_all = 900

const endings_kept = 50

// `endings` tells how the latest climbs ended, from the oldest to the newest. A valley that
// `is_steady` keeps autumn's flows all year, which is where homing is tested.
pub type Valley {
  pub river: River,
  pub readonly lives: List<Life> = [],
  pub readonly endings: List<Ending> = [],
  pub readonly now: Int = 0,
  is_steady: Bool = false,
  next_id: Int = 0,
  rng: Rng,
}
  // No two lives share an id.
  claim every life in @lives { life.id <= @next_id }
  claim every later in 0..@lives.size {
    every earlier in 0..later { @lives[earlier].id != @lives[later].id }
  }
  // Nothing that's done to the valley changes a fish's memory, or fattens one that's climbing.
  claim every pub method {
    every before in old @lives {
      every after in @lives {
        after.id != before.id or is_unharmed(before.stage, after.stage)
      }
    }
  }

// The founders hatched at the six springs, and are all at sea. The calendar starts after `lead_in`
// ticks, which are run at once so that the viewer needn't wait for the first fish.
pub fn Valley.new(seed: Int, lead_in: Int = 0) -> Valley {
  var valley = Valley { river: River(), now: -lead_in, rng: random.new(seed) }
  for _ in 0..founders_per_stream {
    for dye in Dye.all {
      founder = Fry.hatch(Water.pure(dye, river.spring_volume))
      valley.add_adult(valley.new_id(), 1, founder, valley.rng.below(founding_ticks))
    }
  }

  for _ in 0..lead_in { valley.tick() }
  valley
}

pub fn Valley.find(self, id: Int) -> Life? { @lives.first_where(life => life.id == id) }

pub fn Valley.put_back_logs(edit self) -> List<LogNumber> {
  // It changes no fish, and works no gate.
  claim identical(self, Valley { ..old self, river: @river })
  claim every gate: Gate { @river.is_open(gate) == old @river.is_open(gate) }

  @river.put_back()
}

pub fn Valley.tick(edit self) {
  // Each life has either aged by the laws, or has just grown up.
  claim every after in @lives {
    any before in old @lives { may_age(before, after, @river) or may_grow_up(before, after) }
  }

  // Only smolts and the dead leave the valley.
  claim every before in old @lives {
    before.stage is :smolts(_) | :stranded or any after in @lives { may_age(before, after, @river) }
  }

  // Logs move only when the water does, and by its laws. Time never works a gate.
  claim every number in 0..river.max_logs {
    is_accounted_for((old @river.logs)[number], @river.logs[number], @river)
  }

  claim if @now % ticks_per_row == 0 {
    every number in 0..river.max_logs { may_carry((old @river.logs)[number], number, @river) }
  } else {
    identical(@river, old @river)
  }

  claim every number in 0..river.max_logs { keeps_its_row(old @river, @river, number) }
  claim every gate: Gate { @river.is_open(gate) == old @river.is_open(gate) }

  // The river gains only what the springs give, and loses only what reaches the sea.
  claim if @now % ticks_per_row == 0 {
    is_balanced(old @river, @river, if @is_steady { 0 } else { @now })
  }

  @now += 1
  if @now % ticks_per_row == 0 {
    @river.flow(if @is_steady { calendar.height_of_autumn } else { @now })
  }

  @endings.append(@lives.filter_map(ending_of))
  @endings.remove_range(0, max(@endings.size - endings_kept, 0))
  age(edit @lives, @river, edit @rng)

  // This only spares the prover a long search.
  prove every aged in @lives {
    any before in old @lives {
      may_age(before, aged, @river)
        and aged.generation == before.generation
        and (not aged.is_due() or aged.stage == before.stage)
    }
  }

  @retire_finished()
}

fn age(edit lives: List<Life>, waters: River, edit rng: Rng) {
  claim lives.size == old lives.size
  claim every at in 0..lives.size { may_age((old lives)[at], lives[at], waters) }
  claim every at in 0..lives.size {
    lives[at].id == (old lives)[at].id and is_unharmed((old lives)[at].stage, lives[at].stage)
  }

  for next in 0..lives.size {
    // These only spare the prover a long search.
    invariant lives.size == old lives.size
    invariant every at in next..lives.size { identical(lives[at], (old lives)[at]) }
    invariant every at in 0..next { may_age((old lives)[at], lives[at], waters) }

    lives[next].tick(waters, edit rng)
  }
}

fn Valley.retire_finished(edit self) {
  claim identical(@river, old @river)
  claim every after in @lives {
    any before in old @lives {
      identical(after, before)
        or (before.is_due()
          and may_grow_up(before, after)
          and (after.id == before.id or after.id > old @next_id))
    }
  }

  claim every before in old @lives {
    is_finished(before) or any after in @lives { identical(after, before) }
  }

  finished = @lives.filter(is_finished)
  @lives.retain(life => not is_finished(life))
  for brood in finished { @grow_up(brood) }
}

// How a climb ended, at the one tick when its fish has just finished spawning.
fn ending_of(life: Life) -> Ending? {
  if not life.is_due() { return none }
  :climbing(climber) = life.stage else return none
  :spawning(ending) = climber.activity else return none
  ending
}

fn is_finished(life: Life) -> Bool { life.is_due() and life.stage is :smolts(_) | :stranded }

// The sea thins a brood by how crowded it is, so a small run recovers and a large one levels off.
fn Valley.grow_up(edit self, brood: Life) {
  proved require brood.id <= @next_id and every life in @lives { life.id != brood.id }
  claim @lives.size >= old @lives.size and @next_id >= old @next_id
  claim every at in 0..old @lives.size { identical(@lives[at], (old @lives)[at]) }
  claim every at in old @lives.size..@lives.size {
    may_grow_up(brood, @lives[at]) and (@lives[at].id == brood.id or @lives[at].id > old @next_id)
  }

  :smolts(young) = brood.stage else return
  run = Run.of(young.home)
  crowding =
    100 * @lives.count(life => run.includes(life)) / room_for_run + 100 * @lives.size / room_for_all
  var family_id: Int? = brood.id
  for _ in 0..smolts_per_nest {
    if @rng.below(100) < crowding { continue }
    id = family_id.take() else @new_id()
    @add_adult(id, brood.generation + 1, young, calendar.ticks_at_sea(@now, edit @rng))
  }
}

fn Valley.add_adult(edit self, id: Int, generation: Int, young: Fry, ticks_at_sea: Int) {
  proved require id <= @next_id and every life in @lives { life.id != id }

  fat = least_fat + @rng.below(most_fat - least_fat + 1)
  @lives.push(Life(id, generation, young.grown(fat), ticks_at_sea))
}

fn Valley.new_id(edit self) -> Int {
  @next_id += 1
  @next_id
}
