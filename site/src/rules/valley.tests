import ./fixtures { Meddling, meddle }
import ./map { Place, Reach }
import ./scent { Scent }

fn pass(edit valley: Valley, seconds: Int) {
  for _ in 0..seconds * ticks_per_second { valley.tick() }
}

fn in_steady_autumn(seed: Int) -> Valley { Valley { ..Valley(seed), is_steady: true } }

fn size_of(valley: Valley, dyes: List<Dye>) -> Int {
  runs.census(valley.lives).first_where(count => count.run.dyes == dyes)?.fish else 0
}

test "each spring has 36 founders, and they leave the sea with reserves that differ" {
  founders =
    Valley(1).lives.filter_map(life => if life.stage is :at_sea(salmon) { salmon } else { none })
  expect founders.size == 216
  for dye in Dye.all {
    expect founders.count(salmon => salmon.home == Scent.pure(dye)) == 36
  }

  reserves = founders.map(salmon => Int(salmon.fat)).sorted()
  expect 1650 <= reserves[0] < 1700 and 2850 < reserves[215] <= 2900
}

// A valley with the Snow channel running, and one fish that's about to climb.
fn lone_fish(home: Water, fat: Size) -> Valley {
  var valley = Valley { river: River(), is_steady: true, next_id: 1, rng: random.new(1) }
  valley.river.work_gate(:snow)
  valley.river.settle()
  valley.lives.push(Life(1, 1, Fry.hatch(home).grown(fat), 0))
  valley
}

test "young that hatched in an uneven blend come back looking for just that blend" {
  var valley = lone_fish(Water { drops: [60, 40, 0, 0, 0, 0] }, most_fat)
  while valley.lives[0].generation == 1 { valley.tick() }

  expect valley.lives.map(life => (life.id, life.generation)) == [(1, 2), (2, 2), (3, 2)]
  for life in valley.lives {
    expect life.stage.memory() == Scent { shares: [64, 35, 0, 0, 0, 0] }
  }

  expect valley.endings == [:home]
}

test "a family that nests in a channel is gone soon after its gate is shut" {
  is_shut = each(false, true)
  var valley = lone_fish(Water { drops: [20, 80, 0, 0, 0, 0] }, 1650)
  while valley.lives[0].stage is not :eggs(_) { valley.tick() }
  expect valley.lives[0].stage is :eggs(nest) and nest.reach == :snow_channel
  if is_shut { valley.river.work_gate(:snow) }
  pass(edit valley, 11)
  expect (valley.find(1) is none) == is_shut
}

test "low water kills the eggs and fry in a channel as it leaves them, and the adults fall back" {
  var valley = Valley { river: River(), now: -15 * ticks_per_second, rng: random.new(1) }
  var young_lost = 0, moves_back = 0

  // Snow fish set out twice a second, so that the channel has some at every stage of life.
  for k in 0..60 {
    valley.add_adult(valley.new_id(), 1, Fry.hatch(Water.pure(:snow, 1)), k * 30)
  }

  for gate in Gate.all { valley.river.work_gate(gate) }
  pass(edit valley, 45)
  while valley.now < 45 * ticks_per_second {
    before = copy valley.lives
    valley.tick()
    for life in before {
      after = valley.find(life.id) else continue
      if life.stage is :eggs(place) | :fry(_, place) {
        expect (after.stage == :stranded) == valley.river.at(place).is_dry()
        if after.stage == :stranded and place.reach == :snow_channel { young_lost += 1 }
      }

      (:climbing(then), :climbing(now)) = (life.stage, after.stage) else continue
      if now.activity == :falling_back and now.place != then.place {
        expect now.salmon.fat == then.salmon.fat
        moves_back += 1
      }
    }
  }

  expect young_lost > 0 and moves_back > 0
  expect valley.river.is_open(:snow)
}

test "the newest ending pushes out the oldest" {
  var valley = lone_fish(Water.pure(:snow, 1), 0)
  valley.endings = [Ending.lost] + List.filled(49, Ending.home)
  pass(edit valley, 5)
  expect valley.endings == List.filled(49, Ending.home) + [Ending.worn_out]
}

test "left alone, the six runs last, most fish get home, and the weak found runs of their own" {
  var valley = in_steady_autumn(each(1, 2))
  pass(edit valley, 600)
  for dye in Dye.all { expect 10 <= size_of(valley, [dye]) <= 50 }
  expect size_of(valley, [:snow, :iron]) >= 10
  expect valley.endings.size == 50
  expect valley.endings.count(ending => ending == :home) >= 40
}

test "left alone for ten years of seasons, the six first runs all survive" {
  set_time_limit(5m)
  var valley = Valley(each(1, 2), lead_in: 70 * ticks_per_second)
  for _ in 0..10 {
    pass(edit valley, 150)
    for dye in Dye.all { expect size_of(valley, [dye]) > 0 }
  }
}

test "a log at the first fork leaves many fish lost or worn out" {
  var valley = in_steady_autumn(1)
  valley.river.touch(Reach.estuary.top())
  pass(edit valley, 120)
  expect valley.endings.count(ending => ending == :lost) >= 5
  expect valley.endings.count(ending => ending == :home) <= 30
}

test "an open gate makes a blend that no fish knew before, and strays make it their home" {
  is_open = each(false, true)
  var valley = in_steady_autumn(1)
  if is_open { valley.river.work_gate(:iron) }
  pass(edit valley, 300)
  expect (size_of(valley, [:iron, :moss]) > 0) == is_open
}

test "a log jam starves the runs above it, and spares the rest" {
  var valley = in_steady_autumn(1)
  for row in 8..38 by 3 { valley.river.touch(Place { reach: :north_upper, row }) }
  pass(edit valley, 600)
  expect size_of(valley, [:snow]) + size_of(valley, [:iron]) == 0
  expect size_of(valley, [:moss]) >= 10
}

test "whatever the viewer does, no climber gains fat and no two lives share an id" (
  turns: List<(Meddling, u8)>,
) {
  var valley = Valley(1, lead_in: 20 * ticks_per_second)
  for (meddling, ticks) in turns {
    before = Map.of(valley.lives, life => ((life.id, life.generation), life.stage))
    meddle(edit valley.river, meddling)
    for _ in 0..ticks { valley.tick() }

    expect Set.of(valley.lives.map(life => life.id)).size == valley.lives.size
    for life in valley.lives {
      :climbing(now) = life.stage else continue
      some(:climbing(then)) = before.get((life.id, life.generation)) else continue
      expect now.salmon.fat <= then.salmon.fat
    }
  }
}
