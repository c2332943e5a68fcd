import ./calendar { height_of_autumn }
import ./fixtures { flow_between }
import ./map { Reach }
import ./water { Water }

fn live_until(edit life: Life, waters: River, is_reached: fn(Stage) -> Bool) {
  var rng = random.new(1)
  while not is_reached(life.stage) { life.tick(waters, edit rng) }
}

fn snow_fish(fat: Size) -> Life { Life(1, 1, Fry.hatch(Water.pure(:snow, 1)).grown(fat), 0) }

test "a strong fish's young remember its own stream, and a weak one's remember another" {
  (fat, remembered) = each((3000, [0, 100, 0, 0, 0, 0]), (1500, [0, 50, 50, 0, 0, 0]))
  var life = snow_fish(fat)
  live_until(edit life, River(), stage => stage is :smolts(_))
  expect life.stage.memory()?.shares.map(share => Int(share)) == remembered.list()
}

test "a log that's dropped at the river's mouth costs a leap like any other" {
  var waters = River(), life = snow_fish(2000)
  waters.touch(map.mouth)
  live_until(edit life, waters, stage => stage is :climbing(climber) and climber.place.row == 20)
  :climbing(climber) = life.stage else panic("it should be climbing")
  expect climber.salmon.fat == 2000 - 150 - 9 * 10
}

test "a fish leaps a log that has lodged by itself" {
  var waters = River(), life = snow_fish(9000)
  waters.touch(Reach.north_upper.foot())
  flow_between(edit waters, 0, 150)
  live_until(
    edit life,
    waters,
    stage => stage is :climbing(fish) and fish.activity is :leaping | :spawning(_),
  )
  expect life.stage is :climbing(fish)
    and (fish.activity, fish.place) == (:leaping, Reach.north_middle.top())
}

test "the young remember the water that they hatch in, and not the water that they were laid in" {
  var waters = River(), rng = random.new(1)
  eggs = Stage.eggs(Reach.cedar_lower.foot())
  expect eggs.next(waters, edit rng).memory() == Scent.pure(:cedar)
  waters.work_gate(:snow)
  waters.settle()
  expect eggs.next(waters, edit rng).memory() == Scent { shares: [64, 35, 0, 0, 0, 0] }
}

test "eggs that hatch below Snow and Iron at the spring's peak remember that it was mostly Snow" {
  var waters = River(), rng = random.new(1)
  flow_between(edit waters, 0, 83)
  young = Stage.eggs(Reach.north_upper.top()).next(waters, edit rng)
  expect young.memory() == Scent { shares: [0, 72, 27, 0, 0, 0] }
}

test "eggs in a dry channel never hatch" {
  var rng = random.new(1)
  expect Stage.eggs(Reach.snow_channel.foot()).next(River(), edit rng) == :stranded
}

test "fry in a dry channel die, and those in a running one swim on" {
  var waters = River(), rng = random.new(1)
  young = Fry.hatch(Water.pure(:snow, 1))
  fry = Stage.fry(young, Reach.snow_channel.foot())
  expect fry.next(waters, edit rng) == :stranded
  waters.work_gate(:snow)
  waters.settle()
  expect fry.next(waters, edit rng) == :fry(young, Reach.cedar_lower.top())
}

test "eggs that are left dry die, even if the water is back before they would have hatched" {
  var waters = River(), rng = random.new(1)
  waters.work_gate(:snow)
  waters.settle()
  nest = Reach.snow_channel.top()
  var life = Life { id: 1, generation: 1, stage: :eggs(nest), ticks: ticks_to_hatch }

  waters.work_gate(:snow)
  waters.flow(height_of_autumn)
  life.tick(waters, edit rng)
  waters.work_gate(:snow)
  waters.flow(height_of_autumn)
  expect not waters.at(nest).is_dry()
  live_until(edit life, waters, stage => stage is not :eggs(_))
  expect life.stage == :stranded
}
