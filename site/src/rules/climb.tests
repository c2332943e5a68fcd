import ./calendar { height_of_autumn }
import ./fixtures { Meddling, above_north_rapids, meddle }
import ./map { Gate, Reach }
import ./salmon { Fry }
import ./water { Dye, Water }

const plenty = 9000

fn set_out(home: Water, fat: Size, edit rng: Rng) -> Climber {
  Climber(Fry.hatch(home).grown(fat), edit rng)
}

fn finish(take climber: Climber, waters: River, edit rng: Rng) -> Climber {
  while climber.activity is not :spawning(_) { climber.advance(waters, edit rng) }
  climber
}

// Where each of a hundred fish from the same water ends up.
fn hundred_climbs(waters: River, home: Water, fat: Size) -> List<Climber> {
  var rng = random.new(1)
  List.filled_by(100, _ => finish(set_out(home, fat, edit rng), waters, edit rng))
}

fn count_of(climbers: [Climber], ending: Ending) -> Int {
  climbers.count(climber => climber.activity == :spawning(ending))
}

test "well-fed fish all find their own stream in an untouched river" {
  (untouched, dye) = (River(), each(Dye.all))
  for climber in hundred_climbs(untouched, Water.pure(dye, 1), plenty) {
    expect climber.activity == :spawning(:home)
    expect Scent.of(untouched.at(climber.place).whole()) == Scent.pure(dye)
  }
}

test "fish that hatched in a blend stop where they meet it again" {
  (untouched, reach) = (River(), each(Reach.north_upper, Reach.south_lower))
  for climber in hundred_climbs(untouched, untouched.at(reach.top()).whole(), plenty) {
    expect (climber.activity, climber.place.reach) == (:spawning(:home), reach)
  }
}

test "however the gates are set, nine in ten well-fed fish find the water that they hatched in" {
  var waters = River()
  for gate in Gate.all {
    if each(false, true) { waters.work_gate(gate) }
  }

  waters.settle()
  for reach in Reach.all.filter(reach => waters.is_running(reach)) {
    expect count_of(hundred_climbs(waters, waters.at(reach.foot()).whole(), plenty), :home) >= 90
  }
}

test "at every fork, fish that have nothing to go on take each arm about as often" {
  var waters = River(), rng = random.new(1), entries = List.filled(Reach.all.size, 0)
  for gate in Gate.all { waters.work_gate(gate) }
  waters.settle()
  for _ in 0..2000 {
    var climber = set_out(Water {}, plenty, edit rng)
    while climber.activity is not :spawning(_) {
      climber.advance(waters, edit rng)
      if climber.place == climber.place.reach.foot() { entries[Int(climber.place.reach)] += 1 }
    }
  }

  for reach in Reach.all {
    :fork(left, right) = reach.head() else continue
    expect 40 <= entries[Int(left)] * 100 / (entries[Int(left)] + entries[Int(right)]) <= 60
  }
}

test "a log below a fork sends about half the fish up the wrong arm" {
  var waters = River()
  waters.touch(Reach.north_upper.top())
  waters.settle()
  expect 35 <= count_of(hundred_climbs(waters, Water.pure(:snow, 1), plenty), :lost) <= 65
}

test "fish follow their scent up a side channel" {
  var waters = River(), rng = random.new(1), detours = 0
  waters.work_gate(:snow)
  waters.settle()
  for _ in 0..100 {
    var climber = set_out(Water.pure(:snow, 1), plenty, edit rng)
    while climber.activity is not :spawning(_) and climber.place.reach != :snow_channel {
      climber.advance(waters, edit rng)
    }

    if climber.place.reach == :snow_channel { detours += 1 }
  }

  expect detours > 60
}

test "lean fish settle short of home, unless logs tame the rapids for them" {
  var waters = River()
  expect count_of(hundred_climbs(waters, Water.pure(:iron, 1), 1750), :worn_out) == 100
  waters.touch(Place { reach: :north_middle, row: 10 })
  waters.touch(above_north_rapids)
  expect count_of(hundred_climbs(waters, Water.pure(:iron, 1), 1750), :home) == 100
}

test "a fish in a channel that's shut backs out of it, and carries on" {
  var waters = River(), rng = random.new(1)
  waters.work_gate(:snow)
  waters.settle()
  var climber = set_out(Water.pure(:cedar, 1), plenty, edit rng)
  climber.place = Place { reach: :snow_channel, row: each(10, 11) }
  waters.work_gate(:snow)
  while climber.activity is not :spawning(_) {
    waters.flow(height_of_autumn)
    climber.advance(waters, edit rng)
  }

  expect climber.activity == :spawning(:home)
  expect climber.place.reach is :cedar_upper | :cedar_lower
}

test "a pool's log churns the whiffs of a fish that has fallen back into it from a channel" {
  var waters = River(), rng = random.new(1)
  waters.work_gate(:snow)
  waters.touch(Reach.cedar_lower.top())
  waters.settle()
  var climber = set_out(Water.pure(:snow, 1), plenty, edit rng)
  climber.place = Reach.snow_channel.top()

  // The fish outruns the drought, so both arms still have water when it gets to the fork.
  waters.work_gate(:snow)
  waters.flow(height_of_autumn)
  while climber.activity != :casting { climber.advance(waters, edit rng) }

  expect climber.place.reach == :cedar_lower
  expect Scent.of(waters.at(climber.place).left) == Scent.of(waters.at(climber.place).right)
}

test "a fish swims on for as long as it can pay for the next row" {
  (fat, rows, left_over) = each((0, 0, 0), (9, 0, 9), (10, 1, 0), (39, 3, 9), (40, 4, 0))
  var rng = random.new(1)
  climber = finish(set_out(Water.pure(:snow, 1), fat, edit rng), River(), edit rng)
  expect climber.activity == :spawning(:worn_out)
  expect (map.mouth.row - climber.place.row, Int(climber.salmon.fat)) == (rows, left_over)
}

test "at a fork, about half the fish try each bank first, for 12 fat, and below where a log lodges" {
  var waters = River(), rng = random.new(1), leftward = 0
  for _ in 0..100 {
    var climber = set_out(Water.pure(:snow, 1), plenty, edit rng)
    while climber.activity != :casting { climber.advance(waters, edit rng) }
    expect climber.place.reach == :estuary
    expect climber.place.row > river.lodging_place(climber.place).row
    expect plenty - climber.salmon.fat == (map.mouth.row - climber.place.row) * 10 + 12
    if climber.search.next_bank == :left { leftward += 1 }
  }

  expect 35 <= leftward <= 65
}

test "fish spread their nests through their home water, and keep out of its rapids" {
  untouched = River()
  nests = hundred_climbs(untouched, untouched.at(Reach.north_upper.top()).whole(), plenty)
    .map(fish => fish.place)
  expect not nests.any(nest => nest.is_rapids())
  expect Set.of(nests).size >= 20
}

type Rows = Int where 0 <= it <= 40

test "whatever the viewer did, a climb comes to an end" (
  turns: List<(Meddling, Rows)>,
  dye: Dye,
  seed: u32,
  start: u16?,
) {
  // With no `start`, the flows are those of a steady autumn.
  var waters = River(), rng = random.new(seed), now = start.map(tick => Int(tick))
  var climber = set_out(Water.pure(dye, 1), plenty, edit rng)
  for (meddling, rows) in turns {
    meddle(edit waters, meddling)
    swim_against(edit climber, edit waters, edit now, rows, edit rng)
  }

  swim_against(edit climber, edit waters, edit now, 600, edit rng)
  expect climber.activity is :spawning(_)
}

fn swim_against(
  edit climber: Climber,
  edit waters: River,
  edit now: Int?,
  moves: Int,
  edit rng: Rng,
) {
  for _ in 0..moves {
    if climber.activity is :spawning(_) { return }
    now = now.map(tick => tick + 10)
    waters.flow(now else height_of_autumn)
    climber.advance(waters, edit rng)
  }
}
