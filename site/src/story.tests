import random { Rng }
import ./rules/map { Gate, Reach }
import ./rules/salmon { Fry }
import ./rules/water { Dye, Water }

test "the card doesn't say that a fish takes a channel that has since run dry" {
  var waters = River(), rng = random.new(1)
  waters.toggle(:snow)
  waters.settle()
  var climber = Climber(Fry.hatch(Water { drops: [20, 80, 0, 0, 0, 0] }).grown(9000), edit rng)
  while climber.place.reach != :cedar_lower or climber.search.verdict() is none {
    climber.advance(waters, edit rng)
  }

  expect climbing(climber, waters) == "She takes the right arm."
  waters.toggle(:snow)
  waters.settle()
  expect climbing(climber, waters) == "She swims upstream."
}

fn river_with(open_gates: [Gate]) -> River {
  var waters = River()
  for gate in open_gates { waters.toggle(gate) }
  waters.settle()
  waters
}

const all_open = river_with(Gate.all)
const rivers = [all_open, river_with([])]

fn reach_entered(take climber: Climber, waters: River, edit rng: Rng) -> Reach {
  start = copy climber.place.reach
  while climber.place.reach == start and climber.activity is not :spawning(_) {
    climber.advance(waters, edit rng)
  }

  climber.place.reach
}

test "an arm that the card names is the one that she enters, with the gates open or since shut" (
  dye: Dye,
  seed: u32,
) {
  var rng = random.new(seed), arms_named = 0
  var climber = Climber(Fry.hatch(Water.pure(dye, 1)).grown(9000), edit rng)
  while climber.activity is not :spawning(_) {
    climber.advance(all_open, edit rng)
    :fork(left, right) = climber.place.reach.head() else continue
    for waters in rivers {
      named = match climbing(climber, waters) {
        "She takes the left arm." => left
        "She takes the right arm." => right
        else => continue
      }

      expect reach_entered(climber, waters, edit rng) == named
      arms_named += 1
    }
  }

  expect arms_named > 0
}
