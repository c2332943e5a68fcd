import random { Rng }
import ./rules/map { Gate, Reach }
import ./rules/salmon { Fry }
import ./rules/water { Dye, Water }

test "the card doesn't say that a fish takes a channel that has since run dry" {
  var waters = River(), rng = random.new(1)
  waters.toggle(:snow)
  waters.settle()
  var climber = Climber(Fry.hatch(Water { drops: [20, 80, 0, 0, 0, 0] }).grown(9000), edit rng)
  while climber.place.reach != :cedar_lower or climber.search.verdict() is none {
    climber.advance(waters, edit rng)
  }

  expect climbing(climber, waters) == "She takes the right arm."
  waters.toggle(:snow)
  waters.settle()
  expect climbing(climber, waters) == "She swims upstream."
}

fn reach_entered(take climber: Climber, waters: River, edit rng: Rng) -> Reach {
  start = copy climber.place.reach
  while climber.place.reach == start and climber.activity is not :spawning(_) {
    climber.advance(waters, edit rng)
  }

  climber.place.reach
}

fn arm_named(climber: Climber, waters: River) -> Reach? {
  :fork(left, right) = climber.place.reach.head() else return none
  match climbing(climber, waters) {
    "She takes the left arm." => left
    "She takes the right arm." => right
    else => none
  }
}

test "an arm that the card names is the one that she enters, with the gates open or since shut" {
  var open = River(), rng = random.new(1), arms_named = 0
  for gate in Gate.all { open.toggle(gate) }
  open.settle()
  (rivers, dye) = ([open, River()], each(Dye.all))

  for _ in 0..100 {
    var climber = Climber(Fry.hatch(Water.pure(dye, 1)).grown(9000), edit rng)
    while climber.activity is not :spawning(_) {
      climber.advance(open, edit rng)
      for waters in rivers {
        named = arm_named(climber, waters) else continue
        expect reach_entered(climber, waters, edit rng) == named
        arms_named += 1
      }
    }
  }

  expect arms_named >= 100
}
