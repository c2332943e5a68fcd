import random
import ./rules/salmon { Fry }
import ./rules/water { Water }

test "the card doesn't say that a fish takes a channel that has since run dry" {
  var waters = River(), rng = random.new(1)
  waters.toggle(:snow)
  waters.settle()
  var climber = Climber(Fry.hatch(Water { drops: [20, 80, 0, 0, 0, 0] }).grown(9000), edit rng)
  while climber.place.reach != :cedar_lower or climber.search.verdict() is none {
    climber.advance(waters, edit rng)
  }

  expect climbing(climber, waters) == "She takes the right arm."
  waters.toggle(:snow)
  waters.settle()
  expect climbing(climber, waters) == "She swims upstream."
}
