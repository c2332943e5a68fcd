import random
import ../rules/map { Place }
import ../rules/river { River }
import ../rules/salmon { Fry }
import ../rules/water { Water }

test "a fish grows thinner as it climbs, and is only in the air over a log" {
  log = Place { reach: :estuary, row: 20 }
  var waters = River(), rng = random.new(1), girths = List<F32>(), has_leapt = false
  waters.touch(log)
  var life = Life(1, 1, Fry.hatch(Water.pure(:iron, 1)).grown(most_fat), 0)
  loop {
    life.tick(waters, edit rng)
    :climbing(climber) = life.stage else break
    drawn = fish_for(life, Body { at: Vec2.zero() })[0]
    girths.push(drawn.girth_at(0.25))
    if drawn.is_in_air() {
      expect climber.place == log
      has_leapt = true
    }
  }

  expect has_leapt
  expect girths[girths.size - 1] < girths[0] * 0.8
}
