import random
import ./river { River }
import ./salmon { Fry }
import ./water { Water }

fn at_sea(id: Int, cedar: Size, snow: Size, ticks: Int = 0) -> Life {
  Life(id, 1, Fry.hatch(Water { drops: [cedar, snow, 0, 0, 0, 0] }).grown(2000), ticks)
}

test "a dye counts toward a run from 8%, and the first six runs are listed even with no fish" {
  lives = [at_sea(1, 92, 8), at_sea(2, 93, 7), at_sea(3, 35, 65), at_sea(4, 0, 100)]
  expect census(lives).map(count => "{count.run.title()} {count.fish}")
    == ["Cedar 1", "Snow 1", "Iron 0", "Moss 0", "Heather 0", "Slate 0", "Cedar + Snow 2"]
}

test "the fish to follow is the last into the estuary, or else the next to leave the sea" {
  (waters, cedar) = (River(), Run { dyes: [:cedar] })
  var rng = random.new(1)
  var lives = [0, 60, 900, 500].map(ticks => at_sea(ticks, 1, 0, ticks: ticks))
  for edit life in lives {
    for _ in 0..100 { life.tick(waters, edit rng) }
  }

  expect cedar.next_to_climb(lives) == lives[1]
  expect cedar.next_to_climb(lives[2..]) == lives[3]
  expect Run { dyes: [:snow] }.next_to_climb(lives) is none
}
