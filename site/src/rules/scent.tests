const mostly_snow = Water { drops: [100, 300, 0, 0, 0, 0] }

expect Scent.of(mostly_snow).shares == [25, 75, 0, 0, 0, 0]
expect Scent.of(Water {}) == Scent {}

test "likeness is the part that two blends share" {
  blend = Scent.of(mostly_snow)
  expect blend.likeness(blend) == 100
  expect blend.likeness(Scent.pure(:snow)) == 75
  expect Scent.pure(:cedar).likeness(blend) == 25
  expect blend.likeness(Scent.pure(:slate)) == 0
}

test "a whiff has only dyes that are in the water" (seed: u32) {
  var rng = random.new(seed)
  whiff = Scent.whiff(mostly_snow, edit rng)
  expect whiff.shares[0] + whiff.shares[1] == 100
  expect Scent.whiff(Water {}, edit rng) == Scent {}
}

test "whiffs vary, and average out to the water's own blend" {
  var rng = random.new(1)
  snow = List.filled_by(400, _ => Int(Scent.whiff(mostly_snow, edit rng).shares[1]))
  expect snow.min() != snow.max()
  expect 73 <= snow.sum() / 400 <= 76
}
