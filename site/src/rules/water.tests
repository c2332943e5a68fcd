fn stream(dye: Dye, half: Size) -> Band {
  Band { left: Water.pure(dye, half), right: Water.pure(dye, half) }
}

test "streams that meet keep to their own banks" {
  below = meet(stream(:cedar, 100), stream(:moss, 300))
  expect below.along(:left) == Water.pure(:cedar, 200)
  expect below.along(:right) == Water.pure(:moss, 600)
}

test "a dry channel leaves the stream that it joins as it was" {
  expect meet(Band {}, stream(:moss, 300)) == stream(:moss, 300)
  expect meet(stream(:moss, 300), Band {}) == stream(:moss, 300)
}

test "a gentle stir carries a little of each dye across" {
  below = meet(stream(:cedar, 500), stream(:snow, 500)).stirred(10)
  expect below.left.drops == [950, 50, 0, 0, 0, 0]
  expect below.right.drops == [50, 950, 0, 0, 0, 0]
}

test "a full stir gives both banks the same blend, and each keeps its volume" {
  below = meet(stream(:cedar, 200), stream(:snow, 600)).stirred(100)
  expect below.left.drops == [100, 300, 0, 0, 0, 0]
  expect below.right.drops == [300, 900, 0, 0, 0, 0]
}
