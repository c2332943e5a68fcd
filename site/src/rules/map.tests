test "every reach drains to the mouth" {
  var place = each(Reach.all).top()
  for _ in 0..300 { place = place.downstream() else break }
  expect place == mouth
}

test "every dye has one spring" {
  dye = each(Dye.all)
  expect Reach.all.count(reach => reach.head() == :spring(dye)) == 1
}

expect Reach.snow_upper.below() == :snow_lower
expect Reach.snow_channel.below() == :cedar_lower
expect mouth.downstream() is none
expect Gate.all.all(gate => gate.channel.head() == :through(gate))
