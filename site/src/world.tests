import ./rules/map { Reach }

test "the pointer shows no log to drop once all twelve are in the river" {
  var waters = River()
  for reach in Reach.all[..12] {
    expect ghost_log(waters, Reach.long_channel.foot()) == Reach.long_channel.foot()
    waters.toggle_log(reach.foot())
  }

  expect ghost_log(waters, Reach.long_channel.foot()) is none
}
