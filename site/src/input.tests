import ./rules/fixtures { flow_between }
import ./rules/map { Reach }

test "the pointer shows no log to drop once all twelve are in the river" {
  var waters = River()
  for reach in Reach.all[..12] {
    expect ghost_log(waters, :bed(Reach.long_channel.foot())) == Reach.long_channel.foot()
    waters.touch(reach.foot())
  }

  expect ghost_log(waters, :bed(Reach.long_channel.foot())) is none
}

test "the pointer shows no log to drop while the twelfth is adrift, or over a log" {
  var waters = River()
  flow_between(edit waters, 0, 20)
  for reach in Reach.all[..11] { waters.touch(reach.foot()) }
  expect ghost_log(waters, :log(0)) is none
  waters.touch(Reach.heather_upper.top())
  expect waters.logs[11].whereabouts is :adrift(_)
  expect ghost_log(waters, :bed(Reach.long_channel.foot())) is none
}

test "the pointer shows just the log that a touch would drop" (touches: List<Place>) {
  var waters = River()
  for reach in Reach.all[..8] { waters.touch(reach.top()) }
  for touched in touches {
    (shown, before) = (ghost_log(waters, :bed(touched)), copy waters.logs)
    waters.touch(touched) catch river.NoLogsLeft(_) {}
    expect shown == waters.logs.filter(log => not before.has(log)).first()?.place()
  }
}
