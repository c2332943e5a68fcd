import ./effort { effort_at }
import ./fixtures { Meddling, flow_between, meddle }
import ./salmon { Fry }
import ./scent { Scent }

fn fill(edit river: River, place: Place, drops: Size) {
  river.bands[Int(place.reach)][place.row] = Band { left: Water.pure(:moss, drops) }
}

test "every spring's dye reaches the sea, whichever gates are open" {
  var river = River()
  for gate in each([[], [Gate.long], Gate.all.list()]) { river.work_gate(gate) }
  river.settle()
  expect river.at(map.mouth).whole().drops == [10_000; 6]
}

fn drops_in(river: River, dye: Dye) -> Int {
  river.bands.sum(rows => rows.sum(band => band.drops_of(dye)))
}

test "the river gains only what the springs give, and loses only what reaches the sea" (
  meddlings: List<Meddling>,
  dye: Dye,
  start: u16,
) {
  var river = River(), now = Int(start)
  for meddling in meddlings {
    meddle(edit river, meddling)
    for _ in 0..5 {
      now += 10
      given = springs.percent_at(dye, now) * 100
      expected = drops_in(river, dye) + given - river.at(map.mouth).drops_of(dye)
      river.flow(now)
      expect drops_in(river, dye) == expected
    }
  }
}

// ## The seasons

test "a spring's peak of 26,000 drops travels down with the water, and makes the climb harder" {
  var river = River()
  flow_between(edit river, 0, each(75, 225))
  expect river.at(Reach.snow_upper.top()).volume() == 26_000
  expect river.at(Reach.iron_upper.top()).volume() == 10_000
  expect effort_at(river, Reach.snow_upper.top()) == 18
  flow_between(edit river, 75, 79)
  expect river.at(Reach.snow_upper.foot()).volume() == 26_000
  expect river.at(Reach.snow_upper.top()).volume() == 24_200
}

test "the water below Snow and Iron is home to a fish of half each in autumn, but not in spring" {
  (meeting, half_each) = (Reach.north_upper.top(), Water { drops: [0, 50, 50, 0, 0, 0] })
  var river = River()
  flow_between(edit river, 0, 83)
  expect Scent.of(river.at(meeting).whole()).shares == [0, 72, 27, 0, 0, 0]
  expect not Fry.hatch(half_each).grown(0).recognizes(river.at(meeting).whole())
  flow_between(edit river, 83, 150)
  expect Fry.hatch(half_each).grown(0).recognizes(river.at(meeting).whole())
}
