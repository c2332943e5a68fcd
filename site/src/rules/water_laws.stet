// The river's accounts, which show that no dye is made or lost. These are only for proofs.
import ./map { Gate, Reach }
import ./river { River, usual_volumes }
import ./springs
import ./water { Band, Dye }

// As the water moves on, the river gains only what the springs give, and loses only what was at the
// mouth.
pub spec fn is_balanced(before: River, after: River, now: Int) -> Bool {
  every dye: Dye {
    after.drops_of(dye) == before.drops_of(dye) + given(dye, now) - leaving(before, :estuary, dye)
  }
}

pub spec fn drops_along(rows: [Band], dye: Dye) -> Int { rows.sum(band => band.drops_of(dye)) }

// A spring gives 100 drops for each percent of its usual flow.
pub spec fn given(dye: Dye, now: Int) -> Int {
  opaque

  100 * springs.percent_at(dye, now)
}

// What leaves a reach's foot when the water next moves.
pub spec fn leaving(waters: River, reach: Reach, dye: Dye) -> Int {
  opaque

  waters.at(reach.foot()).drops_of(dye)
}

// An open gate takes 55% from each bank of a stream that has at least half its usual volume.
pub spec fn diverted(waters: River, gate: Gate, dye: Dye) -> Int {
  opaque

  stream = waters.at(gate.above.foot())
  if not waters.is_open(gate) or 2 * stream.volume() < usual_volumes[Int(gate.above)] { return 0 }
  stream.left.drops[Int(dye)] * 55 / 100 + stream.right.drops[Int(dye)] * 55 / 100
}

pub spec fn entering(waters: River, reach: Reach, dye: Dye, now: Int) -> Int {
  match reach.head() {
    :spring(source) => if source == dye { given(dye, now) } else { 0 }
    :fork(left, right) => leaving(waters, left, dye) + leaving(waters, right, dye)
    :through(gate) => diverted(waters, gate, dye)
    :past(gate) => leaving(waters, gate.above, dye) - diverted(waters, gate, dye)
  }
}

// What the map's first `count` reaches gain between them when the water next moves.
pub spec fn gain_of_first(count: Int, waters: River, dye: Dye, now: Int) -> Int {
  if count <= 0 or count > Reach.all.size { return 0 }
  reach = Reach.all[count - 1]
  gain_of_first(count - 1, waters, dye, now)
    + entering(waters, reach, dye, now)
    - leaving(waters, reach, dye)
}

// What leaves one reach enters another, except at the mouth.
pub proof fn gains_add_up(waters: River, dye: Dye, now: Int) {
  claim gain_of_first(Reach.all.size, waters, dye, now)
    == given(dye, now) - leaving(waters, :estuary, dye)

  prove gain_of_first(Reach.all.size, waters, dye, now)
      == given(dye, now) - leaving(waters, :estuary, dye) by {
    unfold gain_of_first(Reach.all.size, waters, dye, now) 24
  }
}
