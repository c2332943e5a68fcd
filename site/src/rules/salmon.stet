// What a fish carries with it. Other modules can't build these types or write their fields, so the
// only way to get a memory is to hatch, and the only way to get fat is to grow up.
import ./scent { Scent }
import ./water { Water, dye_count }

// Water that has this much in common with the remembered blend is taken for home.
const home_likeness = 90

pub type Fry { pub readonly home: Scent }

pub type Salmon { pub readonly home: Scent, pub readonly fat: Size }

pub fn Fry.hatch(nest_water: Water) -> Fry { Fry { home: Scent.of(nest_water) } }

pub fn Fry.grown(self, fat: Size) -> Salmon {
  claim result.home == @home

  Salmon { home: @home, fat }
}

pub fn Salmon.recognizes(self, around: Water) -> Bool {
  // Home is water that has nine tenths in common with the memory.
  claim result
    == (range_list(0, dye_count).sum(dye => min(@home.shares[dye], Scent.of(around).shares[dye]))
      >= 90)

  @home.likeness(Scent.of(around)) >= home_likeness
}

// Returns false, and burns nothing, if the fish hasn't that much left.
pub fn Salmon.burn(edit self, fat: Size) -> Bool {
  claim result == (old @fat >= fat)
  claim @fat == old @fat - (if result { fat } else { 0 })
  claim @home == old @home

  if fat > @fat { return false }
  @fat -= fat
  true
}

test "a fish knows its own water through a trace of another, but not through a flood" {
  salmon = Fry.hatch(Water.pure(:cedar, 500)).grown(0)
  expect salmon.recognizes(Water { drops: [90, 10, 0, 0, 0, 0] })
  expect not salmon.recognizes(Water { drops: [89, 11, 0, 0, 0, 0] })
  expect not salmon.recognizes(Water {})
}
