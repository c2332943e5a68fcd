import ../rules/water { Water }

// How many of a hundred even steps along a fish have a dye's color.
fn stripe_width(scent: Scent, dye: Int) -> Int {
  List
    .filled_by(100, step => Tint.of(scent).banded((F32(step) + 0.5) / 100))
    .count(color => color == colors[dye])
}

test "a fish whose first dye is a faint one still wears it" {
  // This blend passes down the south river when the Iron, Long and Heather gates open in turn.
  expect stripe_width(Scent { shares: [0, 0, 9, 16, 37, 37] }, Int(Dye.iron)) == 9
}

test "each dye of 5% or more has a stripe of at least its share, and a trace has none" (
  drops: [u8; dye_count],
) {
  var sample = Water {}
  for dye in 0..dye_count { sample.drops[dye] = drops[dye] }
  scent = Scent.of(sample)
  for dye, share in scent.shares {
    expect if share >= 5 {
      stripe_width(scent, dye) >= share
    } else {
      stripe_width(scent, dye) == 0
    }
  }
}
