// A scent is a blend of dyes, whatever the amount of water that carries it.
import random { Rng }
import ./water { Dye, Percent, Water, dye_count }

// A whiff is so small that a faint dye can be missed, or seem stronger than it is.
const drops_per_whiff = 20

pub data Scent { shares: [Percent; dye_count] = [0; dye_count] }

pub fn Scent.pure(dye: Dye) -> Scent { Scent.of(Water.pure(dye, 1)) }

// Each dye's share is rounded down. A dry bed smells of nothing.
pub fn Scent.of(sample: Water) -> Scent {
  claim every dye in 0..dye_count {
    result.shares[dye] == sample.drops[dye] * 100 / max(sample.drops.sum(), 1)
  }

  volume = max(sample.volume(), 1)
  var scent = Scent {}
  for dye in 0..dye_count { scent.shares[dye] = sample.drops[dye] * 100 / volume }
  scent
}

// The scent of a few drops, which are drawn from the water at random.
pub fn Scent.whiff(source: Water, edit rng: Rng) -> Scent {
  weights = source.drops.map(drops => F64(drops))
  var sample = Water {}
  for _ in 0..drops_per_whiff {
    if rng.weighted(weights) is some(dye) { sample.drops[dye] += 1 }
  }

  Scent.of(sample)
}

// How much two blends have in common, in percent.
pub fn Scent.likeness(self, other: Scent) -> Size {
  claim result == range_list(0, dye_count).sum(dye => min(@shares[dye], other.shares[dye]))

  var shared = 0
  for dye in 0..dye_count { shared += min(@shares[dye], other.shares[dye]) }
  shared
}
