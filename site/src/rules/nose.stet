// How a fish chooses at a fork. This module can't see the map or the river, so a choice can only
// come from the whiffs that are passed in.
import ./scent { Scent }
import ./water { Side }

// A fish is sure once one bank's whiffs have matched its home by this much more than the other's.
const clear_lead = 45

pub const max_casts = 8

// `left` and `right` add up how much each bank has smelled like home.
pub type Search {
  pub readonly next_bank: Side,
  pub readonly casts: Size = 0,
  pub readonly left: Size = 0,
  pub readonly right: Size = 0,
}

pub fn Search.new(first_bank: Side) -> Search { Search { next_bank: first_bank } }

// Takes in a whiff from the bank that the fish has reached, and turns it toward the other.
pub fn Search.sniff(edit self, home: Scent, whiff: Scent) {
  spec likeness = home.likeness(whiff)
  claim @left == old @left + (if old @next_bank == :left { likeness } else { 0 })
  claim @right == old @right + (if old @next_bank == :right { likeness } else { 0 })
  claim @next_bank != old @next_bank and @casts == old @casts + 1

  edit tally = if @next_bank == :left { @left } else { @right }
  tally += home.likeness(whiff)
  @next_bank = @next_bank.opposite()
  @casts += 1
}

// The arm to take, or none if the fish has to cast again.
pub fn Search.verdict(self) -> Side? {
  // It never takes the arm that smelled less like home.
  claim if result == :left { @left >= @right }
  claim if result == :right { @right >= @left }

  // It tries both banks equally often first, and it doesn't dither forever.
  claim if result is not none { @casts >= 2 and @casts % 2 == 0 }
  claim if @casts == 8 { result is not none }

  if @casts == 0 or @casts % 2 == 1 { return none }
  lead = Int(@left) - @right
  if lead.abs() < clear_lead and @casts < max_casts { return none }
  if lead > 0 { :left } else if lead < 0 { :right } else { @next_bank.opposite() }
}
