// What one move of a climb may do. `Climber.advance` claims each of these laws, and its callers
// carry them up to the valley. None of this runs, and it's kept apart from the code that it judges.
import random { Rng }
import ./climb { Climber, cast_cost }
import ./effort { effort_at }
import ./map { Place }
import ./nose { Search }
import ./river { River, lodging_place, pool_rows }
import ./scent { Scent }

// `dice` is the generator as it stood before the move, which settles the drops that a whiff
// catches.
pub spec fn may_move(before: Climber, after: Climber, waters: River, dice: Rng) -> Bool {
  opaque

  Move { before, after, waters, smelled: smelled_by(before, waters, dice) }.is_lawful()
}

// All that a fish has smelled at this fork. A cast ends with one whiff, from the fish's own row and
// from the bank that it has reached.
fn smelled_by(fish: Climber, waters: River, dice: Rng) -> Search {
  if fish.activity != :casting { return fish.search }
  row = waters.at(fish.place)
  bank = if fish.search.next_bank == :left { row.left } else { row.right }
  var search = fish.search, rng = copy dice
  search.sniff(fish.salmon.home, Scent.whiff(bank, edit rng))
  search
}

pub spec data Move { before: Climber, after: Climber, waters: River, smelled: Search }

pub spec fn Move.is_lawful(self) -> Bool {
  @keeps_memory_and_gains_no_fat()
    and @pays_its_way()
    and @smells_only_where_it_is()
    and @follows_its_nose()
    and @casts_where_a_log_would_churn()
    and @casts_above_no_log()
    and @falls_back_only_from_dry_ground()
    and @settles_for_a_reason()
}

// ## The laws

spec fn Move.keeps_memory_and_gains_no_fat(self) -> Bool {
  @after.salmon.home == @before.salmon.home and @after.salmon.fat <= @before.salmon.fat
}

// No headway is free, and nothing but headway and casting costs anything.
spec fn Move.pays_its_way(self) -> Bool {
  burnt = @before.salmon.fat - @after.salmon.fat
  match @after.activity {
    :swimming | :leaping => burnt > 0 and burnt == effort_at(@waters, @after.place)
    :casting => burnt > 0 and burnt == cast_cost
    :falling_back | :spawning(_) => burnt == 0
  }
}

// What it smelled at one fork is forgotten before the next.
spec fn Move.smells_only_where_it_is(self) -> Bool {
  if @after.place.reach == @before.place.reach {
    @after.search == @smelled
  } else {
    @after.search.casts == 0 and @after.search.left == 0 and @after.search.right == 0
  }
}

spec fn Move.follows_its_nose(self) -> Bool {
  match @after.activity {
    :swimming | :leaping => @is_way_on(@after.place)
    :casting => @after.place == @before.place and @is_undecided()
    :falling_back => @after.place == (@before.place.downstream() else @before.place)
    :spawning(_) => @after.place == @before.place
  }
}

// However a fish came to be casting, no log that's dropped in its pool lodges downstream of it.
spec fn Move.casts_where_a_log_would_churn(self) -> Bool {
  @after.activity != :casting or every touched: Place {
    if touched.reach == @after.place.reach and touched.row < pool_rows {
      lodging_place(touched).reach == touched.reach
        and lodging_place(touched).row <= @after.place.row
    }
  }
}

// Nor has any log lodged there by itself.
spec fn Move.casts_above_no_log(self) -> Bool {
  @after.activity != :casting or every log in @waters.logs {
    if log.whereabouts is :lodged(at) and at.reach == @after.place.reach and at.row < pool_rows {
      at.row <= @after.place.row
    }
  }
}

// A fish that's left dry always falls back. Once it has begun, it goes on to the next junction.
spec fn Move.falls_back_only_from_dry_ground(self) -> Bool {
  is_under_way = @before.activity == :falling_back and @before.place.row > 0
  if @waters.at(@before.place).is_dry() or is_under_way { return @after.activity == :falling_back }
  @after.activity != :falling_back or every place: Place {
    if is_just_above(place, @before.place) { @waters.at(place).is_dry() }
  }
}

// It only settles for strange water at a spring, or if it can't pay for its next cast or row.
spec fn Move.settles_for_a_reason(self) -> Bool {
  :spawning(ending) = @after.activity else return true
  (salmon, here) = (@before.salmon, @before.place)
  (ending == :home) == salmon.recognizes(@waters.at(here).whole()) and match ending {
    :home => true
    :lost => here.row == 0 and here.reach.head() is :spring(_)
    :worn_out => (@is_undecided() and salmon.fat < cast_cost)
      or any place: Place { @is_way_on(place) and salmon.fat < effort_at(@waters, place) }
  }
}

// ## Their words

// The fish is in the pool below a fork whose arms both run, and its nose hasn't chosen.
spec fn Move.is_undecided(self) -> Bool {
  @before.place.reach.head() is :fork(left, right)
    and @before.place.row < pool_rows
    and not @waters.at(left.foot()).is_dry()
    and not @waters.at(right.foot()).is_dry()
    and @smelled.verdict() is none
}

// The way on is one row up, and under water. If that leaves two arms, it's the one the nose chose.
spec fn Move.is_way_on(self, place: Place) -> Bool {
  if not is_just_above(place, @before.place) or @waters.at(place).is_dry() { return false }
  :fork(left, right) = @before.place.reach.head() else return true
  @before.place.row > 0
    or @waters.at(left.foot()).is_dry()
    or @waters.at(right.foot()).is_dry()
    or (@smelled.verdict() is some(side)
      and place.reach == (if side == :left { left } else { right }))
}

pub spec fn is_just_above(upper: Place, lower: Place) -> Bool {
  if lower.row > 0 {
    return upper.reach == lower.reach and upper.row == lower.row - 1
  }

  upper.row == upper.reach.rows - 1 and match lower.reach.head() {
    :spring(_) => false
    :fork(left, right) => upper.reach == left or upper.reach == right
    :past(gate) | :through(gate) => upper.reach == gate.above
  }
}
