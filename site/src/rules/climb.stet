// A salmon's way upstream, one move at a time.
import random { Rng }
import ./climb_laws { Move, may_move }
import ./effort { effort_at, going_at }
import ./map { Place }
import ./nose { Search }
import ./river { River }
import ./salmon { Salmon }
import ./scent { Scent }
import ./water { Side }

pub const cast_cost = 12

// Why a fish stopped. A lost one has climbed all the way to a spring that isn't its own.
pub type Ending = home | worn_out | lost

pub type Activity = swimming | leaping | casting | falling_back | spawning(Ending)

// `search` has only the whiffs from this reach's fork, where the fish casts once it gets up to
// `casting_row`. It goes `rows_to_wander` into its home water, so that the nests are spread out.
pub type Climber {
  pub readonly salmon: Salmon,
  pub readonly place: Place = map.mouth,
  pub readonly activity: Activity = :swimming,
  pub readonly search: Search,
  casting_row: Size,
  rows_to_wander: Size,
}
  claim @casting_row < river.pool_rows

pub fn Climber.new(salmon: Salmon, edit rng: Rng) -> Climber {
  Climber {
    salmon,
    search: fresh_search(edit rng),
    casting_row: 2 + rng.below(river.pool_rows - 2),
    rows_to_wander: 3 + rng.below(36),
  }
}

fn fresh_search(edit rng: Rng) -> Search {
  Search(if rng.chance(0.5) { :left } else { :right })
}

// Finishes one move, and begins the next.
pub fn Climber.advance(edit self, waters: River, edit rng: Rng) {
  claim may_move(old self, self, waters, old rng)

  // A fish with no fat left settles where it is, unless the water is leaving it.
  claim if old @salmon.fat == 0 { @activity is :spawning(_) | :falling_back }

  // It leaps into a row that has a log, and swims into any other.
  claim if @activity is :swimming | :leaping {
    (@activity == :leaping) == waters.has_log_at(@place)
  }

  // A cast ends with a whiff of the water along the bank that the fish has reached.
  if @activity == :casting {
    @search.sniff(@salmon.home, Scent.whiff(waters.at(@place).along(@search.next_bank), edit rng))
  }

  @begin_move(waters, edit rng)
}

fn Climber.begin_move(edit self, waters: River, edit rng: Rng) {
  claim Move { before: old self, after: self, waters, smelled: old @search }.is_lawful()

  here = waters.at(@place)
  is_home = @salmon.recognizes(here.whole())
  if is_home { @rows_to_wander = max(@rows_to_wander - 1, 0) }

  if here.is_dry() or (@activity == :falling_back and @place.row > 0) {
    @fall_back(edit rng)
  } else if is_home and (@must_cast(waters) or @has_found_gravel(waters)) {
    @activity = :spawning(:home)
  } else if @must_cast(waters) {
    @activity = if @salmon.burn(cast_cost) { :casting } else { :spawning(:worn_out) }
  } else {
    @swim_on(waters, is_home, edit rng)
  }
}

fn Climber.must_cast(self, waters: River) -> Bool {
  @place.row <= @casting_row
    and @search.verdict() is none
    and waters.running_arms(@place.reach) is not none
}

fn Climber.has_found_gravel(self, waters: River) -> Bool {
  @rows_to_wander == 0 and going_at(waters, @place) is :slack | :steady
}

fn Climber.swim_on(edit self, waters: River, is_home: Bool, edit rng: Rng) {
  ahead = @place_ahead(waters) else {
    @activity = :spawning(if is_home { :home } else { :lost })
    return
  }

  if waters.at(ahead).is_dry() {
    @fall_back(edit rng)
  } else if @salmon.burn(effort_at(waters, ahead)) {
    @move_to(ahead, edit rng)
    @activity = if going_at(waters, ahead) == :leap { :leaping } else { :swimming }
  } else {
    @activity = :spawning(if is_home { :home } else { :worn_out })
  }
}

// There's none at a spring.
fn Climber.place_ahead(self, waters: River) -> Place? {
  if @place.row > 0 { return Place { reach: @place.reach, row: @place.row - 1 } }
  match @place.reach.head() {
    :spring(_) => none
    :past(gate) | :through(gate) => gate.above.foot()
    :fork(left, right) if not waters.is_running(left) => right.foot()
    :fork(left, right) if not waters.is_running(right) => left.foot()
    :fork(left, right) => if @search.verdict() == :left { left.foot() } else { right.foot() }
  }
}

// A fish in a channel that's draining rides the last of the water out, and then chooses again.
fn Climber.fall_back(edit self, edit rng: Rng) {
  @move_to(@place.downstream() else @place, edit rng)
  @activity = :falling_back
}

fn Climber.move_to(edit self, place: Place, edit rng: Rng) {
  if place.reach != @place.reach { @search = fresh_search(edit rng) }
  @place = place
}
