// How much each spring gives as the year goes round.
import ./calendar { Season, ticks_per_year }
import ./water { Dye }

const ticks_per_season = ticks_per_year / 4

// The percentage of its usual flow that a spring gives at the height of a season.
pub table percent_in(dye: Dye, season: Season) -> Size {
  _        | :autumn => 100
  :snow    | :winter => 30
  :snow    | :spring => 260
  :snow    | :summer => 100
  :heather | :winter => 260
  :heather | :spring => 100
  :heather | :summer => 30
  _        | :winter => 80
  _        | :spring => 100
  _        | :summer => 60
}

// From one season's height to the next, the flow changes evenly, and is rounded down.
pub fn percent_at(dye: Dye, tick: Int) -> Size {
  // No spring ever runs dry.
  claim 30 <= result <= 260

  into_year = tick.floor_mod(ticks_per_year)
  (last, since) = (Season.all[into_year / ticks_per_season], into_year % ticks_per_season)
  (percent_in(dye, last) * (ticks_per_season - since) + percent_in(dye, last.next()) * since)
    / ticks_per_season
}
