// The bar below the river: how the runs are doing, the logs in hand, and the year with its
// controls.
import icons { Icon }
import ./clock { Pace }
import ./rules/calendar { Season }
import ./rules/climb { Ending }
import ./rules/river
import ./rules/runs
import ./swatch { Swatch }
import ./viewing
import ./world

pub view Ledger() {
  <footer class="ledger">
    <Runs/>
    <Endings/>
    <LogsInHand/>
    <Year/>
    <TimeControls/>
  </footer>
}

view Runs() {
  live census = runs.census(world.valley.lives)

  <ul class="runs" aria-label="Runs">
    for count in @census key count.run.title() {
      <li>
        <button
          class="small"
          aria-label="Follow a fish from {count.run.title()}"
          disabled={count.fish == 0}
          on.click={viewing.follow(count.run)}
        >
          <Swatch shown={count.run.dyes}/>"{count.run.title()} "<b>"{count.fish}"</b>
        </button>
      </li>
    }
  </ul>
}

table words_for(ending: Ending) -> Str {
  :home     => "came home"
  :worn_out => "wore out"
  :lost     => "got lost"
}

view Endings() {
  live latest = world.valley.endings
  live counts = Ending.all.map(ending => @latest.count(other => other == ending))

  <div class="endings">
    <div class="tally" aria-hidden="true">
      for index, ending in @latest key index { <span class="ended-{ending.name}"></span> }
    </div>
    <p>
      "Of the last {@latest.size}: "
      for ending in Ending.all {
        <span class="ended-{ending.name}">"{@counts[Int(ending)]} {words_for(ending)} "</span>
      }
    </p>
  </div>
}

view LogsInHand() {
  live in_hand = world.valley.river.logs_in_hand()

  <div class="logs">
    <div class="woodpile" aria-hidden="true">
      for number in 0..river.max_logs { <span class.in-hand={number < @in_hand}></span> }
    </div>
    <p>"{@in_hand.with_noun("log", "logs")} in hand"</p>
    <PutBackButton/>
  </div>
}

pub view PutBackButton() {
  live astray = world.valley.river.logs_astray()

  <button class="small" disabled={@astray == 0} on.click={world.put_back_logs()}>
    "Put back {if @astray == 0 { "logs" } else { @astray.with_noun("log", "logs") }}"
  </button>
}

table forecast(season: Season) -> Str {
  :autumn => "Autumn brings back the usual flows"
  :winter => "Winter floods Heather and lowers Snow"
  :spring => "Spring floods Snow"
  :summer => "Summer lowers the streams, Heather most"
}

view Year() {
  live season = calendar.season_at(world.valley.now)
  live gone = calendar.percent_of_year(world.valley.now)

  <div class="year">
    <p class="season">"{@season.label}, year {calendar.year_at(world.valley.now)}"</p>
    <div class="track" role="progressbar" aria-label="The year so far" aria-valuenow={@gone}>
      <span style.left="{@gone}%"></span>
    </div>
    <p class="forecast">"Next: {forecast(@season.next())}"</p>
  </div>
}

view TimeControls() {
  <div class="segmented" role="group" aria-label="Pace">
    <PaceButton pace={:paused}><Icon name={icons.pause}/></PaceButton>
    <PaceButton pace={:usual}><Icon name={icons.play}/></PaceButton>
    <PaceButton pace={:fast}><Icon name={icons.fast_forward}/></PaceButton>
  </div>
}

view PaceButton(pace: Pace, children: view()) {
  <button
    class="small"
    aria-label={pace.label}
    aria-pressed={clock.pace == pace}
    on.click={clock.set_pace(pace)}
  >
    children()
  </button>
}
