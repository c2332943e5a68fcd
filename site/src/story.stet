// The card that tells the story of the family that the viewer is following.
import icons { Icon }
import page
import ./rules/climb { Climber }
import ./rules/effort { going_at }
import ./rules/life { Life, Stage }
import ./rules/river { River }
import ./rules/runs { Run }
import ./rules/scent { Scent }
import ./rules/valley { most_fat }
import ./swatch { Swatch }
import ./viewing
import ./world

// The card has a tabindex so that it takes the focus when "Find her" goes.
pub view Story(life: Life) {
  <aside class="story" aria-label="The fish that you're following" tabindex="-1">
    <header>
      <h2>"Generation {life.generation}"</h2>
      if viewing.can_find_her {
        <button class="small" on.click={viewing.find_her()}>"Find her"</button>
      }
      <button
        class="ghost icon small"
        aria-label="Stop following"
        on.click={viewing.stop_following()}
      >
        <Icon name={icons.x}/>
      </button>
    </header>
    <p class="doing">{doing(life.stage, world.valley.river)}</p>
    <dl>
      if life.stage.memory() is some(home) {
        <dt>"Home"</dt>
        <dd class="memory"><Swatch shown={Run.of(home).dyes}/>{recipe(home)}</dd>
      }
      if life.stage is :climbing(climber) { <Reserves climber={climber}/> }
    </dl>
  </aside>
}

// Where the card is in the window, if it's open. The camera and the gates' buttons both go by this.
pub fn card_box() -> page.Rect? { page.rect(".story") }

view Reserves(climber: Climber) {
  <Gauge label="Fat" amount={climber.salmon.fat} most={most_fat}/>
  if climber.search.casts > 0 {
    most = max(100, max(climber.search.left, climber.search.right))
    <Gauge label="Left bank" amount={climber.search.left} most={most}/>
    <Gauge label="Right bank" amount={climber.search.right} most={most}/>
  }
}

view Gauge(label: Str, amount: Int, most: Int) {
  <dt>{label}</dt>
  <dd class="gauge">
    <span><span style.width="{amount * 100 / most}%"></span></span>
    "{amount}"
  </dd>
}

fn recipe(home: Scent) -> Text {
  Run.of(home).dyes.map(dye => "{home.shares[Int(dye)]}% {dye.label}").join(", ")
}

fn doing(stage: Stage, waters: River) -> Text {
  match stage {
    :at_sea(_) => "She's fattening at sea."
    :climbing(climber) => climbing(climber, waters)
    :eggs(_) => "Her eggs lie in the gravel."
    :fry(_, _) => "Her young carry the smell of their nest down to the sea."
    :smolts(_) => "Her young have reached salt water."
    :stranded => "The water has drained away from her young."
  }
}

fn climbing(climber: Climber, waters: River) -> Text {
  match climber.activity {
    :casting => "She casts from bank to bank for a trace of home."
    :leaping => "She leaps a log."
    :falling_back => "The channel is draining, so she falls back."
    :spawning(:home) => "This is the place. She digs her nest."
    :spawning(:worn_out) => "Her strength is gone. This strange water will have to do."
    :spawning(:lost) => "The stream ends, and it isn't hers. She spawns here anyway."
    :swimming => swimming(climber, waters)
  }
}

fn swimming(climber: Climber, waters: River) -> Text {
  if climber.salmon.recognizes(waters.at(climber.place).whole()) {
    return "It smells like home. She's looking for gravel."
  }

  // An arm may have run dry since she chose it.
  has_choice = waters.running_arms(climber.place.reach) is not none
  if has_choice and climber.search.verdict() is some(side) {
    return "She takes the {side.name} arm."
  }

  match going_at(waters, climber.place) {
    :rapids => "She fights the rapids."
    :slack => "She slips up the slack water below a log."
    else => "She swims upstream."
  }
}

expect recipe(Scent { shares: [0, 35, 62, 2, 0, 0] }) == "35% Snow, 62% Iron"
