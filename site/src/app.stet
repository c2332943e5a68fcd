import extra/gestures
import widgets/dialog { Dialog }
import widgets/toasts
import ./clock
import ./frames
import ./input
import ./labels
import ./ledger { Ledger }
import ./rules/river
import ./rules/valley
import ./stage { Stage }
import ./story { Story }
import ./viewing
import ./world

// Only a tap or the Enter key drops or lifts a log, so a drag or a pinch doesn't.
claim before world.touch(_) {
  gestures.Pointers.lift returned true or input.is_log_key returned true
}

claim never uses river.River.touch except [world.touch]
claim never uses river.River.lift_log except [world.touch]

// No log goes back but by its button.
claim never uses river.River.put_back except [world.put_back_logs]
claim never uses world.put_back_logs except [ledger.PutBackButton]

// No key works a gate that's out of sight.
claim before world.work_gate(gate) {
  labels.is_by_pointer returned true or labels.is_in_sight(gate) returned true
}

claim never uses river.River.work_gate except [world.work_gate]

// Only the clock moves the fish on, so no way of looking at them does.
claim never uses valley.Valley.tick except [valley.Valley.new, clock.pass_time]
claim never uses clock.pass_time except [frames.play]

view Page() {
  <main class="dark">
    <div class="stage">
      <Stage/>
      if viewing.followed is some(life) { <Story life={life}/> } else { <Heading/> }
    </div>
    <Ledger/>
    <toasts.ToastList/>
  </main>
}

view Heading() {
  var shows_guide = false

  <header class="heading">
    <h1>"The Smell of Home"</h1>
    <Introduction/>
    <button class="link" on.click={@shows_guide = true}>"Things to try"</button>
  </header>
  if @shows_guide { <Guide on.close={@shows_guide = false}/> }
}

// The style sheet shows this in the heading if there's room, and otherwise in the guide.
view Introduction() {
  <p class="introduction">
    "Each salmon wears the scent that it's looking for. Touch the river to drop a log, open a gate to send a scent astray, or pick a fish below to follow."
  </p>
}

// The title takes the focus, since a dialog would otherwise scroll to its first button.
view Guide(on.close) {
  <Dialog aria-label="Things to try" on.close={on.close()}>
    <h2 tabindex="-1" autofocus>"Things to try"</h2>
    <Introduction/>
    <dl class="guide">
      <dt>"Calm the rapids"</dt>
      <dd>
        "White water burns a salmon's fat. A log just above it leaves a slack pool, which is worth the leap. Touch a log to lift it out."
      </dd>
      <dt>"Muddle a fork"</dt>
      <dd>
        "Below a fork each bank smells of its own arm, and fish cast between them. A log there churns the two together, so they have to guess."
      </dd>
      <dt>"Found a new run"</dt>
      <dd>
        "Open a gate to make a blend that's never been smelled. A fish that wears out in it spawns there, and its young come back striped."
      </dd>
      <dt>"Take a home away"</dt>
      <dd>"Shut that gate again, and the striped fish search for water that no longer exists."</dd>
      <dt>"Beat the floods"</dt>
      <dd>
        "Heather floods in winter, and Snow in spring. A flood tears logs loose, and they lodge at the next calm fork and muddle it. Lift them in time, or open a gate to draw the flood off. Once it has passed, the Put back button beside your logs returns each one to where you dropped it."
      </dd>
      <dt>"Watch for low water"</dt>
      <dd>
        "Snow runs low in winter, and Heather in summer. Below half its usual flow, a stream can't feed an open gate, so the channel drains and the eggs in it die."
      </dd>
      <dt>"Look closer"</dt>
      <dd>
        "Scroll or pinch to zoom. Pick a run at the bottom to follow one family, and see only the dyes that it remembers."
      </dd>
    </dl>
    <button class="primary" on.click={on.close()}>"Back to the river"</button>
  </Dialog>
}
