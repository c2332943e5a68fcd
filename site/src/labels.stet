// The springs' names and the gates' buttons, which stand on the picture. Each is given the pixel of
// its spring or gate, and labels.css places it from there.
import page
import ./rules/map { Gate, Reach }
import ./rules/river { GateState }
import ./rules/springs
import ./scene/course
import ./scene/timber
import ./story
import ./viewing
import ./world

// A view is a close-up if it has more pixels than this to a unit of the map.
const close_up_scale = 6

live unit = viewing.camera.pixels_per_unit()

pub view SpringNames() {
  live is_close_up = viewing.followed is not none and @unit > close_up_scale

  for reach in Reach.all {
    :spring(dye) = reach.head() else continue
    at = viewing.camera.to_pixel(course.station(reach, 0).at)
    <span
      class="spring-name {dye.name}"
      class.close-up={@is_close_up}
      style.--x="{at.x}px"
      style.--y="{at.y}px"
      style.--unit="{@unit}px"
    >
      "{dye.label} "<small>"{springs.percent_at(dye, world.valley.now)}%"</small>
    </span>
  }
}

table words_for(state: GateState) -> Str {
  :shut    => "Shut"
  :open    => "Open"
  :too_low => "Open, too low"
}

// Only the style sheet knows where a button stands, so this measures it.
pub fn is_in_sight(gate: Gate) -> Bool {
  button = page.rect(".gate.{gate.name}") else return false
  picture = page.rect("canvas") else return false
  (x, y) = (button.x + button.width / 2.0, button.y + button.height / 2.0)
  covers(picture, x, y) and not (story.card_box() is some(card) and covers(card, x, y))
}

fn covers(box: page.Rect, x: F64, y: F64) -> Bool {
  box.x <= x <= box.x + box.width and box.y <= y <= box.y + box.height
}

// Enter and Space click a button too, but the browser doesn't count those clicks.
pub fn is_by_pointer(click: PointerEvent) -> Bool {
  claim result == (click.click_count > 0)

  click.click_count > 0
}

// A button that goes out of sight keeps the focus, so that its keys aren't passed to the river.
pub view GateButton(gate: Gate) {
  var is_tab_stop = true
  live at = viewing.camera.to_pixel(timber.gate_station(gate).at)
  live state = world.valley.river.state_of(gate)
  live verb = if @state == :shut { "Open" } else { "Shut" }

  task watch {
    restart on viewing.camera, viewing.family, @state

    await next_draw()
    @is_tab_stop = is_in_sight(gate)
  }

  <button
    class="gate small {gate.name} {@state.name}"
    style.--x="{@at.x}px"
    style.--y="{@at.y}px"
    style.--unit="{@unit}px"
    aria-label="{gate.label}: {words_for(@state)}"
    title="{@verb} the {gate.label}"
    tabindex={if @is_tab_stop { 0 } else { -1 }}
    on.click={if is_by_pointer(event) or is_in_sight(gate) { world.work_gate(gate) }}
  >
    {words_for(@state)}
  </button>
}
