// The springs' names and the gates' buttons, which stand on the picture.
import page
import shading { Vec2, vec2 }
import ./rules/map { Gate, Reach }
import ./rules/river { GateState }
import ./rules/springs
import ./scene/course
import ./scene/timber
import ./story
import ./viewing
import ./world

// A view is a close-up if it has more pixels than this to a unit of the map.
const close_up_scale = 6

// While a fish is followed from close by, each name stands past its spring, where she never goes.
pub view SpringNames() {
  live is_close_up =
    viewing.followed is not none and viewing.camera.pixels_per_unit() > close_up_scale

  for reach in Reach.all {
    :spring(dye) = reach.head() else continue
    at = viewing.camera.to_pixel(course.station(reach, 0).at + vec2(3.2, 0))
    <span
      class="spring-name {dye.name}"
      class.close-up={@is_close_up}
      style.left="{at.x}px"
      style.top="{at.y}px"
    >
      "{dye.label} "<small>"{springs.percent_at(dye, world.valley.now)}%"</small>
    </span>
  }
}

// Where a gate's button stands in relation to it, so that it hides no water.
table button_offset(gate: Gate) -> Vec2 {
  :snow    => vec2(0, -6.2)
  :iron    => vec2(8.5, 2)
  :long    => vec2(3, -6)
  :heather => vec2(0, 6.2)
}

table words_for(state: GateState) -> Str {
  :shut    => "Shut"
  :open    => "Open"
  :too_low => "Open, too low"
}

// The style sheet has the last word on where a button stands, so this measures it.
pub fn is_in_sight(gate: Gate) -> Bool {
  button = page.rect(".gate.{gate.name}") else return false
  picture = page.rect("canvas") else return false
  (x, y) = (button.x + button.width / 2.0, button.y + button.height / 2.0)
  covers(picture, x, y) and not (story.card_box() is some(card) and covers(card, x, y))
}

fn covers(box: page.Rect, x: F64, y: F64) -> Bool {
  box.x <= x <= box.x + box.width and box.y <= y <= box.y + box.height
}

// Enter and Space click a button too, but the browser doesn't count those clicks.
pub fn is_by_pointer(click: PointerEvent) -> Bool {
  claim result == (click.click_count > 0)

  click.click_count > 0
}

// A button that goes out of sight keeps the focus, so that its keys aren't passed to the river.
pub view GateButton(gate: Gate) {
  var is_tab_stop = true
  live at = viewing.camera.to_pixel(timber.gate_station(gate).at + button_offset(gate))
  live state = world.valley.river.state_of(gate)
  live verb = if @state == :shut { "Open" } else { "Shut" }

  task watch {
    restart on viewing.camera, viewing.family, @state

    await next_draw()
    @is_tab_stop = is_in_sight(gate)
  }

  <button
    class="gate small {gate.name} {@state.name}"
    style.left="{@at.x}px"
    style.top="{@at.y}px"
    aria-label="{gate.label}: {words_for(@state)}"
    title="{@verb} the {gate.label}"
    tabindex={if @is_tab_stop { 0 } else { -1 }}
    on.click={if is_by_pointer(event) or is_in_sight(gate) { world.work_gate(gate) }}
  >
    {words_for(@state)}
  </button>
}
