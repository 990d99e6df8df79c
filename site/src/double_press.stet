// A button that changes the whole screen leaves something else under the pointer, which mustn't
// take the rest of a double click or a double tap. Stet drops only a control's click, but the draft
// is painted, a field focused and a list opened by the press that comes before it.
import browser
import ./layout { Point }

// A press doesn't say whether it's a second one, so this goes by how soon and how near it comes.
const longest_gap_ms = 500.0
const farthest_slip = 40.0

data Click { at: Point, time_ms: F64 }

// The click on a GuardedButton, until there's a press that doesn't repeat it.
var first_click: Click? = none
var was_last_press_a_repeat = false

// A button whose quick repeats do nothing, wherever in a Guard they land.
pub view GuardedButton(children: view(), ...button) {
  <button on.click={remember(event)} ...>children()</button>
}

// An element in which a repeat moves no focus and clicks nothing. A handler inside it would hear
// the press first, so an element that acts on presses has to be a Guard too, and use `on.press`.
pub view Guard(children: view(), on.press: PointerEvent, ...div) {
  <div
    on.pointerdown={if admit(event) { on.press(event) }}
    on.mount={stop_repeated_clicks(element)}
    ...
  >
    children()
  </div>
}

fn position_of(event: PointerEvent) -> Point { Point { x: event.client_x, y: event.client_y } }

fn remember(click: PointerEvent) {
  // A key's click has no second half.
  if click.click_count == 0 { return }
  @first_click = Click { at: position_of(click), time_ms: click.time_stamp }
}

fn is_repeat(press: PointerEvent) -> Bool {
  first = @first_click else return false
  press.time_stamp - first.time_ms <= longest_gap_ms
    and first.at.distance_to(position_of(press)) <= farthest_slip
}

// Returns whether the press counts.
fn admit(press: PointerEvent) -> Bool {
  @was_last_press_a_repeat = is_repeat(press)
  if @was_last_press_a_repeat { press.prevent_default() } else { @first_click = none }
  not @was_last_press_a_repeat
}

// Catches a repeat's click on its way down, ahead of any control's own handler.
fn stop_repeated_clicks(guard: HTMLElement) {
  // A Guard's handler doesn't hear a press in a dialog, whose click would then be taken for that of
  // an earlier repeat. So each press begins as one that counts.
  guard.on_pointerdown(_ => @was_last_press_a_repeat = false, capture: true)
  guard.on_click(click => {
    is_by_key = click.detail == 0
    if is_by_key or not @was_last_press_a_repeat { return }
    click.prevent_default()
    click.stop_propagation()
  }, capture: true)
}
