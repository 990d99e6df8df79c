// Drops the rest of a double click or a double tap. Stet drops only a control's click, but the
// draft is painted, a field focused and a list opened by the press that comes before it.
import browser
import ./layout { Point }

// A press doesn't say whether it's a second one, so this goes by how soon and how near it comes.
const longest_gap_ms = 500.0
const farthest_slip = 40.0

data Click { at: Point, time_ms: F64 }

var first: Click? = none
var is_dropping = false

pub fn drop_rest_of(click: PointerEvent) {
  // A key's click has no second half.
  if click.click_count == 0 { return }
  @first = Click { at: Point { x: click.client_x, y: click.client_y }, time_ms: click.time_stamp }
}

pub fn is_the_rest(press: PointerEvent) -> Bool {
  click = @first else return false
  press.time_stamp - click.time_ms <= longest_gap_ms
    and click.at.distance_to(Point { x: press.client_x, y: press.client_y }) <= farthest_slip
}

// Is given each press on the page, though not those in a dialog.
pub fn hear(press: PointerEvent) {
  @is_dropping = is_the_rest(press)
  if @is_dropping { press.prevent_default() } else { @first = none }
}

// Catches a dropped press's click on its way down, ahead of any control's own handler.
pub fn guard_clicks(page: HTMLElement) {
  page.on_pointerdown(_ => @is_dropping = false, capture: true)
  page.on_click(click => {
    if not @is_dropping or click.detail == 0 { return }
    click.prevent_default()
    click.stop_propagation()
  }, capture: true)
}
