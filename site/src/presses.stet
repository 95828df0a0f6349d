// A button that starts a dance brings the stage into view, so the second half of a double press
// may land on anything. Whatever that is, it does nothing.
import browser

const double_press_milliseconds = 500.0
const double_press_pixels = 30.0

// Where in the window it was made, and when. A busy page may hear of it much later.
data Press { x: F64, y: F64, time: F64 }

fn press_of(event: PointerEvent) -> Press {
  Press { x: event.client_x, y: event.client_y, time: event.time_stamp }
}

// The latest click or touch that started a dance, and the latest press of any kind. On a busy page,
// a second touch can be heard before the first one's click, so they may be set in either order.
var start: Press? = none
var latest: Press? = none

live is_ignoring = @latest is some(press) and repeats_start(press)

fn repeats_start(press: Press) -> Bool {
  first = @start else return false
  0.0 <= press.time - first.time <= double_press_milliseconds
    and (press.x - first.x).hypot(press.y - first.y) <= double_press_pixels
}

// A click with no count is from a key.
pub fn show_stage(click: PointerEvent) {
  if click.click_count > 0 { @start = press_of(click) }
  Window.scroll_into_view("proscenium")
}

// A control that acts on `pointerdown` has to ask this, since it hears the press first.
pub fn is_second(event: PointerEvent) -> Bool { repeats_start(press_of(event)) }

// Every `pointerdown` ends up here, unless it's in a dialog.
pub fn hear(event: PointerEvent) {
  @latest = press_of(event)
  if @is_ignoring { event.prevent_default() }
}

// The rest of an ignored press reaches no control. A finger moves a slider with no click.
task ignore_the_rest {
  run while @start is not none

  // Any new press ends the last one, even if `hear` never gets it.
  window.on_pointerdown(_ => @latest = none, capture: true)
  window.on_touchstart(touch => cancel_if_ignored(touch), capture: true, passive: false)
  window.on_click(click => if click.detail > 0 { cancel_if_ignored(click) }, capture: true)
  await until false
}

fn cancel_if_ignored(event: Event) {
  if not @is_ignoring { return }
  event.stop_propagation()
  event.prevent_default()
}
