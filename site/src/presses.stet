// A button that starts a dance brings the stage into view, so the second half of a double press
// may land on anything. Whatever that is, it does nothing.
//
// 1. The button's click is noted as the first press.
// 2. Each later press is judged by `admit` as it goes down, however long it's then held.
// 3. If it was a second press, the rest of it is stopped at the window, and reaches no control.
import browser

const double_press_milliseconds = 500.0
const double_press_pixels = 30.0

// Where in the window it was made, and when. A busy page may hear of it much later.
data Press { x: F64, y: F64, time: F64 }

fn press_of(event: PointerEvent) -> Press {
  Press { x: event.client_x, y: event.client_y, time: event.time_stamp }
}

// On a busy page, a second touch can go down before the first one's click is heard. So both presses
// are kept, and the verdict follows from them in whichever order they're set.
var first: Press? = none
var latest: Press? = none

live is_second = @first is some(first)
  and @latest is some(latest)
  and 0.0 <= latest.time - first.time <= double_press_milliseconds
  and (latest.x - first.x).hypot(latest.y - first.y) <= double_press_pixels

// A click with no count is from a key, and needs no guard.
pub fn guard_and_show_stage(click: PointerEvent) {
  if click.click_count > 0 { @first = press_of(click) }
  Window.scroll_into_view("proscenium")
}

// Every `on.pointerdown` calls this, and acts only if it returns true. The page's own covers the
// controls that wait for a click. The stage and the pads sound at once, before that one has run.
// A listener on the window would be sooner, but a page test can't give it a time or a place.
pub fn admit(down: PointerEvent) -> Bool {
  @latest = press_of(down)

  // This leaves the focus and the selection as they are.
  if @is_second { down.prevent_default() }
  not @is_second
}

// It waits for a first press, since a listener that can stop a touch holds up scrolling.
task stop_the_rest {
  run while @first is not none

  // A finger moves a slider with no click.
  window.on_touchstart(touch => stop_if_second(touch), capture: true, passive: false)
  window.on_click(click => if click.detail > 0 { stop_if_second(click) }, capture: true)
  await until false
}

fn stop_if_second(event: Event) {
  if not @is_second or not was_judged(event) { return }
  event.stop_propagation()
  event.prevent_default()
}

// The page's handler gets no press that's in a dialog, so there the verdict is an earlier press's.
fn was_judged(event: Event) -> Bool {
  event.target?.as<Element>()?.closest("main, dialog")?.local_name == "main"
}
