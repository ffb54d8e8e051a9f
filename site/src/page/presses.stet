// A press only counts on what it came down on, and the second half of a double press only counts on
// what the first half came down on. A browser doesn't see to that. It sends each click to whatever
// is there by then, which the same press may have brought up or uncovered.
//
// A press is a run of events, which are heard in this order:
//
//   1. pointerdown, at the window   `begin` notes what it's on.
//   2. pointerdown, at the canvas   `touch_market` has the Show note what's under it.
//   3. pointerdown, at Main/Dialog  `time_finger` notes whether a finger has only just lifted.
//   4. a mouse's mousedown          `count_clicks` notes how many clicks the browser has counted.
//   5. pointerup, at the canvas     `finish_tap` passes it on to the Show, unless it has strayed.
//   6. pointerup, at Main           The lift is noted, for the next press's step 3.
//   7. a finger's mousedown         It's dropped if it has strayed, as a mouse's is.
//   8. click, at the window         `drop_if_astray` stops it before any button hears it.
//
// The market is all one canvas, and only the Show knows which woman or coin is at a point of it. So
// `Show.finish_tap` has the same rule for those.
import browser
import shading { vec2 }
import widgets/dialog
import ./measure
import ./stage

// A finger that comes down this soon after it has lifted, and this near, is making a double tap.
// These are in milliseconds and pixels.
const double_tap_time = 400.0
const double_tap_reach = 24.0

// A button that has changed its words is another one.
data Control { element: Element, name: Text? }

// The browser only counts a finger's taps once it has lifted, which is too late for the market.
type Pointer = mouse(clicks: Int) | finger(has_just_lifted: Bool)

// `first_control` is what the first half came down on, if this turns out to be a repeat.
data Press { pointer: Pointer, control: Control?, first_control: Control? }

var press = Press { pointer: :mouse(0), control: none, first_control: none }
var last_lift: PointerEvent? = none

live is_repeat = match @press.pointer {
  :mouse(clicks) => clicks > 1
  :finger(has_just_lifted) => has_just_lifted
}

live has_strayed = @is_repeat and @press.control != @press.first_control

// The page's outermost element. A finger is timed here and not at the window, since only a view's
// events go by the page's own clock in a test.
pub view Main(children: view(), ...main) {
  <main
    on.mount={watch()}
    on.pointerdown={time_finger(event)}
    on.pointerup={@last_lift = event}
    ...
  >
    children()
  </main>
}

// A pointerdown doesn't leave a dialog, so Main wouldn't hear it.
pub view Dialog(on.close, children: view(), ...dialog) {
  <dialog.Dialog on.pointerdown={time_finger(event)} on.close={on.close()} ...>
    children()
  </dialog.Dialog>
}

// These listeners hear each event before any view does. A mousedown would move the focus.
fn watch() {
  window.on_pointerdown(event => begin(event), capture: true)
  window.on_mousedown(event => {
    count_clicks(event)
    drop_if_astray(event)
  }, capture: true)

  window.on_click(event => drop_if_astray(event), capture: true)
}

fn begin(event: browser.PointerEvent) {
  @press = Press {
    pointer: if event.pointer_type == "mouse" { :mouse(0) } else { :finger(false) },
    control: control_at(event),
    first_control: if @is_repeat { @press.first_control } else { @press.control },
  }
}

fn control_at(event: Event) -> Control? {
  element = try (try event.target_element).closest("button, canvas, dialog")
  Control { element, name: element.get_attribute("aria-label") else element.text_content }
}

// The canvas calls this as a pointer comes down on it.
pub fn touch_market(event: PointerEvent) {
  if measure.sign_at(event.client_x, event.client_y) is some(member) {
    stage.send(:touch_sign(member))
  } else {
    stage.send(:touch(vec2(F32(event.x), F32(event.y))))
  }
}

fn time_finger(event: PointerEvent) {
  if @press.pointer is :finger(_) and @last_lift is some(lift) {
    gap = (event.client_x - lift.client_x).hypot(event.client_y - lift.client_y)
    is_soon = event.time_stamp - lift.time_stamp < double_tap_time
    @press.pointer = :finger(is_soon and gap < double_tap_reach)
  }
}

fn count_clicks(event: MouseEvent) {
  if @press.pointer is :mouse(_) { @press.pointer = :mouse(event.detail) }
}

// The canvas calls this as a pointer lifts without having dragged.
pub fn finish_tap() {
  if not @has_strayed { stage.send(:finish_tap(is_repeat: @is_repeat)) }
}

fn drop_if_astray(event: MouseEvent) {
  // A key's click has no count, and no pointer came down for it.
  if event.detail == 0 { return }
  if @has_strayed or control_at(event) != @press.control {
    event.prevent_default()
    event.stop_immediate_propagation()
  }
}
