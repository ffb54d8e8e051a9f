// Keeps a press to what it came down on, and a double press to what its first half came down on. A
// browser sends each click to whatever is there by then, which the same press may have brought up
// or uncovered.
import browser

// A finger that comes down this soon after it has lifted, and this near, is making a double tap.
// These are in milliseconds and pixels.
const double_tap_time = 400.0
const double_tap_reach = 24.0

// A button that has changed its words is another one.
data Control { element: Element, name: Text? }

// Whether the latest press has followed on from another, as in a double click.
pub var is_repeat = false

// What it came down on, and if it's a repeat, what the first press did.
var pressed: Control? = none
var first_pressed: Control? = none
var is_mouse = false
var last_lift: PointerEvent? = none

pub live has_strayed = @is_repeat and @pressed != @first_pressed

// These listeners hear each event before any view does.
pub fn watch() {
  window.on_pointerdown(event => begin(event), capture: true)
  window.on_mousedown(event => if @is_mouse { @is_repeat = event.detail > 1 }, capture: true)
  window.on_mousedown(event => drop_if_astray(event), capture: true)
  window.on_click(event => drop_if_astray(event), capture: true)
}

// The browser only counts a finger's taps once it has lifted, which is too late for the canvas. So
// the page passes on its pointer events, and so does each dialog, since a press doesn't leave one.
pub fn come_down(event: PointerEvent) {
  lift = @last_lift else return
  gap = (event.client_x - lift.client_x).hypot(event.client_y - lift.client_y)
  is_soon = event.time_stamp - lift.time_stamp < double_tap_time
  @is_repeat = not @is_mouse and is_soon and gap < double_tap_reach
}

pub fn lift(event: PointerEvent) { @last_lift = event }

fn begin(event: browser.PointerEvent) {
  if not @is_repeat { @first_pressed = @pressed }
  (@pressed, @is_mouse, @is_repeat) = (control_at(event), event.pointer_type == "mouse", false)
}

fn control_at(event: Event) -> Control? {
  element = try (try event.target_element).closest("button, canvas, dialog")
  Control { element, name: element.get_attribute("aria-label") else element.text_content }
}

fn drop_if_astray(event: MouseEvent) {
  // A key's click has no count, and no pointer came down for it.
  if event.detail == 0 { return }
  if @has_strayed or control_at(event) != @pressed {
    event.prevent_default()
    event.stop_immediate_propagation()
  }
}
