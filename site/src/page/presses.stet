// Keeps a press to what it came down on. A browser sends its click to whatever is there once the
// finger has lifted, which may be a card that the same tap has brought up.
import browser

// A button that has changed its words is another one.
data Control { element: Element, name: Text? }

var pressed: Control? = none

// These listeners hear each event before any view does.
pub fn watch() {
  window.on_pointerdown(event => @pressed = control_at(event), capture: true)
  window.on_mousedown(event => drop_if_astray(event), capture: true)
  window.on_click(event => drop_if_astray(event), capture: true)
}

fn control_at(event: Event) -> Control? {
  element = try (try event.target_element).closest("button, canvas, dialog")
  Control { element, name: element.get_attribute("aria-label") else element.text_content }
}

fn drop_if_astray(event: MouseEvent) {
  // A key's click has no count, and no pointer came down for it.
  if event.detail == 0 or control_at(event) == @pressed { return }
  event.prevent_default()
  event.stop_immediate_propagation()
}
