// Keeps the rest of a double click or tap from the page, when its first half has closed a dialog.
// Stet does this for buttons, but not for the map.
import browser

const double_press_time = 500ms

// A finger's second tap can land this far from its first.
const double_press_pixels = 30.0

// Where in the window a dialog has just been clicked or tapped.
var clicked: (F64, F64)? = none

// Whether the latest press was dropped, so that its click is too, however long it's held.
var is_dropping = false

// These listeners capture, so they hear a press before anything on the page does.
pub fn drop_double_presses() {
  window.on_pointerdown(event => press(event), capture: true)
  window.on_mousedown(event => press(event), capture: true)
  window.on_click(event => click(event), capture: true)
}

fn press(event: MouseEvent) {
  @is_dropping = not is_on_dialog(event)
    and @clicked is some((x, y))
    and (event.client_x - x).hypot(event.client_y - y) <= double_press_pixels
  if @is_dropping { drop(event) }
}

fn click(event: MouseEvent) {
  is_by_key = event.detail == 0
  if is_by_key { return }
  if is_on_dialog(event) {
    remember(event.client_x, event.client_y)
  } else if @is_dropping {
    drop(event)
  }
}

action remember(x: F64, y: F64) {
  restart if running

  @clicked = (x, y)
  await sleep(double_press_time)
  @clicked = none
}

// The backdrop round a dialog counts as part of it.
fn is_on_dialog(event: MouseEvent) -> Bool { event.target_element?.closest("dialog") is not none }

fn drop(event: MouseEvent) {
  event.prevent_default()
  event.stop_propagation()
}
