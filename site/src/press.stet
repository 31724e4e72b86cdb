// What a press of the mouse or a finger was aimed at, since the page can change under it.

import browser

// A control is being held down. It has to stay where it is, or the release will miss it.
pub var is_on_control = false

// A click can remove or move its control. The rest of a double click then lands on something that
// nobody chose, so it's ignored.
pub var is_stray = false

// What the first press of the latest run of clicks was on.
var aimed_at: Element? = none

// These listeners come before any control's own.
pub fn watch() {
  document.on_mousedown(event => begin(event), capture: true)
  document.on_mouseup(_ => @is_on_control = false, capture: true)

  // Some releases send no mouseup, such as one over a disabled button or a context menu.
  document.on_mousemove(event => if event.buttons == 0 { @is_on_control = false }, capture: true)
  document.on_click(event => if @is_stray and event.detail > 1 { ignore(event) }, capture: true)
}

fn begin(event: MouseEvent) {
  target = event.target_element else return
  control = target.closest("button, label")

  // A slider acts at the press, and follows the pointer wherever it is.
  @is_on_control = event.button == 0 and control is not none and not target.matches("[type=range]")

  pressed = control else target
  if event.detail <= 1 { @aimed_at = pressed }
  @is_stray = not pressed.is_same_node(@aimed_at)
  if @is_stray { event.prevent_default() }
}

fn ignore(click: MouseEvent) {
  click.prevent_default()
  click.stop_propagation()
}
