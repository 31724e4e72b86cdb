// Ignoring the rest of a double click that lands on something other than what its first click did.
//
// Stet already drops the second click where the first has put another control under the pointer.
// That leaves two cases:
//
// - A slider and the chart act at the press, before there's a click to drop. A menu that closes can
//   uncover either.
// - The pointer can slip onto the next control, as it can between two borrowers. A page test can't
//   slip, so test/slipped_double_click.py tries that.

import browser

// Whether the latest press is such a stray one. A view that acts at the press has to ask.
pub var is_stray = false

// What the first press of the latest run of clicks was on.
var aimed_at: Element? = none

// These listeners come before any control's own.
pub fn watch() {
  document.on_mousedown(event => judge_press(event), capture: true)
  document.on_click(event => drop_stray_click(event), capture: true)
}

// A stray press loses its default, which would move a slider or the focus.
fn judge_press(press: MouseEvent) {
  target = press.target_element else return
  pressed = target.closest("button, label") else target
  if press.detail <= 1 { @aimed_at = pressed }
  @is_stray = not pressed.is_same_node(@aimed_at)
  if @is_stray { press.prevent_default() }
}

// A click from the keyboard has no press of its own, and a `detail` of 0.
fn drop_stray_click(click: MouseEvent) {
  if @is_stray and click.detail > 1 {
    click.prevent_default()
    click.stop_propagation()
  }
}
