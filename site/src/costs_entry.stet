// What has been typed as the costs of sale, and when it takes effect. That's only once the entry is
// finished, or a refused 26 would leave its 2 behind. It's finished by:
//
// - Enter.
// - Leaving the field. If a press on a control does that, the entry waits for its release.
// - Lifting a piece, or changing the discount.

import browser
import widgets/toasts
import ./desk
import ./hand
import ./rules/group { CostPercent, Group }

// None unless an entry is unfinished.
pub var draft: Text? = none

var is_pressing_control = false

pub fn set_draft(typed: Text) { @draft = typed }

pub fn finish() {
  typed = @draft.take() else return
  if read(typed) is some(cost_percent) {
    desk.change_to(Group { ..desk.group, cost_percent })
  } else {
    toasts.show(
      "Costs of sale have to be a whole number from 0 to 25, so nothing has changed.",
      kind: :error,
    )
  }
}

fn read(typed: Str) -> CostPercent? { CostPercent.of(try typed.trim().to_int()) }

// New costs move the cards, so the release would miss a control that's being pressed. The entry
// still takes effect ahead of that control's click.
pub action leave() {
  restart if running

  await until not @is_pressing_control
  finish()
}

// These show figures before they're let go, and a finger starts them without taking the focus.
task finish_for_a_drag_or_a_slide {
  restart on hand.held, desk.discount

  finish()
}

pub fn watch_presses() {
  document.on_mousedown(event => note_press(event), capture: true)
  document.on_mouseup(_ => @is_pressing_control = false, capture: true)

  // Some releases send no mouseup, such as one over a disabled button or a context menu.
  document.on_mousemove(
    event => if event.buttons == 0 { @is_pressing_control = false },
    capture: true,
  )
}

// A slider doesn't count, since it acts at the press, and follows the pointer wherever it is.
fn note_press(press: MouseEvent) {
  target = press.target_element else return
  @is_pressing_control = press.button == 0
    and target.closest("button, label") is not none
    and not target.matches("[type=range]")
}
