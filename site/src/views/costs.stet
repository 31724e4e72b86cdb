// The setting for what a sale costs, which belongs to the group.

import widgets/shortcuts
import widgets/toasts
import ../desk
import ../hand
import ../press
import ../rules/group { CostPercent, Group }

// An entry only counts once it's finished, or a refused 26 would leave its 2 behind. The field
// takes plain text, since a browser's number field drops what it doesn't like, and reads 2,5 as 25.
pub view CostsField() {
  var draft: Text? = none

  fn finish() {
    if @draft.take() is some(typed) { enter(typed) }
  }

  // New costs move the cards, so a press that takes the focus away has to be let go first. The
  // entry still takes effect ahead of its click.
  action leave() {
    restart if running

    await until not press.is_on_control
    finish()
  }

  // These show figures before they're let go, and a finger starts them without taking the focus.
  task finish_for_a_drag_or_a_slide {
    restart on hand.held, desk.discount

    finish()
  }

  <label class="setting" on.keydown={if @draft is none { undo_or_redo(event) }}>
    "Costs of sale"
    <input
      aria-label="Costs of sale"
      aria-describedby="costs-unit"
      inputmode="numeric"
      autocomplete="off"
      value={@draft else "{desk.group.cost_percent}"}
      on.input={@draft = value}
      on.keydown.enter={finish()}
      on.blur={leave()}
    />
    <span id="costs-unit">"% of proceeds"</span>
  </label>
}

fn enter(typed: Str) {
  if read(typed) is some(cost_percent) {
    desk.change_to(Group { ..desk.group, cost_percent })
  } else {
    toasts.show(
      "Costs of sale have to be a whole number from 0 to 25, so nothing has changed.",
      kind: :error,
    )
  }
}

fn read(typed: Str) -> CostPercent? { CostPercent.of(try typed.trim().to_int()) }

// The page leaves these keys to a text field, which would then undo its text and not the setting.
fn undo_or_redo(key: KeyEvent) {
  match shortcuts.keys_of(key) else return {
    "mod+z" => desk.undo_change()
    "mod+shift+z" => desk.redo_change()
    else => return
  }

  key.prevent_default()
}
