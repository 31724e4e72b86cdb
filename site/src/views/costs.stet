// The field for what a sale costs. costs_entry.stet says when an entry takes effect.

import widgets/shortcuts
import ../costs_entry
import ../desk

// It takes plain text, since a number field drops what it doesn't like, and reads 2,5 as 25.
pub view CostsField() {
  <label class="setting" on.keydown={if costs_entry.draft is none { undo_or_redo(event) }}>
    "Costs of sale"
    <input
      aria-label="Costs of sale"
      aria-describedby="costs-unit"
      inputmode="numeric"
      autocomplete="off"
      value={costs_entry.draft else "{desk.group.cost_percent}"}
      on.input={costs_entry.set_draft(value)}
      on.keydown.enter={costs_entry.finish()}
      on.blur={costs_entry.leave()}
    />
    <span id="costs-unit">"% of proceeds"</span>
  </label>
}

// The page leaves these keys to a text field, which would then undo its text and not the setting.
fn undo_or_redo(key: KeyEvent) {
  match shortcuts.keys_of(key) else return {
    "mod+z" => desk.undo_change()
    "mod+shift+z" => desk.redo_change()
    else => return
  }

  key.prevent_default()
}
