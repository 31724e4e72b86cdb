// The parts that the forms share.

import widgets/dialog
import ../editor
import ../rules/group { Company, CompanyId }
import ../rules/money
import ../rules/waterfall { Rank }

// `on.save` comes at each try. After one, the fields that are still blank can say so.
pub view Form(
  title: Str,
  edit was_tried: Bool,
  can_remove: Bool,
  on.save,
  on.remove,
  children: view(),
) {
  <dialog.Dialog aria-label={title} on.close={editor.close()}>
    <form
      on.submit={
        @was_tried = true
        on.save()
      }
    >
      <h2>{title}</h2>
      children()
      <footer>
        if can_remove {
          <button type="button" class="ghost danger remove" on.click={on.remove()}>"Remove"</button>
        }
        <button type="button" on.click={editor.close()}>"Cancel"</button>
        <button class="primary">"Save"</button>
      </footer>
    </form>
  </dialog.Dialog>
}

pub view NameField(label: Str, edit name: Text, was_tried: Bool) {
  live is_missing = was_tried and @name.is_blank()

  <label>
    {label}
    <input
      aria-label={label}
      value={edit @name}
      maxlength="60"
      autocomplete="off"
      aria-invalid={@is_missing}
    />
    if @is_missing {
      <small class="problem" role="alert">"Give it a name."</small>
    }
  </label>
}

pub view AmountField(label: Str, edit text: Text, was_tried: Bool) {
  live amount = money.read(@text)

  <label>
    {label}
    <input
      aria-label={label}
      value={edit @text}
      autocomplete="off"
      aria-invalid={was_tried and @amount is none}
    />
    if @amount is some(cents) {
      <small class="reading">{money.exact(cents)}</small>
    } else if was_tried {
      <small class="problem" role="alert">
        "Enter from $0.01 to $1,000bn, as in 25m or 1,250.50."
      </small>
    } else {
      <small>"In dollars, as in 25m, 750k or 1,250.50."</small>
    }
  </label>
}

pub view RankField(edit rank: Rank) {
  <label>
    "Rank"
    <select aria-label="Rank" value={edit @rank}><RankOptions/></select>
  </label>
}

pub view RankOptions() {
  for rank in Rank.all {
    <option value={rank.name}>"{Int(rank) + 1}. {rank.label}"</option>
  }
}

pub view CompanyField(label: Str, edit id: CompanyId, choices: List<Company>) {
  <label>
    {label}
    <select aria-label={label} value={edit @id}>
      for company in choices { <option value="{company.id}">{company.name}</option> }
    </select>
  </label>
}
