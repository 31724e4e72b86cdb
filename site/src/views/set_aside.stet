// The groups on the shelf, each of which can be opened again or discarded.

import widgets/dialog
import widgets/toasts
import ../rules/group { Group }
import ../rules/money
import ../shelf

pub view SetAside(on.open: Group, on.close) {
  <dialog.Dialog aria-label="Groups that you set aside" on.close={on.close()}>
    <h2>"Groups that you set aside"</h2>
    <ul class="list shelf" tabindex="-1">
      // A row belongs to its group, so that the focus never finds itself on another's Discard.
      for at, group in shelf.groups key group {
        <Row group={group} at={at} on.open={on.open(group)}/>
      }
    </ul>
    if shelf.groups.is_empty() { <p class="muted">"There are none left."</p> }
    <footer><button on.click={on.close()}>"Close"</button></footer>
  </dialog.Dialog>
}

view Row(group: Group, at: Size, on.open) {
  live name = group.companies[0].name
  live size = group.companies.size.with_noun("company", "companies")
  live loan = money.brief(group.loan.amount)
  live borrower = group.company(group.loan.borrower).name
  live label = "{@name}: {@size}, {@loan} lent to {@borrower}"

  <li id="shelf-{at}" tabindex="-1">
    <div>
      {@name}
      <small>"{@size}, " <span class="loan">{@loan}</span> " lent to {@borrower}"</small>
    </div>
    <button class="small" aria-label="Open {@label}" on.click={on.open()}>"Open"</button>
    <button class="small ghost danger" aria-label="Discard {@label}" on.click={discard(group, at)}>
      "Discard"
    </button>
  </li>
}

action discard(group: Group, at: Size) {
  overlap if running

  shelf.remove(group)

  // The keyboard keeps its place, on a row and not on a button that another Enter would press.
  if not shelf.groups.is_empty() { Window.focus("shelf-{min(at, shelf.groups.size - 1)}") }
  if await toasts.show_with_button("{group.companies[0].name} was discarded.", "Keep it") {
    shelf.put(group)
  }
}
