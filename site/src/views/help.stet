// The rules of the sale, for someone who wants to know why a figure is what it is.

import icons { Icon }
import widgets/dialog

pub view Help() {
  var is_open = false

  <button class="ghost" aria-label="How it works" on.click={@is_open = true}>
    <Icon name={icons.info}/><span class="wide-only">"How it works"</span>
  </button>
  if @is_open {
    <dialog.Dialog aria-label="The rules of the sale" on.close={@is_open = false}>
      // With the focus on Close, a short window would open at the end of the list.
      <h2 tabindex="-1" autofocus>"How it works"</h2>
      <ol>
        <li>
          <b>"Everything is sold. "</b>
          "Each asset fetches its book value less the discount, and the money stays in the company that held it."
        </li>
        <li>
          <b>"Charges are paid before any rank. "</b>
          "Each holder takes its claim from the assets on which it's first, in proportion to their prices. Each second holder then takes what it's still owed from what's left of them. The bank's charge secures just what it claims from that company, so it's idle where the company neither borrows nor guarantees."
        </li>
        <li>
          <b>"The costs of the sale come next. "</b>
          "Each company owes the percentage that you set of what its own assets fetch, rounded down to the cent. Money from a subsidiary adds nothing to that. It pays them ahead of even its priority debts, but they never take from the holder of a charge, so they go short if the charges leave too little."
        </li>
        <li>
          <b>"The rest is paid by rank. "</b>
          "Priority debts come first, then secured, unsecured and subordinated. Creditors of one rank share in proportion to their claims, and a holder claims only its shortfall. Secured is a place in line for all that's left, so an ordinary mortgage is a charge with the rank Unsecured."
        </li>
        <li>
          <b>"Only a surplus passes up. "</b>
          "The lowest companies pay first. An owner gets what's left, and never has to cover a subsidiary's shortfall."
        </li>
        <li>
          <b>"The borrower answers first. "</b>
          "The bank claims the whole loan from it, out of all that it has, including what its subsidiaries pass up."
        </li>
        <li>
          <b>"Guarantors pay only what the borrower can't. "</b>
          "Together they pay the least that repays the loan. What they pay can no longer rise to the borrower, so that may be more than the gap first seemed. The deepest are called first, and those on one level by what each could pay."
        </li>
        <li>
          <b>"The bank is never overpaid. "</b>
          "A claim is cut back to the smallest that brings in what's wanted, and a guarantor that isn't needed is asked for nothing. If no amount would repay the loan, the bank claims all of it from each, so its claims can add up to more than the loan."
        </li>
      </ol>
      <p class="muted">
        "This is a teaching model. It leaves out interest, loans within the group, and a guarantor's right to be paid back, by the borrower or by other guarantors."
      </p>
      <footer><button class="primary" on.click={@is_open = false}>"Close"</button></footer>
    </dialog.Dialog>
  }
}
