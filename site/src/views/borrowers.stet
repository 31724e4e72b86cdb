// Every company as the borrower, side by side. Choosing one moves the loan without dragging.

import ../desk
import ../rules/money
import ../rules/what_if
import ./card { tint }

pub view Borrowers() {
  live loan = desk.group.loan

  <section class="panel borrowers" aria-labelledby="borrowers">
    <h2 id="borrowers">"If the bank lent to…"</h2>
    for company in desk.group.companies {
      recovered = what_if.recovery_if_lent_to(company.id, desk.group, desk.discount)
      share = money.percent(recovered, @loan.amount)
      <button
        class="plain {tint(company.id)}"
        aria-label="Lend to {company.name}, for {share}"
        aria-pressed={company.id == @loan.borrower}
        on.click={desk.move(:loan, company.id)}
      >
        <span class="name" style.--depth={company.depth}>{company.name}</span>
        <span class="track">
          <span style.width="{100.0 * F64(recovered) / F64(@loan.amount)}%"></span>
        </span>
        <b>{share}</b>
      </button>
    }
  </section>
}
