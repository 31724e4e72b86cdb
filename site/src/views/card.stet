// One company: what it has to pay with, and who gets it.

import icons { Icon }
import ../desk
import ../editor
import ../hand
import ../rules/group { CompanyId }
import ../rules/money
import ../rules/pieces { Place }
import ../rules/report
import ./chips { AssetChip, PaymentChip }
import ./guarantee { Guarantee }

pub view Card(position: Size) {
  live company = desk.group.companies[position]
  live pot = desk.sale.payouts[position].pot
  live received = @pot - desk.sale.estates[position].proceeds
  live payments = report.payments_of(position, desk.group, desk.sale)

  fn add_asset() {
    editor.open(:piece(:asset(Place { company: @company.id, at: @company.assets.size })))
  }

  fn add_debt() {
    editor.open(:piece(:debt(Place { company: @company.id, at: @company.debts.size })))
  }

  <article
    id="company-{@company.id}"
    class="company {tint(@company.id)}"
    class.target={hand.target == @company.id}
    aria-label={@company.name}
  >
    <header>
      <h2><span class="swatch"></span>{@company.name}</h2>
      <div class="role">
        if @company.id == desk.group.loan.borrower {
          <span class="borrower"><Icon name={icons.landmark}/>"The borrower"</span>
        } else {
          <Guarantee id={@company.id}/>
        }
      </div>
      <button
        class="plain tool"
        aria-label="Change {@company.name}"
        data-tip="Rename, move or remove"
        on.click={editor.open(:company(@company.id))}
      >
        <Icon name={icons.pencil}/>
      </button>
      <button
        class="plain tool"
        aria-label="Add a subsidiary to {@company.name}"
        data-tip="Add a subsidiary"
        on.click={editor.open(:subsidiary(@company.id))}
      >
        <Icon name={icons.git_branch_plus}/><span class="wide-label">"Subsidiary"</span>
      </button>
    </header>
    <div class="books">
      <div class="has">
        <div class="heading">
          <h3>"Has " <b>{money.brief(@pot)}</b></h3>
          <button
            class="plain tool"
            aria-label="Add an asset to {@company.name}"
            on.click={add_asset()}
          >
            <Icon name={icons.plus}/>"Asset"
          </button>
        </div>
        <ul>
          for at, asset in @company.assets key at {
            <li><AssetChip asset={asset} place={Place { company: @company.id, at }}/></li>
          }
          if desk.group.end_of_branch(position) > position + 1 {
            <li class="received">
              <Icon name={icons.arrow_up}/>
              <span class="name">"From subsidiaries"</span>
              <b>{money.brief(@received)}</b>
            </li>
          } else if @company.assets.is_empty() {
            <li class="nothing">"No assets"</li>
          }
        </ul>
      </div>
      <div class="pays">
        <div class="heading">
          <h3>"Pays " <b>{money.brief(@payments.sum(payment => payment.paid))}</b></h3>
          <button
            class="plain tool"
            aria-label="Add a debt to {@company.name}"
            on.click={add_debt()}
          >
            <Icon name={icons.plus}/>"Debt"
          </button>
        </div>
        <ul>
          for payment in @payments {
            <li><PaymentChip payment={payment} company={@company.id}/></li>
          }
          if @payments.is_empty() { <li class="nothing">"No debts"</li> }
        </ul>
      </div>
    </div>
  </article>
}

// The class that gives a company its color, here and in the chart.
pub fn tint(id: CompanyId) -> HtmlName { "tint-{id % 8}" }
