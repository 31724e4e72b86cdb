// One company: what it has to pay with, and who gets it.

import icons { Icon }
import ../desk
import ../editor
import ../hand
import ../rules/group { Company, CompanyId }
import ../rules/money
import ../rules/pieces { Place }
import ../rules/report { Ground, Line }
import ./chips { AssetChip, CostsChip, PaymentChip }
import ./guarantee { Guarantee }

// The class that gives a company its color, here and in the charts.
pub fn tint(id: CompanyId) -> HtmlName {
  "tint-{desk.tints.get(id) else panic("there's no such company")}"
}

pub view Card(company: Company, position: Size) {
  <article
    id="company-{company.id}"
    class="company {tint(company.id)}"
    class.target={hand.target == company.id}
    aria-label={company.name}
  >
    <Heading company={company}/>
    <div class="books">
      <Has company={company} position={position}/>
      <Pays company={company} position={position}/>
    </div>
  </article>
}

view Heading(company: Company) {
  <header>
    <h2><span class="swatch"></span>{company.name}</h2>
    <div class="role">
      if company.id == desk.group.loan.borrower {
        <span class="borrower"><Icon name={icons.landmark}/>"The borrower"</span>
      } else {
        <Guarantee id={company.id}/>
      }
    </div>
    <button
      class="plain tool"
      aria-label="Change {company.name}"
      data-tip="Change this company"
      on.click={editor.open(:company(company.id))}
    >
      <Icon name={icons.pencil}/>
    </button>
    <button
      class="plain tool"
      aria-label="Add a subsidiary to {company.name}"
      data-tip="Add a subsidiary"
      on.click={editor.open(:subsidiary(company.id))}
    >
      <Icon name={icons.git_branch_plus}/><span class="wide-label">"Subsidiary"</span>
    </button>
  </header>
}

view Has(company: Company, position: Size) {
  live pot = desk.sale.payouts[position].pot
  live next_place = Place { company: company.id, at: company.assets.size }

  <div class="has">
    <div class="heading">
      <h3>"Has " <b>{money.brief(@pot)}</b></h3>
      <button
        class="plain tool"
        aria-label="Add an asset to {company.name}"
        on.click={editor.open(:piece(:asset(@next_place)))}
      >
        <Icon name={icons.plus}/>"Asset"
      </button>
    </div>
    <ul>
      for at, asset in company.assets key at {
        <li><AssetChip asset={asset} at={at} company={company}/></li>
      }
      if desk.group.end_of_branch(position) > position + 1 {
        <li class="received">
          <Icon name={icons.arrow_up}/>
          <span class="name">"From subsidiaries"</span>
          <b>{money.brief(@pot - desk.sale.estates[position].proceeds)}</b>
        </li>
      } else if company.assets.is_empty() {
        <li class="nothing">"No assets"</li>
      }
    </ul>
  </div>
}

view Pays(company: Company, position: Size) {
  live lines = report.lines_of(position, desk.outcome)
  live next_place = Place { company: company.id, at: company.debts.size }

  <div class="pays">
    <div class="heading">
      <h3>"Pays " <b>{money.brief(@lines.sum(line => line.paid()))}</b></h3>
      <button
        class="plain tool"
        aria-label="Add a debt to {company.name}"
        on.click={editor.open(:piece(:debt(@next_place)))}
      >
        <Icon name={icons.plus}/>"Debt"
      </button>
    </div>
    <ul>
      for line in @lines key ground_of(line) {
        <li>
          match line {
            :costs(costs) => <CostsChip costs={costs}/>
            :creditor(payment) => <PaymentChip payment={payment} company={company.id}/>
          }
        </li>
      }
      if not @lines.any(line => line is :creditor(_)) { <li class="nothing">"No debts"</li> }
    </ul>
  </div>
}

// A chip keeps the focus as others come and go.
fn ground_of(line: Line) -> Ground? {
  if line is :creditor(payment) { payment.ground } else { none }
}
