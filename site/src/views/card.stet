// One company: what it has to pay with, and who gets it.

import icons { Icon }
import ../desk
import ../rules/group { Asset, CompanyId }
import ../rules/money
import ../rules/report { Payment }

pub view Card(position: Size) {
  live company = desk.group.companies[position]
  live pot = desk.sale.payouts[position].pot
  live received = @pot - desk.sale.estates[position].proceeds
  live payments = report.payments_of(position, desk.group, desk.sale)

  <article
    id="company-{@company.id}"
    class="company {tint(@company.id)}"
    aria-label={@company.name}
  >
    <header>
      <h2><span class="swatch"></span>{@company.name}</h2>
    </header>
    <div class="books">
      <div class="has">
        <h3>"Has " <b>{money.brief(@pot)}</b></h3>
        <ul>
          for at, asset in @company.assets key at { <li><AssetChip asset={asset}/></li> }
          if desk.group.end_of_branch(position) > position + 1 {
            <li class="received">
              <Icon name={icons.arrow_up}/>
              <span class="name">"From subsidiaries"</span>
              <b>{money.brief(@received)}</b>
            </li>
          } else if @company.assets.is_empty() {
            <li class="nothing">"No assets"</li>
          }
        </ul>
      </div>
      <div class="pays">
        <h3>"Pays " <b>{money.brief(@payments.sum(payment => payment.paid))}</b></h3>
        <ul>
          for payment in @payments { <li><PaymentChip payment={payment}/></li> }
          if @payments.is_empty() { <li class="nothing">"No debts"</li> }
        </ul>
      </div>
    </div>
  </article>
}

// The class that gives a company its color, here and in the chart.
pub fn tint(id: CompanyId) -> HtmlName { "tint-{id % 8}" }

view AssetChip(asset: Asset) {
  <div class="chip asset">
    <span class="name">{asset.name}</span>
    <small>"{money.brief(asset.value)} →"</small>
    <b>{money.brief(asset.price(desk.discount))}</b>
  </div>
}

// The chip fills up as far as the claim is paid.
view PaymentChip(payment: Payment) {
  live filled = if payment.asked == 0 {
    0.0
  } else {
    100.0 * F64(payment.paid) / F64(payment.asked)
  }

  <div
    class="chip payment"
    class.bank={payment.is_to_bank()}
    class.short={payment.paid < payment.asked}
    style.--filled="{@filled}%"
  >
    <span class="name">{payment.name}</span>
    <b>{money.brief(payment.paid)}</b>
    <small class="rank">{payment.rank.label}</small>
    <small class="share">{share_text(payment)}</small>
  </div>
}

fn share_text(payment: Payment) -> Text {
  if payment.asked == 0 { return "not needed" }
  is_cut_back = payment.is_to_bank() and payment.asked < desk.group.loan.amount
  share = "{money.percent(payment.paid, payment.asked)} of {money.brief(payment.asked)}"
  if is_cut_back { "{share} claimed" } else { share }
}
