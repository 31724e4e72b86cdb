// The assets and debts on a company's card, which can be dragged, or clicked to change them.

import icons { Icon }
import ../desk
import ../editor { Subject }
import ../hand
import ../rules/group { Asset, Company, CompanyId, Holder }
import ../rules/holders
import ../rules/money { Cents }
import ../rules/pieces { Piece, Place }
import ../rules/report { Costs, Payment }

pub view AssetChip(asset: Asset, at: Size, company: Company) {
  <Chip subject={:piece(:asset(Place { company: company.id, at }))} class="asset">
    <span class="name">{asset.name}</span>
    <span class="price">
      <small>"{money.brief(asset.value)} → "</small>
      <b>{money.brief(asset.price(desk.discount))}</b>
    </span>
    if asset.charges is some(charges) {
      <Charge order="1st" holder={charges.first} company={company}/>
      if charges.second is some(holder) { <Charge order="2nd" holder={holder} company={company}/> }
    }
  </Chip>
}

view Charge(order: Str, holder: Holder, company: Company) {
  live is_idle = holder == :bank and desk.group.bank_rank_at(company) is none

  <span class="charge" class.to-bank={holder == :bank} class.idle={@is_idle}>
    "{order} charge: "
    <span class="holder">{holders.name_of(holder, company)}</span>
    if @is_idle { " (idle)" }
  </span>
}

// The costs have no form, and can't be dragged.
pub view CostsChip(costs: Costs) {
  <div
    class="chip payment costs"
    class.short={costs.paid < costs.asked}
    style.--filled="{filled(costs.paid, costs.asked)}%"
  >
    <Icon name={icons.receipt} class="grip"/>
    <Figures
      name={report.costs_name}
      rank={report.costs_label}
      paid={costs.paid}
      share={share_of(costs.paid, costs.asked)}
    />
  </div>
}

pub view PaymentChip(payment: Payment, company: CompanyId) {
  live subject: Subject = match payment.ground {
    :loan => :piece(:loan)
    :debt(at) => :piece(:debt(Place { company, at }))
    :guarantee => :company(company)
  }

  <Chip
    subject={@subject}
    class="payment"
    class.bank={payment.is_to_bank()}
    class.short={payment.paid < payment.asked}
    style.--filled="{filled(payment.paid, payment.asked)}%"
  >
    <Figures
      name={payment.name}
      rank={payment.rank.label}
      paid={payment.paid}
      share={share_text(payment)}
    />
    if payment.by_charges() is some(cents) {
      <small class="from-charges">"{money.brief(cents)} from charges"</small>
    }
  </Chip>
}

// A chip fills up as far as its claim is paid.
fn filled(paid: Cents, asked: Cents) -> F64 { 100.0 * F64(paid) / F64(max(asked, 1)) }

view Figures(name: Str, rank: Str, paid: Cents, share: Str) {
  <span class="line">
    <span class="name">{name}</span>
    <b>{money.brief(paid)}</b>
  </span>
  <span class="line">
    <small class="rank">{rank}</small>
    <small class="share">{share}</small>
  </span>
}

// A chip opens the form for its subject. A guarantee belongs to its company, so it can't be
// dragged.
view Chip(subject: Subject, children: view(), ...button) {
  live piece: Piece? = if subject is :piece(loose) { loose } else { none }

  <button
    type="button"
    class="chip plain"
    class.fixed={@piece is none}
    class.lifted={@piece is not none and hand.held == @piece}
    on.click={editor.open(subject)}
    on.pointerdown={if @piece is some(pressed) { hand.press(pressed, event) }}
    ...
  >
    <Icon
      name={if @piece is none { icons.shield_check } else { icons.grip_vertical }}
      class="grip"
    />
    children()
  </button>
}

fn share_text(payment: Payment) -> Text {
  if payment.asked == 0 { return "not needed" }
  is_cut_back = payment.is_to_bank() and payment.asked < desk.group.loan.amount
  share = share_of(payment.paid, payment.asked)
  if is_cut_back { "{share} claimed" } else { share }
}

fn share_of(paid: Cents, asked: Cents) -> Text {
  "{money.percent(paid, asked)} of {money.brief(asked)}"
}
