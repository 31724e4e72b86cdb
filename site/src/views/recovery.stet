// The bank's side of the sale: how much comes back, and how that depends on the discount.

import ../desk
import ../hand
import ../rules/curve { Curve, curve_of }
import ../rules/group { Group }
import ../rules/money
import ../rules/sale { Sale }
import ./chart { Chart }

// While a piece is held over a company, this shows what dropping it would do.
pub view Recovery() {
  live curve = if hand.preview is some(group) { curve_of(group) } else { desk.curve }
  live earlier = if hand.preview is none { desk.earlier_curve } else { some(desk.curve) }
  live recovered = @curve.recovered(desk.discount)

  <section class="panel recovery" aria-label="The bank's recovery">
    <div class="headline" role="status">
      <strong>{money.percent(@recovered, @curve.loan)}</strong>
      <div>
        <h2>"The bank recovers"</h2>
        <p class="amount">"{money.brief(@recovered)} of {money.brief(@curve.loan)}"</p>
        if has_collateral(desk.group) {
          <Split
            sale={if hand.preview is some(group) { group.sell(desk.discount) } else { desk.sale }}
          />
        }
        if @earlier is some(before) {
          <Difference cents={@recovered - before.recovered(desk.discount)}/>
        } else {
          <p>"with everything as it stands"</p>
        }
      </div>
    </div>
    <Chart group={desk.group} curve={@curve} earlier={@earlier}/>
    <Thresholds curve={@curve}/>
  </section>
}

fn has_collateral(group: Group) -> Bool {
  group.companies.any(company => company.assets.any(asset => asset.is_pledged_to(:bank)))
}

view Split(sale: Sale) {
  live by_charges = sale.recovered_by_charges()

  <p class="from-charges">
    <span>"{money.brief(@by_charges)} from charges, "</span>
    <span>"{money.brief(sale.recovered() - @by_charges)} by rank"</span>
  </p>
}

view Difference(cents: Int) {
  live cause = if hand.preview is none { "on the last change" } else { "if dropped here" }

  if cents > 0 {
    <p class="gain">"Up {money.brief(cents)} {@cause}"</p>
  } else if cents < 0 {
    <p class="loss">"Down {money.brief(-cents)} {@cause}"</p>
  } else {
    <p>"No difference at this discount"</p>
  }
}

// The discounts at which the bank starts to lose money, and has lost it all.
view Thresholds(curve: Curve) {
  // Odd cents among charges can make up the loan again at a deeper discount.
  live times_repaid = curve.points.count(point => point.recovered == curve.loan)

  <dl class="thresholds">
    <div>
      <dt>"Repaid in full"</dt>
      <dd>
        match curve.safe_up_to() {
          none if @times_repaid == 0 => "Never"
          none => "Not at full price"
          some(0) if @times_repaid == 1 => "Only at full price"
          some(deepest) => "Up to {deepest}% off"
        }
      </dd>
    </div>
    <div>
      <dt>"Gets nothing"</dt>
      <dd>
        match curve.wiped_out_at() {
          0 => "Even at full price"
          100 => "Only at 100% off"
          discount => "From {discount}% off"
        }
      </dd>
    </div>
  </dl>
}

// On a narrow screen, or below a widened tree, the chart scrolls away. So the result and the
// discount stay along the bottom.
pub view Dock(is_needed: Bool) {
  <div class="dock" class.needed={is_needed}>
    <p>
      <b>{money.percent(desk.sale.recovered(), desk.group.loan.amount)}</b>
      " recovered at {desk.discount}% off"
    </p>
    <input
      type="range"
      aria-label="Discount"
      min="0"
      max="100"
      value={desk.discount}
      on.input={desk.set_discount(value)}
    />
  </div>
}
