// The bank's side of the sale: how much comes back, and how that depends on the discount.

import ../desk
import ../rules/curve { Curve }
import ../rules/money
import ./chart { Chart }

pub view Recovery() {
  live recovered = desk.curve.recovered(desk.discount)

  <section class="panel recovery" aria-label="The bank's recovery">
    <div class="headline" role="status">
      <strong>{money.percent(@recovered, desk.curve.loan)}</strong>
      <div>
        <h2>"The bank recovers {money.brief(@recovered)} of {money.brief(desk.curve.loan)}"</h2>
        <p class="cushion">{cushion_text(desk.curve)}</p>
      </div>
    </div>
    <Chart group={desk.group} curve={desk.curve}/>
  </section>
}

fn cushion_text(curve: Curve) -> Text {
  if curve.wiped_out_at() == 0 { return "It gets nothing, even at full price." }

  safety = match curve.safe_up_to() {
    none => "Never repaid in full"
    some(0) => "Repaid in full only at full price"
    some(deepest) => "Repaid in full up to {deepest}% off"
  }

  match curve.wiped_out_at() {
    100 => "{safety}."
    discount => "{safety}, and wiped out at {discount}% off."
  }
}
