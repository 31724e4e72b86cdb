// The bank's recovery across all discounts, shaded by which company pays it.

import ../desk
import ../double_click
import ../rules/curve { Curve }
import ../rules/group { Group }
import ../rules/money { Cents }
import ./card { tint }
import ./costs { CostsField }

// The plot is three units wide and two high for each percent, inside a margin for its labels.
const width = 350.0
const left = 38.0
const top = 10.0

fn x_of(discount: Int) -> F64 { left + 3.0 * F64(discount) }

fn y_of(part: Cents, whole: Cents) -> F64 { top + 200.0 * (1.0 - F64(part) / F64(whole)) }

pub view Chart(group: Group, curve: Curve, earlier: Curve?) {
  var is_scrubbing = false
  live recovered = curve.recovered(desk.discount)

  fn scrub(pointer: PointerEvent) {
    desk.set_discount(
      ((pointer.x * width / pointer.width - left) / 3.0).round().to_int_clamped(0, 100)
    )
  }

  // A double click in Start from can end here once the menu has closed, and mustn't set the
  // discount. Only mousedown tells which click of a run it is. A tap sends it too, once the finger
  // has lifted.
  fn press(pointer: PointerEvent) {
    if double_click.is_stray {
      @is_scrubbing = false
    } else if pointer.button == 0 {
      scrub(pointer)
    }
  }

  <figure class="chart">
    <svg
      viewBox="0 0 {width} 232"
      role="img"
      aria-label="The share of the loan that's recovered at each discount"
      on.pointerdown={@is_scrubbing = event.button == 0}
      on.mousedown={press(event)}
      on.pointermove={if @is_scrubbing { scrub(event) }}
      on.pointerup={@is_scrubbing = false}
      on.pointercancel={@is_scrubbing = false}
    >
      <Grid/>
      for position in curve.payers() {
        <polygon
          class="layer {tint(group.companies[position].id)}"
          points={layer(curve, position)}
        />
      }
      if earlier is some(before) { <polyline class="earlier" points={outline(before)}/> }
      <polyline class="recovery" points={outline(curve)}/>
      <line
        class="cursor"
        x1={x_of(desk.discount)}
        x2={x_of(desk.discount)}
        y1={top}
        y2={y_of(0, 1)}
      />
      <circle class="marker" cx={x_of(desk.discount)} cy={y_of(@recovered, curve.loan)} r="5.5"/>
    </svg>
    <label class="discount">
      <input
        type="range"
        aria-label="Sale discount"
        min="0"
        max="100"
        value={desk.discount}
        on.input={desk.set_discount(value)}
      />
      <span>"Assets sell at " <b>"{desk.discount}% off"</b> " their book value"</span>
    </label>
    <CostsField/>
    <figcaption>
      for position in curve.payers() {
        company = group.companies[position]
        <span class="payer {tint(company.id)}">
          <span class="swatch"></span>
          "{company.name} pays {money.brief(curve.points[desk.discount].by_company[position])}"
        </span>
      }
      if earlier is not none { <span><span class="dashes"></span>"Before"</span> }
    </figcaption>
  </figure>
}

view Grid() {
  for percent in 0..=100 by 25 {
    y = y_of(percent, 100)
    <line class="rule" x1={x_of(0)} x2={x_of(100)} y1={y} y2={y}/>
    <text x={left - 6.0} y={y + 3.5} text-anchor="end">"{percent}%"</text>
    <text x={x_of(percent)} y="226" text-anchor={if percent == 100 { "end" } else { "middle" }}>
      "{percent}% off"
    </text>
  }
}

fn corner(discount: Int, amount: Cents, loan: Cents) -> Text {
  "{x_of(discount).to_fixed(0)},{y_of(amount, loan).to_fixed(1)}"
}

fn outline(curve: Curve) -> Text {
  List.filled_by(101, discount => corner(discount, curve.recovered(discount), curve.loan)).join(" ")
}

// One company's band, which rests on those of the companies that are listed after it.
fn layer(curve: Curve, position: Size) -> Text {
  upper = edge(curve, position)
  lower = edge(curve, position + 1)
  (upper + lower.reversed()).join(" ")
}

fn edge(curve: Curve, from: Size) -> List<Text> {
  List.filled_by(
    101,
    discount => corner(discount, curve.points[discount].by_company[from..].sum(), curve.loan),
  )
}
