// The whole sale to the cent: where the proceeds went, and each payment.

import extra/data_table
import ../desk
import ../rules/ledger { Entry }
import ../rules/money { Cents }

pub view Payments() {
  live columns = [
    data_table.column("number", "Order", cell_class: "wide-only"),
    data_table.column("payee", "Paid to", cell_class: "wrap card-top"),
    data_table.column("payer", "Paid by", cell_class: "wrap"),
    data_table.column("rank", "Rank", sortable: false, cell_class: "wide-only"),
    data_table.column("asked", "Claimed", numeric: true),
    data_table.column("paid", "Paid", numeric: true, cell_class: "card-top"),
    data_table.column("share", "Share", numeric: true, has_data: false),
  ]
  live entries = ledger.entries(desk.outcome)
  live table =
    data_table.table(@entries, entry => "{entry.number}", @columns, default_sort: "number")

  // The footer also sets the size of a page, so a long list keeps it even if it fits on one.
  live has_footer = @table.page_count > 1 or @entries.size > data_table.Query {}.page_size

  <section class="panel payments" aria-labelledby="payments">
    <h2 id="payments">"Who gets paid, from first to last"</h2>
    <Reconciliation/>
    <data_table.Table table={@table} label="Payments" class="in-pane">
      view cell(entry, field) {
        if field == "payee" {
          <span class="payee" class.to-bank={entry.is_to_bank}>{entry.payee}</span>
          // A phone has no column for the rank, which is what tells a holder's rows apart.
          if entry.is_by_charge {
            <small class="narrow-only by-charge">" {cell_text(entry, "rank")}"</small>
          }
        } else if field is "asked" | "paid" {
          <span class="figure">"{cell_text(entry, field)}"</span>
        } else {
          "{cell_text(entry, field)}"
        }
      }
    </data_table.Table>
    if @has_footer { <data_table.Footer table={@table}/> }
  </section>
}

fn cell_text(entry: Entry, field: Str) -> Text {
  match field {
    "number" => "{entry.number}"
    "payer" => entry.payer
    "rank" => entry.rank else "Last"
    "asked" => entry.asked.map(money.exact) else "–"
    "paid" => money.exact(entry.paid)
    else => if entry.asked is some(asked) and asked > 0 {
      money.percent(entry.paid, asked)
    } else {
      "–"
    }
  }
}

view Reconciliation() {
  live totals = desk.sale.totals()

  fn width(part: Cents) -> F64 { 100.0 * F64(part) / F64(max(@totals.proceeds, 1)) }

  <div class="bar" aria-hidden="true">
    <span class="costs" style.width="{width(@totals.costs)}%"></span>
    <span class="others" style.width="{width(@totals.others)}%"></span>
    <span class="bank" style.width="{width(@totals.bank)}%"></span>
    <span class="leftover" style.width="{width(@totals.leftover)}%"></span>
  </div>
  <dl class="totals" style.--characters={money.exact(@totals.proceeds).size}>
    if desk.group.cost_percent > 0 {
      <div>
        <dt><span class="swatch costs"></span>"Costs of sale"</dt>
        <dd>{money.exact(@totals.costs)}</dd>
      </div>
    }
    <div>
      <dt><span class="swatch others"></span>"Other creditors"</dt>
      <dd>{money.exact(@totals.others)}</dd>
    </div>
    <div>
      <dt><span class="swatch bank"></span>"The bank"</dt><dd>{money.exact(@totals.bank)}</dd>
    </div>
    <div>
      <dt><span class="swatch leftover"></span>"Shareholders"</dt>
      <dd>{money.exact(@totals.leftover)}</dd>
    </div>
    <div class="sum"><dt>"Sale proceeds"</dt><dd>{money.exact(@totals.proceeds)}</dd></div>
  </dl>
}
