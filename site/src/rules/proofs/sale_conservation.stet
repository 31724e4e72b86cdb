// The proof that a sale neither loses a cent nor makes one up.

part of sale

// Every surplus but the top company's is in exactly one pot, so those cancel out.
proof fn nothing_is_lost(sale: Sale) {
  claim sale.payouts.sum(outlay) + sale.payouts[0].surplus
    == sale.estates.sum(estate => estate.proceeds)

  (estates, payouts) = (sale.estates, sale.payouts)
  all = range_list(0, estates.size)
  prove every i in all { all.sum(owner => flow(sale, i, owner)) == passed_up(sale, i) } by {
    sum_differs_at(all, estates[i].owner else 0, owner => flow(sale, i, owner), _ => 0)
  }

  prove every owner in all { all.sum(i => flow(sale, i, owner)) == received(sale, owner) }
  sum_by_rows_or_columns(
    all,
    all,
    (owner, i) => flow(sale, i, owner),
    owner => received(sale, owner),
    i => passed_up(sale, i),
  )
  prove every n in 1..=estates.size {
    range_list(0, n).sum(i => received(sale, i)) - range_list(0, n).sum(i => passed_up(sale, i))
      == payouts[..n].sum(outlay) + payouts[0].surplus - estates[..n].sum(estate => estate.proceeds)
  }
}

spec fn passed_up(sale: Sale, i: Int) -> Int {
  if 0 < i < sale.payouts.size { sale.payouts[i].surplus } else { 0 }
}

spec fn flow(sale: Sale, from: Int, to: Int) -> Int {
  if 0 <= from < sale.estates.size and sale.estates[from].owner == to {
    sale.payouts[from].surplus
  } else {
    0
  }
}

spec fn received(sale: Sale, i: Int) -> Int {
  if 0 <= i < sale.payouts.size { sale.payouts[i].pot - sale.estates[i].proceeds } else { 0 }
}
