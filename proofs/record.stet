// The lemmas for record.stet.

part of record

// As more of a price comes back, neither the tax in it nor the rest goes down, or passes its whole.
proof fn due_follows_money(share: Int, before: Int, after: Int, price: Int) {
  require 0 <= share <= price, 0 <= before <= after <= price
  claim 0 <= due(share, before, price) <= due(share, after, price) <= share
  claim 0 <= before - due(share, before, price) <= after - due(share, after, price) <= price - share
}

proof fn included_is_within_total(included: [IncludedTax], lines: [Line]) {
  require are_within_prices(included, lines)
  claim included.sum(tax => tax.shares.sum()) <= lines.sum(line => line.price)

  sum_by_rows_or_columns(
    included,
    range_list(0, lines.size),
    (tax, item) => share_of(tax, item),
    tax => tax.shares.sum(),
    item => included.sum(tax => share_of(tax, item)),
  )
}
