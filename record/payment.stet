// Adds up what was paid for an order.

part of record

// Returns what the customer paid for the order. Refunds don't change it.
pub fn Record.paid(self) -> Amounts {
  claim result.price == @lines.sum(line => line.price) and result.taxes.size == @taxes.size
  claim every at, tax in @taxes { result.taxes[at] == tax.shares.sum() }
  claim are_paid(result.included, @included, @lines)
  claim result.included.sum(tax => tax.amount) <= result.price
  claim total_of(result) == order_cost(@lines, @taxes)
  claim cash_of(result) == nearest_cash(total_of(result), @cash_step) <= Int.max_value()
  claim never panics

  var amounts = Amounts {
    price: @lines.sum(line => line.price),
    taxes: @taxes.map(tax => tax.shares.sum()),
    included: included_paid(@included, @lines),
  }

  prove amounts.taxes.sum() == @taxes.sum(tax => tax.shares.sum())
  amounts.cash_rounding = nearest_rounding(amounts.total(), @cash_step)
  amounts
}

fn included_paid(included: [IncludedTax], lines: [Line]) -> List<IncludedAmount> {
  proved require are_within_prices(included, lines)
  proved require lines.sum(line => line.price) <= Int.max_value()
  claim are_paid(result, included, lines)
  claim result.sum(tax => tax.amount) <= lines.sum(line => line.price)
  claim never panics

  if included.is_empty() { return [] }

  proof included_is_within_total(included, lines)
  nets = nets_of(included, lines)
  prove every tax in included { tax.shares.sum() <= Int.max_value() }
  amounts = included.map(tax => IncludedAmount {
    amount: tax.shares.sum(),
    net: covered_sum(nets, tax.covers),
  })

  prove amounts.sum(tax => tax.amount) == included.sum(tax => tax.shares.sum())
  prove every at, tax in included { amounts[at].net == net_charged(included, tax, lines) } by {
    sum_same(
      range_list(0, lines.size),
      item => if tax.covers[item] { nets[item] } else { 0 },
      item => if is_charged_on(tax, item) { net_of(included, item, lines[item].price) } else { 0 },
    )
  }

  amounts
}

fn nets_of(included: [IncludedTax], lines: [Line]) -> List<Cents> {
  proved require are_within_prices(included, lines)
  claim result.size == lines.size and result.sum() <= lines.sum(line => line.price)
  claim every item, net in result { net == net_of(included, item, lines[item].price) }
  claim never panics

  var nets = List<Cents>()
  for item, line in lines {
    invariant nets.sum() <= lines[..item].sum(earlier => earlier.price)

    prove included.sum(tax => tax.shares[item]) == included.sum(tax => share_of(tax, item))
    nets.push(line.price - included.sum(tax => tax.shares[item]))
  }

  nets
}

fn covered_sum(nets: [Cents], covers: [Bool]) -> Cents {
  require covers.size == nets.size
  proved require nets.sum() <= Int.max_value()
  claim result == range_list(0, nets.size).sum(item => if covers[item] { nets[item] } else { 0 })
  claim never panics

  var sum = 0
  for item, net in nets {
    invariant 0 <= sum <= nets[..item].sum()

    if covers[item] { sum += net }
  }

  sum
}
