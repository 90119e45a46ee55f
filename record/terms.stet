// What the claims on a record and its refunds mean. These definitions call none of the code that
// they judge, even where they look just like it.

part of record

// Whether each tax is only on items that it covers, and no item includes more tax than its price.
pub spec fn are_within_prices(included: [IncludedTax], lines: [Line]) -> Bool {
  (every tax in included {
    tax.shares.size == lines.size and tax.covers.size == lines.size
  })
    and (every tax in included {
      every item, share in tax.shares { share == 0 or tax.covers.get(item) == true }
    })
    and every item, line in lines { included.sum(tax => share_of(tax, item)) <= line.price }
}

pub spec fn share_of(tax: IncludedTax, item: Int) -> Int { tax.shares.get(item) else 0 }

pub spec fn is_charged_on(tax: IncludedTax, item: Int) -> Bool { tax.covers.get(item) == true }

// What these taxes leave of an item's price.
pub spec fn net_of(included: [IncludedTax], item: Int, price: Int) -> Int {
  price - included.sum(tax => share_of(tax, item))
}

// The net of the items that one of these taxes covers.
pub spec fn net_charged(included: [IncludedTax], tax: IncludedTax, lines: [Line]) -> Int {
  range_list(0, lines.size).sum(item => if is_charged_on(tax, item) {
    net_of(included, item, lines[item].price)
  } else {
    0
  })
}

// Whether `amounts` has all of each included tax, and all of the net that it's charged on.
pub spec fn are_paid(amounts: [IncludedAmount], included: [IncludedTax], lines: [Line]) -> Bool {
  amounts.size == included.size and every at, tax in included {
    amounts[at].amount == tax.shares.sum() and amounts[at].net == net_charged(included, tax, lines)
  }
}

// How much of an amount is due once `returned` of `quantity` has come back, to the nearest cent.
pub spec fn due(amount: Int, returned: Int, quantity: Int) -> Int {
  if quantity <= 0 { 0 } else { (2 * amount * returned + quantity) / (2 * quantity) }
}

// How much more of an amount is due when a further `quantity` of the line comes back.
pub spec fn newly_due(amount: Int, line: Line, quantity: Int) -> Int {
  due(amount, line.returned + quantity, line.quantity) - due(amount, line.returned, line.quantity)
}

// How much of the included tax at position `at` is due once `refunded` of an item's price has come
// back. It's in proportion to what the earlier taxes leave of the two.
pub spec fn included_due(
  included: [IncludedTax],
  at: Int,
  item: Int,
  price: Int,
  refunded: Int,
) -> Int {
  tax = included.get(at) else return 0
  earlier = included[..at]
  due(share_of(tax, item), net_due(earlier, item, price, refunded), net_of(earlier, item, price))
}

// What these taxes leave of `refunded`.
pub spec fn net_due(included: [IncludedTax], item: Int, price: Int, refunded: Int) -> Int {
  tax = included.last() else return refunded
  earlier = included[..included.size - 1]
  left = net_due(earlier, item, price, refunded)
  left - due(share_of(tax, item), left, net_of(earlier, item, price))
}

// Whether `amounts` has the increase in each included tax, and in the net that it's charged on,
// when a further `quantity` of the line comes back.
pub spec fn are_newly_due(
  amounts: [IncludedAmount],
  included: [IncludedTax],
  item: Int,
  line: Line,
  quantity: Int,
) -> Bool {
  before = due(line.price, line.returned, line.quantity)
  after = due(line.price, line.returned + quantity, line.quantity)
  net = net_due(included, item, line.price, after) - net_due(included, item, line.price, before)
  amounts.size == included.size
    and amounts.sum(tax => tax.amount) + net == after - before
    and net >= 0
    and every at, tax in amounts {
      tax.amount
          == included_due(included, at, item, line.price, after)
            - included_due(included, at, item, line.price, before)
        and tax.net == if is_charged_on(included[at], item) { net } else { 0 }
    }
}

pub spec fn order_cost(lines: [Line], taxes: [Tax]) -> Int {
  lines.sum(line => line.price) + taxes.sum(tax => tax.shares.sum())
}

// What hasn't been refunded yet of an item's price and added taxes.
pub spec fn total_left(taxes: [Tax], item: Int, line: Line) -> Int {
  amount_left(line.price, line) + taxes.sum(tax => amount_left(tax.shares.get(item) else 0, line))
}

spec fn amount_left(amount: Int, line: Line) -> Int {
  amount - due(amount, line.returned, line.quantity)
}

// Whether the leeway counts the uneven items, and leaves no more cash to pay back than was paid. It
// leaves all of that until something has come back.
spec fn is_leeway_of(leeway: Leeway, lines: [Line], taxes: [Tax], step: Positive) -> Bool {
  totals = totals_left(lines, taxes)
  paid = nearest_cash(order_cost(lines, taxes), step)
  left = cash_left(leeway, totals, step)
  leeway.uneven == uneven_count(totals, step)
    and left <= paid <= Int.max_value()
    and (left == paid or any line in lines { line.returned > 0 })
}

pub spec fn totals_left(lines: [Line], taxes: [Tax]) -> [Int] {
  range_list(0, lines.size).map(item => total_left(taxes, item, lines[item]))
}

// The cash that the customer paid and hasn't had back.
pub spec fn Record.cash_held(self) -> Int {
  cash_left(@leeway, totals_left(@lines, @taxes), @cash_step)
}

// The cash that's no longer held, less the part of the order's cost that's no longer left.
spec fn drift_of(leeway: Leeway, lines: [Line], taxes: [Tax], step: Positive) -> Int {
  totals = totals_left(lines, taxes)
  cost = order_cost(lines, taxes)
  (nearest_cash(cost, step) - cash_left(leeway, totals, step)) - (cost - totals.sum())
}

pub spec fn Record.cash_drift(self) -> Int {
  claim if @cash_step == 1 { result == 0 } by {
    totals_left_are_bounded(@lines, @taxes)
    cash.step_of_one_rounds_nothing(totals_left(@lines, @taxes))
  }

  drift_of(@leeway, @lines, @taxes, @cash_step)
}

pub spec fn total_of(amounts: Amounts) -> Int { amounts.price + amounts.taxes.sum() }

pub spec fn cash_of(amounts: Amounts) -> Int { total_of(amounts) + amounts.cash_rounding }

// Whether a refund on this item has the right cash.
pub spec fn Record.is_cash_due(self, refund: Amounts, item: Int) -> Bool {
  totals = totals_left(@lines, @taxes)
  left = totals.get(item) else return false
  rest = totals.with_item_at(item, left - total_of(refund))
  is_cash_back(cash_of(refund), total_of(refund), @cash_held(), @cash_drift(), rest, @cash_step)
}

// Whether `reason` says what's wrong with a request. A missing item comes before a bad quantity.
pub spec fn is_true_reason(reason: RefundError, lines: [Line], item: Int, quantity: Int) -> Bool {
  has_item = 0 <= item < lines.size
  match reason {
    :no_such_item(named) => not has_item and named == item
    :negative_quantity(named) => has_item and named == quantity < 0
    :too_many(left) => has_item and left == lines[item].quantity - lines[item].returned < quantity
  }
}
