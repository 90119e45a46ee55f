// The lemmas for proved.stet's laws about a series of refunds. They follow what the requests bring
// back, and then the prices and added taxes, the included taxes and the cash.

part of proved

proof fn everything_comes_back(before: [Line], requests: [Request], after: [Line]) {
  require has_granted(before, requests, after)
  claim if asks_for_everything(requests, before) {
    every line in after { line.returned == line.quantity }
  }

  if asks_for_everything(requests, before) {
    prove every item, line in after { line.returned == line.quantity } by {
      fair_requests_are_granted(requests, item, line.quantity)
    }
  }
}

proof fn fair_requests_are_granted(requests: [Request], item: Int, bought: Int) {
  require every request in requests { request.quantity >= 0 }
  require asked_for(requests, item) <= bought
  claim granted(requests, item, bought) == asked_for(requests, item)

  if requests.size > 0 {
    fair_requests_are_granted(requests[..requests.size - 1], item, bought)
  }
}

spec fn tax_due(shares: [Int], lines: [Line]) -> Int {
  range_list(0, min(shares.size, lines.size))
    .sum(at => due(shares[at], lines[at].returned, lines[at].quantity))
}

spec fn total_due(taxes: [Tax], lines: [Line]) -> Int {
  lines.sum(line => due(line.price, line.returned, line.quantity))
    + taxes.sum(tax => tax_due(tax.shares, lines))
}

proof fn due_is_bounded(amount: Int, line: Line) {
  require amount >= 0
  claim due(amount, line.returned, line.quantity) <= amount
  claim if line.returned == line.quantity { due(amount, line.returned, line.quantity) == amount }
}

proof fn tax_due_is_bounded(shares: [Int], lines: [Line]) {
  require shares.size == lines.size, every share in shares { share >= 0 }
  claim tax_due(shares, lines) <= shares.sum()
  claim if every line in lines { line.returned == line.quantity } {
    tax_due(shares, lines) == shares.sum()
  }

  if shares.size > 0 {
    last = shares.size - 1
    tax_due_is_bounded(shares[..last], lines[..last])
    due_is_bounded(shares[last], lines[last])
  }
}

proof fn nothing_is_due_at_first(taxes: [Tax], lines: [Line]) {
  require every line in lines { line.returned == 0 }
  claim total_due(taxes, lines) == 0

  prove every tax in taxes { tax_due(tax.shares, lines) == 0 }
}

proof fn taxes_due_grow(taxes: [Tax], before: [Line], after: [Line], item: Int, refunded: [Int]) {
  require 0 <= item < before.size,
    after == before.with_item_at(item, after.get(item) else before[item])
  require refunded.size == taxes.size
  require every at, tax in taxes {
    tax.shares.size == before.size
      and refunded[at]
        == due(tax.shares[item], after[item].returned, after[item].quantity)
          - due(tax.shares[item], before[item].returned, before[item].quantity)
  }

  claim taxes.sum(tax => tax_due(tax.shares, after))
    == taxes.sum(tax => tax_due(tax.shares, before)) + refunded.sum()

  if taxes.size > 0 {
    last = taxes.size - 1
    taxes_due_grow(taxes[..last], before, after, item, refunded[..last])
    shares = taxes[last].shares
    sum_differs_at(
      range_list(0, before.size),
      item,
      at => due(shares[at], after[at].returned, after[at].quantity),
      at => due(shares[at], before[at].returned, before[at].quantity),
    )
  }
}

proof fn total_due_is_bounded(taxes: [Tax], lines: [Line]) {
  spec paid = lines.sum(line => line.price) + taxes.sum(tax => tax.shares.sum())

  require every tax in taxes { tax.shares.size == lines.size }

  claim 0 <= total_due(taxes, lines) <= paid
  claim if every line in lines { line.returned == line.quantity } {
    total_due(taxes, lines) == paid
  }

  prove every line in lines {
    0 <= due(line.price, line.returned, line.quantity) <= line.price
  }

  prove every tax in taxes { 0 <= tax_due(tax.shares, lines) <= tax.shares.sum() } by {
    tax_due_is_bounded(tax.shares, lines)
  }

  if every line in lines { line.returned == line.quantity } {
    prove every tax in taxes { tax_due(tax.shares, lines) == tax.shares.sum() } by {
      tax_due_is_bounded(tax.shares, lines)
    }
  }
}

spec fn price_back(line: Line) -> Int { due(line.price, line.returned, line.quantity) }

spec fn item_tax_back(included: [IncludedTax], tax: Int, item: Int, line: Line) -> Int {
  included_due(included, tax, item, line.price, price_back(line))
}

spec fn item_net_back(included: [IncludedTax], tax: Int, item: Int, line: Line) -> Int {
  is_charged = included.get(tax) is some(found) and is_charged_on(found, item)
  if is_charged { net_due(included, item, line.price, price_back(line)) } else { 0 }
}

spec fn included_back(included: [IncludedTax], tax: Int, lines: [Line]) -> Int {
  range_list(0, lines.size).sum(item => item_tax_back(included, tax, item, lines[item]))
}

spec fn net_back(included: [IncludedTax], tax: Int, lines: [Line]) -> Int {
  range_list(0, lines.size).sum(item => item_net_back(included, tax, item, lines[item]))
}

proof fn included_back_grows(
  included: [IncludedTax],
  tax: Int,
  before: [Line],
  after: [Line],
  item: Int,
) {
  require 0 <= item < before.size, after.size == before.size
  require every at, line in after { at == item or line == before[at] }
  claim included_back(included, tax, after) - included_back(included, tax, before)
    == item_tax_back(included, tax, item, after[item])
      - item_tax_back(included, tax, item, before[item])
  claim net_back(included, tax, after) - net_back(included, tax, before)
    == item_net_back(included, tax, item, after[item])
      - item_net_back(included, tax, item, before[item])

  sum_differs_at(
    range_list(0, before.size),
    item,
    at => item_tax_back(included, tax, at, after[at]),
    at => item_tax_back(included, tax, at, before[at]),
  )
  sum_differs_at(
    range_list(0, before.size),
    item,
    at => item_net_back(included, tax, at, after[at]),
    at => item_net_back(included, tax, at, before[at]),
  )
}

proof fn net_due_is_bounded(included: [IncludedTax], item: Int, price: Int, refunded: Int) {
  require 0 <= refunded <= price, net_of(included, item, price) >= 0
  claim 0 <= net_due(included, item, price, refunded) <= net_of(included, item, price)
  claim if refunded == 0 { net_due(included, item, price, refunded) == 0 }
  claim if refunded == price {
    net_due(included, item, price, refunded) == net_of(included, item, price)
  }

  if included.last() is some(tax) {
    earlier = included[..included.size - 1]
    net_due_is_bounded(earlier, item, price, refunded)
  }
}

proof fn item_back_is_bounded(included: [IncludedTax], tax: Int, item: Int, line: Line) {
  require 0 <= tax < included.size, net_of(included, item, line.price) >= 0

  spec amount = item_tax_back(included, tax, item, line)
  spec net = item_net_back(included, tax, item, line)
  spec all_net = if is_charged_on(included[tax], item) {
    net_of(included, item, line.price)
  } else {
    0
  }

  claim amount <= share_of(included[tax], item) and net <= all_net
  claim if line.returned == 0 { amount == 0 and net == 0 }
  claim if line.returned == line.quantity {
    amount == share_of(included[tax], item) and net == all_net
  }

  earlier = included[..tax]
  due_is_bounded(line.price, line)
  prove net_of(included, item, line.price)
    <= net_of(earlier, item, line.price) - share_of(included[tax], item)
  net_due_is_bounded(included, item, line.price, price_back(line))
  net_due_is_bounded(earlier, item, line.price, price_back(line))
}

proof fn included_back_is_bounded(included: [IncludedTax], tax: Int, lines: [Line]) {
  require 0 <= tax < included.size, are_within_prices(included, lines)

  spec amount = included_back(included, tax, lines)
  spec net = net_back(included, tax, lines)

  claim amount <= included[tax].shares.sum() and net <= net_charged(included, included[tax], lines)
  claim if every line in lines { line.returned == 0 } { amount == 0 and net == 0 }
  claim if every line in lines { line.returned == line.quantity } {
    amount == included[tax].shares.sum() and net == net_charged(included, included[tax], lines)
  }

  prove included[tax].shares.sum()
    == range_list(0, lines.size).sum(item => share_of(included[tax], item))
  prove every item, line in lines {
    back = item_tax_back(included, tax, item, line)
    left = item_net_back(included, tax, item, line)
    share = share_of(included[tax], item)
    all_net = if is_charged_on(included[tax], item) {
      net_of(included, item, line.price)
    } else {
      0
    }

    back <= share
      and left <= all_net
      and (line.returned != 0 or (back == 0 and left == 0))
      and (line.returned != line.quantity or (back == share and left == all_net))
  } by {
    item_back_is_bounded(included, tax, item, line)
  }
}

// The prover sees that `total()` can't overflow here, and doesn't in the middle of a loop.
fn total_handed(refund: Amounts) -> Cents {
  proved require total_of(refund) <= Int.max_value()
  claim result == total_of(refund)
  claim never panics

  refund.total()
}

// The prover sees that `cash()` can't overflow here, and doesn't in the middle of a loop.
fn cash_handed(refund: Amounts) -> Cents {
  proved require total_of(refund) <= Int.max_value() and 0 <= cash_of(refund) <= Int.max_value()
  claim result == cash_of(refund)
  claim never panics

  refund.cash()
}
