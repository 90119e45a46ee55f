// The lemmas for record.stet and its parts in record/.

part of record

// As more of a price comes back, neither the tax in it nor the rest goes down, or passes its whole.
proof fn due_follows_money(share: Int, before: Int, after: Int, price: Int) {
  require 0 <= share <= price, 0 <= before <= after <= price
  claim 0 <= due(share, before, price) <= due(share, after, price) <= share
  claim 0 <= before - due(share, before, price) <= after - due(share, after, price) <= price - share
}

proof fn included_is_within_total(included: [IncludedTax], lines: [Line]) {
  require are_within_prices(included, lines)
  claim included.sum(tax => tax.shares.sum()) <= lines.sum(line => line.price)

  sum_by_rows_or_columns(
    included,
    range_list(0, lines.size),
    (tax, item) => share_of(tax, item),
    tax => tax.shares.sum(),
    item => included.sum(tax => share_of(tax, item)),
  )
}

proof fn amount_left_is_bounded(amount: Int, line: Line) {
  require amount >= 0
  claim 0 <= amount_left(amount, line) <= amount
  claim if line.returned == 0 { amount_left(amount, line) == amount }
  claim if line.returned == line.quantity { amount_left(amount, line) == 0 }
}

proof fn total_left_is_bounded(taxes: [Tax], item: Int, line: Line) {
  spec whole = line.price + taxes.sum(tax => tax.shares.get(item) else 0)

  claim 0 <= total_left(taxes, item, line) <= whole
  claim if line.returned == 0 { total_left(taxes, item, line) == whole }
  claim if line.returned == line.quantity { total_left(taxes, item, line) == 0 }

  if taxes.last() is some(tax) {
    total_left_is_bounded(taxes[..taxes.size - 1], item, line)
    amount_left_is_bounded(tax.shares.get(item) else 0, line)
  }
}

proof fn total_left_grows(taxes: [Tax], count: Int, item: Int, line: Line) {
  require 0 <= count <= taxes.size
  claim total_left(taxes[..count], item, line) <= total_left(taxes, item, line)

  if count < taxes.size {
    total_left_grows(taxes[..taxes.size - 1], count, item, line)
    amount_left_is_bounded(taxes[taxes.size - 1].shares.get(item) else 0, line)
  }
}

pub proof fn totals_left_are_bounded(lines: [Line], taxes: [Tax]) {
  spec totals = totals_left(lines, taxes)

  require every tax in taxes { tax.shares.size == lines.size }

  claim totals.size == lines.size and totals.sum() <= order_cost(lines, taxes)
  claim every item, line in lines {
    totals[item] == total_left(taxes, item, line) <= totals.sum()
  }

  claim every left in totals { left >= 0 }
  claim if every line in lines { line.returned == 0 } { totals.sum() == order_cost(lines, taxes) }
  claim if every line in lines { line.returned == line.quantity } {
    every left in totals { left == 0 }
  }

  items = range_list(0, lines.size)
  sum_by_rows_or_columns(
    taxes,
    items,
    (tax, item) => tax.shares.get(item) else 0,
    tax => tax.shares.sum(),
    item => taxes.sum(tax => tax.shares.get(item) else 0),
  )
  wholes = items.map(item => lines[item].price + taxes.sum(tax => tax.shares.get(item) else 0))
  prove every item, line in lines {
    0 <= totals[item] <= wholes[item]
      and (line.returned != 0 or totals[item] == wholes[item])
      and (line.returned != line.quantity or totals[item] == 0)
  } by {
    total_left_is_bounded(taxes, item, line)
  }
}

proof fn taxes_come_off(taxes: [Tax], item: Int, before: Line, after: Line, refunded: [Int]) {
  require refunded.size == taxes.size
  require every at, tax in taxes {
    refunded[at]
      == amount_left(tax.shares.get(item) else 0, before)
        - amount_left(tax.shares.get(item) else 0, after)
  }

  claim taxes.sum(tax => amount_left(tax.shares.get(item) else 0, after))
    == taxes.sum(tax => amount_left(tax.shares.get(item) else 0, before)) - refunded.sum()

  last = taxes.size - 1
  if last >= 0 {
    taxes_come_off(taxes[..last], item, before, after, refunded[..last])
  }
}

proof fn refund_comes_off_its_item(
  lines: [Line],
  taxes: [Tax],
  item: Int,
  quantity: Int,
  refund: Amounts,
) {
  require 0 <= item < lines.size, 0 <= quantity <= lines[item].quantity - lines[item].returned
  require refund.price == newly_due(lines[item].price, lines[item], quantity)
  require refund.taxes.size == taxes.size
  require every at, tax in taxes {
    tax.shares.size == lines.size
      and refund.taxes[at] == newly_due(tax.shares[item], lines[item], quantity)
  }

  spec after = Line { ..lines[item], returned: lines[item].returned + quantity }
  spec left = total_left(taxes, item, lines[item]) - total_of(refund)

  claim left >= 0 and (quantity > 0 or total_of(refund) == 0)
  claim totals_left(lines.with_item_at(item, after), taxes)
    == totals_left(lines, taxes).with_item_at(item, left)

  taxes_come_off(taxes, item, lines[item], after, refund.taxes)
}

pub proof fn new_record_holds_all_the_cash(record: Record) {
  claim if every line in record.lines { line.returned == 0 } {
    record.cash_held() == nearest_cash(order_cost(record.lines, record.taxes), record.cash_step)
      and record.cash_drift() == 0
  }

  totals_left_are_bounded(record.lines, record.taxes)
}

pub proof fn cash_held_is_bounded(record: Record) {
  claim 0 <= record.cash_held() <= Int.max_value()
  claim if every line in record.lines { line.returned == line.quantity } { record.cash_held() == 0 }

  totals_left_are_bounded(record.lines, record.taxes)
  cash.step_of_one_rounds_nothing(totals_left(record.lines, record.taxes))
}
