// Works out what a return pays back of an item's price and taxes.

part of record

// Returns what `refund` would pay, and changes nothing.
pub fn Record.quote(self, item: Int, quantity: Int) -> Amounts fails RefundError {
  claim succeeds == (0 <= item < @lines.size and 0 <= quantity <= @lines[item].remaining())
  claim if succeeds {
    result.price == newly_due(@lines[item].price, @lines[item], quantity)
      and result.taxes.size == @taxes.size
      and every at, tax in @taxes {
        result.taxes[at] == newly_due(tax.shares[item], @lines[item], quantity)
      }
  }

  claim if succeeds {
    are_newly_due(result.included, @included, item, @lines[item], quantity)
  }

  claim if succeeds { result.included.sum(tax => tax.amount) <= result.price }
  claim if succeeds {
    @is_cash_due(result, item) and 0 <= cash_of(result) <= @cash_held()
  }

  claim if succeeds {
    total_of(result) <= total_left(@taxes, item, @lines[item]) <= Int.max_value()
  }

  claim if fails reason { is_true_reason(reason, @lines, item, quantity) }
  claim never panics
  claim terminates

  var amounts = @amounts_due(item, quantity)
  proof totals_left_are_bounded(@lines, @taxes)
  amounts.cash_rounding = @round_cash(item, amounts).cash_rounding
  amounts
}

// Takes back `quantity` of the item at position `item`, and returns what to pay the customer.
pub fn Record.refund(edit self, item: Int, quantity: Int) -> Amounts fails RefundError {
  spec lines = old @lines

  claim succeeds == (0 <= item < lines.size and 0 <= quantity <= lines[item].remaining())
  claim if succeeds { result == (old self).quote(item, quantity) }
  claim if fails reason { is_true_reason(reason, lines, item, quantity) }
  claim @taxes == old @taxes and @included == old @included and @cash_step == old @cash_step
  claim if fails {
    self == old self
  } else {
    @cash_held() == (old self).cash_held() - cash_of(result)
  }

  claim if succeeds {
    @cash_drift() == (old self).cash_drift() + result.cash_rounding
  }

  claim drifts_no_further((old self).cash_drift(), @cash_drift(), @cash_step)

  claim @lines
    == if fails {
      lines
    } else {
      lines.with_item_at(item, Line { ..lines[item], returned: lines[item].returned + quantity })
    }

  claim never panics
  claim terminates

  var amounts = @amounts_due(item, quantity)
  proof refund_comes_off_its_item(@lines, @taxes, item, quantity, amounts)
  proof totals_left_are_bounded(@lines, @taxes)
  back = @round_cash(item, amounts)
  amounts.cash_rounding = back.cash_rounding
  @leeway = back.leeway
  @drift = back.drift
  @lines[item].returned += quantity

  // The totals left fall by the refund's total and the cash held by its cash, so the drift follows.
  prove order_cost(@lines, @taxes) == order_cost(lines, @taxes)
  prove totals_left(@lines, @taxes).sum() == totals_left(lines, @taxes).sum() - total_of(amounts)
  prove cash_left(@leeway, totals_left(@lines, @taxes), @cash_step)
    == (old self).cash_held() - cash_of(amounts)
  prove drift_of(@leeway, @lines, @taxes, @cash_step)
    == drift_of(old @leeway, lines, @taxes, @cash_step) + amounts.cash_rounding
  amounts
}

// Checks a request, and returns its price and taxes, before any rounding to cash.
inline fn Record.amounts_due(self, item: Int, quantity: Int) -> Amounts fails RefundError {
  claim if succeeds {
    total_of(result) <= total_left(@taxes, item, @lines[item]) <= Int.max_value()
  }

  line = @lines.get(item) else fail :no_such_item(item)
  if quantity < 0 { fail :negative_quantity(quantity) }
  if quantity > line.remaining() { fail :too_many(line.remaining()) }

  amounts = Amounts {
    price: portion(line.price, line, quantity),
    taxes: @taxes.map(tax => portion(tax.shares[item], line, quantity)),
    included: included_portions(@included, item, line, quantity),
  }

  proof refund_comes_off_its_item(@lines, @taxes, item, quantity, amounts)
  proof totals_left_are_bounded(@lines, @taxes)
  amounts
}

// Returns the part of `amount` that's due for the next `quantity` of a line. It's the running total
// that's rounded, and not the portion, so each portion makes up for the error of those before it.
fn portion(amount: Cents, line: Line, quantity: Int) -> Cents {
  require 0 <= quantity <= line.quantity - line.returned
  claim result == newly_due(amount, line, quantity)

  after = running_total(amount, line.returned + quantity, line.quantity)
  after - running_total(amount, line.returned, line.quantity)
}

// Returns the included taxes that are due for the next `quantity` of a line. They follow the money
// and not the quantity, or a portion that pays nothing could still return a cent of tax. Each takes
// its part of what the earlier ones leave, so together they never come to more than is paid.
fn included_portions(
  included: [IncludedTax],
  item: Size,
  line: Line,
  quantity: Int,
) -> List<IncludedAmount> {
  require 0 <= quantity <= line.quantity - line.returned
  proved require every tax in included { item < tax.shares.size and item < tax.covers.size }
  proved require net_of(included, item, line.price) >= 0
  claim are_newly_due(result, included, item, line, quantity)
  claim never panics

  if included.is_empty() { return [] }

  // What the taxes so far leave of the price, and of what's been refunded before and after this.
  var price = line.price
  var before = running_total(price, line.returned, line.quantity)
  var after = running_total(price, line.returned + quantity, line.quantity)

  spec first = before
  spec last = after
  var amounts = List<Cents>()
  for at, tax in included {
    invariant 0 <= before <= after <= price and price == net_of(included[..at], item, line.price)
    invariant before == net_due(included[..at], item, line.price, first)
    invariant after == net_due(included[..at], item, line.price, last)
    invariant amounts.size == at and amounts.sum() + after - before == last - first
    invariant every earlier, amount in amounts {
      amount
        == included_due(included, earlier, item, line.price, last)
          - included_due(included, earlier, item, line.price, first)
    }

    share = tax.shares[item]
    proof due_follows_money(share, before, after, price)
    tax_before = if price == 0 { 0 } else { running_total(share, before, price) }
    tax_after = if price == 0 { 0 } else { running_total(share, after, price) }
    amounts.push(tax_after - tax_before)
    price -= share
    before -= tax_before
    after -= tax_after
  }

  List.filled_by(included.size, at => IncludedAmount {
    amount: amounts[at],
    net: if included[at].covers[item] { after - before } else { 0 },
  })
}

fn running_total(amount: Cents, returned: Int, quantity: Positive) -> Cents {
  require 0 <= returned <= quantity
  claim result == due(amount, returned, quantity)

  amount.mul_div(returned, quantity, :half_up) else never
}
