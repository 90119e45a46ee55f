// Rounds a record's refunds to its cash step, by the rule in cash.stet.

part of record

// Returns the cash rounding for a refund of `total` on an item, and the leeway after it.
fn Record.round_cash(self, item: Size, total: Cents) -> Rounded {
  spec totals = totals_left(@lines, @taxes)
  spec rest = totals.with_item_at(item, totals[item] - total)

  proved require @cash_step > 1 and item < @lines.size and total <= totals[item]
  claim is_cash_back(
    total + result.cash_rounding,
    total,
    @cash_held(),
    @cash_drift(),
    rest,
    @cash_step,
  )
  claim drifts_no_further(@cash_drift(), @cash_drift() + result.cash_rounding, @cash_step)
  claim result.leeway.uneven == uneven_count(rest, @cash_step)
  claim cash_left(result.leeway, rest, @cash_step) == @cash_held() - (total + result.cash_rounding)
  claim 0 <= total + result.cash_rounding <= @cash_held()
  claim never panics

  proof totals_left_are_bounded(@lines, @taxes)
  drift = @current_drift()
  rounded = @leeway.round(total, unrefunded(@taxes, item, @lines[item]), drift, @cash_step)
  proof cash.rounding_settles(
    @leeway,
    rounded.leeway,
    total + rounded.cash_rounding,
    total,
    drift,
    totals,
    item,
    @cash_step,
  )
  rounded
}

fn Record.current_drift(self) -> Int {
  proved require @cash_step > 1
  claim result == @cash_drift()
  claim never panics

  @drift else checked_drift(@leeway, @lines, @taxes, @cash_step) else never
}

// Returns a saved record's drift, or none if its leeway is impossible.
fn checked_drift(leeway: Leeway, lines: [Line], taxes: [Tax], step: Positive) -> Int? {
  proved require every tax in taxes { tax.shares.size == lines.size }
  proved require order_cost(lines, taxes) <= Int.max_value()
  claim (result is not none) == is_leeway_of(leeway, lines, taxes, step)
  claim if result is some(drift) { drift == drift_of(leeway, lines, taxes, step) }
  claim never panics
  claim terminates

  cost = cost_of(lines, taxes)
  paid = try cash_for(cost, step)

  spec totals = totals_left(lines, taxes)
  proof totals_left_are_bounded(lines, taxes)
  var spare = paid / step, uneven = 0, refunded = Int(cost)
  for item, line in lines {
    invariant spare == paid / step - totals[..item].sum(left => left / step)
    invariant spare >= -totals[..item].sum()
    invariant uneven == uneven_count(totals[..item], step)
    invariant refunded == cost - totals[..item].sum()

    left = unrefunded(taxes, item, line)
    spare -= left / step
    uneven += Int(left % step != 0)
    refunded -= left
  }

  if leeway.uneven != uneven or leeway.spare > spare { return none }
  if leeway.spare != spare and lines.all(line => line.returned == 0) { return none }
  (spare - leeway.spare) * step - refunded
}

// Record's claim needs this to be known to return, which the prover sees of loops and not of `sum`.
fn cost_of(lines: [Line], taxes: [Tax]) -> Cents {
  proved require order_cost(lines, taxes) <= Int.max_value()
  claim result == order_cost(lines, taxes)
  claim never panics
  claim terminates

  var total = 0
  for at, line in lines {
    invariant total == lines[..at].sum(earlier => earlier.price)

    total += line.price
  }

  for at, tax in taxes {
    invariant total == order_cost(lines, taxes[..at])

    prove total + tax.shares.sum() == order_cost(lines, taxes[..at + 1]) <= order_cost(lines, taxes)
    total += tax.shares.sum()
  }

  total
}

fn unrefunded(taxes: [Tax], item: Size, line: Line) -> Cents {
  proved require every tax in taxes { item < tax.shares.size }
  proved require total_left(taxes, item, line) <= Int.max_value()
  claim result == total_left(taxes, item, line)
  claim never panics

  var total = portion(line.price, line, line.remaining())
  for at, tax in taxes {
    invariant total == total_left(taxes[..at], item, line)

    proof total_left_grows(taxes, at + 1, item, line)
    total += portion(tax.shares[item], line, line.remaining())
  }

  total
}
