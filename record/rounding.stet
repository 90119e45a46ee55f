// Rounds a record's refunds to its cash step, by the rule in cash.stet.

part of record

// What a record knows of its drift. The field can't say this alone, since callers save it, and it's
// saved as none in both the first case and the last.
// - `no_step`: the step is 1, so nothing is rounded, and neither a drift nor a leeway is kept.
// - `known`: the step is larger, and this is the drift.
// - `unknown`: the step is larger, and the record came from an older release's `bytes.encode`,
//   which has no drift. It's worked out for each quote, and kept from the next refund on.
type Drift = no_step | known(Int) | unknown

// A refund's cash less its total, and the record's fields for cash once it has been made.
data CashBack { cash_rounding: Int, leeway: Leeway, drift: Int? }

fn Record.kept_drift(self) -> Drift {
  if @cash_step == 1 { :no_step } else if @drift is some(drift) { :known(drift) } else { :unknown }
}

// Gives a new record its step. It starts with a step of 1, which needs nothing more.
inline fn Record.set_cash_step(edit self, step: Positive) {
  proved require @cash_step == 1 and every line in @lines { line.returned == 0 }
  proved require nearest_cash(order_cost(@lines, @taxes), step) <= Int.max_value()
  claim @lines == old @lines and @taxes == old @taxes and @included == old @included
  claim @cash_step == step
  claim never panics

  if step == @cash_step { return }
  proof totals_left_are_bounded(@lines, @taxes)
  totals = List.filled_by(@lines.size, item => unrefunded(@taxes, item, @lines[item]))
  prove totals == totals_left(@lines, @taxes)
  @leeway = leeway_of(totals, step)
  @drift = 0
  @cash_step = step
}

// Works out the cash for a refund of these amounts on an item, and changes nothing.
inline fn Record.round_cash(self, item: Size, amounts: Amounts) -> CashBack {
  spec total = total_of(amounts)
  spec totals = totals_left(@lines, @taxes)
  spec rest = totals.with_item_at(item, totals[item] - total)

  proved require item < @lines.size and total <= totals[item]
  claim is_cash_back(
    total + result.cash_rounding,
    total,
    @cash_held(),
    @cash_drift(),
    rest,
    @cash_step,
  )
  claim drifts_no_further(@cash_drift(), @cash_drift() + result.cash_rounding, @cash_step)
  claim result.leeway.uneven == uneven_count(rest, @cash_step)
  claim cash_left(result.leeway, rest, @cash_step) == @cash_held() - (total + result.cash_rounding)
  claim 0 <= total + result.cash_rounding <= @cash_held()
  claim if result.drift is some(after) {
    @cash_step > 1 and after == @cash_drift() + result.cash_rounding
  } else {
    @cash_step == 1 and result.leeway.uneven == 0
  }

  claim never panics

  proof totals_left_are_bounded(@lines, @taxes)
  drift = match @kept_drift() {
    :no_step => {
      proof cash.step_of_one_settles(totals, item, total)
      return CashBack { cash_rounding: 0, leeway: @leeway, drift: @drift }
    }
    :known(kept) => kept
    :unknown => checked_drift(@leeway, @lines, @taxes, @cash_step) else never
  }

  prove drift == @cash_drift()
  left = unrefunded(@taxes, item, @lines[item])
  Rounded { cash_rounding, leeway } = @leeway.round(amounts.total(), left, drift, @cash_step)
  proof cash.rounding_settles(
    @leeway,
    leeway,
    total + cash_rounding,
    total,
    drift,
    totals,
    item,
    @cash_step,
  )
  CashBack { cash_rounding, leeway, drift: drift + cash_rounding }
}

// Returns a saved record's drift, or none if its leeway is impossible. Both answers come from the
// same sums, so loading makes one pass over the items for the two. Record's claim calls this, so
// read the warning there before you split or rename it.
fn checked_drift(leeway: Leeway, lines: [Line], taxes: [Tax], step: Positive) -> Int? {
  proved require every tax in taxes { tax.shares.size == lines.size }
  proved require order_cost(lines, taxes) <= Int.max_value()
  claim (result is not none) == is_leeway_of(leeway, lines, taxes, step)
  claim if result is some(drift) { drift == drift_of(leeway, lines, taxes, step) }
  claim never panics
  claim terminates

  cost = cost_of(lines, taxes)
  paid = try cash_for(cost, step)

  spec totals = totals_left(lines, taxes)
  proof totals_left_are_bounded(lines, taxes)
  var spare = paid / step, uneven = 0, refunded = Int(cost)
  for item, line in lines {
    invariant spare == paid / step - totals[..item].sum(left => left / step)
    invariant spare >= -totals[..item].sum()
    invariant uneven == uneven_count(totals[..item], step)
    invariant refunded == cost - totals[..item].sum()

    left = unrefunded(taxes, item, line)
    spare -= left / step
    uneven += Int(left % step != 0)
    refunded -= left
  }

  if leeway.uneven != uneven or leeway.spare > spare { return none }
  if leeway.spare != spare and lines.all(line => line.returned == 0) { return none }
  (spare - leeway.spare) * step - refunded
}

// Record's claim needs this to be known to return, which the prover sees of loops and not of `sum`.
fn cost_of(lines: [Line], taxes: [Tax]) -> Cents {
  proved require order_cost(lines, taxes) <= Int.max_value()
  claim result == order_cost(lines, taxes)
  claim never panics
  claim terminates

  var total = 0
  for at, line in lines {
    invariant total == lines[..at].sum(earlier => earlier.price)

    total += line.price
  }

  for at, tax in taxes {
    invariant total == order_cost(lines, taxes[..at])

    prove total + tax.shares.sum() == order_cost(lines, taxes[..at + 1]) <= order_cost(lines, taxes)
    total += tax.shares.sum()
  }

  total
}

fn unrefunded(taxes: [Tax], item: Size, line: Line) -> Cents {
  proved require every tax in taxes { item < tax.shares.size }
  proved require total_left(taxes, item, line) <= Int.max_value()
  claim result == total_left(taxes, item, line)
  claim never panics

  var total = portion(line.price, line, line.remaining())
  for at, tax in taxes {
    invariant total == total_left(taxes[..at], item, line)

    proof total_left_grows(taxes, at + 1, item, line)
    total += portion(tax.shares[item], line, line.remaining())
  }

  total
}
