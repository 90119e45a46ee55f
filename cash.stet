// Rounds payments and refunds to the smallest coin, so that the refunds add up in cash too.

part proofs/cash

import ./ratio { Cents, NonNegative, Positive }

// How the rest of an order can still be rounded. The cash that's left to pay back is what remains
// of each item's total, rounded down to a step, and `spare` steps more. `uneven` counts the items
// whose remaining total is between two steps. Each of those can be rounded up to use one spare
// step, so all of the cash can be paid back as long as there are no more steps than items.
pub data Leeway { spare: NonNegative = 0, uneven: NonNegative = 0 } where spare <= uneven

// How a refund is rounded, which is its cash less its total, and the leeway that it leaves.
pub data Rounded { cash_rounding: Int, leeway: Leeway }

// The whole number of steps that's nearest to a total, in cents. Halfway goes up.
pub spec fn nearest_cash(total: Int, step: Positive) -> Int {
  (2 * total + step) / (2 * step) * step
}

pub spec fn uneven_count(totals: [Int], step: Positive) -> Int {
  totals.count(total => total % step != 0)
}

// The cash that's left to pay back, when these totals remain of the items.
pub spec fn cash_left(leeway: Leeway, totals: [Int], step: Positive) -> Int {
  (totals.sum(total => total / step) + leeway.spare) * step
}

// Whether the totals can each be rounded down or up to a step, so that they come to `cash`.
spec fn can_settle(cash: Int, totals: [Int], step: Positive) -> Bool {
  least = totals.sum(total => total / step)
  cash % step == 0 and least <= cash / step <= least + uneven_count(totals, step)
}

// An order's drift is the cash that has been refunded, less the totals. This says whether the
// nearest step would leave it a whole step or more from 0, and the other beside `total` would leave
// it closer.
spec fn nearest_drifts(total: Int, drift: Int, step: Positive) -> Bool {
  near = drift + nearest_cash(total, step) - total
  other = if nearest_cash(total, step) > total { near - step } else { near + step }
  total % step != 0 and near.abs() >= step and other.abs() < near.abs()
}

// Whether `cash` is right for a refund of `total`, which is paid out of `held` and leaves `rest` of
// the items. It's the nearest step if that lets the rest be settled and doesn't drift too far, and
// otherwise the other one.
pub spec fn is_cash_back(
  cash: Int,
  total: Int,
  held: Int,
  drift: Int,
  rest: [Int],
  step: Positive,
) -> Bool {
  nearest = nearest_cash(total, step)
  cash % step == 0
    and -step < cash - total < step
    and can_settle(held - cash, rest, step)
    and (cash == nearest)
      == (can_settle(held - nearest, rest, step) and not nearest_drifts(total, drift, step))
}

// Whether a refund leaves the drift under a step, or else no further from 0 than it found it.
pub spec fn drifts_no_further(before: Int, after: Int, step: Positive) -> Bool {
  -step < after < step or before <= after < 0 or 0 < after <= before
}

// Returns what to add to a total to reach the nearest step. Halfway goes up.
pub fn nearest_rounding(total: Cents, step: Positive) -> Int {
  claim total + result == nearest_cash(total, step)
  claim (total + result) % step == 0 and -step < 2 * result <= step and total + result >= 0
  claim never panics

  over = total % step
  if over >= step - over { step - over } else { -over }
}

// Returns the cash to charge for a total, or none if that's too large for an Int.
pub fn cash_for(total: Cents, step: Positive) -> Int? {
  claim if result is some(cash) {
    cash == nearest_cash(total, step)
  } else {
    nearest_cash(total, step) > Int.max_value()
  }

  claim never panics

  total.checked_add(nearest_rounding(total, step))
}

// Returns the leeway of a new order, whose items come to these totals.
pub fn leeway_of(totals: [Cents], step: Positive) -> Leeway {
  proved require totals.sum() <= Int.max_value()
  claim result.uneven == uneven_count(totals, step)
  claim cash_left(result, totals, step) == nearest_cash(totals.sum(), step)
  claim never panics

  proof steps_and_what_is_over(totals, step)
  over = totals.sum(total => total % step)
  Leeway {
    spare: over / step + Int(nearest_rounding(over, step) > 0),
    uneven: totals.count(total => total % step != 0),
  }
}

// Rounds a refund of `total`, out of the `left` that remains of its item. The nearest step is used
// unless the rest then couldn't add up, or the order would drift too far.
pub fn Leeway.round(self, total: Cents, left: Cents, drift: Int, step: Positive) -> Rounded {
  require total <= left
  proved require Int(left % step != 0) <= @uneven < Int.max_value()
  claim is_rounded(self, result.leeway, total + result.cash_rounding, total, left, drift, step)
  claim never panics

  over = total % step
  uneven = @uneven - Int(left % step != 0) + Int((left - total) % step != 0)

  // The refund and what it leaves may both be rounded down, which can free one more step.
  spare = @spare + Int(left % step < over)
  goes_up = spare > uneven or (spare > 0 and prefers_up(total, drift, step))
  Rounded {
    cash_rounding: if goes_up { step - over } else { -over },
    leeway: Leeway { spare: spare - Int(goes_up), uneven },
  }
}

// Whether a refund of `total` goes up, when the rest of the order could be settled either way.
fn prefers_up(total: Cents, drift: Int, step: Positive) -> Bool {
  over = total % step
  if nearest_rounding(total, step) > 0 {
    // Up is nearest, and adds `step - over` to the drift. That has to leave it under a step.
    drift < over
  } else {
    // Down is nearest, and takes `over` off the drift, so the refund goes up only if that would
    // reach `-step`. A total with nothing over is on a step already, and is paid as it is.
    over > 0 and drift <= over - step
  }
}
