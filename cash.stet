// Rounds payments and refunds to the smallest coin, so that the refunds add up in cash too.

import ./ratio { Cents, NonNegative, Positive }

// How the rest of an order can still be rounded. The cash that's left to pay back is what remains
// of each item's total, rounded down to a step, and `spare` steps more. `uneven` counts the items
// whose remaining total is between two steps. Each of those can be rounded up to use one spare
// step, so all of the cash can be paid back as long as there are no more steps than items.
pub data Leeway { spare: NonNegative = 0, uneven: NonNegative = 0 } where spare <= uneven

// The whole number of steps that's nearest to a total, in cents. Halfway goes up.
pub spec fn nearest_cash(total: Int, step: Positive) -> Int {
  (2 * total + step) / (2 * step) * step
}

pub spec fn uneven_count(totals: [Int], step: Positive) -> Int {
  totals.count(total => total % step != 0)
}

// The cash that's left to pay back, when these totals remain of the items.
pub spec fn cash_left(leeway: Leeway, totals: [Int], step: Positive) -> Int {
  (totals.sum(total => total / step) + leeway.spare) * step
}

// Returns what to add to a total to reach the nearest step. Halfway goes up.
pub fn nearest_rounding(total: Cents, step: Positive) -> Int {
  over = total % step
  if over >= step - over { step - over } else { -over }
}

// Returns the cash to charge for a total, or none if that's too large for an Int.
pub fn cash_for(total: Cents, step: Positive) -> Int? {
  total.checked_add(nearest_rounding(total, step))
}

// Returns the leeway of a new order, whose items come to these totals.
pub fn leeway_of(totals: [Cents], step: Positive) -> Leeway {
  over = totals.sum(total => total % step)
  Leeway {
    spare: over / step + Int(nearest_rounding(over, step) > 0),
    uneven: totals.count(total => total % step != 0),
  }
}

// Returns the cash rounding for a refund of `total`, out of the `left` that remains of its item,
// and the leeway after it. The nearest step is used unless the rest then couldn't add up.
pub fn Leeway.round(self, total: Cents, left: Cents, step: Positive) -> (Int, Leeway) {
  require total <= left

  over = total % step
  uneven = @uneven - Int(left % step != 0) + Int((left - total) % step != 0)

  // The refund and what it leaves may both be rounded down, which can free one more step.
  spare = @spare + Int(left % step < over)
  goes_up = spare > uneven or (spare > 0 and nearest_rounding(total, step) > 0)
  (if goes_up { step - over } else { -over }, Leeway { spare: spare - Int(goes_up), uneven })
}
