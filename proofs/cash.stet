// The lemmas for cash.stet. The code sees one item and the leeway, and these carry what it does to
// the whole order.

part of cash

// What `Leeway.round` does, in terms of the one item.
//
// The last two conditions limit the drift. A refund that goes up leaves it under a step, unless it
// had to go up because the other spare steps fill every uneven item. One that goes down leaves it
// over `-step`, unless it had no spare step to use. The rest of the order then all rounds the same
// way as this refund, and `rounding_settles` shows from this that the limit holds even so.
pub spec fn is_rounded(
  before: Leeway,
  after: Leeway,
  cash: Int,
  total: Int,
  left: Int,
  drift: Int,
  step: Positive,
) -> Bool {
  rest = left - total
  steps = left / step + before.spare - rest / step
  cash == (steps - after.spare) * step
    and -step < cash - total < step
    and after.uneven == before.uneven - Int(left % step != 0) + Int(rest % step != 0)
    and (cash == nearest_cash(total, step)
      or not (0 <= steps - (2 * total + step) / (2 * step) <= after.uneven)
      or nearest_drifts(total, drift, step))
    and (cash <= total or drift + cash - total < step or after.spare == after.uneven)
    and (cash >= total or drift + cash - total > -step or after.spare == 0)
}

proof fn steps_and_what_is_over(totals: [Int], step: Positive) {
  spec over = totals.sum(total => total % step)

  require every total in totals { total >= 0 }

  claim totals.sum() == totals.sum(total => total / step) * step + over
  claim 0 <= over <= totals.sum() and over <= uneven_count(totals, step) * step

  if totals.size > 0 { steps_and_what_is_over(totals[..totals.size - 1], step) }
}

pub proof fn rounding_settles(
  before: Leeway,
  after: Leeway,
  cash: Int,
  total: Int,
  drift: Int,
  totals: [Int],
  item: Int,
  step: Positive,
) {
  require 0 <= item < totals.size, every left in totals { left >= 0 }
  require 0 <= total <= totals[item], before.uneven == uneven_count(totals, step)
  require is_rounded(before, after, cash, total, totals[item], drift, step)
  require -step < drift + cash_left(before, totals, step) - totals.sum() < step

  spec rest = totals.with_item_at(item, totals[item] - total)

  claim after.uneven == uneven_count(rest, step)
  claim cash_left(after, rest, step) == cash_left(before, totals, step) - cash
  claim 0 <= cash <= cash_left(before, totals, step)
  claim is_cash_back(cash, total, cash_left(before, totals, step), drift, rest, step)
  claim drifts_no_further(drift, drift + cash - total, step)

  steps = totals.sum(left => left / step) + before.spare
  nearest = (2 * total + step) / (2 * step)
  steps_and_what_is_over(rest, step)
  prove rest.sum() == totals.sum() - total
  prove if after.spare == 0 { cash_left(after, rest, step) <= rest.sum() }
  prove if after.spare == after.uneven { cash_left(after, rest, step) >= rest.sum() }
  prove cash <= total or drift + cash - total < step
  prove cash >= total or drift + cash - total > -step
  whole_steps_divide(steps - nearest, step)
  whole_steps_divide(rest.sum(left => left / step) + after.spare, step)
}

proof fn whole_steps_divide(steps: Int, step: Positive) {
  claim steps * step / step == steps and steps * step % step == 0
}

pub proof fn step_of_one_rounds_nothing(totals: [Int]) {
  claim uneven_count(totals, 1) == 0 and cash_left(Leeway {}, totals, 1) == totals.sum()
}

pub proof fn step_of_one_settles(totals: [Int], item: Int, total: Int) {
  require 0 <= item < totals.size, every left in totals { left >= 0 }
  require 0 <= total <= totals[item]

  spec rest = totals.with_item_at(item, totals[item] - total)
  spec held = cash_left(Leeway {}, totals, 1)

  claim 0 <= cash_left(Leeway {}, rest, 1) == held - total
  claim is_cash_back(total, total, held, 0, rest, 1)
}

pub proof fn nearest_settles_at_first(totals: [Int], item: Int, total: Int, step: Positive) {
  require 0 <= item < totals.size, every left in totals { left >= 0 }
  require 0 <= total <= totals[item]

  spec rest = totals.with_item_at(item, totals[item] - total)

  claim can_settle(nearest_cash(totals.sum(), step) - nearest_cash(total, step), rest, step)

  steps_and_what_is_over(rest, step)
}
