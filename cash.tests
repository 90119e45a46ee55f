import ./helpers { most }
import ./plain

test nearest_rounding {
  100, 5         => 0
  102, 5         => -2
  103, 5         => 2
  104, 10        => -4
  105, 10        => 5
  most, 1        => 0
  100, most      => -100
  most - 1, most => 1
}

// Returns the cash for each item, as they come back whole and in order.
fn cash_for_each_item(totals: [Cents], step: Positive) -> List<Int> {
  var leeway = leeway_of(totals, step), back = List<Int>(), drift = 0
  for total in totals {
    rounded = leeway.round(total, total, drift, step)
    back.push(total + rounded.cash_rounding)
    leeway = rounded.leeway
    drift += rounded.cash_rounding
  }

  back
}

test "a refund goes to the farther step only to settle the order or to limit its drift" {
  expect cash_for_each_item([103, 103], 5) == [105, 100]
  expect cash_for_each_item([102, 102], 5) == [100, 105]
  expect cash_for_each_item([102, 102, 102, 100], 5) == [100, 100, 105, 100]
  expect cash_for_each_item([102, 102, 102, 103, 103, 103], 5) == [100, 100, 105, 105, 105, 100]
  expect cash_for_each_item([3, 3, 3, 3, 3], 5) == [5, 5, 0, 5, 0]
}

// Whether some way of rounding could pay back exactly `cash`, whatever refunds are asked for. It
// tries them all, and each refund may go to either step beside its total.
fn can_always_settle(left: [Cents], cash: Int, step: Positive) -> Bool {
  if left.sum() == 0 { return cash == 0 }
  for item, whole in left {
    for total in 1..=whole {
      var rest = copy left
      rest[item] -= total
      if not can_always_settle(rest, cash - total / step * step, step)
          and not can_always_settle(rest, cash - total.round_up(step), step) {
        return false
      }
    }
  }

  true
}

// Tries every series of refunds from here on.
fn expect_nearest_if_safe(left: [Cents], cash: Int, drift: Int, leeway: Leeway, step: Positive) {
  if left.sum() == 0 { expect cash == 0 }
  for item, whole in left {
    for total in 1..=whole {
      var rest = copy left
      rest[item] -= total
      Rounded { cash_rounding: rounding, leeway: next } = leeway.round(total, whole, drift, step)
      back = total + rounding
      expect back % step == 0 and rounding.abs() < step and 0 <= back <= cash
      expect (drift + rounding).abs() < step

      nearest = step * plain.nearest(total, 1, step)
      drifts = (drift + nearest - total).abs() >= step
      expect (back == nearest) == (can_always_settle(rest, cash - nearest, step) and not drifts)
      expect_nearest_if_safe(rest, cash - back, drift + rounding, next, step)
    }
  }
}

test "in every small order, a refund misses the nearest step only if it would drift or not add up" {
  step = each(1..=5)
  for first in 0..=7 {
    for second in 0..=min(first, 7 - first) {
      for third in 0..=min(second, 7 - first - second) {
        totals: List<Cents> = [first, second, third]
        paid = step * plain.nearest(totals.sum(), 1, step)
        expect_nearest_if_safe(totals, paid, 0, leeway_of(totals, step), step)
      }
    }
  }
}
