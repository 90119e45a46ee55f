// Rounding to cash: first whole orders, most with the answers that the owner gave, and then the
// rule by itself.

import ./helpers {
  added_tax, expect_cash, expect_cash_for_each_unit, included_tax, items_at, most, on, repeated,
  teas,
}
import ./plain
import ./record { record_of }
import ./refunds { Amounts, Item, Line, Rate, Record, Rule, allocate }

fn sold(price: Int, cash_step: Positive, rules: [Rule] = []) -> Record {
  allocate([Item { price }], rules, cash_step).record
}

// Expects the same cash at the sale of one item and in its refund.
fn expect_both_ways(price: Int, cash_step: Positive, cash: Int) {
  var sale = sold(price, cash_step)
  expect_cash(sale.paid(), cash, cash - price)
  expect_cash(sale.refund(0, 1), cash, cash - price)
}

test "a meal is rounded after its taxes, and its saved record keeps the step" {
  items = [Item { price: 649 }, Item { price: 249 }, Item { price: 568, quantity: 437 }]
  rules = [
    Rule { action: :bundle_price(799), scope: :only([0, 1]) },
    Rule { action: :amount_off(200) },
    Rule { action: :tax("state", Rate { parts: 625, per: 10_000 }) },
    added_tax("soda", 3, :only([1])),
  ]

  allocation = allocate(items, rules, cash_step: 5)
  expect allocation.rule_amounts == [99, 200, 73, 6] and allocation.record.paid().total() == 1246
  expect_cash(allocation.record.paid(), 1245, -1)

  var sale = Record.from_bytes(allocation.record.to_bytes())
  expect sale.cash_step == 5
  for cola in [sale.quote(1, 1), sale.refund(1, 1)] {
    expect cola.price == 189 and cola.taxes == [12, 6] and cola.total() == 207
    expect_cash(cola, 205, -2)
  }

  expect_cash(sale.refund(2, 0), 0, 0)
}

test "each ending goes to the nearest five cents" {
  endings = [(100, 100), (101, 100), (102, 100), (103, 105), (104, 105), (2, 0), (3, 5)]
  for (price, cash) in endings { expect_both_ways(price, 5, cash) }
}

test "halfway between two steps goes up" {
  for (price, cash) in [(104, 100), (105, 110), (115, 120)] { expect_both_ways(price, 10, cash) }
}

test "the rounding isn't part of an included tax or its net" {
  sale = sold(99, 5, [included_tax("VAT", 20)])
  var loaded = Record.from_bytes(sale.to_bytes())
  for amounts in [sale.paid(), loaded.refund(0, 1)] {
    expect amounts.total() == 99 and amounts.included == [on(17, 82)]
    expect_cash(amounts, 100, 1)
  }
}

test "the cash may come to the largest Int, and no more" {
  expect_both_ways(most, 5, 9223372036854775805)
  expect sold(most, 10) fails :too_large
  expect sold(most, 10, [Rule { action: :amount_off(3) }]).paid().cash() == 9223372036854775800
  expect_both_ways(100, most, 0)
  expect_both_ways(most - 1, most, most)
}

test "any other fault comes before cash that's too large" {
  too_generous = Rule { action: :percent_off(Rate { parts: 101 }) }
  expect sold(most, 10, [too_generous]) fails :over_100_percent(0)
  expect sold(most, 10, [included_tax("VAT", 20), included_tax("VAT", 20)]) fails :already_included(
    1
  )
}

test "the largest price and step return the cash just once, whatever the portions" {
  var sale = allocate([Item { price: most, quantity: 3 }], [], cash_step: most).record
  expect_cash(sale.paid(), most, 0)
  for cash in [0, 0, most] { expect sale.refund(0, 1).cash() == cash }
}

// One item with a quantity, and then some single items that each cost `other_price`.
fn basket(first: Item, others: Size, other_price: Int, cash_step: Positive = 5) -> Record {
  allocate([first] + List.filled(others, Item { price: other_price }), [], cash_step).record
}

test "cheap sweets don't come back for nothing" {
  sale = basket(Item { price: 40, quantity: 20 }, 10, 101)
  expect sale.paid().cash() == 1050 and sale.quote(0, 20).cash() == 40
  expect_cash_for_each_unit(
    sale,
    repeated([0, 0, 5, 0, 5], 4) + repeated([100, 100, 100, 100, 105], 2),
  )
}

test "cheap sweets don't come back for more than they cost" {
  sale = basket(Item { price: 30, quantity: 10 }, 5, 104)
  expect sale.paid().cash() == 550
  expect_cash_for_each_unit(sale, repeated([5, 5, 0, 5, 0], 2) + [105, 105, 105, 105, 100])
}

test "drift is counted over the whole of an ordinary meal" {
  items = items_at([549, 189, 249, 429, 349, 129])
  rules = [Rule { action: :amount_off(100) }, added_tax("HST", 13)]
  meal = allocate(items, rules, cash_step: 5)
  expect meal.rule_amounts == [100, 233]
  expect meal.record.paid().total() == 2027 and meal.record.paid().cash() == 2025
  for item, total in [587, 202, 267, 459, 374, 138] {
    expect meal.record.quote(item, 1).total() == total
  }

  expect_cash_for_each_unit(meal.record, [585, 200, 270, 460, 375, 135])
}

test "halfway goes up, unless that would drift by exactly a step" {
  sale = basket(Item { price: 420, quantity: 4 }, 5, 104, cash_step: 10)
  expect sale.paid().cash() == 940
  expect_cash_for_each_unit(sale, [110, 100, 110, 100, 100, 100, 110, 100, 110])
}

test "the drift doesn't overflow with a huge step" {
  step = 1_000_000_000_000_000_000
  sale = basket(Item { price: 4 * step, quantity: 10 }, 4, step / 10 * 11, step)
  expect sale.paid().cash() == 8 * step
  expect_cash_for_each_unit(sale, repeated([0, 0, step, 0, step], 2) + [step, step, step, step])
}

test "two equal items are quoted alike, and the second to come back settles the order" {
  for (price, first, second) in [(103, 105, 100), (102, 100, 105)] {
    sale = basket(Item { price }, 1, price)
    expect sale.paid().cash() == 205
    expect sale.quote(0, 1).cash() == first and sale.quote(1, 1).cash() == first
    expect_cash_for_each_unit(sale, [first, second])
  }
}

test "several returns are quoted together by refunding from a copy" {
  sale = basket(Item { price: 103 }, 1, 103)
  saved = sale.to_bytes()
  var trial = copy sale
  expect trial.refund(0, 1).cash() == 105 and trial.refund(1, 1).cash() == 100
  expect sale.quote(0, 1).cash() == 105 and sale.quote(1, 1).cash() == 105
  expect sale.to_bytes() == saved
}

test "two refunds that are each nearest a higher step don't return more cash than was paid" {
  var record = teas()
  expect record.paid().cash() == 205 and record.quote(1, 1).cash() == 105
  expect record.refund(0, 1) == Amounts { price: 100, taxes: [3], cash_rounding: 2 }
  record = Record.from_bytes(record.to_bytes())
  expect record.quote(1, 1).cash() == 100 and record.refund(1, 0).cash() == 0
  expect record.refund(1, 1) == Amounts { price: 100, taxes: [3], cash_rounding: -3 }
  expect record.paid() == teas().paid()
}

test "sweets that come back one at a time return exactly the cash that was paid" {
  price = each(1, 2, 3, 4)
  var record = record_of([Line { price: 100 * price, quantity: 100 }], [], cash_step: 5), back = 0
  for _ in 0..100 { back += record.refund(0, 1).cash() }
  expect back == 100 * price
}

test "a refund that's refused doesn't change the cash of the next" {
  var record = teas()
  expect record.refund(0, 2) fails :too_many(1)
  expect record == teas()
}

test nearest_rounding {
  100, 5         => 0
  102, 5         => -2
  103, 5         => 2
  104, 10        => -4
  105, 10        => 5
  most, 1        => 0
  100, most      => -100
  most - 1, most => 1
}

// Returns the cash for each item, as they come back whole and in order.
fn cash_for_each_item(totals: [Cents], step: Positive) -> List<Int> {
  var leeway = leeway_of(totals, step), back = List<Int>(), drift = 0
  for total in totals {
    rounded = leeway.round(total, total, drift, step)
    back.push(total + rounded.cash_rounding)
    leeway = rounded.leeway
    drift += rounded.cash_rounding
  }

  back
}

test "a refund goes to the farther step only to settle the order or to limit its drift" {
  expect cash_for_each_item([103, 103], 5) == [105, 100]
  expect cash_for_each_item([102, 102], 5) == [100, 105]
  expect cash_for_each_item([102, 102, 102, 100], 5) == [100, 100, 105, 100]
  expect cash_for_each_item([102, 102, 102, 103, 103, 103], 5) == [100, 100, 105, 105, 105, 100]
  expect cash_for_each_item([3, 3, 3, 3, 3], 5) == [5, 5, 0, 5, 0]
}

// Whether some way of rounding could pay back exactly `cash`, whatever refunds are asked for. It
// tries them all, and each refund may go to either step beside its total.
fn can_always_settle(left: [Cents], cash: Int, step: Positive) -> Bool {
  if left.sum() == 0 { return cash == 0 }
  for item, whole in left {
    for total in 1..=whole {
      var rest = copy left
      rest[item] -= total
      if not can_always_settle(rest, cash - total / step * step, step)
          and not can_always_settle(rest, cash - total.round_up(step), step) {
        return false
      }
    }
  }

  true
}

// Tries every series of refunds from here on.
fn expect_nearest_if_safe(left: [Cents], cash: Int, drift: Int, leeway: Leeway, step: Positive) {
  if left.sum() == 0 { expect cash == 0 }
  for item, whole in left {
    for total in 1..=whole {
      var rest = copy left
      rest[item] -= total
      Rounded { cash_rounding: rounding, leeway: next } = leeway.round(total, whole, drift, step)
      back = total + rounding
      expect back % step == 0 and rounding.abs() < step and 0 <= back <= cash
      expect (drift + rounding).abs() < step

      nearest = step * plain.nearest(total, 1, step)
      drifts = (drift + nearest - total).abs() >= step
      expect (back == nearest) == (can_always_settle(rest, cash - nearest, step) and not drifts)
      expect_nearest_if_safe(rest, cash - back, drift + rounding, next, step)
    }
  }
}

test "in every small order, a refund misses the nearest step only if it would drift or not add up" {
  step = each(1..=5)
  for first in 0..=7 {
    for second in 0..=min(first, 7 - first) {
      for third in 0..=min(second, 7 - first - second) {
        totals: List<Cents> = [first, second, third]
        paid = step * plain.nearest(totals.sum(), 1, step)
        expect_nearest_if_safe(totals, paid, 0, leeway_of(totals, step), step)
      }
    }
  }
}
