// Orders that are paid in cash, with the answers that the owner gave.

import codec
import ./refunds {
  Amounts, IncludedAmount, IncludedRate, IncludedRates, Item, Positive, Rate, Record, Rule,
  allocate,
}

const most = Int.max_value()

fn vat() -> Rule {
  Rule { action: :included_tax(IncludedRates { rates: [IncludedRate { name: "VAT", parts: 20 }] }) }
}

fn sold(price: Int, cash_step: Positive, rules: [Rule] = []) -> Record {
  allocate([Item { price }], rules, cash_step).record
}

fn expect_cash(amounts: Amounts, cash: Int, rounding: Int) {
  expect amounts.cash() == cash and amounts.cash_rounding == rounding
}

// Expects the same cash at the sale of one item and in its refund.
fn expect_both_ways(price: Int, cash_step: Positive, cash: Int) {
  var sale = sold(price, cash_step)
  expect_cash(sale.paid(), cash, cash - price)
  expect_cash(sale.refund(0, 1), cash, cash - price)
}

test "a meal is rounded after its taxes, and its saved record keeps the step" {
  items = [Item { price: 649 }, Item { price: 249 }, Item { price: 568, quantity: 437 }]
  rules = [
    Rule { action: :bundle_price(799), scope: :only([0, 1]) },
    Rule { action: :amount_off(200) },
    Rule { action: :tax("state", Rate { parts: 625, per: 10_000 }) },
    Rule { action: :tax("soda", Rate { parts: 3 }), scope: :only([1]) },
  ]

  allocation = allocate(items, rules, cash_step: 5)
  expect allocation.rule_amounts == [99, 200, 73, 6] and allocation.record.paid().total() == 1246
  expect_cash(allocation.record.paid(), 1245, -1)

  var sale = Record.from_bytes(allocation.record.to_bytes())
  expect sale.cash_step == 5
  for cola in [sale.quote(1, 1), sale.refund(1, 1)] {
    expect cola.price == 189 and cola.taxes == [12, 6] and cola.total() == 207
    expect_cash(cola, 205, -2)
  }

  expect_cash(sale.refund(2, 0), 0, 0)
}

test "each ending goes to the nearest five cents" {
  endings = [(100, 100), (101, 100), (102, 100), (103, 105), (104, 105), (2, 0), (3, 5)]
  for (price, cash) in endings { expect_both_ways(price, 5, cash) }
}

test "halfway between two steps goes up" {
  for (price, cash) in [(104, 100), (105, 110), (115, 120)] { expect_both_ways(price, 10, cash) }
}

test "the rounding isn't part of an included tax or its net" {
  sale = sold(99, 5, [vat()])
  var loaded = Record.from_bytes(sale.to_bytes())
  for amounts in [sale.paid(), loaded.refund(0, 1)] {
    expect amounts.total() == 99 and amounts.included == [IncludedAmount { amount: 17, net: 82 }]
    expect_cash(amounts, 100, 1)
  }
}

test "the cash may come to the largest Int, and no more" {
  expect_both_ways(most, 5, 9223372036854775805)
  expect sold(most, 10) fails :too_large
  expect sold(most, 10, [Rule { action: :amount_off(3) }]).paid().cash() == 9223372036854775800
  expect_both_ways(100, most, 0)
  expect_both_ways(most - 1, most, most)
}

test "any other fault comes before cash that's too large" {
  too_generous = Rule { action: :percent_off(Rate { parts: 101 }) }
  expect sold(most, 10, [too_generous]) fails :over_100_percent(0)
  expect sold(most, 10, [vat(), vat()]) fails :already_included(1)
}

test "with no step the cash is the total, and the record is saved as it was before" {
  var sale = allocate([Item { price: 198, quantity: 2 }], [vat()]).record
  expect_cash(sale.paid(), 198, 0)
  expect_cash(sale.refund(0, 1), 99, 0)

  saved = "830e4d62acd8c760a103df30e9b937c94356415441214101a1036e4e78a5aac418c601023cc37407"
  expect codec.hex(sale.to_bytes()) == saved

  var loaded = Record.from_bytes(codec.from_hex(saved) else panic("it isn't hex"))
  expect loaded.cash_step == 1
  second = loaded.refund(0, 1)
  expect second.cash() == 99 and second.included == [IncludedAmount { amount: 16, net: 83 }]
}

test "the largest price and step return the cash just once, whatever the portions" {
  var sale = allocate([Item { price: most, quantity: 3 }], [], cash_step: most).record
  expect_cash(sale.paid(), most, 0)
  for cash in [0, 0, most] { expect sale.refund(0, 1).cash() == cash }
}
