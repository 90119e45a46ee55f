// Orders that are paid in cash, with the answers that the owner gave.

import bytes
import codec
import ./helpers { added_tax, from_hex, included_tax, items_at, most, on }
import ./refunds {
  Amounts, IncludedAmount, IncludedRate, IncludedRates, Item, Positive, Rate, Record, Rule,
  allocate,
}

fn sold(price: Int, cash_step: Positive, rules: [Rule] = []) -> Record {
  allocate([Item { price }], rules, cash_step).record
}

fn expect_cash(amounts: Amounts, cash: Int, rounding: Int) {
  expect amounts.cash() == cash and amounts.cash_rounding == rounding
}

// Expects the same cash at the sale of one item and in its refund.
fn expect_both_ways(price: Int, cash_step: Positive, cash: Int) {
  var sale = sold(price, cash_step)
  expect_cash(sale.paid(), cash, cash - price)
  expect_cash(sale.refund(0, 1), cash, cash - price)
}

test "a meal is rounded after its taxes, and its saved record keeps the step" {
  items = [Item { price: 649 }, Item { price: 249 }, Item { price: 568, quantity: 437 }]
  rules = [
    Rule { action: :bundle_price(799), scope: :only([0, 1]) },
    Rule { action: :amount_off(200) },
    Rule { action: :tax("state", Rate { parts: 625, per: 10_000 }) },
    added_tax("soda", 3, :only([1])),
  ]

  allocation = allocate(items, rules, cash_step: 5)
  expect allocation.rule_amounts == [99, 200, 73, 6] and allocation.record.paid().total() == 1246
  expect_cash(allocation.record.paid(), 1245, -1)

  var sale = Record.from_bytes(allocation.record.to_bytes())
  expect sale.cash_step == 5
  for cola in [sale.quote(1, 1), sale.refund(1, 1)] {
    expect cola.price == 189 and cola.taxes == [12, 6] and cola.total() == 207
    expect_cash(cola, 205, -2)
  }

  expect_cash(sale.refund(2, 0), 0, 0)
}

test "each ending goes to the nearest five cents" {
  endings = [(100, 100), (101, 100), (102, 100), (103, 105), (104, 105), (2, 0), (3, 5)]
  for (price, cash) in endings { expect_both_ways(price, 5, cash) }
}

test "halfway between two steps goes up" {
  for (price, cash) in [(104, 100), (105, 110), (115, 120)] { expect_both_ways(price, 10, cash) }
}

test "the rounding isn't part of an included tax or its net" {
  sale = sold(99, 5, [included_tax("VAT", 20)])
  var loaded = Record.from_bytes(sale.to_bytes())
  for amounts in [sale.paid(), loaded.refund(0, 1)] {
    expect amounts.total() == 99 and amounts.included == [on(17, 82)]
    expect_cash(amounts, 100, 1)
  }
}

test "the cash may come to the largest Int, and no more" {
  expect_both_ways(most, 5, 9223372036854775805)
  expect sold(most, 10) fails :too_large
  expect sold(most, 10, [Rule { action: :amount_off(3) }]).paid().cash() == 9223372036854775800
  expect_both_ways(100, most, 0)
  expect_both_ways(most - 1, most, most)
}

test "any other fault comes before cash that's too large" {
  too_generous = Rule { action: :percent_off(Rate { parts: 101 }) }
  expect sold(most, 10, [too_generous]) fails :over_100_percent(0)
  expect sold(most, 10, [included_tax("VAT", 20), included_tax("VAT", 20)]) fails :already_included(
    1
  )
}

test "with no step the cash is the total, and the record is saved as it was before" {
  var sale = allocate([Item { price: 198, quantity: 2 }], [included_tax("VAT", 20)]).record
  expect_cash(sale.paid(), 198, 0)
  expect_cash(sale.refund(0, 1), 99, 0)

  saved = "830e4d62acd8c760a103df30e9b937c94356415441214101a1036e4e78a5aac418c601023cc37407"
  expect codec.hex(sale.to_bytes()) == saved

  var loaded = Record.from_bytes(from_hex(saved))
  expect loaded.cash_step == 1
  second = loaded.refund(0, 1)
  expect second.cash() == 99 and second.included == [on(16, 83)]
}

test "the largest price and step return the cash just once, whatever the portions" {
  var sale = allocate([Item { price: most, quantity: 3 }], [], cash_step: most).record
  expect_cash(sale.paid(), most, 0)
  for cash in [0, 0, most] { expect sale.refund(0, 1).cash() == cash }
}

// One item with a quantity, and then some single items that each cost `other_price`.
fn basket(first: Item, others: Size, other_price: Int, cash_step: Positive = 5) -> Record {
  allocate([first] + List.filled(others, Item { price: other_price }), [], cash_step).record
}

// Returns all that remains, in the order of the items and one at a time. Each refund has to match
// its quote, and to be the same from a record that's saved and loaded every time.
fn expect_cash_back(record: Record, expected: [Int]) {
  var sale = copy record, saved = record.to_bytes(), back = List<Int>()
  for item, line in record.lines {
    for _ in 0..line.remaining() {
      var loaded = Record.from_bytes(saved)
      quoted = sale.quote(item, 1)
      expect sale.refund(item, 1) == quoted and loaded.refund(item, 1) == quoted
      saved = loaded.to_bytes()
      back.push(quoted.cash())
    }
  }

  expect back == expected
}

fn repeated(cash: [Int], times: Size) -> List<Int> { List.filled(times, cash).flat_map(one => one) }

test "cheap sweets don't come back for nothing" {
  sale = basket(Item { price: 40, quantity: 20 }, 10, 101)
  expect sale.paid().cash() == 1050 and sale.quote(0, 20).cash() == 40
  expect_cash_back(sale, repeated([0, 0, 5, 0, 5], 4) + repeated([100, 100, 100, 100, 105], 2))
}

test "cheap sweets don't come back for more than they cost" {
  sale = basket(Item { price: 30, quantity: 10 }, 5, 104)
  expect sale.paid().cash() == 550
  expect_cash_back(sale, repeated([5, 5, 0, 5, 0], 2) + [105, 105, 105, 105, 100])
}

test "drift is counted over the whole of an ordinary meal" {
  items = items_at([549, 189, 249, 429, 349, 129])
  rules = [Rule { action: :amount_off(100) }, added_tax("HST", 13)]
  meal = allocate(items, rules, cash_step: 5)
  expect meal.rule_amounts == [100, 233]
  expect meal.record.paid().total() == 2027 and meal.record.paid().cash() == 2025
  for item, total in [587, 202, 267, 459, 374, 138] {
    expect meal.record.quote(item, 1).total() == total
  }

  expect_cash_back(meal.record, [585, 200, 270, 460, 375, 135])
}

test "halfway goes up, unless that would drift by exactly a step" {
  sale = basket(Item { price: 420, quantity: 4 }, 5, 104, cash_step: 10)
  expect sale.paid().cash() == 940
  expect_cash_back(sale, [110, 100, 110, 100, 100, 100, 110, 100, 110])
}

// An older release saved this: 40 for twenty sweets, and ten items at 101, after ten of the sweets
// had come back for no cash.
fn drifted_bytes() -> List<u8> {
  saved = "857e03dc360e4d62acd8c70582aa134f3a0a066060ab036e4e78a5aac418280a141865000118650001"
    + "1865000118650001186500011865000118650001186500011865000118650001"
    + "6c89c8ca"
  from_hex(saved)
}

test "a record that had already drifted catches up, and returns all the cash" {
  sale = Record.from_bytes(drifted_bytes())
  expect sale.to_bytes() == drifted_bytes()
  expect_cash_back(sale, [5, 5, 5, 5, 5, 5, 0, 5, 0, 5] + repeated([100, 100, 100, 100, 105], 2))
}

test "a record that a caller encoded has its drift too" {
  saved = drifted_bytes()
  var sale = bytes.try_decode<Record>(saved[..saved.size - 4]) else panic("it didn't decode")
  var loaded = Record.from_bytes(saved)
  expect sale.quote(0, 1).cash() == 5 and Record.from_bytes(sale.to_bytes()) == sale
  expect sale.refund(0, 1) == loaded.refund(0, 1) and sale == loaded
  expect bytes.try_decode<Record>(bytes.encode(sale)) == sale
}

test "a total that's a whole number of steps isn't rounded, however far the record has drifted" {
  sale = Record.from_bytes(drifted_bytes())
  expect_cash(sale.quote(0, 5), 10, 0)
  expect_cash(sale.quote(0, 0), 0, 0)
}

test "the drift doesn't overflow with a huge step" {
  step = 1_000_000_000_000_000_000
  sale = basket(Item { price: 4 * step, quantity: 10 }, 4, step / 10 * 11, step)
  expect sale.paid().cash() == 8 * step
  expect_cash_back(sale, repeated([0, 0, step, 0, step], 2) + [step, step, step, step])
}

test "two equal items are quoted alike, and the second to come back settles the order" {
  for (price, first, second) in [(103, 105, 100), (102, 100, 105)] {
    sale = basket(Item { price }, 1, price)
    expect sale.paid().cash() == 205
    expect sale.quote(0, 1).cash() == first and sale.quote(1, 1).cash() == first
    expect_cash_back(sale, [first, second])
  }
}

// Stet writes a list of records in a form of its own. Each of these has had 105 back for 103.
test "a list of records that a caller encoded before drift was kept still decodes" {
  saved = "a2057e03dc360e4d62acd8c7"
    + "0582aa134f3a01006060a1036e4e78a5aac418ce0102"
    + "0582aa134f3a01006060a1036e4e78a5aac418ce0102"
  sales = bytes.try_decode<List<Record>>(from_hex(saved)) else panic("it didn't decode")
  expect sales.map(sale => sale.quote(0, 1).cash()) == [100, 100]
}

test "several returns are quoted together by refunding from a copy" {
  sale = basket(Item { price: 103 }, 1, 103)
  saved = sale.to_bytes()
  var trial = copy sale
  expect trial.refund(0, 1).cash() == 105 and trial.refund(1, 1).cash() == 100
  expect sale.quote(0, 1).cash() == 105 and sale.quote(1, 1).cash() == 105
  expect sale.to_bytes() == saved
}
