// Taxes that the price includes. The whole orders have the answers that the owner gave.

import random
import ./helpers { added_tax, included_tax, items_at, most, on, shopping }
import ./plain
import ./record { record_of }
import ./refunds {
  Amounts, Cents, IncludedTax, Line, IncludedAmount, IncludedRate, IncludedRates, Item, OrderError,
  Rate, Record, Rule, Scope, allocate,
}

fn rule_of(tax: IncludedRates, scope: Scope = :all) -> Rule {
  Rule { action: :included_tax(tax), scope }
}

fn expect_amounts(amounts: Amounts, total: Int, net: Int, taxes: [IncludedAmount]) {
  expect amounts.total() == total and amounts.net() == net and amounts.included == taxes
}

test "a meal's taxes come out of its final prices, wherever their rules stand" {
  taxes: List<Rule> = [
    included_tax("VAT 7", 7, :only([0, 2])),
    included_tax("VAT 19", 19, :only([1])),
  ]
  discounts: List<Rule> = [
    Rule { action: :bundle_price(799), scope: :only([0, 1]) },
    Rule { action: :amount_off(200) },
  ]
  first = allocate(items_at([649, 249, 299]), taxes + discounts)
  last = allocate(items_at([649, 249, 299]), discounts + taxes)
  expect first.rule_amounts == [47, 29, 99, 200] and last.rule_amounts == [99, 200, 47, 29]
  expect first.record == last.record

  var sale = first.record
  expect sale.lines.map(line => line.price) == [472, 182, 244]
  expect sale.included.map(tax => tax.name) == ["VAT 7", "VAT 19"]
  expect sale.included[0].shares == [31, 0, 16] and sale.included[1].shares == [0, 29, 0]
  expect_amounts(sale.paid(), 898, 822, [on(47, 669), on(29, 153)])
  expect_amounts(sale.refund(1, 1), 182, 153, [on(0, 0), on(29, 153)])
}

test "two colas come back one at a time, with the record saved in between" {
  var sale = allocate([Item { price: 198, quantity: 2 }], [included_tax("VAT", 20)]).record
  expect_amounts(sale.paid(), 198, 165, [on(33, 165)])
  expect_amounts(sale.refund(0, 1), 99, 82, [on(17, 82)])
  sale = Record.from_bytes(sale.to_bytes())
  expect_amounts(sale.refund(0, 1), 99, 83, [on(16, 83)])
}

test "two rates in one rule are taken in turn" {
  rates = [IncludedRate { name: "central", parts: 9 }, IncludedRate { name: "state", parts: 9 }]
  items = items_at([1000, 1000]) + [Item { price: 1999, quantity: 3 }]
  allocation = allocate(items, [rule_of(IncludedRates { rates })])
  expect allocation.rule_amounts == [610]

  var sale = allocation.record
  for tax in sale.included { expect tax.shares == [76, 76, 153] }
  expect_amounts(sale.paid(), 3999, 3389, [on(305, 3389), on(305, 3389)])
  for (total, net) in [(666, 564), (667, 565), (666, 564)] {
    expect_amounts(sale.refund(2, 1), total, net, [on(51, net), on(51, net)])
  }
}

test "an added tax sees the whole price, and is kept apart from an included one of its name" {
  rules = [
    included_tax("soda", 10, :only([0])),
    added_tax("state", 5),
    added_tax("soda", 5, :only([0])),
    Rule { action: :amount_off(110), scope: :only([0]) },
  ]

  allocation = allocate(items_at([220, 500]), rules)
  expect allocation.rule_amounts == [10, 36, 11, 110]

  var sale = allocation.record
  expect sale.taxes.map(tax => tax.name) == ["state", "soda"]
  expect sale.included.map(tax => tax.name) == ["soda"]
  expect sale.paid() == Amounts { price: 610, taxes: [36, 11], included: [on(10, 100)] }
  expect sale.paid().total() == 657 and sale.paid().net() == 600

  refund = sale.refund(0, 1)
  expect refund == Amounts { price: 110, taxes: [11, 11], included: [on(10, 100)] }
  expect refund.total() == 132
}

test "a zero rate has a net, a shared name is one tax, and an item may be left out" {
  rules = [
    included_tax("zero", 0, :only([0])),
    included_tax("VAT", 20, :only([1])),
    included_tax("VAT", 20, :only([2])),
  ]
  var sale = allocate(items_at([300, 120, 120, 500]), rules).record
  expect sale.included.map(tax => tax.name) == ["zero", "VAT"]
  expect_amounts(sale.paid(), 1040, 1000, [on(0, 300), on(40, 200)])
  expect_amounts(sale.refund(0, 1), 300, 300, [on(0, 300), on(0, 0)])
  expect_amounts(sale.refund(3, 1), 500, 500, [on(0, 0), on(0, 0)])
}

test "an item's net counts once under a name that its rule has twice" {
  rate = IncludedRate { name: "GST", parts: 9 }
  sale = allocate(items_at([118]), [rule_of(IncludedRates { rates: [rate, rate] })]).record
  expect_amounts(sale.paid(), 118, 100, [on(18, 100)])
}

test "two rates that round up don't take two cents from one" {
  rates = [IncludedRate { name: "a", parts: 9 }, IncludedRate { name: "b", parts: 9 }]
  var sale = allocate(items_at([1]), [rule_of(IncludedRates { rates, rounding: :up })]).record
  expect_amounts(sale.paid(), 1, 0, [on(1, 0), on(0, 0)])
  expect_amounts(sale.refund(0, 1), 1, 0, [on(1, 0), on(0, 0)])
}

test "a portion that pays nothing returns no tax" {
  var sale = allocate([Item { price: 2, quantity: 4 }], [included_tax("VAT", 50)]).record
  expect_amounts(sale.paid(), 2, 1, [on(1, 1)])
  for (total, tax, net) in [(1, 1, 0), (0, 0, 0), (1, 0, 1), (0, 0, 0)] {
    expect_amounts(sale.refund(0, 1), total, net, [on(tax, net)])
  }
}

test "the largest price may include tax" {
  var sale = allocate([Item { price: most, quantity: 2 }], [included_tax("VAT", 20)]).record
  expect sale.paid().included[0].amount == 1537228672809129301
  net = 3843071682022823253
  expect_amounts(sale.refund(0, 1), 4611686018427387904, net, [on(768614336404564651, net)])
}

fn amounts_of(rules: [Rule]) -> List<Int> {
  allocate(items_at([100, 100]), rules).rule_amounts.map(amount => Int(amount))
}

fn one_part_per(per: Int) -> Rule {
  rule_of(IncludedRates { rates: [IncludedRate { name: "VAT", parts: 1 }], per })
}

test "an included rule is refused at its place in the list" {
  too_generous = Rule { action: :percent_off(Rate { parts: 101 }) }
  empty = rule_of(IncludedRates { rates: [] })
  expect amounts_of([
    included_tax("VAT", 20),
    included_tax("VAT", 5, :only([1])),
    too_generous,
  ]) fails :already_included(1)
  expect amounts_of([too_generous, empty]) fails :over_100_percent(0)
  expect amounts_of([empty, too_generous]) fails :no_rates(0)
  expect amounts_of([Rule { ..empty, scope: :only([2]) }]) fails :unknown_item(0)
  expect amounts_of([one_part_per(most)]) fails :rates_too_large(0)
  expect amounts_of([one_part_per(most - 1)]) == [0]
}

test "a rule's own faults count before an item that already includes tax" {
  vat = included_tax("VAT", 20)
  expect amounts_of([vat, rule_of(IncludedRates { rates: [] })]) fails :no_rates(1)
  expect amounts_of([vat, one_part_per(most)]) fails :rates_too_large(1)
}

test "an item is covered even if it's free or at 0%, and a scope may repeat it" {
  free = Rule { action: :bundle_price(0) }
  expect amounts_of([
    free,
    included_tax("zero", 0),
    included_tax("VAT", 20),
  ]) fails :already_included(2)
  expect amounts_of([included_tax("VAT", 25, :only([1, 1])), included_tax("VAT", 25, :only([]))])
    == [20, 0]
}

test "a refusal's message names the included rule" {
  expect "{OrderError.no_rates(3)}" == "rule 3 has no rate"
  expect "{OrderError.rates_too_large(0)}" == "rule 0's rates are too large"
  expect "{OrderError.already_included(1)}" == "rule 1 covers an item that already includes tax"
}

test "two equal rates can come to amounts that are a cent apart" {
  rates = [IncludedRate { name: "central", parts: 9 }, IncludedRate { name: "state", parts: 9 }]
  allocation = allocate(items_at([400]), [rule_of(IncludedRates { rates })])
  expect allocation.rule_amounts == [61]

  var sale = allocation.record
  for amounts in [sale.paid(), sale.refund(0, 1)] {
    expect_amounts(amounts, 400, 339, [on(31, 339), on(30, 339)])
  }
}

test "a tax that covers no items is listed, as 0 on 0" {
  var sale = allocate(items_at([500]), [included_tax("VAT", 20, :only([]))]).record
  expect sale.included.map(tax => tax.name) == ["VAT"]
  for amounts in [sale.paid(), sale.refund(0, 1)] { expect_amounts(amounts, 500, 500, [on(0, 0)]) }
}

test "an included tax is charged on the net of just the items that it covers" {
  var record = shopping()
  expect record.paid() == Amounts { price: 583, taxes: [], included: [on(33, 165), on(0, 300)] }
  expect record.paid().net() == 550 and record.paid().total() == 583
  expect record.refund(0, 1).included == [on(17, 82), on(0, 0)]
  expect record.refund(1, 1).included == [on(0, 0), on(0, 300)]

  stamp = record.refund(2, 1)
  expect stamp.included == [on(0, 0), on(0, 0)] and stamp.net() == 85
}

// Returns an item in these portions, and compares each refund with the plain version.
fn expect_plain_included(price: Cents, shares: [Int], portions: [Int]) {
  included = shares.map(share => IncludedTax { name: "VAT", shares: [share], covers: [true] })
  var record = record_of([Line { price, quantity: portions.sum() }], [], included)
  var refunded = 0, back = shares.map(_ => 0)
  for quantity in portions {
    quoted = record.quote(0, quantity)
    refund = record.refund(0, quantity)
    expect refund == quoted

    refunded += refund.price
    for at, tax in refund.included { back[at] += tax.amount }
    expect back == plain.included_back(shares, price, refunded)
    expect refund.included.all(tax => tax.net == refund.net())
  }

  expect refunded == price and back == shares
}

// These include taxes that take all of a price, and leave the next one nothing.
test "every small price gives back three included taxes as the plain version does" {
  for price in 0..=7 {
    for first in 0..=price {
      for second in 0..=price - first {
        for third in 0..=price - first - second {
          for quantity in 1..=9 {
            expect_plain_included(price, [first, second, third], List.filled(quantity, 1))
          }
        }
      }
    }
  }
}

test "included taxes of any size come back as in the plain version" (
  seed: u64,
  portions: List<u32>,
) {
  var rng = random.new(seed), shares = List<Int>()
  price = most >> rng.below(63)
  for _ in 0..rng.below(5) { shares.push(rng.below(price - shares.sum())) }
  expect_plain_included(price, shares, portions.map(grams => Int(grams)) + [1])
}
