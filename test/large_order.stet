// Prices an order of a million items and two thirds of a million rules, saves it, and refunds it in
// portions. Anything quadratic in the items, the rules or the ties would never finish.

import refunds { IncludedRate, IncludedRates, Item, Positive, Rate, Record, Rule }

const item_count = 999_999

fn main() {
  items = List.filled(item_count, Item { price: 4_000_000_000_001, quantity: 1000 })
  var rules = List.filled_by(item_count / 3, at => {
    Rule {
      action: :bundle_price(9_000_000_000_000),
      scope: :only([3 * at, 3 * at + 1, 3 * at + 2]),
    }
  })

  // The bundles leave every price the same, so all of the coupon's remainders tie.
  rules.push(Rule { action: :amount_off(500_000) })
  rules.push(Rule { action: :tax("state", Rate { parts: 8875, per: 100_000 }) })

  // Each bundle has an included rule of its own, which comes to 8/120 and then 12/112 of the rest.
  rates = [IncludedRate { name: "central", parts: 8 }, IncludedRate { name: "local", parts: 12 }]
  for at in 0..item_count / 3 {
    rules.push(Rule { ..rules[at], action: :included_tax(IncludedRates { rates }) })
  }

  for cash_step in [1, 10] { sell_and_refund(items, rules, cash_step) }
}

fn sell_and_refund(items: [Item], rules: [Rule], cash_step: Positive) {
  var record = Record.from_bytes(refunds.allocate(items, rules, cash_step).record.to_bytes())
  if record.lines[499_999].price + 1 != record.lines[500_000].price {
    panic("the leftover cents didn't go to the first items")
  }

  var price = 0, tax = 0, central = 0, local = 0, net = 0, cash = 0
  for grams in [333, 1, 666] {
    for item in reverse 0..item_count {
      refund = record.refund(item, grams)
      price += refund.price
      tax += refund.taxes[0]
      cash += refund.cash()
      central += refund.included[0].amount
      local += refund.included[1].amount
      net += refund.included[1].net
    }
  }

  if price != 2_999_996_999_999_500_000 or tax != 266_249_733_749_955_625 {
    panic("the refunds came to {price} and {tax}")
  }

  // The total ends in 5, so a step of 10 takes it up.
  if cash != price + tax + cash_step / 2 or cash != record.paid().cash() {
    panic("the cash came to {cash}")
  }

  if central != 199_999_800_000_000_000
      or local != 299_999_700_000_000_000
      or net != 2_499_997_499_999_500_000
      or record.paid().included[0].net != net {
    panic("the included taxes came to {central} and {local} on {net}")
  }
}
