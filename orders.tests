// Tries whole orders, most of them random, from pricing to the last refund.

import random { Rng }
import ./helpers { added_tax, included_tax, most }
import ./plain
import ./refunds {
  Action, Amounts, Damaged, IncludedRate, IncludedRates, Item, Positive, Rate, Record, Rule, Scope,
  allocate,
}

test "an order with a coupon, both kinds of tax and a cash step comes back in portions" {
  items = [
    Item { price: 649 },
    Item { price: 498, quantity: 2 },
    Item { price: 568, quantity: 437 },
  ]
  rules = [
    Rule { action: :amount_off(200) },
    included_tax("VAT", 20),
    added_tax("soda", 3, :only([1])),
  ]
  allocation = allocate(items, rules, cash_step: 5)
  expect allocation.rule_amounts == [200, 253, 13]

  var sale = allocation.record
  expect sale.lines.map(line => line.price) == [573, 440, 502]
  expect sale.paid().total() == 1528 and sale.paid().cash() == 1530 and sale.paid().net() == 1262

  returns = [
    (2, 100, 115, 0, 19, 96, 115),
    (1, 1, 220, 7, 37, 183, 225),
    (2, 100, 115, 0, 19, 96, 115),
    (1, 1, 220, 6, 36, 184, 225),
    (0, 1, 573, 0, 96, 477, 575),
    (2, 237, 272, 0, 46, 226, 275),
  ]

  is_saved_each_time = each(false, true)
  for (item, quantity, price, soda, vat, net, cash) in returns {
    refund = sale.refund(item, quantity)
    expect refund.price == price and refund.taxes == [soda] and refund.included[0].amount == vat
    expect refund.net() == net and refund.cash() == cash
    if is_saved_each_time { sale = Record.from_bytes(sale.to_bytes()) }
  }
}

const tax_names: List<Text> = ["state", "State", "state_liquor", "upstate", ""]

// Small limits make ties and free items common, and large ones need both words of a product.
fn random_order(edit rng: Rng) -> (List<Item>, List<Rule>) {
  limit = [3, 20, 2000, 1 << 52][rng.below(4)]
  items = List.filled_by(rng.below(30), _ => {
    Item { price: rng.below(limit), quantity: 1 + rng.below([1, 4, 900, 1 << 62][rng.below(4)]) }
  })

  var rules = List.filled_by(rng.below(10), _ => {
    Rule { action: random_action(edit rng, limit), scope: random_scope(edit rng, items.size) }
  })

  // The included rules go anywhere in the list. Each item belongs to one of them, or to none.
  count = rng.below(4)
  owners = items.map(_ => rng.below(count + 1))
  for owner in 0..count {
    var chosen = List.filled_by(items.size, item => item).filter(item => owners[item] == owner)
    rng.shuffle(edit chosen)
    scope: Scope = if count == 1 and rng.below(2) == 0 { :all } else { :only(chosen) }
    rules.insert(rng.below(rules.size + 1), Rule { action: random_included(edit rng), scope })
  }

  (items, rules)
}

fn random_included(edit rng: Rng) -> Action {
  per = [2, 100, 100_000, 1 << 60][rng.below(4)]
  rates = List.filled_by(1 + rng.below(3), _ => {
    IncludedRate { name: tax_names[rng.below(tax_names.size)], parts: rng.below(2 * per) }
  })

  :included_tax(IncludedRates { rates, per, rounding: Round.all[rng.below(Round.all.size)] })
}

fn random_action(edit rng: Rng, limit: Int) -> Action {
  per = [2, 100, 100_000, 1 << 61][rng.below(4)]
  rounding = Round.all[rng.below(Round.all.size)]
  name = tax_names[rng.below(tax_names.size)]
  match rng.below(5) {
    0 => :amount_off(rng.below(3 * limit))
    1 => :bundle_price(rng.below(5 * limit))
    2 => :percent_off(Rate { parts: rng.below(per + 1), per, rounding })
    else => :tax(name, Rate { parts: rng.below(2 * per), per, rounding })
  }
}

fn random_scope(edit rng: Rng, item_count: Size) -> Scope {
  if rng.below(3) == 0 { return :all }
  :only(List.filled_by(rng.below(item_count + 1), _ => rng.below(item_count)))
}

fn random_step(edit rng: Rng) -> Positive { 1 + rng.below([1, 10, 100, 1 << 54][rng.below(4)]) }

// Expects the plain version's prices and taxes, or else its reason for refusing the order. Returns
// whether the order was accepted.
fn expect_plain_outcome(items: [Item], rules: [Rule], step: Positive) -> Bool {
  expected = plain.allocate(items, rules, step) catch reason {
    expect allocate(items, rules, step) fails found and found == reason
    return false
  }

  allocation = allocate(items, rules, step)
  expect allocation.record.cash_step == step and allocation.record.paid().cash() == expected.cash
  expect allocation.rule_amounts == expected.rule_amounts
  expect allocation.record.lines.map(line => line.price) == expected.prices
  expect allocation.record.taxes.map(tax => tax.name) == expected.taxes.keys()
  for tax in allocation.record.taxes {
    expect expected.taxes.get(tax.name) == tax.shares.map(share => Int(share))
  }

  expect allocation.record.included.map(tax => tax.name) == expected.included.keys()
  for tax in allocation.record.included {
    shares = expected.included.get(tax.name) else panic("the names are the same")
    expect tax.shares.map(share => Int(share)) == shares.map(share => share else 0)
    expect tax.covers == shares.map(share => share is not none)
  }

  expect allocation.record.paid().total()
    == expected.prices.sum() + expected.taxes.values().sum(shares => shares.sum())
  true
}

test "an order is priced as the plain version prices it" (seed: u64) {
  var rng = random.new(seed)
  for _ in 0..20 {
    (items, rules) = random_order(edit rng)
    expect expect_plain_outcome(items, rules, random_step(edit rng))
  }
}

test "refunding everything, in any order or portions, returns what the receipt says" (seed: u64) {
  var rng = random.new(seed)
  (items, rules) = random_order(edit rng)
  step = random_step(edit rng)
  allocation = allocate(items, rules, step)

  var price_owed = items.sum(item => item.price), taxes_owed = Map<Text, Int>()
  var included_owed = 0
  for number, rule in rules {
    amount = allocation.rule_amounts[number]
    match rule.action {
      :tax(name, _) => taxes_owed.get_or_insert(name, 0) += amount
      :included_tax(_) => included_owed += amount
      else => price_owed -= amount
    }
  }

  paid = allocation.record.paid()
  var net_owed = price_owed - included_owed
  var amounts_owed = paid.included.map(tax => Int(tax.amount))
  var nets_owed = paid.included.map(tax => Int(tax.net))
  expect paid.net() == net_owed and amounts_owed.sum() == included_owed

  var sale = allocation.record, open = List.filled_by(items.size, item => item)
  var remaining = items.map(item => Int(item.quantity))
  var cash_owed = Int(paid.cash()), drift = 0
  var totals_owed = List.filled_by(items.size, item => sale.quote(item, remaining[item]).total())
  while rng.choice(open) is some(item) {
    quantity = 1 + rng.below(remaining[item])
    quoted = sale.quote(item, quantity)
    refund = sale.refund(item, quantity)
    expect refund == quoted

    totals_owed[item] -= refund.total()
    expect refund.cash() == plain.cash_back(refund.total(), cash_owed, drift, totals_owed, step)
    expect refund.cash() % step == 0 and refund.cash_rounding.abs() < step
    cash_owed -= refund.cash()
    drift += refund.cash() - refund.total()
    expect drift.abs() < step

    price_owed -= refund.price
    for at, cents in refund.taxes { taxes_owed.get_or_insert(sale.taxes[at].name, 0) -= cents }
    net_owed -= refund.net()
    for at, tax in refund.included {
      amounts_owed[at] -= tax.amount
      nets_owed[at] -= tax.net
    }

    if rng.below(8) == 0 { sale = Record.from_bytes(sale.to_bytes()) }
    remaining[item] -= quantity
    open.retain(other => remaining[other] > 0)
  }

  expect price_owed == 0 and cash_owed == 0 and taxes_owed.all((_, cents) => cents == 0)
  expect net_owed == 0 and (amounts_owed + nets_owed).all(cents => cents == 0)
  for item in 0..items.size { expect sale.refund(item, 1) fails :too_many(0) }
}

test "an order pays and refunds the same without its included rules" (seed: u64) {
  var rng = random.new(seed)
  (items, rules) = random_order(edit rng)
  var sale = allocate(items, rules).record
  var bare = allocate(items, rules.filter(rule => rule.action is not :included_tax(_))).record
  expect Amounts { ..sale.paid(), included: [] } == bare.paid()
  for item, line in copy sale.lines {
    first = rng.below(line.quantity + 1)
    for quantity in [first, line.quantity - first] {
      expect Amounts { ..sale.refund(item, quantity), included: [] } == bare.refund(item, quantity)
    }
  }
}

test "a cash step changes nothing but the cash, which is nearest in any first refund" (seed: u64) {
  var rng = random.new(seed)
  (items, rules) = random_order(edit rng)
  step = random_step(edit rng)
  new = allocate(items, rules, step).record
  var sale = copy new, bare = allocate(items, rules).record
  expect Amounts { ..sale.paid(), cash_rounding: 0 } == bare.paid()
  for item, line in new.lines {
    first = rng.below(line.quantity + 1)
    quoted = new.quote(item, first)
    expect quoted.cash() == step * plain.nearest(quoted.total(), 1, step)
    for quantity in [first, line.quantity - first] {
      refund = sale.refund(item, quantity)
      expect Amounts { ..refund, cash_rounding: 0 } == bare.refund(item, quantity)
    }
  }
}

// A CRC-32C catches every change that's within four neighboring bytes.
test "any order's record is refused if it's damaged or cut short" (seed: u64) {
  var rng = random.new(seed)
  (items, rules) = random_order(edit rng)
  var sale = allocate(items, rules, random_step(edit rng)).record
  for at, item in items { _ = sale.refund(at, rng.below(item.quantity + 1)) }

  saved = sale.to_bytes()
  for at in 0..saved.size {
    var damaged = copy saved
    for near in at..min(at + 1 + rng.below(4), saved.size) {
      damaged[near] ^= u8(1 + rng.below(255))
    }

    expect Record.from_bytes(damaged) fails Damaged {}
    expect Record.from_bytes(saved[..at]) fails Damaged {}
  }
}

// These are any values of the types, so many of the orders are refused.
test "any order ends as it does in the plain version" (
  items: List<Item>,
  rules: List<Rule>,
  step: Positive,
) {
  _ = expect_plain_outcome(items, rules, 1)
  _ = expect_plain_outcome(items, rules, step)
}

// The orders cost the largest Int, give or take a cent or two, or half of it. A rule may have two
// faults, and so may an order.
test "every three rules at the limits end as they do in the plain version" {
  half = IncludedRate { name: "state", parts: most / 2 }
  actions: List<Action> = [
    :amount_off(1),
    :bundle_price(100),
    :percent_off(Rate { parts: 50 }),
    :percent_off(Rate { parts: most, per: most - 1 }),
    :tax("state", Rate { parts: 1, per: most, rounding: :up }),
    :tax("state", Rate { parts: 100 }),
    :tax("city", Rate { parts: most, per: most - 1, rounding: :down }),
    :included_tax(IncludedRates { rates: [] }),
    :included_tax(IncludedRates { rates: [half, half], per: 1, rounding: :up }),
    :included_tax(IncludedRates { rates: [half, half], per: 2 }),
  ]

  scopes: List<Scope> = [:all, :only([1]), :only([0, 2])]
  choices = actions.flat_map(action => scopes.map(scope => Rule { action, scope }))
  items = [Item { price: each(most / 2 - 2, most - 3, most - 2, most - 1) }, Item { price: 2 }]
  step = each(1, 10)
  for first in choices {
    for second in choices {
      for third in choices {
        _ = expect_plain_outcome(items, [first, second, third], step)
      }
    }
  }
}
