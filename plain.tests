// A slow and obvious version of the package, written from the owner's words, for the tests to
// compare with. It calls none of the package's code.

import ./refunds { IncludedRates, Item, OrderError, Rate, Rule, Scope }

// `taxes` has each tax's share for each item. So has `included`, with none where it isn't charged.
pub data Priced {
  prices: List<Int>,
  taxes: Map<Text, List<Int>>,
  included: Map<Text, List<Int?>> = Map(),
  rule_amounts: List<Int>,
  cash: Int = 0,
}

pub fn allocate(items: [Item], rules: [Rule], cash_step: Int = 1) -> Priced fails OrderError {
  var order = Priced { prices: items.map(item => Int(item.price)), taxes: Map(), rule_amounts: [] }
  check_total(order)

  for number, rule in rules {
    if rule.scope is :only(chosen) and chosen.any(at => items.get(at) is none) {
      fail :unknown_item(number)
    }

    if rule.action is :percent_off(rate) and rate.parts > rate.per {
      fail :over_100_percent(number)
    }

    if rule.action is :included_tax(tax) {
      if tax.rates.is_empty() { fail :no_rates(number) }
      if divisor(tax, 0) > Int.max_value() { fail :rates_too_large(number) }
      for earlier in rules[..number] {
        for at in 0..items.size {
          if earlier.action is :included_tax(_)
              and covers(earlier.scope, at)
              and covers(rule.scope, at) {
            fail :already_included(number)
          }
        }
      }
    }

    weights = weights_of(order.prices, rule.scope)
    base = weights.sum()
    shares = match rule.action {
      :amount_off(amount) => split(weights, if amount > base { base } else { amount })
      :bundle_price(price) => split(weights, if price > base { 0 } else { base - price })
      :percent_off(rate) | :tax(_, rate) => spread(weights, rate.parts, rate.per, rated(base, rate))
      :included_tax(_) => split(weights, 0)
    }

    order.rule_amounts.push(shares.sum())
    if rule.action is :tax(name, _) {
      edit collected = order.taxes.get_or_insert(name, List.filled(items.size, 0))
      for at, share in shares { collected[at] = fitted(i128(collected[at]) + share) }
    } else {
      for at, share in shares { order.prices[at] -= share }
    }

    check_total(order)
  }

  for number, rule in rules {
    if rule.action is :included_tax(tax) {
      order.rule_amounts[number] = include(edit order, tax, rule.scope)
    }
  }

  total = order.prices.sum() + order.taxes.values().sum(shares => shares.sum())
  order.cash = fitted(i128(nearest(total, 1, cash_step)) * cash_step)
  order
}

fn include(edit order: Priced, tax: IncludedRates, scope: Scope) -> Int fails OrderError {
  var left = weights_of(order.prices, scope), amount = 0
  for turn, rate in tax.rates {
    per = Int(divisor(tax, turn))
    rounded = rated(left.sum(), Rate { parts: rate.parts, per, rounding: tax.rounding })
    amount += rounded

    edit collected = order.included.get_or_insert(rate.name, List<Int?>.filled(left.size, none))
    for at, share in spread(left, rate.parts, per, rounded) {
      if covers(scope, at) { collected[at] = (collected[at] else 0) + share }
      left[at] -= share
    }
  }

  amount
}

fn divisor(tax: IncludedRates, turn: Int) -> i128 {
  tax.rates[turn..].sum(rate => i128(rate.parts)) + tax.per
}

fn covers(scope: Scope, at: Int) -> Bool { not (scope is :only(chosen) and not chosen.has(at)) }

// An item that the rule doesn't cover counts as free.
fn weights_of(prices: [Int], scope: Scope) -> List<Int> {
  List.filled_by(prices.size, at => if covers(scope, at) { prices[at] } else { 0 })
}

fn check_total(order: Priced) fails OrderError {
  amounts = order.prices + order.taxes.values().flat_map(shares => shares)
  _ = fitted(amounts.sum(cents => i128(cents)))
}

fn fitted(cents: i128) -> Int fails OrderError { Int.of(cents) else fail :too_large }

fn split(weights: [Int], amount: Int) -> List<Int> {
  if amount == 0 { weights.map(_ => 0) } else { spread(weights, amount, weights.sum(), amount) }
}

fn rated(base: Int, rate: Rate) -> Int fails OrderError {
  whole = i128(base) * rate.parts / rate.per
  twice_rest = 2 * (i128(base) * rate.parts % rate.per)
  rounds_up = match rate.rounding {
    :down | :floor => false
    :up | :ceiling => twice_rest > 0
    :half_up => twice_rest >= rate.per
    :half_down => twice_rest > rate.per
    :half_even => twice_rest > rate.per or (twice_rest == rate.per and whole % 2 == 1)
  }

  fitted(whole + Int(rounds_up))
}

// Rounds each exact share down, and then hands out the leftover cents one at a time.
pub fn spread(prices: [Int], numerator: Int, denominator: Int, total: Int) -> List<Int> {
  var shares = prices.map(price => Int(i128(price) * numerator / denominator))
  var remainders = prices.map(price => i128(price) * numerator % denominator)
  for _ in 0..total - shares.sum() {
    var best = 0
    for at, remainder in remainders {
      if remainder > remainders[best] { best = at }
    }

    shares[best] += 1
    remainders[best] = -1
  }

  shares
}

// Returns the cent that's nearest to a fraction of an amount. Half a cent goes up.
pub fn nearest(amount: Int, numerator: Int, denominator: Int) -> Int {
  product = i128(amount) * numerator
  Int(product / denominator) + Int(2 * (product % denominator) >= denominator)
}

// Returns how much of each of an item's included taxes has come back with `refunded` of its price.
pub fn included_back(shares: [Int], price: Int, refunded: Int) -> List<Int> {
  var back = List<Int>()
  for at, share in shares {
    left = price - shares[..at].sum()
    back.push(if left == 0 { 0 } else { nearest(share, refunded - back.sum(), left) })
  }

  back
}

// Returns the cash for a refund of `total`, when `held` of the cash that was paid hasn't gone back,
// the earlier refunds' cash was `drift` more than their totals, and this one leaves these totals of
// the items.
pub fn cash_back(total: Int, held: Int, drift: Int, left: [Int], step: Int) -> Int {
  least = left.sum(cents => i128(cents.floor_div(step))) * step
  most = left.sum(cents => i128(cents.ceil_div(step))) * step
  cash = i128(nearest(total, 1, step)) * step
  if held - cash < least { return Int(cash - step) }
  if held - cash > most { return Int(cash + step) }
  if cash == total { return total }

  other = if cash > total { cash - step } else { cash + step }
  near_drift = (cash - total + drift).abs()
  other_drift = (other - total + drift).abs()
  Int(if near_drift >= step and other_drift < near_drift { other } else { cash })
}
