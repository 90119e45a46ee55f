// What an order's rules mean, for the claims on `allocate`. These definitions are never compiled,
// their numbers have no limit, and they call none of the code that they judge.

import ./fair { Fraction, fair_shares, is_fair }
import ./refunds { Action, Item, Rate, Rule, Scope, Tax }

// Whether an order of just the first `done` rules has to be accepted.
pub spec fn is_valid(items: [Item], rules: [Rule], done: Int) -> Bool {
  opaque

  (every number in 0..min(done, rules.size) {
    not names_missing_item(rules[number], items.size) and not is_over_100_percent(rules[number])
  }) and every number in 0..=done { order_total(items, rules, number) <= Int.max_value() }
}

// Whether a rule's action is tried, because nothing before it is at fault and its items all exist.
pub spec fn is_reached(items: [Item], rules: [Rule], number: Int) -> Bool {
  0 <= number < rules.size
    and is_valid(items, rules, number)
    and not names_missing_item(rules[number], items.size)
}

pub spec fn names_missing_item(rule: Rule, item_count: Int) -> Bool {
  rule.scope is :only(chosen) and any item in chosen { item < 0 or item >= item_count }
}

pub spec fn is_over_100_percent(rule: Rule) -> Bool {
  rule.action is :percent_off(rate) and rate.parts > rate.per
}

// What the order costs after its first `done` rules.
pub spec fn order_total(items: [Item], rules: [Rule], done: Int) -> Int {
  opaque

  prices_left(items, rules, done).sum() + taxes_charged(items, rules, done)
}

pub spec fn taxes_charged(items: [Item], rules: [Rule], done: Int) -> Int {
  decreases done

  if not (0 < done <= rules.size) { return 0 }
  rule = rules[done - 1]
  amount = rule_amount(prices_left(items, rules, done - 1), rule)
  taxes_charged(items, rules, done - 1) + if rule.action is :tax(_, _) { amount } else { 0 }
}

// The prices that the first `done` rules leave.
pub spec fn prices_left(items: [Item], rules: [Rule], done: Int) -> [Int] {
  decreases done
  claim result.size == items.size

  if not (0 < done <= rules.size) { return items.map(item => Int(item.price)) }
  before = prices_left(items, rules, done - 1)
  rule = rules[done - 1]
  if rule.action is :tax(_, _) { return before }
  range_list(0, before.size).map(item => before[item] - rule_shares(before, rule)[item])
}

// Whether `taxes` has one tax for each name in the first `done` rules, in the order that they were
// first named, and each has just what the rules with its name collected.
pub spec fn are_the_taxes(taxes: [Tax], items: [Item], rules: [Rule], done: Int) -> Bool {
  taxes.map(tax => tax.name) == tax_names(rules, done) and every tax in taxes {
    tax.shares.size == items.size and every item, share in tax.shares {
      share == tax_collected(items, rules, done, tax.name, item)
    }
  }
}

pub spec fn tax_names(rules: [Rule], done: Int) -> [Text] {
  decreases done
  claim every later in 0..result.size {
    every earlier in 0..later { result[earlier] != result[later] }
  }

  if not (0 < done <= rules.size) { return [] }
  before = tax_names(rules, done - 1)
  if rules[done - 1].action is :tax(name, _) and not before.has(name) {
    before + [name]
  } else {
    before
  }
}

// What the first `done` rules collect on an item under one name.
pub spec fn tax_collected(items: [Item], rules: [Rule], done: Int, name: Text, item: Int) -> Int {
  decreases done
  claim tax_names(rules, done).has(name) or result == 0

  if not (0 < done <= rules.size and 0 <= item < items.size) { return 0 }
  rule = rules[done - 1]
  share = rule_shares(prices_left(items, rules, done - 1), rule)[item]
  tax_collected(items, rules, done - 1, name, item)
    + if is_tax_named(rule, name) { share } else { 0 }
}

pub spec fn is_tax_named(rule: Rule, name: Text) -> Bool {
  rule.action is :tax(other, _) and other == name
}

// What a rule comes to at these prices.
pub spec fn rule_amount(prices: [Int], rule: Rule) -> Int {
  amount_of(rule.action, covered_prices(prices, rule.scope).sum())
}

// Each item's share of that.
pub spec fn rule_shares(prices: [Int], rule: Rule) -> [Int] {
  claim result.size == prices.size

  covered = covered_prices(prices, rule.scope)
  fair_shares(covered, rate_of(rule.action, covered.sum()), rule_amount(prices, rule))
}

// Whether the rule's whole amount is split by largest remainders, and the items that it doesn't
// cover get none of it.
pub spec fn is_spread_fairly(prices: [Int], rule: Rule) -> Bool {
  covered = covered_prices(prices, rule.scope)
  shares = rule_shares(prices, rule)
  is_fair(covered, rate_of(rule.action, covered.sum()), rule_amount(prices, rule), shares)
    and every item, share in shares { covers(rule.scope, item) or share == 0 }
}

pub spec fn covers(scope: Scope, item: Int) -> Bool {
  match scope {
    :all => true
    :only(chosen) => chosen.has(item)
  }
}

// An item that the rule doesn't cover counts as free.
pub spec fn covered_prices(prices: [Int], scope: Scope) -> [Int] {
  claim result.size == prices.size

  range_list(0, prices.size).map(item => if covers(scope, item) { prices[item] } else { 0 })
}

// What an action comes to, for items that cost `base` together.
pub spec fn amount_of(action: Action, base: Int) -> Int {
  match action {
    :amount_off(cents) => if cents > base { base } else { cents }
    :bundle_price(cents) => if cents > base { 0 } else { base - cents }
    :percent_off(rate) | :tax(_, rate) => rounded(base, rate)
    :included_tax(_) => 0
  }
}

// The fraction of an item's price that's its exact share.
pub spec fn rate_of(action: Action, base: Int) -> Fraction {
  match action {
    :percent_off(rate) | :tax(_, rate) => Fraction { numerator: rate.parts, denominator: rate.per }
    :amount_off(_) | :bundle_price(_) | :included_tax(_) => Fraction {
      numerator: amount_of(action, base),
      denominator: max(base, 1),
    }
  }
}

pub spec fn rounded(base: Int, rate: Rate) -> Int {
  whole = base * rate.parts / rate.per
  twice_rest = 2 * (base * rate.parts % rate.per)
  whole + Int(match rate.rounding {
    :down | :floor => false
    :up | :ceiling => twice_rest > 0
    :half_up => twice_rest >= rate.per
    :half_down => twice_rest > rate.per
    :half_even => twice_rest > rate.per or (twice_rest == rate.per and whole % 2 == 1)
  })
}
