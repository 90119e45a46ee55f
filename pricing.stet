// What an order's rules mean, for the claims on `allocate`. These definitions are never compiled,
// their numbers have no limit, and they call none of the code that they judge.

import ./fair { Fraction, fair_shares, is_fair }
import ./refunds { Action, Cents, IncludedRates, IncludedTax, Item, Rate, Rule, Scope, Tax }

// Whether an order of just the first `done` rules has to be accepted.
pub spec fn is_valid(items: [Item], rules: [Rule], done: Int) -> Bool {
  opaque

  (every number in 0..min(done, rules.size) {
    not names_missing_item(rules[number], items.size)
      and not is_over_100_percent(rules[number])
      and not has_no_rates(rules[number])
      and not has_too_large_rates(rules[number])
      and not includes_tax_twice(rules, number, items.size)
  }) and every number in 0..=done { order_total(items, rules, number) <= Int.max_value() }
}

// Whether a rule's action is tried, because nothing before it is at fault and its items all exist.
pub spec fn is_reached(items: [Item], rules: [Rule], number: Int) -> Bool {
  0 <= number < rules.size
    and is_valid(items, rules, number)
    and not names_missing_item(rules[number], items.size)
}

pub spec fn names_missing_item(rule: Rule, item_count: Int) -> Bool {
  rule.scope is :only(chosen) and any item in chosen { item < 0 or item >= item_count }
}

pub spec fn is_over_100_percent(rule: Rule) -> Bool {
  rule.action is :percent_off(rate) and rate.parts > rate.per
}

pub spec fn has_no_rates(rule: Rule) -> Bool {
  rule.action is :included_tax(tax) and tax.rates.is_empty()
}

pub spec fn has_too_large_rates(rule: Rule) -> Bool {
  rule.action is :included_tax(tax) and divisor(tax, 0) > Int.max_value()
}

// Whether this is an included rule, and covers an item that an earlier one does.
pub spec fn includes_tax_twice(rules: [Rule], number: Int, item_count: Int) -> Bool {
  opaque

  rule = rules.get(number) else return false
  rule.action is :included_tax(_) and any item in 0..item_count {
    covers(rule.scope, item) and includes_tax(rules, number, item)
  }
}

// Whether an included rule among the first `done` covers the item.
pub spec fn includes_tax(rules: [Rule], done: Int, item: Int) -> Bool {
  decreases done

  if not (0 < done <= rules.size) { return false }
  rule = rules[done - 1]
  includes_tax(rules, done - 1, item)
    or (rule.action is :included_tax(_) and covers(rule.scope, item))
}

// What the order costs after its first `done` rules.
pub spec fn order_total(items: [Item], rules: [Rule], done: Int) -> Int {
  opaque

  prices_left(items, rules, done).sum() + taxes_charged(items, rules, done)
}

pub spec fn taxes_charged(items: [Item], rules: [Rule], done: Int) -> Int {
  decreases done

  if not (0 < done <= rules.size) { return 0 }
  rule = rules[done - 1]
  amount = rule_amount(prices_left(items, rules, done - 1), rule)
  taxes_charged(items, rules, done - 1) + if rule.action is :tax(_, _) { amount } else { 0 }
}

// The prices that the first `done` rules leave.
pub spec fn prices_left(items: [Item], rules: [Rule], done: Int) -> [Int] {
  decreases done
  claim result.size == items.size

  if not (0 < done <= rules.size) { return items.map(item => Int(item.price)) }
  before = prices_left(items, rules, done - 1)
  rule = rules[done - 1]
  if rule.action is :tax(_, _) { return before }
  range_list(0, before.size).map(item => before[item] - rule_shares(before, rule)[item])
}

// Whether `taxes` has one tax for each name in the first `done` rules, in the order that they were
// first named, and each has just what the rules with its name collected.
pub spec fn are_the_taxes(taxes: [Tax], items: [Item], rules: [Rule], done: Int) -> Bool {
  taxes.map(tax => tax.name) == tax_names(rules, done) and every tax in taxes {
    tax.shares.size == items.size and every item, share in tax.shares {
      share == tax_collected(items, rules, done, tax.name, item)
    }
  }
}

pub spec fn tax_names(rules: [Rule], done: Int) -> [Text] {
  decreases done
  claim every later in 0..result.size {
    every earlier in 0..later { result[earlier] != result[later] }
  }

  if not (0 < done <= rules.size) { return [] }
  before = tax_names(rules, done - 1)
  if rules[done - 1].action is :tax(name, _) and not before.has(name) {
    before + [name]
  } else {
    before
  }
}

// What the first `done` rules collect on an item under one name.
pub spec fn tax_collected(items: [Item], rules: [Rule], done: Int, name: Text, item: Int) -> Int {
  decreases done
  claim tax_names(rules, done).has(name) or result == 0

  if not (0 < done <= rules.size and 0 <= item < items.size) { return 0 }
  rule = rules[done - 1]
  share = rule_shares(prices_left(items, rules, done - 1), rule)[item]
  tax_collected(items, rules, done - 1, name, item)
    + if is_tax_named(rule, name) { share } else { 0 }
}

pub spec fn is_tax_named(rule: Rule, name: Text) -> Bool {
  rule.action is :tax(other, _) and other == name
}

// What each kind of rule comes to, among the rules that have an amount so far.
pub spec fn discount_total(rules: [Rule], amounts: [Cents]) -> Int {
  amounts.sum() - tax_total(rules, amounts) - included_total(rules, amounts)
}

pub spec fn tax_total(rules: [Rule], amounts: [Cents]) -> Int {
  amount = amounts.last() else return 0
  last = amounts.size - 1
  is_tax = rules.get(last) is some(rule) and rule.action is :tax(_, _)
  tax_total(rules, amounts[..last]) + if is_tax { amount } else { 0 }
}

pub spec fn included_total(rules: [Rule], amounts: [Cents]) -> Int {
  amount = amounts.last() else return 0
  last = amounts.size - 1
  is_included = rules.get(last) is some(rule) and rule.action is :included_tax(_)
  included_total(rules, amounts[..last]) + if is_included { amount } else { 0 }
}

// What a rule takes off or adds at these prices. For an included rule, see `included_amount`.
pub spec fn rule_amount(prices: [Int], rule: Rule) -> Int {
  amount_of(rule.action, covered_prices(prices, rule.scope).sum())
}

// Each item's share of that.
pub spec fn rule_shares(prices: [Int], rule: Rule) -> [Int] {
  claim result.size == prices.size

  covered = covered_prices(prices, rule.scope)
  fair_shares(covered, rate_of(rule.action, covered.sum()), rule_amount(prices, rule))
}

// Whether the rule's whole amount is split by largest remainders, and the items that it doesn't
// cover get none of it.
pub spec fn is_spread_fairly(prices: [Int], rule: Rule) -> Bool {
  covered = covered_prices(prices, rule.scope)
  shares = rule_shares(prices, rule)
  is_fair(covered, rate_of(rule.action, covered.sum()), rule_amount(prices, rule), shares)
    and every item, share in shares { covers(rule.scope, item) or share == 0 }
}

pub spec fn covers(scope: Scope, item: Int) -> Bool {
  match scope {
    :all => true
    :only(chosen) => chosen.has(item)
  }
}

// An item that the rule doesn't cover counts as free.
pub spec fn covered_prices(prices: [Int], scope: Scope) -> [Int] {
  claim result.size == prices.size

  range_list(0, prices.size).map(item => if covers(scope, item) { prices[item] } else { 0 })
}

// What an action comes to, for items that cost `base` together.
pub spec fn amount_of(action: Action, base: Int) -> Int {
  match action {
    :amount_off(cents) => if cents > base { base } else { cents }
    :bundle_price(cents) => if cents > base { 0 } else { base - cents }
    :percent_off(rate) | :tax(_, rate) => rounded(base, rate)
    :included_tax(_) => 0
  }
}

// The fraction of an item's price that's its exact share.
pub spec fn rate_of(action: Action, base: Int) -> Fraction {
  match action {
    :percent_off(rate) | :tax(_, rate) => Fraction { numerator: rate.parts, denominator: rate.per }
    :amount_off(_) | :bundle_price(_) | :included_tax(_) => Fraction {
      numerator: amount_of(action, base),
      denominator: max(base, 1),
    }
  }
}

pub spec fn rounded(base: Int, rate: Rate) -> Int {
  whole = base * rate.parts / rate.per
  twice_rest = 2 * (base * rate.parts % rate.per)
  whole + Int(match rate.rounding {
    :down | :floor => false
    :up | :ceiling => twice_rest > 0
    :half_up => twice_rest >= rate.per
    :half_down => twice_rest > rate.per
    :half_even => twice_rest > rate.per or (twice_rest == rate.per and whole % 2 == 1)
  })
}

// One rate of an included rule. It takes its tax out of what the earlier rates left, just as `rule`
// would take off a percentage. In a valid order, only its own rule's rates have touched its items.
pub spec data Turn { name: Text, rule: Rule }

// The denominator, and the parts of the rate at this position and of the later ones.
pub spec fn divisor(tax: IncludedRates, at: Int) -> Int {
  claim result >= 1

  tax.per + if 0 <= at <= tax.rates.size { tax.rates[at..].sum(rate => rate.parts) } else { 0 }
}

pub spec fn turn_of(tax: IncludedRates, scope: Scope, at: Int) -> Turn? {
  rate = try tax.rates.get(at)
  per = divisor(tax, at)
  if per > Int.max_value() { return none }
  action = Action.percent_off(Rate { parts: rate.parts, per, rounding: tax.rounding })
  Turn { name: rate.name, rule: Rule { action, scope } }
}

// The turns that came `before`, and then those of a rule's first `done` rates.
pub spec fn with_turns(before: [Turn], tax: IncludedRates, scope: Scope, done: Int) -> [Turn] {
  decreases done

  if done <= 0 { return before }
  earlier = with_turns(before, tax, scope, done - 1)
  if turn_of(tax, scope, done - 1) is some(turn) { earlier + [turn] } else { earlier }
}

// Every included rate in the first `done` rules, in order.
pub spec fn turns_of(rules: [Rule], done: Int) -> [Turn] {
  decreases done

  if not (0 < done <= rules.size) { return [] }
  before = turns_of(rules, done - 1)
  rule = rules[done - 1]
  if rule.action is :included_tax(tax) {
    with_turns(before, tax, rule.scope, tax.rates.size)
  } else {
    before
  }
}

// What the turns leave of the final prices.
pub spec fn nets_left(prices: [Int], turns: [Turn]) -> [Int] {
  claim result.size == prices.size

  turn = turns.last() else return prices
  before = nets_left(prices, turns[..turns.size - 1])
  range_list(0, before.size).map(item => before[item] - rule_shares(before, turn.rule)[item])
}

// The sum of the turns' amounts, each of which is rounded by itself.
pub spec fn amount_taken(prices: [Int], turns: [Turn]) -> Int {
  turn = turns.last() else return 0
  earlier = turns[..turns.size - 1]
  amount_taken(prices, earlier) + rule_amount(nets_left(prices, earlier), turn.rule)
}

// What the included rule at this position comes to, which is what its own rates take.
pub spec fn included_amount(prices: [Int], rules: [Rule], number: Int) -> Int {
  amount_taken(prices, turns_of(rules, number + 1)) - amount_taken(prices, turns_of(rules, number))
}

pub spec fn are_taken_fairly(prices: [Int], turns: [Turn]) -> Bool {
  turn = turns.last() else return true
  earlier = turns[..turns.size - 1]
  are_taken_fairly(prices, earlier) and is_spread_fairly(nets_left(prices, earlier), turn.rule)
}

// Whether `included` has one tax for each name, in the order that they were first named, and each
// has just the shares and the items of the turns with its name.
pub spec fn are_the_included(included: [IncludedTax], prices: [Int], turns: [Turn]) -> Bool {
  opaque

  included.map(tax => tax.name) == included_names(turns) and every tax in included {
    tax.shares.size == prices.size
      and tax.covers.size == prices.size
      and every item in 0..prices.size {
        tax.shares[item] == share_taken(prices, turns, tax.name, item)
          and tax.covers[item] == name_covers(turns, tax.name, item)
      }
  }
}

pub spec fn included_names(turns: [Turn]) -> [Text] {
  claim every later in 0..result.size {
    every earlier in 0..later { result[earlier] != result[later] }
  }

  turn = turns.last() else return []
  before = included_names(turns[..turns.size - 1])
  if before.has(turn.name) { before } else { before + [turn.name] }
}

// What the turns take out of an item under one name.
pub spec fn share_taken(prices: [Int], turns: [Turn], name: Text, item: Int) -> Int {
  claim included_names(turns).has(name) or result == 0

  turn = turns.last() else return 0
  earlier = turns[..turns.size - 1]
  share = rule_shares(nets_left(prices, earlier), turn.rule).get(item) else 0
  share_taken(prices, earlier, name, item) + if turn.name == name { share } else { 0 }
}

pub spec fn name_covers(turns: [Turn], name: Text, item: Int) -> Bool {
  claim included_names(turns).has(name) or not result

  turn = turns.last() else return false
  name_covers(turns[..turns.size - 1], name, item)
    or (turn.name == name and covers(turn.rule.scope, item))
}
