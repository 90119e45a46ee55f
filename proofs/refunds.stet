// The lemmas for refunds.stet. The code lists only the items that a rule covers, and pricing.stet
// has a number for every item, so most of these carry a fact from one form to the other.

part of refunds

// What `allocate` knows between rules. No price has gone up, and no cent is lost or made up.
spec fn adds_up(
  items: [Item],
  rules: [Rule],
  prices: [Cents],
  taxes: [Tax],
  amounts: [Cents],
) -> Bool {
  prices.size == items.size
    and (every at, price in prices { price <= items[at].price })
    and prices.sum() == items.sum(item => item.price) - discount_total(rules, amounts)
    and taxes.sum(tax => tax.shares.sum()) == tax_total(rules, amounts)
}

// It also knows that the first `done` rules have done just what pricing.stet says.
spec fn follows_rules(
  items: [Item],
  rules: [Rule],
  done: Int,
  prices: [Cents],
  taxes: [Tax],
  amounts: [Cents],
) -> Bool {
  amounts.size == done <= rules.size
    and prices == prices_left(items, rules, done)
    and are_the_taxes(taxes, items, rules, done)
    and taxes.sum(tax => tax.shares.sum()) == taxes_charged(items, rules, done) >= 0
    and every number, amount in amounts {
      amount == rule_amount(prices_left(items, rules, number), rules[number])
        and is_spread_fairly(prices_left(items, rules, number), rules[number])
    }
}

// Whether `covered` has the scope's items, once each and in order.
spec fn lists_scope(covered: [Int], scope: Scope, item_count: Int) -> Bool {
  are_positions(covered, item_count)
    and every item in 0..item_count { covered.has(item) == covers(scope, item) }
}

spec fn are_positions(covered: [Int], item_count: Int) -> Bool {
  (every item in covered { 0 <= item < item_count }) and every later in 0..covered.size {
    every earlier in 0..later { covered[earlier] < covered[later] }
  }
}

proof fn positions_are_few(covered: [Int], item_count: Int) {
  require item_count >= 0, are_positions(covered, item_count)
  claim covered.size <= item_count

  last = covered.size - 1
  if last >= 0 { positions_are_few(covered[..last], covered[last]) }
}

// A number for every item, which is its value if it's covered, and otherwise 0.
spec fn by_item(covered: [Int], values: [Int], item_count: Int) -> [Int] {
  claim result.size == max(item_count, 0)

  range_list(0, item_count)
    .map(item => if covered.find(item) is some(at) { values.get(at) else 0 } else { 0 })
}

proof fn by_item_has_values(covered: [Int], values: [Int], item_count: Int) {
  spec all = by_item(covered, values, item_count)

  require are_positions(covered, item_count), values.size == covered.size

  claim every at, item in covered { all[item] == values[at] }
  claim every item in 0..item_count { covered.has(item) or all[item] == 0 }
}

proof fn by_item_keeps_sum(covered: [Int], values: [Int], item_count: Int) {
  require are_positions(covered, item_count), values.size == covered.size
  claim by_item(covered, values, item_count).sum() == values.sum()

  all = by_item(covered, values, item_count)
  by_item_has_values(covered, values, item_count)
  if covered.size > 0 {
    last = covered.size - 1
    by_item_keeps_sum(covered[..last], values[..last], item_count)
    earlier = by_item(covered[..last], values[..last], item_count)
    prove earlier[covered[last]] == 0
    prove every item in 0..item_count { item == covered[last] or all[item] == earlier[item] }
  }
}

proof fn base_is_covered_prices(prices: [Int], scope: Scope, covered: [Int], base: [Int]) {
  require lists_scope(covered, scope, prices.size), base.size == covered.size
  require every at, item in covered { base[at] == prices[item] }
  claim by_item(covered, base, prices.size) == covered_prices(prices, scope)
  claim base.sum() == covered_prices(prices, scope).sum()
  claim if every price in prices { price >= 0 } { base.sum() <= prices.sum() }

  by_item_keeps_sum(covered, base, prices.size)
}

// An item that isn't covered has no remainder, so it never has a right to a leftover cent.
proof fn by_item_stays_fair(
  covered: [Int],
  base: [Int],
  rate: Fraction,
  amount: Int,
  shares: [Int],
  item_count: Int,
) {
  spec all_prices = by_item(covered, base, item_count)
  spec all_shares = by_item(covered, shares, item_count)

  require are_positions(covered, item_count), base.size == covered.size
  require rate.numerator >= 0, every price in base { price >= 0 }
  require is_fair(base, rate, amount, shares)

  claim is_fair(all_prices, rate, amount, all_shares)

  by_item_keeps_sum(covered, shares, item_count)
  prove every winner in 0..item_count {
    every loser in 0..item_count {
      if all_shares[winner] > whole_cents(all_prices[winner], rate)
          and all_shares[loser] <= whole_cents(all_prices[loser], rate) {
        outranks(
          remainder_of(all_prices[winner], rate),
          winner,
          remainder_of(all_prices[loser], rate),
          loser,
        )
      }
    }
  } by {
    if covered.find(winner) is some(at) { fair.is_rounded_either_way(shares[at], base[at], rate) }
  }
}

proof fn shares_are_the_rules(
  prices: [Int],
  rule: Rule,
  covered: [Int],
  base: [Int],
  shares: [Int],
) {
  spec rate = rate_of(rule.action, base.sum())

  require lists_scope(covered, rule.scope, prices.size), base.size == covered.size
  require every at, item in covered { base[at] == prices[item] }
  require rate.numerator >= 0, every price in prices { price >= 0 }
  require is_fair(base, rate, amount_of(rule.action, base.sum()), shares)

  claim by_item(covered, shares, prices.size) == rule_shares(prices, rule)
  claim is_spread_fairly(prices, rule)

  amount = amount_of(rule.action, base.sum())
  base_is_covered_prices(prices, rule.scope, covered, base)
  by_item_stays_fair(covered, base, rate, amount, shares, prices.size)
  by_item_has_values(covered, shares, prices.size)
  fair.only_one_split_is_fair(
    covered_prices(prices, rule.scope),
    rate,
    amount,
    by_item(covered, shares, prices.size),
  )
}

spec fn Workspace.fits(self, item_count: Int) -> Bool {
  @base.size == item_count and @shares.size == item_count and @scratch.size == 2 * item_count
}

// Whether the amount and the covered items' shares are just what pricing.stet gives for the rule.
// Only a tax's share can be more than its item's price.
spec fn is_shared_out(
  rule: Rule,
  prices: [Int],
  covered: [Int],
  amount: Int,
  shares: [Int],
) -> Bool {
  amount == rule_amount(prices, rule)
    and shares.size == covered.size
    and shares.sum() == amount
    and by_item(covered, shares, prices.size) == rule_shares(prices, rule)
    and is_spread_fairly(prices, rule)
    and (rule.action is :tax(_, _)
      or every at, item in covered { prices.get(item) is some(price) and shares[at] <= price })
}

// Whether `after` is `before` with the shares added to the tax of this name, which may be new.
spec fn has_collected(before: [Tax], after: [Tax], name: Text, shares: [Int]) -> Bool {
  target = before.find_where(tax => tax.name == name) else before.size
  after.size == max(before.size, target + 1)
    and (every at, tax in before { at == target or after[at] == tax })
    and after[target].name == name
    and after[target].shares.size == shares.size
    and every item, share in shares {
      after[target].shares[item] == share + (before.get(target)?.shares.get(item) else 0)
    }
}

proof fn taxes_follow_the_rule(
  before: [Tax],
  after: [Tax],
  items: [Item],
  rules: [Rule],
  number: Int,
  name: Text,
) {
  require 0 <= number < rules.size, is_tax_named(rules[number], name)
  require are_the_taxes(before, items, rules, number)
  require has_collected(
    before,
    after,
    name,
    rule_shares(prices_left(items, rules, number), rules[number]),
  )
  claim are_the_taxes(after, items, rules, number + 1)

  names = tax_names(rules, number)
  target = before.find_where(tax => tax.name == name) else before.size
  prove every at, tax in before { names[at] == tax.name }
  prove names.has(name) == (target < before.size)
}

proof fn before_any_rule(items: [Item], rules: [Rule]) {
  spec total = items.sum(item => item.price)

  claim order_total(items, rules, 0) == total
  claim is_valid(items, rules, 0) == (total <= Int.max_value())
  claim if is_valid(items, rules, rules.size) { is_valid(items, rules, 0) }
}

proof fn one_more_rule(items: [Item], rules: [Rule], number: Int) {
  require 0 <= number < rules.size, is_valid(items, rules, number)

  spec rule = rules[number]
  spec prices = prices_left(items, rules, number)
  spec before = order_total(items, rules, number)
  spec after = order_total(items, rules, number + 1)

  claim before == prices.sum() + taxes_charged(items, rules, number)
  claim after
    == prices_left(items, rules, number + 1).sum() + taxes_charged(items, rules, number + 1)
  claim if rule.action is :tax(_, _) { after == before + rule_amount(prices, rule) }
  claim if rule.action is not :tax(_, _) and is_spread_fairly(prices, rule) {
    after == before - rule_amount(prices, rule)
  }

  claim is_valid(items, rules, number + 1)
    == (not names_missing_item(rule, items.size)
      and not is_over_100_percent(rule)
      and not has_no_rates(rule)
      and not has_too_large_rates(rule)
      and not includes_tax_twice(rules, number, items.size)
      and after <= Int.max_value())
  claim if is_valid(items, rules, rules.size) { is_valid(items, rules, number + 1) }

  if rule.action is not :tax(_, _) {
    sum_of_differences(prices, rule_shares(prices, rule), prices_left(items, rules, number + 1))
  }
}

proof fn sum_of_differences(before: [Int], taken: [Int], after: [Int]) {
  require taken.size == before.size, after.size == before.size
  require every at, left in after { left == before[at] - taken[at] }
  claim after.sum() == before.sum() - taken.sum()

  last = before.size - 1
  if last >= 0 {
    sum_of_differences(before[..last], taken[..last], after[..last])
  }
}
