// The lemmas for included.stet.

part of refunds

spec fn is_marked(has_tax: [Bool], item: Int) -> Bool { has_tax.get(item) == true }

// Whether `has_tax` marks just the items that the included rules among the first `done` cover.
spec fn marks_included(has_tax: [Bool], rules: [Rule], done: Int, item_count: Int) -> Bool {
  opaque

  every item in 0..item_count { is_marked(has_tax, item) == includes_tax(rules, done, item) }
}

proof fn overlap_is_found(
  has_tax: [Bool],
  rules: [Rule],
  number: Int,
  covered: [Int],
  item_count: Int,
) {
  require 0 <= number < rules.size, marks_included(has_tax, rules, number, item_count)
  require lists_scope(covered, rules[number].scope, item_count)
  claim includes_tax_twice(rules, number, item_count)
    == (rules[number].action is :included_tax(_)
      and any item in covered { is_marked(has_tax, item) })
}

proof fn marks_follow_the_rule(
  before: [Bool],
  after: [Bool],
  rules: [Rule],
  number: Int,
  covered: [Int],
  item_count: Int,
) {
  require 0 <= number < rules.size, marks_included(before, rules, number, item_count)
  require lists_scope(covered, rules[number].scope, item_count)
  require if rules[number].action is :included_tax(_) {
    every item in 0..item_count {
      is_marked(after, item) == (is_marked(before, item) or covered.has(item))
    }
  } else {
    after == before
  }

  claim marks_included(after, rules, number + 1, item_count)
}

// What the second pass over the rules relies on.
spec fn are_checked(rules: [Rule], item_count: Int) -> Bool {
  opaque

  every rule in rules {
    not names_missing_item(rule, item_count) and not has_too_large_rates(rule)
  }
}

proof fn valid_rules_are_checked(items: [Item], rules: [Rule]) {
  require is_valid(items, rules, rules.size)
  claim are_checked(rules, items.size)
}

// What's known between turns: they've done what pricing.stet says, and no cent is lost or made up.
spec fn has_taken(prices: [Cents], turns: [Turn], nets: [Cents], included: [IncludedTax]) -> Bool {
  opaque

  nets == nets_left(prices, turns)
    and are_the_included(included, prices, turns)
    and are_taken_fairly(prices, turns)
    and included.sum(tax => tax.shares.sum()) == amount_taken(prices, turns)
    and nets.sum() + amount_taken(prices, turns) == prices.sum()
    and are_only_on_covered(included, prices.size)
    and every item, price in prices {
      nets[item] + included.sum(tax => share_of(tax, item)) == price
    }
}

// The order's final prices, the turns that have been taken, and the scope of the next.
spec data Progress { prices: List<Cents>, turns: List<Turn>, scope: Scope }

spec fn is_ready(so_far: Progress, covered: [Int], nets: [Cents], included: [IncludedTax]) -> Bool {
  so_far.prices.sum() <= Int.max_value()
    and has_taken(so_far.prices, so_far.turns, nets, included)
    and lists_scope(covered, so_far.scope, so_far.prices.size)
}

spec fn are_only_on_covered(included: [IncludedTax], item_count: Int) -> Bool {
  every tax in included {
    tax.shares.size == item_count
      and tax.covers.size == item_count
      and every item, share in tax.shares { share == 0 or tax.covers[item] }
  }
}

spec fn are_within(included: [IncludedTax], prices: [Cents]) -> Bool {
  opaque

  are_only_on_covered(included, prices.size)
    and every item, price in prices { included.sum(tax => share_of(tax, item)) <= price }
}

proof fn lines_hold_included(included: [IncludedTax], prices: [Cents], lines: [Line]) {
  require are_within(included, prices), lines.size == prices.size
  require every item, line in lines { line.price == prices[item] }
  claim are_within_prices(included, lines)
}

proof fn before_any_turn(prices: [Cents], rules: [Rule]) {
  claim has_taken(prices, [], prices, [])
    and are_the_included([], prices, [])
    and are_within([], prices)
  claim if not rules.any(rule => rule.action is :included_tax(_)) {
    turns_of(rules, rules.size).is_empty()
  }
}

proof fn what_is_taken(prices: [Cents], turns: [Turn], nets: [Cents], included: [IncludedTax]) {
  require has_taken(prices, turns, nets, included)
  claim nets.size == prices.size and are_within(included, prices)
  claim are_the_included(included, prices, turns) and are_taken_fairly(prices, turns)
  claim included.sum(tax => tax.shares.sum()) == amount_taken(prices, turns) >= 0
  claim nets.sum() + amount_taken(prices, turns) == prices.sum()
  claim every tax in included {
    tax.shares.size == prices.size and tax.covers.size == prices.size
  }
}

// Whether `after` is `before` with the shares and the items added to the tax of this name, which
// may be new.
spec fn has_included(
  before: [IncludedTax],
  after: [IncludedTax],
  name: Text,
  covered: [Int],
  shares: [Int],
) -> Bool {
  target = before.find_where(tax => tax.name == name) else before.size
  after.size == max(before.size, target + 1)
    and (every at, tax in before { at == target or after[at] == tax })
    and after[target].name == name
    and after[target].shares.size == shares.size
    and after[target].covers.size == shares.size
    and every item, share in shares {
      after[target].shares[item] == share + (before.get(target)?.shares.get(item) else 0)
        and after[target].covers[item]
          == (covered.has(item) or before.get(target)?.covers.get(item) == true)
    }
}

proof fn names_follow_the_turn(
  prices: [Int],
  done: [Turn],
  turn: Turn,
  covered: [Int],
  before: [IncludedTax],
  after: [IncludedTax],
) {
  require are_the_included(before, prices, done), lists_scope(covered, turn.rule.scope, prices.size)
  require has_included(
    before,
    after,
    turn.name,
    covered,
    rule_shares(nets_left(prices, done), turn.rule),
  )
  claim are_the_included(after, prices, done + [turn])

  prove after.map(tax => tax.name) == included_names(done + [turn])
}

proof fn item_gains_its_share(
  before: [IncludedTax],
  after: [IncludedTax],
  name: Text,
  covered: [Int],
  shares: [Int],
  item: Int,
) {
  require has_included(before, after, name, covered, shares), 0 <= item < shares.size
  claim after.sum(tax => share_of(tax, item))
    == before.sum(tax => share_of(tax, item)) + shares[item]
}

proof fn one_more_turn(
  prices: [Cents],
  done: [Turn],
  turn: Turn,
  covered: [Int],
  shares: [Cents],
  earlier_nets: [Cents],
  nets: [Cents],
  earlier: [IncludedTax],
  included: [IncludedTax],
) {
  spec all = by_item(covered, shares, prices.size)

  require has_taken(prices, done, earlier_nets, earlier)
  require lists_scope(covered, turn.rule.scope, prices.size),
    nets.size == prices.size,
    earlier_nets.size == prices.size
  require all == rule_shares(earlier_nets, turn.rule), is_spread_fairly(earlier_nets, turn.rule)
  require shares.sum() == rule_amount(earlier_nets, turn.rule)
  require nets.sum() == earlier_nets.sum() - shares.sum()
  require every item, net in nets { net == earlier_nets[item] - all[item] }
  require has_included(earlier, included, turn.name, covered, all)
  require included.sum(tax => tax.shares.sum())
    == earlier.sum(tax => tax.shares.sum()) + shares.sum()

  claim has_taken(prices, done + [turn], nets, included)
  claim amount_taken(prices, done + [turn]) == amount_taken(prices, done) + shares.sum()

  prove (done + [turn])[..done.size] == done
  names_follow_the_turn(prices, done, turn, covered, earlier, included)
  prove are_only_on_covered(included, prices.size)
  prove every item, price in prices {
    nets[item] + included.sum(tax => share_of(tax, item)) == price
  } by {
    item_gains_its_share(earlier, included, turn.name, covered, all, item)
  }
}

// Filling in the included rules' amounts leaves the other totals as they were.
proof fn totals_are_kept(prices: [Int], rules: [Rule], before: [Cents], after: [Cents]) {
  require after.size == before.size <= rules.size
  require every number, amount in after {
    amount
      == if rules[number].action is :included_tax(_) {
        included_amount(prices, rules, number)
      } else {
        before[number]
      }
  }

  claim tax_total(rules, after) == tax_total(rules, before)
  claim discount_total(rules, after) == discount_total(rules, before)
  claim included_total(rules, after) == amount_taken(prices, turns_of(rules, after.size))

  last = after.size - 1
  if last >= 0 {
    totals_are_kept(prices, rules, before[..last], after[..last])
  }
}
