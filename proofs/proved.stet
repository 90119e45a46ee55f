// The lemmas for proved.stet's laws about included tax.

part of proved

spec fn price_back(line: Line) -> Int { due(line.price, line.returned, line.quantity) }

spec fn item_tax_back(included: [IncludedTax], tax: Int, item: Int, line: Line) -> Int {
  included_due(included, tax, item, line.price, price_back(line))
}

spec fn item_net_back(included: [IncludedTax], tax: Int, item: Int, line: Line) -> Int {
  is_charged = included.get(tax) is some(found) and is_charged_on(found, item)
  if is_charged { net_due(included, item, line.price, price_back(line)) } else { 0 }
}

spec fn included_back(included: [IncludedTax], tax: Int, lines: [Line]) -> Int {
  range_list(0, lines.size).sum(item => item_tax_back(included, tax, item, lines[item]))
}

spec fn net_back(included: [IncludedTax], tax: Int, lines: [Line]) -> Int {
  range_list(0, lines.size).sum(item => item_net_back(included, tax, item, lines[item]))
}

proof fn included_back_grows(
  included: [IncludedTax],
  tax: Int,
  before: [Line],
  after: [Line],
  item: Int,
) {
  require 0 <= item < before.size, after.size == before.size
  require every at, line in after { at == item or line == before[at] }
  claim included_back(included, tax, after) - included_back(included, tax, before)
    == item_tax_back(included, tax, item, after[item])
      - item_tax_back(included, tax, item, before[item])
  claim net_back(included, tax, after) - net_back(included, tax, before)
    == item_net_back(included, tax, item, after[item])
      - item_net_back(included, tax, item, before[item])

  sum_differs_at(
    range_list(0, before.size),
    item,
    at => item_tax_back(included, tax, at, after[at]),
    at => item_tax_back(included, tax, at, before[at]),
  )
  sum_differs_at(
    range_list(0, before.size),
    item,
    at => item_net_back(included, tax, at, after[at]),
    at => item_net_back(included, tax, at, before[at]),
  )
}

proof fn net_due_is_bounded(included: [IncludedTax], item: Int, price: Int, refunded: Int) {
  require 0 <= refunded <= price, net_of(included, item, price) >= 0
  claim 0 <= net_due(included, item, price, refunded) <= net_of(included, item, price)
  claim if refunded == 0 { net_due(included, item, price, refunded) == 0 }
  claim if refunded == price {
    net_due(included, item, price, refunded) == net_of(included, item, price)
  }

  if included.last() is some(tax) {
    earlier = included[..included.size - 1]
    net_due_is_bounded(earlier, item, price, refunded)
  }
}

proof fn item_back_is_bounded(included: [IncludedTax], tax: Int, item: Int, line: Line) {
  require 0 <= tax < included.size, net_of(included, item, line.price) >= 0

  spec amount = item_tax_back(included, tax, item, line)
  spec net = item_net_back(included, tax, item, line)
  spec all_net = if is_charged_on(included[tax], item) {
    net_of(included, item, line.price)
  } else {
    0
  }

  claim amount <= share_of(included[tax], item) and net <= all_net
  claim if line.returned == 0 { amount == 0 and net == 0 }
  claim if line.returned == line.quantity {
    amount == share_of(included[tax], item) and net == all_net
  }

  earlier = included[..tax]
  due_is_bounded(line.price, line)
  prove net_of(included, item, line.price)
    <= net_of(earlier, item, line.price) - share_of(included[tax], item)
  net_due_is_bounded(included, item, line.price, price_back(line))
  net_due_is_bounded(earlier, item, line.price, price_back(line))
}

proof fn included_back_is_bounded(included: [IncludedTax], tax: Int, lines: [Line]) {
  require 0 <= tax < included.size, are_within_prices(included, lines)

  spec amount = included_back(included, tax, lines)
  spec net = net_back(included, tax, lines)

  claim amount <= included[tax].shares.sum() and net <= net_charged(included, included[tax], lines)
  claim if every line in lines { line.returned == 0 } { amount == 0 and net == 0 }
  claim if every line in lines { line.returned == line.quantity } {
    amount == included[tax].shares.sum() and net == net_charged(included, included[tax], lines)
  }

  prove included[tax].shares.sum()
    == range_list(0, lines.size).sum(item => share_of(included[tax], item))
  prove every item, line in lines {
    back = item_tax_back(included, tax, item, line)
    left = item_net_back(included, tax, item, line)
    share = share_of(included[tax], item)
    all_net = if is_charged_on(included[tax], item) {
      net_of(included, item, line.price)
    } else {
      0
    }

    back <= share
      and left <= all_net
      and (line.returned != 0 or (back == 0 and left == 0))
      and (line.returned != line.quantity or (back == share and left == all_net))
  } by {
    item_back_is_bounded(included, tax, item, line)
  }
}

proof fn price_is_kept(items: [Item], rules: [Rule], item: Int, done: Int) {
  require 0 <= item < items.size, 0 <= done <= rules.size
  require every number, rule in rules {
    rule.action is :tax(_, _) | :included_tax(_)
      or (leaves_out(rule, item) and is_spread_fairly(prices_left(items, rules, number), rule))
  }

  claim prices_left(items, rules, done)[item] == items[item].price

  if done > 0 {
    price_is_kept(items, rules, item, done - 1)
    if rules[done - 1].action is :included_tax(_) {
      included_rule_changes_nothing(items, rules, done - 1)
    }
  }
}

proof fn included_rule_changes_nothing(items: [Item], rules: [Rule], number: Int) {
  require 0 <= number < rules.size, rules[number].action is :included_tax(_)
  claim prices_left(items, rules, number + 1) == prices_left(items, rules, number)

  prove every share in rule_shares(prices_left(items, rules, number), rules[number]) { share == 0 }
}

proof fn name_leaves_out(rules: [Rule], done: Int, item: Int, name: Text) {
  require 0 <= done <= rules.size
  require every rule in rules {
    if rule.action is :included_tax(tax) and tax.rates.any(rate => rate.name == name) {
      leaves_out(rule, item)
    }
  }

  claim not name_covers(turns_of(rules, done), name, item)

  if done > 0 {
    name_leaves_out(rules, done - 1, item, name)
    rule = rules[done - 1]
    if rule.action is :included_tax(tax) {
      prove every count in 0..=tax.rates.size {
        not name_covers(with_turns(turns_of(rules, done - 1), tax, rule.scope, count), name, item)
      }
    }
  }
}

// How many of the first `done` rules aren't included rules.
spec fn kept(rules: [Rule], done: Int) -> Int {
  if 0 <= done <= rules.size {
    rules[..done].count(rule => rule.action is not :included_tax(_))
  } else {
    0
  }
}

proof fn next_bare_rule(rules: [Rule], bare: [Rule], number: Int) {
  require bare == rules.filter(rule => rule.action is not :included_tax(_)),
    0 <= number < rules.size

  spec at = kept(rules, number)

  claim if rules[number].action is :included_tax(_) {
    kept(rules, number + 1) == at
  } else {
    kept(rules, number + 1) == at + 1 and 0 <= at < bare.size and bare[at] == rules[number]
  }

  prove bare
    == rules[..number].filter(rule => rule.action is not :included_tax(_))
      + rules[number..].filter(rule => rule.action is not :included_tax(_))
  prove rules[number..] == [rules[number]] + rules[number + 1..]
}

proof fn one_more_valid_rule(items: [Item], rules: [Rule], number: Int, bare: [Rule], at: Int) {
  require 0 <= number < rules.size, 0 <= at < bare.size, bare[at] == rules[number]
  require rules[number].action is not :included_tax(_)
  require is_valid(items, rules, rules.size), is_valid(items, bare, at)
  require prices_left(items, bare, at + 1) == prices_left(items, rules, number + 1)
  require taxes_charged(items, bare, at + 1) == taxes_charged(items, rules, number + 1)
  claim is_valid(items, bare, at + 1)

  prove order_total(items, bare, at + 1) == order_total(items, rules, number + 1)
}

proof fn bare_rules_keep_up(items: [Item], rules: [Rule], bare: [Rule], done: Int) {
  require bare == rules.filter(rule => rule.action is not :included_tax(_))
  require 0 <= done <= rules.size, is_valid(items, rules, rules.size)

  spec at = kept(rules, done)

  claim prices_left(items, bare, at) == prices_left(items, rules, done)
  claim taxes_charged(items, bare, at) == taxes_charged(items, rules, done)
  claim tax_names(bare, at) == tax_names(rules, done)
  claim every name: Text {
    every item in 0..items.size {
      tax_collected(items, bare, at, name, item) == tax_collected(items, rules, done, name, item)
    }
  }

  claim is_valid(items, bare, at)

  if done > 0 {
    bare_rules_keep_up(items, rules, bare, done - 1)
    next_bare_rule(rules, bare, done - 1)
    if rules[done - 1].action is :included_tax(_) {
      included_rule_changes_nothing(items, rules, done - 1)
    } else {
      one_more_valid_rule(items, rules, done - 1, bare, at - 1)
    }
  }
}

proof fn taxes_are_the_same(
  items: [Item],
  rules: [Rule],
  bare: [Rule],
  taxes: [Tax],
  others: [Tax],
) {
  require are_the_taxes(taxes, items, rules, rules.size),
    are_the_taxes(others, items, bare, bare.size)
  require tax_names(bare, bare.size) == tax_names(rules, rules.size)
  require every name: Text {
    every item in 0..items.size {
      tax_collected(items, bare, bare.size, name, item)
        == tax_collected(items, rules, rules.size, name, item)
    }
  }

  claim others == taxes
}

// The prover sees that `cash()` can't overflow here, and doesn't in the middle of a loop.
fn cash_handed(refund: Amounts) -> Cents {
  proved require total_of(refund) <= Int.max_value() and 0 <= cash_of(refund) <= Int.max_value()
  claim result == cash_of(refund)
  claim never panics

  refund.cash()
}
