// The lemmas for proved.stet's laws about pricing. They show that a rule leaves alone the items
// that it doesn't list, and that an order is priced the same without its included rules.

part of proved

proof fn price_is_kept(items: [Item], rules: [Rule], item: Int, done: Int) {
  require 0 <= item < items.size, 0 <= done <= rules.size
  require every number, rule in rules {
    rule.action is :tax(_, _) | :included_tax(_)
      or (leaves_out(rule, item) and is_spread_fairly(prices_left(items, rules, number), rule))
  }

  claim prices_left(items, rules, done)[item] == items[item].price

  if done > 0 {
    price_is_kept(items, rules, item, done - 1)
    if rules[done - 1].action is :included_tax(_) {
      included_rule_changes_nothing(items, rules, done - 1)
    }
  }
}

proof fn included_rule_changes_nothing(items: [Item], rules: [Rule], number: Int) {
  require 0 <= number < rules.size, rules[number].action is :included_tax(_)
  claim prices_left(items, rules, number + 1) == prices_left(items, rules, number)

  prove every share in rule_shares(prices_left(items, rules, number), rules[number]) { share == 0 }
}

proof fn name_leaves_out(rules: [Rule], done: Int, item: Int, name: Text) {
  require 0 <= done <= rules.size
  require every rule in rules {
    if rule.action is :included_tax(tax) and tax.rates.any(rate => rate.name == name) {
      leaves_out(rule, item)
    }
  }

  claim not name_covers(turns_of(rules, done), name, item)

  if done > 0 {
    name_leaves_out(rules, done - 1, item, name)
    rule = rules[done - 1]
    if rule.action is :included_tax(tax) {
      prove every count in 0..=tax.rates.size {
        not name_covers(with_turns(turns_of(rules, done - 1), tax, rule.scope, count), name, item)
      }
    }
  }
}

// How many of the first `done` rules aren't included rules.
spec fn kept(rules: [Rule], done: Int) -> Int {
  if 0 <= done <= rules.size {
    rules[..done].count(rule => rule.action is not :included_tax(_))
  } else {
    0
  }
}

proof fn next_bare_rule(rules: [Rule], bare: [Rule], number: Int) {
  require bare == rules.filter(rule => rule.action is not :included_tax(_)),
    0 <= number < rules.size

  spec at = kept(rules, number)

  claim if rules[number].action is :included_tax(_) {
    kept(rules, number + 1) == at
  } else {
    kept(rules, number + 1) == at + 1 and 0 <= at < bare.size and bare[at] == rules[number]
  }

  prove bare
    == rules[..number].filter(rule => rule.action is not :included_tax(_))
      + rules[number..].filter(rule => rule.action is not :included_tax(_))
  prove rules[number..] == [rules[number]] + rules[number + 1..]
}

proof fn one_more_valid_rule(items: [Item], rules: [Rule], number: Int, bare: [Rule], at: Int) {
  require 0 <= number < rules.size, 0 <= at < bare.size, bare[at] == rules[number]
  require rules[number].action is not :included_tax(_)
  require is_valid(items, rules, rules.size), is_valid(items, bare, at)
  require prices_left(items, bare, at + 1) == prices_left(items, rules, number + 1)
  require taxes_charged(items, bare, at + 1) == taxes_charged(items, rules, number + 1)
  claim is_valid(items, bare, at + 1)

  prove order_total(items, bare, at + 1) == order_total(items, rules, number + 1)
}

proof fn bare_rules_keep_up(items: [Item], rules: [Rule], bare: [Rule], done: Int) {
  require bare == rules.filter(rule => rule.action is not :included_tax(_))
  require 0 <= done <= rules.size, is_valid(items, rules, rules.size)

  spec at = kept(rules, done)

  claim prices_left(items, bare, at) == prices_left(items, rules, done)
  claim taxes_charged(items, bare, at) == taxes_charged(items, rules, done)
  claim tax_names(bare, at) == tax_names(rules, done)
  claim every name: Text {
    every item in 0..items.size {
      tax_collected(items, bare, at, name, item) == tax_collected(items, rules, done, name, item)
    }
  }

  claim is_valid(items, bare, at)

  if done > 0 {
    bare_rules_keep_up(items, rules, bare, done - 1)
    next_bare_rule(rules, bare, done - 1)
    if rules[done - 1].action is :included_tax(_) {
      included_rule_changes_nothing(items, rules, done - 1)
    } else {
      one_more_valid_rule(items, rules, done - 1, bare, at - 1)
    }
  }
}

proof fn taxes_are_the_same(
  items: [Item],
  rules: [Rule],
  bare: [Rule],
  taxes: [Tax],
  others: [Tax],
) {
  require are_the_taxes(taxes, items, rules, rules.size),
    are_the_taxes(others, items, bare, bare.size)
  require tax_names(bare, bare.size) == tax_names(rules, rules.size)
  require every name: Text {
    every item in 0..items.size {
      tax_collected(items, bare, bare.size, name, item)
        == tax_collected(items, rules, rules.size, name, item)
    }
  }

  claim others == taxes
}
