// Spreads an order's discounts and taxes over its items, so that any series of partial refunds
// returns exactly what was paid.

pub module

part included, proofs/included, proofs/refunds

import ./cash { cash_for, nearest_cash }
import ./fair { Fraction, is_fair, is_within_a_cent, outranks, remainder_of, whole_cents }
import ./pricing {
  Turn, amount_of, amount_taken, are_taken_fairly, are_the_included, are_the_taxes, covered_prices,
  covers, divisor, has_no_rates, has_too_large_rates, included_amount, included_names, includes_tax,
  includes_tax_twice, is_over_100_percent, is_reached, is_spread_fairly, is_tax_named, is_valid,
  names_missing_item, nets_left, order_total, prices_left, rate_of, rule_amount, rule_shares,
  tax_names, taxes_charged, turn_of, turns_of, with_turns,
}
import ./ratio { Ratio }
import ./record { are_within_prices, record_of, share_of }
import ./spread { spread }

pub type Cents = ratio.Cents
pub type NonNegative = ratio.NonNegative
pub type Positive = ratio.Positive
pub type Record = record.Record
pub type Line = record.Line
pub type Tax = record.Tax
pub type IncludedTax = record.IncludedTax
pub type Amounts = record.Amounts
pub type IncludedAmount = record.IncludedAmount
pub type RefundError = record.RefundError
pub type Damaged = record.Damaged

// `price` is for the whole quantity, which counts the smallest units that can be returned: 2 for
// two drinks, or 437 for 437 g of salad.
pub data Item { price: Cents, quantity: Positive = 1 }

// 8.875% is 8875 parts per 100,000. `rounding` is applied once, to the rule's whole amount.
pub data Rate { parts: NonNegative, per: Positive = 100, rounding: Round = :half_up }

// The rates of the taxes that a price includes, as parts of its net. Central and state GST at 9%
// each are two rates of 9 parts per 100. `rounding` is applied once to each rate's whole amount.
pub data IncludedRates {
  rates: List<IncludedRate>,
  per: Positive = 100,
  rounding: Round = :half_up,
}

pub data IncludedRate { name: Text, parts: NonNegative }

// What a rule does to the items that it covers, at the prices that the earlier rules left.
// - `amount_off` takes off that much, or all that they cost if that's less.
// - `percent_off` takes off that fraction of what they cost.
// - `bundle_price` brings them down to that price together. It never raises a price.
// - `tax` collects that fraction of what they cost, on top. Rules with one name are one tax.
// - `included_tax` finds the tax in their final prices, wherever it stands, and changes no price.
pub type Action =
  | amount_off(Cents)
  | percent_off(Rate)
  | bundle_price(Cents)
  | tax(Text, Rate)
  | included_tax(IncludedRates)

// `only` has positions in the list of items. Their order doesn't matter, and nor do repeats.
pub type Scope = all | only(List<Int>)

pub data Rule { action: Action, scope: Scope = :all }

// `rule_amounts` has what each rule came to, for the receipt. Refunds only need the record.
pub data Allocation { record: Record, rule_amounts: List<Cents> }

// All but `too_large` have the position of the rule that's at fault.
pub type OrderError =
  | unknown_item(Size)
  | over_100_percent(Size)
  | too_large
  | no_rates(Size)
  | rates_too_large(Size)
  | already_included(Size)

OrderError is Shown {
  fn text(self) -> Text {
    match self {
      :unknown_item(rule) => "rule {rule} names an item that isn't in the order"
      :over_100_percent(rule) => "rule {rule} takes off more than 100%"
      :too_large => "the order comes to more than {Int.max_value()} cents"
      :no_rates(rule) => "rule {rule} has no rate"
      :rates_too_large(rule) => "rule {rule}'s rates are too large"
      :already_included(rule) => "rule {rule} covers an item that already includes tax"
    }
  }
}

// Applies the rules to the items, one after another. `cash_step` is the smallest coin, in cents.
// pricing.stet and cash.stet define the claims' terms.
pub fn allocate(items: [Item], rules: [Rule], cash_step: Positive = 1) -> Allocation
    fails OrderError {
  spec final = prices_left(items, rules, rules.size)
  spec turns = turns_of(rules, rules.size)
  spec is_cash_too_large =
    nearest_cash(order_total(items, rules, rules.size), cash_step) > Int.max_value()

  // Every valid order is accepted, and a refusal is for the first fault. The items' own total comes
  // first, and then each rule in turn. Within a rule, a missing item comes before the rest. Cash
  // that's too large comes last.
  claim succeeds == (is_valid(items, rules, rules.size) and not is_cash_too_large)
  claim if fails :unknown_item(number) {
    number < rules.size
      and is_valid(items, rules, number)
      and names_missing_item(rules[number], items.size)
  }

  claim if fails :over_100_percent(number) {
    is_reached(items, rules, number) and is_over_100_percent(rules[number])
  }

  claim if fails :no_rates(number) {
    is_reached(items, rules, number) and has_no_rates(rules[number])
  }

  claim if fails :rates_too_large(number) {
    is_reached(items, rules, number)
      and not has_no_rates(rules[number])
      and has_too_large_rates(rules[number])
  }

  claim if fails :already_included(number) {
    is_reached(items, rules, number)
      and not has_no_rates(rules[number])
      and not has_too_large_rates(rules[number])
      and includes_tax_twice(rules, number, items.size)
  }

  claim if fails :too_large {
    order_total(items, rules, 0) > Int.max_value()
      or (is_valid(items, rules, rules.size) and is_cash_too_large)
      or any number, rule in rules {
        is_reached(items, rules, number)
          and rule.action is :tax(_, _)
          and order_total(items, rules, number + 1) > Int.max_value()
      }
  }

  // The record has the order's items, with nothing returned and no price raised.
  claim if succeeds {
    result.record.lines.size == items.size and every at, line in result.record.lines {
      line.quantity == items[at].quantity and line.returned == 0 and line.price <= items[at].price
    }
  }

  claim if succeeds { result.record.cash_step == cash_step }

  // No cent of a discount or a tax is lost or made up.
  claim if succeeds {
    result.rule_amounts.size == rules.size
      and result.record.lines.sum(line => line.price)
        == items.sum(item => item.price) - discount_total(rules, result.rule_amounts)
      and result.record.taxes.sum(tax => tax.shares.sum()) == tax_total(rules, result.rule_amounts)
      and result.record.included.sum(tax => tax.shares.sum())
        == included_total(rules, result.rule_amounts)
  }

  // Each rule comes to what it should at the prices that the earlier ones left, and is spread by
  // largest remainders over just the items that it covers. The record has the prices that remain.
  claim if succeeds {
    every number, rule in rules {
      rule.action is :included_tax(_)
        or (result.rule_amounts[number] == rule_amount(prices_left(items, rules, number), rule)
          and is_spread_fairly(prices_left(items, rules, number), rule))
    }
  }

  claim if succeeds {
    every at, line in result.record.lines {
      line.price == prices_left(items, rules, rules.size)[at]
    }
  }

  // Each tax is kept under its own name.
  claim if succeeds { are_the_taxes(result.record.taxes, items, rules, rules.size) }

  // The included rates come out of the final prices in turn, each by largest remainders. They're
  // kept under their own names, and each included rule comes to what its rates took.
  claim if succeeds {
    are_the_included(result.record.included, final, turns) and are_taken_fairly(final, turns)
  }

  claim if succeeds {
    every number, rule in rules {
      if rule.action is :included_tax(_) {
        result.rule_amounts[number] == included_amount(final, rules, number)
      }
    }
  }

  // This covers the test that a price isn't below zero, which is made wherever Cents are stored.
  claim never panics
  claim terminates

  // As long as the order's total fits in an Int, so does every other sum.
  var total = 0
  proof before_any_rule(items, rules)
  for at, item in items {
    invariant total == items[..at].sum(earlier => earlier.price)

    total = total.checked_add(item.price) else fail :too_large
  }

  var prices = items.map(item => item.price), taxes = List<Tax>()
  var rule_amounts = List<Cents>()
  rule_amounts.reserve(rules.size)

  // Which items an included rule has covered. It stays empty until there's such a rule.
  var has_tax = List<Bool>()

  var covered = List<Int>(), room = Workspace(items.size)
  covered.reserve(items.size)

  for number, rule in rules {
    invariant adds_up(items, rules, prices, taxes, rule_amounts)
    invariant follows_rules(items, rules, number, prices, taxes, rule_amounts)
    invariant is_valid(items, rules, number) and total == order_total(items, rules, number)
    invariant total == prices.sum() + taxes.sum(tax => tax.shares.sum())
    invariant marks_included(has_tax, rules, number, items.size) and room.fits(items.size)

    proof one_more_rule(items, rules, number)
    if not find_covered(rule.scope, items.size, edit covered) { fail :unknown_item(number) }
    spec marked = has_tax
    proof overlap_is_found(marked, rules, number, covered, items.size)
    if rule.action is :included_tax(tax) {
      check_included(tax, covered, number, items.size, edit has_tax)
    }

    proof marks_follow_the_rule(marked, has_tax, rules, number, covered, items.size)
    if rule.action is :percent_off(rate) and rate.parts > rate.per {
      fail :over_100_percent(number)
    }

    amount = share_out(rule.action, prices, covered, edit room, proof_only(rule.scope))
      else fail :too_large
    shares = room.shares[..covered.size]
    rule_amounts.push(amount)

    if rule.action is :tax(name, _) {
      total = total.checked_add(amount) else fail :too_large
      spec earlier = taxes
      collect(edit taxes, name, items.size, covered, shares)
      proof taxes_follow_the_rule(earlier, taxes, items, rules, number, name)
    } else {
      total -= amount
      take_off(edit prices, covered, shares)
    }
  }

  if cash_for(total, cash_step) is none { fail :too_large }

  spec provisional = rule_amounts
  proof valid_rules_are_checked(items, rules)
  included = included_taxes(prices, rules, edit rule_amounts, edit room)
  proof totals_are_kept(prices, rules, provisional, rule_amounts)
  lines = List.filled_by(items.size, at => Line { price: prices[at], quantity: items[at].quantity })
  prove lines.sum(line => line.price) == prices.sum()
  proof lines_hold_included(included, prices, lines)
  Allocation { record: record_of(lines, taxes, included, cash_step), rule_amounts }
}

// Lists the scope's items once each, in the order of the items, since that's what settles a tie.
// Returns false if one of them isn't in the order.
fn find_covered(scope: Scope, item_count: Size, edit covered: List<Int>) -> Bool {
  claim result
    == not (scope is :only(chosen) and any item in chosen { item < 0 or item >= item_count })
  claim if result {
    lists_scope(covered, scope, item_count) and covered.size <= item_count
  }

  claim never panics

  covered.clear()
  match scope {
    :all => for item in 0..item_count { covered.push(item) }
    :only(chosen) => {
      if chosen.any(item => not (0 <= item < item_count)) { return false }
      covered.extend(chosen)
      if not covered.is_sorted() { covered.sort() }
      covered.dedup()

      // With these two steps, the claims take only a short search.
      prove are_positions(covered, item_count)
      prove every item in 0..item_count { covered.has(item) == chosen.has(item) }
    }
  }

  proof positions_are_few(covered, item_count)
  true
}

// Room to spread a rule or an included rate in. They all share it, and each uses only as much of it
// as it has items.
type Workspace { base: List<Cents>, shares: List<Cents>, scratch: List<u64> }

inline fn Workspace.new(item_count: Size) -> Workspace {
  Workspace {
    base: List<Cents>.filled(item_count, 0),
    shares: List<Cents>.filled(item_count, 0),
    scratch: List.filled(2 * item_count, u64(0)),
  }
}

// Returns what an action comes to on the covered items, or none if that's too large for an Int.
// Their shares of it are left at the start of `room.shares`.
inline fn share_out(
  action: Action,
  prices: [Cents],
  covered: [Int],
  edit room: Workspace,
  scope: ProofOnly<Scope>,
) -> Cents? {
  spec rule = Rule { action, scope }

  proved require lists_scope(covered, scope, prices.size) and room.fits(prices.size)
  proved require prices.sum() <= Int.max_value() and not is_over_100_percent(rule)
  claim room.fits(prices.size) and covered.size <= prices.size
  claim if result is some(amount) {
    is_shared_out(rule, prices, covered, amount, room.shares[..covered.size])
  } else {
    action is :tax(_, _) and rule_amount(prices, rule) > Int.max_value()
  }

  claim never panics

  size = covered.size
  proof positions_are_few(covered, prices.size)
  for at, item in covered { room.base[at] = prices[item] }
  base = room.base[..size]
  proof base_is_covered_prices(prices, scope, covered, base)

  (rate, amount) = try terms_of(action, base.sum())
  spread(base, rate, amount, edit room.shares[..size], edit room.scratch[..2 * size])
  proof shares_are_the_rules(prices, rule, covered, base, room.shares[..size])
  amount
}

fn take_off(edit prices: [Cents], covered: [Int], shares: [Cents]) {
  require shares.size == covered.size
  proved require are_positions(covered, prices.size)
  proved require every at, item in covered { shares[at] <= prices[item] }
  claim prices.sum() == (old prices).sum() - shares.sum()
  claim every item, price in prices { price <= (old prices)[item] }
  claim every item, price in prices {
    price == (old prices)[item] - by_item(covered, shares, prices.size)[item]
  }

  claim never panics

  spec all = by_item(covered, shares, prices.size)
  for at, item in covered {
    invariant every other, price in prices {
      price == (old prices)[other] - if covered[..at].has(other) { all[other] } else { 0 }
    }

    prices[item] -= shares[at]
  }
}

// Adds a rule's shares to the added tax of this name.
fn collect(edit taxes: List<Tax>, name: Str, item_count: Size, covered: [Int], shares: [Cents]) {
  require shares.size == covered.size
  proved require are_positions(covered, item_count)
  proved require every tax in taxes { tax.shares.size == item_count }
  proved require taxes.sum(tax => tax.shares.sum()) + shares.sum() <= Int.max_value()
  claim has_collected(old taxes, taxes, name, by_item(covered, shares, item_count))
  claim taxes.sum(tax => tax.shares.sum())
    == (old taxes).sum(tax => tax.shares.sum()) + shares.sum()
  claim never panics

  at = find_or_add(
    edit taxes,
    tax => tax.name == name,
    () => Tax { name, shares: List<Cents>.filled(item_count, 0) },
  )

  add_shares(edit taxes[at].shares, covered, shares)
}

// Returns the position of the added or included tax that `is_wanted`, after adding an `empty` one
// if there's none yet.
inline fn find_or_add<T: Owned>(
  edit taxes: List<T>,
  is_wanted: fn(T) -> Bool,
  empty: fn() -> T,
) -> Size {
  if taxes.find_where(is_wanted) is some(at) { return at }
  taxes.push(empty())
  taxes.size - 1
}

// Adds the covered items' shares to what a tax has collected on each item.
inline fn add_shares(edit collected: [Cents], covered: [Int], shares: [Cents]) {
  spec before = old collected
  spec all = by_item(covered, shares, before.size)

  require shares.size == covered.size
  proved require are_positions(covered, collected.size)
  proved require collected.sum() + shares.sum() <= Int.max_value()
  claim collected.sum() == before.sum() + shares.sum()
  claim every item, cents in collected { cents == before[item] + all[item] }
  claim never panics

  for at, item in covered {
    invariant collected.sum() == before.sum() + shares[..at].sum()

    collected[item] += shares[at]
  }
}

// Returns the ratio that gives each item's exact share, and the rule's amount in whole cents, for
// items that cost `base` together. Returns none if the amount is too large for an Int.
inline fn terms_of(action: Action, base: Cents) -> (Ratio, Cents)? {
  proved require not (action is :percent_off(rate) and rate.parts > rate.per)
  claim if result is some((ratio, amount)) {
    ratio.exact() == rate_of(action, base)
      and amount == amount_of(action, base)
      and is_within_a_cent(amount, base, ratio.exact())
      and (action is :tax(_, _) or (amount <= base and ratio.numerator <= ratio.denominator))
  } else {
    action is :tax(_, _) and amount_of(action, base) > Int.max_value()
  }

  claim never panics

  match action {
    :amount_off(amount) => fixed_terms(min(amount, base), base)
    :bundle_price(price) => fixed_terms(max(base - price, 0), base)
    :percent_off(rate) | :tax(_, rate) => rate_terms(rate, base)
    // It takes nothing off, and its own amount has to wait for the final prices.
    :included_tax(_) => fixed_terms(0, base)
  }
}

inline fn fixed_terms(amount: Cents, base: Cents) -> (Ratio, Cents) {
  (if base == 0 { Ratio(0, 1) } else { Ratio(amount, base) }, amount)
}

inline fn rate_terms(rate: Rate, base: Cents) -> (Ratio, Cents)? {
  claim if rate.parts <= rate.per { result is some((_, amount)) and amount <= base }
  claim (result is none) == (pricing.rounded(base, rate) > Int.max_value())

  amount = try base.mul_div(rate.parts, rate.per, rate.rounding)
  (Ratio(rate.parts, rate.per), amount)
}

// pricing.stet defines these three. They're named here too, so that a caller's claims can use them.
pub spec fn discount_total(rules: [Rule], amounts: [Cents]) -> Int {
  pricing.discount_total(rules, amounts)
}

pub spec fn tax_total(rules: [Rule], amounts: [Cents]) -> Int { pricing.tax_total(rules, amounts) }

pub spec fn included_total(rules: [Rule], amounts: [Cents]) -> Int {
  pricing.included_total(rules, amounts)
}
