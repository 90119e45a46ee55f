// Takes the taxes that prices include out of an order's final prices.

part of refunds

// Refuses an included rule that can't be applied, or else marks its items in `has_tax`.
fn check_included(tax: IncludedRates, covered: [Int], number: Size, edit has_tax: [Bool])
    fails OrderError {
  if tax.rates.is_empty() { fail :no_rates(number) }
  if gross_parts(tax) is none { fail :rates_too_large(number) }
  if covered.any(item => has_tax[item]) { fail :already_included(number) }
  for item in covered { has_tax[item] = true }
}

// Returns how many parts a price has, when its net has `per` of them: 120 for a 20% tax.
fn gross_parts(tax: IncludedRates) -> Positive? {
  var parts = tax.per
  for rate in tax.rates { parts = try parts.checked_add(rate.parts) }
  parts
}

// Returns the taxes that the final prices include, and fills in what each included rule comes to.
// The rules have been checked.
fn included_taxes(prices: [Cents], rules: [Rule], edit amounts: [Cents]) -> List<IncludedTax> {
  if not rules.any(rule => rule.action is :included_tax(_)) { return [] }

  var nets = copy prices, included = List<IncludedTax>(), covered = List<Int>()
  for number, rule in rules {
    if rule.action is :included_tax(tax) {
      _ = find_covered(rule.scope, prices.size, edit covered)
      amounts[number] = take_rates(tax, covered, edit nets, edit included)
    }
  }

  included
}

// Moves each of a rule's rates in turn from `nets` to `included`, and returns what they come to.
fn take_rates(
  tax: IncludedRates,
  covered: [Int],
  edit nets: [Cents],
  edit included: List<IncludedTax>,
) -> Cents {
  var per = gross_parts(tax) else panic("the rule was checked"), sum = 0
  for rate in tax.rates {
    shares = shares_at(Rate { parts: rate.parts, per, rounding: tax.rounding }, nets, covered)
    take_off(edit nets, covered, shares)
    collect_included(edit included, rate.name, nets.size, covered, shares)
    sum += shares.sum()
    per -= rate.parts
  }

  sum
}

// Returns each covered item's share of a rate that's at most 100%.
fn shares_at(rate: Rate, prices: [Cents], covered: [Int]) -> List<Cents> {
  base = covered.map(item => prices[item])
  amount =
    base.sum().mul_div(rate.parts, rate.per, rate.rounding) else panic("the rate is at most 100%")
  var shares = List<Cents>.filled(base.size, 0), scratch = List.filled(2 * base.size, u64(0))
  spread(base, Ratio(rate.parts, rate.per), amount, edit shares, edit scratch)
  shares
}

fn collect_included(
  edit included: List<IncludedTax>,
  name: Str,
  item_count: Size,
  covered: [Int],
  shares: [Cents],
) {
  edit tax = included[find_or_add_included(edit included, name, item_count)]
  for at, item in covered {
    tax.shares[item] += shares[at]
    tax.covers[item] = true
  }
}

fn find_or_add_included(edit included: List<IncludedTax>, name: Str, item_count: Size) -> Size {
  if included.find_where(tax => tax.name == name) is some(at) { return at }
  included.push(IncludedTax {
    name,
    shares: List<Cents>.filled(item_count, 0),
    covers: List.filled(item_count, false),
  })

  included.size - 1
}
