// Takes the taxes that prices include out of an order's final prices.

part of refunds

// Refuses an included rule that can't be applied, or else marks its items in `has_tax`.
fn check_included(
  tax: IncludedRates,
  covered: [Int],
  number: Size,
  item_count: Size,
  edit has_tax: List<Bool>,
) fails OrderError {
  spec is_too_large = divisor(tax, 0) > Int.max_value()
  spec overlaps = any item in covered { is_marked(old has_tax, item) }

  proved require are_positions(covered, item_count)
  claim succeeds == not (tax.rates.is_empty() or is_too_large or overlaps)
  claim if fails reason {
    reason
      == if tax.rates.is_empty() {
        :no_rates(number)
      } else if is_too_large {
        :rates_too_large(number)
      } else {
        :already_included(number)
      }
  }

  claim if succeeds {
    every item in 0..item_count {
      is_marked(has_tax, item) == (is_marked(old has_tax, item) or covered.has(item))
    }
  }

  claim never panics

  if tax.rates.is_empty() { fail :no_rates(number) }
  if gross_parts(tax) is none { fail :rates_too_large(number) }
  has_tax.grow_to(item_count, false)
  if covered.any(item => has_tax[item]) { fail :already_included(number) }
  for item in covered { has_tax[item] = true }
}

// Returns how many parts a price has, when its net has `per` of them: 120 for a 20% tax.
fn gross_parts(tax: IncludedRates) -> Positive? {
  claim if result is some(parts) {
    parts == divisor(tax, 0)
  } else {
    divisor(tax, 0) > Int.max_value()
  }

  claim never panics

  var parts = tax.per
  for rate in tax.rates { parts = try parts.checked_add(rate.parts) }

  parts
}

// Returns the taxes that the final prices include, and fills in what each included rule comes to.
fn included_taxes(
  prices: [Cents],
  rules: [Rule],
  edit amounts: [Cents],
  edit room: Workspace,
) -> List<IncludedTax> {
  spec turns = turns_of(rules, rules.size)

  require amounts.size == rules.size
  proved require prices.sum() <= Int.max_value() and are_checked(rules, prices.size)
  proved require room.fits(prices.size)
  claim are_the_included(result, prices, turns) and are_taken_fairly(prices, turns)
  claim result.sum(tax => tax.shares.sum()) == amount_taken(prices, turns)
  claim are_within(result, prices)
  claim every number, rule in rules {
    amounts[number]
      == if rule.action is :included_tax(_) {
        included_amount(prices, rules, number)
      } else {
        (old amounts)[number]
      }
  }

  claim never panics

  proof before_any_turn(prices, rules)
  if not rules.any(rule => rule.action is :included_tax(_)) { return [] }

  var nets = copy prices, included = List<IncludedTax>(), covered = List<Int>()
  for number, rule in rules {
    // The nets and the taxes are what the rates of the earlier rules made them.
    invariant has_taken(prices, turns_of(rules, number), nets, included) and room.fits(prices.size)

    if rule.action is :included_tax(tax) {
      _ = find_covered(rule.scope, prices.size, edit covered)
      spec so_far = Progress { prices, turns: turns_of(rules, number), scope: rule.scope }
      amounts[number] =
        take_rates(tax, covered, edit nets, edit included, edit room, proof_only(so_far))
    }
  }

  included
}

// Takes a rule's rates in turn, and returns what they come to.
fn take_rates(
  tax: IncludedRates,
  covered: [Int],
  edit nets: [Cents],
  edit included: List<IncludedTax>,
  edit room: Workspace,
  so_far: ProofOnly<Progress>,
) -> Cents {
  spec after = with_turns(so_far.turns, tax, so_far.scope, tax.rates.size)

  proved require is_ready(so_far, covered, nets, included) and divisor(tax, 0) <= Int.max_value()
  proved require room.fits(so_far.prices.size)
  claim room.fits(so_far.prices.size)
  claim has_taken(so_far.prices, after, nets, included)
  claim result == amount_taken(so_far.prices, after) - amount_taken(so_far.prices, so_far.turns)
  claim never panics

  proof what_is_taken(so_far.prices, so_far.turns, nets, included)
  var per = gross_parts(tax) else panic("the rule was checked"), amount = 0
  for at, rate in tax.rates {
    invariant per == divisor(tax, at) and 0 <= amount == (old nets).sum() - nets.sum()
    invariant has_taken(
      so_far.prices,
      with_turns(so_far.turns, tax, so_far.scope, at),
      nets,
      included,
    )

    spec now = Progress { ..so_far, turns: with_turns(so_far.turns, tax, so_far.scope, at) }
    fraction = Rate { parts: rate.parts, per, rounding: tax.rounding }
    amount += take_rate(
      rate.name,
      fraction,
      covered,
      edit nets,
      edit included,
      edit room,
      proof_only(now),
    )
    per -= rate.parts
  }

  amount
}

// Moves that fraction of the covered nets to the tax of this name, and returns what it comes to.
fn take_rate(
  name: Text,
  fraction: Rate,
  covered: [Int],
  edit nets: [Cents],
  edit included: List<IncludedTax>,
  edit room: Workspace,
  so_far: ProofOnly<Progress>,
) -> Cents {
  spec turn = Turn { name, rule: Rule { action: :percent_off(fraction), scope: so_far.scope } }

  proved require is_ready(so_far, covered, nets, included) and fraction.parts <= fraction.per
  proved require room.fits(so_far.prices.size)
  claim room.fits(so_far.prices.size)
  claim has_taken(so_far.prices, so_far.turns + [turn], nets, included)
  claim result == (old nets).sum() - nets.sum()
  claim never panics

  spec earlier_nets = nets
  spec earlier = included
  proof what_is_taken(so_far.prices, so_far.turns, nets, included)
  amount =
    share_out(:percent_off(fraction), nets, covered, edit room, proof_only(so_far.scope)) else never
  shares = room.shares[..covered.size]
  take_off(edit nets, covered, shares)
  collect_included(edit included, name, nets.size, covered, shares)
  proof one_more_turn(
    so_far.prices, so_far.turns, turn, covered, shares, earlier_nets, nets, earlier, included,
  )
  amount
}

// Does for an included tax what `collect` does for an added one, and also marks the items covered.
fn collect_included(
  edit included: List<IncludedTax>,
  name: Str,
  item_count: Size,
  covered: [Int],
  shares: [Cents],
) {
  require shares.size == covered.size
  proved require are_positions(covered, item_count)
  proved require every tax in included {
    tax.shares.size == item_count and tax.covers.size == item_count
  }

  proved require included.sum(tax => tax.shares.sum()) + shares.sum() <= Int.max_value()
  claim has_included(old included, included, name, covered, by_item(covered, shares, item_count))
  claim included.sum(tax => tax.shares.sum())
    == (old included).sum(tax => tax.shares.sum()) + shares.sum()
  claim never panics

  at = find_or_add(
    edit included,
    tax => tax.name == name,
    () => IncludedTax {
      name,
      shares: List<Cents>.filled(item_count, 0),
      covers: List.filled(item_count, false),
    },
  )

  edit collected = included[at]
  add_shares(edit collected.shares, covered, shares)

  spec before = collected.covers
  for done, item in covered {
    invariant every other, is_covered in collected.covers {
      is_covered == (before[other] or covered[..done].has(other))
    }

    collected.covers[item] = true
  }
}
