// Laws about several calls, and at the end, the terms that they use. This file is only here for its
// proofs, and users can't import it.
//
// A function that takes `requests` makes each of those refunds in turn, on a new record, and skips
// any that's refused. So its claims cover every series of refunds.

part proofs/proved, proofs/paid_back

import ./cash { nearest_cash, nearest_settles_at_first }
import ./pricing {
  are_the_taxes, is_spread_fairly, is_valid, name_covers, order_total, prices_left, rule_shares,
  tax_collected, tax_names, taxes_charged, turns_of, with_turns,
}
import ./record {
  Amounts, IncludedTax, Line, Record, Tax, are_within_prices, cash_held_is_bounded, cash_of, due,
  included_due, is_charged_on, net_charged, net_due, net_of, new_record_holds_all_the_cash,
  order_cost, share_of, total_of, totals_left, totals_left_are_bounded,
}
import ./refunds { Cents, Item, Positive, RefundError, Rule, allocate }

pub data Request { item: Int, quantity: Int }

// An item that no discount lists costs just what it did. No law here is stated in pricing.stet's
// definitions, so none can share a mistake in those.
pub proof fn unlisted_item_keeps_its_price(
  items: [Item],
  rules: [Rule],
  item: Size,
  step: Positive,
) {
  require item < items.size
  require every rule in rules {
    rule.action is :tax(_, _) | :included_tax(_) or leaves_out(rule, item)
  }

  claim if allocate(items, rules, step) returns sale {
    sale.record.lines[item].price == items[item].price
  }

  if allocate(items, rules, step) returns _ {
    prove every done in 0..=rules.size {
      prices_left(items, rules, done)[item] == items[item].price
    } by {
      price_is_kept(items, rules, item, done)
    }
  }
}

// An item is never charged a tax unless a rule with that very name covers it.
pub proof fn unlisted_item_is_not_taxed(
  items: [Item],
  rules: [Rule],
  item: Size,
  name: Text,
  step: Positive,
) {
  require item < items.size
  require every rule in rules {
    if rule.action is :tax(other, _) and other == name { leaves_out(rule, item) }
  }

  claim if allocate(items, rules, step) returns sale {
    every tax in sale.record.taxes { tax.name != name or tax.shares[item] == 0 }
  }

  if allocate(items, rules, step) returns _ {
    prove every done in 0..=rules.size { tax_collected(items, rules, done, name, item) == 0 }
  }
}

// An item never includes a tax, or counts in its net, unless a rate of that name covers it.
pub proof fn unlisted_item_includes_no_tax(
  items: [Item],
  rules: [Rule],
  item: Size,
  name: Text,
  step: Positive,
) {
  require item < items.size
  require every rule in rules {
    if rule.action is :included_tax(tax) and tax.rates.any(rate => rate.name == name) {
      leaves_out(rule, item)
    }
  }

  claim if allocate(items, rules, step) returns sale {
    every tax in sale.record.included {
      tax.name != name or (tax.shares[item] == 0 and not tax.covers[item])
    }
  }

  name_leaves_out(rules, rules.size, item, name)
}

// An order is accepted without its included rules too, and has the same prices and added taxes.
// Those are all that the total of a payment or a refund depends on. Its cash also depends on the
// cash that's held and on the drift, which are the same too.
pub proof fn included_tax_changes_no_payment(
  items: [Item],
  rules: [Rule],
  bare: [Rule],
  step: Positive,
) {
  require bare == rules.filter(rule => rule.action is not :included_tax(_))
  claim if allocate(items, rules, step) returns sale {
    allocate(items, bare, step) returns other
      and other.record.lines == sale.record.lines
      and other.record.taxes == sale.record.taxes
      and other.record.cash_held() == sale.record.cash_held()
      and other.record.cash_drift() == sale.record.cash_drift()
  }

  if allocate(items, rules, step) returns sale {
    bare_rules_keep_up(items, rules, bare, rules.size)
    prove kept(rules, rules.size) == bare.size
    prove order_total(items, bare, bare.size) == order_total(items, rules, rules.size)
    if allocate(items, bare, step) returns other {
      taxes_are_the_same(items, rules, bare, sale.record.taxes, other.record.taxes)
    }
  }
}

// An order with a cash step is accepted without it too, and has the same prices and taxes.
pub proof fn cash_step_changes_no_price(items: [Item], rules: [Rule], step: Positive) {
  claim if allocate(items, rules, step) returns sale {
    allocate(items, rules) returns other
      and other.rule_amounts == sale.rule_amounts
      and are_alike(other.record, sale.record)
  }

  if allocate(items, rules, step) returns sale and allocate(items, rules) returns other {
    taxes_are_the_same(items, rules, rules, sale.record.taxes, other.record.taxes)
  }
}

// Records with the same prices and taxes were paid the same but for the cash, whatever their steps.
pub proof fn cash_step_changes_no_payment(record: Record, other: Record) {
  require are_alike(record, other)
  claim Amounts { ..record.paid(), cash_rounding: 0 }
    == Amounts { ..other.paid(), cash_rounding: 0 }
}

// Records with the same prices and taxes refund the same but for the cash, whatever their steps.
// The refund leaves them alike, so this goes for any series of refunds.
pub fn refund_both(
  edit record: Record,
  edit other: Record,
  request: Request,
) -> (Amounts?, Amounts?) {
  proved require are_alike(record, other)
  claim are_alike(record, other) and (result.0 is none) == (result.1 is none)
  claim if result.0 is some(first) and result.1 is some(second) {
    Amounts { ..first, cash_rounding: 0 } == Amounts { ..second, cash_rounding: 0 }
  }

  first: Amounts? = record.refund(request.item, request.quantity) catch _ { none }
  second: Amounts? = other.refund(request.item, request.quantity) catch _ { none }
  (first, second)
}

// The prices refunded never come to more than the price that was paid, and come to exactly that
// once everything is back.
pub fn price_paid_back(edit record: Record, requests: [Request]) -> Int {
  spec lines = (old record).lines

  proved require every line in record.lines { line.returned == 0 }
  claim result <= (old record).paid().price
  claim if is_all_back(record) { result == (old record).paid().price }
  claim if asks_for_everything(requests, lines) { result == (old record).paid().price }
  claim has_granted(lines, requests, record.lines)

  var sum = 0
  for done, request in requests {
    invariant sum == record.lines.sum(line => due(line.price, line.returned, line.quantity))
    invariant record.lines.sum(line => line.price) == (old record).lines.sum(line => line.price)
    invariant has_granted(lines, requests[..done], record.lines)

    refund = record.refund(request.item, request.quantity) catch _ { continue }
    sum += refund.price
  }

  prove every line in record.lines { due(line.price, line.returned, line.quantity) <= line.price }
  proof everything_comes_back(lines, requests, record.lines)
  sum
}

// The refunds of an added tax never come to more than was collected, and come to exactly that once
// everything is back.
pub fn tax_paid_back(edit record: Record, requests: [Request], tax: Size) -> Int {
  spec lines = (old record).lines

  proved require every line in record.lines { line.returned == 0 }
  proved require tax < record.taxes.size
  claim result <= (old record).paid().taxes[tax]
  claim if is_all_back(record) { result == (old record).paid().taxes[tax] }
  claim if asks_for_everything(requests, lines) { result == (old record).paid().taxes[tax] }

  spec shares = record.taxes[tax].shares
  var sum = 0
  for done, request in requests {
    // No refund changes the shares, so the sum only follows what has come back.
    invariant record.taxes == (old record).taxes and record.lines.size == shares.size
    invariant sum == tax_due(shares, record.lines)

    // This is what ties the record to the requests, for the last claim.
    invariant has_granted(lines, requests[..done], record.lines)

    spec before = record.lines
    refund = record.refund(request.item, request.quantity) catch _ { continue }

    // Only the refunded item's term changes. Without this step, the proof takes a long search.
    proof sum_differs_at(
      range_list(0, before.size),
      request.item,
      at => due(shares[at], record.lines[at].returned, record.lines[at].quantity),
      at => due(shares[at], before[at].returned, before[at].quantity),
    )
    sum += refund.taxes[tax]
  }

  proof tax_due_is_bounded(shares, record.lines)
  proof everything_comes_back(lines, requests, record.lines)
  sum
}

// The totals refunded never come to more than the total that was paid, and come to exactly that
// once everything is back. None of them overflows.
pub fn total_paid_back(edit record: Record, requests: [Request]) -> Int {
  spec lines = (old record).lines

  proved require every line in record.lines { line.returned == 0 }
  claim result <= total_paid(old record)
  claim if asks_for_everything(requests, lines) { result == total_paid(old record) }
  claim never panics

  spec taxes = record.taxes
  var sum = 0
  proof nothing_is_due_at_first(taxes, lines)
  for done, request in requests {
    invariant record.taxes == taxes
    invariant sum == total_due(taxes, record.lines)
    invariant record.lines.sum(line => line.price) == lines.sum(line => line.price)
    invariant has_granted(lines, requests[..done], record.lines)

    spec before = record.lines
    refund = record.refund(request.item, request.quantity) catch _ { continue }
    proof taxes_due_grow(taxes, before, record.lines, request.item, refund.taxes)
    proof total_due_is_bounded(taxes, record.lines)
    prove sum >= 0 by { total_due_is_bounded(taxes, before) }
    prove sum + refund.price + refund.taxes.sum() == total_due(taxes, record.lines)
    sum += total_handed(refund)
  }

  proof total_due_is_bounded(taxes, record.lines)
  proof everything_comes_back(lines, requests, record.lines)
  sum
}

// The cash refunded never comes to more than the cash that was paid, and comes to exactly that once
// everything is back.
pub fn cash_paid_back(edit record: Record, requests: [Request]) -> Int {
  spec lines = (old record).lines

  proved require every line in record.lines { line.returned == 0 }
  claim result <= cash_paid(old record)
  claim if asks_for_everything(requests, lines) { result == cash_paid(old record) }
  claim never panics

  spec paid = record.cash_held()
  var sum = 0
  proof new_record_holds_all_the_cash(record)
  proof cash_held_is_bounded(record)
  for done, request in requests {
    invariant sum >= 0 and sum + record.cash_held() == paid
    invariant has_granted(lines, requests[..done], record.lines)

    refund = record.refund(request.item, request.quantity) catch _ { continue }
    sum += cash_handed(refund)
  }

  proof cash_held_is_bounded(record)
  proof everything_comes_back(lines, requests, record.lines)
  sum
}

// However much the customer keeps, the cash that they've had is less than a step from the totals of
// what they've brought back. Returns the cash, and then the totals.
pub fn cash_and_total_paid_back(edit record: Record, requests: [Request]) -> (Int, Int) {
  spec step = (old record).cash_step

  proved require every line in record.lines { line.returned == 0 }
  claim -step < result.0 - result.1 < step

  var cash = 0, total = 0
  proof new_record_holds_all_the_cash(record)
  for request in requests {
    // The gap is the record's drift, which starts at 0, and no refund takes that to a whole step.
    invariant record.cash_step == step and -step < cash - total < step
    invariant cash - total == record.cash_drift()

    refund = record.refund(request.item, request.quantity) catch _ { continue }
    cash += refund.cash()
    total += refund.total()
  }

  (cash, total)
}

// The refunds of an included tax, and of the net that it's charged on, never come to more than was
// paid, and come to exactly that once everything is back. Returns the tax, and then the net.
pub fn included_paid_back(edit record: Record, requests: [Request], tax: Size) -> (Int, Int) {
  spec lines = (old record).lines
  spec included = (old record).included

  proved require every line in record.lines { line.returned == 0 }
  proved require tax < record.included.size
  claim result.0 <= (old record).paid().included[tax].amount
  claim result.1 <= (old record).paid().included[tax].net
  claim if asks_for_everything(requests, lines) {
    result.0 == (old record).paid().included[tax].amount
      and result.1 == (old record).paid().included[tax].net
  }

  var amount = 0, net = 0
  proof included_back_is_bounded(included, tax, lines)
  for request in requests {
    invariant amount == included_back(included, tax, record.lines)
    invariant net == net_back(included, tax, record.lines)

    spec before = record.lines
    refund = record.refund(request.item, request.quantity) catch _ { continue }
    proof included_back_grows(included, tax, before, record.lines, request.item)
    amount += refund.included[tax].amount
    net += refund.included[tax].net
  }

  proof included_back_is_bounded(included, tax, record.lines)
  proof everything_comes_back(lines, requests, record.lines)
  prove net_charged(included, included[tax], record.lines)
    == net_charged(included, included[tax], lines)
  (amount, net)
}

// A payment's net and included taxes add up to its price, and the net is never below zero.
pub fn net_paid(record: Record) -> Cents {
  claim result + record.paid().included.sum(tax => tax.amount) == record.paid().price
  claim never panics

  record.paid().net()
}

// A refund's net and included taxes add up to its price, and the net is never below zero.
pub fn net_paid_back(edit record: Record, request: Request) -> Cents fails RefundError {
  claim if (old record).quote(request.item, request.quantity) returns quoted {
    succeeds and result + quoted.included.sum(tax => tax.amount) == quoted.price
  }

  claim never panics

  record.refund(request.item, request.quantity).net()
}

// What the customer is charged is every price and every tax, and it never overflows.
pub fn total_paid(record: Record) -> Int {
  claim result == record.lines.sum(line => line.price) + record.taxes.sum(tax => tax.shares.sum())
  claim never panics

  paid = record.paid()
  paid.total()
}

// The cash that the customer is charged is the step that's nearest to the total. Halfway goes up.
pub fn cash_paid(record: Record) -> Cents {
  claim result % record.cash_step == 0
  claim -record.cash_step
    < 2 * (result - order_cost(record.lines, record.taxes))
    <= record.cash_step
  claim result == nearest_cash(order_cost(record.lines, record.taxes), record.cash_step)
  claim never panics

  record.paid().cash()
}

// A refund's cash is a whole number of steps, and less than a step from its total. In an order's
// first refund, it's the nearest step.
pub fn cash_quoted(record: Record, request: Request) -> Cents fails RefundError {
  spec step = record.cash_step

  claim if record.quote(request.item, request.quantity) returns quoted {
    succeeds and result % step == 0 and -step < result - total_of(quoted) < step
  }

  claim if record.quote(request.item, request.quantity) returns quoted
      and every line in record.lines { line.returned == 0 } {
    succeeds and result == nearest_cash(total_of(quoted), step)
  }

  claim never panics

  quoted = record.quote(request.item, request.quantity)
  proof new_record_holds_all_the_cash(record)
  proof totals_left_are_bounded(record.lines, record.taxes)
  proof nearest_settles_at_first(
    totals_left(record.lines, record.taxes),
    request.item,
    total_of(quoted),
    step,
  )
  quoted.cash()
}

// What has been refunded of an amount is never over half a cent from the exact proportion.
pub proof fn due_is_nearest(amount: Int, returned: Int, quantity: Int) {
  require amount >= 0, 0 <= returned <= quantity, quantity > 0
  claim -quantity < 2 * (due(amount, returned, quantity) * quantity - amount * returned) <= quantity
}

// A record that's saved loads as the very same record.
pub proof fn saved_record_loads(record: Record) {
  claim Record.from_bytes(record.to_bytes()) == record
}

spec fn are_alike(record: Record, other: Record) -> Bool {
  record.lines == other.lines and record.taxes == other.taxes and record.included == other.included
}

spec fn leaves_out(rule: Rule, item: Int) -> Bool {
  rule.scope is :only(chosen) and not chosen.has(item)
}

// Whether the requests are for each item's whole quantity, in any order and portions.
spec fn asks_for_everything(requests: [Request], lines: [Line]) -> Bool {
  (every request in requests { request.quantity >= 0 })
    and every item, line in lines { asked_for(requests, item) == line.quantity }
}

spec fn asked_for(requests: [Request], item: Int) -> Int {
  requests.sum(request => if request.item == item { request.quantity } else { 0 })
}

// How much of an item the requests bring back. Each is granted if that much remains at its turn.
spec fn granted(requests: [Request], item: Int, bought: Int) -> Int {
  request = requests.last() else return 0
  before = granted(requests[..requests.size - 1], item, bought)
  is_granted = request.item == item and 0 <= request.quantity <= bought - before
  before + if is_granted { request.quantity } else { 0 }
}

spec fn has_granted(before: [Line], requests: [Request], after: [Line]) -> Bool {
  after.size == before.size and every item, line in after {
    line.quantity == before[item].quantity
      and line.returned == granted(requests, item, line.quantity)
  }
}

spec fn is_all_back(record: Record) -> Bool {
  every line in record.lines { line.returned == line.quantity }
}
