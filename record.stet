// What each item of an order cost, and how much of it has come back. Refunds need nothing else.

part proofs/record

import bytes { Bytes }
import crc
import ./cash {
  Leeway, cash_for, cash_left, drifts_no_further, is_cash_back, leeway_of, nearest_cash,
  nearest_rounding, uneven_count,
}
import ./ratio { Cents, Positive }

// One item. `price` is for its whole quantity, after discounts and before added taxes.
pub data Line { price: Cents, quantity: Positive, returned: Int = 0 }
  where 0 <= returned <= quantity

// One added tax, and how much of it was collected on each item.
pub data Tax { name: Text, shares: List<Cents> }

// One included tax, and how much of each item's price it is. `covers` says which items it's charged
// on, since a share of 0 doesn't tell an item at 0% from one that's left out.
pub data IncludedTax { name: Text, shares: List<Cents>, covers: List<Bool> }

// Money that was paid or refunded. `taxes` and `included` follow the record's lists of those names.
// `cash_rounding` is the cash less the total, and may be negative.
pub data Amounts {
  price: Cents,
  taxes: List<Cents>,
  included: List<IncludedAmount> = [],
  cash_rounding: Int = 0,
}

// How much of a price is one included tax, and the net of the items that it's charged on.
pub data IncludedAmount { amount: Cents, net: Cents }

// `drift` is the cash that has been refunded, less the totals. It's kept so that a refund needn't
// look at the other items. It's none with a step of 1, and in a record that a caller decoded from
// an older release's `bytes.encode`, until its next refund.
pub type Record {
  pub readonly lines: List<Line>,
  pub readonly taxes: List<Tax>,
  pub readonly included: List<IncludedTax> = [],
  pub readonly cash_step: Positive = 1,
  leeway: Leeway = Leeway {},
  drift: Int? = none,
}
  claim every tax in @taxes { tax.shares.size == @lines.size }
  claim @lines.sum(line => line.price) + @taxes.sum(tax => tax.shares.sum()) <= Int.max_value()
  // allow(slow-guard): the sizes are tested first, so the loops read each saved share only twice.
  claim are_within_prices(@included, @lines)
  claim if @cash_step == 1 {
    @leeway.uneven == 0 and @drift is none
  } else {
    checked_drift(@leeway, @lines, @taxes, @cash_step) is some(drift)
      and (@drift else drift) == drift
  }

pub Record is Equal
pub Record is Bytes

// How a record with no included tax and a cash step of 1 is saved. Releases from before included
// tax can load it, which they couldn't if it had a third field, even an empty one.
type ShortRecord { lines: List<Line>, taxes: List<Tax> }
  claim every tax in @taxes { tax.shares.size == @lines.size }
  claim @lines.sum(line => line.price) + @taxes.sum(tax => tax.shares.sum()) <= Int.max_value()

ShortRecord is Bytes

// How any other record with a cash step of 1 is saved, for the releases from before cash steps.
type SteplessRecord { lines: List<Line>, taxes: List<Tax>, included: List<IncludedTax> }
  claim every tax in @taxes { tax.shares.size == @lines.size }
  claim @lines.sum(line => line.price) + @taxes.sum(tax => tax.shares.sum()) <= Int.max_value()
  // allow(slow-guard): the sizes are tested first, so the loops read each saved share only twice.
  claim are_within_prices(@included, @lines)

SteplessRecord is Bytes

// How a record with a larger step is saved. Its drift follows from these fields, so that's worked
// out as it loads, whichever release saved it.
type CashRecord {
  lines: List<Line>,
  taxes: List<Tax>,
  included: List<IncludedTax>,
  cash_step: Positive,
  leeway: Leeway,
}
  claim every tax in @taxes { tax.shares.size == @lines.size }
  claim @lines.sum(line => line.price) + @taxes.sum(tax => tax.shares.sum()) <= Int.max_value()
  // allow(slow-guard): the sizes are tested first, so the loops read each saved share only twice.
  claim are_within_prices(@included, @lines)

CashRecord is Bytes

// In Stet's binary format, these start a record that has two fields, three and five.
const short_record_start: u8 = 0x82
const stepless_record_start: u8 = 0x83
const cash_record_start: u8 = 0x85

pub type RefundError = no_such_item(Int) | negative_quantity(Int) | too_many(Int)

RefundError is Shown {
  fn text(self) -> Text {
    match self {
      :no_such_item(item) => "the order has no item {item}"
      :negative_quantity(quantity) => "a quantity of {quantity} can't be returned"
      :too_many(remaining) => "the quantity is more than the {remaining} left to return"
    }
  }
}

pub data Damaged {}

Damaged is Shown {
  fn text(self) -> Text { "the bytes aren't an intact allocation record" }
}

pub fn Line.remaining(self) -> Int {
  claim @returned + result == @quantity

  @quantity - @returned
}

pub fn Amounts.total(self) -> Cents {
  claim result == @price + @taxes.sum()

  @price + @taxes.sum()
}

// Returns what the customer really hands over or gets back, which is a whole number of cash steps.
pub fn Amounts.cash(self) -> Cents {
  claim result - @cash_rounding == @price + @taxes.sum()

  @total() + @cash_rounding
}

// Returns the price less its included taxes.
pub fn Amounts.net(self) -> Cents {
  claim result + @included.sum(tax => tax.amount) == @price

  @price - @included.sum(tax => tax.amount)
}

// Whether each tax is only on items that it covers, and no item includes more tax than its price.
pub spec fn are_within_prices(included: [IncludedTax], lines: [Line]) -> Bool {
  (every tax in included {
    tax.shares.size == lines.size and tax.covers.size == lines.size
  })
    and (every tax in included {
      every item, share in tax.shares { share == 0 or tax.covers.get(item) == true }
    })
    and every item, line in lines { included.sum(tax => share_of(tax, item)) <= line.price }
}

pub spec fn share_of(tax: IncludedTax, item: Int) -> Int { tax.shares.get(item) else 0 }

pub spec fn is_charged_on(tax: IncludedTax, item: Int) -> Bool { tax.covers.get(item) == true }

// What these taxes leave of an item's price.
pub spec fn net_of(included: [IncludedTax], item: Int, price: Int) -> Int {
  price - included.sum(tax => share_of(tax, item))
}

// The net of the items that one of these taxes covers.
pub spec fn net_charged(included: [IncludedTax], tax: IncludedTax, lines: [Line]) -> Int {
  range_list(0, lines.size).sum(item => if is_charged_on(tax, item) {
    net_of(included, item, lines[item].price)
  } else {
    0
  })
}

// Whether `amounts` has all of each included tax, and all of the net that it's charged on.
pub spec fn are_paid(amounts: [IncludedAmount], included: [IncludedTax], lines: [Line]) -> Bool {
  amounts.size == included.size and every at, tax in included {
    amounts[at].amount == tax.shares.sum() and amounts[at].net == net_charged(included, tax, lines)
  }
}

// How much of an amount is due once `returned` of `quantity` has come back, to the nearest cent.
pub spec fn due(amount: Int, returned: Int, quantity: Int) -> Int {
  if quantity <= 0 { 0 } else { (2 * amount * returned + quantity) / (2 * quantity) }
}

// How much more of an amount is due when a further `quantity` of the line comes back.
pub spec fn newly_due(amount: Int, line: Line, quantity: Int) -> Int {
  due(amount, line.returned + quantity, line.quantity) - due(amount, line.returned, line.quantity)
}

// How much of the included tax at position `at` is due once `refunded` of an item's price has come
// back. It's in proportion to what the earlier taxes leave of the two.
pub spec fn included_due(
  included: [IncludedTax],
  at: Int,
  item: Int,
  price: Int,
  refunded: Int,
) -> Int {
  tax = included.get(at) else return 0
  earlier = included[..at]
  due(share_of(tax, item), net_due(earlier, item, price, refunded), net_of(earlier, item, price))
}

// What these taxes leave of `refunded`.
pub spec fn net_due(included: [IncludedTax], item: Int, price: Int, refunded: Int) -> Int {
  tax = included.last() else return refunded
  earlier = included[..included.size - 1]
  left = net_due(earlier, item, price, refunded)
  left - due(share_of(tax, item), left, net_of(earlier, item, price))
}

// Whether `amounts` has the increase in each included tax, and in the net that it's charged on,
// when a further `quantity` of the line comes back.
pub spec fn are_newly_due(
  amounts: [IncludedAmount],
  included: [IncludedTax],
  item: Int,
  line: Line,
  quantity: Int,
) -> Bool {
  before = due(line.price, line.returned, line.quantity)
  after = due(line.price, line.returned + quantity, line.quantity)
  net = net_due(included, item, line.price, after) - net_due(included, item, line.price, before)
  amounts.size == included.size
    and amounts.sum(tax => tax.amount) + net == after - before
    and net >= 0
    and every at, tax in amounts {
      tax.amount
          == included_due(included, at, item, line.price, after)
            - included_due(included, at, item, line.price, before)
        and tax.net == if is_charged_on(included[at], item) { net } else { 0 }
    }
}

pub spec fn order_cost(lines: [Line], taxes: [Tax]) -> Int {
  lines.sum(line => line.price) + taxes.sum(tax => tax.shares.sum())
}

// What hasn't been refunded yet of an item's price and added taxes.
pub spec fn total_left(taxes: [Tax], item: Int, line: Line) -> Int {
  amount_left(line.price, line) + taxes.sum(tax => amount_left(tax.shares.get(item) else 0, line))
}

spec fn amount_left(amount: Int, line: Line) -> Int {
  amount - due(amount, line.returned, line.quantity)
}

// Whether the leeway counts the uneven items, and leaves no more cash to pay back than was paid. It
// leaves all of that until something has come back.
spec fn is_leeway_of(leeway: Leeway, lines: [Line], taxes: [Tax], step: Positive) -> Bool {
  totals = totals_left(lines, taxes)
  paid = nearest_cash(order_cost(lines, taxes), step)
  left = cash_left(leeway, totals, step)
  leeway.uneven == uneven_count(totals, step)
    and left <= paid <= Int.max_value()
    and (left == paid or any line in lines { line.returned > 0 })
}

pub spec fn totals_left(lines: [Line], taxes: [Tax]) -> [Int] {
  range_list(0, lines.size).map(item => total_left(taxes, item, lines[item]))
}

// The cash that the customer paid and hasn't had back.
pub spec fn Record.cash_held(self) -> Int {
  cash_left(@leeway, totals_left(@lines, @taxes), @cash_step)
}

// The cash that's no longer held, less the part of the order's cost that's no longer left.
spec fn drift_of(leeway: Leeway, lines: [Line], taxes: [Tax], step: Positive) -> Int {
  totals = totals_left(lines, taxes)
  cost = order_cost(lines, taxes)
  (nearest_cash(cost, step) - cash_left(leeway, totals, step)) - (cost - totals.sum())
}

pub spec fn Record.cash_drift(self) -> Int {
  if @cash_step == 1 { 0 } else { drift_of(@leeway, @lines, @taxes, @cash_step) }
}

pub spec fn total_of(amounts: Amounts) -> Int { amounts.price + amounts.taxes.sum() }

pub spec fn cash_of(amounts: Amounts) -> Int { total_of(amounts) + amounts.cash_rounding }

// Whether a refund on this item has the right cash.
pub spec fn Record.is_cash_due(self, refund: Amounts, item: Int) -> Bool {
  totals = totals_left(@lines, @taxes)
  left = totals.get(item) else return false
  rest = totals.with_item_at(item, left - total_of(refund))
  is_cash_back(cash_of(refund), total_of(refund), @cash_held(), @cash_drift(), rest, @cash_step)
}

// Whether `reason` says what's wrong with a request. A missing item comes before a bad quantity.
pub spec fn is_true_reason(reason: RefundError, lines: [Line], item: Int, quantity: Int) -> Bool {
  has_item = 0 <= item < lines.size
  match reason {
    :no_such_item(named) => not has_item and named == item
    :negative_quantity(named) => has_item and named == quantity < 0
    :too_many(left) => has_item and left == lines[item].quantity - lines[item].returned < quantity
  }
}

// Returns a saved record's drift, or none if its leeway is impossible.
fn checked_drift(leeway: Leeway, lines: [Line], taxes: [Tax], step: Positive) -> Int? {
  proved require every tax in taxes { tax.shares.size == lines.size }
  proved require order_cost(lines, taxes) <= Int.max_value()
  claim (result is not none) == is_leeway_of(leeway, lines, taxes, step)
  claim if result is some(drift) { drift == drift_of(leeway, lines, taxes, step) }
  claim never panics
  claim terminates

  cost = cost_of(lines, taxes)
  paid = try cash_for(cost, step)

  spec totals = totals_left(lines, taxes)
  proof totals_left_are_bounded(lines, taxes)
  var spare = paid / step, uneven = 0, refunded = Int(cost)
  for item, line in lines {
    invariant spare == paid / step - totals[..item].sum(left => left / step)
    invariant spare >= -totals[..item].sum()
    invariant uneven == uneven_count(totals[..item], step)
    invariant refunded == cost - totals[..item].sum()

    left = unrefunded(taxes, item, line)
    spare -= left / step
    uneven += Int(left % step != 0)
    refunded -= left
  }

  if leeway.uneven != uneven or leeway.spare > spare { return none }
  if leeway.spare != spare and lines.all(line => line.returned == 0) { return none }
  (spare - leeway.spare) * step - refunded
}

// Record's claim needs this to be known to return, which the prover sees of loops and not of `sum`.
fn cost_of(lines: [Line], taxes: [Tax]) -> Cents {
  proved require order_cost(lines, taxes) <= Int.max_value()
  claim result == order_cost(lines, taxes)
  claim never panics
  claim terminates

  var total = 0
  for at, line in lines {
    invariant total == lines[..at].sum(earlier => earlier.price)

    total += line.price
  }

  for at, tax in taxes {
    invariant total == order_cost(lines, taxes[..at])

    prove total + tax.shares.sum() == order_cost(lines, taxes[..at + 1]) <= order_cost(lines, taxes)
    total += tax.shares.sum()
  }

  total
}

internal fn record_of(
  take lines: List<Line>,
  take taxes: List<Tax>,
  take included: List<IncludedTax> = [],
  cash_step: Positive = 1,
) -> Record {
  require every tax in taxes { tax.shares.size == lines.size }
  proved require lines.sum(line => line.price) + taxes.sum(tax => tax.shares.sum())
    <= Int.max_value()
  proved require are_within_prices(included, lines)
  proved require every line in lines { line.returned == 0 }
  proved require nearest_cash(order_cost(lines, taxes), cash_step) <= Int.max_value()
  claim result.lines == lines and result.taxes == taxes and result.included == included
  claim result.cash_step == cash_step
  claim never panics

  if cash_step == 1 { return Record { lines, taxes, included } }
  proof totals_left_are_bounded(lines, taxes)
  totals = List.filled_by(lines.size, item => unrefunded(taxes, item, lines[item]))
  prove totals == totals_left(lines, taxes)
  Record { lines, taxes, included, cash_step, leeway: leeway_of(totals, cash_step), drift: 0 }
}

// Returns what the customer paid for the order. Refunds don't change it.
pub fn Record.paid(self) -> Amounts {
  claim result.price == @lines.sum(line => line.price) and result.taxes.size == @taxes.size
  claim every at, tax in @taxes { result.taxes[at] == tax.shares.sum() }
  claim are_paid(result.included, @included, @lines)
  claim result.included.sum(tax => tax.amount) <= result.price
  claim total_of(result) == order_cost(@lines, @taxes)
  claim cash_of(result) == nearest_cash(total_of(result), @cash_step) <= Int.max_value()
  claim never panics

  var amounts = Amounts {
    price: @lines.sum(line => line.price),
    taxes: @taxes.map(tax => tax.shares.sum()),
    included: included_paid(@included, @lines),
  }

  prove amounts.taxes.sum() == @taxes.sum(tax => tax.shares.sum())
  amounts.cash_rounding = nearest_rounding(amounts.total(), @cash_step)
  amounts
}

fn included_paid(included: [IncludedTax], lines: [Line]) -> List<IncludedAmount> {
  proved require are_within_prices(included, lines)
  proved require lines.sum(line => line.price) <= Int.max_value()
  claim are_paid(result, included, lines)
  claim result.sum(tax => tax.amount) <= lines.sum(line => line.price)
  claim never panics

  if included.is_empty() { return [] }

  proof included_is_within_total(included, lines)
  nets = nets_of(included, lines)
  prove every tax in included { tax.shares.sum() <= Int.max_value() }
  amounts = included.map(tax => IncludedAmount {
    amount: tax.shares.sum(),
    net: covered_sum(nets, tax.covers),
  })

  prove amounts.sum(tax => tax.amount) == included.sum(tax => tax.shares.sum())
  prove every at, tax in included { amounts[at].net == net_charged(included, tax, lines) } by {
    sum_same(
      range_list(0, lines.size),
      item => if tax.covers[item] { nets[item] } else { 0 },
      item => if is_charged_on(tax, item) { net_of(included, item, lines[item].price) } else { 0 },
    )
  }

  amounts
}

fn nets_of(included: [IncludedTax], lines: [Line]) -> List<Cents> {
  proved require are_within_prices(included, lines)
  claim result.size == lines.size and result.sum() <= lines.sum(line => line.price)
  claim every item, net in result { net == net_of(included, item, lines[item].price) }
  claim never panics

  var nets = List<Cents>()
  for item, line in lines {
    invariant nets.sum() <= lines[..item].sum(earlier => earlier.price)

    prove included.sum(tax => tax.shares[item]) == included.sum(tax => share_of(tax, item))
    nets.push(line.price - included.sum(tax => tax.shares[item]))
  }

  nets
}

fn covered_sum(nets: [Cents], covers: [Bool]) -> Cents {
  require covers.size == nets.size
  proved require nets.sum() <= Int.max_value()
  claim result == range_list(0, nets.size).sum(item => if covers[item] { nets[item] } else { 0 })
  claim never panics

  var sum = 0
  for item, net in nets {
    invariant 0 <= sum <= nets[..item].sum()

    if covers[item] { sum += net }
  }

  sum
}

// Returns what `refund` would pay, and changes nothing.
pub fn Record.quote(self, item: Int, quantity: Int) -> Amounts fails RefundError {
  claim succeeds == (0 <= item < @lines.size and 0 <= quantity <= @lines[item].remaining())
  claim if succeeds {
    result.price == newly_due(@lines[item].price, @lines[item], quantity)
      and result.taxes.size == @taxes.size
      and every at, tax in @taxes {
        result.taxes[at] == newly_due(tax.shares[item], @lines[item], quantity)
      }
  }

  claim if succeeds {
    are_newly_due(result.included, @included, item, @lines[item], quantity)
  }

  claim if succeeds { result.included.sum(tax => tax.amount) <= result.price }
  claim if succeeds {
    @is_cash_due(result, item) and 0 <= cash_of(result) <= @cash_held()
  }

  claim if succeeds {
    total_of(result) <= total_left(@taxes, item, @lines[item]) <= Int.max_value()
  }

  claim if fails reason { is_true_reason(reason, @lines, item, quantity) }
  claim never panics
  claim terminates

  line = @lines.get(item) else fail :no_such_item(item)
  if quantity < 0 { fail :negative_quantity(quantity) }
  if quantity > line.remaining() { fail :too_many(line.remaining()) }

  var amounts = Amounts {
    price: portion(line.price, line, quantity),
    taxes: @taxes.map(tax => portion(tax.shares[item], line, quantity)),
    included: included_portions(@included, item, line, quantity),
  }

  proof refund_comes_off_its_item(@lines, @taxes, item, quantity, amounts)
  proof totals_left_are_bounded(@lines, @taxes)
  prove total_of(amounts) <= total_left(@taxes, item, line) <= Int.max_value()
  if @cash_step > 1 { amounts.cash_rounding = @round_cash(item, amounts.total()).0 }
  proof if @cash_step == 1 {
    cash.step_of_one_settles(totals_left(@lines, @taxes), item, total_of(amounts))
  }

  amounts
}

// Takes back `quantity` of the item at position `item`, and returns what to pay the customer.
pub fn Record.refund(edit self, item: Int, quantity: Int) -> Amounts fails RefundError {
  spec lines = old @lines

  claim succeeds == (0 <= item < lines.size and 0 <= quantity <= lines[item].remaining())
  claim if succeeds { result == (old self).quote(item, quantity) }
  claim if fails reason { is_true_reason(reason, lines, item, quantity) }
  claim @taxes == old @taxes and @included == old @included and @cash_step == old @cash_step
  claim if fails {
    self == old self
  } else {
    @cash_held() == (old self).cash_held() - cash_of(result)
  }

  claim if succeeds {
    @cash_drift() == (old self).cash_drift() + result.cash_rounding
  }

  claim drifts_no_further((old self).cash_drift(), @cash_drift(), @cash_step)

  claim @lines
    == if fails {
      lines
    } else {
      lines.with_item_at(item, Line { ..lines[item], returned: lines[item].returned + quantity })
    }

  claim never panics
  claim terminates

  amounts = @quote(item, quantity)
  proof refund_comes_off_its_item(@lines, @taxes, item, quantity, amounts)
  proof totals_left_are_bounded(@lines, @taxes)
  proof if @cash_step == 1 {
    cash.step_of_one_settles(totals_left(@lines, @taxes), item, total_of(amounts))
  }

  if @cash_step > 1 {
    drift = @current_drift() + amounts.cash_rounding
    @leeway = @round_cash(item, amounts.total()).1
    @drift = drift
  }

  @lines[item].returned += quantity

  // The totals left fall by the refund's total and the cash held by its cash, so the drift follows.
  prove order_cost(@lines, @taxes) == order_cost(lines, @taxes)
  prove totals_left(@lines, @taxes).sum() == totals_left(lines, @taxes).sum() - total_of(amounts)
  prove @cash_step == 1
    or cash_left(@leeway, totals_left(@lines, @taxes), @cash_step)
      == (old self).cash_held() - cash_of(amounts)
  prove @cash_step == 1
    or drift_of(@leeway, @lines, @taxes, @cash_step)
      == drift_of(old @leeway, lines, @taxes, @cash_step) + amounts.cash_rounding
  amounts
}

// Returns the cash rounding for a refund of `total` on an item, and the leeway after it.
fn Record.round_cash(self, item: Size, total: Cents) -> (Int, Leeway) {
  spec totals = totals_left(@lines, @taxes)
  spec rest = totals.with_item_at(item, totals[item] - total)

  proved require @cash_step > 1 and item < @lines.size and total <= totals[item]
  claim is_cash_back(total + result.0, total, @cash_held(), @cash_drift(), rest, @cash_step)
  claim drifts_no_further(@cash_drift(), @cash_drift() + result.0, @cash_step)
  claim result.1.uneven == uneven_count(rest, @cash_step)
  claim cash_left(result.1, rest, @cash_step) == @cash_held() - (total + result.0)
  claim 0 <= total + result.0 <= @cash_held()
  claim never panics

  proof totals_left_are_bounded(@lines, @taxes)
  drift = @current_drift()
  rounded = @leeway.round(total, unrefunded(@taxes, item, @lines[item]), drift, @cash_step)
  proof cash.rounding_settles(
    @leeway,
    rounded.1,
    total + rounded.0,
    total,
    drift,
    totals,
    item,
    @cash_step,
  )
  rounded
}

fn Record.current_drift(self) -> Int {
  proved require @cash_step > 1
  claim result == @cash_drift()
  claim never panics

  @drift else checked_drift(@leeway, @lines, @taxes, @cash_step) else never
}

fn unrefunded(taxes: [Tax], item: Size, line: Line) -> Cents {
  proved require every tax in taxes { item < tax.shares.size }
  proved require total_left(taxes, item, line) <= Int.max_value()
  claim result == total_left(taxes, item, line)
  claim never panics

  var total = portion(line.price, line, line.remaining())
  for at, tax in taxes {
    invariant total == total_left(taxes[..at], item, line)

    proof total_left_grows(taxes, at + 1, item, line)
    total += portion(tax.shares[item], line, line.remaining())
  }

  total
}

// Returns the part of `amount` that's due for the next `quantity` of a line. It's the running total
// that's rounded, and not the portion, so each portion makes up for the error of those before it.
fn portion(amount: Cents, line: Line, quantity: Int) -> Cents {
  require 0 <= quantity <= line.quantity - line.returned
  claim result == newly_due(amount, line, quantity)

  after = running_total(amount, line.returned + quantity, line.quantity)
  after - running_total(amount, line.returned, line.quantity)
}

// Returns the included taxes that are due for the next `quantity` of a line. They follow the money
// and not the quantity, or a portion that pays nothing could still return a cent of tax. Each takes
// its part of what the earlier ones leave, so together they never come to more than is paid.
fn included_portions(
  included: [IncludedTax],
  item: Size,
  line: Line,
  quantity: Int,
) -> List<IncludedAmount> {
  require 0 <= quantity <= line.quantity - line.returned
  proved require every tax in included { item < tax.shares.size and item < tax.covers.size }
  proved require net_of(included, item, line.price) >= 0
  claim are_newly_due(result, included, item, line, quantity)
  claim never panics

  if included.is_empty() { return [] }

  // What the taxes so far leave of the price, and of what's been refunded before and after this.
  var price = line.price
  var before = running_total(price, line.returned, line.quantity)
  var after = running_total(price, line.returned + quantity, line.quantity)

  spec first = before
  spec last = after
  var amounts = List<Cents>()
  for at, tax in included {
    invariant 0 <= before <= after <= price and price == net_of(included[..at], item, line.price)
    invariant before == net_due(included[..at], item, line.price, first)
    invariant after == net_due(included[..at], item, line.price, last)
    invariant amounts.size == at and amounts.sum() + after - before == last - first
    invariant every earlier, amount in amounts {
      amount
        == included_due(included, earlier, item, line.price, last)
          - included_due(included, earlier, item, line.price, first)
    }

    share = tax.shares[item]
    proof due_follows_money(share, before, after, price)
    tax_before = if price == 0 { 0 } else { running_total(share, before, price) }
    tax_after = if price == 0 { 0 } else { running_total(share, after, price) }
    amounts.push(tax_after - tax_before)
    price -= share
    before -= tax_before
    after -= tax_after
  }

  List.filled_by(included.size, at => IncludedAmount {
    amount: amounts[at],
    net: if included[at].covers[item] { after - before } else { 0 },
  })
}

fn running_total(amount: Cents, returned: Int, quantity: Positive) -> Cents {
  require 0 <= returned <= quantity
  claim result == due(amount, returned, quantity)

  amount.mul_div(returned, quantity, :half_up) else never
}

// Returns the record in Stet's binary format, followed by a CRC-32C, lowest byte first. Without the
// checksum, a flipped bit would usually still load, and refund the wrong amount.
pub fn Record.to_bytes(self) -> List<u8> {
  var saved = if @drift is not none {
    bytes.encode(CashRecord {
      lines: @lines,
      taxes: @taxes,
      included: @included,
      cash_step: @cash_step,
      leeway: @leeway,
    })
  } else if @cash_step > 1 {
    // Its drift isn't known yet, and this form loads as the very same record.
    bytes.encode(self)
  } else if @included.is_empty() {
    bytes.encode(ShortRecord { lines: @lines, taxes: @taxes })
  } else {
    bytes.encode(SteplessRecord { lines: @lines, taxes: @taxes, included: @included })
  }

  saved.put_le32(crc.crc32c(0, saved))
  saved
}

pub fn Record.from_bytes(saved: [u8]) -> Record fails Damaged {
  // No record loads without its checksum, however large it is.
  claim if succeeds {
    saved.size >= 4 and saved.le32(saved.size - 4) == crc.crc32c(0, saved[..saved.size - 4])
  }

  claim never panics

  if saved.size < 4 { fail Damaged {} }
  body = saved[..saved.size - 4]
  if saved.le32(body.size) != crc.crc32c(0, body) { fail Damaged {} }

  // Record's own reader takes every form, but a value is only proved to load as the type that saved
  // it.
  if body.first() == short_record_start {
    ShortRecord { lines, taxes } = bytes.try_decode<ShortRecord>(body) else fail Damaged {}
    return Record { lines, taxes }
  }

  if body.first() == stepless_record_start {
    SteplessRecord { lines, taxes, included } = bytes.try_decode<SteplessRecord>(body)
      else fail Damaged {}
    return Record { lines, taxes, included }
  }

  if body.first() == cash_record_start {
    CashRecord { lines, taxes, included, cash_step, leeway } = bytes.try_decode<CashRecord>(body)
      else fail Damaged {}
    if cash_step > 1 {
      drift = checked_drift(leeway, lines, taxes, cash_step) else fail Damaged {}
      return Record { lines, taxes, included, cash_step, leeway, drift }
    }
  }

  bytes.try_decode<Record>(body) else fail Damaged {}
}
