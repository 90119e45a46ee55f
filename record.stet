// What each item of an order cost, and how much of it has come back. Refunds need nothing else.

part record/terms, record/payment, record/refund, record/rounding, record/saving, proofs/record

import bytes { Bytes }
import crc
import ./cash {
  Leeway, Rounded, cash_for, cash_left, drifts_no_further, is_cash_back, leeway_of, nearest_cash,
  nearest_rounding, uneven_count,
}
import ./ratio { Cents, Positive }

// One item. `price` is for its whole quantity, after discounts and before added taxes.
pub data Line { price: Cents, quantity: Positive, returned: Int = 0 }
  where 0 <= returned <= quantity

// One added tax, and how much of it was collected on each item.
pub data Tax { name: Text, shares: List<Cents> }

// One included tax, and how much of each item's price it is. `covers` says which items it's charged
// on, since a share of 0 doesn't tell an item at 0% from one that's left out.
pub data IncludedTax { name: Text, shares: List<Cents>, covers: List<Bool> }

// Money that was paid or refunded. `taxes` and `included` follow the record's lists of those names.
// `cash_rounding` is the cash less the total, and may be negative.
pub data Amounts {
  price: Cents,
  taxes: List<Cents>,
  included: List<IncludedAmount> = [],
  cash_rounding: Int = 0,
}

// How much of a price is one included tax, and the net of the items that it's charged on.
pub data IncludedAmount { amount: Cents, net: Cents }

// `drift` is the cash that has been refunded, less the totals. It's kept so that a refund needn't
// look at the other items. Read it through `kept_drift`, which says why it may be missing.
//
// Callers save this type, and their saved/ has a copy of its fields, its claims and the code that
// those call: `checked_drift`, `cost_of`, `unrefunded`, `portion`, `running_total` and what they
// use. After any edit to those, even a new name, each such caller has to run `stet accept`. Moving
// one between this module's parts is safe.
pub type Record {
  pub readonly lines: List<Line>,
  pub readonly taxes: List<Tax>,
  pub readonly included: List<IncludedTax> = [],
  pub readonly cash_step: Positive = 1,
  leeway: Leeway = Leeway {},
  drift: Int? = none,
}
  claim every tax in @taxes { tax.shares.size == @lines.size }
  claim @lines.sum(line => line.price) + @taxes.sum(tax => tax.shares.sum()) <= Int.max_value()
  // allow(slow-guard): the sizes are tested first, so the loops read each saved share only twice.
  claim are_within_prices(@included, @lines)
  claim if @cash_step == 1 {
    @leeway.uneven == 0 and @drift is none
  } else {
    checked_drift(@leeway, @lines, @taxes, @cash_step) is some(drift)
      and (@drift else drift) == drift
  }

pub Record is Equal
pub Record is Bytes

pub type RefundError = no_such_item(Int) | negative_quantity(Int) | too_many(Int)

RefundError is Shown {
  fn text(self) -> Text {
    match self {
      :no_such_item(item) => "the order has no item {item}"
      :negative_quantity(quantity) => "a quantity of {quantity} can't be returned"
      :too_many(remaining) => "the quantity is more than the {remaining} left to return"
    }
  }
}

pub data Damaged {}

Damaged is Shown {
  fn text(self) -> Text { "the bytes aren't an intact allocation record" }
}

pub fn Line.remaining(self) -> Int {
  claim @returned + result == @quantity

  @quantity - @returned
}

pub fn Amounts.total(self) -> Cents {
  claim result == @price + @taxes.sum()

  @price + @taxes.sum()
}

// Returns what the customer really hands over or gets back, which is a whole number of cash steps.
pub fn Amounts.cash(self) -> Cents {
  claim result - @cash_rounding == @price + @taxes.sum()

  @total() + @cash_rounding
}

// Returns the price less its included taxes.
pub fn Amounts.net(self) -> Cents {
  claim result + @included.sum(tax => tax.amount) == @price

  @price - @included.sum(tax => tax.amount)
}

internal fn record_of(
  take lines: List<Line>,
  take taxes: List<Tax>,
  take included: List<IncludedTax> = [],
  cash_step: Positive = 1,
) -> Record {
  require every tax in taxes { tax.shares.size == lines.size }
  proved require lines.sum(line => line.price) + taxes.sum(tax => tax.shares.sum())
    <= Int.max_value()
  proved require are_within_prices(included, lines)
  proved require every line in lines { line.returned == 0 }
  proved require nearest_cash(order_cost(lines, taxes), cash_step) <= Int.max_value()
  claim result.lines == lines and result.taxes == taxes and result.included == included
  claim result.cash_step == cash_step
  claim never panics

  var record = Record { lines, taxes, included }
  record.set_cash_step(cash_step)
  record
}
