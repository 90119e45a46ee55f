// What each item of an order cost, and how much of it has come back. Refunds need nothing else.

import bytes { Bytes }
import crc
import ./ratio { Cents, Positive }

// One item. `price` is for its whole quantity, after discounts and before added taxes.
pub data Line { price: Cents, quantity: Positive, returned: Int = 0 }
  where 0 <= returned <= quantity

// One added tax, and how much of it was collected on each item.
pub data Tax { name: Text, shares: List<Cents> }

// One included tax, and how much of each item's price it is. `covers` says which items it's charged
// on, since a share of 0 doesn't tell an item at 0% from one that's left out.
pub data IncludedTax { name: Text, shares: List<Cents>, covers: List<Bool> }

// Money that was paid or refunded. `taxes` and `included` follow the record's lists of those names.
pub data Amounts { price: Cents, taxes: List<Cents>, included: List<IncludedAmount> = [] }

// How much of a price is one included tax, and the net of the items that it's charged on.
pub data IncludedAmount { amount: Cents, net: Cents }

pub type Record {
  pub readonly lines: List<Line>,
  pub readonly taxes: List<Tax>,
  pub readonly included: List<IncludedTax> = [],
}
  claim every tax in @taxes { tax.shares.size == @lines.size }
  claim @lines.sum(line => line.price) + @taxes.sum(tax => tax.shares.sum()) <= Int.max_value()
  // allow(slow-guard): the sizes are tested first, so the loops read each saved share only twice.
  claim are_within_prices(@included, @lines)

pub Record is Equal
pub Record is Bytes

// How a record with no included tax is saved. Releases from before included tax can load it, which
// they couldn't if it had a third field, even an empty one.
type ShortRecord { lines: List<Line>, taxes: List<Tax> }
  claim every tax in @taxes { tax.shares.size == @lines.size }
  claim @lines.sum(line => line.price) + @taxes.sum(tax => tax.shares.sum()) <= Int.max_value()

ShortRecord is Bytes

// In Stet's binary format, this starts a record that has two fields.
const short_record_start: u8 = 0x82

pub type RefundError = no_such_item(Int) | negative_quantity(Int) | too_many(Int)

RefundError is Shown {
  fn text(self) -> Text {
    match self {
      :no_such_item(item) => "the order has no item {item}"
      :negative_quantity(quantity) => "a quantity of {quantity} can't be returned"
      :too_many(remaining) => "the quantity is more than the {remaining} left to return"
    }
  }
}

pub data Damaged {}

Damaged is Shown {
  fn text(self) -> Text { "the bytes aren't an intact allocation record" }
}

pub fn Line.remaining(self) -> Int {
  claim @returned + result == @quantity

  @quantity - @returned
}

pub fn Amounts.total(self) -> Cents {
  claim result == @price + @taxes.sum()

  @price + @taxes.sum()
}

// Returns the price less its included taxes.
pub fn Amounts.net(self) -> Cents {
  claim result + @included.sum(tax => tax.amount) == @price

  @price - @included.sum(tax => tax.amount)
}

// Whether each tax is only on items that it covers, and no item includes more tax than its price.
pub spec fn are_within_prices(included: [IncludedTax], lines: [Line]) -> Bool {
  (every tax in included {
    tax.shares.size == lines.size and tax.covers.size == lines.size
  })
    and (every tax in included {
      every item, share in tax.shares { share == 0 or tax.covers.get(item) == true }
    })
    and every item, line in lines { included.sum(tax => share_of(tax, item)) <= line.price }
}

pub spec fn share_of(tax: IncludedTax, item: Int) -> Int { tax.shares.get(item) else 0 }

// How much of an amount is due once `returned` of `quantity` has come back, to the nearest cent.
pub spec fn due(amount: Int, returned: Int, quantity: Int) -> Int {
  if quantity <= 0 { 0 } else { (2 * amount * returned + quantity) / (2 * quantity) }
}

// How much more of an amount is due when a further `quantity` of the line comes back.
pub spec fn newly_due(amount: Int, line: Line, quantity: Int) -> Int {
  due(amount, line.returned + quantity, line.quantity) - due(amount, line.returned, line.quantity)
}

// Whether `reason` says what's wrong with a request. A missing item comes before a bad quantity.
pub spec fn is_true_reason(reason: RefundError, lines: [Line], item: Int, quantity: Int) -> Bool {
  has_item = 0 <= item < lines.size
  match reason {
    :no_such_item(named) => not has_item and named == item
    :negative_quantity(named) => has_item and named == quantity < 0
    :too_many(left) => has_item and left == lines[item].quantity - lines[item].returned < quantity
  }
}

internal fn record_of(
  take lines: List<Line>,
  take taxes: List<Tax>,
  take included: List<IncludedTax> = [],
) -> Record {
  require every tax in taxes { tax.shares.size == lines.size }
  proved require lines.sum(line => line.price) + taxes.sum(tax => tax.shares.sum())
    <= Int.max_value()
  proved require are_within_prices(included, lines)

  Record { lines, taxes, included }
}

// Returns what the customer paid for the order. Refunds don't change it.
pub fn Record.paid(self) -> Amounts {
  claim result.price == @lines.sum(line => line.price) and result.taxes.size == @taxes.size
  claim every at, tax in @taxes { result.taxes[at] == tax.shares.sum() }
  claim never panics

  Amounts {
    price: @lines.sum(line => line.price),
    taxes: @taxes.map(tax => tax.shares.sum()),
    included: included_paid(@included, @lines),
  }
}

fn included_paid(included: [IncludedTax], lines: [Line]) -> List<IncludedAmount> {
  if included.is_empty() { return [] }

  nets =
    List.filled_by(lines.size, item => lines[item].price - included.sum(tax => tax.shares[item]))
  included.map(tax => IncludedAmount {
    amount: tax.shares.sum(),
    net: covered_sum(nets, tax.covers),
  })
}

fn covered_sum(nets: [Int], covers: [Bool]) -> Int {
  var sum = 0
  for item, net in nets {
    if covers[item] { sum += net }
  }

  sum
}

// Returns what `refund` would pay, and changes nothing.
pub fn Record.quote(self, item: Int, quantity: Int) -> Amounts fails RefundError {
  claim succeeds == (0 <= item < @lines.size and 0 <= quantity <= @lines[item].remaining())
  claim if succeeds {
    result.price == newly_due(@lines[item].price, @lines[item], quantity)
      and result.taxes.size == @taxes.size
      and every at, tax in @taxes {
        result.taxes[at] == newly_due(tax.shares[item], @lines[item], quantity)
      }
  }

  claim if fails reason { is_true_reason(reason, @lines, item, quantity) }
  claim never panics
  claim terminates

  line = @lines.get(item) else fail :no_such_item(item)
  if quantity < 0 { fail :negative_quantity(quantity) }
  if quantity > line.remaining() { fail :too_many(line.remaining()) }

  Amounts {
    price: portion(line.price, line, quantity),
    taxes: @taxes.map(tax => portion(tax.shares[item], line, quantity)),
    included: included_portions(@included, item, line, quantity),
  }
}

// Takes back `quantity` of the item at position `item`, and returns what to pay the customer.
pub fn Record.refund(edit self, item: Int, quantity: Int) -> Amounts fails RefundError {
  spec lines = old @lines

  claim succeeds == (0 <= item < lines.size and 0 <= quantity <= lines[item].remaining())
  claim if succeeds { result == (old self).quote(item, quantity) }
  claim if fails reason { is_true_reason(reason, lines, item, quantity) }
  claim @taxes == old @taxes and @included == old @included
  claim @lines
    == if fails {
      lines
    } else {
      lines.with_item_at(item, Line { ..lines[item], returned: lines[item].returned + quantity })
    }

  claim never panics
  claim terminates

  amounts = @quote(item, quantity)
  @lines[item].returned += quantity
  amounts
}

// Returns the part of `amount` that's due for the next `quantity` of a line. It's the running total
// that's rounded, and not the portion, so each portion makes up for the error of those before it.
fn portion(amount: Cents, line: Line, quantity: Int) -> Cents {
  require 0 <= quantity <= line.quantity - line.returned
  claim result == newly_due(amount, line, quantity)

  after = running_total(amount, line.returned + quantity, line.quantity)
  after - running_total(amount, line.returned, line.quantity)
}

// Returns the included taxes that are due for the next `quantity` of a line. They follow the money
// and not the quantity, or a portion that pays nothing could still return a cent of tax. Each takes
// its part of what the earlier ones leave, so together they never come to more than is paid.
fn included_portions(
  included: [IncludedTax],
  item: Size,
  line: Line,
  quantity: Int,
) -> List<IncludedAmount> {
  if included.is_empty() { return [] }

  // What the taxes so far leave of the price, and of what's been refunded before and after this.
  var price = line.price
  var before = running_total(price, line.returned, line.quantity)
  var after = running_total(price, line.returned + quantity, line.quantity)

  var amounts = List<Cents>()
  for tax in included {
    share = tax.shares[item]
    tax_before = if price == 0 { 0 } else { running_total(share, before, price) }
    tax_after = if price == 0 { 0 } else { running_total(share, after, price) }
    amounts.push(tax_after - tax_before)
    price -= share
    before -= tax_before
    after -= tax_after
  }

  List.filled_by(included.size, at => IncludedAmount {
    amount: amounts[at],
    net: if included[at].covers[item] { after - before } else { 0 },
  })
}

fn running_total(amount: Cents, returned: Int, quantity: Positive) -> Cents {
  require 0 <= returned <= quantity
  claim result == due(amount, returned, quantity)

  amount.mul_div(returned, quantity, :half_up) else never
}

// Returns the record in Stet's binary format, followed by a CRC-32C, lowest byte first. Without the
// checksum, a flipped bit would usually still load, and refund the wrong amount.
pub fn Record.to_bytes(self) -> List<u8> {
  var saved = if @included.is_empty() {
    bytes.encode(ShortRecord { lines: @lines, taxes: @taxes })
  } else {
    bytes.encode(self)
  }

  saved.put_le32(crc.crc32c(0, saved))
  saved
}

pub fn Record.from_bytes(saved: [u8]) -> Record fails Damaged {
  // No record loads without its checksum, however large it is.
  claim if succeeds {
    saved.size >= 4 and saved.le32(saved.size - 4) == crc.crc32c(0, saved[..saved.size - 4])
  }

  claim never panics

  if saved.size < 4 { fail Damaged {} }
  body = saved[..saved.size - 4]
  if saved.le32(body.size) != crc.crc32c(0, body) { fail Damaged {} }

  // Record's own reader takes both forms, but a value is only proved to load as the type that saved
  // it.
  if body.first() == short_record_start {
    ShortRecord { lines, taxes } = bytes.try_decode<ShortRecord>(body) else fail Damaged {}
    return Record { lines, taxes }
  }

  bytes.try_decode<Record>(body) else fail Damaged {}
}
