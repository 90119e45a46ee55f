import codec
import random
import ./helpers { from_hex, most, on }
import ./plain

// A drink, and 1,000 g of salad.
fn lunch() -> Record {
  record_of(
    [Line { price: 199, quantity: 1 }, Line { price: 1000, quantity: 1000 }],
    [Tax { name: "state", shares: [12, 65] }, Tax { name: "soda", shares: [20, 0] }],
  )
}

// Two colas with 20% in their price, bread at 0%, and a stamp that neither tax covers.
fn shopping() -> Record {
  record_of(
    [
      Line { price: 198, quantity: 2 },
      Line { price: 300, quantity: 1 },
      Line { price: 85, quantity: 1 },
    ],
    [],
    [
      IncludedTax { name: "VAT", shares: [33, 0, 0], covers: [true, false, false] },
      IncludedTax { name: "zero", shares: [0, 0, 0], covers: [false, true, false] },
    ],
  )
}

// Two teas that come to 103 each with their tax, where the smallest coin is 5.
fn teas() -> Record {
  tea = Line { price: 100, quantity: 1 }
  record_of([tea, tea], [Tax { name: "state", shares: [3, 3] }], cash_step: 5)
}

test "an item's refund is its price and its share of each tax" {
  var record = lunch()
  refund = record.refund(0, 1)
  expect refund == Amounts { price: 199, taxes: [12, 20] } and refund.total() == 231
  expect record.lines.map(line => line.remaining()) == [0, 1000]
  expect record.paid() == Amounts { price: 1199, taxes: [77, 20] }
}

test "thirds of a dollar come back as 33, 34 and 33" {
  var record = record_of([Line { price: 100, quantity: 3 }], [])
  for cents in [33, 34, 33] { expect record.refund(0, 1).price == cents }
}

test "a running total of half a cent is rounded up" {
  var record = record_of([Line { price: 1, quantity: 2 }], [])
  for cents in [1, 0] { expect record.refund(0, 1).price == cents }
}

test "salad that comes back a gram at a time loses none of its tax" {
  var record = lunch(), tax = 0
  for _ in 0..1000 { tax += record.refund(1, 1).taxes[0] }
  expect tax == 65
}

test "a refund that's refused says why, and changes nothing" {
  var record = lunch()
  _ = record.refund(1, 600)
  before = record
  expect record.refund(2, 1) fails :no_such_item(2)
  expect record.refund(-1, 1) fails :no_such_item(-1)
  expect record.refund(1, -1) fails :negative_quantity(-1)
  expect record.refund(1, 401) fails :too_many(400)
  expect record.refund(1, most) fails :too_many(400)
  expect record == before
}

test "a missing item is reported before a negative quantity" {
  var record = record_of([Line { price: 500, quantity: 1 }], [])
  expect record.refund(1, -1) fails reason and "{reason}" == "the order has no item 1"
}

test "a refusal's message names the item or the quantity" {
  expect "{RefundError.no_such_item(7)}" == "the order has no item 7"
  expect "{RefundError.no_such_item(-1)}" == "the order has no item -1"
  expect "{RefundError.negative_quantity(-3)}" == "a quantity of -3 can't be returned"
  expect "{RefundError.too_many(400)}" == "the quantity is more than the 400 left to return"
  expect "{Damaged {}}" == "the bytes aren't an intact allocation record"
}

test "returning nothing pays nothing" {
  var record = lunch()
  expect record.refund(1, 0) == Amounts { price: 0, taxes: [0, 0] } and record == lunch()
}

test "the largest price and quantity don't overflow" {
  var record = record_of([Line { price: most, quantity: most - 1 }], [])
  expect record.refund(0, most - 2).price == most - 1
  expect record.refund(0, 1).price == 1
}

test "portions match the plain version" (price: u32, tax: u16, portions: List<u32>) {
  quantity = portions.sum(grams => Int(grams)) + 1
  var record = record_of([Line { price, quantity }], [Tax { name: "state", shares: [tax] }])
  var returned = 0, price_back = 0, tax_back = 0
  for grams in portions + [1] {
    quoted = record.quote(0, grams)
    refund = record.refund(0, grams)
    expect refund == quoted

    returned += grams
    price_back += refund.price
    tax_back += refund.taxes[0]
    expect price_back == plain.nearest(price, returned, quantity)
    expect tax_back == plain.nearest(tax, returned, quantity)
  }

  expect price_back == price and tax_back == tax
}

test "an included tax is charged on the net of just the items that it covers" {
  var record = shopping()
  expect record.paid() == Amounts { price: 583, taxes: [], included: [on(33, 165), on(0, 300)] }
  expect record.paid().net() == 550 and record.paid().total() == 583
  expect record.refund(0, 1).included == [on(17, 82), on(0, 0)]
  expect record.refund(1, 1).included == [on(0, 0), on(0, 300)]

  stamp = record.refund(2, 1)
  expect stamp.included == [on(0, 0), on(0, 0)] and stamp.net() == 85
}

// Returns an item in these portions, and compares each refund with the plain version.
fn expect_plain_included(price: Cents, shares: [Int], portions: [Int]) {
  included = shares.map(share => IncludedTax { name: "VAT", shares: [share], covers: [true] })
  var record = record_of([Line { price, quantity: portions.sum() }], [], included)
  var refunded = 0, back = shares.map(_ => 0)
  for quantity in portions {
    quoted = record.quote(0, quantity)
    refund = record.refund(0, quantity)
    expect refund == quoted

    refunded += refund.price
    for at, tax in refund.included { back[at] += tax.amount }
    expect back == plain.included_back(shares, price, refunded)
    expect refund.included.all(tax => tax.net == refund.net())
  }

  expect refunded == price and back == shares
}

// These include taxes that take all of a price, and leave the next one nothing.
test "every small price gives back three included taxes as the plain version does" {
  for price in 0..=7 {
    for first in 0..=price {
      for second in 0..=price - first {
        for third in 0..=price - first - second {
          for quantity in 1..=9 {
            expect_plain_included(price, [first, second, third], List.filled(quantity, 1))
          }
        }
      }
    }
  }
}

test "included taxes of any size come back as in the plain version" (
  seed: u64,
  portions: List<u32>,
) {
  var rng = random.new(seed), shares = List<Int>()
  price = most >> rng.below(63)
  for _ in 0..rng.below(5) { shares.push(rng.below(price - shares.sum())) }
  expect_plain_included(price, shares, portions.map(grams => Int(grams)) + [1])
}

test "two refunds that are each nearest a higher step don't return more cash than was paid" {
  var record = teas()
  expect record.paid().cash() == 205 and record.quote(1, 1).cash() == 105
  expect record.refund(0, 1) == Amounts { price: 100, taxes: [3], cash_rounding: 2 }
  record = Record.from_bytes(record.to_bytes())
  expect record.quote(1, 1).cash() == 100 and record.refund(1, 0).cash() == 0
  expect record.refund(1, 1) == Amounts { price: 100, taxes: [3], cash_rounding: -3 }
  expect record.paid() == teas().paid()
}

test "sweets that come back one at a time return exactly the cash that was paid" {
  price = each(1, 2, 3, 4)
  var record = record_of([Line { price: 100 * price, quantity: 100 }], [], cash_step: 5), back = 0
  for _ in 0..100 { back += record.refund(0, 1).cash() }
  expect back == 100 * price
}

test "a refund that's refused doesn't change the cash of the next" {
  var record = teas()
  expect record.refund(0, 2) fails :too_many(1)
  expect record == teas()
}

test "a saved record remembers what has come back" {
  var record = lunch()
  _ = record.refund(1, 333)
  var loaded = Record.from_bytes(record.to_bytes())
  expect loaded == record
  expect loaded.refund(1, 668) fails :too_many(667)
  expect loaded.refund(1, 667) == Amounts { price: 667, taxes: [43, 0] }
}

// Records outlive the release that wrote them.
test "the saved form doesn't change" {
  saved = "820e4dd8c7a202df30e9b9457374617465420c4144736f6461421400"
    + "a2036e4e78a5aac418c7000119e8030019e8032fe1caa4"
  expect codec.hex(lunch().to_bytes()) == saved
  expect Record.from_bytes(from_hex(saved)) == lunch()
}

test "the saved form with included taxes doesn't change" {
  saved = "830e4d62acd8c760a203df30e9b937c9435641544321000043010000447a65726f4300000043000100"
    + "a3036e4e78a5aac418c60002192c01000118550001cc440a8b"
  expect codec.hex(shopping().to_bytes()) == saved
  expect Record.from_bytes(from_hex(saved)) == shopping()
}

test "the saved form with a cash step doesn't change" {
  saved = "857e03dc360e4d62acd8c70582aa134f3a0201a102df30e9b945737461746542030360"
    + "a2036e4e78a5aac418640001186400012b109481"
  expect codec.hex(teas().to_bytes()) == saved
  expect Record.from_bytes(from_hex(saved)) == teas()
}

test "a record that a caller encoded before cash steps still decodes" {
  saved = shopping().to_bytes()
  expect bytes.try_decode<Record>(saved[..saved.size - 4]) == shopping()
}

test "a record that a caller encoded before included tax still decodes" {
  saved = lunch().to_bytes()
  expect bytes.try_decode<Record>(saved[..saved.size - 4]) == lunch()
}

test "a record that's cut short, extended or changed in any bit is refused" {
  saved = each(lunch(), shopping(), teas()).to_bytes()
  for size in 0..saved.size { expect Record.from_bytes(saved[..size]) fails Damaged {} }
  expect Record.from_bytes(saved + [0]) fails Damaged {}
  for bit in 0..8 * saved.size {
    var damaged = copy saved
    damaged[bit / 8] ^= u8(1) << (bit % 8)
    expect Record.from_bytes(damaged) fails Damaged {}
  }
}

// These have a record's fields and none of its rules.
data LooseLine { price: Int = 5, quantity: Int = 2, returned: Int = 0 }
data LooseTax { name: Text = "state", shares: List<Int> }
data LooseRecord is Bytes { lines: List<LooseLine>, taxes: List<LooseTax> }

fn forged(line: LooseLine, shares: [Int]) -> List<u8> {
  body = bytes.encode(LooseRecord { lines: [line], taxes: [LooseTax { shares }] })
  body + crc.crc32c(0, body).le_bytes()
}

test "an impossible record is refused even with a good checksum" {
  expect Record.from_bytes(forged(LooseLine {}, [most - 5])).paid().total() == most

  saved = each(
    forged(LooseLine { price: -1 }, [1]),
    forged(LooseLine { quantity: 0 }, [1]),
    forged(LooseLine { returned: 3 }, [1]),
    forged(LooseLine { returned: -1 }, [1]),
    forged(LooseLine {}, [-1]),
    forged(LooseLine {}, []),
    forged(LooseLine {}, [1, 1]),
    forged(LooseLine {}, [most - 4]),
  )

  expect Record.from_bytes(saved) fails Damaged {}
}

data LooseIncluded { name: Text = "VAT", shares: List<Int>, covers: List<Bool> = [true] }

data LongLooseRecord is Bytes {
  lines: List<LooseLine>,
  taxes: List<LooseTax>,
  included: List<LooseIncluded>,
}

// The one item costs 5.
fn forged_with(included: [LooseIncluded]) -> List<u8> {
  body = bytes.encode(LongLooseRecord { lines: [LooseLine {}], taxes: [], included })
  body + crc.crc32c(0, body).le_bytes()
}

test "impossible included taxes are refused even with a good checksum" {
  three = LooseIncluded { shares: [3] }
  largest = LooseIncluded { shares: [most] }
  expect Record.from_bytes(forged_with([three, LooseIncluded { shares: [2] }])).included.size == 2

  saved = each(
    forged_with([three, three]),
    forged_with([largest, largest, three]),
    forged_with([LooseIncluded { shares: [-1] }]),
    forged_with([LooseIncluded { shares: [] }]),
    forged_with([LooseIncluded { shares: [1, 1] }]),
    forged_with([LooseIncluded { shares: [1], covers: [] }]),
    forged_with([LooseIncluded { shares: [1], covers: [true, true] }]),
    forged_with([LooseIncluded { shares: [1], covers: [false] }]),
  )

  expect Record.from_bytes(saved) fails Damaged {}
}

data LooseLeeway { spare: Int, uneven: Int }

data CashLooseRecord is Bytes {
  lines: List<LooseLine>,
  taxes: List<LooseTax> = [],
  included: List<LooseIncluded> = [],
  cash_step: Int,
  leeway: LooseLeeway,
}

fn forged_cash(line: LooseLine, cash_step: Int, spare: Int, uneven: Int) -> List<u8> {
  leeway = LooseLeeway { spare, uneven }
  body = bytes.encode(CashLooseRecord { lines: [line], cash_step, leeway })
  body + crc.crc32c(0, body).le_bytes()
}

test "impossible cash is refused even with a good checksum" {
  eight = LooseLine { price: 8 }
  largest = LooseLine { price: most }
  expect Record.from_bytes(forged_cash(eight, 5, 1, 1)).quote(0, 2).cash() == 10
  expect Record.from_bytes(forged_cash(largest, 5, 0, 1)).paid().cash_rounding == -2

  saved = each(
    forged_cash(eight, 0, 0, 0),
    forged_cash(eight, -5, 1, 1),
    forged_cash(eight, 1, 1, 1),
    forged_cash(eight, 5, 0, 1),
    forged_cash(eight, 5, 1, 2),
    forged_cash(LooseLine { ..eight, returned: 1 }, 5, -1, 1),
    forged_cash(LooseLine { ..eight, returned: 1 }, 5, 2, 1),
    forged_cash(LooseLine { ..eight, returned: 1 }, 5, 0, 0),
    forged_cash(LooseLine { ..eight, returned: 2 }, 5, 1, 1),
    forged_cash(LooseLine { price: 2, returned: 1 }, 5, 1, 1),
    forged_cash(largest, 10, 1, 1),
  )

  expect Record.from_bytes(saved) fails Damaged {}
}

data DriftLooseRecord is Bytes {
  lines: List<LooseLine> = [LooseLine { price: 8, returned: 1 }],
  taxes: List<LooseTax> = [],
  included: List<LooseIncluded> = [],
  cash_step: Int = 5,
  leeway: LooseLeeway = LooseLeeway { spare: 1, uneven: 1 },
  drift: Int,
}

test "a record that a caller encoded is refused if its drift is wrong" {
  drift = each(-6..=6)
  decoded = bytes.try_decode<Record>(bytes.encode(DriftLooseRecord { drift }))
  expect (decoded is not none) == (drift == 1)
}

test "a record that was saved before included tax loads, and refunds as it did" {
  saved = "820e4dd8c7a202df30e9b945737461746543240e2344736f646143000700"
    + "a3036e4e78a5aac4194102000118de0002193802186419b5014e25312f"
  var record = Record.from_bytes(from_hex(saved))
  expect record.lines.map(line => (line.price, line.remaining()))
    == [(577, 1), (222, 2), (568, 337)]
  expect record.taxes.map(tax => tax.name) == ["state", "soda"] and record.included.is_empty()
  expect codec.hex(record.to_bytes()) == saved

  refund = record.refund(0, 1)
  expect refund == Amounts { price: 577, taxes: [36, 0], included: [] }
  expect refund.total() == 613 and refund.net() == 577
}

// Returns one item's next refund as releases before drift did, and saves the record as they would.
fn refund_as_before(saved: [u8], item: Size, edit held: Int) -> List<u8> {
  var record = Record.from_bytes(saved)
  total = record.refund(item, 1).total()
  step = record.cash_step
  left = List.filled_by(record.lines.size, at => {
    Int(record.quote(at, record.lines[at].remaining()).total())
  })

  held -= plain.cash_back(total, held, 0, left, step)
  body = bytes.encode(CashLooseRecord {
    lines: record.lines.map(line => {
      LooseLine { price: line.price, quantity: line.quantity, returned: line.returned }
    }),
    cash_step: step,
    leeway: LooseLeeway {
      spare: held / step - left.sum(cents => cents / step),
      uneven: left.count(cents => cents % step != 0),
    },
  })

  body + crc.crc32c(0, body).le_bytes()
}

// An item's units all round the same way, so the old rule often drifts by several steps, up or
// down.
test "any older record follows the rule, drifts no further, and returns all the cash" (seed: u64) {
  var rng = random.new(seed)
  step = 2 + rng.below(9)
  lines = List.filled_by(1 + rng.below(20), _ => {
    quantity = 1 + rng.below(12)
    Line { price: quantity * rng.below(3 * step) + rng.below(3), quantity }
  })

  var record = record_of(lines, [], cash_step: step), returns = List<Size>()
  for item, line in lines { returns.grow_by(line.quantity, item) }

  var saved = record.to_bytes(), held = Int(record.paid().cash())
  earlier = rng.below(returns.size + 1)
  for item in returns[..earlier] { saved = refund_as_before(saved, item, edit held) }

  record = Record.from_bytes(saved)
  var left = lines.map(line => Int(line.price))
  for item, line in record.lines {
    left[item] -= plain.nearest(line.price, line.returned, line.quantity)
  }

  var drift = (record.paid().cash() - held) - (record.paid().total() - left.sum())
  rng.shuffle(edit returns[earlier..])
  for item in returns[earlier..] {
    refund = record.refund(item, 1)
    left[item] -= refund.total()
    expect refund.cash() == plain.cash_back(refund.total(), held, drift, left, step)
    expect (drift + refund.cash_rounding).abs() <= max(drift.abs(), step - 1)
    drift += refund.cash_rounding
    held -= refund.cash()
  }

  expect held == 0
}
