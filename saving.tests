// Saves and loads records: first the forms, then bytes that have to be refused, and then the
// records that older releases wrote.

import bytes { Bytes }
import codec
import crc
import random
import ./helpers {
  expect_cash, expect_cash_for_each_unit, from_hex, included_tax, lunch, most, on, repeated,
  shopping, teas,
}
import ./plain
import ./record { record_of }
import ./refunds { Amounts, Damaged, Item, Line, Record, allocate }

test "a saved record remembers what has come back" {
  var record = lunch()
  _ = record.refund(1, 333)
  var loaded = Record.from_bytes(record.to_bytes())
  expect loaded == record
  expect loaded.refund(1, 668) fails :too_many(667)
  expect loaded.refund(1, 667) == Amounts { price: 667, taxes: [43, 0] }
}

// Records outlive the release that wrote them.
test "the saved form doesn't change" {
  saved = "820e4dd8c7a202df30e9b9457374617465420c4144736f6461421400"
    + "a2036e4e78a5aac418c7000119e8030019e8032fe1caa4"
  expect codec.hex(lunch().to_bytes()) == saved
  expect Record.from_bytes(from_hex(saved)) == lunch()
}

test "the saved form with included taxes doesn't change" {
  saved = "830e4d62acd8c760a203df30e9b937c9435641544321000043010000447a65726f4300000043000100"
    + "a3036e4e78a5aac418c60002192c01000118550001cc440a8b"
  expect codec.hex(shopping().to_bytes()) == saved
  expect Record.from_bytes(from_hex(saved)) == shopping()
}

test "the saved form with a cash step doesn't change" {
  saved = "857e03dc360e4d62acd8c70582aa134f3a0201a102df30e9b945737461746542030360"
    + "a2036e4e78a5aac418640001186400012b109481"
  expect codec.hex(teas().to_bytes()) == saved
  expect Record.from_bytes(from_hex(saved)) == teas()
}

test "with no step the cash is the total, and the record is saved as it was before" {
  var sale = allocate([Item { price: 198, quantity: 2 }], [included_tax("VAT", 20)]).record
  expect_cash(sale.paid(), 198, 0)
  expect_cash(sale.refund(0, 1), 99, 0)

  saved = "830e4d62acd8c760a103df30e9b937c94356415441214101a1036e4e78a5aac418c601023cc37407"
  expect codec.hex(sale.to_bytes()) == saved

  var loaded = Record.from_bytes(from_hex(saved))
  expect loaded.cash_step == 1
  second = loaded.refund(0, 1)
  expect second.cash() == 99 and second.included == [on(16, 83)]
}

fn decoded(encoded: [u8]) -> Record {
  bytes.try_decode<Record>(encoded) else panic("it didn't decode")
}

test "what a caller encodes doesn't change" {
  (step, cash, encoded) = each(
    (1, 103, "867e03dc360e4d62ac23c0d8c70182aa134f3a00006060e0a1036e4e78a5aac418ce0102"),
    (5, 100, "867e03dc360e4d62ac23c0d8c70582aa134f3a0100606002a1036e4e78a5aac418ce0102"),
  )

  var sale = allocate([Item { price: 206, quantity: 2 }], [], step).record
  _ = sale.refund(0, 1)
  expect codec.hex(bytes.encode(sale)) == encoded

  var loaded = decoded(from_hex(encoded))
  expect loaded == sale and loaded.refund(0, 1).cash() == cash
}

test "a record that's cut short, extended or changed in any bit is refused" {
  saved = each(lunch(), shopping(), teas()).to_bytes()
  for size in 0..saved.size { expect Record.from_bytes(saved[..size]) fails Damaged {} }
  expect Record.from_bytes(saved + [0]) fails Damaged {}
  for bit in 0..8 * saved.size {
    var damaged = copy saved
    damaged[bit / 8] ^= u8(1) << (bit % 8)
    expect Record.from_bytes(damaged) fails Damaged {}
  }
}

// These have a record's fields and none of its rules.
data LooseLine is Bytes { price: Int = 5, quantity: Int = 2, returned: Int = 0 }
data LooseTax is Bytes { name: Text = "state", shares: List<Int> }
data LooseIncluded is Bytes { name: Text = "VAT", shares: List<Int>, covers: List<Bool> = [true] }
data LooseLeeway is Bytes { spare: Int = 0, uneven: Int = 0 }

data LooseRecord {
  lines: List<LooseLine> = [LooseLine {}],
  taxes: List<LooseTax> = [],
  included: List<LooseIncluded> = [],
  cash_step: Int = 1,
  leeway: LooseLeeway = LooseLeeway {},
  drift: Int? = none,
}

// Writes the form that has this many of the fields, since each form has a reader of its own. That's
// a count, the fields' hashed names in order, and then their values (`stet doc BYTES.binary`).
fn LooseRecord.encoded(self, field_count: Size) -> List<u8> {
  all: List<(u16, List<u8>)> = [
    (0xc7d8, bytes.encode(@lines)),
    (0x4d0e, bytes.encode(@taxes)),
    (0xac62, bytes.encode(@included)),
    (0x037e, bytes.encode(@cash_step)),
    (0x36dc, bytes.encode(@leeway)),
    (0xc023, bytes.encode(@drift)),
  ]

  fields = all[..field_count].sorted_by(field => field.0)
  var body: List<u8> = [u8(0x80 + field_count)]
  for (name, _) in fields { body.put_le16(name) }
  for (_, value) in fields { body.extend(value) }
  body
}

fn LooseRecord.saved(self, field_count: Size) -> List<u8> {
  body = @encoded(field_count)
  body + crc.crc32c(0, body).le_bytes()
}

test "a possible record loads from every form" {
  saved = LooseRecord {}.saved(each(2, 3, 5, 6))
  expect Record.from_bytes(saved) == allocate([Item { price: 5, quantity: 2 }], []).record
}

fn taxed(line: LooseLine, shares: [Int]) -> LooseRecord {
  LooseRecord { lines: [line], taxes: [LooseTax { shares }] }
}

test "an impossible record is refused even with a good checksum" {
  field_count = each(2, 3, 5, 6)
  expect Record.from_bytes(taxed(LooseLine {}, [most - 5]).saved(field_count)).paid().total()
    == most

  forged = each(
    taxed(LooseLine { price: -1 }, [1]),
    taxed(LooseLine { quantity: 0 }, [1]),
    taxed(LooseLine { returned: 3 }, [1]),
    taxed(LooseLine { returned: -1 }, [1]),
    taxed(LooseLine {}, [-1]),
    taxed(LooseLine {}, []),
    taxed(LooseLine {}, [1, 1]),
    taxed(LooseLine {}, [most - 4]),
  )

  expect Record.from_bytes(forged.saved(field_count)) fails Damaged {}
}

// The one item costs 5.
test "impossible included taxes are refused even with a good checksum" {
  field_count = each(3, 5, 6)
  three = LooseIncluded { shares: [3] }
  largest = LooseIncluded { shares: [most] }
  possible = LooseRecord { included: [three, LooseIncluded { shares: [2] }] }
  expect Record.from_bytes(possible.saved(field_count)).included.size == 2

  included: List<LooseIncluded> = each(
    [three, three],
    [largest, largest, three],
    [LooseIncluded { shares: [-1] }],
    [LooseIncluded { shares: [] }],
    [LooseIncluded { shares: [1, 1] }],
    [LooseIncluded { shares: [1], covers: [] }],
    [LooseIncluded { shares: [1], covers: [true, true] }],
    [LooseIncluded { shares: [1], covers: [false] }],
  )

  expect Record.from_bytes(LooseRecord { included }.saved(field_count)) fails Damaged {}
}

fn in_cash(line: LooseLine, cash_step: Int, spare: Int, uneven: Int) -> LooseRecord {
  LooseRecord { lines: [line], cash_step, leeway: LooseLeeway { spare, uneven } }
}

test "impossible cash is refused even with a good checksum" {
  field_count = each(5, 6)
  eight = LooseLine { price: 8 }
  largest = LooseLine { price: most }
  expect Record.from_bytes(in_cash(eight, 5, 1, 1).saved(field_count)).quote(0, 2).cash() == 10
  expect Record.from_bytes(in_cash(largest, 5, 0, 1).saved(field_count)).paid().cash_rounding == -2

  forged = each(
    in_cash(eight, 0, 0, 0),
    in_cash(eight, -5, 1, 1),
    in_cash(eight, 1, 1, 1),
    in_cash(eight, 1, 0, 1),
    in_cash(eight, 5, 0, 1),
    in_cash(eight, 5, 1, 2),
    in_cash(LooseLine { ..eight, returned: 1 }, 5, -1, 1),
    in_cash(LooseLine { ..eight, returned: 1 }, 5, 2, 1),
    in_cash(LooseLine { ..eight, returned: 1 }, 5, 0, 0),
    in_cash(LooseLine { ..eight, returned: 2 }, 5, 1, 1),
    in_cash(LooseLine { price: 2, returned: 1 }, 5, 1, 1),
    in_cash(largest, 10, 1, 1),
  )

  expect Record.from_bytes(forged.saved(field_count)) fails Damaged {}
}

test "a record that a caller encoded is refused if its drift is wrong" {
  drift = each(-6..=6)
  forged = LooseRecord { ..in_cash(LooseLine { price: 8, returned: 1 }, 5, 1, 1), drift }
  expect (bytes.try_decode<Record>(forged.encoded(6)) is not none) == (drift == 1)
}

test "a record that was saved before included tax loads, and refunds as it did" {
  saved = "820e4dd8c7a202df30e9b945737461746543240e2344736f646143000700"
    + "a3036e4e78a5aac4194102000118de0002193802186419b5014e25312f"
  var record = Record.from_bytes(from_hex(saved))
  expect record.lines.map(line => (line.price, line.remaining()))
    == [(577, 1), (222, 2), (568, 337)]
  expect record.taxes.map(tax => tax.name) == ["state", "soda"] and record.included.is_empty()
  expect codec.hex(record.to_bytes()) == saved

  refund = record.refund(0, 1)
  expect refund == Amounts { price: 577, taxes: [36, 0], included: [] }
  expect refund.total() == 613 and refund.net() == 577
}

test "a record that a caller encoded before cash steps still decodes" {
  saved = shopping().to_bytes()
  expect bytes.try_decode<Record>(saved[..saved.size - 4]) == shopping()
}

test "a record that a caller encoded before included tax still decodes" {
  saved = lunch().to_bytes()
  expect bytes.try_decode<Record>(saved[..saved.size - 4]) == lunch()
}

// An older release saved this: 40 for twenty sweets, and ten items at 101, after ten of the sweets
// had come back for no cash.
fn drifted_bytes() -> List<u8> {
  saved = "857e03dc360e4d62acd8c70582aa134f3a0a066060ab036e4e78a5aac418280a141865000118650001"
    + "1865000118650001186500011865000118650001186500011865000118650001"
    + "6c89c8ca"
  from_hex(saved)
}

test "a record that had already drifted catches up, and returns all the cash" {
  sale = Record.from_bytes(drifted_bytes())
  expect sale.to_bytes() == drifted_bytes()
  expect_cash_for_each_unit(
    sale,
    [5, 5, 5, 5, 5, 5, 0, 5, 0, 5] + repeated([100, 100, 100, 100, 105], 2),
  )
}

test "a record that a caller encoded has its drift too" {
  saved = drifted_bytes()
  var sale = decoded(saved[..saved.size - 4])
  var loaded = Record.from_bytes(saved)
  expect sale.quote(0, 1).cash() == 5 and Record.from_bytes(sale.to_bytes()) == sale
  expect sale.refund(0, 1) == loaded.refund(0, 1) and sale == loaded
  expect bytes.try_decode<Record>(bytes.encode(sale)) == sale
}

test "a total that's a whole number of steps isn't rounded, however far the record has drifted" {
  sale = Record.from_bytes(drifted_bytes())
  expect_cash(sale.quote(0, 5), 10, 0)
  expect_cash(sale.quote(0, 0), 0, 0)
}

test "an older record that paid back too much still returns exactly the cash that was paid" {
  // Ten sweets cost 30 and five more items 104 each. Six of the sweets have had 5 back each.
  saved = "857e03dc360e4d62acd8c70582aa134f3a06026060a6036e4e78a5aac4181e060a1868000118680001"
    + "186800011868000118680001147e880f"
  var sale = Record.from_bytes(from_hex(saved))
  expect sale.paid().cash() == 550
  for _ in 0..4 { expect sale.refund(0, 1).cash() == 0 }
  for at, cash in [105, 105, 105, 105, 100] { expect sale.refund(at + 1, 1).cash() == cash }
}

// Returns one item's next refund as releases before drift did, and saves the record as they would.
fn refund_as_before(saved: [u8], item: Size, edit held: Int) -> List<u8> {
  var record = Record.from_bytes(saved)
  total = record.refund(item, 1).total()
  step = record.cash_step
  left = List.filled_by(record.lines.size, at => {
    Int(record.quote(at, record.lines[at].remaining()).total())
  })

  held -= plain.cash_back(total, held, 0, left, step)
  older = LooseRecord {
    lines: record.lines.map(line => {
      LooseLine { price: line.price, quantity: line.quantity, returned: line.returned }
    }),
    cash_step: step,
    leeway: LooseLeeway {
      spare: held / step - left.sum(cents => cents / step),
      uneven: left.count(cents => cents % step != 0),
    },
  }

  older.saved(5)
}

// An item's units all round the same way, so the old rule often drifts by several steps, up or
// down.
test "any older record follows the rule, drifts no further, and returns all the cash" (seed: u64) {
  var rng = random.new(seed)
  step = 2 + rng.below(9)
  lines = List.filled_by(1 + rng.below(20), _ => {
    quantity = 1 + rng.below(12)
    Line { price: quantity * rng.below(3 * step) + rng.below(3), quantity }
  })

  var record = record_of(lines, [], cash_step: step), returns = List<Size>()
  for item, line in lines { returns.grow_by(line.quantity, item) }

  var saved = record.to_bytes(), held = Int(record.paid().cash())
  earlier = rng.below(returns.size + 1)
  for item in returns[..earlier] { saved = refund_as_before(saved, item, edit held) }

  record = Record.from_bytes(saved)
  var left = lines.map(line => Int(line.price))
  for item, line in record.lines {
    left[item] -= plain.nearest(line.price, line.returned, line.quantity)
  }

  var drift = (record.paid().cash() - held) - (record.paid().total() - left.sum())
  rng.shuffle(edit returns[earlier..])
  for item in returns[earlier..] {
    refund = record.refund(item, 1)
    left[item] -= refund.total()
    expect refund.cash() == plain.cash_back(refund.total(), held, drift, left, step)
    expect (drift + refund.cash_rounding).abs() <= max(drift.abs(), step - 1)
    drift += refund.cash_rounding
    held -= refund.cash()
  }

  expect held == 0
}

// The same two records, as they were encoded before drift was kept.
const older_step_1 = "857e03dc360e4d62acd8c70182aa134f3a00006060a1036e4e78a5aac418ce0102"
const older_step_5 = "857e03dc360e4d62acd8c70582aa134f3a01006060a1036e4e78a5aac418ce0102"

test "a record that a caller encoded before drift was kept is saved as usual after a refund" {
  (encoded, cash, saved) = each(
    (older_step_1, 103, "820e4dd8c760a1036e4e78a5aac418ce01027d4567cf"),
    (
      older_step_5,
      100,
      "857e03dc360e4d62acd8c70582aa134f3a01006060a1036e4e78a5aac418ce010200e7ea32",
    ),
  )

  var sale = decoded(from_hex(encoded))
  expect sale.quote(0, 1).cash() == cash and sale.refund(0, 0).cash() == 0
  expect codec.hex(sale.to_bytes()) == saved
}

test "until that refund, one with a cash step is saved whole, and with no drift" {
  sale = decoded(from_hex(older_step_5))
  encoded = "867e03dc360e4d62ac23c0d8c70582aa134f3a01006060e0a1036e4e78a5aac418ce0102"
  saved = sale.to_bytes()
  expect codec.hex(bytes.encode(sale)) == encoded and codec.hex(saved[..saved.size - 4]) == encoded
  expect Record.from_bytes(saved).to_bytes() == saved
}

// Stet writes a list of records in a form of its own. Each of these has had 105 back for 103.
test "a list of records that a caller encoded before drift was kept still decodes" {
  saved = "a2057e03dc360e4d62acd8c7"
    + "0582aa134f3a01006060a1036e4e78a5aac418ce0102"
    + "0582aa134f3a01006060a1036e4e78a5aac418ce0102"
  sales = bytes.try_decode<List<Record>>(from_hex(saved)) else panic("it didn't decode")
  expect sales.map(sale => sale.quote(0, 1).cash()) == [100, 100]
}
