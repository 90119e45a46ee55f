// Saves and loads records, including those that older releases wrote.

import bytes
import codec
import ./helpers { from_hex }
import ./refunds { Item, Record, allocate }

test "an older record that paid back too much still returns exactly the cash that was paid" {
  // Ten sweets cost 30 and five more items 104 each. Six of the sweets have had 5 back each.
  saved = "857e03dc360e4d62acd8c70582aa134f3a06026060a6036e4e78a5aac4181e060a1868000118680001"
    + "186800011868000118680001147e880f"
  var sale = Record.from_bytes(from_hex(saved))
  expect sale.paid().cash() == 550
  for _ in 0..4 { expect sale.refund(0, 1).cash() == 0 }
  for at, cash in [105, 105, 105, 105, 100] { expect sale.refund(at + 1, 1).cash() == cash }
}

fn decoded(encoded: [u8]) -> Record {
  bytes.try_decode<Record>(encoded) else panic("it didn't decode")
}

test "what a caller encodes doesn't change" {
  (step, cash, encoded) = each(
    (1, 103, "867e03dc360e4d62ac23c0d8c70182aa134f3a00006060e0a1036e4e78a5aac418ce0102"),
    (5, 100, "867e03dc360e4d62ac23c0d8c70582aa134f3a0100606002a1036e4e78a5aac418ce0102"),
  )

  var sale = allocate([Item { price: 206, quantity: 2 }], [], step).record
  _ = sale.refund(0, 1)
  expect codec.hex(bytes.encode(sale)) == encoded

  var loaded = decoded(from_hex(encoded))
  expect loaded == sale and loaded.refund(0, 1).cash() == cash
}

// The same two records, as they were encoded before drift was kept.
const older_step_1 = "857e03dc360e4d62acd8c70182aa134f3a00006060a1036e4e78a5aac418ce0102"
const older_step_5 = "857e03dc360e4d62acd8c70582aa134f3a01006060a1036e4e78a5aac418ce0102"

test "a record that a caller encoded before drift was kept is saved as usual after a refund" {
  (encoded, cash, saved) = each(
    (older_step_1, 103, "820e4dd8c760a1036e4e78a5aac418ce01027d4567cf"),
    (
      older_step_5,
      100,
      "857e03dc360e4d62acd8c70582aa134f3a01006060a1036e4e78a5aac418ce010200e7ea32",
    ),
  )

  var sale = decoded(from_hex(encoded))
  expect sale.quote(0, 1).cash() == cash and sale.refund(0, 0).cash() == 0
  expect codec.hex(sale.to_bytes()) == saved
}

test "until that refund, one with a cash step is saved whole, and with no drift" {
  sale = decoded(from_hex(older_step_5))
  encoded = "867e03dc360e4d62ac23c0d8c70582aa134f3a01006060e0a1036e4e78a5aac418ce0102"
  saved = sale.to_bytes()
  expect codec.hex(bytes.encode(sale)) == encoded and codec.hex(saved[..saved.size - 4]) == encoded
  expect Record.from_bytes(saved).to_bytes() == saved
}
