// Refunds of an item's price and added taxes, and their refusals.

import ./helpers { lunch, most }
import ./plain

test "an item's refund is its price and its share of each tax" {
  var record = lunch()
  refund = record.refund(0, 1)
  expect refund == Amounts { price: 199, taxes: [12, 20] } and refund.total() == 231
  expect record.lines.map(line => line.remaining()) == [0, 1000]
  expect record.paid() == Amounts { price: 1199, taxes: [77, 20] }
}

test "thirds of a dollar come back as 33, 34 and 33" {
  var record = record_of([Line { price: 100, quantity: 3 }], [])
  for cents in [33, 34, 33] { expect record.refund(0, 1).price == cents }
}

test "a running total of half a cent is rounded up" {
  var record = record_of([Line { price: 1, quantity: 2 }], [])
  for cents in [1, 0] { expect record.refund(0, 1).price == cents }
}

test "salad that comes back a gram at a time loses none of its tax" {
  var record = lunch(), tax = 0
  for _ in 0..1000 { tax += record.refund(1, 1).taxes[0] }
  expect tax == 65
}

test "a refund that's refused says why, and changes nothing" {
  var record = lunch()
  _ = record.refund(1, 600)
  before = record
  expect record.refund(2, 1) fails :no_such_item(2)
  expect record.refund(-1, 1) fails :no_such_item(-1)
  expect record.refund(1, -1) fails :negative_quantity(-1)
  expect record.refund(1, 401) fails :too_many(400)
  expect record.refund(1, most) fails :too_many(400)
  expect record == before
}

test "a missing item is reported before a negative quantity" {
  var record = record_of([Line { price: 500, quantity: 1 }], [])
  expect record.refund(1, -1) fails reason and "{reason}" == "the order has no item 1"
}

test "a refusal's message names the item or the quantity" {
  expect "{RefundError.no_such_item(7)}" == "the order has no item 7"
  expect "{RefundError.no_such_item(-1)}" == "the order has no item -1"
  expect "{RefundError.negative_quantity(-3)}" == "a quantity of -3 can't be returned"
  expect "{RefundError.too_many(400)}" == "the quantity is more than the 400 left to return"
  expect "{Damaged {}}" == "the bytes aren't an intact allocation record"
}

test "returning nothing pays nothing" {
  var record = lunch()
  expect record.refund(1, 0) == Amounts { price: 0, taxes: [0, 0] } and record == lunch()
}

test "the largest price and quantity don't overflow" {
  var record = record_of([Line { price: most, quantity: most - 1 }], [])
  expect record.refund(0, most - 2).price == most - 1
  expect record.refund(0, 1).price == 1
}

test "portions match the plain version" (price: u32, tax: u16, portions: List<u32>) {
  quantity = portions.sum(grams => Int(grams)) + 1
  var record = record_of([Line { price, quantity }], [Tax { name: "state", shares: [tax] }])
  var returned = 0, price_back = 0, tax_back = 0
  for grams in portions + [1] {
    quoted = record.quote(0, grams)
    refund = record.refund(0, grams)
    expect refund == quoted

    returned += grams
    price_back += refund.price
    tax_back += refund.taxes[0]
    expect price_back == plain.nearest(price, returned, quantity)
    expect tax_back == plain.nearest(tax, returned, quantity)
  }

  expect price_back == price and tax_back == tax
}
