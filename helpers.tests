// What the tests in more than one file use.

import codec
import ./record { record_of }
import ./refunds {
  Amounts, IncludedTax, Line, Tax, IncludedAmount, IncludedRate, IncludedRates, Item, Positive,
  Rate, Record, Rule, Scope, allocate,
}

pub const most = Int.max_value()

pub fn items_at(prices: [Int]) -> List<Item> { prices.map(price => Item { price }) }

pub fn added_tax(name: Str, percent: Int, scope: Scope = :all) -> Rule {
  Rule { action: :tax(name, Rate { parts: percent }), scope }
}

pub fn included_tax(name: Str, percent: Int, scope: Scope = :all) -> Rule {
  rates = [IncludedRate { name, parts: percent }]
  Rule { action: :included_tax(IncludedRates { rates }), scope }
}

// An included tax's amount, on the net that it's charged on.
pub fn on(amount: Int, net: Int) -> IncludedAmount { IncludedAmount { amount, net } }

pub fn from_hex(hex: Str) -> List<u8> { codec.from_hex(hex) else panic("it isn't hex") }

// A drink, and 1,000 g of salad.
pub fn lunch() -> Record {
  record_of(
    [Line { price: 199, quantity: 1 }, Line { price: 1000, quantity: 1000 }],
    [Tax { name: "state", shares: [12, 65] }, Tax { name: "soda", shares: [20, 0] }],
  )
}

// Two colas with 20% in their price, bread at 0%, and a stamp that neither tax covers.
pub fn shopping() -> Record {
  record_of(
    [
      Line { price: 198, quantity: 2 },
      Line { price: 300, quantity: 1 },
      Line { price: 85, quantity: 1 },
    ],
    [],
    [
      IncludedTax { name: "VAT", shares: [33, 0, 0], covers: [true, false, false] },
      IncludedTax { name: "zero", shares: [0, 0, 0], covers: [false, true, false] },
    ],
  )
}

// Two teas that come to 103 each with their tax, where the smallest coin is 5.
pub fn teas() -> Record {
  tea = Line { price: 100, quantity: 1 }
  record_of([tea, tea], [Tax { name: "state", shares: [3, 3] }], cash_step: 5)
}

// Returns all that remains, in the order of the items and one at a time. Each refund has to match
// its quote, and to be the same from a record that's saved and loaded every time.
pub fn expect_cash_for_each_unit(record: Record, expected: [Int]) {
  var sale = copy record, saved = record.to_bytes(), back = List<Int>()
  for item, line in record.lines {
    for _ in 0..line.remaining() {
      var loaded = Record.from_bytes(saved)
      quoted = sale.quote(item, 1)
      expect sale.refund(item, 1) == quoted and loaded.refund(item, 1) == quoted
      saved = loaded.to_bytes()
      back.push(quoted.cash())
    }
  }

  expect back == expected
}

pub fn repeated(cash: [Int], times: Size) -> List<Int> {
  List.filled(times, cash).flat_map(one => one)
}

pub fn expect_cash(amounts: Amounts, cash: Int, rounding: Int) {
  expect amounts.cash() == cash and amounts.cash_rounding == rounding
}
