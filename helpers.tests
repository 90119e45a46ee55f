// What the tests in more than one file use.

import codec
import ./refunds {
  IncludedAmount, IncludedRate, IncludedRates, Item, Positive, Rate, Record, Rule, Scope, allocate,
}

pub const most = Int.max_value()

pub fn items_at(prices: [Int]) -> List<Item> { prices.map(price => Item { price }) }

pub fn added_tax(name: Str, percent: Int, scope: Scope = :all) -> Rule {
  Rule { action: :tax(name, Rate { parts: percent }), scope }
}

pub fn included_tax(name: Str, percent: Int, scope: Scope = :all) -> Rule {
  rates = [IncludedRate { name, parts: percent }]
  Rule { action: :included_tax(IncludedRates { rates }), scope }
}

// An included tax's amount, on the net that it's charged on.
pub fn on(amount: Int, net: Int) -> IncludedAmount { IncludedAmount { amount, net } }

pub fn from_hex(hex: Str) -> List<u8> { codec.from_hex(hex) else panic("it isn't hex") }
