// A slow and obvious version of the package, written from SPEC.md, for the tests to compare with.
// It calls none of the package's code.

import ./refunds { Item, Rate, Rule }

// `taxes` has each tax's share for each item.
pub data Priced { prices: List<Int>, taxes: Map<Text, List<Int>>, rule_amounts: List<Int> }

pub fn allocate(items: [Item], rules: [Rule]) -> Priced {
  var order = Priced { prices: items.map(item => Int(item.price)), taxes: Map(), rule_amounts: [] }
  for rule in rules {
    // An item that the rule doesn't cover counts as free.
    weights = List.filled_by(items.size, at => match rule.scope {
      :only(chosen) if not chosen.has(at) => 0
      else => order.prices[at]
    })

    base = weights.sum()
    shares = match rule.action {
      :amount_off(amount) => split(weights, if amount > base { base } else { amount })
      :bundle_price(price) => split(weights, if price > base { 0 } else { base - price })
      :percent_off(rate) | :tax(_, rate) => spread(weights, rate.parts, rate.per, rated(base, rate))
    }

    order.rule_amounts.push(shares.sum())
    if rule.action is :tax(name, _) {
      edit collected = order.taxes.get_or_insert(name, List.filled(items.size, 0))
      for at, share in shares { collected[at] += share }
    } else {
      for at, share in shares { order.prices[at] -= share }
    }
  }

  order
}

fn split(weights: [Int], amount: Int) -> List<Int> {
  if amount == 0 { weights.map(_ => 0) } else { spread(weights, amount, weights.sum(), amount) }
}

fn rated(base: Int, rate: Rate) -> Int {
  whole = Int(i128(base) * rate.parts / rate.per)
  twice_rest = 2 * (i128(base) * rate.parts % rate.per)
  whole + Int(match rate.rounding {
    :down | :floor => false
    :up | :ceiling => twice_rest > 0
    :half_up => twice_rest >= rate.per
    :half_down => twice_rest > rate.per
    :half_even => twice_rest > rate.per or (twice_rest == rate.per and whole % 2 == 1)
  })
}

// Rounds each exact share down, and then hands out the leftover cents one at a time.
pub fn spread(prices: [Int], numerator: Int, denominator: Int, total: Int) -> List<Int> {
  var shares = prices.map(price => Int(i128(price) * numerator / denominator))
  var remainders = prices.map(price => i128(price) * numerator % denominator)
  for _ in 0..total - shares.sum() {
    var best = 0
    for at, remainder in remainders {
      if remainder > remainders[best] { best = at }
    }

    shares[best] += 1
    remainders[best] = -1
  }

  shares
}

// Returns the cent that's nearest to a fraction of an amount. Half a cent goes up.
pub fn nearest(amount: Int, numerator: Int, denominator: Int) -> Int {
  product = i128(amount) * numerator
  Int(product / denominator) + Int(2 * (product % denominator) >= denominator)
}
