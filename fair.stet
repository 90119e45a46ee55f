// What it means to split cents by largest remainders. These definitions are only for claims, and
// are never compiled.

part proofs/fair

pub spec data Fraction { numerator: Int, denominator: Int } where denominator >= 1

// Whether `shares` splits `total` as the spec asks, when each price's exact share is `rate` of it.
pub spec fn is_fair(prices: [Int], rate: Fraction, total: Int, shares: [Int]) -> Bool {
  shares.size == prices.size
    and shares.sum() == total
    and (every at, price in prices { is_within_a_cent(shares[at], price, rate) })
    and follows_remainders(prices, rate, shares)
}

pub spec fn is_within_a_cent(share: Int, price: Int, rate: Fraction) -> Bool {
  (share * rate.denominator - price * rate.numerator).abs() < rate.denominator
}

// Whether each share that got a leftover cent had a better right to it than each that didn't.
pub spec fn follows_remainders(prices: [Int], rate: Fraction, shares: [Int]) -> Bool {
  shares.size == prices.size and every winner in 0..prices.size {
    every loser in 0..prices.size {
      if shares[winner] > whole_cents(prices[winner], rate)
          and shares[loser] <= whole_cents(prices[loser], rate) {
        outranks(
          remainder_of(prices[winner], rate),
          winner,
          remainder_of(prices[loser], rate),
          loser,
        )
      }
    }
  }
}

// The only split that `is_fair`. It lets a claim name the prices that a rule leaves for the next.
pub spec fn fair_shares(prices: [Int], rate: Fraction, total: Int) -> [Int] {
  claim result.size == prices.size

  leftover = total - prices.sum(price => whole_cents(price, rate))
  range_list(0, prices.size)
    .map(at => whole_cents(prices[at], rate) + Int(count_ahead(prices, rate, at) < leftover))
}

// How many shares have a better right to a leftover cent than the one at this position.
spec fn count_ahead(prices: [Int], rate: Fraction, at: Int) -> Int {
  remainder = remainder_of(prices.get(at) else 0, rate)
  range_list(0, prices.size)
    .count(other => outranks(remainder_of(prices[other], rate), other, remainder, at))
}

pub spec fn outranks(remainder: Int, at: Int, other_remainder: Int, other_at: Int) -> Bool {
  remainder > other_remainder or (remainder == other_remainder and at < other_at)
}

pub spec fn whole_cents(price: Int, rate: Fraction) -> Int {
  price * rate.numerator / rate.denominator
}

pub spec fn remainder_of(price: Int, rate: Fraction) -> Int {
  price * rate.numerator % rate.denominator
}
