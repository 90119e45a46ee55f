// Splits a whole number of cents among prices, by the method of largest remainders.

import sorted
import ./ratio { Cents, Ratio }

// Sets each of `shares` to its price times `ratio`, rounded down or up so that they add up to
// `total`. That has to be the sum of the exact shares, rounded either way.
//
// It takes linear time on average. The caller lends `scratch`, so that its rules can share one.
pub fn spread(
  prices: [Cents],
  ratio: Ratio,
  total: Cents,
  edit shares: [Cents],
  edit scratch: [u64],
) {
  require shares.size == prices.size, scratch.size == 2 * prices.size
  claim shares.sum() == total
  claim every at, price in prices { is_within_a_cent(shares[at], price, ratio) }
  claim follows_remainders(prices, ratio, shares)

  // A discount of up to 100% never takes more from an item than it costs.
  claim if ratio.numerator <= ratio.denominator {
    every at, price in prices { shares[at] <= price }
  }

  size = prices.size
  leftover = total - round_down(prices, ratio, edit shares, edit scratch[..size])
  if leftover == 0 { return }

  cutoff = nth_largest(scratch[..size], leftover, edit scratch[size..])
  add_leftover(edit shares, scratch[..size], leftover, cutoff)
}

// Splits each exact share into whole cents and a remainder, and returns the sum of the cents.
fn round_down(
  prices: [Cents],
  ratio: Ratio,
  edit shares: [Cents],
  edit remainders: [u64],
) -> Cents {
  require shares.size == prices.size, remainders.size == prices.size
  claim result == shares.sum()
  claim every at, price in prices {
    shares[at] == whole_cents(price, ratio) and remainders[at] == remainder_of(price, ratio)
  }

  var sum = 0
  for at, price in prices {
    invariant sum == shares[..at].sum()

    share = ratio.share_of(price)
    shares[at] = share.cents
    remainders[at] = share.remainder
    sum += share.cents
  }

  sum
}

// The largest is number 1.
fn nth_largest(remainders: [u64], n: Int, edit scratch: [u64]) -> u64 {
  scratch.copy_from(remainders)
  sorted.select_nth(edit scratch, n - 1, (a, b) => a > b)
  scratch[n - 1]
}

// Gives a cent to each share whose remainder is over `cutoff`, and what's left to the first ones
// that are level with it. The loop has no branches, since who gets a cent is hard to predict.
fn add_leftover(edit shares: [Cents], remainders: [u64], leftover: Int, cutoff: u64) {
  require shares.size == remainders.size
  spec before = old shares

  claim shares.sum() == before.sum() + leftover
  claim every at, remainder in remainders {
    shares[at] == before[at] or (shares[at] == before[at] + 1 and remainder > 0)
  }

  claim every winner in 0..shares.size {
    every loser in 0..shares.size {
      if shares[winner] > before[winner] and shares[loser] == before[loser] {
        outranks(remainders[winner], winner, remainders[loser], loser)
      }
    }
  }

  var for_ties = leftover - remainders.count(remainder => remainder > cutoff)
  for at, remainder in remainders {
    invariant shares.sum() + for_ties + remainders[at..].count(other => other > cutoff)
      == before.sum() + leftover
    invariant every i in 0..at {
      (shares[i] == before[i] + 1 and remainders[i] >= cutoff)
        or (shares[i] == before[i] and remainders[i] <= cutoff)
    }

    invariant every i in 0..at {
      if remainders[i] == cutoff and shares[i] == before[i] {
        for_ties <= 0 and every j in i..at { remainders[j] != cutoff or shares[j] == before[j] }
      }
    }

    wins_tie = (remainder == cutoff) & (for_ties > 0)
    shares[at] += Int((remainder > cutoff) | wins_tie)
    for_ties -= Int(wins_tie)
  }

  // These few comparisons mean that no mistake in the cutoff can become a wrong price.
  if for_ties != 0 or cutoff == 0 { panic("the cutoff doesn't fit the leftover cents") }
}

// The claims above are written in terms of these definitions, which are never compiled.

spec fn whole_cents(price: Int, ratio: Ratio) -> Int { price * ratio.numerator / ratio.denominator }

spec fn remainder_of(price: Int, ratio: Ratio) -> Int {
  price * ratio.numerator % ratio.denominator
}

spec fn is_within_a_cent(share: Int, price: Int, ratio: Ratio) -> Bool {
  (share * ratio.denominator - price * ratio.numerator).abs() < ratio.denominator
}

spec fn outranks(remainder: Int, at: Int, other_remainder: Int, other_at: Int) -> Bool {
  remainder > other_remainder or (remainder == other_remainder and at < other_at)
}

// Whether each share that got a leftover cent had a better right to it than each that didn't.
spec fn follows_remainders(prices: [Cents], ratio: Ratio, shares: [Cents]) -> Bool {
  shares.size == prices.size and every winner in 0..prices.size {
    every loser in 0..prices.size {
      if shares[winner] > whole_cents(prices[winner], ratio)
          and shares[loser] <= whole_cents(prices[loser], ratio) {
        outranks(
          remainder_of(prices[winner], ratio),
          winner,
          remainder_of(prices[loser], ratio),
          loser,
        )
      }
    }
  }
}
