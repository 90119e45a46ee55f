// Splits a whole number of cents among prices, by the method of largest remainders.

import sorted
import ./ratio { Cents, Ratio }

// Sets each of `shares` to its price times `ratio`, rounded down or up so that they add up to
// `total`. That has to be the sum of the exact shares, rounded either way.
//
// It takes linear time on average. The caller lends `scratch`, so that its rules can share one.
pub fn spread(
  prices: [Cents],
  ratio: Ratio,
  total: Cents,
  edit shares: [Cents],
  edit scratch: [u64],
) {
  require shares.size == prices.size, scratch.size == 2 * prices.size

  size = prices.size
  leftover = total - round_down(prices, ratio, edit shares, edit scratch[..size])
  if leftover == 0 { return }

  cutoff = nth_largest(scratch[..size], leftover, edit scratch[size..])
  add_leftover(edit shares, scratch[..size], leftover, cutoff)
}

// Splits each exact share into whole cents and a remainder, and returns the sum of the cents.
fn round_down(
  prices: [Cents],
  ratio: Ratio,
  edit shares: [Cents],
  edit remainders: [u64],
) -> Cents {
  require shares.size == prices.size, remainders.size == prices.size

  var sum = 0
  for at, price in prices {
    share = ratio.share_of(price)
    shares[at] = share.cents
    remainders[at] = share.remainder
    sum += share.cents
  }

  sum
}

// The largest is number 1.
fn nth_largest(remainders: [u64], n: Int, edit scratch: [u64]) -> u64 {
  scratch.copy_from(remainders)
  sorted.select_nth(edit scratch, n - 1, (a, b) => a > b)
  scratch[n - 1]
}

// Gives a cent to each share whose remainder is over `cutoff`, and what's left to the first ones
// that are level with it. The loop has no branches, since who gets a cent is hard to predict.
fn add_leftover(edit shares: [Cents], remainders: [u64], leftover: Int, cutoff: u64) {
  require shares.size == remainders.size

  var for_ties = leftover - remainders.count(remainder => remainder > cutoff)
  for at, remainder in remainders {
    wins_tie = (remainder == cutoff) & (for_ties > 0)
    shares[at] += Int((remainder > cutoff) | wins_tie)
    for_ties -= Int(wins_tie)
  }

  // These few comparisons mean that no mistake in the cutoff can become a wrong price.
  if for_ties != 0 or cutoff == 0 { panic("the cutoff doesn't fit the leftover cents") }
}
