// Splits a whole number of cents among prices, by the method of largest remainders.

part proofs/spread

import sorted
import ./fair { Fraction, is_fair, is_within_a_cent, outranks, remainder_of, whole_cents }
import ./ratio { Cents, Ratio }

// Sets each of `shares` to its price times `ratio`, rounded down or up so that they add up to
// `total`. That has to be the sum of the exact shares, rounded either way.
//
// It takes linear time on average. The caller lends `scratch`, so that its rules can share one.
pub fn spread(
  prices: [Cents],
  ratio: Ratio,
  total: Cents,
  edit shares: [Cents],
  edit scratch: [u64],
) {
  spec rate = ratio.exact()

  require shares.size == prices.size, scratch.size == 2 * prices.size
  proved require is_within_a_cent(total, prices.sum(), rate)
  claim is_fair(prices, rate, total, shares)

  // A discount of up to 100% never takes more from an item than it costs.
  claim if ratio.numerator <= ratio.denominator {
    every at, price in prices { shares[at] <= price }
  }

  claim never panics

  size = prices.size
  proof leftover_fits(prices, rate, total)
  leftover = total - round_down(prices, ratio, edit shares, edit scratch[..size])
  prove scratch[..size].count(remainder => remainder > 0)
    == prices.count(price => remainder_of(price, rate) > 0)
  if leftover == 0 { return }

  guess = guess_nth_largest(scratch[..size], leftover, edit scratch[size..])
  (cutoff, over) = nth_largest(scratch[..size], leftover, guess)
  proof cutoff_is_positive(scratch[..size], leftover, cutoff)
  add_leftover(edit shares, scratch[..size], cutoff, leftover - over)
}

// Splits each exact share into whole cents and a remainder, and returns the sum of the cents.
fn round_down(
  prices: [Cents],
  ratio: Ratio,
  edit shares: [Cents],
  edit remainders: [u64],
) -> Cents {
  spec rate = ratio.exact()

  require shares.size == prices.size, remainders.size == prices.size
  proved require prices.sum(price => whole_cents(price, rate)) <= Int.max_value()
  claim result == shares.sum() and result == prices.sum(price => whole_cents(price, rate))
  claim every at, price in prices {
    shares[at] == whole_cents(price, rate) and remainders[at] == remainder_of(price, rate)
  }

  claim never panics

  var sum = 0
  for at, price in prices {
    invariant sum == shares[..at].sum()
    invariant sum == prices[..at].sum(earlier => whole_cents(earlier, rate))

    prove sum + whole_cents(price, rate) <= prices.sum(other => whole_cents(other, rate))
    share = ratio.share_of(price)
    shares[at] = share.cents
    remainders[at] = share.remainder
    sum += share.cents
  }

  sum
}

// The largest is number 1. Nothing is proved about the order that `select_nth` leaves, so its
// answer is only a guess.
fn guess_nth_largest(remainders: [u64], n: Int, edit scratch: [u64]) -> u64 {
  require 1 <= n <= remainders.size, scratch.size == remainders.size

  scratch.copy_from(remainders)
  sorted.select_nth(edit scratch, n - 1, (a, b) => a > b)
  scratch[n - 1]
}

// Returns the nth largest remainder, and how many are over it. A wrong guess only costs a sort.
fn nth_largest(remainders: [u64], n: Int, guess: u64) -> (u64, Int) {
  require 1 <= n <= remainders.size
  claim result.1 == remainders.count(remainder => remainder > result.0)
  claim is_nth_largest(remainders, n, result.0)

  over = remainders.count(remainder => remainder > guess)
  if over < n <= remainders.count(remainder => remainder >= guess) { return (guess, over) }

  rising = remainders.sorted()
  found = rising[rising.size - n]
  (found, remainders.count(remainder => remainder > found))
}

// Gives a cent to each share whose remainder is over `cutoff`, and to the first `ties` that are
// level with it. The loop has no branches, since who gets a cent is hard to predict.
fn add_leftover(edit shares: [Cents], remainders: [u64], cutoff: u64, ties: Int) {
  spec before = old shares
  spec total = before.sum() + remainders.count(remainder => remainder > cutoff) + ties

  require shares.size == remainders.size
  proved require cutoff > 0 and 0 <= ties <= remainders.count(remainder => remainder == cutoff)
  proved require total <= Int.max_value()
  claim shares.sum() == total
  claim every at, remainder in remainders {
    shares[at] == before[at] or (shares[at] == before[at] + 1 and remainder > 0)
  }

  claim every winner in 0..shares.size {
    every loser in 0..shares.size {
      if shares[winner] > before[winner] and shares[loser] == before[loser] {
        outranks(remainders[winner], winner, remainders[loser], loser)
      }
    }
  }

  claim never panics

  var for_ties = ties
  for at, remainder in remainders {
    invariant shares.sum() + for_ties + remainders[at..].count(other => other > cutoff) == total
    invariant 0 <= for_ties <= remainders[at..].count(other => other == cutoff)
    invariant every i in 0..at {
      (shares[i] == before[i] + 1 and remainders[i] >= cutoff)
        or (shares[i] == before[i] and remainders[i] <= cutoff)
    }

    invariant every i in 0..at {
      if remainders[i] == cutoff and shares[i] == before[i] {
        for_ties <= 0 and every j in i..at { remainders[j] != cutoff or shares[j] == before[j] }
      }
    }

    wins_tie = (remainder == cutoff) & (for_ties > 0)
    shares[at] += Int((remainder > cutoff) | wins_tie)
    for_ties -= Int(wins_tie)
  }
}

spec fn is_nth_largest(remainders: [u64], n: Int, found: u64) -> Bool {
  remainders.count(remainder => remainder > found) < n
    and n <= remainders.count(remainder => remainder >= found)
}
