// The lemmas for spread.stet.

part of spread

// Rounding down never overshoots the total, and leaves at most a cent for each inexact share.
proof fn leftover_fits(prices: [Cents], rate: Fraction, total: Int) {
  spec leftover = total - prices.sum(price => whole_cents(price, rate))

  require rate.numerator >= 0, is_within_a_cent(total, prices.sum(), rate)

  claim 0 <= leftover <= prices.count(price => remainder_of(price, rate) > 0)

  rounding_down_loses_little(prices, rate)
  inexact = prices.count(price => remainder_of(price, rate) > 0)
  prove -rate.denominator < leftover * rate.denominator < (inexact + 1) * rate.denominator
}

proof fn rounding_down_loses_little(prices: [Cents], rate: Fraction) {
  spec lost =
    prices.sum() * rate.numerator - prices.sum(price => whole_cents(price, rate)) * rate.denominator

  require rate.numerator >= 0

  claim 0 <= lost <= prices.count(price => remainder_of(price, rate) > 0) * rate.denominator

  if prices.size > 0 { rounding_down_loses_little(prices[..prices.size - 1], rate) }
}

proof fn sorted_has_nth_largest(rising: [u64], n: Int) {
  require 1 <= n <= rising.size
  require every j in 0..rising.size {
    every i in 0..j { rising[i] <= rising[j] }
  }

  claim is_nth_largest(rising, n, rising[rising.size - n])

  at = rising.size - n
  found = rising[at]
  prove rising[..at + 1].count(remainder => remainder > found) == 0
  prove rising[at..].count(remainder => remainder >= found) == n
}

proof fn cutoff_is_positive(remainders: [u64], n: Int, cutoff: u64) {
  require is_nth_largest(remainders, n, cutoff), n <= remainders.count(remainder => remainder > 0)
  claim cutoff > 0
  claim remainders.count(remainder => remainder >= cutoff)
    == remainders.count(remainder => remainder > cutoff)
      + remainders.count(remainder => remainder == cutoff)
}
