// The lemmas for spread.stet.

part of spread

// Rounding down never overshoots the total, and leaves at most a cent for each inexact share.
proof fn leftover_fits(prices: [Cents], rate: Fraction, total: Int) {
  spec leftover = total - prices.sum(price => whole_cents(price, rate))

  require rate.numerator >= 0, is_within_a_cent(total, prices.sum(), rate)

  claim 0 <= leftover <= prices.count(price => remainder_of(price, rate) > 0)

  rounding_down_loses_little(prices, rate)
}

proof fn rounding_down_loses_little(prices: [Cents], rate: Fraction) {
  spec lost =
    prices.sum() * rate.numerator - prices.sum(price => whole_cents(price, rate)) * rate.denominator

  require rate.numerator >= 0

  claim 0 <= lost <= prices.count(price => remainder_of(price, rate) > 0) * rate.denominator

  if prices.size > 0 { rounding_down_loses_little(prices[..prices.size - 1], rate) }
}

proof fn cutoff_is_positive(remainders: [u64], n: Int, cutoff: u64) {
  require is_nth_largest(remainders, n, cutoff), n <= remainders.count(remainder => remainder > 0)
  claim cutoff > 0
  claim remainders.count(remainder => remainder >= cutoff)
    == remainders.count(remainder => remainder > cutoff)
      + remainders.count(remainder => remainder == cutoff)
}
