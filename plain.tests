// A slow and obvious version of the package, written from SPEC.md, for the tests to compare with.
// It calls none of the package's code.

// Rounds each exact share down, and then hands out the leftover cents one at a time.
pub fn spread(prices: [Int], numerator: Int, denominator: Int, total: Int) -> List<Int> {
  var shares = prices.map(price => Int(i128(price) * numerator / denominator))
  var remainders = prices.map(price => i128(price) * numerator % denominator)
  for _ in 0..total - shares.sum() {
    var best = 0
    for at, remainder in remainders {
      if remainder > remainders[best] { best = at }
    }

    shares[best] += 1
    remainders[best] = -1
  }

  shares
}

// Returns the cent that's nearest to a fraction of an amount. Half a cent goes up.
pub fn nearest(amount: Int, numerator: Int, denominator: Int) -> Int {
  product = i128(amount) * numerator
  Int(product / denominator) + Int(2 * (product % denominator) >= denominator)
}
