import random
import ./plain

fn shares_of(prices: [Cents], numerator: Int, denominator: Int, total: Int) -> List<Int> {
  var shares = List<Cents>.filled(prices.size, 0), scratch = List.filled(2 * prices.size, u64(0))
  spread(prices, Ratio(numerator, denominator), total, edit shares, edit scratch)
  shares.map(share => Int(share))
}

// Tries the sum of the exact shares rounded down, and rounded up.
fn expect_plain_shares(prices: [Cents], numerator: Int, denominator: Int) {
  exact = i128(prices.sum()) * numerator
  for total in [Int(exact / denominator), Int((exact + denominator - 1) / denominator)] {
    expected = plain.spread(prices.map(price => Int(price)), numerator, denominator, total)
    expect shares_of(prices, numerator, denominator, total) == expected
  }
}

test "a leftover cent goes to the largest remainder, and not to the largest price" {
  // The exact shares are 57.14, 28.57 and 14.29.
  expect shares_of([400, 200, 100], 100, 700, 100) == [57, 29, 14]
}

test "a tie goes to the earlier item" {
  expect shares_of([500, 500, 500], 100, 1500, 100) == [34, 33, 33]
  expect shares_of([500, 500, 500], 101, 1500, 101) == [34, 34, 33]
  expect shares_of([1, 1, 2, 1], 3, 5, 3) == [1, 1, 1, 0]
}

test "a free item gets no leftover cent, even when it's first" {
  expect shares_of([0, 1, 1], 1, 2, 1) == [0, 1, 0]
}

test "remainders that a float couldn't tell apart" {
  price = 1 << 61
  expect shares_of([price, price + 1], 1, 2 * price + 1, 1) == [0, 1]
}

test "no prices have no shares" { expect shares_of([], 1, 3, 0).is_empty() }

// The proofs hold whatever is guessed, but a wrong guess would be slow.
test "the guess is right, and a wrong one is put right" (seed: u64) {
  var rng = random.new(seed)
  limit = 1 << rng.below(63)
  remainders = List.filled_by(1 + rng.below(60), _ => u64(rng.below(limit)))
  falling = remainders.sorted().reversed()
  var scratch = List.filled(remainders.size, u64(0))
  for at, expected in falling {
    expect guess_nth_largest(remainders, at + 1, edit scratch) == expected
    for guess in [expected, 0, expected + 1, falling[0], remainders[at], u64.max_value()] {
      (found, over) = nth_largest(remainders, at + 1, guess)
      expect found == expected and over == falling.find(expected)
    }
  }
}

test "every small case matches the plain version" {
  for digits in 0..256 {
    prices = List<Cents>.filled_by(4, at => (digits >> (2 * at)) & 3)
    for denominator in 1..=6 {
      for numerator in 0..=7 { expect_plain_shares(prices, numerator, denominator) }
    }
  }
}

test "long lists and wide numbers match the plain version" (seed: u64) {
  var rng = random.new(seed)
  limit = 1 << rng.below(56)
  prices = List<Cents>.filled_by(rng.below(200), _ => rng.below(limit))
  denominator = 1 + rng.below(Int.max_value() >> rng.below(63))
  expect_plain_shares(prices, rng.below(denominator), denominator)
}
