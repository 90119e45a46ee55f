import random
import ./helpers { most }

fn expect_exact(amount: Cents, numerator: NonNegative, denominator: Positive) {
  product = i128(amount) * numerator
  if product / denominator > most { return }

  share = Ratio(numerator, denominator).share_of(amount)
  expect share.cents == product / denominator
  expect share.remainder == product % denominator
}

test "a third of a dollar is 33 cents and a third" {
  expect Ratio(1, 3).share_of(100) == Share { cents: 33, remainder: 1 }
}

test "an estimate that's one too low is corrected" {
  expect Ratio(1, 3).share_of(99) == Share { cents: 33, remainder: 0 }
}

test "shares are exact at the ends of the range" {
  edges = [1, 2, 3, (1 << 32) - 1, 1 << 32, (1 << 62) + 1, most - 1, most]
  for denominator in edges {
    for numerator in edges {
      expect_exact(0, numerator, denominator)
      expect_exact(numerator, 0, denominator)
      for amount in edges { expect_exact(amount, numerator, denominator) }
    }
  }
}

fn any_width(edit rng: random.Rng) -> Int { rng.below(most >> rng.below(63)) }

test "shares are exact for numbers of every width" (seed: u64) {
  var rng = random.new(seed)
  for _ in 0..200 {
    expect_exact(any_width(edit rng), any_width(edit rng), any_width(edit rng) + 1)
  }
}
