// Multiplies amounts by a ratio exactly, however many words the product takes.
//
// A rule applies one ratio to many prices, so the division is done once, when the ratio is made.
// Each price then takes a few multiplications, in half the time of a 128-bit division.

import ./fair { Fraction }

pub type Cents = Int where it >= 0
pub type NonNegative = Int where it >= 0
pub type Positive = Int where it >= 1

// The exact value `cents + remainder / denominator`. The denominator is its ratio's, so the shares
// of one ratio can be compared by their remainders.
pub data Share { cents: Cents, remainder: u64 }

// `whole` and `fraction` are the ratio as a two-word binary number, with the point between them.
// It's rounded down, so it only gives an estimate, which the exact terms then correct.
pub type Ratio {
  pub readonly numerator: NonNegative,
  pub readonly denominator: Positive,
  whole: NonNegative,
  fraction: u64,
}
  claim @whole == @numerator / @denominator
  claim @fraction == @numerator % @denominator * (1 << 64) / @denominator

pub fn Ratio.new(numerator: NonNegative, denominator: Positive) -> Ratio {
  claim result.numerator == numerator and result.denominator == denominator

  (fraction, _) = u64(numerator % denominator).div_wide(0, u64(denominator))
  Ratio { numerator, denominator, whole: numerator / denominator, fraction }
}

pub spec fn Ratio.exact(self) -> Fraction {
  Fraction { numerator: @numerator, denominator: @denominator }
}

// Returns `amount` times the ratio.
pub inline fn Ratio.share_of(self, amount: Cents) -> Share {
  proved require amount * @numerator / @denominator <= Int.max_value()
  claim result.cents * @denominator + result.remainder == amount * @numerator
  claim result.remainder < @denominator
  claim never panics

  spec close = amount * @whole + amount * @fraction / (1 << 64)
  proof estimate_is_close(amount, @numerator, @denominator, @whole, @fraction, close)
  prove close <= amount * @numerator / @denominator

  // The estimate is right or one too low, so what it leaves is under twice the denominator. That
  // fits in a word, so the high words of the two products cancel, and needn't be worked out.
  estimate = amount * @whole + Int(u64(amount).mul_high(@fraction))
  denominator = u64(@denominator)
  rest = u64(amount) *% u64(@numerator) -% u64(estimate) *% denominator
  is_low = rest >= denominator
  Share { cents: estimate + Int(is_low), remainder: if is_low { rest - denominator } else { rest } }
}

proof fn estimate_is_close(
  amount: Int,
  numerator: Int,
  denominator: Int,
  whole: Int,
  fraction: Int,
  estimate: Int,
) {
  require 0 <= amount < 1 << 64, numerator >= 0, denominator >= 1
  require whole == numerator / denominator
  require fraction == numerator % denominator * (1 << 64) / denominator
  require estimate == amount * whole + amount * fraction / (1 << 64)
  claim 0 <= amount * numerator - estimate * denominator < 2 * denominator

  part = numerator % denominator
  lost = part * (1 << 64) - fraction * denominator
  high = amount * fraction / (1 << 64)
  low = amount * fraction - high * (1 << 64)

  // What's left comes from the two roundings, and each adds less than one denominator to it.
  prove (amount * part - high * denominator) * (1 << 64) == amount * lost + low * denominator
  prove 0 <= amount * lost < denominator * (1 << 64)
  prove 0 <= low * denominator < denominator * (1 << 64)
}
