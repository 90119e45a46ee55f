// The lemmas for fair.stet.

part of fair

pub proof fn only_one_split_is_fair(prices: [Int], rate: Fraction, total: Int, shares: [Int]) {
  require rate.numerator >= 0, every price in prices { price >= 0 }
  require is_fair(prices, rate, total, shares)
  claim shares == fair_shares(prices, rate, total)

  won = range_list(0, prices.size).map(at => shares[at] > whole_cents(prices[at], rate))
  winners_take_the_leftover(prices, rate, shares, won)
  leftover = total - prices.sum(price => whole_cents(price, rate))

  // Only other winners are ahead of a winner, and all of them are ahead of a loser.
  prove every at in 0..prices.size { won[at] == (count_ahead(prices, rate, at) < leftover) }
}

pub proof fn is_rounded_either_way(share: Int, price: Int, rate: Fraction) {
  require price >= 0, rate.numerator >= 0, is_within_a_cent(share, price, rate)
  claim share == whole_cents(price, rate)
    or (share == whole_cents(price, rate) + 1 and remainder_of(price, rate) > 0)
}

proof fn winners_take_the_leftover(prices: [Int], rate: Fraction, shares: [Int], won: [Bool]) {
  require shares.size == prices.size, won.size == prices.size
  require every at, price in prices { shares[at] == whole_cents(price, rate) + Int(won[at]) }
  claim shares.sum()
    == prices.sum(price => whole_cents(price, rate)) + won.count(has_won => has_won)

  if prices.size > 0 {
    last = prices.size - 1
    winners_take_the_leftover(prices[..last], rate, shares[..last], won[..last])
  }
}
