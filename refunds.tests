// Prices orders with discounts and added taxes.

import ./helpers { added_tax, items_at, most }

fn allocated(prices: [Int], rules: [Rule]) -> Allocation { allocate(items_at(prices), rules) }

fn prices_after(prices: [Int], rules: [Rule]) -> List<Cents> {
  allocated(prices, rules).record.lines.map(line => line.price)
}

test "an order with no rules keeps its prices and quantities" {
  lines = allocate([Item { price: 568, quantity: 437 }], []).record.lines
  expect lines == [Line { price: 568, quantity: 437 }]
}

test "a coupon is spread in proportion to the prices" {
  expect prices_after([400, 200, 100], [Rule { action: :amount_off(100) }]) == [343, 171, 86]
}

test "a coupon that's worth more than its items makes them free, and leaves the others alone" {
  rules = [Rule { action: :amount_off(500), scope: :only([0, 2]) }]
  expect prices_after([100, 900, 50], rules) == [0, 900, 0]
  expect allocated([100, 900, 50], rules).rule_amounts == [150]
}

test "two small coupons don't both fall on the first item" {
  penny_off = Rule { action: :amount_off(1) }
  expect prices_after([1, 1], [penny_off, penny_off]) == [0, 0]
}

test "each bundle costs exactly its price" {
  rules = [
    Rule { action: :bundle_price(1000), scope: :only([0, 1, 2]) },
    Rule { action: :bundle_price(1000), scope: :only([3, 4, 5]) },
  ]

  expect prices_after([400, 400, 400, 400, 400, 400], rules) == [333, 333, 334, 333, 333, 334]
}

test "a bundle never raises a price" {
  expect prices_after([300, 200], [Rule { action: :bundle_price(999) }]) == [300, 200]
}

test "a percentage is rounded once for the rule, and not for each item" {
  expect prices_after([5, 5, 5], [Rule { action: :percent_off(Rate { parts: 10 }) }]) == [4, 4, 5]

  rounded_down = Rate { parts: 10, rounding: :floor }
  expect prices_after([5, 5, 5], [Rule { action: :percent_off(rounded_down) }]) == [4, 5, 5]
}

test "the order of the rules matters" {
  coupon = Rule { action: :amount_off(200) }
  half_off = Rule { action: :percent_off(Rate { parts: 50 }) }
  expect prices_after([1000], [coupon, half_off]) == [400]
  expect prices_after([1000], [half_off, coupon]) == [300]
}

test "a tie follows the order of the items, however the scope lists them" {
  rule = Rule { action: :amount_off(1), scope: :only([2, 1, 2, 2, 1]) }
  expect prices_after([10, 10, 10], [rule]) == [10, 9, 10]
}

test "a discount on nothing comes to nothing" {
  action = each(Action.amount_off(5), :bundle_price(0), :percent_off(Rate { parts: 100 }))
  expect allocated([], [Rule { action }]).rule_amounts == [0]
  expect allocated([0, 0], [Rule { action }]).rule_amounts == [0]
  expect allocated([7], [Rule { action, scope: :only([]) }]).rule_amounts == [0]
}

test "a rule that can't be applied is named" {
  fine = Rule { action: :amount_off(1) }
  outside = Rule { action: :amount_off(1), scope: :only([0, each(-1, 1, most)]) }
  too_generous = Rule { action: :percent_off(Rate { parts: 101 }) }
  expect allocated([100], [fine, outside]) fails :unknown_item(1)
  expect allocated([100], [fine, fine, too_generous]) fails :over_100_percent(2)
}

test "a discount may be 100%, and not the least bit more" {
  per = each(1, 100, 10_000, 1 << 61, most - 1)
  price = each(0, 1, 100_000, most)
  expect prices_after([price], [Rule { action: :percent_off(Rate { parts: per, per }) }]) == [0]

  over = Rule { action: :percent_off(Rate { parts: per + 1, per }) }
  expect allocated([price], [over]) fails :over_100_percent(0)
}

test "a refusal's message names the rule that's at fault" {
  expect "{OrderError.unknown_item(3)}" == "rule 3 names an item that isn't in the order"
  expect "{OrderError.over_100_percent(2)}" == "rule 2 takes off more than 100%"
  expect "{OrderError.too_large}" == "the order comes to more than 9223372036854775807 cents"
}

test "an order may come to the largest Int, and no more" {
  expect prices_after([most - 2, 2], [Rule { action: :bundle_price(3) }]) == [3, 0]
  expect allocated([most, 1], []) fails :too_large
}

test "a bundle is taxed at each of its items' rates, and its drink can be refunded alone" {
  // The saving of 198 is 99.17, 49.42 and 49.42, and the taxes are 52.5 and 47.5.
  rules = [
    Rule { action: :bundle_price(1000) },
    added_tax("food", 7, :only([0, 1])),
    added_tax("drink", 19, :only([2])),
  ]

  allocation = allocated([600, 299, 299], rules)
  expect allocation.rule_amounts == [198, 53, 48]

  var sale = allocation.record
  expect sale.paid() == Amounts { price: 1000, taxes: [53, 48] }
  expect sale.refund(2, 1) == Amounts { price: 250, taxes: [0, 48] }
}

test "a discount lowers only the taxes that come after it" {
  coupon = Rule { action: :amount_off(500) }
  paid = allocated([1000], [added_tax("early", 10), coupon, added_tax("late", 10)]).record.paid()
  expect paid == Amounts { price: 500, taxes: [100, 50] }
}

test "an item that became free after its tax still refunds the tax" {
  var sale = allocated([1000], [added_tax("state", 10), Rule { action: :amount_off(5000) }]).record
  expect sale.refund(0, 1) == Amounts { price: 0, taxes: [100] }
}

test "a tax's leftover cent follows the exact tax on each item" {
  // The exact taxes are 0.3 and 10.2. A split of the rounded 11 cents would give 0.31 and 10.69.
  expect allocated([3, 102], [added_tax("state", 10)]).record.taxes[0].shares == [1, 10]
}

test "rules with one name add up to one tax" {
  rules = [added_tax("state", 5, :only([0])), added_tax("city", 1), added_tax("state", 10)]
  expect allocated([100, 200], rules).record.taxes
    == [Tax { name: "state", shares: [15, 20] }, Tax { name: "city", shares: [1, 2] }]
}

test "taxes whose names are only alike stay apart" {
  other = each("state_liquor", "upstate", "stat", "State", "state ", "slate", "")
  state = Tax { name: "state", shares: [50] }
  alike = Tax { name: other, shares: [60] }
  expect allocated([1000], [added_tax(other, 6), added_tax("state", 5)]).record.taxes
    == [alike, state]
  expect allocated([1000], [added_tax("state", 5), added_tax(other, 6)]).record.taxes
    == [state, alike]
}

test "an order may have any number of taxes" {
  rules = List.filled_by(300, percent => added_tax("tax {percent}", percent))
  expect allocated([100], rules).record.paid().taxes == List<Cents>.filled_by(300, cents => cents)
}

test "a discount makes room in the total for a later tax, but not for an earlier one" {
  discount = Rule { action: each(Action.bundle_price(100), :amount_off(most - 100)) }
  expect allocated([most], [discount, added_tax("state", 10)]).record.paid()
    == Amounts { price: 100, taxes: [10] }
  expect allocated([most], [added_tax("state", 10), discount]) fails :too_large
}

test "a tax may be over 100%, if the total fits" {
  expect allocated([most / 7], [added_tax("tobacco", 600)]).record.paid().total() == most
  expect allocated([most / 7], [added_tax("tobacco", 601)]) fails :too_large
  expect allocated([most], [added_tax("tobacco", most)]) fails :too_large
}

test "each discount is spread by itself" {
  expect prices_after([600, 400], List.filled(10, Rule { action: :amount_off(1) })) == [590, 400]
  expect prices_after([600, 400], [Rule { action: :amount_off(10) }]) == [594, 396]
}

test "each rule of a tax is rounded by itself" {
  prices = List.filled(10, 110)
  together = allocated(prices, [added_tax("state", 5)]).record
  expect together.paid().taxes == [55]
  expect together.taxes[0].shares == [6, 6, 6, 6, 6, 5, 5, 5, 5, 5]

  apart = allocated(prices, List.filled_by(10, item => added_tax("state", 5, :only([item])))).record
  expect apart.paid().taxes == [60]
}
