// Times a kiosk's orders, and orders far larger than any kiosk's.

import random { Rng }
import refunds { Item, Rate, Record, Rule }
import extra/timing

data Order { items: List<Item>, rules: List<Rule> }

// A bundle, two discounts on everything, and three taxes.
fn order_of(size: Size, edit rng: Rng) -> Order {
  items = List.filled_by(size, _ => Item { price: 99 + rng.below(900), quantity: 1 + rng.below(3) })
  even = List.filled_by(size / 2, at => 2 * at)
  rules = [
    Rule { action: :bundle_price(499), scope: :only([0, 1, 2]) },
    Rule { action: :amount_off(30 * size) },
    Rule { action: :percent_off(Rate { parts: 15 }) },
    Rule { action: :tax("state", Rate { parts: 625, per: 10_000 }) },
    Rule { action: :tax("meals", Rate { parts: 75, per: 10_000 }), scope: :only(even) },
    Rule { action: :tax("soda", Rate { parts: 3 }), scope: :only(even.map(at => at + 1)) },
  ]

  Order { items, rules }
}

fn main() {
  var rng = random.new(1)
  for size in [6, 100, 1_000_000] {
    orders = List.filled_by(max(1, 6000 / size), _ => order_of(size, edit rng))
    records = orders.map(order => refunds.allocate(order.items, order.rules).record)
    saved = records.map(record => record.to_bytes())
    report = timing.run((edit bench) => {
      bench.time(
        "allocate",
        timing.inputs(orders),
        order => refunds.allocate(order.items, order.rules),
      )
      bench.time("quote", timing.inputs(records), record => record.quote(2, 1))
      bench.time("to_bytes", timing.inputs(records), record => record.to_bytes())
      bench.time("from_bytes", timing.inputs(saved), one => Record.from_bytes(one))
    })

    Console.print("{size} items, saved in {saved[0].size} bytes\n{report.text()}\n")
  }
}
