// A kiosk sells a meal bundle and a weighed salad with a coupon and three taxes. Later it refunds
// the drink, and then everything else, from the saved record alone.

import refunds { Amounts, Item, Rate, Record, Rule }

const names: List<Text> = ["burger", "fries", "cola", "salad"]

fn dollars(cents: Int) -> Text { "{cents / 100}.{(cents % 100).zero_pad(2)}" }

fn print_row(label: Str, cells: [Text]) {
  Console.print(label.pad_end(16) + cells.map(cell => cell.pad_start(7)).join(""))
}

fn print_amounts(label: Str, amounts: Amounts) {
  print_row(label, ([amounts.price] + amounts.taxes + [amounts.total()]).map(dollars))
}

fn sell() -> List<u8> {
  items = [
    Item { price: 649 },
    Item { price: 299 },
    Item { price: 249 },
    Item { price: 568, quantity: 437 },  // 437 g
  ]

  rules = [
    Rule { action: :bundle_price(999), scope: :only([0, 1, 2]) },
    Rule { action: :amount_off(200) },
    Rule { action: :tax("state", Rate { parts: 625, per: 10_000 }) },
    Rule { action: :tax("meals", Rate { parts: 75, per: 10_000 }), scope: :only([0, 1, 3]) },
    Rule { action: :tax("soda", Rate { parts: 3 }), scope: :only([2]) },
  ]

  record = refunds.allocate(items, rules).record
  print_row("", ["price"] + record.taxes.map(tax => tax.name) + ["total"])
  print_amounts("Paid", record.paid())
  record.to_bytes()
}

// The new record has to be stored in place of the old one, or the item could be refunded again.
fn give_back(edit saved: List<u8>, item: Int, quantity: Int) {
  var record = Record.from_bytes(saved)
  refund = record.refund(item, quantity)
  saved = record.to_bytes()
  print_amounts("  {names[item]} x {quantity}", refund)
}

fn main() {
  var saved = sell()
  Console.print("Refunds")
  for (item, quantity) in [(2, 1), (3, 150), (0, 1), (3, 287), (1, 1)] {
    give_back(edit saved, item, quantity)
  }

  give_back(edit saved, 2, 1) catch e { Console.print("A second cola is refused: {e}") }
  Console.print("The record takes {saved.size} bytes.")
}
