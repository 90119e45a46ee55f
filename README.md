# refunds

A Stet package that spreads an order's discounts and taxes over its items, so that any series of
partial refunds returns exactly what was paid. It works in whole cents, with no floats, and uses no
files, clock or network.

Add it to a program with `stet add PATH shop/refunds`, where PATH is this folder.

```stet
import shop/refunds { Item, Rate, Record, Rule }

fn main() {
  items = [
    Item { price: 649 },                 // 0: a burger
    Item { price: 249 },                 // 1: a cola
    Item { price: 568, quantity: 437 },  // 2: 437 g of salad, for $5.68 in all
  ]

  rules = [
    Rule { action: :bundle_price(799), scope: :only([0, 1]) },
    Rule { action: :amount_off(200) },
    Rule { action: :tax("state", Rate { parts: 625, per: 10_000 }) },  // 6.25%
    Rule { action: :tax("soda", Rate { parts: 3 }), scope: :only([1]) },
  ]

  // At the sale, charge record.paid() and store the bytes.
  var saved = refunds.allocate(items, rules).record.to_bytes()

  // Later, refund the cola, and store the new bytes in place of the old.
  var record = Record.from_bytes(saved)
  refund = record.refund(1, 1)
  saved = record.to_bytes()

  Console.print("{refund.total()} of {record.paid().total()} cents")  // 207 of 1246 cents
  Console.print("{record.quote(2, 100).total()} cents for 100 g")     // 118 cents for 100 g
  Console.print("{saved.size} bytes")                                 // 58 bytes
}
```

The record remembers what has come back, and an old copy of it doesn't. So load it, refund and store
it in one transaction, or two tills could refund the same item. demo/main.stet is a longer example.

Keep the bytes where customers can't change them, and not on a receipt. The checksum catches
accidents, but anyone can edit a record and work out a new one. Only `to_bytes` adds it: a `Record`
that you save by `bytes.encode`, or inside a type of your own, has none.

## Rules
Rules apply in order, each to the whole-cent prices that the ones before it left. A rule covers
every item, or `:only` those at some positions, with all of each one's quantity.

| Action | What it does to the items that it covers |
|-|-|
| `:amount_off(cents)` | Takes off that much, or all that they cost if that's less. |
| `:percent_off(rate)` | Takes off that fraction. More than 100% is refused. |
| `:bundle_price(cents)` | Brings them down to that price together. It never raises a price. |
| `:tax(name, rate)` | Collects that fraction on top. Rules with one name add up to one tax. |

A rate's amount is rounded once for the rule, half up unless its `rounding` says otherwise. Each
item then gets its exact share rounded down, and the leftover cents go to the largest remainders.
Rules with one name are still rounded apart, so list all of a rate's items in one rule. A 5% tax on
ten $1.10 items is 55¢ as one rule, and 60¢ as ten.

## Calls
| Call | What it returns |
|-|-|
| `allocate(items, rules)` | The `record`, and `rule_amounts`, which is what each rule came to. It fails if a rule names a missing item or takes off over 100%, or if the total passes 2^63 - 1 cents. |
| `record.paid()` | What the order cost: its `price`, its `taxes` in the order of `record.taxes`, and their `total()`. |
| `record.refund(item, quantity)` | The same amounts, for a return. It fails if there's no such item, or the quantity is negative or more than remains. |
| `record.quote(item, quantity)` | What that refund would be, without making it. |
| `record.lines`, `record.taxes` | Each item's final price and `remaining()` quantity, and each tax's name and shares. |
| `record.to_bytes()`, `Record.from_bytes(saved)` | The record as bytes with a checksum, and back. Loading fails if they're damaged. |

A negative amount or rate, or an item's `quantity` or a rate's `per` under 1, panics where the value
is built. Test outside input first, as with `refunds.Cents.of(n)` and `refunds.Positive.of(n)`.

## What's proved
Of `allocate`, for any items and rules:
- It accepts an order exactly when no rule names a missing item or takes off over 100%, and the total
  fits in 2^63 - 1 cents at the start and after each rule. The reason for a refusal is true, and is
  the order's first fault.
- Each rule comes to the amount that the table above gives, at the prices that the earlier rules
  left. All of that amount goes to the items that the rule covers, and none to any other.
- Each item's share of a rule is less than a cent from its exact value. Leftover cents go to the
  largest exact remainders, and a tie goes to the earlier item.
- In the record, each price is the item's own less its shares of the discounts. None has gone up,
  and none is below zero. There's one tax for each name, which has just the shares of that name's
  rules.
- It always finishes, and never panics.

Of a record:
- Ask a new record for each item's whole quantity, in any order and portions, and the refunds come
  to exactly the price, each tax and the `total()` that were paid. No series of requests gets more.
- A refund succeeds exactly when that much of the item remains. It's never negative, always finishes
  and never panics. One that's refused changes nothing, and its reason is true.
- The `total()` of a payment or a refund is its price plus all its taxes, and never overflows.
- What has been refunded of an item's price, and of each of its taxes, is always within half a cent
  of the exact proportion.
- A saved record loads as the same record. `from_bytes` refuses any bytes whose checksum doesn't
  match, and never panics.

**Where the proofs stop.** The claims on `allocate` take their meaning from pricing.stet and
fair.stet, so read those against your own rules. The proofs assume std's claims, and that memory
doesn't run out. They follow one copy of a record, and can't stop a caller from refunding from an
old one. Your program's `stet prove` repeats a few of them, which took about 10 s the first time.

**Checked on every call.** The smallest remainder that wins a cent is found by a search that isn't
proved. If its answer fails a check, a proved sort finds the right one, so a mistake there could only
cost time. The ranges of the items, rates and amounts that you build are checked too, and `total()`
panics on an `Amounts` of your own that overflows.

**Only tested.** The errors' messages, the defaults (such as rounding half up), that the checksum
notices damage, that the saved form doesn't change, and that a million items are priced in good
time. The tests also compare whole orders, and their refusals, with a plain version in plain.tests.

## Speed
These are from bench/main.stet, on one core of a Xeon, with six rules of which three are taxes.
Build it with `stet build bench/main.stet -o tmp/bench`.

| Items | `allocate` | `quote` | `to_bytes` | `from_bytes` | Saved size |
|-:|-:|-:|-:|-:|-:|
| 6 | 0.8 µs | 43 ns | 0.16 µs | 0.36 µs | 87 bytes |
| 100 | 5.1 µs | 41 ns | 1.1 µs | 2.2 µs | 819 bytes |
| 1,000,000 | 112 ms | 42 ns | 15 ms | 33 ms | 7.8 MB |

A rule takes time in proportion to the items that it covers, as long as the order has few tax names.
A record holds a number for every item under every name, so 10,000 items that each have their own
take 212 MB. A tax rule also searches the names before it, so 100,000 names take 5 s.
