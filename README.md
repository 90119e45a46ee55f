# refunds

This is a Stet package for a till or a kiosk that has to refund part of an order. When a meal was
sold as a bundle, with a coupon and several taxes, it isn't obvious what the drink alone cost. The
package spreads each discount and tax over the items at the time of the sale, and keeps the result
in a small *record*. Every refund is worked out from that record, and any series of refunds that
brings everything back returns exactly what was paid.

It works in whole cents, with no floats, and uses no files, clock or network.

## Pricing an order and refunding it
Add the package to your program with `stet add PATH shop/refunds`, where PATH is this folder. Give
`allocate` the items and your rules, and store the record that it returns. To refund, load the
record, and name the item by its position and the quantity that came back.

Put this in src/main.stet, and run it with `stet run src/main.stet`.

```stet
import shop/refunds { Item, Rate, Record, Rule }

fn main() {
  items = [
    Item { price: 649 },                 // 0: a burger
    Item { price: 249 },                 // 1: a cola
    Item { price: 568, quantity: 437 },  // 2: 437 g of salad, for $5.68 in all
  ]

  rules = [
    Rule { action: :bundle_price(799), scope: :only([0, 1]) },
    Rule { action: :amount_off(200) },
    Rule { action: :tax("state", Rate { parts: 625, per: 10_000 }) },  // 6.25%
    Rule { action: :tax("soda", Rate { parts: 3 }), scope: :only([1]) },
  ]

  // At the sale, charge record.paid() and store the bytes.
  var saved = refunds.allocate(items, rules).record.to_bytes()

  // Later, refund the cola, and store the new bytes in place of the old.
  var record = Record.from_bytes(saved)
  refund = record.refund(1, 1)
  saved = record.to_bytes()

  Console.print("The cola refunds {refund.total()} of {record.paid().total()} cents.")
  Console.print("100 g of salad would refund {record.quote(2, 100).total()} cents.")
  Console.print("The record takes {saved.size} bytes.")
}
```
```text
The cola refunds 207 of 1246 cents.
100 g of salad would refund 118 cents.
The record takes 58 bytes.
```

An item's price is for its whole quantity, which counts the smallest units that can be returned.
demo/main.stet is a longer example.

The record remembers what has come back, and an old copy of it doesn't. So load it, refund and store
it in one transaction, or two tills could refund the same item.

Keep the bytes where customers can't change them, and not on a receipt. They end in a checksum that
catches accidents, but anyone can edit a record and work out a new one. Only `to_bytes` adds it, so
a `Record` that you save by `bytes.encode`, or inside a type of your own, has none.

## Rules
Rules apply in order, each to the whole-cent prices that the ones before it left. A rule covers
every item, or `:only` those at some positions, with all of each one's quantity.

| Action | What it does to the items that it covers |
|-|-|
| `:amount_off(cents)` | It takes off that much. If they cost less, they're free and the rest is lost. |
| `:percent_off(rate)` | It takes off that fraction. |
| `:bundle_price(cents)` | It brings them down to that price together, and never raises a price. |
| `:tax(name, rate)` | It collects that fraction on top. Rules with one name add up to one tax. |
| `:included_tax(rates)` | It finds the tax that their final prices include, and changes no price. |

A rate's amount is rounded once for the rule, half up unless its `rounding` says otherwise. Each
item then gets its exact share rounded down, and the leftover cents go to the largest remainders.
Rules with one name are still rounded apart, so list all of a rate's items in one rule. A 5% tax on
ten $1.10 items is 55¢ as one rule, and 60¢ as ten.

Shares are rounded after each rule, so an item's price can be off by up to a cent for each. Ten 1¢
coupons on a $6 and a $4 item all fall on the first, where one 10¢ coupon is split 6 and 4. A
discount doesn't lower an added tax that came before it, and added taxes aren't taxed.

## Taxes that the price includes
Use an included rule for a tax such as VAT, which is already in the price that the customer sees.

```stet
import shop/refunds { IncludedRate, IncludedRates, Item, Rule }

fn main() {
  vat = IncludedRates { rates: [IncludedRate { name: "VAT", parts: 20 }] }  // 20 per 100 of the net
  colas = Item { price: 198, quantity: 2 }
  var record = refunds.allocate([colas], [Rule { action: :included_tax(vat) }]).record

  refund = record.refund(0, 1)
  tax = refund.included[0]
  Console.print("{refund.total()} cents, with VAT of {tax.amount} on {tax.net}")
}
```
```text
99 cents, with VAT of 17 on 82
```

Included taxes come out of the final prices, after every discount, wherever their rules stand.
Discounts and added taxes see the whole price. An item may be in only one included rule, so list
all of its rates there, such as India's central and state GST. They share one `per` and `rounding`.

The rates are taken in turn. An item's exact share is what the earlier rates left of its price,
times the rate's parts, over `per` plus the parts of that rate and the later ones. So 20% is 20/120
of the price, and 9% with 9% is 9/118 of it, then 9/109 of the rest. Each rate's amount is rounded
once and spread like any rule's, and the rule comes to their sum. So two equal rates can differ by a
cent: an item at 400 with 9% and 9% includes 31 of the first and 30 of the second. Rates with one
name add up to one included tax, which is kept apart from an added tax of that name.

An item's net is its price less all of its included taxes. The net that a tax is charged on counts
just the items that its name covers, even at 0%.

In a refund, included tax follows the money. What has come back of an item's first included tax is
in proportion to the price refunded so far, rounded half up. Each later one, in the record's order,
does the same with what the earlier ones leave of the price and of the refunds.

## Cash
Where there's no one-cent coin, give `allocate` the smallest coin as the order's cash step. It's 1
unless you give it, and the record keeps it.

```stet
import shop/refunds { Item }

fn main() {
  teas = Item { price: 206, quantity: 2 }
  var record = refunds.allocate([teas], [], cash_step: 5).record

  for amounts in [record.paid(), record.refund(0, 1), record.refund(0, 1)] {
    Console.print("{amounts.total()} is {amounts.cash()} in cash ({amounts.cash_rounding})")
  }
}
```
```text
206 is 205 in cash (-1)
103 is 105 in cash (2)
103 is 100 in cash (-3)
```

`cash()` is what changes hands, and `cash_rounding` is the cash less the total, for the receipt.
Rounding comes after tax, isn't taxed, and changes no other amount.

The cash is the total rounded to the nearest step, and halfway goes up. An order's *drift* is the
cash refunded on it so far, less the totals refunded. **A refund goes to the other step beside its
total in just two cases,** and never in an order's first refund:
- The rest of the order couldn't otherwise be settled. That's when the cash left would be less than
  what remains of the items with each rounded down, or more than with each rounded up. Above, a
  second 105 would pay back 210 of 205.
- The nearest step would leave the drift a whole step or more from 0, and the other would leave it
  closer. So 2-cent sweets that come back one at a time refund 0, 0, 5, 0 and 5, and not 0 each.

The customer is then always less than a step from the totals refunded, and has had exactly the cash
that they paid once everything is back. Drift is counted over the order, and not for each item, so a
refund on one item can change the cash for another.

A quote therefore holds only until the next refund, and the cash of two quotes may not add up. To
quote several returns together, refund them from a copy of the record, and then drop the copy.

```stet
import shop/refunds { Item }

fn main() {
  record = refunds.allocate([Item { price: 103 }, Item { price: 103 }], [], cash_step: 5).record

  var trial = copy record
  both = trial.refund(0, 1).cash() + trial.refund(1, 1).cash()
  Console.print("Either would refund {record.quote(0, 1).cash()}, and both {both}.")
}
```
```text
Either would refund 105, and both 205.
```

## Calls
- `allocate(items, rules, cash_step)` returns the `record`, and `rule_amounts`, which has what each
  rule came to.
- `record.paid()` returns what the order cost, as an `Amounts`.
- `record.refund(item, quantity)` takes back that quantity, and returns the `Amounts` to pay. A
  quantity of 0 is allowed, and pays nothing.
- `record.quote(item, quantity)` returns what that refund would be, without making it.
- `record.to_bytes()` saves the record, and `Record.from_bytes(saved)` loads it.

An `Amounts` has the `price`, the added `taxes` and their `total()`, and then the `cash()` and its
`cash_rounding`. It also splits the price into its `net()` and its `included` taxes, each with its
`amount` and the `net` that it's charged on. Both lists of taxes are in the record's order.

You can read a record's fields. `lines` has each item's final price and `remaining()` quantity.
`taxes` and `included` have each tax's name and shares, in the order that they were first named, and
an included tax also says which items it `covers`. `cash_step` is the order's step.

### Refusals
`allocate` fails with the first fault that it finds, and looks for them in this order.
1. The items together cost more than 2^63 - 1 cents (`:too_large`).
2. A rule has one of these faults. Each rule is tried for all of them before the next is.
   - It names an item that isn't in the order (`:unknown_item`).
   - It takes off more than 100% (`:over_100_percent`).
   - It's an included rule with no rate (`:no_rates`).
   - It's an included rule whose `per` and parts together pass 2^63 - 1 (`:rates_too_large`).
   - It's an included rule that covers an item that an earlier one covers (`:already_included`).
   - It takes the total past 2^63 - 1 cents, even if a later discount undoes that (`:too_large`).
3. The final total passes 2^63 - 1 cents once it's rounded to cash (`:too_large`).

`refund` and `quote` fail if there's no such item, whatever the quantity (`:no_such_item`). They
also fail if the quantity is negative (`:negative_quantity`) or more than remains (`:too_many`).
`from_bytes` fails with `Damaged` if the bytes aren't an intact record.

A negative amount or rate, or an item's `quantity`, a rate's `per` or a `cash_step` under 1, panics
where the value is built or passed. Test outside input first, as with `refunds.Cents.of(n)` and
`refunds.Positive.of(n)`.

## What's proved
These are proved of `allocate`, for any items, rules and cash step.
- It accepts an order exactly when it has none of the faults that are listed under Refusals. The
  reason for a refusal is true, and is the order's first fault.
- Each discount and added tax comes to the amount that the table of actions gives, at the prices
  that the earlier rules left. Each included rate comes to its fraction of what the earlier rates
  left of the final prices. All of an amount goes to the items that the rule covers, and none to any
  other.
- Each item's share of a discount, an added tax's rule or an included rate is less than a cent from
  its exact value. Leftover cents go to the largest exact remainders, and a tie goes to the earlier
  item.
- In the record, each price is the item's own less its shares of the discounts. None has gone up,
  and none is below zero.
- The record lists each added tax once, with just what the rules of its name collected. It lists
  each included tax once too, with just the shares and the items of the rates of its name.
- An accepted order has the same prices, added taxes and cash without its included rules. So an
  included tax never changes what the customer pays or gets back.
- The record keeps the cash step that was given. In an accepted order, the step changes only the
  cash and its rounding, and no price, tax, net, total or rule amount.
- It always finishes, and never panics.

These are proved of a record.
- Ask a new record for each item's whole quantity, in any order and portions, and the refunds come
  to exactly the price, each added tax, the `total()` and the `cash()` that were paid, and to
  exactly each included tax and the net that it was charged on. No series of requests gets more.
- A refund succeeds exactly when that much of the item remains. It's never negative, always finishes
  and never panics. One that's refused changes nothing, and its reason is true.
- The `total()` of a payment or a refund is its price plus all its added taxes, and never overflows.
- In every payment and refund, the `net()` and the included taxes add up to exactly the price, and
  none is negative. Each included tax, and the net that it's charged on, is as described above.
- Every `cash()` is a whole number of steps, is less than a step from its total, and is never
  negative or too large. The payment and the order's first refund go to the nearest step. So do
  later refunds, except in just the two cases that are described under Cash.
- After any series of refunds on a new record, their cash is less than a step from their totals. In
  any record, a refund leaves the drift less than a step from 0, or else no further than it was.
- What has been refunded of an item's price, and of each of its added taxes, is always within half a
  cent of the exact proportion.
- A saved record loads as the same record. `from_bytes` refuses any bytes whose checksum doesn't
  match, and never panics.

**Where the proofs stop.** The claims on `allocate` take their meaning from pricing.stet and
fair.stet, those on a refund from record/terms.stet, and those on cash from cash.stet, so read those
against your own rules. The laws about several calls are in proved.stet, with their own terms. The
proofs assume std's claims, and that memory doesn't run out. They follow one copy of a record, and
can't stop a caller from refunding from an old one. Your program's `stet prove` repeats a few of
them, which took about 10 s the first time.

**Checked on every call.** The smallest remainder that wins a cent is found by a search that isn't
proved. If its answer fails a check, a proved sort finds the right one, so a mistake there could
only cost time. The ranges of the items, rates, steps and amounts that you build are checked too. On
an `Amounts` of your own, `total()` and `cash()` panic if they overflow, and `net()` and `cash()` if
they would be negative.

**A program that says `must not panic` can't use the package.** That line has Stet prove the
package's guards again, without the claims that show they never fail, so `stet prove` reports
`allocate`, `from_bytes` and `refund` as able to panic. `must only panic explicitly` works. So does
`claim never panics` on a function of yours that prices, saves, loads and refunds, as in
test/caller.sh, though `cash()` and `net()` may need proof steps there.

## What's only tested
- The errors have the right messages, and the defaults, such as rounding half up, are as given here.
- The checksum notices damage.
- The saved forms don't change, and older records load with the drift that their refunds left.
- An order of a million items is priced and refunded in good time.
- The examples on this page print what's shown.

The tests also compare whole orders, and their refusals, with a plain version in plain.tests. On
orders of up to three items and 7 cents, they check that a refund misses the nearest step only where
it would drift by a step, or where no way of rounding the rest could be sure to keep the cash exact.

## Speed
These are from bench/main.stet, on one core of a Xeon, with six rules of which three are taxes.
Build it with `stet build bench/main.stet -o tmp/bench`.

| Items | `allocate` | `quote` | `to_bytes` | `from_bytes` | Saved size |
|-:|-:|-:|-:|-:|-:|
| 6 | 0.8 µs | 43 ns | 0.16 µs | 0.36 µs | 87 bytes |
| 100 | 5.1 µs | 41 ns | 1.1 µs | 2.2 µs | 819 bytes |
| 1,000,000 | 112 ms | 42 ns | 15 ms | 33 ms | 7.8 MB |

Adding an included rule with two rates on every item about doubles the times, and adds 4 bytes an
item to the record. A cash step over 1 about doubles `allocate` and `quote`, makes `from_bytes` take
two to four times as long, and adds 15 to 21 bytes to these records.

A refund or a quote takes no longer on a large order than on a small one. The one exception is under
Upgrading from an earlier release.

A rule, or each rate of an included one, takes time in proportion to the items that it covers, as
long as the order has few tax names. A tax rule also searches the names before it, so 100,000 names
take 5 s.

## Memory
A record holds a number for every item under every tax name, whether or not the tax covers it. So
**plan on 8 bytes times the items times the names,** or 9 for an included tax's name. The saved form
takes 1 to 8 bytes for each number, depending on the amounts, and 1 more for an included tax. A
loaded record can take up to twice as much as a new one.

These are the peaks for 10,000 items of a few dollars that each have their own tax name.

| | Added taxes | Included taxes |
|-|-:|-:|
| Pricing | 810 MB | 910 MB |
| Pricing and saving | 910 MB | 1,110 MB |
| Loading too, with the first record still held | 2,220 MB | 2,540 MB |

## Upgrading from an earlier release
This release loads every record that an earlier one saved, and gives it a step of 1 if it had no
step. The earlier refunds count in its drift, and may have left that a step or more from 0. Such a
record follows the same rule for cash, drifts no further, and still adds up to the cash that was
paid.

**If you save records with `to_bytes`,** they're written just as they were before. So an earlier
release can load one, unless it has a step over 1 or an included tax, and that release came before
the feature.

**If you save them with `bytes.encode`, or inside a type of your own,** that form gained a field
when the package began to keep the drift. There are three things to know about the releases from
before that.
- They refuse any record that this one saves that way.
- When you upgrade from one, `stet check` asks you to confirm it with `stet accept` and `:same`.
  That's safe, since the old records all load as they were.
- A record with a step over 1 that one of them saved that way doesn't know its drift until its next
  refund. That refund, and each quote before it, looks at every item, which takes a millisecond or
  more for 100,000 items. Saving it with `to_bytes` and loading it with `from_bytes` doesn't change
  that, and those releases refuse what `to_bytes` writes for it. A refund of a quantity of 0 pays
  nothing, and ends both problems.

## Where things are
| File | What it holds |
|-|-|
| refunds.stet, included.stet | These have what callers import, and `allocate`. |
| spread.stet, ratio.stet | These split cents by largest remainders. |
| record.stet, record/ | These have the record, with a part each for its payment, refunds, cash and saved forms. |
| cash.stet | This has the rule for rounding to cash. |
| pricing.stet, fair.stet, record/terms.stet | These define the claims' terms, apart from the code that they check. |
| proved.stet, proofs/ | These have the laws about several calls, and the lemmas. |
| The .tests files, test/ | These have the tests, by subject, and the scripts that use the package as a caller does. |
