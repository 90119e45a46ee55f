# Reviews

## 2027-01-09, at 14db45c
**No bug found.**

### What was tried
All of it went through programs that add the package as a user would.
- 50,000 random orders and 585,000 refunds, against a model in exact fractions, with a save and a
  load around each refund. They had every action and rounding, many ties, empty orders, repeated and
  missing items in a scope, odd tax names, and prices, quantities, rates and steps up to 2^63 - 1.
  Every amount and refusal matched, and each order's cash came back exactly.
- Records from this release and from the ones before cash steps and before included tax, each loaded
  by all three. They were saved by `to_bytes`, by `bytes.encode` and inside a caller's type, and
  they load or are refused just as README.md says.
- A record cut at each length, and with each bit flipped, which never loaded. Of three million edits
  with a new checksum, none panicked or refunded more cash than the edited record said was paid.
- A million items that are rising, falling, tied or free, or have a rule each, with steps of 1
  and 5. Pricing, saving, loading and refunding all of one took under 0.2 s.
- README.md's three examples, and a caller's upgrade and release, which needs a `stet accept`.

### For the owner to decide
These all have a step of 5. Each follows from the rule in README.md, so none is counted as a bug.
1. **A refund can miss the nearest step, which the ticket asks for.** This is the open question in
   NOTES.md. Two items at 103 refund 105 and then 100, and two at 102 refund 100 and then 105. It
   can short a customer who keeps the rest: with five items at 3, one at 1003 and one at 1002, the
   fifth small one refunds 0 and not 5.
2. **Quotes for two items don't add up to their refunds.** Those two items at 103 are each quoted
   105, so a till that shows 210 for returning both then pays 205. No call quotes several together.
3. **One item's refunds can come to much more cash than it cost.** Ten sweets that cost 30 as one
   item, and five items at 104, are paid with 550. The sweets, one at a time, refund 5 each, which
   is 50. The five others then refund 100 each, so the order is still exact. A customer who keeps
   them gains 20, and can gain up to 4 for each item kept.

### Gaps that the owner has settled
These were tried too, and are as README.md says. An old copy of a record offers an item again, an
edited one with a new checksum loads, and ten 1¢ coupons all fall on one item. Without the checksum,
60 of a record's 520 one-bit flips loaded, and 11 of those paid back different cash.

One figure under Speed is low: 10,000 items that each have their own tax name took 784 MB here, and
not 212 MB. They save as 100 MB.

## 2027-01-09, second review, at 3ed3953
**No bug found.** This one looked where the review above didn't.

### What was tried
- Other builds. A caller of the package was built for Python, Wasm, JavaScript and JavaScript's
  development mode, and given 15,000 orders and 238,000 refunds. The numbers sat around 2^8, 2^32,
  2^53 and the other edges of a width, and tax names had NUL, a byte-order mark and emoji. All four
  matched a new model of the tickets and README.md, and saved the same bytes.
- A server that keeps each `Record` in Stet's store, with eight tills refunding at once. It was
  killed between rounds, and upgraded through all three releases with orders partly refunded. All
  100 orders came back exactly, in total and in cash, and every extra request was refused.
- Shapes that could be slow: a million remainders that are peaked, sawtoothed or laid out against a
  median of three, shuffled and repeated scopes, a million empty rules, a million rates in one rule
  and 10 MB names. Each was priced in under 0.1 s. One item also came back in ten million portions,
  with its cash never more than 4 cents from its total.
- 300,000 records built field by field with a good checksum, with wrong sizes, sums that overflow
  and missing fields. None panicked, and none of the 31,000 that loaded refunded more cash than it
  said was paid. Records that were doubled, padded, checksummed twice, deeply nested or declared a
  huge count were all refused.
- A caller can't edit a record's fields or reach its private module. A step of 0 or -5 panics, as a
  quantity of 0 does.

### For the owner to decide
None breaks a rule in README.md, so none is counted as a bug.
1. **NOTES.md's open question comes up in ordinary orders.** With prices from $0.99 to $12.99, 13%
   tax and a step of 5, one refund in eight misses the nearest step when a two-item order comes back
   an item at a time. That's 24% of those orders, and 44% of orders with five items.
2. **An item can come back in full for no cash.** This is the other side of point 3 above. Twenty
   sweets that cost 40 as one item, and ten items at 101, are paid with 1050 at a step of 5. The
   sweets, one at a time, refund 0 each, and a customer who keeps the rest is 40 short. The ticket's
   nearest step gives the same. Returned together, they refund 40.
3. **Two equal included rates can come to different amounts.** An item at 400, with central and
   state GST at 9% each, has 31 of one and 30 of the other. That's what the ticket's rule gives, at
   one price in 13, but a receipt's reader may expect the two to match.
4. **A program that says `must not panic` can't pass `stet prove` with this package.** Its calls of
   `allocate`, `refund` and `from_bytes` are reported as able to panic, though README.md says that
   they're proved not to. No panic was seen, and `stet prove deps` passes. So does the same program
   with `must only panic explicitly`.
