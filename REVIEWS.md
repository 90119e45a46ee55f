# Reviews

## 2027-01-09, at 14db45c
**No bug found.**

### What was tried
All of it went through programs that add the package as a user would.
- 50,000 random orders and 585,000 refunds, against a model in exact fractions, with a save and a
  load around each refund. They had every action and rounding, many ties, empty orders, repeated and
  missing items in a scope, odd tax names, and prices, quantities, rates and steps up to 2^63 - 1.
  Every amount and refusal matched, and each order's cash came back exactly.
- Records from this release and from the ones before cash steps and before included tax, each loaded
  by all three. They were saved by `to_bytes`, by `bytes.encode` and inside a caller's type, and
  they load or are refused just as README.md says.
- A record cut at each length, and with each bit flipped, which never loaded. Of three million edits
  with a new checksum, none panicked or refunded more cash than the edited record said was paid.
- A million items that are rising, falling, tied or free, or have a rule each, with steps of 1
  and 5. Pricing, saving, loading and refunding all of one took under 0.2 s.
- README.md's three examples, and a caller's upgrade and release, which needs a `stet accept`.

### For the owner to decide
These all have a step of 5. Each follows from the rule in README.md, so none is counted as a bug.
1. **A refund can miss the nearest step, which the ticket asks for.** This is the open question in
   NOTES.md. Two items at 103 refund 105 and then 100, and two at 102 refund 100 and then 105. It
   can short a customer who keeps the rest: with five items at 3, one at 1003 and one at 1002, the
   fifth small one refunds 0 and not 5.
2. **Quotes for two items don't add up to their refunds.** Those two items at 103 are each quoted
   105, so a till that shows 210 for returning both then pays 205. No call quotes several together.
3. **One item's refunds can come to much more cash than it cost.** Ten sweets that cost 30 as one
   item, and five items at 104, are paid with 550. The sweets, one at a time, refund 5 each, which
   is 50. The five others then refund 100 each, so the order is still exact. A customer who keeps
   them gains 20, and can gain up to 4 for each item kept.

### Gaps that the owner has settled
These were tried too, and are as README.md says. An old copy of a record offers an item again, an
edited one with a new checksum loads, and ten 1¢ coupons all fall on one item. Without the checksum,
60 of a record's 520 one-bit flips loaded, and 11 of those paid back different cash.

One figure under Speed is low: 10,000 items that each have their own tax name took 784 MB here, and
not 212 MB. They save as 100 MB.
