# Notes

## Open questions
None.

## What must always hold
1. When everything has come back, in any order or portions, the customer has had exactly what they
   paid, both as a total and in cash. They have had exactly each tax too, added or included, and the
   net that each included tax was charged on.
2. Nobody is refunded for more than they bought, or more cash than they paid, and no refund takes
   money from them.
3. No item's price goes below zero.
4. A discount or a tax is spread in full over the items that it covers, and touches no others.
   Leftover cents go to the largest exact remainders, and a tie goes to the earlier item.
5. Saving and loading a record, at any point, changes none of its refunds.
6. An included tax is part of the price, so it never changes what the customer pays or gets back. In
   every payment and refund, the net and the included taxes add up to exactly the price, and none is
   negative.
7. Every cash amount is a whole number of steps, and is less than a step from its total. The step
   changes no price, tax, net or total.
8. After any series of refunds on a new order, the cash that the customer has had is less than a
   step from the totals refunded. An older record that's a step or more out drifts no further.
9. A refund or a quote takes no longer on a large order than on a small one. The one exception is a
   record with a step over 1 that was decoded from an older release's `bytes.encode`, up to and
   including its next refund.

## Other rules
- In a bundle it's the saving that's spread, so on a tie the earlier item saves the extra cent.
- A rule that covers no items, or only free ones, comes to 0 and isn't an error. Its tax is still
  listed, and an included one is 0 on a net of 0.
- An item's exact share of a percentage or an added tax is its price times the rate, and not a part
  of the rule's rounded amount. So each rule charges the item within a cent of its own rate.
- Two taxes are one only if their names are the same byte for byte, so "State" isn't "state".
- An item is covered even if it's free or at 0%, so a second included rule on it is refused.
- An item counts once in the net that a tax is charged on, even if two of its rates have that name.
- A refund whose total is a whole number of steps is paid as it is, however far the order has
  drifted, since any other step would break rule 7.
