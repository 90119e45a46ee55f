# Notes

## Open questions
- **Are shares rounded after each rule, or once at the end?** After each rule. Within a rule every
  share is an exact fraction with a 128-bit numerator, and the next rule starts from whole cents.
  Carrying the fractions across rules breaks the spec's own promises. If each coupon is then
  rounded by itself, two 1¢ coupons on two 1¢ items both fall on the first item, which goes to -1¢.
  If only the final prices are rounded, two $10 bundles of three equal items cost $10.01 and $9.99.
  The cost is that an item can drift by up to a cent for each rule. Ten 1¢ coupons on a $6 and a $4
  item all fall on the first, where one 10¢ coupon is split 6 and 4.
- **Does a discount lower a tax that came before it?** No. A tax is charged on the prices as they
  stand at its place in the rules, so an operator puts a maker's coupon after the taxes and a
  store's coupon before them. A $10 item that's made free after a 10% tax still costs $1.
- **Are there taxes on taxes, or taxes that the price includes?** The spec names neither, so every
  tax is added on top of the price alone.
- **Should rules with one tax name be rounded together?** Each is rounded by itself. A 5% tax on ten
  $1.10 items is 55¢ as one rule, and 60¢ as a rule for each item. To round once for each name, the
  package would have to carry fractions from one rule to the next.
- **Should the package stop a refund from an old copy of a record?** It leaves that to the caller's
  transaction. Loading the same bytes twice pays twice. To stop it, the package would have to own
  the storage.
- **Will a record ever be in a customer's hands, as on a receipt?** It's assumed not. A record has a
  checksum, but no signature and no order number, so an edited one can load, and so can another
  order's. Refusing those would take a secret key and a new saved form.
- **Should callers be able to save a record without its checksum?** They can, by `bytes.encode`, so
  that it can go inside their own saved types. A flipped bit there can load as a different price.
  Making `Record is Bytes` private would leave only `to_bytes`, and break callers who do that.
- **Does an order ever have thousands of tax names?** It's assumed not. The record is compact only
  for a few, as the README's figures show. Keeping just the taxed items under each name would change
  `Tax.shares` and the saved form.

## What must always hold
1. When everything has come back, in any order or portions, the customer has had exactly what they
   paid, and exactly each tax that was collected.
2. Nobody is refunded for more than they bought, and no refund takes money from them.
3. No item's price goes below zero.
4. A discount or a tax is spread in full over the items that it covers, and touches no others.
5. Leftover cents go to the largest exact remainders, and a tie goes to the earlier item.
6. A record that was saved gives the same refunds when it's loaded.

## Other rules
- Returning a quantity of 0 is allowed, and pays nothing.
- In a bundle it's the saving that's spread, so on a tie the earlier item saves the extra cent.
- The part of a coupon that its items can't use is lost. It doesn't move to other items.
- A rule that covers no items, or only free ones, comes to 0 and isn't an error.
- An item's exact share of a percentage or a tax is its price times the rate, and not a part of
  the rule's rounded amount. So each rule charges the item within a cent of its own rate.
- An order is refused if its total, with taxes, passes the largest Int at any rule, even if a later
  discount would bring it back.
- If an order has several faults, the first is reported: the items' own total, and then each rule
  in turn. Within a rule, a missing item comes before the rest.
- A refund of a missing item is refused for that, whatever its quantity.
- Two taxes are one only if their names are the same byte for byte, so "State" isn't "state".
