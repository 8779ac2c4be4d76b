# Notes

## Open questions
1. **Should a loose note stop a credit if its goods were credited before its date?** Assumed not, since it's used up rather than set aside: it may be a late note for that credit. So if one mug is credited with no note, a second is noted, and 10.00 is refunded for it, a novel of 10.00 is credited. The alternative is to list every refund for other goods that follows a late note.
2. **Should a note be able to say that no debt was taken off?** It can't today. If unshipped goods come to just the debt, a refund for a mug may also be for the mug and those goods, less the debt. It stays `several_explanations`, even with `items`, until they're shipped or paid for.
3. **What is owed while an exchange is in doubt?** Assumed to be what `payment_difference` shows. If the exchange's goods were sold at several prices, the highest counts, which can hide a debt, so a refund that took it off can be credited to other goods. Naming the exchange's shipment avoids this. The alternative is to list the order's refunds until that's done.

## Rules that must always hold
1. On each order, sales minus credits plus unresolved amounts equal the money kept, to the cent.
2. No line is credited for more than was sold.
3. A credit has the destination and tax rate of its original sale, whatever changed afterward.
4. A document that has been written never changes, and nothing is documented twice.
5. A refund is credited only if it has exactly one explanation, counting those that take off a debt. Any other is listed, and never guessed at.
6. The shares of a delivery charge add up to that charge.
7. An order that has a sale, with nothing more to ship, is never left with delivery as its only unresolved amount.

## Other rules
**Documents**
- Every amount is divided and rounded to two decimals, whatever its currency.
- The day of its shipment sets a sale's destination and rates, and delivery is taxed like the goods that it carried.
- Numbers count within the order: `1001-S2` is its second sale, and `1001-S2-C1` that sale's first credit.
- A shipment's sale has that shipment's date, and a credit its refund's or exchange's. A refund that spans sales is a credit against each.
- If a sale bears delivery that had already been refunded, the credit for that has the sale's date.
- An address change applies to a shipment on the same day. Of two changes on one day, the one listed last counts.
- Tax is rounded half up on each sale line. A line that's credited in parts gives back exactly that tax in the end.
- Delivery is divided by the goods' value, among shipments and then among tax rates. Replacements count as having no value. If nothing has any, it's divided by the number of units.
- A sale of delivery alone is divided among the rates by the gross of the latest sale's goods, replacements and credited goods included, or by units if all are free. Unshipped free goods don't hold it up, and a charge that's raised later gets one too. An order that the export leaves out gets none until it's exported again.

**Refunds and exchanges**
- Only goods sold up to a refund's or an exchange's date can explain it. The delivery of later sales, and of any sale of delivery alone, counts with the delivery that's on no sale, as one amount, and `delivery_of` doesn't name it.
- Units of one line with the same price, rate and destination are one explanation. The latest sale is credited first.
- Exchanges are settled first, then refunds that have their own note, and then the rest by date. Those in doubt are tried again with what's left.
- Sold goods count at the price on their sale, even if the order's has been overwritten. An exchange in doubt is listed at the highest price that its goods were sold for.
- If a refund's own note or an exchange names a shipment whose units an earlier credit took as like units, it's listed until the shipment is left out.
- A refund before the last exchange is `needs_note` even if nothing would explain it, and even if that exchange is in doubt. A note whose `items` are `[]` exempts it too.
- An exchange is credited whole or not at all. A refund never credits free goods, and a refund of 0 is ignored.
- An overpayment may be paid back in parts, but a refund that covers anything else covers all of it.
- Unshipped goods count at the export's price, since no other is known.
- At most five explanations are shown, those that take off a debt last. A search gives up after five million steps, and a debt has a search of its own.
- An unresolved amount has the sign of its effect on the money kept, so a refund's is negative.

**Return notes**
- If a note names its refund, its `items` are exactly the sold goods refunded (`[]` for none), apart from any that may have been sold free, and `delivery_of` exactly the deliveries. Its text allows only the goods that it names, and needs at least one.
- A loose note, which names no refund, limits the sold goods of refunds on or after its date, until its goods are credited. It decides nothing if it may have had its refund already, may belong to another refund of the same day, or may be for free goods.
- Nor does it decide if it names goods that were cancelled or are in an exchange in doubt, or if an earlier refund is in doubt or paid back an overpayment.
- If it's set aside only for such cancellations and refunds, all dated before it, it can still make a refund `needs_note`. Goods that any other loose note may be waiting for aren't ruled out.
- Once a line is credited from like units in several sales, a loose note's `shipment` for it is ignored.
- A text names nothing if it has a word such as "not", "didn't", "kept" or "except". Those words and plurals are English only. A SKU under three characters isn't looked for.
- If the notes rule out all that the prices allow, the refund has no explanation.
- A note that arrives after its refund was documented doesn't change that.

**Refusals**
- An order is held if it repeats an id, names something that it doesn't have, ships more than was ordered, lacks an address or a rate, or has an exchange whose goods of one line are worth a billion or more.
- It's also held if its currency changes after a sale, or if a documented shipment, exchange or refund is gone or has other quantities or another amount. Addresses, prices, names and dates may change, and the documents stay as they are.
- A column in the rates that has no name, or repeats one, is refused like any other beyond the five.
- The whole export is refused if it's malformed, repeats an order, or has a quantity over a million, or an amount or a line total of a billion or more.
