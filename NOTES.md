# Notes

## Rules that must always hold
1. On each order, sales minus credits plus unresolved amounts equal the money kept, to the cent.
2. No sale line is credited for more units, money or tax than it had, however its credits follow one another. It gives back all its tax with its last cent.
3. A credit has the destination and tax rate of its original sale, whatever changed afterward.
4. A document that has been written never changes, and nothing is documented twice.
5. A refund is documented only if it has exactly one explanation, counting those that take off a debt or a fee. Rounded explanations count only if there's no exact one. Any other refund is listed, and never guessed at.
6. A refund is documented whole, to the cent, or not at all.
7. A refund's credits are never rounded further from its goods' worth, in all, than the run's `--rounding`, which is 0 if it isn't given.
8. A refund with open loose notes takes other goods only on its own notes' word.
9. The shares of a delivery charge add up to that charge.
10. An order that has a sale, with nothing more to ship, is never left with delivery as its only unresolved amount.
11. Cutting a line by units that an earlier run settled as cancelled changes no document or unresolved amount.

## Other rules
**Documents**
- Every amount is divided and rounded to two decimals, whatever its currency.
- The day of its shipment sets a sale's destination and rates, and delivery is taxed like the goods that it carried.
- Numbers count within the order: `1001-S2` is its second sale, and `1001-S2-C1` that sale's first credit.
- A shipment's sale has that shipment's date, and a credit its refund's or exchange's. A refund that spans sales is a credit against each.
- If a sale bears delivery that had already been refunded, the credit for that has the sale's date.
- An address change applies to a shipment on the same day. Of two changes on one day, the one listed last counts.
- Tax is rounded half up on each sale line. The line still bears its tax × money left ÷ gross, rounded half up, and a credit's tax is the drop in that.
- Delivery is divided by the goods' value, among shipments and then among tax rates. Replacements count as having no value. If nothing has any, it's divided by the number of units.
- A sale of delivery alone is divided among the rates by the gross of the latest sale's goods, replacements and credited goods included, or by units if all are free. Unshipped free goods don't hold it up, and a charge that's raised later gets one too. An order that the export leaves out gets none until it's exported again.

**Refunds and exchanges**
- Only goods sold up to a refund's or an exchange's date can explain it. The delivery of later sales, and of any sale of delivery alone, counts with the delivery that's on no sale, as one amount, and `delivery_of` doesn't name it.
- Units of one line with the same price, worth, rate and destination are one explanation. The latest sale is credited first, but an exchange takes the dearest of its like units, whichever sale has them.
- Exchanges are settled first, then refunds that have their own note, then the rest by date, and part refunds last. Those in doubt are tried again with what's left.
- Sold goods are worth the price on their sale, as far as its line's money left goes, even if the order's price has been overwritten. An exchange in doubt is listed at the highest price that its goods were sold for, and that counts toward what's owed.
- If a refund's own note or an exchange names a shipment whose units an earlier credit took as like units, it's listed until the shipment is left out.
- A refund before the last exchange is `needs_note` even if nothing would explain it, and even if that exchange is in doubt. A note whose `items` are `[]` exempts it too.
- An exchange is credited whole or not at all. A refund never credits free goods, or units that are worth nothing. A refund of 0 is ignored, whatever its notes say.
- An overpayment may be paid back in parts, but a refund that covers anything else covers all of it.
- No note can say that no debt was taken off. If unshipped goods come to just the debt, a refund stays `several_explanations` until they're shipped or paid for, even if it's all goodwill.
- Unshipped goods count at the export's price, since no other is known.
- A quantity is compared with the one that the last run saw, unless the order was held then. A raise is always for new units, even after a cut. A note may still list cancelled units that were cut, even if their line is gone.
- At most five explanations are shown, those that take off a debt after those that don't, and those that take off the `return_fee` last. A search gives up after five million steps, and a debt, a fee and each cent of rounding have searches of their own.
- An unresolved amount has the sign of its effect on the money kept, so a refund's is negative.

**Fees, allowances and goodwill**
- The `return_fee` may come off an explanation that has only sold goods, if notes limit the refund's goods. A loose note that's set aside allows no fee. A note's `fee` must come off every explanation, which may then have other things too.
- A fee or goodwill is divided among sale lines in the order of their numbers. A line whose share of goodwill is 0 isn't on the credit.
- A fee that was kept is still its line's money, so an allowance can give it back, even if no units are left.
- A part refund is one whose allowances and goodwill come to more than 0. They can't be more than the refund, even with a debt. It counts as having `items`, so its text isn't read and it's never `needs_note`.
- A part refund is `waiting` while anything that's tried before it, and dated no later, is in doubt. Those of one day are tried in the export's order.
- An allowance doesn't come before a later return or exchange of its goods that the same run sees. They're credited at their full price, and the allowance is `no_explanation` if that leaves its line too little.
- An allowance isn't carried over to a replacement, so an even exchange after one leaves it as a debt.
- A loose note may belong to a part refund of the same day that has no credit yet. It then doesn't limit that day's other refunds.
- A later refund needs its note whether or not the part refund has been credited, and even if nothing would explain it.
- Allowances that name a shipment are taken before those that don't. Two for one line add up, even on one note.
- If one part of a refund can't fit and another has several explanations, it's `no_explanation`.
- Allowances are only compared with the overpayment once they fit, and the rest of their refund has one explanation. Until then it's listed for that reason.

**Rounding**
- A refund is rounded in its usual turn, but only if it would still be `no_explanation` once all that's left had been tried without rounding. A later exact refund whose goods it took is then listed, or rounded to other goods that its notes allow.
- A refund stays `no_explanation` if even one of its lines can't bear its share of the difference.
- A refund that's documented before another is rounded up, even in the same run, stands.
- AMOUNT is written with just digits and a point, so `0.020` and `1e-2` are refused.
- A loose note that's set aside allows no rounding, and nor does a `delivery_of` that names a shipment. A refund is never rounded to no goods at all.
- A choice of goods counts among several even if its sale lines couldn't bear the difference. The nearest are shown first, and of two as near, the one that's worth more.
- Like units are taken from the latest sale, even if only an earlier one could bear the difference.
- If the search for near goods gives up, the refund is `too_many_combinations`, unless it has found several.
- What a rounded credit leaves is still its line's money, like a fee that was kept.

**Return notes**
- If a note names its refund, its `items` are exactly the sold goods refunded (`[]` for none), apart from any that may have been sold free or be worth nothing, and `delivery_of` exactly the deliveries. Its text allows only the goods that it names, and needs at least one.
- An overpayment could explain a refund with such a text only as far as its `fee` and `delivery_of` allow. If the search for that gives up, it's `needs_note`.
- A loose note, which names no refund, limits the sold goods of refunds on or after its date, until its goods are credited, even before its date. A credit of no units doesn't count. It decides nothing if it may have had its refund already, may belong to another refund of the same day, or may be for free goods.
- Nor does it decide if it names goods that were cancelled or are in an exchange in doubt, if an earlier refund is in doubt, or if an earlier refund paid back an overpayment and covered no unshipped goods. After one that covered both, it still decides.
- Once a line is credited from like units in several sales, a loose note's `shipment` for it doesn't limit a refund.
- A loose note is open only for goods that were sold by the refund's date and are worth something. An item's `shipment` then stands for all like units, and no unshipped unit closes it.
- A unit that's credited (even in an exchange) or refunded unshipped closes every text that names it, but counts for just one item: the earliest that names its shipment, or else the earliest.
- Open notes allow a refund their items, less the units that were counted for them before its day, and any number of what their texts name.
- A text names nothing if it has a word such as "not", "didn't", "kept" or "except". Those words and plurals are English only. A SKU under three characters isn't looked for.
- If the notes rule out all that the prices allow, the refund has no explanation.
- A note that arrives after its refund was documented doesn't change that.

**Refusals**
- An order is held if it repeats an id, names something that it doesn't have, ships more than was ordered, lacks an address or a rate, or has an exchange whose goods of one line are worth a billion or more.
- It's also held if its currency changes after a sale, or if a documented shipment, exchange or refund is gone or has other quantities or another amount. Addresses, prices, names and dates may change, and the documents stay as they are.
- A column in the rates that has no name, or repeats one, is refused like any other beyond the five.
- The whole export is refused if it's malformed, has a loose note with a `fee`, `goodwill` or `allowances` (even 0 or `[]`), repeats an order, or has a quantity over a million, or an amount or a line total of a billion or more.
