# Notes

## Rules that must always hold
1. On each order, sales minus credits plus unresolved amounts equal the money kept, to the cent.
2. No sale line is credited for more units, money or tax than it had, however its credits follow one another. It gives back all its tax with its last cent.
3. A credit has the destination and tax rate of its original sale, whatever changed afterward.
4. A document that has been written never changes, and nothing is documented twice.
5. A refund is documented only if it has exactly one explanation, counting those that take off a debt or a fee. Rounded explanations count only if there's no exact one. Any other refund is listed, and never guessed at.
6. A refund is documented whole, to the cent, or not at all.
7. A refund's credits are never rounded further from its goods' worth, in all, than the run's `--rounding`, which is 0 if it isn't given.
8. A refund with open loose notes takes other goods only on its own notes' word.
9. The shares of a delivery charge add up to that charge.
10. An order that has a sale, with nothing more to ship, is never left with delivery as its only unresolved amount.
11. Cutting a line by units that an earlier run settled as cancelled changes no document or unresolved amount.

## Other rules
These are the rules that neither SPEC.md nor README.md gives. They use README.md's terms.

**Documents**
- A sale has its shipment's date, and that day sets its destination and rates. An address change applies to a shipment on the same day, and of two changes on one day, the one listed last counts.
- A credit has its refund's or exchange's date, or its sale's if that bears delivery that had already been refunded. A refund that spans sales is a credit against each.
- Numbers count within the order: `1001-S2` is its second sale, and `1001-S2-C1` that sale's first credit.
- Tax is rounded half up on each sale line.
- Delivery is divided by the goods' value, among shipments and then among the tax rates of the goods that each carried. Replacements count as having no value. If nothing has any, it's divided by the number of units.
- A sale of delivery alone is divided among the rates by the gross of the latest sale's goods, replacements and credited goods included, or by units if all are free. Unshipped free goods don't hold it up, and a charge that's raised later gets one too. An order that the export leaves out gets none until it's exported again.

**Refunds and exchanges**
- Exchanges are tried first, then refunds that have their own note, then the rest, and then part refunds. Each group goes by date, and those of one day go in the export's order.
- Only goods sold up to a refund's or an exchange's date can explain it. The delivery of later sales, and of any sale of delivery alone, counts with the delivery that's on no sale, as one amount, and `delivery_of` doesn't name it.
- Like units are those of one line with the same price, rate and destination. If they're worth the same, they're one explanation, and the latest sale is credited first. An exchange takes the dearest, whichever sale has them.
- If a refund's own note or an exchange names a shipment whose units an earlier credit took as like units, it's listed until the shipment is left out.
- Sold goods count at the price on their sale, even if the order's price has been overwritten, and unshipped goods at the export's price. An exchange in doubt is listed at the highest price that its goods were sold for, and that counts toward what's owed.
- A refund before the last exchange, or after a part refund, is `needs_note` even if nothing would explain it, and even if that exchange or part refund is in doubt.
- An exchange is credited whole or not at all. A refund never credits free goods, or units that are worth nothing. A refund of 0 is ignored, whatever its notes say.
- No note can say that no debt was taken off. If unshipped goods come to just the debt, a refund stays `several_explanations` until they're shipped or paid for, even if it's all goodwill.
- A line's quantity is compared with the one that the last run saw, unless the order was held then. A raise is always for new units, even after a cut. A note may still list cancelled units that were cut, even if their line is gone.
- A search gives up after five million steps, and a debt, a fee and each cent of rounding have searches of their own. The refund is then `too_many_combinations`, unless several explanations were found.
- At most five explanations are shown, those that take off a debt after those that don't, and those that take off the `return_fee` last. Of rounded ones the nearest come first, and of two as near, the one that's worth more.
- An unresolved amount has the sign of its effect on the money kept, so a refund's is negative.

**Fees, allowances and goodwill**
- Unlike the `return_fee`, a note's `fee` may come off an explanation that has other things beside sold goods.
- A fee or goodwill is divided among sale lines in the order of their numbers. A line whose share of goodwill is 0 isn't on the credit.
- What a fee or rounding leaves is still its line's money, so an allowance can give it back, even if no units are left.
- Allowances and goodwill of 0 don't make a part refund, and they can't be more than the refund, even with a debt. A part refund counts as having `items`, so its text isn't read and it's never `needs_note`.
- Allowances that name a shipment are taken before those that don't. Two for one line add up, even on one note.
- If one part of a refund can't fit and another has several explanations, it's `no_explanation`. Allowances are only compared with the overpayment once they fit, and the rest of their refund has one explanation.

**Rounding**
- A refund is rounded in its usual turn, but only if it would still be `no_explanation` once all that's left had been tried without rounding.
- A refund stays `no_explanation` if even one of its lines can't bear its share of the difference. Such a choice of goods still counts among several.
- A refund isn't rounded if its `delivery_of` names a shipment, and is never rounded to no goods at all.
- AMOUNT is written with just digits and a point, so `0.020` and `1e-2` are refused.

**Return notes**
- A refund's own `items` are exactly the sold goods refunded, apart from any that may have been sold free or be worth nothing, and its `delivery_of` is exactly the deliveries. Its own text allows only the goods that it names, and needs at least one.
- An overpayment could explain a refund with such a text only as far as its `fee` and `delivery_of` allow. If the search for that gives up, it's `needs_note`.
- A text names nothing if it has a word such as "not", "didn't", "kept" or "except". Those words and plurals are English only. A SKU under three characters isn't looked for.
- If the notes rule out all that the prices allow, the refund has no explanation.
- A loose note limits the sold goods of refunds on or after its date, until its goods are credited, even before its date. A credit of no units doesn't count. Once a line is credited from like units in several sales, a loose note's `shipment` for it doesn't limit a refund.
- A loose note is set aside, and allows no `return_fee`, if it may have had its refund already, may be for free goods, or names goods that were cancelled or are in an exchange in doubt.
- All loose notes are set aside if another refund up to that day isn't documented yet, even a part refund that's still to be tried. They're also set aside if one paid back an overpayment and covered no unshipped goods. After a refund that covered both, a loose note still decides.
- A loose note is open only for goods that were sold by the refund's date and are worth something. An item's `shipment` then stands for all like units, and no unshipped unit closes it.
- A unit that's credited (even in an exchange) or refunded unshipped closes every text that names it, but counts for just one item: the earliest that names its shipment, or else the earliest.
- Open notes allow a refund their items, less the units that were counted for them before its day, and any number of what their texts name.

**Refusals**
- An order is held if it repeats an id, names something that it doesn't have, ships more than was ordered, lacks an address or a rate, or has an exchange whose goods of one line are worth a billion or more.
- It's also held if its currency changes after a sale, or if a documented shipment, exchange or refund is gone or has other quantities or another amount. Addresses, prices, names and dates may change.
- A column in the rates that has no name, or repeats one, is refused like any other beyond the five.
- The whole export is refused if it's malformed, has a loose note with a `fee`, `goodwill` or `allowances` (even 0 or `[]`), repeats an order, or has a quantity over a million, or an amount or a line total of a billion or more.
