# Notes

## Open questions
SPEC.md names no formats and no tax regime. These were decided here, and the tax team should confirm them.

1. **Do prices include tax?** Assumed yes: a price is what the customer paid for one unit, after discounts.
2. **Which day sets a sale's destination and rate?** The day of its shipment.
3. **What is a goodwill or part refund?** It matches no whole units, so it's listed, and never credited.
4. **Is delivery taxed like the goods it carried?** Assumed yes.

## Rules that must always hold
1. On each order, sales minus credits plus unresolved amounts equal the money kept, to the cent.
2. No line is credited for more than was sold.
3. A credit has the destination and tax rate of its original sale, whatever changed afterward.
4. A document that has been written never changes, and nothing is documented twice.
5. A refund is credited only if it has exactly one explanation. Any other is listed, and never guessed at.
6. The shares of a delivery charge add up to that charge.
