# Reviews

## 2027-01-09, at 7c9806b
Two bugs, and some gaps for the owner to decide. Every case was run through the built program, with
examples/rates.csv.

**Tried, with nothing found:**
- 80,000 random orders with loose and named notes, slips of a cent or two, fees, part refunds and
  exchanges, audited by a separate script. Every order balanced, no line was overdrawn, and every
  credit had its sale's destination and rate. A second run added nothing, with or without
  `--rounding`. Without it, the journal was the same as the previous version's, whose books still open.
- Odd AMOUNTs, the largest prices and quantities, and an order of 200 lines with 60 rounded refunds
  (about a second).
- An export or a journal that's cut short, a cut documents.jsonl, linked folders and files, an export
  from a pipe, the documents as the export, four runs at once, byte order marks, a repeated field, and
  an order id with a formula, quotes and a line break.

### Bug 1: a later return cancels an earlier refund's loose note, and goods that were kept are credited
Two mugs come back two weeks apart. Each has a loose note, and a refund the next day. Run this on new
books with `--rounding 0.02`:

    {"orders": [{"id": "A", "currency": "EUR",
      "lines": [
        {"id": "1", "sku": "MUG", "name": "Mug", "quantity": 2, "unit_price": 12.00},
        {"id": "2", "sku": "BOOK", "name": "Book", "quantity": 1, "unit_price": 11.99, "tax_class": "books"}],
      "shipments": [
        {"id": "P1", "date": "2026-03-02", "address": {"country": "DE"}, "items": [{"line": "1", "quantity": 2}]},
        {"id": "P2", "date": "2026-03-03", "address": {"country": "FR"}, "items": [{"line": "2", "quantity": 1}]}],
      "payments": [{"amount": 35.99}],
      "refunds": [
        {"id": "R1", "date": "2026-03-06", "amount": 11.99},
        {"id": "R2", "date": "2026-03-21", "amount": 12.00}],
      "return_notes": [
        {"date": "2026-03-05", "items": [{"line": "1", "quantity": 1}]},
        {"date": "2026-03-20", "items": [{"line": "1", "quantity": 1}]}]}]}

**Right:** R1 is a mug to DE at 19%, for 11.99, and R2 is the other mug. Both notes say mug, and
README.md says that a loose note "is taken to belong to the next refund". The first note can't have had
its refund already, since nothing comes before R1. The program gives just this answer if a run sees R1
and the first note before the rest. Without `--rounding`, R1 should be listed, as it is in such a run.
NOTES.md ends a note when "its goods are credited", but R2 is for the other mug, which has its own note.

**Got:** exit 0, with nothing unresolved. R1 is a final credit for **the book, to FR at 5.5%** (tax
0.63 in place of 1.91), and the first mug is never credited. It's the same without `--rounding`, and if
the second note names R2.

Also seen:
- With the book at 10.00, a `return_fee` of 2.00, both refunds at 10.00 and the second note naming R2,
  R1 is credited to the book. That needs no `--rounding`.
- With the book at 20.00, so that no price coincides, R1 stays `no_explanation` with empty details if
  the second note names R2 (tried with R2 at 11.99), or if the second mug is exchanged on the 20th. The
  ticket says that R1 is rounded.

### Bug 2: a second rounded refund on one line has "several explanations" that are the same credit
The shop's own price for a mug is a cent above the export's, and two of ten mugs come back. Run this
with `--rounding 0.02`:

    {"orders": [{"id": "A", "currency": "EUR",
      "lines": [{"id": "1", "sku": "MUG", "name": "Mug", "quantity": 10, "unit_price": 12.00}],
      "shipments": [
        {"id": "P1", "date": "2026-03-02", "address": {"country": "DE"}, "items": [{"line": "1", "quantity": 10}]}],
      "payments": [{"amount": 120.00}],
      "refunds": [
        {"id": "R1", "date": "2026-03-06", "amount": 12.01},
        {"id": "R2", "date": "2026-03-10", "amount": 12.01}],
      "return_notes": [
        {"date": "2026-03-05", "refund": "R1", "items": [{"line": "1", "quantity": 1}]},
        {"date": "2026-03-09", "refund": "R2", "items": [{"line": "1", "quantity": 1}]}]}]}

**Right:** each refund is a credit of one mug for 12.01, as it is with `--rounding 0.01`. The ticket
lists a refund if there are "several choices of goods". Here there's one product on one sale line, with
money to spare, and the note says that one came back. NOTES.md counts units of different worth apart,
but either would give the very same document.

**Got:** exit 1. R1 is credited, and R2 is `several_explanations`:

    1 x MUG (line 1, A-S1, to DE) 12.00 + rounding 0.01 | 1 x MUG (line 1, A-S1, to DE) 11.99 + rounding 0.02

README.md's remedy is a note that names the refund, which it has, and adding `shipment` and
`delivery_of` changes nothing. Later goodwill on the order is `waiting`. It's the same with 0.05, and
with three mugs refunded at 12.02 and then 11.99. A note that calls the cent an allowance clears R2.

### Gaps for the owner to decide
These follow the ticket, README.md or NOTES.md, but could hurt. Mugs cost 12.00, books have another tax
rate, and 1 to 9 were run with `--rounding 0.02`.

**A final credit for the wrong goods, which `--rounding` itself brings about:**
1. **After a refund that's rounded up** (open question 3). With two mugs and a 12.00 book, R1 is 12.02
   for a mug. A later 12.00 is credited to the book, where without the option it's listed. README.md
   says that this happens "with no note", but it also does with a loose note for the second mug.
2. **A cancellation that's a cent out.** Of two mugs, one is shipped, and the refund's own note says "mug
   cancelled". For 12.00 it's `several_explanations`. For 11.99 the shipped mug is credited, though the
   customer kept it. README.md doesn't warn of this.
3. **A text that names what didn't come back.** With "The mug is fine, the other one came back", 11.99
   for an 11.99 book is rounded to the mug. Without the option it's listed. (With a 12.00 book and
   refund, the mug is credited either way.)
4. **A rounded refund takes another's exact goods** (open question 2). With one mug and a 12.01 book, R1
   is 11.99 for the mug, and R2 is 12.00 for "mug or book". Without the option R2 is the mug, and with
   it R2 is rounded to the book. That sits badly with "never used for a refund that has an exact
   explanation".

**A refund that's a cent out, and isn't rounded:**

5. **With no note that counts, it goes to other goods of just that price.** 11.99 for a mug is credited
   to an 11.99 book. That also happens with a loose note for the mug, if an earlier mug's refund had a
   note that named it, or if both notes are loose texts. README.md warns of this only for fees.
6. **Above the price of a line's last units, it stays listed** (open question 1), as 20.01 for the only
   20.00 book does. So does 12.02 for one of three like mugs, if the latest shipment had just one.
7. **Two loose notes and two refunds on one day** (11.99 for a mug and 19.99 for a 20.00 book) are both
   `no_explanation`, and the details don't say that the notes were set aside.

**Cents that are left over:**

8. After 12.02 for one of two mugs, 12.00 for the other is listed, though its own note names it. An even
   exchange of it in a later run leaves a debt of 0.02.
9. After goodwill of 0.04 on a mug and a 12.00 book, 11.98 for the mug is exact. But if the same run has
   an earlier refund to round, the 11.98 is rounded too, and all the goodwill goes on the book.

**Older gaps, which are still as described:**

10. A bare 5.00 of goodwill is credited as the return of a 5.00 book. A bare 10.00, for a mug less its
    `return_fee`, is credited to a 10.00 book.
11. After an exchange for something 20.00 cheaper, bare goodwill of 5.00 is taken from the overpayment,
    and the real 20.00 is credited to a 20.00 book. So is that 20.00 if another exchange leaves 5.00 owed.
12. A loose note for a mug takes the next 12.00, even if that was for a 12.00 book with no note. A note
    that arrives after a wrong credit is ignored, with no warning.
13. Part refunds depend on when the program is run. 3.20 of goodwill on a mug and a 20.00 book, and then
    12.00 for the mug, are both credited in one run. In two runs the 12.00 is listed. An allowance and a
    return at the lower worth on one day are both listed, and an even exchange after one leaves a debt.
14. Yen are divided to two decimals, as in delivery of 187.50 with tax of 29.94. A region that's spelled
    otherwise than in the rates gets its country's rate, with no warning.

## 2027-01-09, second review, at 30fe408
Five more bugs, each of which writes a wrong final document, and some more gaps. The code is the same as
above, so this looked elsewhere, mostly at orders that are edited in place. Every case was run through the
built program on new books, with examples/rates.csv and no `--rounding`.

**Tried, with nothing found:**
- 96,000 random histories with split shipments, exchanges, cancellations and fees, where only returns had
  texts or loose notes. Each was run after every event and also just once, and its credits were compared
  with what really came back. None was for the wrong goods without a `return_fee`, or if every return had
  its own note. Some were with loose notes and a fee, and only a few of those were read (gap 19).
- Rates with decimal commas, semicolons, short rows, a second header or an open quote. Odd numbers, dates,
  nulls and characters in the export, and reading them back from the journal.
- A save that fails at the first file or at a later one, and the run after it. An old export between two
  new ones.
- An order of 1,000 refunds with loose notes (2 seconds), and one of 300 lines with 60 hard refunds and
  `--rounding 0.05` (under 10).

### Bug 3: a true note on a cancellation credits the goods that the customer kept
Two mugs are paid for and one is shipped. The shop cuts the line to one, and refunds the other:

    {"orders": [{"id": "A", "currency": "EUR",
      "lines": [{"id": "1", "sku": "MUG", "name": "Mug", "quantity": 1, "unit_price": 12.00}],
      "shipments": [
        {"id": "P1", "date": "2026-03-02", "address": {"country": "DE"}, "items": [{"line": "1", "quantity": 1}]}],
      "payments": [{"amount": 24.00}],
      "refunds": [{"id": "R1", "date": "2026-03-05", "amount": 12.00}],
      "return_notes": [{"date": "2026-03-05", "refund": "R1", "text": "Second mug cancelled, out of stock"}]}]}

**Right:** no credit, since nothing came back. R1 pays back the overpayment, or is `several_explanations`,
as it is with no note, with a loose one, or with the quantity left at 2. NOTES.md says that a text "needs
at least one" of the goods that it names, but the cancelled mug is one, and counts while it's on the order.
No price has to coincide here, and the note names the right product.

**Got:** R1 is a final credit for **the shipped mug**, which gives back all the order's tax (1.92). The
12.00 that was refunded is still listed as a `payment_difference`.

Also seen: a 24.00 lamp is exchanged for a 12.00 mug, and the 12.00 refund's own note says "Lamp exchanged
for mug, difference refunded". The replacement mug is credited.

### Bug 4: a cancellation counts twice once its line is cut, and delivery goes to the wrong country
One of three mugs is cancelled and refunded. Run this:

    {"orders": [{"id": "A", "currency": "EUR", "delivery_charge": 6.00, "more_to_ship": true,
      "lines": [{"id": "1", "sku": "MUG", "name": "Mug", "quantity": 3, "unit_price": 12.00}],
      "payments": [{"amount": 42.00}],
      "refunds": [{"id": "R1", "date": "2026-03-01", "amount": 12.00}]}]}

The shop then corrects the quantity to 2, and ships one. Run this on the same books:

    {"orders": [{"id": "A", "currency": "EUR", "delivery_charge": 6.00, "more_to_ship": true,
      "lines": [{"id": "1", "sku": "MUG", "name": "Mug", "quantity": 2, "unit_price": 12.00}],
      "shipments": [
        {"id": "P1", "date": "2026-03-02", "address": {"country": "DE"}, "items": [{"line": "1", "quantity": 1}]}],
      "payments": [{"amount": 42.00}],
      "refunds": [{"id": "R1", "date": "2026-03-01", "amount": 12.00}]}]}

**Right:** the sale has 3.00 of delivery, and a mug and 3.00 are `not_shipped`. README.md says that goods
still to go out "keep their share of the delivery". The 30.00 that was kept is just what the order comes to.
That's the answer if the quantity stays at 3, and the sale is the same if it's 2 in both runs.

**Got:** the sale to DE has **all 6.00**. Nothing is `not_shipped`, and a `payment_difference` of 12.00 says
that the customer has paid too much. When the other mug goes to FR, its sale has no delivery, and the run
exits with 0.

### Bug 5: a note that says nothing about goods moves a credit to goods that were kept
Two mugs come back together. One is refunded in full, and the other later, less the fee:

    {"orders": [{"id": "A", "currency": "EUR", "return_fee": 2.00,
      "lines": [
        {"id": "1", "sku": "MUG", "name": "Mug", "quantity": 2, "unit_price": 12.00},
        {"id": "2", "sku": "BOOK", "name": "Book", "quantity": 1, "unit_price": 10.00, "tax_class": "books"}],
      "shipments": [
        {"id": "P1", "date": "2026-03-02", "address": {"country": "DE"}, "items": [{"line": "1", "quantity": 2}]},
        {"id": "P2", "date": "2026-03-03", "address": {"country": "FR"}, "items": [{"line": "2", "quantity": 1}]}],
      "payments": [{"amount": 34.00}],
      "refunds": [
        {"id": "R1", "date": "2026-03-06", "amount": 12.00},
        {"id": "R2", "date": "2026-03-10", "amount": 10.00}],
      "return_notes": [
        {"date": "2026-03-05", "items": [{"line": "1", "quantity": 2}]},
        {"date": "2026-03-10", "refund": "R2", "text": "Paid back by card"}]}]}

**Right:** R2 is the second mug less the fee, to DE at 19% (tax 1.60). The program gives that without the
second note, and also with it if an earlier run saw R1. README.md sets a loose note aside for a refund "that
left no credit", but R1 is credited in this same run, and for just one of the two mugs.

**Got:** exit 0. R2 is a final credit for **the book, to FR at 5.5%** (tax 0.52).

### Bug 6: a loose note still decides after a refund that paid back an overpayment and cancelled goods
Before anything is shipped, the mugs are cut from two to one, and the pen is cancelled but left on the order.
R1 refunds both. Later the book comes back, with no note:

    {"orders": [{"id": "A", "currency": "EUR",
      "lines": [
        {"id": "1", "sku": "MUG", "name": "Mug", "quantity": 1, "unit_price": 12.00},
        {"id": "2", "sku": "BOOK", "name": "Book", "quantity": 1, "unit_price": 12.00, "tax_class": "books"},
        {"id": "3", "sku": "PEN", "name": "Pen", "quantity": 1, "unit_price": 3.00}],
      "shipments": [
        {"id": "P1", "date": "2026-03-02", "address": {"country": "DE"}, "items": [{"line": "1", "quantity": 1}]},
        {"id": "P2", "date": "2026-03-03", "address": {"country": "FR"}, "items": [{"line": "2", "quantity": 1}]}],
      "payments": [{"amount": 39.00}],
      "refunds": [
        {"id": "R1", "date": "2026-03-01", "amount": 15.00},
        {"id": "R2", "date": "2026-03-10", "amount": 12.00}],
      "return_notes": [{"date": "2026-03-01", "text": "One mug cancelled"}]}]}

**Right:** R2 is `several_explanations`. NOTES.md says that a loose note doesn't decide if an earlier refund
"paid back an overpayment", which R1 did. R2 is listed if the pen has a refund of its own, or is taken off
the order too.

**Got:** exit 0. R2 is a final credit for **the mug, to DE at 19%**.

### Bug 7: "none", "nothing" and "neither" aren't read as negations

    {"orders": [{"id": "A", "currency": "EUR",
      "lines": [
        {"id": "1", "sku": "MUG", "name": "Mug", "quantity": 2, "unit_price": 12.00},
        {"id": "2", "sku": "BOOK", "name": "Book", "quantity": 1, "unit_price": 12.00, "tax_class": "books"}],
      "shipments": [
        {"id": "P1", "date": "2026-03-02", "address": {"country": "DE"}, "items": [{"line": "1", "quantity": 2}]},
        {"id": "P2", "date": "2026-03-03", "address": {"country": "FR"}, "items": [{"line": "2", "quantity": 1}]}],
      "payments": [{"amount": 36.00}],
      "refunds": [{"id": "R1", "date": "2026-03-06", "amount": 12.00}],
      "return_notes": [{"date": "2026-03-06", "refund": "R1", "text": "None of the mugs came back"}]}]}

**Right:** `several_explanations`, as with "No mugs came back". NOTES.md says that a text names nothing if it
has a word such as "not". This is the least of the five, since README.md warns that texts can mislead.

**Got:** exit 0, and a final credit for **a mug**. It's the same with "Neither mug came back" and "Nothing
wrong with the mugs".

### More gaps for the owner to decide
15. **A price cut can be taken off twice.** A 12.00 mug's price is overwritten with 9.00, and the 3.00 refund
    has the allowance that README.md suggests for a price cut. If no run saw the old price, the sale is 9.00
    and the credit 3.00, so only 6.00 is taxed. A `payment_difference` of 3.00 is the only sign.
16. **A cancellation's note with `items`** credits a shipped unit of that line, as in bug 3. That follows
    NOTES.md, but the advice for a listed refund doesn't say that a cancellation needs `[]`.
17. **The advice to "add a note" fails if the refund has one with `items`.** A second note that names the
    mug's shipment counts as a second mug, and gives `no_explanation`. The first has to be edited. And if one
    of two notes for a line names no shipment, the other's is ignored.
18. **Delivery shares depend on when the program is run.** If the run that sells P1 is also the first to see
    bug 4's refund (with the quantity at 3), the cancelled mug keeps a share. DE gets 2.00 and FR 4.00.
19. **A return less the `return_fee`, with a true loose note,** can be taken for delivery of that amount, or
    for part of an overpayment, which gives back no tax. It was seen after a refund in doubt, and with no
    note on an earlier cancellation. In the random histories with loose notes, fees, cancellations and
    exchanges, about 3% of what was documented was wrong, though their prices were chosen to coincide.
20. **A SKU that's a number is found in dates.** "Received 2026-03-05" names the goods whose SKU is 2026.
21. **Some changes pass with no warning.** An exchange's `shipment` is corrected after it was credited to the
    other country. A listed refund that an older export lacks drops off the list, with exit 0. An order
    whose id gains a trailing space is sold again.
