# taxdocs

An online shop changes its orders in place. It ships them in parts, exchanges goods, overwrites
addresses and records refunds as bare amounts. A tax system accepts only final sales documents, and
credits against their lines. This command turns the shop's export into those documents.

It issues a sale for each shipment, divides the delivery charge among the sales, and works out from
prices and return notes what each refund was for. If a refund could be for several things, or for
nothing that it can find, it doesn't guess. It lists the refund so that someone can add a note.

## A first conversion
Build the program with `stet build`, and run it on the three orders in
[examples/orders.json](examples/orders.json). It keeps what it writes, its *books*, in the folder that
you name, which should be new for this example.

    $ tmp/main examples/orders.json --rates examples/rates.csv --books tmp/books
    5 new sales, 2 new credits, 2 unresolved amounts

An *unresolved* amount is money that has no document yet. Both are refunds on order 1003, which was
for two mugs at 12.00 and an atlas at 24.00:

    $ cat tmp/books/unresolved.csv
    order,kind,id,date,currency,amount,reason,details
    "1003","refund","R1","2026-03-15","EUR","-24.00","several_explanations","1 x ATLAS (line 2, 1003-S1, to FR) 24.00 | 2 x MUG-B (line 1, 1003-S1, to FR) 24.00"
    "1003","refund","R2","2026-03-16","EUR","-5.00","no_explanation",""

Refund R1 could be for the atlas or for both mugs, and the tax would differ. Suppose that the
warehouse says it was the atlas, which is line 2. Add a return note that says so to the order:

    "return_notes": [{"date": "2026-03-20", "refund": "R1", "items": [{"line": "2", "quantity": 1}]}]

[examples/noted.json](examples/noted.json) is order 1003 with that note. Run it on the same books:

    $ tmp/main examples/noted.json --rates examples/rates.csv --books tmp/books
    0 new sales, 1 new credit, 1 unresolved amount

R1 is now a credit against the atlas's line, with the destination and tax rate of its sale:

    $ tail -n 1 tmp/books/documents.jsonl
    {"type":"credit","number":"1003-S1-C1","date":"2026-03-15","order":"1003","sale":"1003-S1","cause":{"refund":"R1"},"currency":"EUR","destination":{"country":"FR","city":"Nice"},"lines":[{"sale_line":2,"goods":{"line":"2","sku":"ATLAS"},"description":"Atlas","quantity":1,"tax_percent":5.5000,"net":22.75,"tax":1.25,"gross":24.00}]}

Nothing on the order costs 5.00, so R2 stays listed until a note says
[what it was for](#recording-fees-allowances-and-goodwill).

## What's proved, and what's only tested
These things are proved for every order, from its export to the text of its documents:
- Sales minus credits plus unresolved amounts equal payments minus refunds, to the cent.
- No line is credited for more units, money or tax than it had. That rests on a check before every
  credit, which would stop the run.
- A credit has the destination and tax rate of its original sale, whatever changed afterward.
- A document never changes, and no shipment is sold twice.
- A refund is documented to the cent or not at all. It's documented only if there's exactly one way to
  make it up from the things that it could be for, apart from any money off that its notes state.

**It isn't proved that a credit is for the right goods.** Which things a refund could be for, and what
its notes mean, are only tested. So are a sale's address, rates and tax, the size of each share of
delivery, reading and saving the files, and that crashes and simultaneous runs do no harm. An export can
also mislead, in the ways that each section below gives as its limits.
[The last section](#checking-just-what-is-proved) has the full list of what's proved.

## Keeping the books
Run the command on each new export with the same `--books` folder. It only adds what's missing, and it
remembers orders that the export leaves out. Documents are final, so to try an export out first, use a
copy of the folder. If a run is interrupted, run it again.

| File in the folder | What it holds |
|-|-|
| documents.jsonl | The sales and credits, one on each line, for the tax system. It only grows. |
| unresolved.csv | Each amount that has no document, with the reason and the details. |
| balances.csv | For each order, sales − credits + unresolved = kept. |
| journal.jsonl | The record that the others are made from. Back it up, and don't edit it. |

It exits with 0 if nothing is unresolved, 1 if something is, 2 if the input or an option is refused,
and 3 if the books are damaged or can't be saved. An order that has a mistake, such as an id that's used
twice, is *held*. It gets no new documents until it's mended, and the other orders carry on.

It works in memory. 200,000 orders (150 MB) take about 3 seconds and under 2 GB, and half as long again
with `--rounding`.

### Limits
These changes pass with no warning:
- **A correction that comes too late is ignored,** such as a note for a refund that's already
  documented, or another `shipment` on an exchange that's already credited.
- **An older export can drop a refund from the list,** if it has the order but not that refund, and the
  run may then exit with 0. Run the newest export again.
- **An order whose id changes is sold again,** even if the id only gains a trailing space.

## Preparing the input
**The rates** are CSV, with the columns `country,region,tax_class,from,percent`. Any other column is
refused. A row holds from its date until a later one. A blank region is the whole country, and a
region's own row comes first.

**The export** is JSON, `{"orders": [...]}`, as in [examples/orders.json](examples/orders.json).
Amounts have at most two decimals, and dates are like `2026-03-01`. An unknown field is refused. In
this table, `?` marks what's optional.

| An order's field | What it holds |
|-|-|
| `id`, `currency` | As in `"1001"` and `"EUR"`. |
| `addresses?` | `date` and `address`, for the first address and each change. An address has `country`, `region?`, `postal_code?`, `city?`, `street?` and `name?`. |
| `lines?` | `id`, `sku`, `name`, `quantity`, `unit_price` (after discounts, with tax), `tax_class?` (by default `standard`), and `is_replacement?` if an exchange added it. |
| `delivery_charge?` | For the whole order, with tax. |
| `shipments?` | `id`, `date`, `items` (`line`, `quantity`), and `address?` if it isn't the order's. |
| `more_to_ship?` | True if goods are still to go out, so that they keep their share of the delivery. |
| `exchanges?` | `id`, `date` and `returned` (`line`, `quantity`, `shipment?`). |
| `payments` | `amount`. |
| `refunds?` | `id`, `date` and `amount`. |
| `return_notes?` | `date`, `text?`, `items?` (like `returned`), `refund?` (its id), and with that `delivery_of?` (shipments' ids), `fee?`, `goodwill?` and `allowances?` (`line`, `amount`, `shipment?`). |
| `return_fee?` | What the shop may keep back from a return. |

### Limits
- **Every currency has two decimals.** Yen are divided like euros, as in delivery of 187.50.
- **A region that isn't in the rates gets its country's rate,** with no warning. So spell each region the
  same way in both files.

## Saying what a refund was for
An *explanation* of a refund is a choice of things that adds up to it exactly. It may have:
- Whole units that were sold and not yet credited, and all of a shipment's delivery. These become credits.
- Goods that weren't shipped, and delivery that's on no sale. These were never sold, so they need no
  credit, unless a sale has taken that delivery since.
- An *overpayment*, which is what the customer has paid beyond what the order comes to, as after an
  exchange for something cheaper. That needs no credit either. It may be paid back in parts, but a refund
  that covers anything else covers all of it.

If the customer has paid too little, the order has a *debt*. An explanation may take off all of that debt,
but never part. If it's the only explanation, its goods are credited in full and the debt is cleared. An
overpayment or a debt is the order's *payment difference*.

A refund is documented if it has exactly one explanation. A refund or an exchange that can't be documented
is *in doubt*. It's tried again with what the others leave, and if that doesn't help, it's listed.

Return notes narrow the choice. A note *limits* a refund's goods by its `items`, or else by a SKU or a
whole name in its `text`. A note that names a refund is that refund's *own* note. A refund only ever takes
back the units that its own notes list in `items` (`[]` for none). **So the remedy for a wrong credit is
such a note, added before the first run that sees the refund.** That goes for the limits below, unless
they give another.

### Notes that name no refund
A note that names no refund is *loose*. It's taken to belong to the next refund, and limits that refund's
goods. But if it may belong to something else, such as an earlier refund that's in doubt, it's *set aside*
and chooses nothing.

A loose note can also stop a credit, even while it's set aside. It's *open* for a refund if it's dated no
later, and some of its goods are left that a refund could credit. It closes once its units (for a text,
any one) have been credited or refunded unshipped, on days from its own to the refund's.

### When the amount can't be trusted
In these cases a refund is listed as `needs_note`, unless its own note has `items`:
- **It's dated before the order's last exchange, and there's a payment difference.** The export can't say
  what was overpaid or owed on an earlier day. A refund that equals the whole overpayment is exempt.
- **Its own notes name goods only in a text, and an overpayment could explain it,** alone or with
  delivery. A text can't say whether its goods came back or were cancelled. A note with `items` of `[]`
  then pays the overpayment back.
- **It has open notes, and its only explanation has sold goods beyond theirs.** A refund whose own text
  names goods is exempt.

[Allowances and goodwill](#recording-fees-allowances-and-goodwill) and
[rounding](#accepting-refunds-that-are-a-few-cents-out) each add one more case.

### Limits
- **A text is only searched for names.** "The mug is fine, the other one came back" names the mug. "Mug
  and the book" names only the mug, if the book is called "World atlas".
- **"None", "nothing" and "neither" aren't read as negations,** though "no" and "not" are. So "None of the
  mugs came back" names the mug.
- **A SKU that's a number is found in dates.** "Received 2026-03-05" names the goods whose SKU is 2026.
- **A loose note can take the wrong refund.** If the shop first refunds another return that has no note,
  that can be credited to the noted goods. That closes the note, as does any other credit of such goods.
  With several notes open, a refund may take the goods of any of them.
- **A cancellation's loose note can choose a later refund's goods.** A refund that pays back an
  overpayment sets loose notes aside, but not if it also covers unshipped goods that are still on the
  order. Have the note name its refund, with `items` of `[]`.
- **A loose note can stay open** if it was written after its refund, or was for goods that were taken off
  the order before their refund was documented. Later refunds for other goods then need their own notes.
- **There's only one payment difference,** the sum of all that's overpaid and owed today. So a refund can
  be misread if it settles just one of several differences and doesn't need a note, or if an exchange in
  doubt counts at a higher price than its goods had.

## Clearing the unresolved list
| Reason in unresolved.csv | What to do |
|-|-|
| `several_explanations` | Add a note that names the refund, as in the example. For an exchange, name the shipment. An [allowance](#recording-fees-allowances-and-goodwill) may need its shipment too, or may be an overpayment. |
| `too_many_combinations` | The search gave up. Add such a note, with `items` and `delivery_of`. |
| `needs_note` | Add a note that names the refund, with `items` (`[]` if nothing came back). |
| `waiting` | Resolve the earlier refund or exchange that the details name. |
| `no_explanation` | Check the amount and the notes. A refund that isn't for whole goods needs a note that says what it is, and one that's a few cents out needs `--rounding`. |
| `not_shipped` | Do nothing, if the goods are on their way. |
| `payment_difference` | Check why the customer has paid more or less than the order comes to. |
| `order_held` | Mend what the details say. |

### Limits
- **If a refund's note already has `items`, edit it and don't add another.** Notes for one refund add up,
  so a second note that names a mug's shipment counts as a second mug. And if one of a line's items names
  no shipment, the shipments of its other items are ignored.

## Cancelling goods
Goods are *cancelled* when they're refunded before they're shipped. The shop may leave them on the order,
or *cut* the line by lowering its quantity. Once a run has documented such a refund, a cut stands first
for those units, and changes nothing. Only a cut beyond them is a new cancellation, which leaves an
overpayment to be paid back.

Delivery that was kept back for goods that are then cancelled gets a sale of its own, with no `shipment`.
That happens once it's all that the order has unresolved, if `more_to_ship` isn't set and the order has a
sale. It takes the date, destination and tax rates of the latest sale of goods, by date and then by
number. If it's refunded afterward, that's a credit against the new sale.

### Limits
- **A cancellation's own note needs `items` of `[]`.** If it lists the cancelled unit, a shipped one is
  credited. Its text does the same if the note has a `fee`, if a debt leaves too little overpaid to explain
  the refund, or if the refund has delivery and just part of the overpayment.
- **Shares of delivery depend on when the program is run.** If one run is the first to see both a
  cancellation and a shipment, the cancelled goods still keep a share, which goes to later sales. To avoid
  that, run an export that has the refund before one that has the shipment.
- **Cancelled goods that are repriced** before their refund is documented leave a payment difference.
  They're recognized only if nothing else is added to it.
- **A cut is only followed from run to run.** A cut and a raise between two runs count as their sum. Books
  from before cuts were recorded follow a line from their next run on, so a unit that's been cut by then
  still counts twice. If a whole line is removed, no text names it any more.

## Recording fees, allowances and goodwill
A refund's own note can say that it wasn't for whole goods. A *fee* is kept back from a return. An
*allowance* is money off a line whose goods the customer keeps, for damage or a price cut. *Goodwill* is
money off the whole order. A refund with allowances or goodwill is a *part refund*. Here is one of each:

    "return_notes": [
      {"date": "2026-03-05", "refund": "R1", "items": [{"line": "2", "quantity": 1}], "fee": 2.00},
      {"date": "2026-03-06", "refund": "R2", "allowances": [{"line": "1", "amount": 3.00}]},
      {"date": "2026-03-07", "refund": "R3", "goodwill": 5.00}
    ],

A sale line's *money left* is its gross less its credits. Its units are *worth* their price each, as far
as that money goes. After 3.00 off two 12.00 mugs, one is worth 12.00 and one 9.00. Either may explain a
refund, an exchange takes the dearer, and a unit that's worth nothing counts as free. A credit's tax is
the drop in its sale line's tax × money left ÷ gross, rounded half up.

- **A fee** lessens the credit for returned goods, which have to be worth more than it. It's divided
  among their sale lines by worth. If any notes limit a refund's goods, an explanation that has only
  sold goods may take off the order's `return_fee` once, with or without a debt. If a note has a `fee`,
  every explanation has to take off just that, so `"fee": 0` says that there was none.
- **An allowance** comes from its line's money left on sales up to the refund's date, the latest first.
  If those differ in price, rate or destination, name its `shipment`.
- **Goodwill** is divided among all sale lines by the worth of their unreturned goods, and can't be
  more than that. Its credit on a later sale has that sale's date.

Allowances and goodwill take no units, so a credit line's `quantity` may be 0. The rest of their refund
is explained as usual, with `items` of `[]` if none are given. Returned goods are taken first, then
allowances, then goodwill, and if any part doesn't fit, the whole refund is `no_explanation`.

If a price is overwritten before any run has seen it, the sale has the lower price, and the price cut is
already an overpayment. So a refund whose allowances would leave an overpayment of at least their total
is `several_explanations`, and shows both readings. Replacing the allowance with `items` of `[]` pays
the overpayment back. A true allowance is credited once less than that is overpaid.

Part refunds are tried last, by date. One is `waiting` while a refund or an exchange that's tried before
it, and dated no later, is in doubt. Any other refund that's dated after one is `needs_note`, unless its
own note has `items` or it equals the whole overpayment.

### Limits
- **A part refund with no note that says so** stays listed, unless it happens to equal what some goods are
  worth, perhaps less the debt or the `return_fee`. Then it can't be told from a return.
- **Goodwill with no note that fits in an overpayment** is taken as part of it, unless the refund is
  `needs_note`. The overpayment's own refund can then be credited to goods.
- **A price cut can come off twice** if the price was overwritten before any run, and its note calls it
  goodwill, or a debt leaves less overpaid than the allowance.
- **A return less a fee** is credited to other goods of just that price if no note limits its goods, and no
  open note rules those out. If its loose note is set aside, it can also be taken for delivery, unshipped
  goods or an overpayment of that amount, since open notes only rule out sold goods.
- **What a part refund gets depends on what else a run sees,** since it's tried last:
  - Goodwill stays off goods that the run sees come back, even later, and off those not yet shipped.
  - A later return or exchange in the same run counts its goods at their old worth. An allowance on
    them may then not fit, and a return at the lower worth can be taken for one less the `return_fee`.
  - A return at the lower worth that's dated on the allowance's own day has no explanation, so the
    allowance waits for it. Give the return's note the difference as its `fee`.
- **An exchange after a part refund** credits just what its goods are worth. If the replacement has the
  full price, the difference shows as a debt, which a later refund can be read as taking off.

## Accepting refunds that are a few cents out
When the shop works a discounted price out afresh, its refund can be a cent or two from the export's
price. `--rounding AMOUNT` allows for that, as in `--rounding 0.02`. AMOUNT is from 0 to 0.05, with at
most two decimals, and is 0 by default.

It applies to a refund that would be `no_explanation`, if return notes, loose or not, limit its goods,
and its own notes have no `fee` (even 0) and don't make it a part refund. Such a refund is explained by
sold goods that agree with the notes, and whose worth is within AMOUNT of it, above or below. No
delivery, fee, debt, overpayment or unshipped goods are mixed in. If several choices are that near,
it's `several_explanations`, whichever is nearest, and each shows its difference, as in
`12.00 - rounding 0.01`.

The goods' units are credited for the amount that was refunded. The difference is divided among their
sale lines as a fee is, and tax is worked out as for any credit. A later run with another AMOUNT, or
none, accepts the credits that were made.

A refund is *rounded up* if it's more than its goods' worth. Once that has happened, in any run, the
order's undocumented refunds are `needs_note`, whatever their dates. One is exempt if its own note has
`items` or it equals the whole overpayment.

Rounding never credits a line for more than was sold. 12.02 for one of two 12.00 mugs is credited, and
leaves the other worth 11.98. But 20.01 for the only 20.00 book stays `no_explanation`, and the details
name the line that's short. If the customer kept other goods, a note that gives the cent as `goodwill`
clears it.

### Limits
These can credit the wrong goods:
- **A cancellation that's a cent out,** with a text such as "mug cancelled", is rounded to a mug that was
  shipped. With `items` of `[]` it stays listed.
- **A text that names what didn't come back** can have the refund rounded to those goods, even if others
  have just its price.
- **A rounded refund can take the goods that would explain a later one exactly.** That one is then listed,
  or rounded to other goods that its notes allow.
- **A refund that's a cent out goes to other goods of just that price,** if no note limits its goods and
  no open note rules those out.

These leave a refund listed, or cents left over:
- **A second rounded refund on one line can have two explanations that are the same credit.** After 12.01
  for one of ten 12.00 mugs, another 12.01 is near both 12.00 and 11.99. Use a smaller AMOUNT, or give the
  cent as an allowance in its note.
- **Units that are alike are taken from the latest sale,** even if only an earlier one has the money for a
  refund that's rounded up. Name the shipment in the note's `items`.
- **A return that would be exact after a part refund is rounded instead,** if the same run has an earlier
  refund to round. Goodwill then stays off the returned goods.
- **A loose note that's set aside allows no rounding,** and the details don't say so. That happens to two
  refunds on one day, so have each note name its refund.
- **A refund that was rounded up** lowers the worth of its line's last unit, like a part refund. A
  full-price refund for that unit is listed, and an even exchange of it shows the cents as a debt.
- **Rounding up is read from the credits.** A refund counts if it isn't a part refund, and gave some units
  up to 0.05 more than the nearest worth that they could have had. So a fee can look like it, if it leaves
  a credit just above a lower worth, and adding goodwill or an allowance to its note hides it.

## Checking just what is proved
`stet prove` proves these for one order, from its export to the text of its documents:
- **The balance.** Sales minus credits plus unresolved amounts equal payments minus refunds. A held
  order's amount is all the money that has no document. The amounts listed for exchanges, `not_shipped`
  and `payment_difference` are proved only in total.
- **Each refund and exchange** is documented or listed once, and never both, unless its order is held
  or it's a refund of 0. A refund is listed at its full amount, or else documented to the cent: as
  credits, as a repayment of money that was never on a sale, or as both.
- **No guessing.** A refund is documented only if it has exactly one explanation when it's tried,
  counting those that take off a fee or the debt, or if there are none, those that rounding allows. With
  allowances or goodwill, that goes for the rest of the refund.
- **No false doubts,** for a refund without allowances or goodwill. If it's found to have no explanation
  or several, that's true. If it has just one, it's documented, unless it needs a note or the search
  gave up. The exception is one that's rounded up, since whether its lines can bear that is only tested.
- **Rounding** is never used for a refund that has an exact explanation when it's tried. It chooses
  sold goods alone, whose worth is within the amount that the refund is allowed. It's only tested that
  this amount is AMOUNT, and that it's 0 without `--rounding`, without the right notes, or if the refund
  becomes exact later in the run.
- **Dividing money.** The shares of a fee, a rounding difference, allowances or goodwill add up to just
  that amount, and add or remove no units. A difference is never added to one line and taken off another.
- **Goods** are never worth more than their price, and less only if their sale line has too little money
  left.
- **A credit** has its sale's destination and currency, and isn't dated before it. Each of its lines
  has the goods and tax rate of its sale line, and delivery has its price.
- **No line is credited for more** units, money or tax than it had. It always bears its tax × money
  left ÷ gross, rounded, so it gives back all its tax with its last cent. This rests on a check before
  every credit, which would stop the run if the units or the money weren't there.
- **Each shipment** has exactly one sale, unless its order is held. Its sale has the shipment's date
  and items, at the order's prices. Its address, rates and tax amounts are only tested.
- **Delivery.** New sales never bear more than what's left of the charge, and together bear all of
  that unless `more_to_ship` is set. An order that has a shipment and nothing more to ship is never
  left with delivery as its only unresolved amount. The size of each share is only tested, and so is
  that a sale of delivery alone isn't issued early, and has the right date, destination and rates.
- **The size of a cut.** Given a line's last quantity and its cancelled units, a cut takes those first,
  and a raise takes none. Keeping track of them from run to run is only tested, and so is that the
  documents and unresolved amounts stay as they were.
- **The documents** that an order had never change, and a held order gets no new ones. The text of
  documents.jsonl gains a line of JSON for each new sale and credit, once, and nothing else. The
  journal gains the same lines. Sales and credits are numbered in turn.

The proofs about refunds cover the choice among explanations. What comes before and after that choice is
only tested:
- Which goods and deliveries a refund could be for, how much is owed or overpaid, what the notes mean
  and which of them apply or are open, and when a refund needs a note or waits.
- That the credits have the chosen goods, with their shares of any fee or rounding difference, how much
  of a refund is a repayment, which gives back no tax, and that a debt is cleared.
- Which goods an exchange is credited for, whether allowances and goodwill fit or may be an
  overpayment, and which sale line bears how much of them, of a fee or of a difference.

The proofs are about runs that finish. They don't say which orders are held or when a search gives up.
They don't cover reading the options, the export, the rates or the journal, the journal's lines for
repayments, cuts and balances, saving the files, or the two CSV lists.

**Every run checks** that each saved sale has the next number and is its shipment's first or has
just delivery, that each saved credit fits its sale, that no saved cut has more units than were
cancelled, and that documents.jsonl agrees with the journal.

**The tests cover** all that the proofs leave out, and that crashes and simultaneous runs do no harm.
Random order histories, with prices and addresses overwritten between runs, are audited from the written
text and compared with what really happened in them. What becomes of each refund is also compared with
a slow model, which knows all but loose notes. Other histories check that a refund with open loose
notes takes only their goods, that a cut line gives the same books as an uncut one, that an allowance
doesn't take a price cut off twice, and that rounding up sends no refund to other goods. How allowances,
goodwill and rounding choose goods among loose notes is tested only by examples.
