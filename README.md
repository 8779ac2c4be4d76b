# taxdocs

Turns shop orders that were changed in place into final sales and credit documents. It issues a sale
for each shipment, divides the delivery charge, and works out from prices and return notes what each
bare refund was for. A refund with several explanations, or none, is listed and never guessed at.

Build it with `stet build`, and then:

    $ tmp/main examples/orders.json --rates examples/rates.csv --books tmp/books
    5 new sales, 2 new credits, 2 unresolved amounts

Run it on each new export with the same `--books` folder. It only adds what's missing, and remembers
orders that the export leaves out. To try an export out first, use a copy of the folder. Add
`--rounding 0.02` to credit [refunds that are a cent or two out](#rounding).

| File in the folder | What it holds |
|-|-|
| documents.jsonl | The sales and credits, one on each line, for the tax system. It only grows. |
| unresolved.csv | Each amount that has no document, with the reason and any explanations. |
| balances.csv | For each order, sales − credits + unresolved = kept. |
| journal.jsonl | The record that the others are made from. Back it up, and don't edit it. |

It exits with 0 if nothing is unresolved, 1 if something is, 2 if the input or an option is refused,
and 3 if the books are damaged or can't be saved. If it's interrupted, run it again.

## The input
**The rates** are CSV, with the columns `country,region,tax_class,from,percent`. Any other column is
refused. A row holds from its date until a later one. A blank region is the whole country, and a
region's own row comes first.

**The export** is JSON, `{"orders": [...]}`, as in [examples/orders.json](examples/orders.json).
Amounts have at most two decimals, and dates are like `2026-03-01`. An unknown field is refused. In
this table, `?` marks what's optional.

| An order's field | What it holds |
|-|-|
| `id`, `currency` | As in `"1001"` and `"EUR"`. |
| `addresses?` | `date` and `address`, for the first address and each change. An address has `country`, `region?`, `postal_code?`, `city?`, `street?` and `name?`. |
| `lines?` | `id`, `sku`, `name`, `quantity`, `unit_price` (after discounts, with tax), `tax_class?` (by default `standard`), and `is_replacement?` if an exchange added it. |
| `delivery_charge?` | For the whole order, with tax. |
| `shipments?` | `id`, `date`, `items` (`line`, `quantity`), and `address?` if it isn't the order's. |
| `more_to_ship?` | True if goods are still to go out, so that they keep their share of the delivery. |
| `exchanges?` | `id`, `date` and `returned` (`line`, `quantity`, `shipment?`). |
| `payments` | `amount`. |
| `refunds?` | `id`, `date` and `amount`. |
| `return_notes?` | `date`, `text?`, `items?` (like `returned`), `refund?` (its id), and with that `delivery_of?` (shipments' ids), `fee?`, `goodwill?` and `allowances?` (`line`, `amount`, `shipment?`). |
| `return_fee?` | What the shop may keep back from a return. |

## Delivery that no shipment takes
Delivery that was kept back for goods that are then cancelled gets a sale of its own, with no
`shipment`. That happens once it's all that the order has unresolved, if `more_to_ship` isn't set and
the order has a sale. It takes the date, destination and tax rates of the latest sale of goods, by date
and then by number. If it's refunded afterward, that's a credit against the new sale.

## Cancelled goods
Goods that are refunded unshipped may stay on the order, or be taken off it. Once a run has settled such
a refund, a cut in its line's quantity stands first for those units, and changes nothing. Only a cut
beyond them is a new cancellation, which leaves an overpayment to be paid back.

## How a refund is explained
Without `--rounding`, an explanation adds up to the refund exactly. It may have whole units that were
sold and not yet credited, and all of a shipment's delivery, which become credits. It may also have
unshipped goods, delivery that's on no sale, and an overpayment, as after an exchange for something
cheaper. Those were never sold, so they need no credit, unless a sale has taken that delivery since.
Return notes narrow the choice, by `items`, or else by a SKU or a whole name in `text`.

While the customer has paid too little, an explanation may also take off all of that debt, but never
part. If it's the only one, its goods are credited in full and the debt is cleared.

The export can't say what was overpaid or owed on an earlier day. So while an order has a payment
difference, a refund that's dated before its last exchange is listed as `needs_note`, unless it equals
the whole overpayment or its own note has `items`. Like any doubt, it's tried again with what's left.

A text can't say whether its goods came back or were cancelled. So if a refund's own notes name goods
only in a text, and an overpayment could explain it, alone or with delivery, it's `needs_note`. A note
with `items` of `[]` then pays the overpayment back.

A loose note, which names no refund, chooses nothing if it may belong to another refund, such as one in
doubt. Even so, it's *open* for a refund if it's dated no later, and some of its goods are left that a
refund could credit. It closes once its units (for a text, any one) have been credited or refunded
unshipped, on days from its own to the refund's. If a refund has open notes, and its only explanation
has sold goods beyond theirs, it's `needs_note`, unless its own notes have `items` or name goods.

| Reason in unresolved.csv | What to do |
|-|-|
| `several_explanations` | Add a note that names the refund, as below. For an exchange or an allowance, name the shipment. An allowance may also be an [overpayment](#fees-allowances-and-goodwill). |
| `too_many_combinations` | The search gave up. Add such a note, with `items` and `delivery_of`. |
| `needs_note` | The amount alone can't be trusted. Add a note that names the refund, with `items` (`[]` if nothing came back). |
| `waiting` | Resolve the earlier refund or exchange that the details name. |
| `no_explanation` | Check the amount and the notes. A part refund needs a note that says what it is, and one that's a few cents out needs `--rounding`. |
| `not_shipped` | Nothing, if the goods are on their way. |
| `payment_difference` | The customer has paid more or less than the order comes to. |
| `order_held` | Mend what the details say. Until then, that order gets no new documents. |

Adding this to the example's order 1003 turns its refund R1 into a credit:

    "return_notes": [{"date": "2026-03-20", "refund": "R1", "items": [{"line": "2", "quantity": 1}]}],

## Fees, allowances and goodwill
A note that names its refund can say that it wasn't for whole goods. Several notes for one refund add
up. Here R1 is a return less a fee, R2 is money off for damage or a price cut, and R3 is goodwill:

    "return_notes": [
      {"date": "2026-03-05", "refund": "R1", "items": [{"line": "2", "quantity": 1}], "fee": 2.00},
      {"date": "2026-03-06", "refund": "R2", "allowances": [{"line": "1", "amount": 3.00}]},
      {"date": "2026-03-07", "refund": "R3", "goodwill": 5.00}
    ],

- **A fee** lessens the credit for returned goods, which have to be worth more than it. It's divided
  among their sale lines by worth. If any notes limit a refund's goods, an explanation that has only
  sold goods may take off the order's `return_fee` once, with or without a debt. If a note has a `fee`,
  every explanation has to take off just that, so `"fee": 0` says that there was none.
- **An allowance** comes from its line's money left (gross less credits) on sales up to the refund's
  date, the latest first. If those differ in price, rate or destination, name its `shipment`.
- **Goodwill** is divided among all sale lines by the worth of their unreturned goods, and can't be
  more than that. Its credit on a later sale has that sale's date.

Allowances and goodwill take no units, so a credit line's `quantity` may be 0. The rest of their refund
is explained as usual, with `items` of `[]` if none are given. Returned goods are taken first, then
allowances, then goodwill, and if any part doesn't fit, the whole refund is `no_explanation`.

If a price is overwritten before any run has seen it, the sale has the lower price, and the cut is
already an overpayment. So a refund whose allowances would leave an overpayment of at least their total
is `several_explanations`, and shows both readings. Replacing the allowance with `items` of `[]` pays
the overpayment back. A true allowance is credited once less than that is overpaid.

Part refunds are tried last, by date. One is `waiting` while a refund or an exchange that's tried
before it, and dated no later, is in doubt. Any other refund that's dated after one is `needs_note`,
unless its own note has `items` or it equals the whole overpayment.

Units are worth their price each, as far as their sale line's money left goes. After 3.00 off two 12.00
mugs, one is worth 12.00 and one 9.00. Either may explain a refund, an exchange takes the dearer, and a
unit that's worth nothing counts as free. A credit's tax is the drop in its sale line's tax × money left
÷ gross, rounded half up.

## Rounding
When the shop works a discounted price out afresh, its refund can be a cent or two from the export's
price. `--rounding AMOUNT` allows for that. AMOUNT is from 0 to 0.05, with at most two decimals, and is
0 by default.

It applies to a refund that would be `no_explanation`, if return notes, loose or not, limit its goods,
and its own notes have no `fee` (even 0) and don't make it a part refund. Such a refund is explained by
sold goods that agree with the notes, and whose worth is within AMOUNT of it, above or below. No
delivery, fee, debt, overpayment or unshipped goods are mixed in. If several choices are that near,
it's `several_explanations`, whichever is nearest, and each shows its difference, as in
`12.00 - rounding 0.01`.

The goods' units are credited for the amount that was refunded. The difference is divided among their
sale lines as a fee is, and tax is worked out as for any credit. A later run with another AMOUNT, or
none, accepts the credits that were made.

Once a refund has been rounded up, in any run, the order's undocumented refunds are `needs_note`,
whatever their dates. One is exempt if its own note has `items` or it equals the whole overpayment.

**No line is credited for more than was sold.** 12.02 for one of two 12.00 mugs is credited, and leaves
the other worth 11.98. But 20.01 for the only 20.00 book stays `no_explanation`, and the details name
the line that's short. If the customer kept other goods, a note that gives the cent as `goodwill`
clears it.

## Where the export can still mislead
In these cases a credit may be for the wrong goods. A refund only ever takes back the units that its
own note lists in `items` (`[]` for none), so add such a note, with any fee, allowances or goodwill,
before the first run that sees it.
- **A part refund with no such note** stays listed, unless it happens to equal what some goods are
  worth, perhaps less the debt or the `return_fee`. Then it can't be told from a return.
- **Goodwill with no note that fits in an overpayment** is taken as part of it, unless it needs a note
  as above. The overpayment's own refund can then be credited to goods.
- **A price cut can still come off twice** if the price was overwritten before any run, and its note calls
  it goodwill, or a debt leaves less overpaid than the allowance.
- **A return less a fee** is credited to other goods of just that price if no note limits its goods, and no
  open note rules those out. If its loose note is set aside, it can also be taken for delivery, unshipped
  goods or an overpayment of that amount, since open notes only rule out sold goods.
- **Part refunds are tried last,** so what they get depends on what else a run sees:
  - Goodwill stays off goods that the run sees come back, even later, and off those not yet shipped.
  - A later return or exchange in the same run counts its goods at their old worth. An allowance on
    them may then not fit, and a return at the lower worth can be taken for one less the `return_fee`.
  - A return at the lower worth that's dated on the allowance's own day has no explanation, so the
    allowance waits for it. Give the return's note the difference as its `fee`.
- **An exchange after a part refund** credits just what its goods are worth. If the replacement has the
  full price, the difference shows as a debt, which a later refund can be read as taking off.
- **A refund that was rounded up** lowers the worth of its line's last unit, like a part refund. A
  full-price refund for that unit is listed, and an even exchange of it shows the cents as a debt.
  Rounding up is read from the credits: a refund counts if it isn't a part refund, and gave some units up
  to 0.05 more than the nearest worth that they could have had. So a fee can look like it, if it leaves
  a credit just above a lower worth, and adding goodwill or an allowance to its note hides it.
- **There's only one payment difference,** the sum of all that's overpaid and owed today. So a refund
  can be misread if it settles just one of several differences and doesn't need a note, or if an
  exchange in doubt counts at a higher price than its goods had.
- **Cancelled goods that are repriced** before their refund is documented leave a payment difference
  too. They're recognized only if nothing else is added to it.
- **A cut is only followed from run to run.** A cut and a raise between two runs count as their sum.
  Books from before cuts were recorded follow a line from their next run on, so a unit that's been cut by
  then still counts twice. If a whole line is removed, no text names it any more.
- **A cancellation's own note** still credits a shipped unit if it lists the cancelled one in `items`. So
  does its text if it has a `fee`, if a debt leaves too little overpaid to explain the refund, or if the
  refund has delivery and just part of the overpayment.
- **A loose note** is taken to belong to the next refund. If the shop first refunds another return that
  has no note, that can be credited to the noted goods. That closes the note, as does any other credit of
  such goods. With several notes open, a refund may take the goods of any of them.
- **A loose note can stay open** if it was written after its refund, or was for goods that were cut from
  the order before their refund was settled. Later refunds for other goods then need their own notes.
- **A note's text** is only searched for names. "The mug is fine, the other one came back" names the
  mug. "Mug and the book" names only the mug, if the book is called "World atlas".

## What's proved, checked and tested
**Proved,** for one order, from its export to the text of its documents:
- **The balance.** Sales minus credits plus unresolved amounts equal payments minus refunds. A held
  order's amount is all the money that has no document. The amounts listed for exchanges, `not_shipped`
  and `payment_difference` are proved only in total.
- **Each refund and exchange** is documented or listed once, and never both, unless its order is held
  or it's a refund of 0. A refund is listed at its full amount, or else documented to the cent: as
  credits, as a repayment of money that was never on a sale, or as both.
- **No guessing.** A refund is documented only if it has exactly one explanation when it's tried,
  counting those that take off a fee or the debt, or if there are none, those that rounding allows. With
  allowances or goodwill, that goes for the rest of the refund.
- **No false doubts,** for a refund without allowances or goodwill. If it's found to have no explanation
  or several, that's true. If it has just one, it's documented, unless it needs a note or the search
  gave up. The exception is one that's rounded up, since whether its lines can bear that is only tested.
- **Rounding** is never used for a refund that has an exact explanation when it's tried. It chooses
  sold goods alone, whose worth is within the amount that the refund is allowed. It's only tested that
  this amount is AMOUNT, and that it's 0 without `--rounding`, without the right notes, or if the refund
  becomes exact later in the run.
- **Dividing money.** The shares of a fee, a rounding difference, allowances or goodwill add up to just
  that amount, and add or remove no units. A difference is never added to one line and taken off another.
- **Goods** are never worth more than their price, and less only if their sale line has too little money
  left.
- **A credit** has its sale's destination and currency, and isn't dated before it. Each of its lines
  has the goods and tax rate of its sale line, and delivery has its price.
- **No line is credited for more** units, money or tax than it had. It always bears its tax × money
  left ÷ gross, rounded, so it gives back all its tax with its last cent. This rests on a check before
  every credit, which would stop the run if the units or the money weren't there.
- **Each shipment** has exactly one sale, unless its order is held. Its sale has the shipment's date
  and items, at the order's prices. Its address, rates and tax amounts are only tested.
- **Delivery.** New sales never bear more than what's left of the charge, and together bear all of
  that unless `more_to_ship` is set. An order that has a shipment and nothing more to ship is never
  left with delivery as its only unresolved amount. The size of each share is only tested, and so is
  that a sale of delivery alone isn't issued early, and has the right date, destination and rates.
- **The size of a cut.** Given a line's last quantity and its cancelled units, a cut takes those first,
  and a raise takes none. Keeping track of them from run to run is only tested, and so is that the
  documents and unresolved amounts stay as they were.
- **The documents** that an order had never change, and a held order gets no new ones. The text of
  documents.jsonl gains a line of JSON for each new sale and credit, once, and nothing else. The
  journal gains the same lines. Sales and credits are numbered in turn.

**It isn't proved that a credit is for the right goods.** The rules on refunds cover the choice among
explanations. What comes before and after that choice is only tested:
- **Before:** which goods and deliveries a refund could be for, how much is owed or overpaid, what the
  notes mean and which of them apply or are open, and when a refund needs a note or waits.
- **After:** that the credits have the chosen goods, with their shares of any fee or rounding
  difference. Also how much of a refund is a repayment, which gives back no tax, and that a debt is
  cleared.
- Which goods an exchange is credited for, whether allowances and goodwill fit or may be an
  overpayment, and which sale line bears how much of them, of a fee or of a difference.

The proofs are about runs that finish. They don't say which orders are held or when a search gives up.
They don't cover reading the options, the export, the rates or the journal, the journal's lines for
repayments, cuts and balances, saving the files, or the two CSV lists.

**Checked on every run:** that each saved sale has the next number and is its shipment's first or has
just delivery, that each saved credit fits its sale, that no saved cut has more units than were
cancelled, and that documents.jsonl agrees with the journal.

**Only tested:** all that the proofs leave out, and that crashes and simultaneous runs do no harm.
Random order histories, with prices and addresses overwritten between runs, are audited from the written
text and compared with what really happened in them. What becomes of each refund is also compared with
a slow model, which knows all but loose notes. Other histories check that a refund with open loose
notes takes only their goods, that a cut line gives the same books as an uncut one, that an allowance
doesn't take a price cut off twice, and that rounding up sends no refund to other goods. How allowances,
goodwill and rounding choose goods among loose notes is tested only by examples.

It works in memory. 200,000 orders (150 MB) take about 3 seconds and under 2 GB, and half as
long again with `--rounding`.
