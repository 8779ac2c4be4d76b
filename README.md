# taxdocs

Turns shop orders that were changed in place into final sales and credit documents. It issues a sale
for each shipment, divides the delivery charge, and works out from prices and return notes what each
bare refund was for. A refund with several explanations, or none, is listed and never guessed at.

Build it with `stet build`, and then:

    $ tmp/main examples/orders.json --rates examples/rates.csv --books tmp/books
    5 new sales, 2 new credits, 2 unresolved amounts

Run it on each new export with the same `--books` folder. It only adds what's missing, and remembers
orders that the export leaves out. To try an export out first, use a copy of the folder.

| File in the folder | What it holds |
|-|-|
| documents.jsonl | The sales and credits, one on each line, for the tax system. It only grows. |
| unresolved.csv | Each amount that has no document, with the reason and any explanations. |
| balances.csv | For each order, sales − credits + unresolved = kept. |
| journal.jsonl | The record that the others are made from. Back it up, and don't edit it. |

It exits with 0 if nothing is unresolved, 1 if something is, 2 if the input is refused, and 3 if the
books are damaged or can't be saved. If it's interrupted, run it again.

## The input
**The rates** are CSV, with the columns `country,region,tax_class,from,percent`. A row holds from its
date until a later one. A blank region is the whole country, and a region's own row comes first.

**The export** is JSON, `{"orders": [...]}`, as in [examples/orders.json](examples/orders.json).
Amounts have at most two decimals, and dates are like `2026-03-01`. An unknown field is refused. In
this table, `?` marks what's optional.

| An order's field | What it holds |
|-|-|
| `id`, `currency` | As in `"1001"` and `"EUR"`. |
| `addresses?` | `date` and `address`, for the first address and each change. An address has `country`, `region?`, `postal_code?`, `city?`, `street?` and `name?`. |
| `lines?` | `id`, `sku`, `name`, `quantity`, `unit_price` (after discounts, with tax), `tax_class?` (by default `standard`), and `is_replacement?` if an exchange added it. |
| `delivery_charge?` | For the whole order, with tax. |
| `shipments?` | `id`, `date`, `items` (`line`, `quantity`), and `address?` if it isn't the order's. |
| `more_to_ship?` | True if goods are still to go out, so that they keep their share of the delivery. |
| `exchanges?` | `id`, `date` and `returned` (`line`, `quantity`, `shipment?`). |
| `payments` | `amount`. |
| `refunds?` | `id`, `date` and `amount`. |
| `return_notes?` | `date`, `text?`, `items?` (like `returned`), `refund?` (its id), and with that `delivery_of?` (shipments' ids). |

## How a refund is explained
An explanation adds up to the refund exactly. It may have whole units that were sold and not yet
credited, and all of a sale's delivery, which become credits. It may also have unshipped goods,
delivery that's on no sale, and an overpayment, as after an exchange for something cheaper. Those were
never sold, so they need no credit. Return notes narrow the choice, by `items`, or else by a SKU or a
whole name in `text`.

| Reason in unresolved.csv | What to do |
|-|-|
| `several_explanations` | Add a note that names the refund, as below. For an exchange, name the shipment. |
| `too_many_combinations` | The search gave up. Add such a note. |
| `no_explanation` | Check the amount and the notes. A goodwill or part refund stays listed. |
| `not_shipped` | Nothing, if the goods are on their way. |
| `payment_difference` | The customer has paid more or less than the order comes to. |
| `order_held` | Mend what the details say. Until then, that order gets no new documents. |

Adding this to the example's order 1003 turns its refund R1 into a credit:

    "return_notes": [{"date": "2026-03-20", "refund": "R1", "items": [{"line": "2", "quantity": 1}]}],

## What's proved, checked and tested
**Proved:**
- Each order's sales minus credits plus unresolved amounts equal its payments minus its refunds. The
  last unresolved amount is the remainder, so this doesn't show that the reasons are right.
- A sale's line is never credited for more units or more money than it has.
- A credit has its sale's destination, currency and tax rates, and isn't dated before it.
- Converting an order only appends to the journal and the documents, and a refund that's left in doubt
  changes no document.
- Dividing an amount gives shares that add up to it. That the right delivery charge is divided, and
  that the shares reach the sales, is only tested.

**Checked on every run:** that each explanation adds up to its refund, that the remainder of an order
that isn't held is just what was overpaid or underpaid, that each saved credit fits its sale, and that
documents.jsonl agrees with the journal.

**Only tested:** that the search finds every explanation, what the notes mean, the choice of address
and rate, the tax amounts, that nothing is documented twice, reading and writing the files, and that
crashes and simultaneous runs do no harm. Random order histories are compared with what really
happened in them.

It works in memory. 200,000 orders (150 MB) take about 3 seconds and under 2 GB.
