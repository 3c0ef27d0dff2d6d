# Notes

## Open questions about the spec

- **Which offer gets a purchase that several cover?** A whole order line goes to the offer under
  which its order earns the most, and stays there, so that gifts already sent aren't claimed again
  under another offer. The supplier may count differently, so the manager can move a line. To share
  one product between two offers, record it as two lines.
- **Is a gift earned by ordering, or by receiving?** By receiving and keeping. What a backorder
  will earn is shown apart, as pending.
- **How is cost spread when an offer mixes prices?** Each paid box gives the same fraction of its
  cost to the free boxes, so a dear product stays dearer than a cheap one.

## Rules that must always hold

1. A box that we bought counts toward one offer at most.
2. Free boxes never earn more free boxes.
3. An order placed during an offer counts toward it, however late it's delivered.
4. A free box that arrives settles one owed box at most, and one that hasn't arrived stays owed.
5. What we're told a return would forfeit is what it does forfeit.
6. The products' costs add up to exactly what we spent, to the cent.
7. No box is received, sent back or billed twice, even if two people enter it at once.

## Other rules

Offers
- An offer's first and last days both count, and its sets repeat without a limit. Boxes that fall
  short of a set don't carry over to another offer.
- Of the offers that cover an order, the one that would give the most free boxes for each box that
  it uses takes all the lines that it covers. A tie goes to the better rate, and then to the offer
  that was entered first. Gifts are compared by count, and not by value.
- An offer that's entered late takes the lines that it covers and that have no offer.
- When an offer is corrected or deleted, the lines that it no longer covers are assigned afresh. Its
  supplier can't be changed.

Free boxes
- A free line that names an offer goes to that one, even beyond what it has earned. It's unmatched
  while that offer doesn't give its product, and names none once that offer is deleted.
- Any other free line can settle its supplier's offers that give its product, if it came on or after
  the day of their first order. So a sample that's recorded as a free line may be taken for a gift.
- What's earned is settled before what's pending. Offers with the fewest gifts to choose from go
  first, and then the one whose first order is oldest. If two offers' gifts only partly overlap,
  that can leave one owed and a box unmatched, until the manager names the lines' offers.

Returns
- A returned box doesn't go back on order. A like-for-like exchange isn't recorded at all.
- A gift that a return has forfeited may settle another offer. One that's sent back while it's still
  earned is owed again.

Costs
- Money is in dollars and cents. Shipping and tax are shared among an invoice's lines by the size of
  their amounts. A line can't be credited for more boxes, or a larger amount, than it was billed.
- A paid box counts toward the cost per box from when it's invoiced until it's credited, returned or
  canceled. Costs are provisional while any product has `uninvoiced_boxes`.
- A free box counts from when it arrives. An unmatched one takes none of the cost.
- Money that isn't refunded stays in the cost, and refunded shipping or tax can take a product's
  cost below zero. `cost_per_box` is rounded to four places, and is null if there are no boxes.

Records
- A delivery, a return or an invoice can't be dated before the orders that it names, nor a return
  before the free lines that it names. Dates aren't compared with today's, and reports cover all time.
- Delivering more paid boxes than are on order is refused. Record the extra as another order.
- For each supplier, an order's reference, a packing slip, a return's reference, an invoice's number
  and an offer's name with its first day can each be used once. So can a supplier's or a product's name.
- To correct an order, a delivery, a return or an invoice, delete it and enter it again. That's
  refused while another record depends on it.
- A line has at most 100,000 boxes, an amount is at most $10,000,000, a name has at most 200
  characters, a year is from 1900 to 9999, and a request's body is at most 64 KiB.
- `ADMIN_TOKEN` is revoked by changing the setting, and not through the API.
