# Notes

## Rules that must always hold

1. A box that we bought counts toward one offer at most. That offer covers its order's date, and the box
   counts however late it's delivered.
2. Free boxes never earn more free boxes.
3. Each earned gift is exactly one of received, closed or owed, and an offer's `due` adds up to its
   `owed`. A free box settles one gift at most, and a gift that hasn't arrived stays owed unless the
   manager closes it. None is closed twice, even by two managers at once.
4. What we're told a return would forfeit is what it does forfeit. Returning no more than
   `boxes_to_spare` loses no gift, earned or pending.
5. The products' costs add up to exactly what we spent less our credits, to the cent.
6. No paper is recorded twice, and no box is received, sent back or billed twice, even if two people
   enter it at once.
7. Just after an order, a cancellation or an offer is entered, corrected or deleted, none of that
   supplier's offers could earn more in all by taking the movable lines that it covers.
8. Unless the manager says so, an offer never loses to another offer a received gift that it still
   earns, or the delivered boxes that it needs to earn it. A manager who corrects a date or deletes a
   delivery says so.
9. A line stays where the manager put it, while that offer covers it.
10. An assistant never learns a credit's amount.
11. No delivery, return or invoice is dated before an order that it names, even if it's entered while
    that order is being corrected.
12. Correcting a date never changes `total_spent`, or how many boxes were ordered, delivered or sent
    back.
13. No return is recorded for boxes that hadn't come by its date. At no day's end have more of an order
    line's boxes gone back than have come.

## Other rules

These are the ones that neither SPEC.md nor README.md gives.

Offers
- An offer's sets repeat without a limit. Boxes that fall short of a set don't carry over to another
  offer. A gift is earned by receiving boxes and keeping them.
- At first, of the offers that cover an order, the one that would give the most free boxes for each
  box that it uses takes all the lines that it covers. A tie goes to the better rate, and then to
  the offer that was entered first. Gifts are compared by count, and not by value.
- When an offer is entered, corrected or deleted, the lines of its days that have no offer, or that it
  no longer covers, are assigned in that way. An offer's supplier can't be changed.

Moving lines
- The total that moves raise is what all of the supplier's offers earn, counting backorders. Moves follow
  the correction of a date even if it's the same as before.
- What a delivery, a return, an invoice, a closure or the manager's move leaves to gain is picked up at
  that supplier's next change in rule 7, whichever dates it's about.
- The manager's placing of a line is forgotten once that offer stops covering it. Lines from before the
  service recorded this count as placed by the service.
- An offer's oldest lines go by order date, and then as entered. If they fall short of its received and
  closed gifts, it keeps them all. A newer line that the manager put there doesn't free an older one.
- What an offer has received is what its statement would show after the change and before the moves.
  Once lines have moved, the gifts that weren't settled before the change are matched afresh, and the
  service looks again.

Free boxes
- A free line that names an offer goes to that one, even beyond what it has earned or for a closed gift.
  It's unmatched while that offer doesn't give its product, and names none once that offer is deleted.
- Of the other boxes, what's earned is settled before what's pending, and a closed gift takes none.
  Offers with the fewest gifts to choose from go first, and then the one whose first order is oldest.
  But an offer swaps a box, even a settled one, if that frees one for an offer which would go short.
- A box that's only matched to a pending gift isn't settled, so it needn't stay. For what's settled, a
  change and its moves count as one step, whoever makes it and however late a record is entered.
- An offer needs what its kept boxes earn, less the free boxes that name it, whatever is closed. Where it
  has more, the earned ones are those that name it, oldest first, and then those that had settled it. It
  gives up its latest boxes first, by delivery date and then as entered, and they're matched afresh. So
  is a settled box whose product it no longer gives, or whose line the manager sets an offer on.
- When part of a free line goes back, that's first the boxes that settled nothing, and then those of
  the offer whose turn comes last. A gift that's sent back while it's still earned is owed again.
- Deleting a record doesn't bring back a box that has since settled another offer.

Due dates
- A gift is earned on the first day from which the offer's kept boxes never again fall short of its
  set. They're counted at each day's end, by the dates of deliveries and returns, over the lines that
  are under the offer now.
- It's due `due_days` after that day, or with `due_from` `end`, after the offer's last day if that's
  later. No date passes 9999-12-31.
- Received and closed boxes cover the oldest gifts, so the newest are the ones owed.

Closures
- A closure and its credit stay as they are through later returns, corrections and moves. Its offer
  can't be deleted while it exists. Deleting one reopens its gifts.
- `closed_on` is compared with no other date.

Returns
- A closed gift isn't forfeited if the boxes that have settled the offer or that name it already cover
  all that it earns. An unnamed box that's only matched to a pending gift doesn't count toward that.
- A returned box doesn't go back on order. A like-for-like exchange isn't recorded at all.
- A return can't be dated before the free lines that it names.

Costs
- Each paid box under an offer gives the same fraction of its cost to the free boxes, which
  share it equally. So a cheap product that's the gift for dear ones can cost more than its price.
- Money is in dollars and cents. Shipping and tax are shared among an invoice's lines by the size of
  their amounts. A line can't be credited for more boxes, or a larger amount, than it was billed.
- A paid box counts toward the cost per box from when it's invoiced until it's credited, returned or
  canceled. Costs are provisional while any product has `uninvoiced_boxes`.
- A line's invoices are taken to be for the boxes that were kept, then for those that were sent back,
  and only then for those still to come. Its credit notes are first for the boxes that no longer count.
- A free box counts from when it arrives. An unmatched one takes none of the cost.
- A closure's credit is a refund on its offer's products, before any cost is spread to free boxes.
  They share it by their kept boxes under the offer, invoiced or not, or equally if none are kept. A
  closed box is never counted as a box.
- An offer's credits are added up and shared once. Each share is rounded down, and the odd cents go to
  those that lost most, with a tie to the product that the offer lists first.
- Money that isn't refunded stays in the cost. A credit, or refunded shipping or tax, can take a
  product's cost below zero. `cost_per_box` is rounded to four places, and is null with no boxes.

Records
- Dates aren't compared with today's, and reports cover all time, whatever `as_of` is.
- Delivering more paid boxes than are on order is refused. Record the extra as another order.
- A record can't be deleted while another depends on it.
- `gift_received` comes after a request's other refusals, and a return is checked against rule 13 last.
  A closure's repeated reference is refused before its boxes are looked at. A return's preview looks for
  no repeat.
- Doubles, early returns and lines with opposite signs that were saved before they were refused stay,
  and still work and count. Rule 13 is checked from a return's or a deleted delivery's own date on, so a
  day that's already short just can't be made shorter.
- A line or a closure has at most 100,000 boxes, an amount is at most $10,000,000, a name has at most
  200 characters, a year is from 1900 to 9999, and a request's body is at most 64 KiB.
- `ADMIN_TOKEN` is revoked by changing the setting, and not through the API.
