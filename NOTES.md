# Notes

## Rules that must always hold

1. A box that we bought counts toward one offer at most, which covers its order's date.
2. Free boxes never earn more free boxes.
3. An order placed during an offer counts toward it, however late it's delivered.
4. A free box that arrives settles one owed box at most, and one that hasn't arrived stays owed
   unless the manager closes it.
5. What we're told a return would forfeit is what it does forfeit. Returning no more than
   `boxes_to_spare` loses no gift, earned or pending.
6. The products' costs add up to exactly what we spent less our credits, to the cent.
7. No paper is recorded twice, and no box is received, sent back or billed twice, even if two people
   enter it at once.
8. Just after an order, a cancellation or an offer is entered, corrected or deleted, none of that
   supplier's offers could earn more in all by taking the movable lines that it covers.
9. Unless the manager says so, an offer never loses to another offer a received gift that it still
   earns, or the delivered boxes that it needs to earn it.
10. A line stays where the manager put it, while that offer covers it.
11. Each earned gift is exactly one of received, closed or owed, and an offer's `due` adds up to its
    `owed`. None is closed twice, even by two managers at once.
12. An assistant never learns a credit's amount.
13. No delivery, return or invoice is dated before an order that it names, even if it's entered while
    that order is being corrected.
14. Correcting a date never changes `total_spent`, or how many boxes were ordered, delivered or sent
    back.
15. No return is recorded for boxes that hadn't come by its date. At no day's end have more of an order
    line's boxes gone back than have come.

## Other rules

Offers
- An offer's first and last days both count, and its sets repeat without a limit. Boxes that fall
  short of a set don't carry over to another offer.
- A gift is earned by receiving boxes and keeping them. What a backorder will earn is pending.
- At first, of the offers that cover an order, the one that would give the most free boxes for each
  box that it uses takes all the lines that it covers. A tie goes to the better rate, and then to
  the offer that was entered first. Gifts are compared by count, and not by value.
- An offer that's entered late takes the lines that it covers and that have no offer.
- When an offer is corrected or deleted, the lines that it no longer covers are assigned afresh. Its
  supplier can't be changed.

Moving lines
- After each change in rule 8, the offer that would raise the total most takes every movable line
  that it covers, until none would raise it. The total is what all of the supplier's offers earn,
  counting backorders. A tie goes to the offer that was entered first.
- Deliveries, returns, invoices, closures and the manager's moves cause no other move. What they leave
  to gain is picked up at that supplier's next change in rule 8, whichever dates it's about.
- A line that the manager put under an offer isn't movable. That's forgotten once the offer stops
  covering it. Lines that were saved before the service recorded this count as placed by the service.
- An offer keeps its oldest lines, by order date and then as entered, until their delivered and kept
  boxes earn the gifts that it has received or closed. If they fall short, it keeps them all. A newer
  line that the manager put there doesn't free an older one.
- What an offer has received is what its statement would show after the change and before the moves.
  Once lines have moved, the gifts that weren't settled before the change are matched afresh, and the
  service looks again.

Correcting an order's date
- Its lines that have no offer, or whose offer doesn't cover the new date, are assigned like a new
  order's, even if the manager had placed them. Moves follow, even if the date is the same as before.
- For `too_late`, credit notes count as invoices, and the reason doesn't name the paper.

What's left to the manager
- An assistant's correction of a date, or deletion of a delivery, is refused if an offer would then stop
  earning a gift that's received or closed, whether or not another offer gains. A correction is judged
  after its moves, and the other refusals come first. The manager's is the manager's word in rule 9.
- That leaves out a gift that the deleted delivery brought, one that was only sent ahead, and one that's
  already forfeited. Where an offer has more boxes than it has earned, the earned ones are those that
  name it, oldest first, and then those that had settled it.
- An assistant may record a return that forfeits a received or closed gift.

Free boxes
- A free line that names an offer goes to that one, even beyond what it has earned. It's unmatched
  while that offer doesn't give its product, and names none once that offer is deleted.
- Any other free line can settle its supplier's offers that give its product, if it came on or after
  the day of their first order. So a sample that's recorded as a free line may be taken for a gift.
- A box that has settled an earned gift stays with that offer, even if a record is entered late, or it
  came before what's now that offer's first order, and whoever made the change. One that's only matched
  to a pending gift doesn't. A change and its moves count as one step.
- A settled box is matched afresh if the manager sets its line's offer, even to null, or if its offer
  no longer gives its product or no longer needs it. An offer needs what its kept boxes earn, less the
  free boxes that name it. It gives up its latest boxes first, by delivery date and then as entered.
- When part of a free line goes back, that's first the boxes that settled nothing, and then those of
  the offer that comes last in the order below.
- Deleting a record doesn't bring back a box that has since settled another offer.
- What's earned is settled before what's pending. Offers with the fewest gifts to choose from go
  first, and then the one whose first order is oldest. But an offer takes another box that it gives,
  even for a settled one, if that frees one for an offer which would go short. So as many boxes are
  matched as can be.

Due dates
- A gift is earned on the first day from which the offer's kept boxes never again fall short of its
  set. They're counted at each day's end, by the dates of deliveries and returns, over the lines that
  are under the offer now.
- It's due `due_days` after that day, or with `due_from` `end`, after the offer's last day if that's
  later. No date passes 9999-12-31. A correction that leaves either field out gives it its default.
- Received and closed boxes cover the oldest gifts, so the newest are the ones owed.
- A box is overdue if it's due before `as_of`, which changes nothing else.

Closures
- Only what's owed now can be closed, so a pending gift can't. A reference that's in use is refused
  before the boxes are looked at. `closed_on` is compared with no other date.
- Closed boxes count like received ones in `owed`, `pending` and `unearned`.
- An offer takes no unnamed free box for a closed gift, though it may take one for a pending gift. A
  free line that names it still goes to it, and closing doesn't lessen its need for a settled box.
- A closure and its credit stay as they are through later returns, corrections and moves. Its offer
  can't be deleted while it exists. Deleting one reopens its gifts.

Returns
- A return forfeits owed gifts first, then closed ones, then received ones. A closed gift isn't
  forfeited if the boxes that have settled the offer or that name it already cover all that it earns.
  An unnamed box that's only matched to a pending gift doesn't count toward that.
- A return is checked against rule 15 after its other refusals. That rule also stops the deletion of a
  delivery, even the manager's. Both are checked from their own date on. So an early return that's
  already on record stays, and its line still works, but a day that's short can't be made shorter.
- A returned box doesn't go back on order. A like-for-like exchange isn't recorded at all.
- A gift that a return has forfeited may settle another offer. One that's sent back while it's still
  earned is owed again.

Costs
- Each paid box under an offer gives the same fraction of its cost to the free boxes, which
  share it equally. So a cheap product that's the gift for dear ones can cost more than its price.
- Money is in dollars and cents. Shipping and tax are shared among an invoice's lines by the size of
  their amounts. A line can't be credited for more boxes, or a larger amount, than it was billed.
- An invoice's line can't have boxes and an amount of opposite signs. Zero goes with either sign, and so
  do shipping and tax. Such a line that's already on record stays, and still counts.
- A paid box counts toward the cost per box from when it's invoiced until it's credited, returned or
  canceled. Costs are provisional while any product has `uninvoiced_boxes`.
- A line's invoices are taken to be for the boxes that were kept, then for those that were sent back,
  and only then for those still to come. Its credit notes are first for the boxes that no longer count.
- A free box counts from when it arrives. An unmatched one takes none of the cost.
- A closure's credit is a refund on its offer's products, before any cost is spread to free boxes.
  They share it by their kept boxes under the offer, invoiced or not, or equally if none are kept. A
  closed box is never counted as a box.
- An offer's credits are added up and shared once. Each share is rounded down, and the odd cents go to
  those that lost most, with a tie to the product that the offer lists first.
- Money that isn't refunded stays in the cost. A credit, or refunded shipping or tax, can take a
  product's cost below zero. `cost_per_box` is rounded to four places, and is null with no boxes.

Records
- A return can't be dated before the free lines that it names. Dates aren't compared with today's, and
  reports cover all time.
- Delivering more paid boxes than are on order is refused. Record the extra as another order.
- For each supplier, an order's reference, a packing slip, a return's reference, an invoice's number,
  a closure's reference and an offer's name with its first day can each be used once. So can a
  supplier's or a product's name.
  Spaces, tabs, line feeds, carriage returns and no-break spaces (U+00A0) at either end are ignored, in
  any mix, and so is the case of the letters A to Z. Other spaces and the case of an É aren't. Each is
  shown as it was typed. Doubles that are already on record stay, and still work.
- A delivery or a return with no number is refused if another with none has the same supplier, date
  and boxes. Paid boxes are compared by order line, a delivery's free boxes by their total for each
  product, and a return's by free line. A return's preview doesn't look for a repeat of either kind.
- To correct a delivery, a return, an invoice, a closure or anything in an order but its date, delete
  it and enter it again. That's refused while another record depends on it.
- A line or a closure has at most 100,000 boxes, an amount is at most $10,000,000, a name has at most
  200 characters, a year is from 1900 to 9999, and a request's body is at most 64 KiB.
- `ADMIN_TOKEN` is revoked by changing the setting, and not through the API.
