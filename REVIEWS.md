# Reviews

## 2027-01-09, at c5a4711

One bug was found. Everything below was seen on the built server. Dates are in 2027 unless said, and
rule numbers are those of NOTES.md.

### What was tried

- 1,650 random histories, with about 60,000 writes, three at a time. After each write, a separate
  model checked rules 1, 4 to 6 and 8 to 11, the days on which gifts were earned, and that a refusal
  changed nothing. None failed, and none got a 500. The bug below was found by hand.
- No token, a wrong one, a revoked one and an assistant's; repeats, and another caller's
  `Idempotency-Key`; odd names, dates, amounts and pages; and the largest boxes and amounts.
- Corrections racing deliveries, returns, invoices, closures and reports. Killing the server during
  150 deliveries, and sending them again, recorded each once.

### Bug: an assistant who deletes an order can take a received gift, or its boxes, to another offer

Offer A is "buy 10, get 1" on gloves, from January 1 to March 31. Enter these in turn:

1. Order 1, of 10 gloves, dated January 4. Nothing comes.
2. A free box of gloves on January 6, which names no offer.
3. Order 2, of 10 gloves, dated January 7 and delivered on January 8. A has `earned` 1, `received` 1.
4. Offer B, "buy 10, get 3" on gloves, from January 7 to March 31. A rightly keeps order 2.
5. As an assistant, `DELETE` order 1.

**The right answer:** A keeps order 2, or the deletion is left to the manager. Under rule 9, only the
manager can make an offer lose to another the delivered boxes that earn its received gift. An
assistant who corrects order 1 to 2026-01-04, which does the same harm, gets 409 `gift_received`.

**What it did:** 204. Order 2 goes to B, which is owed 3, and the free box is unmatched. So we'd claim
three gifts for boxes that have already had one. Entering order 1 again, which is how NOTES.md says to
correct an order's boxes, doesn't bring order 2 back.

The gift itself can go too. Let B be "buy 10 masks, get 1 of gloves" from January 1, with 10 masks
ordered on January 5 and delivered on January 8. After the deletion, A still has `earned` 1, but
`received` 0 and `owed` 1, and B has its box. NOTES.md does say that a box is matched afresh when its
offer "may no longer have it", but rule 9 makes no exception for that.

### For the owner to decide

These follow README.md and NOTES.md, or aren't ruled out by them, but could hurt. Unless said, A is
"buy 10, get 1" for January to March, and B is "buy 10, get 2" for April to June.

Gifts that may be claimed twice
- **Two corrections get around `gift_received`.** An order of 10 is dated March 31, and has come with
  its gift. An assistant is refused April 1, but may correct it to 2026-12-31 and then to April 1. B
  then has the line and the gift, and is owed 1 more. Going out of an offer's dates and back also
  undoes the manager's placing of a line (rule 10).
- **A credited gift doesn't stop a correction.** If that gift was closed for $10 instead, an assistant
  may correct the order to April 1. B is owed 2, the credit stays, and A shows `unearned` 1.

Gifts that may never be chased
- **A backorder can hide an overdue gift.** With A and "buy 20, get 3" running together, 10 delivered
  boxes are owed 1, which becomes overdue. Ordering 10 more makes `boxes_owed` 0, with 3 pending.
  Nothing is overdue for as long as that backorder neither comes nor is canceled.
- **A slip that's entered once with its number and once without counts twice.** With 2 gifts earned
  and 1 sent, nothing is then owed.
- **A return can leave a gift unclaimed.** With A and "buy 12, get 2" together, returning 1 of 12 leaves
  nothing owed. A's gift only shows at that supplier's next change to an order or an offer.
- **A line is never split.** With A and "buy 20, get 3" together, a line of 30 earns 3, and not 4.

Gifts that may be chased under the wrong offer
- **The first match is a guess.** If two offers are owed gloves, a free box goes to the one with the
  older order, even when it came in the same parcel as the other's boxes.
- **Correcting a delivery can move a gift for good.** An assistant deletes the delivery that earned A's
  received gift, and enters it again. If another offer was owed that product, it keeps the box, and A
  is owed 1.

Costs that may mislead, with nothing marked as provisional
- **A credit note's signs aren't compared.** 10 boxes are billed at $100, and 2 go back. A note with
  `boxes` -2 and `amount` 20.00 is accepted, and `total_spent` is 120.00. Refunded shipping has no
  limit either, so -500.00 of it then makes that -380.00.
- **Canceled boxes can be billed.** If 5 of 10 come and 5 are canceled, two invoices for 5 at $50 are
  both accepted, and a box costs $20.
- **An uncredited return pays for the next delivery.** 6 of 10 are billed at $60 and all go back. The
  other 4 come, and show as invoiced at $15 each.
- **A reissued invoice changes the cost per box.** 6 of 10 come, are billed at $60, and 2 go back. That
  gives 4 `paid_boxes` at $15. If the $60 invoice replaced one that was credited in full, it gives 6 at
  $10, until the 2 are credited.

Size
- **An order under about a thousand different offers can't be relied on.** With one line for each offer,
  800 took 1.4 s, and 1,100 got 503 several times before it was saved. With 2,150 lines under 1,100
  offers, entering the order and correcting its date both got 500, and the date stayed as it was. This
  isn't counted as a bug, since no dental office would place such an order.
