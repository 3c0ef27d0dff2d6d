# Reviews

## 2027-01-09, at c5a4711

One bug was found. Everything below was seen on the built server. Dates are in 2027 unless said, and
rule numbers are those of NOTES.md.

### What was tried

- 1,650 random histories, with about 60,000 writes, three at a time. After each write, a separate
  model checked rules 1, 4 to 6 and 8 to 11, the days on which gifts were earned, and that a refusal
  changed nothing. None failed, and none got a 500. The bug below was found by hand.
- No token, a wrong one, a revoked one and an assistant's; repeats, and another caller's
  `Idempotency-Key`; odd names, dates, amounts and pages; and the largest boxes and amounts.
- Corrections racing deliveries, returns, invoices, closures and reports. Killing the server during
  150 deliveries, and sending them again, recorded each once.

### Bug: an assistant who deletes an order can take a received gift, or its boxes, to another offer

Offer A is "buy 10, get 1" on gloves, from January 1 to March 31. Enter these in turn:

1. Order 1, of 10 gloves, dated January 4. Nothing comes.
2. A free box of gloves on January 6, which names no offer.
3. Order 2, of 10 gloves, dated January 7 and delivered on January 8. A has `earned` 1, `received` 1.
4. Offer B, "buy 10, get 3" on gloves, from January 7 to March 31. A rightly keeps order 2.
5. As an assistant, `DELETE` order 1.

**The right answer:** A keeps order 2, or the deletion is left to the manager. Under rule 9, only the
manager can make an offer lose to another the delivered boxes that earn its received gift. An
assistant who corrects order 1 to 2026-01-04, which does the same harm, gets 409 `gift_received`.

**What it did:** 204. Order 2 goes to B, which is owed 3, and the free box is unmatched. So we'd claim
three gifts for boxes that have already had one. Entering order 1 again, which is how NOTES.md says to
correct an order's boxes, doesn't bring order 2 back.

The gift itself can go too. Let B be "buy 10 masks, get 1 of gloves" from January 1, with 10 masks
ordered on January 5 and delivered on January 8. After the deletion, A still has `earned` 1, but
`received` 0 and `owed` 1, and B has its box. NOTES.md does say that a box is matched afresh when its
offer "may no longer have it", but rule 9 makes no exception for that.

### For the owner to decide

These follow README.md and NOTES.md, or aren't ruled out by them, but could hurt. Unless said, A is
"buy 10, get 1" for January to March, and B is "buy 10, get 2" for April to June.

Gifts that may be claimed twice
- **Two corrections get around `gift_received`.** An order of 10 is dated March 31, and has come with
  its gift. An assistant is refused April 1, but may correct it to 2026-12-31 and then to April 1. B
  then has the line and the gift, and is owed 1 more. Going out of an offer's dates and back also
  undoes the manager's placing of a line (rule 10).
- **A credited gift doesn't stop a correction.** If that gift was closed for $10 instead, an assistant
  may correct the order to April 1. B is owed 2, the credit stays, and A shows `unearned` 1.

Gifts that may never be chased
- **A backorder can hide an overdue gift.** With A and "buy 20, get 3" running together, 10 delivered
  boxes are owed 1, which becomes overdue. Ordering 10 more makes `boxes_owed` 0, with 3 pending.
  Nothing is overdue for as long as that backorder neither comes nor is canceled.
- **A slip that's entered once with its number and once without counts twice.** With 2 gifts earned
  and 1 sent, nothing is then owed.
- **A return can leave a gift unclaimed.** With A and "buy 12, get 2" together, returning 1 of 12 leaves
  nothing owed. A's gift only shows at that supplier's next change to an order or an offer.
- **A line is never split.** With A and "buy 20, get 3" together, a line of 30 earns 3, and not 4.

Gifts that may be chased under the wrong offer
- **The first match is a guess.** If two offers are owed gloves, a free box goes to the one with the
  older order, even when it came in the same parcel as the other's boxes.
- **Correcting a delivery can move a gift for good.** An assistant deletes the delivery that earned A's
  received gift, and enters it again. If another offer was owed that product, it keeps the box, and A
  is owed 1.

Costs that may mislead, with nothing marked as provisional
- **A credit note's signs aren't compared.** 10 boxes are billed at $100, and 2 go back. A note with
  `boxes` -2 and `amount` 20.00 is accepted, and `total_spent` is 120.00. Refunded shipping has no
  limit either, so -500.00 of it then makes that -380.00.
- **Canceled boxes can be billed.** If 5 of 10 come and 5 are canceled, two invoices for 5 at $50 are
  both accepted, and a box costs $20.
- **An uncredited return pays for the next delivery.** 6 of 10 are billed at $60 and all go back. The
  other 4 come, and show as invoiced at $15 each.
- **A reissued invoice changes the cost per box.** 6 of 10 come, are billed at $60, and 2 go back. That
  gives 4 `paid_boxes` at $15. If the $60 invoice replaced one that was credited in full, it gives 6 at
  $10, until the 2 are credited.

Size
- **An order under about a thousand different offers can't be relied on.** With one line for each offer,
  800 took 1.4 s, and 1,100 got 503 several times before it was saved. With 2,150 lines under 1,100
  offers, entering the order and correcting its date both got 500, and the date stayed as it was. This
  isn't counted as a bug, since no dental office would place such an order.

## 2027-01-09, second review, at 88ba2a4

One small bug was found, and two more ways to the bug above, which is still open. The code is the same
as in the first review, and everything below was seen on the built server.

### What was tried

- 1,062 random histories, for what the first review's model left out. About 10,000 cost reports had
  the boxes of a separate model, and its exact cost for each product to within rounding. The reports
  for all suppliers agreed with those for each.
- About 9,300 corrections of a date by an assistant, in those histories. Each of the 397 refusals
  changed nothing, and the manager's same correction then did show a loss. None that NOTES.md refuses
  got through.
- Upgrading from the builds at bdfe882 and 6382150, with 60 histories each, and with doubled names.
  Every statement and `total_spent` stayed the same. So did every report after a dump and a restore.
- Two copies of the server on one database, with their connections to it cut 66 times during 600
  writes. Sent again under their keys, each was saved once. A revoked token stopped working on both.
- Five years of overlapping offers from four suppliers at once, with 27,000 lines and 1,500 unmatched
  boxes. Nothing failed. The slowest order took 8 s on a busy machine, and the slowest request that was
  sent alone took about 1 s, even just after a restore.
- Paging through the longest and oddest names, a key that's used again after a refusal, and a reply
  that's too large to be kept for a repeat.

### Bug: a repeated request for a token is done twice, and cancels the first token

As a manager, send `POST /accounts/2/token` twice with the same `Idempotency-Key`.

**The right answer:** the token from the first request still works. README.md says that "a write that's
repeated with the same `Idempotency-Key` header is done once", and it and NOTES.md make no exception.

**What it did:** 201 both times, with different tokens, and the first then gets 401. When the two were
sent at once, one of the tokens was dead in each of 20 tries. A repeat that comes after
`DELETE /accounts/2/token` gives the revoked account a working token again. A comment in the code shows
that a new token is meant, so it may be README.md that's wrong.

### More ways to the first review's bug

Enter its steps 1 to 4. In place of step 5, either of these also sends order 2 to B, which is owed 3,
though A still covers order 2 and had sent its gift. The manager acts in both, but only on order 1 or
its dates, and is told nothing. Whoever fixes that bug should decide whether rule 9 allows them.

- The manager corrects A's first day to January 5.
- The manager puts order 1's line under a third offer. A is at once owed the gift that it has sent, and
  order 2 moves when an assistant next enters an order, even one for another product.

### For the owner to decide

These are new, and follow README.md and NOTES.md or aren't ruled out by them. A is "buy 10, get 1" on
gloves for January to March, and dates are in 2027.

Gifts that may be claimed twice
- **Undoing a mistyped correction doesn't undo its moves.** Orders of 6 on January 5 and 4 on January 6
  have come with A's gift. B, "buy 4, get 1 of bibs" from January 6, is then entered. An assistant
  corrects the first order to 2026 and straight back. B keeps the 4 and is owed 1, and A's gift is
  unmatched.
- **A gift that's recorded after a move doesn't bring its boxes back.** 10 delivered boxes move from A to
  "buy 10, get 2 of bibs", since gifts are compared by count. A's gift then comes, and names A. A shows
  `unearned` 1, and 2 are still overdue for the same boxes, even after the next order.
- **Correcting an offer without `gift_ids` changes its gifts.** A gives masks, and has sent one. A `PUT`
  that only means to extend it makes gloves the gift, so the masks are unmatched and 1 is overdue.
  NOTES.md only says this of `due_days` and `due_from`.

Gifts that may never be chased
- **A return can be dated before its boxes came.** A gift that was earned on January 8 is overdue. 5 more
  boxes are ordered on January 20 and come on May 20, and their return is typed as January 21. That's
  accepted, and the gift is now due on June 19. A free box's return would be refused.
- **A year that's mistyped into the future is accepted.** A delivery dated 2072-01-08 earns a gift that's
  owed, but isn't overdue until 2072.
- **A canceled order lets a sample count as a gift.** An order of January 4 is canceled in full, and a
  sample comes on January 10. 10 boxes that are ordered and delivered in March are then owed nothing.

Gifts that may be chased under the wrong offer
- **A gift that's sent ahead can clear another offer's debt.** A has its first gift, unnamed, and a
  second pending, and another offer is owed gloves. A's second gift comes early, and names A. The first
  goes to the other offer, and A is owed 1 once its backorder comes.
- **An assistant can undo the manager's naming of a gift,** by deleting its delivery and entering it
  again. The box then goes back to the offer that the manager took it from.

Costs and records
- **Gifts that are sent ahead make a box look cheap.** 10 of 100 boxes come with all 10 gifts, and are
  billed at $100. A box costs $5.00 with nothing marked as provisional, though it will be $9.09.
- **A credited gift doesn't protect the papers that earned it.** After A's gift is closed for $10, an
  assistant can delete the delivery and the uninvoiced order. `total_spent` is then -10.00.
- **A slip's number that's pasted with a line break or a no-break space after it is a new slip,** and its
  free boxes are recorded again. NOTES.md only says this of a tab.
