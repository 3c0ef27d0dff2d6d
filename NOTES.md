# Notes

## Open questions about the spec

- **Which offer gets a purchase that several cover?** A whole order line goes to the offer under
  which its order earns the most, and stays there, so that gifts already sent aren't claimed again
  under another offer. The supplier may count differently, so the manager can move a line. To share
  one product between two offers, record it as two lines.
- **Is a gift earned by ordering, or by receiving?** By receiving and keeping. What a backorder
  will earn is shown apart, as pending.
- **How is cost spread when an offer mixes prices?** Each paid box gives the same fraction of its
  cost to the free boxes, so a dear product stays dearer than a cheap one.

## Rules that must always hold

1. A box that we bought counts toward one offer at most.
2. Free boxes never earn more free boxes.
3. An order placed during an offer counts toward it, however late it's delivered.
4. A free box that arrives settles one owed box at most, and one that hasn't arrived stays owed.
5. What we're told a return would forfeit is what it does forfeit.
6. The products' costs add up to exactly what we spent, to the cent.
7. No box is received, sent back or billed twice, even if two people enter it at once.
