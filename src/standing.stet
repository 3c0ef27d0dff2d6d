// Where the office stands with an offer.
import json { Json }
import ./terms { Tally }

// All in free boxes.
pub data Standing is Json {
  earned: Size,
  received: Size,
  closed: Size,    // Credited or written off.
  owed: Size,      // Earned, and neither sent nor closed.
  pending: Size,   // To be owed as well, once the backorders have arrived.
  unearned: Size,  // Received or closed, though not even the backorders will earn them.
}

pub fn Standing.of(tally: Tally, received: Size) -> Standing {
  claim result.earned == tally.kept / tally.offer.buy * tally.offer.get
  claim result.received == received and result.closed == tally.closed

  // Every box that was earned has arrived, is closed or is owed, and we ask for no more than that.
  claim received + result.closed + result.owed == max(result.earned, received + result.closed)

  // Once the backorders and all that's due have arrived, we'll have just what the orders earn.
  claim received + result.closed + result.owed + result.pending - result.unearned
    == (tally.kept + tally.backordered) / tally.offer.buy * tally.offer.get
  claim result.unearned == 0 or result.owed + result.pending == 0

  (earned, in_the_end) = (tally.earned(), tally.earned_with_backorders())
  resolved = received + tally.closed
  Standing {
    earned,
    received,
    closed: tally.closed,
    owed: max(earned - resolved, 0),
    pending: max(in_the_end - max(earned, resolved), 0),
    unearned: max(resolved - in_the_end, 0),
  }
}

pub fn Standing.is_settled(self) -> Bool { @owed == 0 and @pending == 0 and @unearned == 0 }
