// Whether correcting an order's date has cost an offer a received gift, to the gain of another.
// Only the manager may do that.
import server/row_ids { Id }
import ./access { Offers }
import ./ledger { Ledger }
import ./order_lines { Line }
import ./terms { Tally }

// The delivered and kept boxes of one of the order's lines, which has left its offer.
pub data Departure { from: Id<Offers>, to: Id<Offers>?, kept: Size }

// For the same lines, in the same order.
pub fn departures(before: [Line], after: [Line]) -> List<Departure> {
  require before.size == after.size

  var left = List<Departure>()
  for at, line in before {
    if line.kept > 0 and line.offer_id is some(from) and after[at].offer_id != from {
      left.push(Departure { from, to: after[at].offer_id, kept: line.kept })
    }
  }

  left
}

// The offer's gifts that it has earned, and that are received or closed.
spec fn resolved(books: Ledger, at: Int) -> Int {
  tally = books.tallies[at]
  min(tally.gifts_earned(), books.matching.received[at] + tally.closed)
}

// Returns an offer that has lost a received gift which it still earns, or the boxes that earned
// one.
pub fn loser(before: Ledger, after: Ledger, departed: [Departure]) -> Id<Offers>? {
  // Each offer still earns them, wherever its boxes went.
  claim if result is none {
    every at, tally in before.tallies {
      any left in after.tallies {
        left.offer.id == tally.offer.id and left.gifts_earned() >= resolved(before, at)
      }
    }
  }

  // Nobody is stopped unless the offer would stop earning one.
  claim if result is some(offer) {
    any at, tally in before.tallies {
      tally.offer.id == offer and any left in after.tallies {
        left.offer.id == offer and left.gifts_earned() < resolved(before, at)
      }
    }
  }

  for at, tally in before.tallies {
    if has_lost(before, at, after, departed) { return tally.offer.id }
  }

  none
}

fn has_lost(before: Ledger, at: Size, after: Ledger, departed: [Departure]) -> Bool {
  (tally, gifts) = (before.tallies[at], before.matching.settling(before.tallies, at))
  now = after.position(tally.offer.id)
  earned = after.tallies[now].earned()

  // Boxes that are left with no offer aren't lost to another.
  own = departed.filter(each => each.from == tally.offer.id)
  needed = if own.any(each => each.to is not none) {
    gifts
  } else {
    min(gifts, tally.offer.earned_by(tally.kept - own.sum(each => each.kept)))
  }

  if earned < needed { return true }
  after.matching.received[now] < min(gifts, earned) and is_box_taken(before, at, after)
}

// Whether another offer has gained boxes from a free line that had settled this one. The ledgers
// list the same free lines.
fn is_box_taken(before: Ledger, at: Size, after: Ledger) -> Bool {
  settled = before.matching.settled(before.tallies, before.free_lines)
  lines = Set.of(settled.filter(pair => pair.offer == at).map(pair => pair.line))
  after.matching.matches.filter(pair => lines.has(pair.line)).any(pair => {
    taker = after.tallies[pair.offer].offer.id
    taker != before.tallies[at].offer.id
      and boxes_for(after, pair.line, taker) > boxes_for(before, pair.line, taker)
  })
}

fn boxes_for(books: Ledger, line: Size, offer: Id<Offers>) -> Size {
  at = books.position(offer)
  books.matching.matches.sum(pair => if pair.line == line and pair.offer == at {
    pair.boxes
  } else {
    0
  })
}
