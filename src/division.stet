// Moves lines among one supplier's offers, for as long as that earns more in all. Backorders count
// throughout.
import sql { Row }
import time { Date }
import server/row_ids { Id }
import ./access { OrderLines, Products }
import ./terms { Offer }

// An offer that competes with another for lines, and the gifts that it has received.
pub data Rival { offer: Offer, received: Size }

// An order line that counts toward one of the rivals.
pub data Lot is Row {
  id: Id<OrderLines>,
  product_id: Id<Products>,
  placed_on: Date,
  boxes: Size,      // Kept, or still to come.
  rival: Size,      // A position in the list of rivals.
  is_pinned: Bool,  // The manager put it there.
}

fn Lot.fits(self, offer: Offer) -> Bool { offer.covers(offer.supplier_id, @product_id, @placed_on) }

// The lot is as it was, or has moved whole to an offer that covers it. The manager's never moves.
spec fn Lot.follows(self, before: Lot, rivals: [Rival]) -> Bool {
  self == before
    or (self == Lot { ..before, rival: @rival }
      and not before.is_pinned
      and @rival < rivals.size
      and before.fits(rivals[@rival].offer))
}

spec fn boxes_under(lots: [Lot], rival: Int) -> Int {
  range_list(0, lots.size).sum(at => if lots[at].rival == rival { lots[at].boxes } else { 0 })
}

// How many of the gifts that have arrived these boxes earn.
spec fn Rival.backed_by(self, boxes: Int) -> Int { min(@received, boxes / @offer.buy * @offer.get) }

// The rival that would raise the total most takes all the movable lots that it covers, until none
// would raise it. The first rival wins a tie. The lots have to be listed oldest first.
pub fn improve(rivals: [Rival], edit lots: [Lot]) {
  claim every at in 0..lots.size { lots[at].follows((old lots)[at], rivals) }

  // The gifts that have arrived stay earned, so their boxes can't earn again elsewhere.
  claim every at, rival in rivals {
    rival.backed_by(boxes_under(lots, at)) >= rival.backed_by(boxes_under(old lots, at))
  }

  covered = rivals.map(rival => covered_by(rival.offer, lots))
  loop {
    is_movable = movable(rivals, lots)
    wanted = covered.map(positions => positions.filter(at => is_movable[at]))
    taker = best_taker(rivals, lots, wanted) else return

    spec before = lots
    hand_over(edit lots, wanted[taker], taker)
    prove every at, rival in rivals {
      rival.backed_by(boxes_under(lots, at)) >= rival.backed_by(boxes_under(before, at))
    } by {
      keeps_the_rest(before, lots, is_movable, at)
      more_backs_more(rival, staying(before, is_movable, at), boxes_under(lots, at))
    }
  }
}

fn hand_over(edit lots: [Lot], positions: [Size], taker: Size) {
  claim every at in 0..lots.size {
    lots[at]
      == if positions.has(at) { Lot { ..(old lots)[at], rival: taker } } else { (old lots)[at] }
  }

  for at in positions { lots[at].rival = taker }
}

// Returns the positions of the lots that the offer covers.
fn covered_by(offer: Offer, lots: [Lot]) -> List<Size> {
  claim every at in result { at < lots.size and lots[at].fits(offer) }

  first = lots.partition_point(lot => lot.placed_on < offer.starts_on)
  end = lots.partition_point(lot => lot.placed_on <= offer.ends_on)
  var covered = List<Size>()
  for at in first..end {
    if lots[at].fits(offer) { covered.push(at) }
  }

  covered
}

// The rival's boxes that can't move, in as many lots as `is_movable` has answers for.
spec fn staying(lots: [Lot], is_movable: [Bool], rival: Int) -> Int {
  range_list(0, is_movable.size)
    .sum(at => if lots[at].rival == rival and not is_movable[at] { lots[at].boxes } else { 0 })
}

// Each rival keeps the manager's lots, and its oldest until they earn the gifts that it has
// received.
fn movable(rivals: [Rival], lots: [Lot]) -> List<Bool> {
  claim result.size == lots.size
  claim every at, lot in lots { not (lot.is_pinned and result[at]) }
  claim every at, rival in rivals {
    rival.backed_by(staying(lots, result, at)) >= rival.backed_by(boxes_under(lots, at))
  }

  var needed: List<Size> = List.filled(rivals.size, 0), is_movable = List<Bool>()
  for done, lot in lots {
    invariant is_movable.size == done
    invariant every at in 0..rivals.size { needed[at] <= staying(lots, is_movable, at) }
    invariant every at, each in rivals {
      each.backed_by(needed[at]) == each.received or needed[at] == boxes_under(lots[..done], at)
    }

    rival = rivals[lot.rival]
    is_needed = rival.offer.earned_by(needed[lot.rival]) < rival.received
    if is_needed { needed[lot.rival] += lot.boxes }
    is_movable.push(not is_needed and not lot.is_pinned)
  }

  is_movable
}

// Returns the rival that would raise the total most by taking the lots that it wants, if any would.
fn best_taker(rivals: [Rival], lots: [Lot], wanted: [List<Size>]) -> Size? {
  var boxes: List<Size> = List.filled(rivals.size, 0)
  for lot in lots { boxes[lot.rival] += lot.boxes }

  var best: Size? = none, best_rise = 0
  for taker, positions in wanted {
    var changes = Map<Size, Int>(), taken = 0
    for at in positions {
      changes.get_or_insert(lots[at].rival, 0) -= lots[at].boxes
      taken += lots[at].boxes
    }

    changes.get_or_insert(taker, 0) += taken

    var rise = 0
    for at, change in changes {
      offer = rivals[at].offer
      rise += offer.earned_by(boxes[at] + change) - offer.earned_by(boxes[at])
    }

    if rise > best_rise { (best, best_rise) = (taker, rise) }
  }

  best
}

proof fn more_backs_more(rival: Rival, fewer: Int, more: Int) {
  require 0 <= fewer <= more
  claim rival.backed_by(fewer) <= rival.backed_by(more)
}

proof fn keeps_the_rest(before: [Lot], after: [Lot], is_movable: [Bool], rival: Int) {
  require before.size == after.size == is_movable.size
  require every at in 0..before.size { is_movable[at] or after[at] == before[at] }
  claim 0 <= staying(before, is_movable, rival) <= boxes_under(after, rival)
}
