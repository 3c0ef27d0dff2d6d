// Moves lines among one supplier's offers, for as long as that earns more in all. Backorders count
// throughout.
import sql { Row }
import time { Date }
import server/row_ids { Id }
import ./access { OrderLines, Products }
import ./terms { Offer }

// An offer that competes with another for lines, and the gifts that it has received.
pub data Rival { offer: Offer, received: Size }

// An order line that counts toward one of the rivals.
pub data Lot is Row {
  id: Id<OrderLines>,
  product_id: Id<Products>,
  placed_on: Date,
  boxes: Size,      // Kept, or still to come.
  rival: Size,      // A position in the list of rivals.
  is_pinned: Bool,  // The manager put it there.
}

fn Lot.fits(self, offer: Offer) -> Bool { offer.covers(offer.supplier_id, @product_id, @placed_on) }

// The rival that would raise the total most takes all the movable lots that it covers, until none
// would raise it. The first rival wins a tie. The lots have to be listed oldest first.
pub fn improve(rivals: [Rival], edit lots: [Lot]) {
  covered = rivals.map(rival => covered_by(rival.offer, lots))
  loop {
    is_movable = movable(rivals, lots)
    wanted = covered.map(positions => positions.filter(at => is_movable[at]))
    taker = best_taker(rivals, lots, wanted) else return
    for at in wanted[taker] { lots[at].rival = taker }
  }
}

// Returns the positions of the lots that the offer covers.
fn covered_by(offer: Offer, lots: [Lot]) -> List<Size> {
  first = lots.partition_point(lot => lot.placed_on < offer.starts_on)
  end = lots.partition_point(lot => lot.placed_on <= offer.ends_on)
  var covered = List<Size>()
  for at in first..end {
    if lots[at].fits(offer) { covered.push(at) }
  }

  covered
}

// Each rival keeps its oldest lots until they earn the gifts that it has received, and the
// manager's.
fn movable(rivals: [Rival], lots: [Lot]) -> List<Bool> {
  var needed: List<Size> = List.filled(rivals.size, 0), is_movable = List<Bool>()
  for lot in lots {
    rival = rivals[lot.rival]
    is_needed = rival.offer.earned_by(needed[lot.rival]) < rival.received
    if is_needed { needed[lot.rival] += lot.boxes }
    is_movable.push(not is_needed and not lot.is_pinned)
  }

  is_movable
}

// Returns the rival that would raise the total most by taking the lots that it wants, if any would.
fn best_taker(rivals: [Rival], lots: [Lot], wanted: [List<Size>]) -> Size? {
  var boxes: List<Size> = List.filled(rivals.size, 0)
  for lot in lots { boxes[lot.rival] += lot.boxes }

  var best: Size? = none, best_rise = 0
  for taker, positions in wanted {
    var changes = Map<Size, Int>(), taken = 0
    for at in positions {
      changes.get_or_insert(lots[at].rival, 0) -= lots[at].boxes
      taken += lots[at].boxes
    }

    changes.get_or_insert(taker, 0) += taken

    var rise = 0
    for at, change in changes {
      offer = rivals[at].offer
      rise += offer.earned_by(boxes[at] + change) - offer.earned_by(boxes[at])
    }

    if rise > best_rise { (best, best_rise) = (taker, rise) }
  }

  best
}
