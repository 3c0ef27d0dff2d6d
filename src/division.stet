// Moves lines among one supplier's offers, for as long as that earns more in all. Backorders count
// toward that total, but only delivered boxes can free a line from a gift that's resolved.
import sql { Row }
import time { Date }
import server/row_ids { Id }
import ./access { Offers, OrderLines, Products }
import ./terms { Offer, is_by }

// An offer that competes with another for lines, and its gifts that are received or closed.
pub data Rival { offer: Offer, resolved: Size }

// An order line that counts toward one of the rivals.
pub data Lot is Row {
  id: Id<OrderLines>,
  product_id: Id<Products>,
  placed_on: Date,
  boxes: Size,      // Kept, or still to come.
  kept: Size,       // Those of them that were delivered.
  rival: Size,      // A position in the list of rivals.
  is_pinned: Bool,  // The manager put it there.
} where kept <= boxes

fn Lot.fits(self, offer: Offer) -> Bool {
  claim result == is_covered(offer, @product_id, @placed_on)

  offer.covers(offer.supplier_id, @product_id, @placed_on)
}

spec fn is_covered(offer: Offer, product: Id<Products>, day: Date) -> Bool {
  offer.product_ids.has(product) and is_by(offer.starts_on, day) and is_by(day, offer.ends_on)
}

// The lot is as it was, or has moved whole to an offer that covers it. The manager's never moves.
spec fn Lot.follows(self, before: Lot, rivals: [Rival]) -> Bool {
  self == before
    or (self == Lot { ..before, rival: @rival }
      and not before.is_pinned
      and @rival < rivals.size
      and before.fits(rivals[@rival].offer))
}

spec fn boxes_under(lots: [Lot], rival: Int) -> Int {
  range_list(0, lots.size).sum(at => if lots[at].rival == rival { lots[at].boxes } else { 0 })
}

spec fn kept_under(lots: [Lot], rival: Int) -> Int {
  range_list(0, lots.size).sum(at => if lots[at].rival == rival { lots[at].kept } else { 0 })
}

spec fn all_boxes(lots: [Lot]) -> Int { range_list(0, lots.size).sum(at => lots[at].boxes) }

spec fn Rival.earns(self, boxes: Int) -> Int { boxes / @offer.buy * @offer.get }

// How many of the resolved gifts these boxes earn.
spec fn Rival.backed_by(self, boxes: Int) -> Int { min(@resolved, @earns(boxes)) }

// The gifts that are resolved stay earned, so their boxes can't earn again elsewhere. That's so of
// the boxes that were delivered, and also of all that there will be once the backorders have come.
spec fn keeps_gifts_earned(rivals: [Rival], before: [Lot], after: [Lot]) -> Bool {
  every at, rival in rivals {
    rival.backed_by(kept_under(after, at)) >= rival.backed_by(kept_under(before, at))
      and rival.backed_by(boxes_under(after, at)) >= rival.backed_by(boxes_under(before, at))
  }
}

// What all of the rivals earn.
spec fn total(rivals: [Rival], lots: [Lot]) -> Int {
  range_list(0, rivals.size).sum(at => rivals[at].earns(boxes_under(lots, at)))
}

// The manager didn't place the lot, and the kept boxes of its rival's older lots earn the gifts
// that are resolved.
spec fn may_move(rivals: [Rival], lots: [Lot], at: Int) -> Bool {
  0 <= at < lots.size
    and not lots[at].is_pinned
    and rivals.get(lots[at].rival) is some(rival)
    and rival.earns(kept_under(lots[..at], lots[at].rival)) >= rival.resolved
}

spec fn positions_covered(offer: Offer, lots: [Lot]) -> [Int] {
  range_list(0, lots.size).filter(at => lots[at].fits(offer))
}

// The positions of the movable lots that the taker covers.
spec fn wanted_by(rivals: [Rival], lots: [Lot], taker: Int) -> [Int] {
  rival = rivals.get(taker) else return []
  positions_covered(rival.offer, lots).filter(at => may_move(rivals, lots, at))
}

spec fn handed_over(lots: [Lot], positions: [Int], taker: Size) -> [Lot] {
  range_list(0, lots.size)
    .map(at => if positions.has(at) { Lot { ..lots[at], rival: taker } } else { lots[at] })
}

// The total, if this rival took all the movable lots that it covers.
spec fn total_if_taken(rivals: [Rival], lots: [Lot], taker: Size) -> Int {
  total(rivals, handed_over(lots, wanted_by(rivals, lots, taker), taker))
}

spec fn leaves_no_gain(rivals: [Rival], lots: [Lot]) -> Bool {
  every taker in 0..rivals.size { total_if_taken(rivals, lots, taker) <= total(rivals, lots) }
}

spec fn is_best_taker(rivals: [Rival], lots: [Lot], taker: Size) -> Bool {
  best = total_if_taken(rivals, lots, taker)
  taker < rivals.size
    and best > total(rivals, lots)
    and every other in 0..rivals.size { total_if_taken(rivals, lots, other) <= best }
    and every earlier in 0..taker { total_if_taken(rivals, lots, earlier) < best }
}

pub data Move { offer_id: Id<Offers>, line_ids: List<Id<OrderLines>> }

// Improves the lots, and returns the lines that each offer has gained.
pub fn make_moves(rivals: [Rival], edit lots: [Lot]) -> List<Move> {
  claim every at in 0..lots.size { lots[at].follows((old lots)[at], rivals) }
  claim keeps_gifts_earned(rivals, old lots, lots)
  claim if result.is_empty() { lots == old lots and leaves_no_gain(rivals, lots) }
  claim if not result.is_empty() { total(rivals, lots) > total(rivals, old lots) }

  // The lines that are listed are just those that moved, so none of the manager's is.
  claim every move in result {
    every id in move.line_ids {
      any at, lot in lots {
        lot.id == id
          and lot.has_moved_to(move.offer_id, (old lots)[at], rivals)
          and not lot.is_pinned
      }
    }
  }

  claim every at, lot in lots {
    lot == (old lots)[at] or any move in result {
      move.line_ids.has(lot.id) and lot.has_moved_to(move.offer_id, (old lots)[at], rivals)
    }
  }

  before = lots.map(lot => lot.rival)
  improve(rivals, edit lots)

  var gained = List.filled(rivals.size, List<Id<OrderLines>>())
  for done, lot in lots {
    invariant every rival in 0..rivals.size {
      every id in gained[rival] {
        any at in 0..done {
          lots[at].id == id and lots[at].rival == rival and before[at] != rival
        }
      }
    }

    invariant every at in 0..done {
      lots[at].rival == before[at] or gained[lots[at].rival].has(lots[at].id)
    }

    if lot.rival != before[done] { gained[lot.rival].push(lot.id) }
  }

  List
    .filled_by(rivals.size, at => Move { offer_id: rivals[at].offer.id, line_ids: gained[at] })
    .filter(move => not move.line_ids.is_empty())
}

spec fn Lot.has_moved_to(self, offer: Id<Offers>, before: Lot, rivals: [Rival]) -> Bool {
  @rival != before.rival and rivals.get(@rival) is some(rival) and rival.offer.id == offer
}

// The rival that would raise the total most takes all the movable lots that it covers, until none
// would raise it. The first rival wins a tie. The lots have to be listed oldest first.
fn improve(rivals: [Rival], edit lots: [Lot]) {
  require lots.is_sorted_by(lot => lot.placed_on)
  claim every at in 0..lots.size { lots[at].follows((old lots)[at], rivals) }

  claim terminates

  // No gift is left hidden, and nothing moves unless that earns more.
  claim leaves_no_gain(rivals, lots)
  claim lots == old lots or total(rivals, lots) > total(rivals, old lots)
  claim before hand_over(now, positions, taker) {
    is_best_taker(rivals, now, taker) and positions == wanted_by(rivals, now, taker)
  }

  claim keeps_gifts_earned(rivals, old lots, lots)

  covered = rivals.map(rival => covered_by(rival.offer, lots))
  spec most = rivals.sum(rival => rival.earns(all_boxes(lots)))
  proof total_is_limited(rivals, lots, all_boxes(lots))
  loop {
    decreases most - total(rivals, lots)
    invariant total(rivals, lots) <= most
    invariant covered.size == rivals.size
    invariant every taker, rival in rivals {
      covered[taker] == positions_covered(rival.offer, lots)
    }

    is_movable = movable(rivals, lots)
    wanted = covered.map(positions => positions.filter(at => is_movable[at]))
    prove every taker in 0..rivals.size { wanted[taker] == wanted_by(rivals, lots, taker) } by {
      narrows_to_wanted(rivals, lots, is_movable, taker, covered[taker], wanted[taker])
    }

    prove every taker, positions in wanted {
      every at in positions {
        at < lots.size and is_movable[at] and lots[at].fits(rivals[taker].offer)
      }
    }

    taker = best_taker(rivals, lots, wanted) else return

    spec before = lots
    hand_over(edit lots, wanted[taker], taker)
    proof total_is_limited(rivals, lots, all_boxes(old lots))
    prove every rival in rivals {
      positions_covered(rival.offer, lots) == positions_covered(rival.offer, before)
    } by {
      filter_same(
        range_list(0, lots.size),
        at => lots[at].fits(rival.offer),
        at => before[at].fits(rival.offer),
      )
    }

    prove every at, rival in rivals {
      rival.backed_by(boxes_under(lots, at)) >= rival.backed_by(boxes_under(before, at))
    } by {
      keeps_the_rest(before, lots, is_movable, at)
      more_backs_more(rival, staying(before, is_movable, at), boxes_under(lots, at))
    }

    prove every at, rival in rivals {
      rival.backed_by(kept_under(lots, at)) >= rival.backed_by(kept_under(before, at))
    } by {
      keeps_the_rest(before, lots, is_movable, at)
      more_backs_more(rival, kept_staying(before, is_movable, at), kept_under(lots, at))
    }
  }
}

fn hand_over(edit lots: [Lot], positions: [Size], taker: Size) {
  claim lots == handed_over(old lots, positions, taker)
  claim every at in 0..lots.size {
    lots[at]
      == if positions.has(at) { Lot { ..(old lots)[at], rival: taker } } else { (old lots)[at] }
  }

  for at in positions { lots[at].rival = taker }
}

// Returns the positions of the lots that the offer covers.
fn covered_by(offer: Offer, lots: [Lot]) -> List<Size> {
  proved require lots.is_sorted_by(lot => lot.placed_on)
  claim result == positions_covered(offer, lots)

  first = lots.partition_point(lot => lot.placed_on < offer.starts_on)
  end = lots.partition_point(lot => lot.placed_on <= offer.ends_on)
  var covered = List<Size>()
  prove every at in 0..first { not lots[at].fits(offer) }
  prove every at in end..lots.size { not lots[at].fits(offer) }
  for at in first..end {
    if lots[at].fits(offer) { covered.push(at) }
  }

  prove first <= end or range_list(0, lots.size).filter(at => lots[at].fits(offer)) == []
  prove if first <= end {
    covered == range_list(0, lots.size).filter(at => lots[at].fits(offer))
  } by {
    prove covered == range_list(first, end).filter(at => lots[at].fits(offer))
    prove range_list(0, lots.size)
      == range_list(0, first) + range_list(first, end) + range_list(end, lots.size)
    prove range_list(0, first).filter(at => lots[at].fits(offer)) == []
    prove range_list(end, lots.size).filter(at => lots[at].fits(offer)) == []
  }

  covered
}

// The rival's boxes that can't move, in as many lots as `is_movable` has answers for.
spec fn staying(lots: [Lot], is_movable: [Bool], rival: Int) -> Int {
  range_list(0, is_movable.size)
    .sum(at => if lots[at].rival == rival and not is_movable[at] { lots[at].boxes } else { 0 })
}

spec fn kept_staying(lots: [Lot], is_movable: [Bool], rival: Int) -> Int {
  range_list(0, is_movable.size)
    .sum(at => if lots[at].rival == rival and not is_movable[at] { lots[at].kept } else { 0 })
}

// Each rival keeps the manager's lots, and its oldest until their kept boxes earn the gifts that it
// has received or closed.
fn movable(rivals: [Rival], lots: [Lot]) -> List<Bool> {
  claim result.size == lots.size
  claim every at, lot in lots { not (lot.is_pinned and result[at]) }
  claim every at in 0..lots.size { result[at] == may_move(rivals, lots, at) }
  claim every at, rival in rivals {
    rival.backed_by(staying(lots, result, at)) >= rival.backed_by(boxes_under(lots, at))
  }

  claim every at, rival in rivals {
    rival.backed_by(kept_staying(lots, result, at)) >= rival.backed_by(kept_under(lots, at))
  }

  var needed: List<Size> = List.filled(rivals.size, 0), is_movable = List<Bool>()
  for done, lot in lots {
    invariant is_movable.size == done
    invariant every at in 0..rivals.size { needed[at] <= staying(lots, is_movable, at) }
    invariant every at in 0..rivals.size { needed[at] <= kept_staying(lots, is_movable, at) }
    invariant every at, each in rivals {
      each.backed_by(needed[at]) == each.resolved
        or (needed[at] == kept_under(lots[..done], at)
          and staying(lots, is_movable, at) == boxes_under(lots[..done], at))
    }

    rival = rivals[lot.rival]
    proof more_backs_more(rival, needed[lot.rival], kept_under(lots[..done], lot.rival))
    is_needed = rival.offer.earned_by(needed[lot.rival]) < rival.resolved
    if is_needed { needed[lot.rival] += lot.kept }
    is_movable.push(not is_needed and not lot.is_pinned)
  }

  is_movable
}

// Returns the rival that would raise the total most by taking the lots that it wants, if any would.
fn best_taker(rivals: [Rival], lots: [Lot], wanted: [List<Size>]) -> Size? {
  proved require wanted.size == rivals.size
  proved require every taker in 0..rivals.size { wanted[taker] == wanted_by(rivals, lots, taker) }
  claim (result is none) == leaves_no_gain(rivals, lots)
  claim if result is some(taker) { is_best_taker(rivals, lots, taker) }

  var boxes: List<Size> = List.filled(rivals.size, 0)
  for done, lot in lots {
    invariant every at in 0..rivals.size { boxes[at] == boxes_under(lots[..done], at) }

    boxes[lot.rival] += lot.boxes
  }

  var best: Size? = none, best_rise = 0
  for taker, positions in wanted {
    invariant every other in 0..taker {
      total_if_taken(rivals, lots, other) <= total(rivals, lots) + best_rise
    }

    invariant if best is some(found) {
      found < taker
        and best_rise > 0
        and total_if_taken(rivals, lots, found) == total(rivals, lots) + best_rise
        and every earlier in 0..found {
          total_if_taken(rivals, lots, earlier) < total(rivals, lots) + best_rise
        }
    } else {
      best_rise == 0
    }

    changes = changes_if_taken(lots, positions, taker)
    rise = rise_from(rivals, boxes, changes)
    spec after = handed_over(lots, positions, taker)
    prove after == handed_over(lots, wanted_by(rivals, lots, taker), taker)
    prove every at in 0..rivals.size {
      boxes[at] == boxes_under(lots, at)
        and boxes[at] + (changes.get(at) else 0) == boxes_under(after, at)
    }

    prove rise == range_list(0, rivals.size)
      .sum(at => rivals[at].earns(boxes_under(after, at)) - rivals[at].earns(boxes_under(lots, at)))
    prove rise == total(rivals, after) - total(rivals, lots)
    if rise > best_rise { (best, best_rise) = (taker, rise) }
  }

  best
}

// Returns the boxes that each rival would gain or lose, for just those that are affected.
fn changes_if_taken(lots: [Lot], positions: [Size], taker: Size) -> Map<Size, Int> {
  proved require positions.all_distinct(at => at)
  claim every rival: Size {
    boxes_under(handed_over(lots, positions, taker), rival)
      == boxes_under(lots, rival) + (result.get(rival) else 0)
  }

  var changes = Map<Size, Int>(), taken = 0
  for done, at in positions {
    invariant every rival: Size {
      boxes_under(handed_over(lots, positions[..done], taker), rival)
        == boxes_under(lots, rival)
          + (changes.get(rival) else 0)
          + if rival == taker { taken } else { 0 }
    }

    changes.get_or_insert(lots[at].rival, 0) -= lots[at].boxes
    taken += lots[at].boxes
    prove handed_over(lots, positions[..done + 1], taker)
      == handed_over(lots, positions[..done], taker)
        .with_item_at(at, Lot { ..lots[at], rival: taker })
    prove handed_over(lots, positions[..done], taker)[at] == lots[at]
  }

  changes.get_or_insert(taker, 0) += taken
  changes
}

spec fn gain(rivals: [Rival], boxes: [Size], changes: Map<Size, Int>, at: Int) -> Int {
  if not (0 <= at < rivals.size == boxes.size) { return 0 }
  rivals[at].earns(boxes[at] + (changes.get(at) else 0)) - rivals[at].earns(boxes[at])
}

fn rise_from(rivals: [Rival], boxes: [Size], changes: Map<Size, Int>) -> Int {
  proved require boxes.size == rivals.size
  claim result == range_list(0, rivals.size).sum(at => gain(rivals, boxes, changes, at))

  var rise = 0
  spec var counted = range_list(0, rivals.size).map(_ => 0)
  for at, change in changes {
    invariant rise == counted.sum() and counted.size == rivals.size
    invariant every each in 0..rivals.size {
      counted[each] == if _rest.has(each) { 0 } else { gain(rivals, boxes, changes, each) }
    }

    offer = rivals[at].offer
    rise += offer.earned_by(boxes[at] + change) - offer.earned_by(boxes[at])
    spec counted = counted.with_item_at(at, gain(rivals, boxes, changes, at))
  }

  prove counted == range_list(0, rivals.size).map(at => gain(rivals, boxes, changes, at))
  rise
}

proof fn narrows_to_wanted(
  rivals: [Rival],
  lots: [Lot],
  is_movable: [Bool],
  taker: Int,
  covered: [Size],
  wanted: [Size],
) {
  require 0 <= taker < rivals.size and is_movable.size == lots.size
  require every at in 0..lots.size { is_movable[at] == may_move(rivals, lots, at) }
  require covered == positions_covered(rivals[taker].offer, lots)
  require wanted == covered.filter(at => is_movable[at])
  claim wanted == wanted_by(rivals, lots, taker)

  filter_same(covered, at => is_movable[at], at => may_move(rivals, lots, at))
  prove wanted == covered.filter(at => may_move(rivals, lots, at))
}

proof fn more_backs_more(rival: Rival, fewer: Int, more: Int) {
  require 0 <= fewer <= more
  claim rival.earns(fewer) <= rival.earns(more)
  claim rival.backed_by(fewer) <= rival.backed_by(more)
}

proof fn keeps_the_rest(before: [Lot], after: [Lot], is_movable: [Bool], rival: Int) {
  require before.size == after.size == is_movable.size
  require every at in 0..before.size { is_movable[at] or after[at] == before[at] }
  claim 0 <= staying(before, is_movable, rival) <= boxes_under(after, rival)
  claim 0 <= kept_staying(before, is_movable, rival) <= kept_under(after, rival)
}

proof fn total_is_limited(rivals: [Rival], lots: [Lot], boxes: Int) {
  require boxes == all_boxes(lots)
  claim total(rivals, lots) <= rivals.sum(rival => rival.earns(boxes))

  prove every at, rival in rivals { rival.earns(boxes_under(lots, at)) <= rival.earns(boxes) }
}
