// What sending paid boxes back would cost in free ones.
import format
import json { Json }
import server/row_ids { Id }
import ./access { FreeLines, Offers }
import ./ledger { Ledger }
import ./standing { Standing }
import ./terms { Tally }

pub data Forfeit is Json {
  forfeited: Size,  // Free boxes that would no longer be earned.
  already_closed: Size,  // Those of them that were credited or written off.
  already_received: Size,  // Those of them that have arrived, which the supplier may ask back.
  forfeited_after_backorders: Size,  // What's lost in the end, if every backorder arrives.
  // The most paid boxes that could go back with no gift lost, even a pending one.
  boxes_to_spare: Size,
}

// For a return of `boxes` that count toward an offer, which has sent `received` free ones for the
// gifts that it has earned.
pub fn Forfeit.of(tally: Tally, received: Size, boxes: Size) -> Forfeit {
  require boxes <= tally.kept
  spec buy = tally.offer.buy
  spec get = tally.offer.get
  spec expected = tally.kept + tally.backordered

  // It's the whole sets that the return breaks, and each of them in full.
  claim result.forfeited == (tally.kept / buy - (tally.kept - boxes) / buy) * get
  claim result.forfeited_after_backorders == (expected / buy - (expected - boxes) / buy) * get

  // Nobody is told that a return is safe when it isn't, or put off one that is.
  claim (result.forfeited == 0 and result.forfeited_after_backorders == 0)
    == (boxes <= result.boxes_to_spare)
  claim result.boxes_to_spare <= tally.kept

  // Nobody is told to expect to give back a box that never came, or a credit for one that
  // wasn't closed.
  claim result.already_received <= received and result.already_closed <= tally.closed

  // Those that are owed go first, and those that have arrived go last.
  claim result.forfeited - result.already_received - result.already_closed
    == min(result.forfeited, max(tally.kept / buy * get - received - tally.closed, 0))
  claim result.forfeited - result.already_received
    == min(result.forfeited, max(tally.kept / buy * get - received, 0))

  after = Tally { ..tally, kept: tally.kept - boxes }
  forfeited = tally.earned() - after.earned()
  not_owed = max(forfeited - Standing.of(tally, received).owed, 0)
  already_received = max(forfeited - max(tally.earned() - received, 0), 0)
  Forfeit {
    forfeited,
    already_closed: not_owed - already_received,
    already_received,
    forfeited_after_backorders: tally.earned_with_backorders() - after.earned_with_backorders(),
    boxes_to_spare: min(tally.kept % tally.offer.buy, tally.expected() % tally.offer.buy),
  }
}

pub data OfferForfeit is Json {
  offer_id: Id<Offers>,
  boxes_returned: Int,
  forfeit: format.Flat<Forfeit>,
}

// What's owed is for all of the supplier's offers, since a gift that one no longer earns may settle
// another.
pub data Effect is Json {
  boxes_forfeited: Int,
  boxes_owed_before: Int,
  boxes_owed_after: Int,
  offers: List<OfferForfeit>,
}

// For a return of `paid` boxes under each offer, and `free` ones from each line.
pub fn Effect.of(
  books: Ledger,
  paid: Map<Id<Offers>, Int>,
  free: Map<Id<FreeLines>, Int>,
) -> Effect {
  spec after = books.without(paid, free)

  claim result.boxes_owed_before == books.boxes_owed()
  claim result.boxes_owed_after == after.boxes_owed()

  // Each offer's forfeit is just what it then stops earning.
  claim result.offers.map(told => told.offer_id) == paid.keys()
  claim every told in result.offers {
    at = books.position(told.offer_id)
    told.forfeit.value.forfeited
      == books.tallies[at].gifts_earned() - after.tallies[at].gifts_earned()
  }

  // No loss is left out of the total.
  claim if books.lists_offers_once() {
    result.boxes_forfeited == books.gifts_earned() - after.gifts_earned()
  }

  offers = paid.map((offer_id, boxes) => {
    at = books.position(offer_id)
    forfeit =
      Forfeit.of(books.tallies[at], books.matching.boxes_for_earned_gifts(books.tallies, at), boxes)
    OfferForfeit { offer_id, boxes_returned: boxes, forfeit: format.Flat(forfeit) }
  })

  left = books.without(paid, free)
  spec losses = range_list(0, books.tallies.size)
    .map(at => books.tallies[at].gifts_earned() - left.tallies[at].gifts_earned())
  spec listed =
    offers.map(told => books.tallies.find_where(tally => tally.offer.id == told.offer_id) else 0)
  prove every n, told in offers {
    listed[n] < losses.size
      and books.tallies[listed[n]].offer.id == told.offer_id
      and told.forfeit.value.forfeited == losses[listed[n]]
  }

  prove offers.map(told => told.offer_id) == paid.keys()
  prove every at, loss in losses { loss == 0 or paid.has(books.tallies[at].offer.id) }
  prove every id, _ in paid {
    any told in offers { told.offer_id == id }
  }

  proof if books.lists_offers_once() { listed_once_adds_up(losses, listed) }
  prove offers.sum(told => told.forfeit.value.forfeited) == listed.sum(at => losses[at])
  prove losses.sum() == books.gifts_earned() - left.gifts_earned()

  Effect {
    boxes_forfeited: offers.sum(offer => offer.forfeit.value.forfeited),
    boxes_owed_before: books.boxes_owed(),
    boxes_owed_after: left.boxes_owed(),
    offers,
  }
}

// If each loss that isn't zero has its position listed once, the list gives the whole loss.
proof fn listed_once_adds_up(losses: [Int], listed: [Int]) {
  require listed.all_distinct(at => at), every at in listed { 0 <= at < losses.size }
  require every at, loss in losses { loss == 0 or listed.has(at) }
  claim listed.sum(at => losses[at]) == losses.sum()
  decreases listed.size

  if listed.last() is some(last) {
    listed_once_adds_up(losses.with_item_at(last, 0), listed[..listed.size - 1])
  }
}
