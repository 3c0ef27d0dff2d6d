// What sending paid boxes back would cost in free ones.
import json { Json }
import ./standing { Standing }
import ./terms { Tally }

pub data Forfeit is Json {
  forfeited: Size,  // Free boxes that would no longer be earned.
  already_received: Size,  // Those of them that have arrived, which the supplier may ask back.
  forfeited_after_backorders: Size,  // What's lost in the end, if every backorder arrives.
  boxes_to_spare: Size,  // The most paid boxes that could go back with nothing forfeited.
}

// For a return of `boxes` that count toward an offer, which has sent `received` free ones.
pub fn Forfeit.of(tally: Tally, received: Size, boxes: Size) -> Forfeit {
  require boxes <= tally.kept
  spec buy = tally.offer.buy
  spec get = tally.offer.get
  spec expected = tally.kept + tally.backordered

  // It's the whole sets that the return breaks, and each of them in full.
  claim result.forfeited == (tally.kept / buy - (tally.kept - boxes) / buy) * get
  claim result.forfeited_after_backorders == (expected / buy - (expected - boxes) / buy) * get

  // Nobody is told that a return is safe when it isn't, or put off one that is.
  claim (result.forfeited == 0) == (boxes <= result.boxes_to_spare)

  // Nobody is told to expect to give back a box that never came. Those that are owed go first.
  claim result.already_received <= received
  claim result.forfeited - result.already_received
    == min(result.forfeited, max(tally.kept / buy * get - received, 0))

  after = Tally { ..tally, kept: tally.kept - boxes }
  forfeited = tally.earned() - after.earned()
  Forfeit {
    forfeited,
    already_received: max(forfeited - Standing.of(tally, received).owed, 0),
    forfeited_after_backorders: tally.earned_with_backorders() - after.earned_with_backorders(),
    boxes_to_spare: tally.kept % tally.offer.buy,
  }
}
