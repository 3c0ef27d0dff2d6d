// A box that has settled an earned gift stays with its offer. This part says which boxes to save
// before the records change, and gives them back to their offers afterward.
part of matching

// Returns how many of the offer's boxes are for gifts that it has earned. One that names it or was
// saved for it comes before a closed gift, and a closed gift comes before any other box, which was
// then sent ahead.
pub fn Matching.boxes_for_earned_gifts(self, tallies: [Tally], offer: Size) -> Size {
  claim result <= @received[offer] and result <= tallies[offer].gifts_earned()
  claim result >= min(@received[offer], tallies[offer].gifts_earned() - tallies[offer].closed)

  tally = tallies[offer]
  room = max(min(@named_or_saved[offer], tally.earned()), tally.less_closed(tally.earned()))
  min(@received[offer], room)
}

// Returns each match with just its boxes that settle an earned gift. An offer's matches are listed
// as they were made, so those that were sent ahead come last.
pub fn Matching.matches_for_earned_gifts(self, tallies: [Tally]) -> List<Match> {
  claim result.size == @matches.size
  claim every at, pair in result {
    pair.line == @matches[at].line
      and pair.offer == @matches[at].offer
      and pair.boxes <= @matches[at].boxes
  }

  var wanted = List.filled_by(tallies.size, offer => @boxes_for_earned_gifts(tallies, offer))
  var matches = List<Match>()
  for pair in @matches {
    boxes = min(pair.boxes, wanted[pair.offer])
    wanted[pair.offer] -= boxes
    matches.push(Match { ..pair, boxes })
  }

  matches
}

// Returns the boxes that settle an earned gift and name no offer, by line and then by offer.
pub fn Matching.matches_to_save(self, tallies: [Tally], lines: [FreeLine]) -> List<Match> {
  var totals = Map<(Size, Size), Size>()
  for pair in @matches_for_earned_gifts(tallies) {
    if pair.boxes > 0 and lines[pair.line].offer_id is none {
      totals.get_or_insert((pair.line, pair.offer), 0) += pair.boxes
    }
  }

  in_order(totals.map((key, boxes) => Match { line: key.0, offer: key.1, boxes }))
}

pub fn in_order(matches: [Match]) -> List<Match> {
  matches.sorted_by(pair => (pair.line, pair.offer))
}

spec fn boxes_from(matches: [Match], line: Int) -> Int {
  matches.sum(pair => if pair.line == line { pair.boxes } else { 0 })
}

// The offer still gives these boxes, and none of their line's settled boxes has gone back. It
// doesn't matter when they came.
spec fn can_be_restored(tallies: [Tally], lines: [FreeLine], saved: [Match], pair: Match) -> Bool {
  tallies.get(pair.offer) is some(tally)
    and lines.get(pair.line) is some(free)
    and tally.offer.gives(free.supplier_id, free.product_id)
    and free.offer_id is none
    and boxes_from(saved, pair.line) <= free.kept
}

// The offer's boxes that can be restored, in `part` of those that were saved.
spec fn boxes_to_restore(
  tallies: [Tally],
  lines: [FreeLine],
  saved: [Match],
  part: [Match],
  offer: Int,
) -> Int {
  part.sum(pair => {
    if pair.offer == offer and can_be_restored(tallies, lines, saved, pair) {
      pair.boxes
    } else {
      0
    }
  })
}

// The offer has as many boxes as were saved for it and can be restored, or else all that it earns.
pub spec fn Matching.lets_keep(
  self,
  tallies: [Tally],
  lines: [FreeLine],
  saved: [Match],
  offer: Int,
) -> Bool {
  its_own = boxes_to_restore(tallies, lines, saved, saved, offer)
  @received[offer] >= min(its_own, tallies[offer].gifts_earned())
}

// No offer has more of a line's boxes from before its first order than had settled it.
pub spec fn Matching.only_keeps_early(
  self,
  tallies: [Tally],
  lines: [FreeLine],
  saved: [Match],
) -> Bool {
  every line, free in lines {
    every offer, tally in tallies {
      free.may_settle(tally)
        or boxes_between(@matches, line, offer) <= boxes_between(saved, line, offer)
    }
  }
}

// Gives the saved boxes back to their offers. Given `in_order`, an offer that needs fewer boxes
// keeps its earliest, and a line that has too few serves the offers in turn.
fn Matching.restore(edit self, tallies: [Tally], lines: [FreeLine], saved: [Match]) {
  proved require @accounts_for(tallies, lines)
  proved require every line, free in lines {
    free.offer_id is not none or @unmatched[line] == free.kept
  }

  claim @accounts_for(tallies, lines) and @adds_to(old self)
  claim every line in 0..lines.size {
    every offer in 0..tallies.size {
      boxes_between(@matches, line, offer)
        <= boxes_between(old @matches, line, offer) + boxes_between(saved, line, offer)
    }
  }

  claim every offer in 0..tallies.size { @lets_keep(tallies, lines, saved, offer) }
  claim every offer in 0..tallies.size {
    @received[offer] <= (old @received)[offer] + boxes_for(saved, offer)
  }

  for done, pair in saved {
    invariant every line in 0..lines.size {
      every offer in 0..tallies.size {
        boxes_between(@matches, line, offer)
          <= boxes_between(old @matches, line, offer) + boxes_between(saved[..done], line, offer)
      }
    }

    invariant every offer in 0..tallies.size {
      @received[offer] <= (old @received)[offer] + boxes_for(saved[..done], offer)
    }

    invariant every line, free in lines {
      free.offer_id is not none or @unmatched[line] + boxes_from(saved[..done], line) >= free.kept
    }

    invariant every offer, tally in tallies {
      @received[offer]
        >= min(boxes_to_restore(tallies, lines, saved, saved[..done], offer), tally.gifts_earned())
    }

    tally = tallies[pair.offer]
    boxes = min(min(pair.boxes, @unmatched[pair.line]), tally.earned() - @received[pair.offer])
    if boxes > 0 and lines[pair.line].suits(tally) { @add(tallies, lines, Match { ..pair, boxes }) }
  }
}
