// Matches the free boxes that have arrived to the offers that they were sent for. `match_up` lists
// the steps, and each part has one kind of them.
part matching/rounds, matching/settled, matching/exchanges

import json { Json }
import sql { Row }
import time { Date }
import server/row_ids { Id }
import ./access { Deliveries, FreeLines, Offers, Products, Suppliers }
import ./terms { Tally, is_by }

pub data FreeLine is Row {
  id: Id<FreeLines>,
  delivery_id: Id<Deliveries>,
  supplier_id: Id<Suppliers>,
  delivered_on: Date,
  product_id: Id<Products>,
  offer_id: Id<Offers>?,  // The offer that somebody said they're for.
  kept: Size,             // Delivered, and not sent back.
}

pub FreeLine is Json { writes_null = true }

// Whether the offer gives these boxes, and they name no other. That's all it takes to keep one
// that has settled it.
fn FreeLine.suits(self, tally: Tally) -> Bool {
  claim result
    == (@supplier_id == tally.offer.supplier_id
      and tally.offer.gift_ids.has(@product_id)
      and (@offer_id is none or @offer_id == tally.offer.id))

  tally.offer.gives(@supplier_id, @product_id)
    and (@offer_id is none or @offer_id == tally.offer.id)
}

// Whether a box that hasn't settled the offer yet may do so. A box is early if it suits an offer,
// but came before anything was ordered under it. It wasn't sent for it, unless somebody says so.
pub fn FreeLine.may_settle(self, tally: Tally) -> Bool {
  spec is_its_gift =
    @supplier_id == tally.offer.supplier_id and tally.offer.gift_ids.has(@product_id)

  // A debt is never written off for another supplier's box, or for the wrong product.
  claim if result { is_its_gift }

  // A gift that names an offer is for that one alone.
  claim if is_its_gift and @offer_id is some(named) { result == (named == tally.offer.id) }

  // Any other counts from the day of the offer's first order, however long after the offer's end.
  claim if is_its_gift and @offer_id is none {
    result == (tally.first_ordered_on is some(first) and is_by(first, @delivered_on))
  }

  @suits(tally)
    and (@offer_id is not none
      or (tally.first_ordered_on is some(first) and first <= @delivered_on))
}

// `line` and `offer` are positions in the lists that were matched.
pub data Match { line: Size, offer: Size, boxes: Size }

pub data Matching {
  matches: List<Match>,
  received: List<Size>,        // For each offer.
  named_or_saved: List<Size>,  // Those of them that name it, or were saved as having settled it.
  unmatched: List<Size>,       // For each line.
  // By line and offer, the early boxes that it has handed over in exchanges, and may have back.
  lent: Map<(Size, Size), Size> = Map(),
}

// Every free box is matched to one offer that it suits, or is left unmatched. And an offer has
// received just the boxes that were matched to it.
pub spec fn Matching.accounts_for(self, tallies: [Tally], lines: [FreeLine]) -> Bool {
  @received.size == tallies.size
    and @unmatched.size == lines.size
    and every pair in @matches {
      pair.line < lines.size
        and pair.offer < tallies.size
        and lines[pair.line].suits(tallies[pair.offer])
    }
    and every line in 0..lines.size {
      @matches.sum(each => if each.line == line { each.boxes } else { 0 }) + @unmatched[line]
        == lines[line].kept
    }
    and every offer in 0..tallies.size {
      @matches.sum(each => if each.offer == offer { each.boxes } else { 0 }) == @received[offer]
    }
}

// The offer has all that it earned and that isn't closed, or no box that may settle it is left.
pub spec fn Matching.is_done_with(self, tallies: [Tally], lines: [FreeLine], offer: Int) -> Bool {
  tally = tallies[offer]
  @received[offer] + tally.closed >= tally.kept / tally.offer.buy * tally.offer.get
    or every line in 0..lines.size { @unmatched[line] == 0 or not lines[line].may_settle(tally) }
}

// In each round, the offers take turns in the order given, and each takes from the earliest lines.
// Then they exchange boxes, if that settles more. `saved` has the boxes that had settled an
// earned gift before the records last changed.
pub fn match_up(tallies: [Tally], lines: [FreeLine], saved: [Match]) -> Matching {
  claim result.accounts_for(tallies, lines)

  // We never ask for a box while one that would settle it lies unmatched.
  claim every offer in 0..tallies.size { result.is_done_with(tallies, lines, offer) }

  // No offer loses to another a gift that it still earns.
  claim every offer in 0..tallies.size { result.lets_keep(tallies, lines, saved, offer) }

  // A box that came before an offer's first order is never newly taken for its gift.
  claim result.only_keeps_early(tallies, lines, saved)

  // No box is used up on a closed gift, unless it names the offer or had settled it.
  claim every offer, tally in tallies {
    result.received[offer]
      <= max(boxes_naming(lines, tally) + boxes_for(saved, offer), not_closed(tally))
  }

  var matching = Matching {
    matches: [],
    received: List.filled(tallies.size, 0),
    named_or_saved: [],
    unmatched: lines.map(line => line.kept),
  }

  matching.play(tallies, lines, :named)
  matching.restore(tallies, lines, saved)
  matching.named_or_saved = matching.received
  matching.play(tallies, lines, :earned)
  matching.make_room(tallies, lines, :earned)
  matching.play(tallies, lines, :ahead)
  matching.make_room(tallies, lines, :ahead)
  matching.drop_empty_matches(tallies, lines)
  matching
}

spec fn boxes_for(matches: [Match], offer: Int) -> Int {
  matches.sum(pair => if pair.offer == offer { pair.boxes } else { 0 })
}

spec fn boxes_between(matches: [Match], line: Int, offer: Int) -> Int {
  matches.sum(pair => if pair.line == line and pair.offer == offer { pair.boxes } else { 0 })
}

// Nothing that was matched before has been taken back.
spec fn Matching.adds_to(self, before: Matching) -> Bool {
  @received.size == before.received.size
    and @unmatched.size == before.unmatched.size
    and every offer in 0..@received.size { @received[offer] >= before.received[offer] }
    and every line in 0..@unmatched.size { @unmatched[line] <= before.unmatched[line] }
}

spec fn Matching.had_or_lent(self, line: Size, offer: Size) -> Int {
  boxes_between(@matches, line, offer) + (@lent.get((line, offer)) else 0)
}

// No offer has gained a box that came before its first order, unless it had lent it.
spec fn Matching.takes_none_early(
  self,
  before: Matching,
  tallies: [Tally],
  lines: [FreeLine],
) -> Bool {
  every line, free in lines {
    every offer, tally in tallies {
      free.may_settle(tally) or @had_or_lent(line, offer) <= before.had_or_lent(line, offer)
    }
  }
}

fn Matching.add(edit self, tallies: [Tally], lines: [FreeLine], pair: Match) {
  proved require @accounts_for(tallies, lines)
    and pair.line < lines.size
    and pair.offer < tallies.size
  proved require lines[pair.line].suits(tallies[pair.offer])
  claim @accounts_for(tallies, lines)

  @matches.push(pair)
  @received[pair.offer] += pair.boxes
  @unmatched[pair.line] -= pair.boxes
}

// Like `add`, but it joins a match of the same line and offer, so a statement lists them as one.
fn Matching.top_up(edit self, tallies: [Tally], lines: [FreeLine], pair: Match) {
  proved require @accounts_for(tallies, lines)
    and pair.line < lines.size
    and pair.offer < tallies.size
  proved require lines[pair.line].suits(tallies[pair.offer])
  claim @accounts_for(tallies, lines)

  link = @matches.find_where(each => each.line == pair.line and each.offer == pair.offer)
    else return @add(tallies, lines, pair)
  @matches[link].boxes += pair.boxes
  @received[pair.offer] += pair.boxes
  @unmatched[pair.line] -= pair.boxes
}

// Undoes that many boxes of the match at `link`.
fn Matching.take_back(edit self, tallies: [Tally], lines: [FreeLine], link: Size, boxes: Size) {
  proved require @accounts_for(tallies, lines)
  claim @accounts_for(tallies, lines)

  pair = @matches[link]
  @matches[link].boxes -= boxes
  @received[pair.offer] -= boxes
  @unmatched[pair.line] += boxes
}

fn Matching.drop_empty_matches(edit self, tallies: [Tally], lines: [FreeLine]) {
  proved require @accounts_for(tallies, lines)
  claim @accounts_for(tallies, lines) and @adds_to(old self)
  claim @takes_none_early(old self, tallies, lines)

  @matches.retain(pair => pair.boxes > 0)
}
