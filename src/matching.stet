// Matches the free boxes that have arrived to the offers that they were sent for.
import json { Json }
import sql { Row }
import time { Date }
import server/row_ids { Id }
import ./access { Deliveries, FreeLines, Offers, Products, Suppliers }
import ./terms { Tally, is_by }

pub data FreeLine is Row {
  id: Id<FreeLines>,
  delivery_id: Id<Deliveries>,
  supplier_id: Id<Suppliers>,
  delivered_on: Date,
  product_id: Id<Products>,
  offer_id: Id<Offers>?,  // The offer that somebody said they're for.
  kept: Size,             // Delivered, and not sent back.
}

pub FreeLine is Json { writes_null = true }

// Boxes that came before anything was ordered under an offer weren't sent for it, unless somebody
// says that they were.
pub fn FreeLine.may_settle(self, tally: Tally) -> Bool {
  spec is_its_gift =
    @supplier_id == tally.offer.supplier_id and tally.offer.gift_ids.has(@product_id)

  // A debt is never written off for another supplier's box, or for the wrong product.
  claim if result { is_its_gift }

  // A gift that names an offer is for that one alone.
  claim if is_its_gift and @offer_id is some(named) { result == (named == tally.offer.id) }

  // Any other counts from the day of the offer's first order, however long after the offer's end.
  claim if is_its_gift and @offer_id is none {
    result == (tally.first_ordered_on is some(first) and is_by(first, @delivered_on))
  }

  if not tally.offer.gives(@supplier_id, @product_id) { return false }
  if @offer_id is some(named) { return named == tally.offer.id }
  tally.first_ordered_on is some(first) and first <= @delivered_on
}

// `line` and `offer` are positions in the lists that were matched.
pub data Match { line: Size, offer: Size, boxes: Size }

pub data Matching {
  matches: List<Match>,
  received: List<Size>,   // For each offer.
  unmatched: List<Size>,  // For each line.
}

// Every free box is matched to one offer that it may settle, or is left unmatched. And an offer has
// received just the boxes that were matched to it.
pub spec fn Matching.accounts_for(self, tallies: [Tally], lines: [FreeLine]) -> Bool {
  @received.size == tallies.size
    and @unmatched.size == lines.size
    and every pair in @matches {
      pair.line < lines.size
        and pair.offer < tallies.size
        and lines[pair.line].may_settle(tallies[pair.offer])
    }
    and every line in 0..lines.size {
      @matches.sum(each => if each.line == line { each.boxes } else { 0 }) + @unmatched[line]
        == lines[line].kept
    }
    and every offer in 0..tallies.size {
      @matches.sum(each => if each.offer == offer { each.boxes } else { 0 }) == @received[offer]
    }
}

// The offer has all that it earned, or no box that it could take is left.
pub spec fn Matching.is_done_with(self, tallies: [Tally], lines: [FreeLine], offer: Int) -> Bool {
  tally = tallies[offer]
  @received[offer] >= tally.kept / tally.offer.buy * tally.offer.get
    or every line in 0..lines.size { @unmatched[line] == 0 or not lines[line].may_settle(tally) }
}

// Boxes go first to the offer that they name, however few it has earned. The rest pay off what's
// been earned, and then count as sent ahead of a backorder.
type Round = named | earned | ahead

// In each round, the offers take turns in the order given, and each takes from the earliest lines.
pub fn match_up(tallies: [Tally], lines: [FreeLine]) -> Matching {
  claim result.accounts_for(tallies, lines)

  // We never ask for a box while one that would settle it lies unmatched.
  claim every offer in 0..tallies.size { result.is_done_with(tallies, lines, offer) }

  var matching = Matching {
    matches: [],
    received: List.filled(tallies.size, 0),
    unmatched: lines.map(line => line.kept),
  }

  matching.play(tallies, lines, :named)
  matching.play(tallies, lines, :earned)
  matching.play(tallies, lines, :ahead)
  matching
}

// Nothing that was matched before has been taken back.
spec fn Matching.adds_to(self, before: Matching) -> Bool {
  @received.size == before.received.size
    and @unmatched.size == before.unmatched.size
    and every offer in 0..@received.size { @received[offer] >= before.received[offer] }
    and every line in 0..@unmatched.size { @unmatched[line] <= before.unmatched[line] }
}

fn Matching.play(edit self, tallies: [Tally], lines: [FreeLine], round: Round) {
  proved require @accounts_for(tallies, lines)
  claim @accounts_for(tallies, lines) and @adds_to(old self)
  claim if round is :earned {
    every offer in 0..tallies.size { @is_done_with(tallies, lines, offer) }
  }

  for offer in 0..tallies.size { @fill(tallies, lines, offer, round) }
}

fn Matching.fill(edit self, tallies: [Tally], lines: [FreeLine], offer: Size, round: Round) {
  proved require offer < tallies.size and @accounts_for(tallies, lines)
  claim @accounts_for(tallies, lines) and @adds_to(old self)
  claim if round is :earned { @is_done_with(tallies, lines, offer) }

  tally = tallies[offer]
  goal = match round {
    :named => 0
    :earned => tally.earned()
    :ahead => tally.earned_with_backorders()
  }

  for line, free in lines {
    // While the offer is short, it has emptied every line so far that it could take from.
    invariant if round is :earned and @received[offer] < goal {
      every done in 0..line { @unmatched[done] == 0 or not lines[done].may_settle(tally) }
    }

    wanted = match round {
      :named => if free.offer_id is none { 0 } else { free.kept }
      :earned | :ahead => if @received[offer] < goal { goal - @received[offer] } else { return }
    }

    boxes = min(wanted, @unmatched[line])
    if boxes > 0 and free.may_settle(tally) {
      @matches.push(Match { line, offer, boxes })
      @received[offer] += boxes
      @unmatched[line] -= boxes
    }
  }
}
