// The rounds in which offers take the boxes that are unmatched.
part of matching

// Boxes go first to the offer that they name, however few it has earned, and then to the one that
// they had settled. The rest pay off what's been earned, and then count as sent ahead of a
// backorder. Neither of those rounds takes a box for a closed gift.
type Round = named | earned | ahead

// The offer wants boxes until it has received this many.
fn Round.goal(self, tally: Tally) -> Size {
  claim result <= max(not_closed(tally), 0)

  match self {
    :named => 0
    :earned => tally.less_closed(tally.earned())
    :ahead => tally.less_closed(tally.earned_with_backorders())
  }
}

spec fn boxes_naming(lines: [FreeLine], tally: Tally) -> Int {
  lines.sum(line => if line.offer_id == tally.offer.id { line.kept } else { 0 })
}

// The gifts that the offer will have earned once its backorders have come, less the closed ones.
spec fn not_closed(tally: Tally) -> Int {
  (tally.kept + tally.backordered) / tally.offer.buy * tally.offer.get - tally.closed
}

// The most that an offer with that many boxes may have after its turn.
spec fn Round.limit(self, tally: Tally, lines: [FreeLine], received: Int) -> Int {
  if self is :named {
    received + boxes_naming(lines, tally)
  } else {
    max(received, not_closed(tally))
  }
}

spec fn Matching.is_within(
  self,
  before: Matching,
  tallies: [Tally],
  lines: [FreeLine],
  round: Round,
) -> Bool {
  every offer, tally in tallies {
    @received[offer] <= round.limit(tally, lines, before.received[offer])
  }
}

spec fn Matching.takes_only_named(self, before: Matching, lines: [FreeLine]) -> Bool {
  every line, free in lines {
    free.offer_id is not none or @unmatched.get(line) == before.unmatched.get(line)
  }
}

fn Matching.play(edit self, tallies: [Tally], lines: [FreeLine], round: Round) {
  proved require @accounts_for(tallies, lines)
  claim @accounts_for(tallies, lines) and @adds_to(old self)
  claim @takes_none_early(old self, tallies, lines)
  claim if round is :named { @takes_only_named(old self, lines) }
  claim @is_within(old self, tallies, lines, round)
  claim if round is :earned {
    every offer in 0..tallies.size { @is_done_with(tallies, lines, offer) }
  }

  for offer in 0..tallies.size {
    invariant every later in offer..tallies.size { @received[later] == (old @received)[later] }

    @fill(tallies, lines, offer, round)
  }
}

fn Matching.fill(edit self, tallies: [Tally], lines: [FreeLine], offer: Size, round: Round) {
  proved require offer < tallies.size and @accounts_for(tallies, lines)
  claim @accounts_for(tallies, lines) and @adds_to(old self)
  claim @takes_none_early(old self, tallies, lines)
  claim if round is :named { @takes_only_named(old self, lines) }
  claim if round is :earned { @is_done_with(tallies, lines, offer) }
  claim @received[offer] <= round.limit(tallies[offer], lines, (old @received)[offer])
  claim every other in 0..tallies.size {
    other == offer or @received[other] == (old @received)[other]
  }

  tally = tallies[offer]
  goal = round.goal(tally)
  for line, free in lines {
    invariant @received[offer] <= round.limit(tally, lines[..line], (old @received)[offer])

    // While the offer is short, it has emptied every line so far that may settle it.
    invariant if round is :earned and @received[offer] < goal {
      every done in 0..line { @unmatched[done] == 0 or not lines[done].may_settle(tally) }
    }

    wanted = match round {
      :named => if free.offer_id is none { 0 } else { free.kept }
      :earned | :ahead => if @received[offer] < goal { goal - @received[offer] } else { return }
    }

    boxes = min(wanted, @unmatched[line])
    if boxes > 0 and free.may_settle(tally) {
      pair = Match { line, offer, boxes }
      if round is :earned { @top_up(tallies, lines, pair) } else { @add(tallies, lines, pair) }
    }
  }
}
