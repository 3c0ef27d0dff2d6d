// Matches the free boxes that have arrived to the offers that they were sent for.
import json { Json }
import sql { Row }
import time { Date }
import server/row_ids { Id }
import ./access { Deliveries, FreeLines, Offers, Products, Suppliers }
import ./terms { Tally, is_by }

pub data FreeLine is Row {
  id: Id<FreeLines>,
  delivery_id: Id<Deliveries>,
  supplier_id: Id<Suppliers>,
  delivered_on: Date,
  product_id: Id<Products>,
  offer_id: Id<Offers>?,  // The offer that somebody said they're for.
  kept: Size,             // Delivered, and not sent back.
}

pub FreeLine is Json { writes_null = true }

// Whether the offer gives these boxes, and they name no other. That's all it takes to keep one
// that has settled it.
fn FreeLine.suits(self, tally: Tally) -> Bool {
  claim result
    == (@supplier_id == tally.offer.supplier_id
      and tally.offer.gift_ids.has(@product_id)
      and (@offer_id is none or @offer_id == tally.offer.id))

  tally.offer.gives(@supplier_id, @product_id)
    and (@offer_id is none or @offer_id == tally.offer.id)
}

// Whether the offer may take one that hasn't settled it yet. Boxes that came before anything was
// ordered under an offer weren't sent for it, unless somebody says that they were.
pub fn FreeLine.may_settle(self, tally: Tally) -> Bool {
  spec is_its_gift =
    @supplier_id == tally.offer.supplier_id and tally.offer.gift_ids.has(@product_id)

  // A debt is never written off for another supplier's box, or for the wrong product.
  claim if result { is_its_gift }

  // A gift that names an offer is for that one alone.
  claim if is_its_gift and @offer_id is some(named) { result == (named == tally.offer.id) }

  // Any other counts from the day of the offer's first order, however long after the offer's end.
  claim if is_its_gift and @offer_id is none {
    result == (tally.first_ordered_on is some(first) and is_by(first, @delivered_on))
  }

  @suits(tally)
    and (@offer_id is not none
      or (tally.first_ordered_on is some(first) and first <= @delivered_on))
}

// `line` and `offer` are positions in the lists that were matched.
pub data Match { line: Size, offer: Size, boxes: Size }

pub data Matching {
  matches: List<Match>,
  received: List<Size>,   // For each offer.
  held: List<Size>,       // Those of them that name it, or that had settled it before.
  unmatched: List<Size>,  // For each line.
  // By line and offer, the settled boxes that came before its first order, and that it has given up
  // in exchanges. It may have those back.
  lent: Map<(Size, Size), Size> = Map(),
}

// Every free box is matched to one offer that it suits, or is left unmatched. And an offer has
// received just the boxes that were matched to it.
pub spec fn Matching.accounts_for(self, tallies: [Tally], lines: [FreeLine]) -> Bool {
  @received.size == tallies.size
    and @unmatched.size == lines.size
    and every pair in @matches {
      pair.line < lines.size
        and pair.offer < tallies.size
        and lines[pair.line].suits(tallies[pair.offer])
    }
    and every line in 0..lines.size {
      @matches.sum(each => if each.line == line { each.boxes } else { 0 }) + @unmatched[line]
        == lines[line].kept
    }
    and every offer in 0..tallies.size {
      @matches.sum(each => if each.offer == offer { each.boxes } else { 0 }) == @received[offer]
    }
}

// The offer has all that it earned and that isn't closed, or no box that it could take is left.
pub spec fn Matching.is_done_with(self, tallies: [Tally], lines: [FreeLine], offer: Int) -> Bool {
  tally = tallies[offer]
  @received[offer] + tally.closed >= tally.kept / tally.offer.buy * tally.offer.get
    or every line in 0..lines.size { @unmatched[line] == 0 or not lines[line].may_settle(tally) }
}

// Boxes go first to the offer that they name, however few it has earned, and then to the one that
// they had settled. The rest pay off what's been earned, and then count as sent ahead of a
// backorder. Neither of those rounds takes a box for a closed gift.
type Round = named | earned | ahead

// The offer wants boxes until it has received this many.
fn Round.goal(self, tally: Tally) -> Size {
  claim result <= max(not_closed(tally), 0)

  match self {
    :named => 0
    :earned => tally.less_closed(tally.earned())
    :ahead => tally.less_closed(tally.earned_with_backorders())
  }
}

// In each round, the offers take turns in the order given, and each takes from the earliest lines.
// Then they exchange boxes, if that settles more. `settled` has the boxes that had settled an
// earned gift before the records last changed.
pub fn match_up(tallies: [Tally], lines: [FreeLine], settled: [Match]) -> Matching {
  claim result.accounts_for(tallies, lines)

  // We never ask for a box while one that would settle it lies unmatched.
  claim every offer in 0..tallies.size { result.is_done_with(tallies, lines, offer) }

  // No offer loses to another a gift that it still earns.
  claim every offer in 0..tallies.size { result.lets_keep(tallies, lines, settled, offer) }

  // A box that came before an offer's first order is never newly taken for its gift.
  claim result.only_keeps_early(tallies, lines, settled)

  // No box is used up on a closed gift, unless it names the offer or had settled it.
  claim every offer, tally in tallies {
    result.received[offer]
      <= max(boxes_naming(lines, tally) + boxes_for(settled, offer), not_closed(tally))
  }

  var matching = Matching {
    matches: [],
    received: List.filled(tallies.size, 0),
    held: [],
    unmatched: lines.map(line => line.kept),
  }

  matching.play(tallies, lines, :named)
  matching.restore(tallies, lines, settled)
  matching.held = matching.received
  matching.play(tallies, lines, :earned)
  matching.make_room(tallies, lines, :earned)
  matching.play(tallies, lines, :ahead)
  matching.make_room(tallies, lines, :ahead)
  matching.drop_empty_matches(tallies, lines)
  matching
}

spec fn boxes_naming(lines: [FreeLine], tally: Tally) -> Int {
  lines.sum(line => if line.offer_id == tally.offer.id { line.kept } else { 0 })
}

spec fn boxes_for(matches: [Match], offer: Int) -> Int {
  matches.sum(pair => if pair.offer == offer { pair.boxes } else { 0 })
}

spec fn boxes_between(matches: [Match], line: Int, offer: Int) -> Int {
  matches.sum(pair => if pair.line == line and pair.offer == offer { pair.boxes } else { 0 })
}

// The gifts that the offer will have earned once its backorders have come, less the closed ones.
spec fn not_closed(tally: Tally) -> Int {
  (tally.kept + tally.backordered) / tally.offer.buy * tally.offer.get - tally.closed
}

// The most that an offer with that many boxes may have after its turn.
spec fn Round.limit(self, tally: Tally, lines: [FreeLine], received: Int) -> Int {
  if self is :named {
    received + boxes_naming(lines, tally)
  } else {
    max(received, not_closed(tally))
  }
}

spec fn Matching.is_within(
  self,
  before: Matching,
  tallies: [Tally],
  lines: [FreeLine],
  round: Round,
) -> Bool {
  every offer, tally in tallies {
    @received[offer] <= round.limit(tally, lines, before.received[offer])
  }
}

// Nothing that was matched before has been taken back.
spec fn Matching.adds_to(self, before: Matching) -> Bool {
  @received.size == before.received.size
    and @unmatched.size == before.unmatched.size
    and every offer in 0..@received.size { @received[offer] >= before.received[offer] }
    and every line in 0..@unmatched.size { @unmatched[line] <= before.unmatched[line] }
}

spec fn Matching.had_or_lent(self, line: Size, offer: Size) -> Int {
  boxes_between(@matches, line, offer) + (@lent.get((line, offer)) else 0)
}

// No offer has gained a box that came before its first order, unless it had lent it.
spec fn Matching.takes_none_early(
  self,
  before: Matching,
  tallies: [Tally],
  lines: [FreeLine],
) -> Bool {
  every line, free in lines {
    every offer, tally in tallies {
      free.may_settle(tally) or @had_or_lent(line, offer) <= before.had_or_lent(line, offer)
    }
  }
}

spec fn Matching.takes_only_named(self, before: Matching, lines: [FreeLine]) -> Bool {
  every line, free in lines {
    free.offer_id is not none or @unmatched.get(line) == before.unmatched.get(line)
  }
}

fn Matching.play(edit self, tallies: [Tally], lines: [FreeLine], round: Round) {
  proved require @accounts_for(tallies, lines)
  claim @accounts_for(tallies, lines) and @adds_to(old self)
  claim @takes_none_early(old self, tallies, lines)
  claim if round is :named { @takes_only_named(old self, lines) }
  claim @is_within(old self, tallies, lines, round)
  claim if round is :earned {
    every offer in 0..tallies.size { @is_done_with(tallies, lines, offer) }
  }

  for offer in 0..tallies.size {
    invariant every later in offer..tallies.size { @received[later] == (old @received)[later] }

    @fill(tallies, lines, offer, round)
  }
}

fn Matching.fill(edit self, tallies: [Tally], lines: [FreeLine], offer: Size, round: Round) {
  proved require offer < tallies.size and @accounts_for(tallies, lines)
  claim @accounts_for(tallies, lines) and @adds_to(old self)
  claim @takes_none_early(old self, tallies, lines)
  claim if round is :named { @takes_only_named(old self, lines) }
  claim if round is :earned { @is_done_with(tallies, lines, offer) }
  claim @received[offer] <= round.limit(tallies[offer], lines, (old @received)[offer])
  claim every other in 0..tallies.size {
    other == offer or @received[other] == (old @received)[other]
  }

  tally = tallies[offer]
  goal = round.goal(tally)
  for line, free in lines {
    invariant @received[offer] <= round.limit(tally, lines[..line], (old @received)[offer])

    // While the offer is short, it has emptied every line so far that it could take from.
    invariant if round is :earned and @received[offer] < goal {
      every done in 0..line { @unmatched[done] == 0 or not lines[done].may_settle(tally) }
    }

    wanted = match round {
      :named => if free.offer_id is none { 0 } else { free.kept }
      :earned | :ahead => if @received[offer] < goal { goal - @received[offer] } else { return }
    }

    boxes = min(wanted, @unmatched[line])
    if boxes > 0 and free.may_settle(tally) {
      pair = Match { line, offer, boxes }
      if round is :earned { @top_up(tallies, lines, pair) } else { @add(tallies, lines, pair) }
    }
  }
}

fn Matching.add(edit self, tallies: [Tally], lines: [FreeLine], pair: Match) {
  proved require @accounts_for(tallies, lines)
    and pair.line < lines.size
    and pair.offer < tallies.size
  proved require lines[pair.line].suits(tallies[pair.offer])
  claim @accounts_for(tallies, lines)

  @matches.push(pair)
  @received[pair.offer] += pair.boxes
  @unmatched[pair.line] -= pair.boxes
}

// Like `add`, but it joins a match of the same line and offer, so a statement lists them as one.
fn Matching.top_up(edit self, tallies: [Tally], lines: [FreeLine], pair: Match) {
  proved require @accounts_for(tallies, lines)
    and pair.line < lines.size
    and pair.offer < tallies.size
  proved require lines[pair.line].suits(tallies[pair.offer])
  claim @accounts_for(tallies, lines)

  link = @matches.find_where(each => each.line == pair.line and each.offer == pair.offer)
    else return @add(tallies, lines, pair)
  @matches[link].boxes += pair.boxes
  @received[pair.offer] += pair.boxes
  @unmatched[pair.line] -= pair.boxes
}

// ## Boxes that have settled a gift

// Returns how many of the offer's boxes are for gifts that it has earned. A box that it held comes
// before a closed gift, and a closed gift comes before any other box, which was then sent ahead.
pub fn Matching.settling(self, tallies: [Tally], offer: Size) -> Size {
  claim result <= @received[offer] and result <= tallies[offer].gifts_earned()
  claim result >= min(@received[offer], tallies[offer].gifts_earned() - tallies[offer].closed)

  tally = tallies[offer]
  room = max(min(@held[offer], tally.earned()), tally.less_closed(tally.earned()))
  min(@received[offer], room)
}

// Returns each match with just its boxes that settle an earned gift. An offer's matches are listed
// as they were made, so those that were sent ahead come last.
pub fn Matching.settling_matches(self, tallies: [Tally]) -> List<Match> {
  claim result.size == @matches.size
  claim every at, pair in result {
    pair.line == @matches[at].line
      and pair.offer == @matches[at].offer
      and pair.boxes <= @matches[at].boxes
  }

  var due = List.filled_by(tallies.size, offer => @settling(tallies, offer))
  var settling = List<Match>()
  for pair in @matches {
    boxes = min(pair.boxes, due[pair.offer])
    due[pair.offer] -= boxes
    settling.push(Match { ..pair, boxes })
  }

  settling
}

// Returns the boxes that settle an earned gift and name no offer, by line and then by offer.
pub fn Matching.settled(self, tallies: [Tally], lines: [FreeLine]) -> List<Match> {
  var settled = Map<(Size, Size), Size>()
  for pair in @settling_matches(tallies) {
    if pair.boxes > 0 and lines[pair.line].offer_id is none {
      settled.get_or_insert((pair.line, pair.offer), 0) += pair.boxes
    }
  }

  in_order(settled.map((key, boxes) => Match { line: key.0, offer: key.1, boxes }))
}

pub fn in_order(matches: [Match]) -> List<Match> {
  matches.sorted_by(pair => (pair.line, pair.offer))
}

spec fn boxes_from(matches: [Match], line: Int) -> Int {
  matches.sum(pair => if pair.line == line { pair.boxes } else { 0 })
}

// The offer still gives these boxes, and none of their line's settled boxes has gone back. It
// doesn't matter when they came.
spec fn still_stands(tallies: [Tally], lines: [FreeLine], settled: [Match], pair: Match) -> Bool {
  tallies.get(pair.offer) is some(tally)
    and lines.get(pair.line) is some(free)
    and tally.offer.gives(free.supplier_id, free.product_id)
    and free.offer_id is none
    and boxes_from(settled, pair.line) <= free.kept
}

// The offer's boxes that still stand, in `part` of those that were settled.
spec fn standing_for(
  tallies: [Tally],
  lines: [FreeLine],
  settled: [Match],
  part: [Match],
  offer: Int,
) -> Int {
  part.sum(pair => {
    if pair.offer == offer and still_stands(tallies, lines, settled, pair) { pair.boxes } else { 0 }
  })
}

// The offer has as many boxes as had settled it and still stand, or else all that it earns.
pub spec fn Matching.lets_keep(
  self,
  tallies: [Tally],
  lines: [FreeLine],
  settled: [Match],
  offer: Int,
) -> Bool {
  its_own = standing_for(tallies, lines, settled, settled, offer)
  @received[offer] >= min(its_own, tallies[offer].gifts_earned())
}

// No offer has more of a line's boxes from before its first order than had settled it.
pub spec fn Matching.only_keeps_early(
  self,
  tallies: [Tally],
  lines: [FreeLine],
  settled: [Match],
) -> Bool {
  every line, free in lines {
    every offer, tally in tallies {
      free.may_settle(tally)
        or boxes_between(@matches, line, offer) <= boxes_between(settled, line, offer)
    }
  }
}

// Given `in_order`, an offer that needs fewer boxes keeps its earliest, and a line that has too few
// serves the offers in turn.
fn Matching.restore(edit self, tallies: [Tally], lines: [FreeLine], settled: [Match]) {
  proved require @accounts_for(tallies, lines)
  proved require every line, free in lines {
    free.offer_id is not none or @unmatched[line] == free.kept
  }

  claim @accounts_for(tallies, lines) and @adds_to(old self)
  claim every line in 0..lines.size {
    every offer in 0..tallies.size {
      boxes_between(@matches, line, offer)
        <= boxes_between(old @matches, line, offer) + boxes_between(settled, line, offer)
    }
  }

  claim every offer in 0..tallies.size { @lets_keep(tallies, lines, settled, offer) }
  claim every offer in 0..tallies.size {
    @received[offer] <= (old @received)[offer] + boxes_for(settled, offer)
  }

  for done, pair in settled {
    invariant every line in 0..lines.size {
      every offer in 0..tallies.size {
        boxes_between(@matches, line, offer)
          <= boxes_between(old @matches, line, offer) + boxes_between(settled[..done], line, offer)
      }
    }

    invariant every offer in 0..tallies.size {
      @received[offer] <= (old @received)[offer] + boxes_for(settled[..done], offer)
    }

    invariant every line, free in lines {
      free.offer_id is not none or @unmatched[line] + boxes_from(settled[..done], line) >= free.kept
    }

    invariant every offer, tally in tallies {
      @received[offer]
        >= min(standing_for(tallies, lines, settled, settled[..done], offer), tally.gifts_earned())
    }

    tally = tallies[pair.offer]
    boxes = min(min(pair.boxes, @unmatched[pair.line]), tally.earned() - @received[pair.offer])
    if boxes > 0 and lines[pair.line].suits(tally) { @add(tallies, lines, Match { ..pair, boxes }) }
  }
}

// ## Exchanges
// An offer may have taken the only boxes that would settle another, though it could have had some
// that are unmatched. The other would then be owed a gift that has arrived, and the lines that
// earned it would be free to move and earn again.

fn Matching.make_room(edit self, tallies: [Tally], lines: [FreeLine], round: Round) {
  proved require @accounts_for(tallies, lines)
  claim @accounts_for(tallies, lines) and @adds_to(old self)
  claim @takes_none_early(old self, tallies, lines)
  claim @is_within(old self, tallies, lines, round)

  // Usually no offer could take any box that's left, so there's nothing to search for.
  if not @has_useful_box(tallies, lines) { return }

  var search = Search {
    is_seen: List.filled(tallies.size, false),
    next_line: List.filled(tallies.size, 0),
  }

  for offer, tally in tallies {
    goal = round.goal(tally)
    while @received[offer] < goal {
      chain = @find_chain(tallies, lines, offer, edit search) else break
      @exchange(tallies, lines, offer, chain, goal - @received[offer])
    }
  }
}

fn Matching.has_useful_box(self, tallies: [Tally], lines: [FreeLine]) -> Bool {
  for line, free in lines {
    if @unmatched[line] > 0 and tallies.any(tally => free.may_settle(tally)) { return true }
  }

  false
}

// The offer of the first match takes boxes from the line, and gives up as many of its own to the
// offer of the next, and so on. `links` are positions in `matches`.
data Chain { line: Size, links: List<Size> }

// The offer that takes the boxes which come to this point in the chain.
spec fn taker_at(matches: [Match], links: [Size], at: Int, last: Size) -> Size {
  if links.get(at) is some(link) and matches.get(link) is some(pair) { pair.offer } else { last }
}

spec fn may_take(tallies: [Tally], lines: [FreeLine], offer: Int, line: Int) -> Bool {
  tallies.get(offer) is some(tally) and lines.get(line) is some(free) and free.suits(tally)
}

// Each match's boxes suit the next offer.
spec fn leads_to(
  tallies: [Tally],
  lines: [FreeLine],
  matches: [Match],
  links: [Size],
  last: Size,
) -> Bool {
  every at, link in links {
    link < matches.size
      and may_take(tallies, lines, taker_at(matches, links, at + 1, last), matches[link].line)
  }
}

// What one search can tell the next, for each offer. No exchange adds to a line's unmatched boxes,
// so an offer that led to none never will, and a line that was no use to an offer stays so.
data Search { is_seen: List<Bool>, next_line: List<Size> }

// Returns a shortest chain that frees a box for the offer, which can't take any that's unmatched.
fn Matching.find_chain(
  self,
  tallies: [Tally],
  lines: [FreeLine],
  offer: Size,
  edit search: Search,
) -> Chain? {
  claim if result is some(chain) {
    may_take(tallies, lines, taker_at(@matches, chain.links, 0, offer), chain.line)
      and leads_to(tallies, lines, @matches, chain.links, offer)
  }

  if search.is_seen[offer] { return none }
  search.is_seen[offer] = true

  // Each offer that's reached, and the matches that lead from it to the first.
  var reached: List<(Size, List<Size>)> = [(offer, [])], next = 0
  while next < reached.size {
    invariant every each in reached {
      each.0 == taker_at(@matches, each.1, 0, offer)
        and leads_to(tallies, lines, @matches, each.1, offer)
    }

    (taker, rest) = copy reached[next]
    next += 1
    for link, pair in @matches {
      if pair.boxes == 0 or search.is_seen[pair.offer] { continue }
      if @room_for(tallies, lines, pair.line, taker) == 0 { continue }

      links = [link] + rest
      if @spare_line(tallies[pair.offer], lines, edit search.next_line[pair.offer]) is some(line) {
        for (passed, _) in reached { search.is_seen[passed] = false }
        return Chain { line, links }
      }

      search.is_seen[pair.offer] = true
      reached.push((pair.offer, links))
    }
  }

  none
}

// The most of the line's boxes that an exchange may give the offer.
fn Matching.room_for(self, tallies: [Tally], lines: [FreeLine], line: Size, offer: Size) -> Size {
  if not lines[line].suits(tallies[offer]) { return 0 }
  if lines[line].may_settle(tallies[offer]) { return lines[line].kept }
  @lent.get((line, offer)) else 0
}

// Moves `next` on to a line that has an unmatched box which may settle the offer, and returns it.
fn Matching.spare_line(self, tally: Tally, lines: [FreeLine], edit next: Size) -> Size? {
  while next < lines.size {
    if @unmatched[next] > 0 and lines[next].may_settle(tally) { return next }
    next += 1
  }

  none
}

// Passes as many boxes as it can along the chain, up to those that the offer wants.
fn Matching.exchange(
  edit self,
  tallies: [Tally],
  lines: [FreeLine],
  offer: Size,
  chain: Chain,
  wanted: Size,
) {
  proved require @accounts_for(tallies, lines)
  proved require may_take(tallies, lines, taker_at(@matches, chain.links, 0, offer), chain.line)
  proved require leads_to(tallies, lines, @matches, chain.links, offer)
  claim @accounts_for(tallies, lines) and @adds_to(old self)
  claim @takes_none_early(old self, tallies, lines)
  claim every at in 0..tallies.size {
    @received[at] <= (old @received)[at] + if at == offer { wanted } else { 0 }
  }

  pairs = chain.links.map(link => @matches[link])
  var boxes = min(wanted, @unmatched[chain.line])
  for at, pair in pairs {
    taker = pairs.get(at + 1)?.offer else offer
    boxes = min(boxes, min(pair.boxes, @room_for(tallies, lines, pair.line, taker)))
  }

  var line = chain.line
  for done, given_up in pairs {
    invariant @accounts_for(tallies, lines) and @takes_none_early(old self, tallies, lines)
    invariant every at in 0..tallies.size { @received[at] == (old @received)[at] }

    // Only the boxes that are being passed along are newly unmatched.
    invariant every at in 0..lines.size {
      @unmatched[at] - (if at == line { boxes } else { 0 }) <= (old @unmatched)[at]
    }

    @take_back(tallies, lines, chain.links[done], boxes)
    @pass_on(tallies, lines, Match { line, offer: given_up.offer, boxes })
    line = given_up.line
  }

  @pass_on(tallies, lines, Match { line, offer, boxes })
}

// A box that was lent goes back to its old place in the list, so that it's still a settled one.
fn Matching.pass_on(edit self, tallies: [Tally], lines: [FreeLine], pair: Match) {
  proved require @accounts_for(tallies, lines) and may_take(tallies, lines, pair.offer, pair.line)
  claim @accounts_for(tallies, lines) and @takes_none_early(old self, tallies, lines)
  claim @received
    == (old @received).with_item_at(pair.offer, (old @received)[pair.offer] + pair.boxes)

  if lines[pair.line].may_settle(tallies[pair.offer]) { return @add(tallies, lines, pair) }
  @lent[(pair.line, pair.offer)] -= pair.boxes
  @top_up(tallies, lines, pair)
}

fn Matching.take_back(edit self, tallies: [Tally], lines: [FreeLine], link: Size, boxes: Size) {
  proved require @accounts_for(tallies, lines)
  claim @accounts_for(tallies, lines) and @takes_none_early(old self, tallies, lines)

  pair = @matches[link]
  @matches[link].boxes -= boxes
  @received[pair.offer] -= boxes
  @unmatched[pair.line] += boxes
  if not lines[pair.line].may_settle(tallies[pair.offer]) {
    @lent.get_or_insert((pair.line, pair.offer), 0) += boxes
  }
}

fn Matching.drop_empty_matches(edit self, tallies: [Tally], lines: [FreeLine]) {
  proved require @accounts_for(tallies, lines)
  claim @accounts_for(tallies, lines) and @adds_to(old self)
  claim @takes_none_early(old self, tallies, lines)

  @matches.retain(pair => pair.boxes > 0)
}
