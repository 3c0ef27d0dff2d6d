// An offer may have taken the only boxes that would settle another, though it could have had some
// that are unmatched. The other would then be owed a gift that has arrived, and the lines that
// earned it would be free to move and earn again. So offers exchange boxes.
part of matching

fn Matching.make_room(edit self, tallies: [Tally], lines: [FreeLine], round: Round) {
  proved require @accounts_for(tallies, lines)
  claim @accounts_for(tallies, lines) and @adds_to(old self)
  claim @takes_none_early(old self, tallies, lines)
  claim @is_within(old self, tallies, lines, round)

  // Usually no box that's left may settle any offer, so there's nothing to search for.
  if not @has_useful_box(tallies, lines) { return }

  var search = Search {
    is_seen: List.filled(tallies.size, false),
    next_line: List.filled(tallies.size, 0),
  }

  for offer, tally in tallies {
    goal = round.goal(tally)
    while @received[offer] < goal {
      chain = @find_chain(tallies, lines, offer, edit search) else break
      @exchange(tallies, lines, offer, chain, goal - @received[offer])
    }
  }
}

fn Matching.has_useful_box(self, tallies: [Tally], lines: [FreeLine]) -> Bool {
  for line, free in lines {
    if @unmatched[line] > 0 and tallies.any(tally => free.may_settle(tally)) { return true }
  }

  false
}

// The offer of the first match takes boxes from the line, and gives up as many of its own to the
// offer of the next, and so on. `links` are positions in `matches`.
data Chain { line: Size, links: List<Size> }

// The offer that takes the boxes which come to this point in the chain.
spec fn taker_at(matches: [Match], links: [Size], at: Int, last: Size) -> Size {
  if links.get(at) is some(link) and matches.get(link) is some(pair) { pair.offer } else { last }
}

spec fn line_suits_offer(tallies: [Tally], lines: [FreeLine], offer: Int, line: Int) -> Bool {
  tallies.get(offer) is some(tally) and lines.get(line) is some(free) and free.suits(tally)
}

// Each match's boxes suit the next offer.
spec fn leads_to(
  tallies: [Tally],
  lines: [FreeLine],
  matches: [Match],
  links: [Size],
  last: Size,
) -> Bool {
  every at, link in links {
    link < matches.size
      and line_suits_offer(
        tallies,
        lines,
        taker_at(matches, links, at + 1, last),
        matches[link].line,
      )
  }
}

// What one search can tell the next, for each offer. No exchange adds to a line's unmatched boxes,
// so an offer that led to none never will, and a line that was no use to an offer stays so.
data Search { is_seen: List<Bool>, next_line: List<Size> }

// Returns a shortest chain that frees a box for the offer, which no unmatched box may settle.
fn Matching.find_chain(
  self,
  tallies: [Tally],
  lines: [FreeLine],
  offer: Size,
  edit search: Search,
) -> Chain? {
  claim if result is some(chain) {
    line_suits_offer(tallies, lines, taker_at(@matches, chain.links, 0, offer), chain.line)
      and leads_to(tallies, lines, @matches, chain.links, offer)
  }

  if search.is_seen[offer] { return none }
  search.is_seen[offer] = true

  // Each offer that's reached, and the matches that lead from it to the first.
  var reached: List<(Size, List<Size>)> = [(offer, [])], next = 0
  while next < reached.size {
    invariant every each in reached {
      each.0 == taker_at(@matches, each.1, 0, offer)
        and leads_to(tallies, lines, @matches, each.1, offer)
    }

    (taker, rest) = copy reached[next]
    next += 1
    for link, pair in @matches {
      if pair.boxes == 0 or search.is_seen[pair.offer] { continue }
      if @room_for(tallies, lines, pair.line, taker) == 0 { continue }

      links = [link] + rest
      if @spare_line(tallies[pair.offer], lines, edit search.next_line[pair.offer]) is some(line) {
        for (passed, _) in reached { search.is_seen[passed] = false }
        return Chain { line, links }
      }

      search.is_seen[pair.offer] = true
      reached.push((pair.offer, links))
    }
  }

  none
}

// The most of the line's boxes that an exchange may give the offer.
fn Matching.room_for(self, tallies: [Tally], lines: [FreeLine], line: Size, offer: Size) -> Size {
  if not lines[line].suits(tallies[offer]) { return 0 }
  if lines[line].may_settle(tallies[offer]) { return lines[line].kept }
  @lent.get((line, offer)) else 0
}

// Moves `next` on to a line that has an unmatched box which may settle the offer, and returns it.
fn Matching.spare_line(self, tally: Tally, lines: [FreeLine], edit next: Size) -> Size? {
  while next < lines.size {
    if @unmatched[next] > 0 and lines[next].may_settle(tally) { return next }
    next += 1
  }

  none
}

// Passes as many boxes as it can along the chain, up to those that the offer wants.
fn Matching.exchange(
  edit self,
  tallies: [Tally],
  lines: [FreeLine],
  offer: Size,
  chain: Chain,
  wanted: Size,
) {
  proved require @accounts_for(tallies, lines)
  proved require line_suits_offer(
    tallies,
    lines,
    taker_at(@matches, chain.links, 0, offer),
    chain.line,
  )
  proved require leads_to(tallies, lines, @matches, chain.links, offer)
  claim @accounts_for(tallies, lines) and @adds_to(old self)
  claim @takes_none_early(old self, tallies, lines)
  claim every at in 0..tallies.size {
    @received[at] <= (old @received)[at] + if at == offer { wanted } else { 0 }
  }

  pairs = chain.links.map(link => @matches[link])
  var boxes = min(wanted, @unmatched[chain.line])
  for at, pair in pairs {
    taker = pairs.get(at + 1)?.offer else offer
    boxes = min(boxes, min(pair.boxes, @room_for(tallies, lines, pair.line, taker)))
  }

  var line = chain.line
  for done, given_up in pairs {
    invariant @accounts_for(tallies, lines) and @takes_none_early(old self, tallies, lines)
    invariant every at in 0..tallies.size { @received[at] == (old @received)[at] }

    // Only the boxes that are being passed along are newly unmatched.
    invariant every at in 0..lines.size {
      @unmatched[at] - (if at == line { boxes } else { 0 }) <= (old @unmatched)[at]
    }

    @take_back(tallies, lines, chain.links[done], boxes)
    @pass_on(tallies, lines, Match { line, offer: given_up.offer, boxes })
    line = given_up.line
  }

  @pass_on(tallies, lines, Match { line, offer, boxes })
}

// A box that was lent goes back to its old place in the list, so that it's still a settled one.
fn Matching.pass_on(edit self, tallies: [Tally], lines: [FreeLine], pair: Match) {
  proved require @accounts_for(tallies, lines)
    and line_suits_offer(tallies, lines, pair.offer, pair.line)
  claim @accounts_for(tallies, lines) and @takes_none_early(old self, tallies, lines)
  claim @received
    == (old @received).with_item_at(pair.offer, (old @received)[pair.offer] + pair.boxes)

  if lines[pair.line].may_settle(tallies[pair.offer]) { return @add(tallies, lines, pair) }
  @lent[(pair.line, pair.offer)] -= pair.boxes
  @top_up(tallies, lines, pair)
}

fn Matching.take_back(edit self, tallies: [Tally], lines: [FreeLine], link: Size, boxes: Size) {
  proved require @accounts_for(tallies, lines)
  claim @accounts_for(tallies, lines) and @takes_none_early(old self, tallies, lines)

  pair = @matches[link]
  @matches[link].boxes -= boxes
  @received[pair.offer] -= boxes
  @unmatched[pair.line] += boxes
  if not lines[pair.line].may_settle(tallies[pair.offer]) {
    @lent.get_or_insert((pair.line, pair.offer), 0) += boxes
  }
}
