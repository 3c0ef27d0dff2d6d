// An offer may have taken the only boxes that would settle another, though it could have had some
// that are unmatched. The other would then be owed a gift that has arrived, and the lines that
// earned it would be free to move and earn again. So offers exchange boxes.
part of matching

fn Matching.make_room(edit self, tallies: [Tally], lines: [FreeLine], round: Round) {
  proved require @accounts_for(tallies, lines)
  claim @accounts_for(tallies, lines) and @adds_to(old self)
  claim @takes_none_early(old self, tallies, lines)
  claim @is_within(old self, tallies, lines, round)

  // Usually no box that's left may settle any offer, so there's nothing to search for.
  if not @has_useful_box(tallies, lines) { return }

  var search = Search {
    is_seen: List.filled(tallies.size, false),
    next_line: List.filled(tallies.size, 0),
  }

  for offer, tally in tallies {
    goal = round.goal(tally)
    while @received[offer] < goal {
      chain = @find_chain(tallies, lines, offer, edit search) else break
      @exchange(tallies, lines, offer, chain, goal - @received[offer])
    }
  }
}

fn Matching.has_useful_box(self, tallies: [Tally], lines: [FreeLine]) -> Bool {
  for line, free in lines {
    if @unmatched[line] > 0 and tallies.any(tally => free.may_settle(tally)) { return true }
  }

  false
}

// The offer of the first match takes boxes from the line, and gives up as many of its own to the
// offer of the next, and so on. `links` are positions in `matches`.
data Chain { line: Size, links: List<Size> }

// The offer that takes the boxes which come to this point in the chain.
spec fn taker_at(matches: [Match], links: [Size], at: Int, last: Size) -> Size {
  if links.get(at) is some(link) and matches.get(link) is some(pair) { pair.offer } else { last }
}

spec fn line_suits_offer(tallies: [Tally], lines: [FreeLine], offer: Int, line: Int) -> Bool {
  tallies.get(offer) is some(tally) and lines.get(line) is some(free) and free.suits(tally)
}

// Each match's boxes suit the next offer.
spec fn leads_to(
  tallies: [Tally],
  lines: [FreeLine],
  matches: [Match],
  links: [Size],
  last: Size,
) -> Bool {
  every at, link in links {
    link < matches.size
      and line_suits_offer(
        tallies,
        lines,
        taker_at(matches, links, at + 1, last),
        matches[link].line,
      )
  }
}

// The chain's line may settle its first offer, and its matches lead from there to the last.
spec fn Matching.can_follow(
  self,
  tallies: [Tally],
  lines: [FreeLine],
  chain: Chain,
  last: Size,
) -> Bool {
  tallies.get(taker_at(@matches, chain.links, 0, last)) is some(first)
    and lines.get(chain.line) is some(free)
    and free.may_settle(first)
    and leads_to(tallies, lines, @matches, chain.links, last)
}

// What one search can tell the next, for each offer. No exchange adds to a line's unmatched boxes,
// so an offer that led to none never will, and a line that was no use to an offer stays so.
data Search { is_seen: List<Bool>, next_line: List<Size> }

// Returns a shortest chain that frees a box for the offer, which no unmatched box may settle.
fn Matching.find_chain(
  self,
  tallies: [Tally],
  lines: [FreeLine],
  offer: Size,
  edit search: Search,
) -> Chain? {
  claim if result is some(chain) { @can_follow(tallies, lines, chain, offer) }

  if search.is_seen[offer] { return none }
  search.is_seen[offer] = true

  // Each offer that's reached, and the matches that lead from it to the first.
  var reached: List<(Size, List<Size>)> = [(offer, [])], next = 0
  while next < reached.size {
    invariant every each in reached {
      each.0 == taker_at(@matches, each.1, 0, offer)
        and leads_to(tallies, lines, @matches, each.1, offer)
    }

    (taker, rest) = copy reached[next]
    next += 1
    for link, pair in @matches {
      if pair.boxes == 0 or search.is_seen[pair.offer] { continue }
      if @most_to_hand_over(tallies, lines, pair, taker) == 0 { continue }

      links = [link] + rest
      if @spare_line(tallies[pair.offer], lines, edit search.next_line[pair.offer]) is some(line) {
        for (passed, _) in reached { search.is_seen[passed] = false }
        return Chain { line, links }
      }

      search.is_seen[pair.offer] = true
      reached.push((pair.offer, links))
    }
  }

  none
}

// Moves `next` on to a line that has an unmatched box which may settle the offer, and returns it.
fn Matching.spare_line(self, tally: Tally, lines: [FreeLine], edit next: Size) -> Size? {
  while next < lines.size {
    if @unmatched[next] > 0 and lines[next].may_settle(tally) { return next }
    next += 1
  }

  none
}

// Passes as many boxes as it can along the chain, up to those that the offer wants.
fn Matching.exchange(
  edit self,
  tallies: [Tally],
  lines: [FreeLine],
  offer: Size,
  chain: Chain,
  wanted: Size,
) {
  proved require @accounts_for(tallies, lines)
  proved require @can_follow(tallies, lines, chain, offer)
  claim @accounts_for(tallies, lines) and @adds_to(old self)
  claim @takes_none_early(old self, tallies, lines)
  claim every at in 0..tallies.size {
    @received[at] <= (old @received)[at] + if at == offer { wanted } else { 0 }
  }

  takers = chain.links.map(link => @matches[link].offer) + [offer]
  var boxes = min(wanted, @unmatched[chain.line])
  for at, link in chain.links {
    boxes = min(boxes, @most_to_hand_over(tallies, lines, @matches[link], takers[at + 1]))
  }

  @add(tallies, lines, Match { line: chain.line, offer: takers[0], boxes })
  for done, link in chain.links {
    // Only the offer that the boxes have reached has more than before.
    invariant every at in 0..tallies.size {
      @received[at] == (old @received)[at] + if at == takers[done] { boxes } else { 0 }
    }

    @hand_over(tallies, lines, link, takers[done + 1], boxes)
  }
}

// ## Handing boxes over
// An offer can't be given an early box. But one that had settled it is only lent when it's handed
// over, so a later exchange may hand it back. These two functions are all that use `lent`.

// The most of the match's boxes that may be handed over to the taker.
fn Matching.most_to_hand_over(
  self,
  tallies: [Tally],
  lines: [FreeLine],
  pair: Match,
  taker: Size,
) -> Size {
  if not lines[pair.line].suits(tallies[taker]) { return 0 }
  if lines[pair.line].may_settle(tallies[taker]) { return pair.boxes }
  min(pair.boxes, @lent.get((pair.line, taker)) else 0)
}

// Moves boxes from the match at `link` to the taker.
fn Matching.hand_over(
  edit self,
  tallies: [Tally],
  lines: [FreeLine],
  link: Size,
  taker: Size,
  boxes: Size,
) {
  proved require @accounts_for(tallies, lines) and link < @matches.size
  proved require line_suits_offer(tallies, lines, taker, @matches[link].line)
  claim @accounts_for(tallies, lines) and @takes_none_early(old self, tallies, lines)
  claim @keeps_links(old self) and @unmatched == old @unmatched
  claim every at in 0..tallies.size {
    @received[at] + (if at == @matches[link].offer { boxes } else { 0 })
      == (old @received)[at] + if at == taker { boxes } else { 0 }
  }

  (line, giver) = (@matches[link].line, @matches[link].offer)
  @take_back(tallies, lines, link, boxes)
  if not lines[line].may_settle(tallies[giver]) { @lent.get_or_insert((line, giver), 0) += boxes }

  pair = Match { line, offer: taker, boxes }
  if lines[line].may_settle(tallies[taker]) { return @add(tallies, lines, pair) }

  // A box that was lent goes back to its old place in the list, so that it's still a settled one.
  @lent[(line, taker)] -= boxes
  @top_up(tallies, lines, pair)
}

// Each match that there was still has its position, its line and its offer.
spec fn Matching.keeps_links(self, before: Matching) -> Bool {
  @matches.size >= before.matches.size and every link, pair in before.matches {
    @matches[link].line == pair.line and @matches[link].offer == pair.offer
  }
}
