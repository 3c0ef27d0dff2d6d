import ./terms { january, offer }

// For a "buy 10, get 1" offer whose first order was on January 12.
fn tally(id: Int, kept: Size, backordered: Size = 0, gifts: [Int] = [1]) -> Tally {
  Tally { offer: offer(id, 10, 1, gifts: gifts), first_ordered_on: january(12), kept, backordered }
}

fn free(kept: Size, product: Int = 1, day: Int = 25, named: Int? = none) -> FreeLine {
  FreeLine {
    id: Id<FreeLines>(1),
    delivery_id: Id<Deliveries>(1),
    supplier_id: Id<Suppliers>(1),
    delivered_on: january(day),
    product_id: Id<Products>(product),
    offer_id: named.map(id => Id<Offers>(id)),
    kept,
  }
}

// What each offer has received, and what's left of each line.
fn outcome(tallies: [Tally], lines: [FreeLine], saved: [Match] = []) -> Text {
  matching = match_up(tallies, lines, saved)
  "{matching.received} {matching.unmatched}"
}

test "one line can settle several offers, and what's left over is unmatched" {
  expect outcome([tally(1, 20), tally(2, 30)], [free(3)]) == "[2, 1] [0]"
  expect outcome([tally(1, 20), tally(2, 30)], [free(3), free(4)]) == "[2, 3] [0, 2]"
  expect outcome([], [free(3)]) == "[] [3]"
}

test "what's been earned is settled before what a backorder will earn" {
  tallies = [tally(1, 0, backordered: 10), tally(2, 10)]
  expect outcome(tallies, [free(1)]) == "[0, 1] [0]"
  expect outcome(tallies, [free(3)]) == "[1, 1] [1]"
}

test "a line that names an offer goes to that one alone" {
  expect outcome([tally(1, 10), tally(2, 10)], [free(2, named: 2)]) == "[0, 2] [0]"
  expect outcome([tally(1, 10), tally(2, 10)], [free(1), free(1, named: 1)]) == "[1, 1] [0, 0]"
}

test "another product, another supplier's box or an earlier one settles nothing" {
  expect outcome([tally(1, 10)], [free(1, product: 2)]) == "[0] [1]"
  expect outcome([tally(1, 10)], [FreeLine { ..free(1), supplier_id: Id<Suppliers>(2) }])
    == "[0] [1]"
  expect outcome([tally(1, 10)], [free(1, day: 11)]) == "[0] [1]"
  expect outcome([tally(1, 10)], [free(1, day: 12)]) == "[1] [0]"
}

test "an offer takes another box that it gives, if that lets a later offer be settled" {
  tallies = [tally(1, 30, gifts: [1, 2]), tally(2, 20, gifts: [1, 3])]
  expect outcome(tallies, [free(3), free(5, product: 2)]) == "[3, 2] [0, 3]"
  expect outcome(tallies, [free(1), free(1), free(1), free(5, product: 2)]) == "[3, 2] [0, 0, 0, 3]"
  expect outcome(tallies, [free(3), free(1, product: 2)]) == "[3, 1] [0, 0]"
  expect outcome(tallies, [free(3, named: 1), free(5, product: 2)]) == "[3, 0] [0, 5]"

  three = [tally(1, 10, gifts: [2, 3]), tally(2, 10, gifts: [1, 2]), tally(3, 10, gifts: [1, 4])]
  matches = match_up(three, [free(1), free(1, product: 2), free(1, product: 3)], []).matches
  expect matches.map(pair => (pair.offer, pair.line, pair.boxes))
    == [(0, 2, 1), (1, 1, 1), (2, 0, 1)]
}

test "an offer can be settled by several exchanges with the same other one" {
  tallies = [tally(1, 30, gifts: [1, 2]), tally(2, 30, gifts: [1, 3])]
  expect outcome(tallies, [free(1), free(1), free(1), free(3, product: 2)]) == "[3, 3] [0, 0, 0, 0]"
}

test "a long history is settled in full, though a quarter of its offers need an exchange" {
  tallies = List.filled_by(1_000, at => tally(at, 10, gifts: [1, 2 + at % 2]))
  lines = List.filled_by(1_000, at => free(1, product: 1 + at / 500))
  expect match_up(tallies, lines, []).received == List.filled(1_000, 1)
}

// ## Boxes that have settled a gift

fn had(offer: Size, line: Size, boxes: Size = 1) -> Match { Match { line, offer, boxes } }

test "a box stays with the offer that it settled, while that earns it and gives it" {
  saved = [had(1, line: 0)]
  expect outcome([tally(1, 10), tally(2, 10)], [free(1)], saved) == "[0, 1] [0]"
  expect outcome([tally(1, 10), tally(2, 9, backordered: 1)], [free(1)], saved) == "[1, 0] [0]"
  expect outcome([tally(1, 10), tally(2, 10, gifts: [2])], [free(1)], saved) == "[1, 0] [0]"
  expect outcome([tally(1, 10), tally(2, 10)], [free(1), free(1, named: 2)], saved)
    == "[1, 1] [0, 0]"
}

test "of a line that came before an offer's first order, just the settled boxes stay" {
  (early, saved) = ([free(3, day: 11)], [had(0, line: 0, boxes: 2)])
  expect outcome([tally(1, 30)], early, saved) == "[2] [1]"
  expect outcome([tally(1, 10, backordered: 20)], early, saved) == "[1] [2]"
}

test "an offer that needs fewer boxes gives up its latest" {
  expect outcome([tally(1, 20)], [free(1), free(2)], [had(0, line: 0), had(0, line: 1, boxes: 2)])
    == "[2] [0, 1]"
}

test "of a shared line, the boxes that settled nothing went back first, and then the last offer's" {
  tallies = [tally(1, 10), tally(2, 10), tally(3, 10)]
  saved = [had(1, line: 0), had(2, line: 0)]
  expect outcome(tallies, [free(2)], saved) == "[0, 1, 1] [0]"
  expect outcome(tallies, [free(1)], saved) == "[0, 1, 0] [0]"
}

test "a settled box is still exchanged, and its replacement is then the settled one" {
  tallies = [tally(1, 10, gifts: [1, 2]), tally(2, 10)]
  lines = [free(1), free(1, product: 2)]
  expect match_up(tallies, lines, [had(0, line: 0)]).matches_to_save(tallies, lines)
    == [had(1, line: 0), had(0, line: 1)]
}

test "an offer can take back an early box that it gave up in an exchange, and no more of them" {
  // The first offer gives its box to the third, and needs it back to free one for the fourth.
  tallies = [
    tally(1, 10, backordered: 10, gifts: [1, 2]),
    tally(2, 20, gifts: [3, 4]),
    Tally { ..tally(3, 20, gifts: [1, 3]), first_ordered_on: january(1) },
    tally(4, 0, backordered: 20, gifts: [2]),
  ]

  lines = [free(2, day: 11), free(2, product: 2), free(2, product: 3), free(2, product: 4)]
  matching = match_up(tallies, lines, [had(0, line: 0)])
  expect matching.received == [2, 2, 2, 1] and matching.unmatched == [0, 0, 0, 1]
  expect matching.matches_to_save(tallies, lines).filter(pair => pair.offer == 0)
    == [had(0, line: 0)]
}

test "a box that was sent ahead isn't settled, even if it's dated before one that is" {
  (tallies, lines) = ([tally(1, 10, backordered: 10)], [free(1), free(1)])
  matching = match_up(tallies, lines, [had(0, line: 1)])
  expect matching.received == [2] and matching.matches_to_save(tallies, lines) == [had(0, line: 1)]
}

test "a line that settles more of the same offer is still one match" {
  expect match_up([tally(1, 30)], [free(3)], [had(0, line: 0)]).matches
    == [had(0, line: 0, boxes: 3)]
}

// ## Closed gifts

fn closing(closed: Size, take open: Tally) -> Tally { Tally { ..open, closed } }

test "a closed gift takes only a box that names its offer" {
  expect outcome([closing(1, tally(1, 20)), tally(2, 10)], [free(3)]) == "[1, 1] [1]"
  expect outcome([closing(2, tally(1, 10, backordered: 20))], [free(3)]) == "[1] [2]"
  expect outcome([closing(1, tally(1, 10))], [free(1, named: 1)]) == "[1] [0]"

  // Nor does it get one by an exchange.
  tallies = [tally(1, 10, gifts: [1, 2]), closing(1, tally(2, 10))]
  expect outcome(tallies, [free(1), free(1, product: 2)]) == "[1, 0] [0, 1]"
}

test "a box that has settled a gift stays while it's earned, whatever is closed" {
  (tallies, lines) = ([closing(1, tally(1, 10)), tally(2, 10)], [free(1)])
  matching = match_up(tallies, lines, [had(0, line: 0)])
  expect matching.received == [1, 0]
    and matching.matches_to_save(tallies, lines) == [had(0, line: 0)]
}

test "a box that was sent ahead doesn't settle the gift that's closed" {
  (tallies, lines) = ([closing(1, tally(1, 10, backordered: 10))], [free(1)])
  matching = match_up(tallies, lines, [])
  expect matching.received == [1] and matching.matches_to_save(tallies, lines).is_empty()
}

// ## Against the most that any matching could settle

type Few = Int where 0 <= it <= 4
type Product = Int where 1 <= it <= 4
type Day = Int where 11 <= it <= 13

data Due { earned: Few, pending: Few, closed: Few, gifts: [Product; 2], first_day: Day }
data Sent { boxes: Few, product: Product, day: Day, named: Product? }

type Position = Int where 0 <= it <= 3
data Had { offer: Position, line: Position, boxes: Few }

// For any group of the offers, that's at most what they want plus the boxes that could go to the
// others, and the smallest such limit can always be reached (the max-flow min-cut theorem). An
// offer may have the boxes that are `staying` with it, whenever they came.
fn most_settled(tallies: [Tally], lines: [FreeLine], staying: [Match], wants: [Int]) -> Int {
  limits = List.filled_by(1 << tallies.size, group => {
    var limit = 0, others = List<Size>()
    for at in 0..tallies.size {
      if (group >> at) % 2 == 1 { limit += wants[at] } else { others.push(at) }
    }

    for at, line in lines {
      limit += if others.any(other => line.may_settle(tallies[other])) {
        line.kept
      } else {
        staying.filter(pair => pair.line == at and others.has(pair.offer)).sum(pair => pair.boxes)
      }
    }

    limit
  })

  limits.min() else panic("there's always the empty group")
}

// The settled boxes that are still here, and that their offers still give and need.
fn still_needed(tallies: [Tally], lines: [FreeLine], saved: [Match]) -> List<Match> {
  var staying = List<Match>()
  for pair in saved {
    (tally, line) = (tallies[pair.offer], lines[pair.line])
    if line.offer_id is not none or not tally.offer.gift_ids.has(line.product_id) { continue }

    named = lines.filter(each => each.offer_id is not none and each.may_settle(tally))
    needed = tally.kept / 10
      - named.sum(each => each.kept)
      - staying.filter(each => each.offer == pair.offer).sum(each => each.boxes)
    left = line.kept - staying.filter(each => each.line == pair.line).sum(each => each.boxes)
    staying.push(Match { ..pair, boxes: max(min(pair.boxes, min(needed, left)), 0) })
  }

  staying
}

test "no other matching would settle more of what's earned, or of what's pending" (
  due: [Due; 4],
  sent: [Sent; 6],
  before: [Had; 3],
) {
  has_closures = each(false, true)
  tallies = List.filled_by(due.size, at => Tally {
    ..tally(
      at + 1,
      10 * due[at].earned,
      10 * due[at].pending,
      due[at].gifts.map(gift => Int(gift)),
    ),
    first_ordered_on: january(due[at].first_day),
    closed: if has_closures { due[at].closed } else { 0 },
  })

  lines = sent.map(line => free(line.boxes, line.product, line.day, line.named.map(id => Int(id))))
  saved_before = each([], in_order(before.map(each => had(each.offer, each.line, each.boxes))))
  matching = match_up(tallies, lines, saved_before)
  received = matching.received

  // Saving what's settled changes nothing that's owed.
  saved = matching.matches_to_save(tallies, lines)
  again = match_up(tallies, lines, saved).received
  expect every at in 0..due.size {
    open = due[at].earned - tallies[at].closed
    min(again[at], open) == min(received[at], open)
  }

  // A closed gift wants no box, though an offer keeps its named and saved ones that it earns.
  for goals in [due.map(each => Int(each.earned)), due.map(each => each.earned + each.pending)] {
    wants = List.filled_by(
      due.size,
      at => max(goals[at] - tallies[at].closed, min(matching.named_or_saved[at], due[at].earned)),
    )
    expect List.filled_by(due.size, at => min(received[at], wants[at])).sum()
      == most_settled(tallies, lines, still_needed(tallies, lines, saved_before), wants)
  }
}
