import ./terms { january, offer }

// For a "buy 10, get 1" offer whose first order was on January 12.
fn tally(id: Int, kept: Size, backordered: Size = 0, gifts: [Int] = [1]) -> Tally {
  Tally { offer: offer(id, 10, 1, gifts: gifts), first_ordered_on: january(12), kept, backordered }
}

fn free(kept: Size, product: Int = 1, day: Int = 25, named: Int? = none) -> FreeLine {
  FreeLine {
    id: Id<FreeLines>(1),
    delivery_id: Id<Deliveries>(1),
    supplier_id: Id<Suppliers>(1),
    delivered_on: january(day),
    product_id: Id<Products>(product),
    offer_id: named.map(id => Id<Offers>(id)),
    kept,
  }
}

// What each offer has received, and what's left of each line.
fn outcome(tallies: [Tally], lines: [FreeLine]) -> Text {
  matching = match_up(tallies, lines)
  "{matching.received} {matching.unmatched}"
}

test "one line can settle several offers, and what's left over is unmatched" {
  expect outcome([tally(1, 20), tally(2, 30)], [free(3)]) == "[2, 1] [0]"
  expect outcome([tally(1, 20), tally(2, 30)], [free(3), free(4)]) == "[2, 3] [0, 2]"
  expect outcome([], [free(3)]) == "[] [3]"
}

test "what's been earned is settled before what a backorder will earn" {
  tallies = [tally(1, 0, backordered: 10), tally(2, 10)]
  expect outcome(tallies, [free(1)]) == "[0, 1] [0]"
  expect outcome(tallies, [free(3)]) == "[1, 1] [1]"
}

test "a line that names an offer goes to that one alone" {
  expect outcome([tally(1, 10), tally(2, 10)], [free(2, named: 2)]) == "[0, 2] [0]"
  expect outcome([tally(1, 10), tally(2, 10)], [free(1), free(1, named: 1)]) == "[1, 1] [0, 0]"
}

test "another product, another supplier's box or an earlier one settles nothing" {
  expect outcome([tally(1, 10)], [free(1, product: 2)]) == "[0] [1]"
  expect outcome([tally(1, 10)], [FreeLine { ..free(1), supplier_id: Id<Suppliers>(2) }])
    == "[0] [1]"
  expect outcome([tally(1, 10)], [free(1, day: 11)]) == "[0] [1]"
  expect outcome([tally(1, 10)], [free(1, day: 12)]) == "[1] [0]"
}
