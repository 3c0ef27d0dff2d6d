import ./terms { january, offer }

type Product = Int where 1 <= it <= 2
type Day = Int where 10 <= it <= 12
type Small = Int where 0 <= it <= 6
type SetSize = Int where 1 <= it <= 12
type Gifts = Int where 1 <= it <= 3

data Terms { buy: SetSize, get: Gifts, received: Small = 0, only: Product? = none, from: Day = 10 }

data Bought {
  boxes: Small,
  to_come: Small = 0,
  under: Small,
  is_pinned: Bool = false,
  product: Product = 1,
  on: Day = 12,
}

fn rivals_of(all_terms: [Terms]) -> List<Rival> {
  List.filled_by(all_terms.size, at => {
    terms = all_terms[at]
    products: List<Int> = if terms.only is some(product) { [product] } else { [1, 2] }
    Rival {
      offer: Offer { ..offer(at, terms.buy, terms.get, products), starts_on: january(terms.from) },
      resolved: terms.received,
    }
  })
}

// Returns the position of each line's offer, once the lines have moved.
fn improved(offers: [Terms], lines: [Bought]) -> List<Int> {
  var lots = lines.map(line => Lot {
    id: Id<OrderLines>(1),
    product_id: Id<Products>(line.product),
    placed_on: january(line.on),
    boxes: line.boxes + line.to_come,
    kept: line.boxes,
    rival: line.under,
    is_pinned: line.is_pinned,
  })

  improve(rivals_of(offers), edit lots)
  lots.map(lot => Int(lot.rival))
}

// Each line is a number of boxes, under the first offer.
fn under_first(boxes: [Small]) -> List<Bought> { boxes.map(n => Bought { boxes: n, under: 0 }) }

test "the largest rise goes first, and a tie goes to the offer that was entered first" {
  poor = Terms { buy: 12, get: 1 }
  expect improved([poor, Terms { buy: 6, get: 2 }, Terms { buy: 3, get: 1 }], under_first([6]))
    == [1]

  // If the narrow offer went first, the wide one would gain nothing by taking both lines.
  lines = [Bought { boxes: 3, under: 0 }, Bought { boxes: 3, under: 0, product: 2 }]
  narrow = [Terms { buy: 3, get: 1, only: 1 }, Terms { buy: 3, get: 1, only: 2 }]
  expect improved([poor, narrow[0], narrow[1]], lines) == [1, 2]
  expect improved([poor, narrow[0], narrow[1], Terms { buy: 6, get: 2 }], lines) == [3, 3]
}

test "an offer keeps as many of its oldest lines as its gifts need, or all if they fall short" {
  (received, kept) = each((0, 0), (1, 2), (2, 3), (3, 4), (4, 4))
  offers = [Terms { buy: 4, get: 1, received }, Terms { buy: 1, get: 1 }]
  expect improved(offers, under_first([3, 3, 3, 3]))
    == List.filled(kept, 0) + List.filled(4 - kept, 1)
}

test "a backorder earns no gift that has arrived, but counts toward the total" {
  offers = [Terms { buy: 4, get: 1, received: 1 }, Terms { buy: 1, get: 1 }]
  (backorder, delivered) =
    (Bought { boxes: 0, to_come: 4, under: 0 }, Bought { boxes: 4, under: 0 })
  expect improved(offers, [backorder, delivered, backorder]) == [0, 0, 1]
  expect improved(offers, [backorder, backorder]) == [0, 0]
}

test "a newer line of the manager's doesn't free an older one" {
  offers = [Terms { buy: 4, get: 1, received: 1 }, Terms { buy: 1, get: 1 }]
  lines = [Bought { boxes: 4, under: 0 }, Bought { boxes: 4, under: 0, is_pinned: true }]
  expect improved(offers, lines) == [0, 0]
}

expect improved([], []) == []

// ## A plain model, from the rules in NOTES.md

fn Terms.covers(self, line: Bought) -> Bool {
  (@only is none or @only == line.product) and @from <= line.on
}

fn earned(offers: [Terms], at: Int, lines: [Bought]) -> Int {
  lines.filter(line => line.under == at).sum(line => line.boxes + line.to_come) / offers[at].buy
    * offers[at].get
}

fn total(offers: [Terms], lines: [Bought]) -> Int {
  List.filled_by(offers.size, at => earned(offers, at, lines)).sum()
}

fn after_taking(offers: [Terms], lines: [Bought], taker: Int) -> List<Bought> {
  List.filled_by(lines.size, at => {
    line = lines[at]
    arrived = lines[..at].map(older => Bought { ..older, to_come: 0 })
    is_spare = earned(offers, line.under, arrived) >= offers[line.under].received
    moves = is_spare and not line.is_pinned and offers[taker].covers(line)
    if moves { Bought { ..line, under: taker } } else { line }
  })
}

fn plainly_improved(offers: [Terms], lines: [Bought]) -> List<Int> {
  var best = copy lines
  for taker in 0..offers.size {
    after = after_taking(offers, lines, taker)
    if total(offers, after) > total(offers, best) { best = after }
  }

  if best == lines { lines.map(line => Int(line.under)) } else { plainly_improved(offers, best) }
}

test "lines move as the plain model says" (offers: [Terms; 4], drawn: [Bought; 8]) {
  // Each line begins under an offer that covers it.
  lines = drawn.sorted_by(line => line.on).filter_map(line => {
    under = line.under % offers.size
    if offers[under].covers(line) { Bought { ..line, under } } else { none }
  })

  expect improved(offers, lines) == plainly_improved(offers, lines)
}
