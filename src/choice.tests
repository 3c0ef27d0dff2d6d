import ./access { OrderLines, Orders, Products, Suppliers }
import ./terms { january, offer }

// Each line is a product and a number of boxes. 0 in the answer stands for no offer.
fn chosen(offers: [(Offer, Size)], order: [(Int, Size)]) -> List<Int> {
  candidates = offers.map(((offer, boxes)) => Candidate { offer, boxes })
  lines = order.map(((product, boxes)) => Line {
    id: Id<OrderLines>(1),
    order_id: Id<Orders>(1),
    order_reference: "PO-1",
    supplier_id: Id<Suppliers>(1),
    placed_on: january(15),
    product_id: Id<Products>(product),
    offer_id: none,
    ordered: boxes,
    canceled: 0,
    delivered: 0,
    backordered: boxes,
    returned: 0,
    kept: 0,
  })

  choose(candidates, lines).map(id => id?.value else 0)
}

test "a bigger offer only takes an order that reaches it" {
  (tens, hundreds) = (offer(1, 10, 1, products: [1, 2]), offer(2, 100, 30, products: [1, 2]))
  expect chosen([(tens, 0), (hundreds, 0)], [(1, 20)]) == [1]
  expect chosen([(tens, 0), (hundreds, 0)], [(1, 50), (2, 50)]) == [2, 2]
  expect chosen([(tens, 0), (hundreds, 80)], [(1, 20)]) == [2]
}

test "a narrow offer takes its product if it pays better, and leaves the rest" {
  offers: List<(Offer, Size)> = [(offer(1, 10, 1, products: [1, 2]), 0), (offer(2, 10, 2, [2]), 0)]
  expect chosen(offers, [(1, 50), (2, 10), (3, 10)]) == [1, 2, 0]
  expect chosen(offers, [(1, 5), (2, 5)]) == [1, 1]
}

test "a tie goes to the better rate, and then to the first offer" {
  expect chosen([(offer(1, 10, 1), 0), (offer(2, 10, 2), 0)], [(1, 3)]) == [2]
  expect chosen([(offer(1, 10, 1), 0), (offer(2, 20, 2), 0)], [(1, 20)]) == [1]
}

expect chosen([], [(1, 10)]) == [0]
expect chosen([(offer(1, 10, 1), 0)], [(1, 0)]) == [1]
