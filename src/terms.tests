import time { Date }
import server/row_ids { Id }

pub fn january(day: Int) -> Date { Date.of(2027, 1, day) else panic("January has no such day") }

// An offer of supplier 1's, from January 10 to 20.
pub fn offer(id: Int, buy: Int, get: Int, products: [Int] = [1], gifts: [Int] = [1]) -> Offer {
  Offer {
    id: Id<Offers>(id),
    supplier_id: Id<Suppliers>(1),
    name: "Offer {id}",
    starts_on: january(10),
    ends_on: january(20),
    buy,
    get,
    product_ids: products.map(product => Id<Products>(product)),
    gift_ids: gifts.map(gift => Id<Products>(gift)),
  }
}

expect [0, 9, 10, 19, 20].map(paid => offer(1, buy: 10, get: 3).earned_by(paid)) == [0, 0, 3, 3, 6]

test "an offer covers its own supplier's products, from its first day to its last" {
  (supplier, product, day) = (each(1, 2), each(1, 2, 3), each(9, 10, 20, 21))
  gloves = offer(1, buy: 10, get: 1, products: [1, 2], gifts: [3])
  is_covered = gloves.covers(Id<Suppliers>(supplier), Id<Products>(product), january(day))
  expect is_covered == (supplier == 1 and product != 3 and day is 10 | 20)
}

test "two offers overlap if they share a supplier, a product and a day" {
  (supplier, product) = (each(1, 2), each(2, 3))
  (first, last) = each((1, 9), (1, 10), (12, 14), (1, 31), (20, 31), (21, 31))
  gloves = offer(1, buy: 10, get: 1, products: [1, 2])
  other = Offer {
    ..offer(2, buy: 10, get: 1, products: [4, product]),
    supplier_id: Id<Suppliers>(supplier),
    starts_on: january(first),
    ends_on: january(last),
  }

  expect gloves.overlaps(other) == (supplier == 1 and product == 2 and last != 9 and first != 21)
  expect other.overlaps(gloves) == gloves.overlaps(other)
}
