fn bought(product: Int, boxes: Size, spent: Usd, offer: Int? = 1) -> Purchase {
  Purchase {
    offer_id: offer.map(id => Id<Offers>(id)),
    product_id: Id<Products>(product),
    boxes,
    spent,
  }
}

fn gift(product: Int, boxes: Size, offer: Int = 1) -> FreeGoods {
  FreeGoods { offer_id: Id<Offers>(offer), product_id: Id<Products>(product), boxes }
}

// The costs of products 1 to 3.
fn costs_of(purchases: [Purchase], gifts: [FreeGoods]) -> List<Usd> {
  costs = real_costs(purchases, gifts)
  [1, 2, 3].map(id => costs.get(Id<Products>(id)) else 0)
}

test "at one price, every box of an offer costs the same" {
  expect costs_of([bought(1, 6, 66), bought(2, 4, 44)], [gift(3, 1)]) == [60, 40, 10]
  expect costs_of([bought(1, 10, 130)], [gift(2, 1), gift(3, 2)]) == [100, 10, 20]
  expect costs_of([bought(1, 2, 100)], [gift(2, 1)]) == [66.67, 33.33, 0]
}

test "a dear product stays dearer than a cheap one" {
  expect costs_of([bought(1, 2, 100), bought(2, 2, 10)], [gift(3, 1)]) == [80, 8, 22]
}

test "a gift takes nothing from purchases outside its offer" {
  purchases = [bought(1, 9, 90, offer: none), bought(2, 9, 90, offer: 2)]
  expect costs_of(purchases, [gift(3, 1)]) == [90, 90, 0]
}

test "a fee for boxes that were all sent back is still somebody's cost" {
  expect costs_of([bought(1, 0, 15)], []) == [15, 0, 0]
  expect costs_of([bought(1, 0, 15)], [gift(2, 1)]) == [0, 15, 0]
}
