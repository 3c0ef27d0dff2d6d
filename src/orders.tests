import keys
import server/scenarios { Reply }
import ./office { acme, benson, cancel, medium, order, order_body, small, with_office }

with scenarios
with Keys, KeyChecks = office.keys()

test "an order is recorded once, and a mistaken one can be deleted" {
  with_office(ann => {
    body = order_body("A-1", acme, "2027-01-10", [(small, 6), (medium, 4)])
    placed = ann.post("/orders", body)
    expect placed.status() == 201 and placed.int_at("lines.1.backordered") == 4
    expect ann.get("/orders/1").body == placed.body
    expect ann.post("/orders", body).text_at("code") == "already_recorded"

    // Another supplier may use the same reference.
    expect ann.post("/orders", order_body("A-1", benson, "2027-01-10", [(small, 1)])).status()
      == 201
    expect ann.delete("/orders/1").status() == 204 and ann.get("/orders/1").status() == 404
    expect ann.get("/backorders").int_at("items.size") == 1
  })
}

test "a bad order is refused whole" {
  with_office(ann => {
    for body in [
      order_body("A-1", 9, "2027-01-10", [(small, 1)]),
      order_body("A-1", acme, "2027-01-10", [(small, 1), (9, 1)]),
      order_body("A-1", acme, "2027-01-10", [(small, 0)]),
      order_body("A-1", acme, "2027-01-10", [(small, 100_001)]),
      order_body("A-1", acme, "2027-01-10", []),
      order_body("A-1", acme, "2027-02-30", [(small, 1)]),
      order_body("A-1", acme, "0000-01-10", [(small, 1)]),
    ] {
      expect ann.post("/orders", body).status() == 400
    }

    expect ann.get("/orders").int_at("items.size") == 0
  })
}

test "canceling a backorder takes it off the list, and can be undone" {
  with_office(ann => {
    line = order([(small, 6)])[0]
    expect cancel(line, 7).text_at("code") == "too_many"
    expect cancel(line, 6).int_at("backordered") == 0
    expect ann.get("/backorders").int_at("items.size") == 0
    expect cancel(line, 2).int_at("backordered") == 4
    expect ann.get("/backorders").int_at("items.0.id") == line
  })
}

fn ids_on(page: Reply) -> List<Int> {
  List.filled_by(page.int_at("items.size"), at => page.int_at("items.{at}.id"))
}

test "orders are listed a page at a time, newest first" {
  with_office(ann => {
    for _ in 0..5 { _ = order([(small, 10)]) }
    first = ann.get("/orders?limit=2")
    second = ann.get("/orders?limit=2&after={first.text_at("next")}")
    third = ann.get("/orders?limit=2&after={second.text_at("next")}")
    expect ids_on(first) == [5, 4] and ids_on(second) == [3, 2] and ids_on(third) == [1]

    expect ann.get("/orders?limit=100").status() == 200
    for query in ["limit=0", "limit=101", "after=x"] {
      expect ann.get("/orders?{query}").status() == 400
    }
  })
}
