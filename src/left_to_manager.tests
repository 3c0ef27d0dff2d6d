// The changes that get an assistant 409 `gift_received`, and those that don't.
import json
import keys
import tasks
import server/scenarios { Reply, TestClient }
import ./office {
  Closing, Deal, FreeBack, Gift, Parcel, SentBack, add_offer, boxes_of, close, correct_date,
  deliver, free_gloves, manager, masks, order, quarterly, receive, send_back, small, standing,
  total_spent, with_office,
}
import ./order_dates { a, b, with_offers }

with scenarios
with Keys, KeyChecks = office.keys()

// The assistant's request has to be refused, and to change nothing.
fn is_refused(ann: TestClient, send: fn(TestClient) -> Reply) {
  paths = ["/orders/1", "/orders/2", "/deliveries", "/offers/1", "/offers/2", "/owed"]
  before = paths.map(path => ann.get(path).body)
  refused = send(ann)
  expect refused.status() == 409 and refused.text_at("code") == "gift_received"
  expect paths.map(path => ann.get(path).body) == before
}

// Once the assistant has been refused, the manager sends the same request, and gets `status`.
fn needs_manager(ann: TestClient, status: Int, send: fn(TestClient) -> Reply) {
  is_refused(ann, send)
  expect send(manager()).status() == status
}

// ## Correcting the date of the order that earned a gift

// Records an order of March 31 that comes on April 10.
fn buy_late(lines: [(Int, Int)]) {
  for at, line in order(lines, on: "2027-03-31") {
    _ = receive(line, lines[at].1, on: "2027-04-10")
  }
}

test "only the manager takes the boxes that earned a received gift to another offer" {
  is_named = each(true, false)
  with_offers(ann => {
    buy_late([(small, 10)])
    free_gloves(on: "2027-04-10", offer_id: if is_named { a } else { none })
    expect correct_date(ann, 1, "2027-04-11").text_at("code") == "too_late"
    expect correct_date(ann, 1, "2027-03-30").status() == 200

    needs_manager(ann, 200, by => correct_date(by, 1, "2027-04-01"))
    expect [standing(a), standing(b)]
      == if is_named {
        ["received 1, unearned 1", "earned 2, owed 2"]
      } else {
        ["", "earned 2, received 1, owed 1"]
      }
  })
}

test "an assistant may take the boxes that a received gift doesn't need" {
  with_offers(ann => {
    for _ in 0..2 { buy_late([(small, 10)]) }
    free_gloves(on: "2027-04-10")
    expect correct_date(ann, 1, "2027-04-01").status() == 200
    expect standing(a) == "earned 1, received 1" and standing(b) == "earned 2, owed 2"

    // A backorder doesn't stand in for the line that's left.
    _ = order([(small, 10)])
    needs_manager(ann, 200, by => correct_date(by, 2, "2027-04-01"))
  })
}

test "only the manager leaves the line that earned a received gift with no offer" {
  with_offers(ann => {
    buy_late([(small, 10)])
    free_gloves(on: "2027-04-10")
    needs_manager(ann, 200, by => correct_date(by, 1, "2026-03-31"))
    expect standing(a) == "" and ann.get("/owed").int_at("unmatched.size") == 1
  })
}

test "it needs the manager if just some of those boxes go to another offer" {
  with_offers(ann => {
    mixed = Deal { ..quarterly("A", 10, 1), product_ids: [small, masks] }
    expect manager().put("/offers/{a}", json.encode(mixed)).status() == 200
    buy_late([(small, 5), (masks, 5)])
    free_gloves(on: "2027-04-10")
    needs_manager(ann, 200, by => correct_date(by, 1, "2027-04-01"))
  })
}

test "a box that was only sent ahead doesn't stop a correction" {
  is_named = each(true, false)
  with_offers(ann => {
    _ = order([(small, 10)], on: "2027-03-31")
    free_gloves(on: "2027-04-10", offer_id: if is_named { a } else { none })
    expect standing(a) == "received 1" and correct_date(ann, 1, "2027-04-01").status() == 200
  })
}

test "nor does a gift that a return has already forfeited" {
  with_offers(ann => {
    buy_late([(small, 10)])
    _ = close(Closing {})
    _ = send_back(SentBack { returned_on: "2027-04-11", paid: [boxes_of(1, 1)] })
    expect correct_date(ann, 1, "2027-04-01").status() == 200
  })
}

test "a closed gift keeps its credit when the manager corrects the order that earned it" {
  with_offers(ann => {
    line = order([(small, 20)], on: "2027-03-31")[0]
    _ = receive(line, 10, on: "2027-04-10")
    expect close(Closing { credit: 5 }).status() == 201
    free_gloves(on: "2027-04-10")
    expect standing(a) == "earned 1, received 1, closed 1"

    spent = total_spent()
    needs_manager(ann, 200, by => correct_date(by, 1, "2027-04-01"))
    expect standing(a) == "closed 1, unearned 1"
    expect total_spent() == spent
  })
}

test "an assistant can't get round that in steps, however the gift was resolved" {
  gift = each("received", "named", "credited", "written off")
  with_offers(ann => {
    buy_late([(small, 10)])
    match gift {
      "received" => free_gloves(on: "2027-04-12")
      "named" => free_gloves(on: "2027-04-12", offer_id: a)
      "credited" => expect close(Closing { credit: 10 }).status() == 201
      else => expect close(Closing {}).status() == 201
    }

    for day in ["2027-04-01", "2026-12-31"] { is_refused(ann, by => correct_date(by, 1, day)) }
    is_refused(ann, by => by.delete("/deliveries/1"))
    expect ann.get("/orders/1").text_at("placed_on") == "2027-03-31"
    expect ann.get("/offers/{a}").int_at("earned") == 1
    expect correct_date(manager(), 1, "2026-12-31").status() == 200
  })
}

// ## Deleting the boxes that earned a gift

// Line 1 has 20 boxes on order, under offer 1.
fn with_order(scene: fn(TestClient)) {
  with_office(ann => {
    _ = add_offer()
    _ = order([(small, 20)], on: "2027-01-05")
    scene(ann)
  })
}

// Delivers boxes of line 1, and a free line for each free box, in January. Returns the delivery's
// id.
fn deliver_on(day: Int, paid: Int = 0, free: Int = 0, offer_id: Int? = none) -> Int {
  reply = deliver(Parcel {
    delivered_on: "2027-01-{day.zero_pad(2)}",
    paid: if paid == 0 { [] } else { [boxes_of(1, paid)] },
    free: List.filled(free, Gift { offer_id }),
  })

  reply.int_at("id")
}

test "an assistant may delete boxes that no gift needs, and those that came with their gift" {
  offer_id = each(none, some(1))
  with_order(ann => {
    (first, second) =
      (deliver_on(8, paid: 10, free: 1, offer_id: offer_id), deliver_on(20, paid: 10))
    for id in [second, first] { expect ann.delete("/deliveries/{id}").status() == 204 }
    expect standing(1) == "pending 2"
  })
}

test "a gift that was only sent ahead doesn't stop a deletion" {
  offer_id = each(none, some(1))
  with_order(ann => {
    first = deliver_on(8, paid: 10, free: 1, offer_id: offer_id)
    _ = deliver_on(9, free: 1, offer_id: offer_id)
    expect ann.delete("/deliveries/{first}").status() == 204
    expect standing(1) == "received 1, pending 1"
  })
}

test "a delivery's own gift doesn't excuse another that its boxes earned" {
  other = each("received", "closed")
  with_order(ann => {
    first = deliver_on(8, paid: 20, free: 1)
    if other == "received" { _ = deliver_on(9, free: 1) } else { _ = close(Closing {}) }
    needs_manager(ann, 204, by => by.delete("/deliveries/{first}"))
  })
}

test "nor does a box that it brought ahead" {
  with_order(ann => {
    _ = deliver_on(7, free: 1)
    delivery = deliver_on(8, paid: 10, free: 1)
    needs_manager(ann, 204, by => by.delete("/deliveries/{delivery}"))
  })
}

test "deleting a gift's own delivery ends its protection" {
  with_order(ann => {
    (paid, gift) = (deliver_on(8, paid: 10), deliver_on(9, free: 1))
    expect [paid, gift, paid].map(id => ann.delete("/deliveries/{id}").status()) == [409, 204, 204]
  })
}

test "an assistant may record a return that forfeits a gift, and a return's refusal comes first" {
  is_paid = each(true, false)
  with_order(ann => {
    _ = deliver_on(7, free: 1)
    delivery = deliver_on(8, paid: 11, free: 1)
    sent = if is_paid {
      SentBack { paid: [boxes_of(1, 1)] }
    } else {
      SentBack { free: [FreeBack { free_line_id: 2, boxes: 1 }] }
    }

    expect send_back(sent).status() == 201
    refused = ann.delete("/deliveries/{delivery}")
    expect refused.status() == 409
    expect refused.body == manager().delete("/deliveries/{delivery}").body

    forfeiting = json.encode(SentBack { paid: [boxes_of(1, 2)] })
    expect ann.post("/returns", forfeiting).int_at("effect.offers.0.already_received") == 1
  })
}

test "two assistants can't each delete the boxes that the other left to earn a gift" {
  with_order(ann => {
    deliveries = [deliver_on(8, paid: 10), deliver_on(9, paid: 10)]
    _ = deliver_on(10, free: 1)
    statuses = simulate(only: [], () => {
      tasks.map(deliveries, id => ann.delete("/deliveries/{id}").status())
    })

    expect statuses.sorted() == [204, 409] and standing(1) == "earned 1, received 1, pending 1"
  })
}

test "a gift isn't closed while an assistant deletes the boxes that earned it" {
  with_order(ann => {
    delivery = deliver_on(8, paid: 10)
    statuses = simulate(only: [], () => tasks.map_index(2, at => {
      if at == 0 {
        close(Closing {}).status()
      } else {
        ann.delete("/deliveries/{delivery}").status()
      }
    }))

    expect statuses == [201, 409] or statuses == [409, 204]
  })
}
