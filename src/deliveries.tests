import keys
import tasks
import server/scenarios { TestClient }
import ./office {
  Closing, FreeBack, Gift, Parcel, SentBack, add_offer, benson, boxes_of, cancel, close, deliver,
  manager, masks, medium, order, receive, send_back, small, standing, with_office,
}

with scenarios
with Keys, KeyChecks = office.keys()

test "one delivery fills lines of several orders, and the rest stays on backorder" {
  with_office(ann => {
    (first, second) = (order([(small, 6)])[0], order([(medium, 4)])[0])
    parcel = Parcel { packing_slip: "S-1", paid: [boxes_of(first, 2), boxes_of(second, 4)] }
    expect ann.post("/deliveries", json.encode(parcel)).status() == 201
    expect deliver(parcel).text_at("code") == "already_recorded"
    expect ann.get("/backorders").int_at("items.size") == 1
    expect ann.get("/backorders").int_at("items.0.backordered") == 4

    expect cancel(first, 5).text_at("code") == "too_many"
    expect cancel(first, 1).status() == 200
    expect deliver(Parcel { paid: [boxes_of(first, 4)] }).text_at("code") == "too_many"

    expect ann.delete("/orders/1").status() == 409
    expect ann.delete("/deliveries/1").status() == 204
    expect ann.get("/orders/1").int_at("lines.0.backordered") == 5
  })
}

test "a bad delivery is refused whole" {
  with_office(ann => {
    (offer_id, line) = (add_offer(), order([(small, 6)])[0])
    for parcel in [
      Parcel {},
      Parcel { supplier_id: 9, free: [Gift {}] },
      Parcel { supplier_id: benson, paid: [boxes_of(line, 1)] },
      Parcel { delivered_on: "2027-01-09", paid: [boxes_of(line, 1)] },
      Parcel { paid: [boxes_of(line, 4), boxes_of(line, 4)] },
      Parcel { paid: [boxes_of(line, 1), boxes_of(9, 1)] },
      Parcel { paid: [boxes_of(line, 1)], free: [Gift { product_id: 9 }] },
      Parcel { free: [Gift { offer_id: 9 }] },
      Parcel { free: [Gift { offer_id, product_id: masks }] },
      Parcel { supplier_id: benson, free: [Gift { offer_id }] },
    ] {
      expect deliver(parcel).status() == 400
    }

    expect ann.get("/deliveries").int_at("items.size") == 0
  })
}

test "when several people receive or cancel the same boxes at once, only one does" {
  with_office(ann => {
    line = order([(small, 6)])[0]
    statuses = tasks.map_index(3, at => {
      parcel = Parcel { packing_slip: "S-{at}", paid: [boxes_of(line, 4)] }
      reply = if at == 0 { cancel(line, 4) } else { deliver(parcel) }
      reply.status()
    })

    expect statuses.count(status => status == 409) == 2
    expect ann.get("/backorders").int_at("items.0.backordered") == 2
  })
}

test "a retry doesn't record a delivery twice, even if a reply is lost" {
  with_office(ann => {
    retrying = ann.with_header("idempotency-key", "k")
    body = json.encode(Parcel { paid: [boxes_of(order([(small, 6)])[0], 2)], free: [Gift {}] })
    _ = simulate(only: [:lost_reply], () => retrying.post("/deliveries", body))
    expect retrying.post("/deliveries", body).status() == 201
    expect ann.get("/deliveries").int_at("items.size") == 1
  })
}

// ## Deleting the boxes that earned a gift

// Line 1 has 20 boxes on order, under offer 1.
fn with_order(scene: fn(TestClient)) {
  with_office(ann => {
    _ = add_offer()
    _ = order([(small, 20)], on: "2027-01-05")
    scene(ann)
  })
}

// Delivers boxes of line 1, and a free line for each free box, in January. Returns the delivery's
// id.
fn deliver_on(day: Int, paid: Int = 0, free: Int = 0, offer_id: Int? = none) -> Int {
  reply = deliver(Parcel {
    delivered_on: "2027-01-{day.zero_pad(2)}",
    paid: if paid == 0 { [] } else { [boxes_of(1, paid)] },
    free: List.filled(free, Gift { offer_id }),
  })

  reply.int_at("id")
}

fn is_left_to_manager(ann: TestClient, delivery: Int) {
  before = ann.get("/offers/1").body
  refused = ann.delete("/deliveries/{delivery}")
  expect refused.status() == 409 and refused.text_at("code") == "gift_received"
  expect ann.get("/offers/1").body == before
  expect manager().delete("/deliveries/{delivery}").status() == 204
}

test "an assistant may delete boxes that no gift needs, and those that came with their gift" {
  offer_id = each(none, some(1))
  with_order(ann => {
    (first, second) =
      (deliver_on(8, paid: 10, free: 1, offer_id: offer_id), deliver_on(20, paid: 10))
    for id in [second, first] { expect ann.delete("/deliveries/{id}").status() == 204 }
    expect standing(1) == "pending 2"
  })
}

test "a gift that was only sent ahead doesn't stop a deletion" {
  offer_id = each(none, some(1))
  with_order(ann => {
    first = deliver_on(8, paid: 10, free: 1, offer_id: offer_id)
    _ = deliver_on(9, free: 1, offer_id: offer_id)
    expect ann.delete("/deliveries/{first}").status() == 204
    expect standing(1) == "received 1, pending 1"
  })
}

test "a delivery's own gift doesn't excuse another that its boxes earned" {
  other = each("received", "closed")
  with_order(ann => {
    first = deliver_on(8, paid: 20, free: 1)
    if other == "received" { _ = deliver_on(9, free: 1) } else { _ = close(Closing {}) }
    is_left_to_manager(ann, first)
  })
}

test "nor does a box that it brought ahead" {
  with_order(ann => {
    _ = deliver_on(7, free: 1)
    is_left_to_manager(ann, deliver_on(8, paid: 10, free: 1))
  })
}

test "deleting a gift's own delivery ends its protection" {
  with_order(ann => {
    (paid, gift) = (deliver_on(8, paid: 10), deliver_on(9, free: 1))
    expect [paid, gift, paid].map(id => ann.delete("/deliveries/{id}").status()) == [409, 204, 204]
  })
}

test "an assistant may record a return that forfeits a gift, and a return's refusal comes first" {
  is_paid = each(true, false)
  with_order(ann => {
    _ = deliver_on(7, free: 1)
    delivery = deliver_on(8, paid: 11, free: 1)
    sent = if is_paid {
      SentBack { paid: [boxes_of(1, 1)] }
    } else {
      SentBack { free: [FreeBack { free_line_id: 2, boxes: 1 }] }
    }

    expect send_back(sent).status() == 201
    refused = ann.delete("/deliveries/{delivery}")
    expect refused.status() == 409
    expect refused.body == manager().delete("/deliveries/{delivery}").body

    forfeiting = json.encode(SentBack { paid: [boxes_of(1, 2)] })
    expect ann.post("/returns", forfeiting).int_at("effect.offers.0.already_received") == 1
  })
}

test "two assistants can't each delete the boxes that the other left to earn a gift" {
  with_order(ann => {
    deliveries = [deliver_on(8, paid: 10), deliver_on(9, paid: 10)]
    _ = deliver_on(10, free: 1)
    statuses = simulate(only: [], () => {
      tasks.map(deliveries, id => ann.delete("/deliveries/{id}").status())
    })

    expect statuses.sorted() == [204, 409] and standing(1) == "earned 1, received 1, pending 1"
  })
}

test "a gift isn't closed while an assistant deletes the boxes that earned it" {
  with_order(ann => {
    delivery = deliver_on(8, paid: 10)
    statuses = simulate(only: [], () => tasks.map_index(2, at => {
      if at == 0 {
        close(Closing {}).status()
      } else {
        ann.delete("/deliveries/{delivery}").status()
      }
    }))

    expect statuses == [201, 409] or statuses == [409, 204]
  })
}
