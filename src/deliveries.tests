import keys
import tasks
import server/scenarios
import ./office {
  Gift, Parcel, add_offer, benson, boxes_of, cancel, deliver, masks, medium, order, receive, small,
  with_office,
}

with scenarios
with Keys, KeyChecks = office.keys()

test "one delivery fills lines of several orders, and the rest stays on backorder" {
  with_office(ann => {
    (first, second) = (order([(small, 6)])[0], order([(medium, 4)])[0])
    parcel = Parcel { packing_slip: "S-1", paid: [boxes_of(first, 2), boxes_of(second, 4)] }
    expect ann.post("/deliveries", json.encode(parcel)).status() == 201
    expect deliver(parcel).text_at("code") == "already_recorded"
    expect ann.get("/backorders").int_at("items.size") == 1
    expect ann.get("/backorders").int_at("items.0.backordered") == 4

    expect cancel(first, 5).text_at("code") == "too_many"
    expect cancel(first, 1).status() == 200
    expect deliver(Parcel { paid: [boxes_of(first, 4)] }).text_at("code") == "too_many"

    expect ann.delete("/orders/1").status() == 409
    expect ann.delete("/deliveries/1").status() == 204
    expect ann.get("/orders/1").int_at("lines.0.backordered") == 5
  })
}

test "a bad delivery is refused whole" {
  with_office(ann => {
    (offer_id, line) = (add_offer(), order([(small, 6)])[0])
    for parcel in [
      Parcel {},
      Parcel { supplier_id: 9, free: [Gift {}] },
      Parcel { supplier_id: benson, paid: [boxes_of(line, 1)] },
      Parcel { delivered_on: "2027-01-09", paid: [boxes_of(line, 1)] },
      Parcel { paid: [boxes_of(line, 4), boxes_of(line, 4)] },
      Parcel { paid: [boxes_of(line, 1), boxes_of(9, 1)] },
      Parcel { paid: [boxes_of(line, 1)], free: [Gift { product_id: 9 }] },
      Parcel { free: [Gift { offer_id: 9 }] },
      Parcel { free: [Gift { offer_id, product_id: masks }] },
      Parcel { supplier_id: benson, free: [Gift { offer_id }] },
    ] {
      expect deliver(parcel).status() == 400
    }

    expect ann.get("/deliveries").int_at("items.size") == 0
  })
}

test "when several people receive or cancel the same boxes at once, only one does" {
  with_office(ann => {
    line = order([(small, 6)])[0]
    statuses = tasks.map_index(3, at => {
      parcel = Parcel { packing_slip: "S-{at}", paid: [boxes_of(line, 4)] }
      reply = if at == 0 { cancel(line, 4) } else { deliver(parcel) }
      reply.status()
    })

    expect statuses.count(status => status == 409) == 2
    expect ann.get("/backorders").int_at("items.0.backordered") == 2
  })
}

test "a retry doesn't record a delivery twice, even if a reply is lost" {
  with_office(ann => {
    retrying = ann.with_header("idempotency-key", "k")
    body = json.encode(Parcel { paid: [boxes_of(order([(small, 6)])[0], 2)], free: [Gift {}] })
    _ = simulate(only: [:lost_reply], () => retrying.post("/deliveries", body))
    expect retrying.post("/deliveries", body).status() == 201
    expect ann.get("/deliveries").int_at("items.size") == 1
  })
}
