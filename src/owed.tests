import keys
import server/scenarios
import ./office {
  Deal, Gift, Parcel, add_offer, benson, boxes_of, boxes_owed, buy, cancel, deliver, free_gloves,
  masks, medium, order, receive, small, with_office,
}

with scenarios
with Keys, KeyChecks = office.keys()

test "mixed sizes count together across orders, and a gift is owed until it arrives" {
  with_office(ann => {
    _ = add_offer()
    _ = buy([(small, 6), (masks, 30)])
    expect ann.get("/owed").body == `{"boxes_owed":0,"boxes_overdue":0,"offers":[],"unmatched":[]}`

    _ = buy([(medium, 15)], on: "2027-01-15")
    owed = ann.get("/owed")
    expect owed.int_at("boxes_owed") == 2 and owed.int_at("offers.0.owed") == 2
    expect owed.text_at("offers.0.supplier.name") == "Acme"
    expect owed.text_at("offers.0.gifts.1.name") == "Gloves M"
    expect ann.get("/owed?supplier_id={benson}").int_at("boxes_owed") == 0
    expect ann.get("/owed?supplier_id=9").status() == 400

    _ = deliver(Parcel { delivered_on: "2027-06-01", free: [Gift { product_id: medium }] })
    expect boxes_owed() == 1
    statement = ann.get("/offers/1")
    expect statement.int_at("boxes_counted") == 21 and statement.int_at("received") == 1
    expect statement.text_at("purchases.1.order_reference") == "PO-2"
    expect statement.text_at("gifts_received.0.delivered_on") == "2027-06-01"
  })
}

test "a backorder earns its gift when it arrives, long after the offer has ended" {
  with_office(ann => {
    _ = add_offer()
    line = order([(small, 30)], on: "2027-01-31")[0]
    _ = receive(line, 9, on: "2027-02-02")
    expect boxes_owed() == 0 and ann.get("/owed").int_at("offers.0.pending") == 3

    _ = cancel(line, 10)
    _ = receive(line, 11, on: "9999-12-31")
    expect boxes_owed() == 2 and ann.get("/owed").int_at("offers.0.pending") == 0
  })
}

test "free boxes earn nothing, even of a product that counts" {
  with_office(ann => {
    _ = add_offer()
    _ = buy([(small, 19)])
    _ = deliver(Parcel { free: [Gift { boxes: 11 }] })
    expect ann.get("/offers/1").int_at("earned") == 1
    expect ann.get("/owed").int_at("unmatched.0.boxes") == 10
  })
}

test "boxes that two offers cover earn the gifts of one" {
  with_office(_ => {
    _ = add_offer()
    _ = add_offer(Deal { name: "Masks with gloves", get: 2, gift_ids: [masks] })
    _ = buy([(small, 10)])
    expect boxes_owed() == 2
  })
}

test "a gift goes to the offer that has no other choice, and otherwise to the oldest debt" {
  with_office(ann => {
    _ = add_offer(Deal {
      name: "Later",
      starts_on: "2027-01-12",
      product_ids: [medium],
      gift_ids: [small, medium],
    })

    _ = add_offer(Deal { name: "Earlier", product_ids: [small], gift_ids: [small, medium] })
    _ = add_offer(Deal { name: "Narrow", product_ids: [masks], gift_ids: [small] })
    _ = buy([(small, 10)])
    _ = buy([(medium, 10), (masks, 10)], on: "2027-01-12")
    _ = deliver(Parcel { free: [Gift { product_id: small }, Gift { product_id: medium }] })
    expect boxes_owed() == 1 and ann.get("/owed").text_at("offers.0.name") == "Later"
  })
}

test "of two free lines, the one that came first is the gift, whichever was entered first" {
  with_office(ann => {
    _ = add_offer()
    for day in ["2027-01-22", "2027-01-21"] { free_gloves(on: day) }

    _ = buy([(small, 10)])
    expect ann.get("/owed").text_at("unmatched.0.delivered_on") == "2027-01-22"
  })
}

test "an offer that has sent more than its orders will earn is reported, with what it gives" {
  with_office(ann => {
    offer_id = add_offer(Deal { gift_ids: [masks] })
    _ = deliver(Parcel { paid: [boxes_of(order([(small, 13)])[0], 9)] })
    _ = deliver(Parcel { free: [Gift { product_id: masks, boxes: 3, offer_id }] })

    owed = ann.get("/owed")
    expect owed.int_at("boxes_owed") == 0 and owed.int_at("offers.0.unearned") == 2
    expect owed.json_at("offers.0.gifts") == `[{"id":3,"name":"Masks"}]`
    statement = ann.get("/offers/{offer_id}")
    expect statement.int_at("boxes_counted") == 9 and statement.int_at("boxes_backordered") == 4
  })
}
