import keys
import server/scenarios
import ./office {
  Deal, Gift, Parcel, add_offer, buy, deliver, manager, masks, medium, name_gift, small,
  with_office,
}

with scenarios
with Keys, KeyChecks = office.keys()

test "the manager can say which offer a free line was for, and take that back" {
  with_office(ann => {
    _ = add_offer()
    _ = add_offer(Deal { name: "Masks", product_ids: [masks], gift_ids: [small, medium] })
    _ = add_offer(Deal { name: "Other gift", gift_ids: [masks] })
    _ = buy([(small, 10), (masks, 10)])
    _ = deliver(Parcel { free: [Gift {}] })
    expect ann.get("/owed").int_at("offers.0.offer_id") == 2

    expect name_gift(ann, 2, free_line: 1).status() == 403
    expect name_gift(manager(), 3, free_line: 1).status() == 400
    expect name_gift(manager(), 2, free_line: 1).status() == 200
    expect ann.get("/owed").int_at("offers.0.offer_id") == 1

    expect name_gift(manager(), none, free_line: 1).status() == 200
    expect ann.get("/owed").int_at("offers.0.offer_id") == 2
  })
}

test "a request that leaves the offer out doesn't erase the one that a free line names" {
  with_office(ann => {
    offer_id = add_offer()
    _ = deliver(Parcel { free: [Gift { offer_id }] })
    refused = manager().put("/free-lines/1/offer", `{}`)
    expect refused.status() == 400 and refused.text_at("field") == "offer_id"
    expect ann.get("/deliveries/1").int_at("free.0.offer_id") == offer_id
  })
}
