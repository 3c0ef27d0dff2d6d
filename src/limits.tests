// Today's answers in the cases that README.md warns of under "Limits".
import json
import keys
import server/scenarios
import ./office {
  Bill, Deal, Gift, Parcel, SentBack, add_offer, boxes_of, cancel, charge, correct_date, deliver,
  enter, free_gloves, lines_under, manager, masks, order, quarterly, receive, small, standing,
  total_spent, with_office,
}

with scenarios
with Keys, KeyChecks = office.keys()

fn due_on(offer: Int) -> Text { manager().get("/offers/{offer}").text_at("due.0.due_on") }

test "an assistant gets round gift_received by a return that's then deleted" {
  with_office(ann => {
    a = add_offer(quarterly("A", 10, 1))
    b = add_offer(Deal { ..quarterly("B", 10, 2), starts_on: "2027-04-01", ends_on: "2027-06-30" })
    line = order([(small, 10)], on: "2027-03-31")[0]
    _ = receive(line, 10, on: "2027-04-10")
    free_gloves(on: "2027-04-12")

    sent = SentBack { returned_on: "2027-04-15", paid: [boxes_of(line, 1)] }
    returned = ann.post("/returns", json.encode(sent))
    expect returned.status() == 201 and returned.int_at("effect.offers.0.already_received") == 1
    expect correct_date(ann, 1, "2027-04-01").status() == 200
    expect ann.delete("/returns/1").status() == 204
    expect lines_under(a).is_empty()
    expect standing(b) == "earned 2, received 1, owed 1" and due_on(b) == "2027-05-10"
  })
}

test "correcting an offer without gift_ids resets its gifts" {
  with_office(ann => {
    a = add_offer(Deal { ..quarterly("A", 10, 1), gift_ids: [masks] })
    _ = receive(order([(small, 10)], on: "2027-01-05")[0], 10, on: "2027-01-08")
    _ = deliver(Parcel { delivered_on: "2027-01-20", free: [Gift { product_id: masks }] })

    extended = Deal { ..quarterly("A", 10, 1), ends_on: "2027-04-30" }
    expect manager().put("/offers/{a}", json.encode(extended)).json_at("gift_ids") == "[{small}]"
    expect standing(a) == "earned 1, owed 1"
    expect ann.get("/owed").int_at("unmatched.0.product_id") == masks

    with_masks = Deal { ..extended, gift_ids: [masks] }
    expect manager().put("/offers/{a}", json.encode(with_masks)).status() == 200
    expect standing(a) == "earned 1, received 1" and ann.get("/owed").int_at("unmatched.size") == 0
  })
}

test "a backorder hides an overdue gift, until it's canceled" {
  with_office(ann => {
    (a, t) = (add_offer(quarterly("A", 10, 1)), add_offer(quarterly("T", 20, 3)))
    delivered = order([(small, 10)], on: "2027-01-05")[0]
    _ = receive(delivered, 10, on: "2027-01-08")
    expect ann.get("/owed?as_of=2027-06-01").int_at("boxes_overdue") == 1

    backorder = order([(small, 10)], on: "2027-03-01")[0]
    expect lines_under(t) == [delivered, backorder] and standing(t) == "pending 3"
    hidden = ann.get("/owed?as_of=2027-06-01")
    expect hidden.int_at("boxes_owed") == 0 and hidden.int_at("boxes_overdue") == 0

    expect cancel(backorder, 10).status() == 200
    expect standing(a) == "earned 1, owed 1" and due_on(a) == "2027-02-07"
  })
}

fn cost_per_box() -> Text { manager().get("/costs").json_at("products.0.cost_per_box") }

test "gifts that are sent ahead make a box look cheap, and refunded shipping has no limit" {
  with_office(_ => {
    _ = add_offer(quarterly("A", 10, 1))
    line = order([(small, 100)], on: "2027-01-05")[0]
    free = [Gift { boxes: 10 }]
    _ = deliver(Parcel { delivered_on: "2027-01-08", paid: [boxes_of(line, 10)], free })
    _ = enter(Bill { lines: [charge(line, 10, 100)] })
    expect cost_per_box() == "5.0000"
    expect manager().get("/costs").int_at("products.0.uninvoiced_boxes") == 0

    _ = receive(line, 90, on: "2027-02-01")
    _ = enter(Bill { number: "INV-2", lines: [charge(line, 90, 900)] })
    expect cost_per_box() == "9.0909"

    refund = Bill { number: "CR-1", shipping_and_tax: -1_100, lines: [charge(line, 0, 0)] }
    expect enter(refund).status() == 201
    expect total_spent() == "-100.00"
    expect cost_per_box() == "-0.9091"
  })
}

test "a gift that's sent ahead and names its offer frees an unnamed box for another" {
  with_office(_ => {
    a = add_offer(quarterly("A", 10, 1))
    d = add_offer(Deal { ..quarterly("D", 10, 1), product_ids: [masks], gift_ids: [small] })
    line = order([(small, 20)], on: "2027-01-05")[0]
    _ = deliver(Parcel { delivered_on: "2027-01-08", paid: [boxes_of(line, 10)], free: [Gift {}] })
    _ = receive(order([(masks, 10)], on: "2027-01-06")[0], 10, on: "2027-01-12")
    expect standing(d) == "earned 1, owed 1"

    free_gloves(on: "2027-01-20", offer_id: a)
    expect standing(a) == "earned 1, received 1, pending 1"
    expect standing(d) == "earned 1, received 1"

    _ = receive(line, 10, on: "2027-02-01")
    expect standing(a) == "earned 2, received 1, owed 1" and due_on(a) == "2027-03-03"
  })
}
