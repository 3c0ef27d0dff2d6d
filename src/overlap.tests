// How the running server divides lines among offers that cover the same purchases.
import json
import keys
import tasks
import server/scenarios
import ./office {
  Deal, Gift, Parcel, SentBack, acme, add_offer, benson, boxes_of, boxes_owed, buy, buy_gloves,
  cancel, deliver, lines_under, manager, masks, medium, order, order_body, picked, put_under,
  quarterly, receive, send_back, small, try_return, with_office,
}

with scenarios
with Keys, KeyChecks = office.keys()

test "a bigger offer doesn't hide the gifts that small orders earned" {
  with_office(_ => {
    (a, b) = (add_offer(quarterly("A", 10, 1)), add_offer(quarterly("B", 100, 15)))
    for _ in 0..12 { _ = buy([(small, 6)]) }
    expect boxes_owed() == 7 and lines_under(a).size == 12

    for _ in 0..5 { _ = buy([(small, 6)]) }
    expect boxes_owed() == 15 and lines_under(b).size == 17
  })
}

// A is "buy 10, get 1", and B is "buy 20, get 3".
fn add_both(gifts_of_a: List<Int> = [small]) -> (Int, Int) {
  a = add_offer(Deal { ..quarterly("A", 10, 1), gift_ids: gifts_of_a })
  (a, add_offer(quarterly("B", 20, 3)))
}

test "lines move to the smaller offer, and back once they reach the bigger" {
  with_office(_ => {
    (a, b) = add_both()
    for boxes in [6, 4] { _ = buy_gloves(boxes) }
    expect lines_under(a) == [1, 2] and boxes_owed() == 1
    _ = buy_gloves(10)
    expect lines_under(b) == [1, 2, 3] and boxes_owed() == 3
  })
}

test "a better offer that's entered late takes the lines" {
  with_office(_ => {
    _ = add_offer(quarterly("A", 10, 1))
    for boxes in [10, 10] { _ = buy_gloves(boxes) }
    expect boxes_owed() == 2
    b = add_offer(quarterly("B", 20, 3))
    expect lines_under(b) == [1, 2] and boxes_owed() == 3
  })
}

test "an offer keeps the line that earned a gift which has arrived" {
  with_office(ann => {
    (a, b) = add_both(gifts_of_a: [masks])
    _ = buy_gloves(10)
    _ = deliver(Parcel { free: [Gift { product_id: masks }] })
    _ = buy_gloves(10)
    expect lines_under(a) == [1, 2] and boxes_owed() == 1

    _ = buy_gloves(10)
    expect lines_under(a) == [1] and lines_under(b) == [2, 3] and boxes_owed() == 3
    statement = ann.get("/offers/{a}")
    expect statement.int_at("earned") == 1 and statement.int_at("received") == 1
  })
}

test "a backorder doesn't stand in for the delivered line that earned a gift" {
  does_come = each(true, false)
  with_office(ann => {
    a = add_offer(Deal { ..quarterly("A", 10, 1), gift_ids: [masks] })
    backorder = order([(small, 10)], on: "2027-01-02")[0]
    delivered = buy([(small, 10)], on: "2027-01-03")[0]
    _ = deliver(Parcel { delivered_on: "2027-01-03", free: [Gift { product_id: masks }] })
    b = add_offer(quarterly("B", 10, 2))
    statement = ann.get("/offers/{a}")
    expect lines_under(a) == [backorder, delivered] and boxes_owed() == 0
    expect ["earned", "received", "pending"].all(field => statement.int_at(field) == 1)

    if does_come {
      _ = receive(backorder, 10, on: "2027-01-05")
      _ = buy([(masks, 1)], on: "2027-01-06")
      expect lines_under(b) == [delivered] and boxes_owed() == 2
    } else {
      _ = cancel(backorder, 10)
      expect boxes_owed() == 0 and ann.get("/offers/{a}").int_at("unearned") == 0
    }
  })
}

test "a line stays where the manager put it, even if it was there already" {
  with_office(_ => {
    (a, b) = add_both()
    first = buy_gloves(6)
    expect lines_under(b) == [first]
    expect put_under(manager(), b, first).status() == 200

    _ = buy_gloves(4)
    expect lines_under(b) == [1, 2] and boxes_owed() == 0
    _ = buy_gloves(6)
    expect lines_under(b) == [1] and lines_under(a) == [2, 3] and boxes_owed() == 1
  })
}

test "a cancellation moves a line, and so does taking it back" {
  with_office(ann => {
    (a, b) = add_both()
    line = order([(small, 20)])[0]
    expect lines_under(b) == [line] and ann.get("/offers/{b}").int_at("pending") == 3
    expect cancel(line, 5).int_at("offer_id") == a and ann.get("/offers/{a}").int_at("pending") == 1
    expect cancel(line, 0).int_at("offer_id") == b and ann.get("/offers/{b}").int_at("pending") == 3
  })
}

test "a return moves nothing, so it does what its preview said" {
  with_office(_ => {
    (_, b) = add_both()
    sent = SentBack { paid: [boxes_of(buy_gloves(20), 1)] }
    told = try_return(sent)
    expect told.int_at("boxes_forfeited") == 3 and told.int_at("boxes_owed_after") == 0
    expect send_back(sent).json_at("effect") == told.body
    expect lines_under(b) == [1] and boxes_owed() == 0
  })
}

test "an equal total moves nothing, and a line isn't split" {
  with_office(_ => {
    (_, b) = add_both()
    _ = buy_gloves(30)
    expect lines_under(b) == [1] and boxes_owed() == 3
  })
}

test "deleting an order moves the lines that are left, and so does correcting an offer" {
  with_office(ann => {
    (a, b) = add_both()
    for boxes in [10, 10] { _ = order([(small, boxes)]) }
    expect lines_under(b) == [1, 2]
    expect ann.delete("/orders/2").status() == 204 and lines_under(a) == [1]

    _ = manager().put("/offers/{b}", json.encode(quarterly("B", 5, 1)))
    expect lines_under(b) == [1]
  })
}

test "the lines of a deleted offer go where they earn most together" {
  with_office(_ => {
    (a, _) = add_both()
    c = add_offer(quarterly("C", 1, 1))
    for boxes in [6, 4] { _ = buy_gloves(boxes) }
    expect lines_under(c) == [1, 2]
    expect manager().delete("/offers/{c}").status() == 204 and lines_under(a) == [1, 2]
  })
}

test "what a return leaves to gain is picked up at that supplier's next order, of any date" {
  with_office(_ => {
    (a, b) = add_both()
    _ = send_back(SentBack { paid: [boxes_of(buy_gloves(20), 1)] })
    _ = deliver(Parcel { free: [Gift { product_id: masks }] })
    _ = order([(small, 1)], supplier: benson)
    expect lines_under(b) == [1]

    _ = order([(masks, 1)], on: "2030-01-01")
    expect lines_under(a) == [1] and boxes_owed() == 1
  })
}

test "the line that a gift holds is the oldest by its order's date" {
  with_office(_ => {
    a = add_offer(Deal { ..quarterly("A", 10, 1), gift_ids: [masks] })
    for day in ["2027-01-12", "2027-01-11", "2027-01-11"] { _ = buy([(small, 10)], on: day) }
    _ = deliver(Parcel { free: [Gift { product_id: masks }] })
    _ = add_offer(quarterly("B", 20, 3))
    expect lines_under(a) == [2]
  })
}

test "a gift holds the lines of the offer that it settled, whether or not it names it" {
  is_named = each(true, false)
  with_office(ann => {
    a = add_offer(Deal { ..quarterly("A", 10, 1), gift_ids: [small, medium] })
    for boxes in [10, 30] { _ = buy_gloves(boxes) }
    _ = deliver(Parcel { free: [Gift { offer_id: if is_named { a } else { none } }] })

    // B has fewer gifts to choose from, so it would go first for a box that hadn't settled A.
    b = add_offer(quarterly("B", 20, 4))
    expect lines_under(b) == [2] and boxes_owed() == 4
    expect ann.get("/owed").int_at("unmatched.size") == 0
  })
}

test "a gift still holds its line when another offer could have been settled with it" {
  with_office(ann => {
    _ = add_offer(Deal { name: "Masks", product_ids: [masks], gift_ids: [small, medium] })
    a = add_offer(Deal { ..quarterly("A", 10, 1), gift_ids: [small, masks] })
    (backorder, gloves) = (order([(masks, 10)])[0], buy_gloves(10))
    _ = deliver(Parcel { free: [Gift { product_id: small }, Gift { product_id: medium }] })
    expect ann.get("/offers/{a}").int_at("received") == 1

    // The offer on masks now goes first, and mustn't keep the only box that A gives.
    _ = deliver(Parcel { paid: [boxes_of(backorder, 10)] })
    _ = add_offer(quarterly("B", 5, 1))
    expect lines_under(a) == [gloves] and boxes_owed() == 0
  })
}

test "orders that are entered at once count together, and the manager's move among them holds" {
  with_office(ann => {
    (a, b) = add_both()
    first = buy_gloves(1)
    simulate(only: [], () => {
      _ = tasks.map_index(4, at => {
        if at == 1 {
          expect put_under(manager(), b, first).status() == 200
        } else {
          body = order_body("At once {at}", acme, "2027-01-10", [(small, 4)])
          expect ann.post("/orders", body).status() == 201
        }
      })
    })

    expect lines_under(b) == [first] and lines_under(a).size == 3
  })
}
