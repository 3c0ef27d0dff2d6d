import keys
import tasks
import server/scenarios
import ./forfeit { Effect }
import ./office {
  Closing, Deal, Parcel, SentBack, add_offer, benson, boxes_of, boxes_owed, buy, close, deliver,
  free_gloves, lines_under, manager, masks, name_gift, order, quarterly, receive, send_back, small,
  standing, try_return, with_office,
}

with scenarios
with Keys, KeyChecks = office.keys()

// Offer 1 is owed 2, and has 1 more pending.
fn with_gifts_owed(scene: fn(scenarios.TestClient)) {
  with_office(ann => {
    _ = add_offer(quarterly("A", 10, 1))
    line = order([(small, 30)], on: "2027-01-02")[0]
    _ = receive(line, 20, on: "2027-01-05")
    scene(ann)
  })
}

test "only what's owed is closed, and once, though eight try at the same time" {
  with_gifts_owed(ann => {
    too_many = close(Closing { boxes: 3 })
    expect too_many.status() == 409 and too_many.text_at("code") == "not_owed"
    expect close(Closing { reference: "W1" }).status() == 201
    repeat = close(Closing { reference: " w1" })
    expect repeat.status() == 409 and repeat.text_at("code") == "already_recorded"

    replies = tasks.map_index(8, at => close(Closing { reference: "X{at}" }))
    expect replies.count(reply => reply.status() == 201) == 1
    expect replies.count(reply => reply.status() == 409 and reply.contains("not_owed")) == 7

    seen = ann.get("/offers/1")
    expect seen.int_at("closed") == 2 and seen.int_at("owed") == 0 and seen.int_at("pending") == 1
    expect seen.int_at("earned") == 2 and seen.int_at("received") == 0
    expect seen.json_at("due") == "[]" and ann.get("/owed").int_at("offers.0.closed") == 2
    expect close(Closing { reference: "W1" }).text_at("code") == "already_recorded"

    expect ann.post("/closures", json.encode(Closing {})).status() == 403
    expect ann.get("/closures").status() == 403 and ann.get("/closures/1").status() == 403
    expect ann.delete("/closures/1").status() == 403
    expect manager().delete("/offers/1").status() == 409
  })
}

test "two managers who send the same reference at once record it once" {
  with_gifts_owed(_ => {
    replies = tasks.map(["W1", "w1 "], reference => close(Closing { reference }))
    expect replies.count(reply => reply.status() == 201) == 1
    expect replies.any(reply => reply.contains("already_recorded")) and boxes_owed() == 1
  })
}

test "a closure is listed and read, and deleting it reopens its gift" {
  with_gifts_owed(_ => {
    entered = close(Closing { reference: " Cr-1", closed_on: "1900-01-01", credit: 12.5 })
    expect entered.body
      == `{"id":1,"supplier_id":1,"offer_id":1,"reference":" Cr-1","closed_on":"1900-01-01",`
        + `"boxes":1,"credit":12.50}`
    expect manager().get("/closures/1").body == entered.body
    expect not close(Closing { closed_on: "9999-12-31" }).contains("credit")
    expect manager().get("/closures").json_at("items.1") == entered.body
    expect manager().get("/closures?limit=1").int_at("items.size") == 1

    expect manager().delete("/closures/1").status() == 204 and boxes_owed() == 1
    expect manager().get("/closures/1").status() == 404
    expect manager().delete("/closures/1").status() == 404
    expect manager().delete("/closures/2").status() == 204
    expect manager().delete("/offers/1").status() == 204
  })
}

test "a reference is used once among all of a supplier's closures" {
  with_gifts_owed(_ => {
    same = add_offer(Deal { name: "Masks", product_ids: [masks] })
    _ = buy([(masks, 10)])
    other = add_offer(Deal { supplier_id: benson })
    line = order([(small, 10)], supplier: benson)[0]
    _ = deliver(Parcel { supplier_id: benson, paid: [boxes_of(line, 10)] })

    expect [1, same, other].map(offer_id => close(Closing { offer_id }).status()) == [201, 409, 201]
  })
}

test "a closure stays when its gift is no longer earned" {
  with_gifts_owed(_ => {
    _ = close(Closing { boxes: 2 })
    expect manager().put("/offers/1", json.encode(quarterly("A", 30, 1))).status() == 200
    expect standing(1) == "closed 2, unearned 1"
    expect manager().delete("/deliveries/1").status() == 204
    expect manager().delete("/orders/1").status() == 204
    expect standing(1) == "closed 2, unearned 2"
    expect manager().get("/owed").int_at("offers.0.unearned") == 2
  })
}

test "a bad closure is refused, and the reply names the field" {
  with_gifts_owed(_ => {
    for (field, closing) in [
      ("offer_id", Closing { offer_id: 9 }),
      ("reference", Closing { reference: " " }),
      ("reference", Closing { reference: "W".repeat(201) }),
      ("closed_on", Closing { closed_on: "1899-12-31" }),
      ("boxes", Closing { boxes: 0 }),
      ("boxes", Closing { boxes: 100_001 }),
      ("credit", Closing { credit: -0.01 }),
      ("credit", Closing { credit: 10_000_000.01 }),
    ] {
      refusal = close(closing)
      expect refusal.status() == 400 and refusal.text_at("field") == field
    }

    expect close(Closing { reference: "Least", credit: 0 }).status() == 201
    expect close(Closing { reference: "Most", credit: 10_000_000 }).status() == 201
  })
}

// ## Free boxes

// Offer 1 has earned a gift for every 10 of the boxes, which are line 1.
fn with_bought(boxes: Int, scene: fn()) {
  with_office(_ => {
    _ = add_offer(quarterly("A", 10, 1))
    line = order([(small, boxes)], on: "2027-01-02")[0]
    _ = receive(line, boxes, on: "2027-01-05")
    scene()
  })
}

const nothing_open: Str = `{"boxes_owed":0,"boxes_overdue":0,"offers":[],"unmatched":[]}`

test "a closed gift doesn't take the next offer's box, even once it's reopened" {
  with_bought(10, () => {
    _ = close(Closing {})
    b = add_offer(Deal { ..quarterly("B", 10, 1), starts_on: "2028-01-01", ends_on: "2028-03-31" })
    _ = buy([(small, 10)], on: "2028-01-05")
    free_gloves(on: "2028-01-20")
    expect standing(1) == "earned 1, closed 1" and standing(b) == "earned 1, received 1"
    expect manager().get("/owed").body == nothing_open

    expect manager().delete("/closures/1").status() == 204
    expect standing(1) == "earned 1, owed 1" and standing(b) == "earned 1, received 1"
    expect manager().get("/offers/1").text_at("due.0.due_on") == "2027-02-04"
  })
}

test "a closed gift that comes after all is unmatched, until the manager names its offer" {
  with_bought(10, () => {
    _ = close(Closing {})
    free_gloves()
    expect manager().get("/owed").int_at("unmatched.0.boxes") == 1
    _ = name_gift(manager(), 1, free_line: 1)
    expect standing(1) == "earned 1, received 1, closed 1, unearned 1"

    _ = manager().delete("/closures/1")
    expect manager().get("/owed").body == nothing_open
  })
}

test "a box that's matched to a pending gift can still go to another offer" {
  with_gifts_owed(_ => {
    _ = close(Closing { boxes: 2 })
    b = add_offer(Deal { name: "B", product_ids: [masks], gift_ids: [small] })
    free_gloves()
    expect standing(1) == "earned 2, received 1, closed 2"

    _ = buy([(masks, 10)])
    expect standing(1) == "earned 2, closed 2, pending 1" and standing(b) == "earned 1, received 1"
  })
}

test "a gift that arrives as it's being closed is either received or closed" {
  with_bought(10, () => {
    simulate(only: [], () => {
      _ = tasks.map_index(2, at => if at == 0 { free_gloves() } else { _ = close(Closing {}) })
    })

    is_closed = manager().get("/closures").int_at("items.size") == 1
    expect standing(1) == if is_closed { "earned 1, closed 1" } else { "earned 1, received 1" }
  })
}

// ## Moves

test "an offer keeps the line that earned a closed gift, until a change after it's reopened" {
  with_office(_ => {
    a = add_offer(quarterly("A", 10, 1))
    lines = [order([(small, 10)], on: "2027-01-02")[0], order([(small, 10)], on: "2027-01-02")[0]]
    _ = deliver(Parcel { delivered_on: "2027-01-05", paid: lines.map(line => boxes_of(line, 10)) })
    _ = close(Closing {})
    b = add_offer(quarterly("B", 10, 2))
    expect lines_under(a) == [1] and standing(a) == "earned 1, closed 1"
    expect lines_under(b) == [2] and boxes_owed() == 2

    // Neither of these picks up what there is to gain.
    _ = manager().delete("/closures/1")
    expect close(Closing { offer_id: b }).status() == 201 and lines_under(a) == [1]

    _ = order([(masks, 1)])
    expect lines_under(b) == [1, 2] and standing(b) == "earned 4, closed 1, owed 3"
  })
}

test "received and closed gifts together say how many lines an offer keeps" {
  with_office(_ => {
    a = add_offer(quarterly("A", 10, 1))
    _ = buy([(small, 10), (small, 10), (small, 10)])
    free_gloves()
    _ = close(Closing {})
    _ = add_offer(quarterly("B", 10, 2))
    expect lines_under(a) == [1, 2] and standing(a) == "earned 2, received 1, closed 1"
  })
}

// ## Returns

fn boxes_back(boxes: Int) -> SentBack { SentBack { paid: [boxes_of(1, boxes)] } }

fn losses(effect: Str) -> List<Int> {
  told = json.decode<Effect>(effect).offers[0].forfeit.value
  [told.forfeited, told.already_closed, told.already_received]
}

// Sends boxes back, and returns what was forfeited, already closed and already received.
fn losses_from_returning(boxes: Int) -> List<Int> {
  told = try_return(boxes_back(boxes)).body
  expect send_back(boxes_back(boxes)).json_at("effect") == told
  losses(told)
}

test "a return forfeits a closed gift before a received one, and only once" {
  with_bought(20, () => {
    free_gloves()
    _ = close(Closing {})
    expect losses(try_return(boxes_back(11)).body) == [2, 1, 1]
    expect losses_from_returning(1) == [1, 1, 0]
    expect standing(1) == "earned 1, received 1, closed 1, unearned 1"
    expect losses_from_returning(10) == [1, 0, 1]
  })
}

test "a return forfeits an owed gift before a closed one" {
  with_gifts_owed(_ => {
    _ = close(Closing {})
    expect losses_from_returning(1) == [1, 0, 0] and losses_from_returning(10) == [1, 1, 0]
  })
}

test "a box that was sent ahead isn't forfeited in place of a closed gift" {
  with_gifts_owed(_ => {
    free_gloves()
    _ = close(Closing {})
    free_gloves(on: "2027-01-21")
    expect standing(1) == "earned 2, received 2, closed 1"
    expect losses_from_returning(1) == [1, 1, 0] and losses_from_returning(10) == [1, 0, 1]
  })
}
