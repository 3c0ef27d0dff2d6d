// Correcting an order's date through the running server.
import json
import keys
import tasks
import server/scenarios { TestClient, anonymous }
import ./office {
  Bill, Deal, Parcel, SentBack, add_offer, boxes_of, boxes_owed, buy, cancel, charge, correct_date,
  deliver, enter, free_gloves, lines_under, manager, masks, order, put_under, quarterly, receive,
  send_back, small, standing, total_spent, with_office,
}

with scenarios
with Keys, KeyChecks = office.keys()

pub const a = 1
pub const b = 2

fn spring(name: Str, buy: Int, get: Int) -> Deal {
  Deal { ..quarterly(name, buy, get), starts_on: "2027-04-01", ends_on: "2027-06-30" }
}

// A is "buy 10, get 1" until March 31, and B is "buy 10, get 2" from April 1.
pub fn with_offers(scene: fn(TestClient)) {
  with_office(ann => {
    expect add_offer(quarterly("A", 10, 1)) == a and add_offer(spring("B", 10, 2)) == b
    scene(ann)
  })
}

fn bill(line: Int, on: Str) {
  expect enter(Bill { issued_on: on, lines: [charge(line, 10, 100)] }).status() == 201
}

test "an order with the wrong year earns its gift once it's corrected" {
  with_offers(ann => {
    line = order([(small, 10)], on: "2026-01-05")[0]
    _ = receive(line, 10, on: "2027-01-08")
    bill(line, on: "2027-01-08")
    expect boxes_owed() == 0

    corrected = correct_date(ann, 1, "2027-01-05")
    expect corrected.status() == 200 and corrected.body == ann.get("/orders/1").body
    expect corrected.int_at("id") == 1 and corrected.text_at("reference") == "PO-1"
    expect corrected.int_at("lines.0.id") == line and corrected.int_at("lines.0.offer_id") == a
    expect ann.get("/orders").text_at("items.0.placed_on") == "2027-01-05"
    expect ann.get("/offers/{a}").json_at("due")
      == `[{"earned_on":"2027-01-08","due_on":"2027-02-07","boxes":1}]`
    expect boxes_owed() == 1 and total_spent() == "100.00"
  })
}

test "a line goes to the offer that covers its new date, or to none" {
  with_offers(ann => {
    _ = receive(order([(small, 10)], on: "2027-03-31")[0], 10, on: "2027-04-10")
    expect standing(a) == "earned 1, owed 1"

    expect correct_date(ann, 1, "2027-04-01").status() == 200
    expect standing(a) == "" and standing(b) == "earned 2, owed 2"
    expect ann.get("/offers/{b}").text_at("due.0.due_on") == "2027-05-10"

    expect correct_date(ann, 1, "2026-12-31").json_at("lines.0.offer_id") == "null"
    expect boxes_owed() == 0
  })
}

test "an order can be dated on the day of a paper that names it, and no later" {
  paper = each("delivery", "invoice", "return")
  with_offers(ann => {
    line = order([(masks, 1), (small, 10)], on: "2027-01-05")[1]
    match paper {
      "delivery" => _ = receive(line, 10, on: "2027-01-08")
      "invoice" => bill(line, on: "2027-01-08")
      else => {
        _ = receive(line, 10, on: "2027-01-08")
        sent = SentBack { returned_on: "2027-01-08", paid: [boxes_of(line, 1)] }
        expect send_back(sent).status() == 201
      }
    }

    corrected = correct_date(ann, 1, "2027-01-08")
    expect corrected.status() == 200 and corrected.text_at("placed_on") == "2027-01-08"
    for caller in [ann, manager()] {
      refused = correct_date(caller, 1, "2027-01-09")
      expect refused.status() == 409 and refused.text_at("code") == "too_late"
    }

    expect ann.get("/orders/1").body == corrected.body

    // Another order's papers don't count.
    _ = order([(small, 1)], on: "2027-01-05")
    expect correct_date(ann, 2, "9999-12-31").status() == 200
  })
}

test "a line stays under an offer that covers both dates" {
  with_offers(ann => {
    c = add_offer(Deal { name: "C", ends_on: "2027-12-31", buy: 5, product_ids: [masks] })
    lines = order([(small, 10), (masks, 10)], on: "2027-03-30")
    expect correct_date(ann, 1, "2027-04-02").status() == 200
    expect lines_under(b) == [lines[0]] and lines_under(c) == [lines[1]]
    expect [a, b, c].map(offer => standing(offer)) == ["", "pending 2", "pending 2"]
    for at in 0..2 {
      expect ann.get("/backorders").text_at("items.{at}.placed_on") == "2027-04-02"
    }
  })
}

test "an unmatched box settles the gift that a corrected order earns" {
  with_offers(ann => {
    _ = receive(order([(small, 6)], on: "2027-01-05")[0], 6, on: "2027-01-08")
    _ = receive(order([(small, 4)], on: "2026-01-06")[0], 4, on: "2027-01-08")
    free_gloves(on: "2027-01-20")
    expect ann.get("/owed").int_at("unmatched.size") == 1

    expect correct_date(ann, 2, "2027-01-06").status() == 200
    expect standing(a) == "earned 1, received 1"
    report = ann.get("/owed")
    expect report.int_at("offers.size") == 0 and report.int_at("unmatched.size") == 0
  })
}

test "a correction needs a good date and nothing else, an order and a token" {
  with_offers(ann => {
    _ = order([(small, 10)])
    before = ann.get("/orders/1").body
    for day in ["2027-02-30", "1899-12-31"] { expect correct_date(ann, 1, day).status() == 400 }
    for body in [`{}`, `{"placed_on":null}`, `{"placed_on":"2027-01-05","reference":"X"}`] {
      expect ann.put("/orders/1/date", body).status() == 400
    }

    expect correct_date(ann, 2, "2027-01-05").status() == 404
    expect correct_date(anonymous(), 1, "2027-01-05").status() == 401
    expect ann.get("/orders/1").body == before
    expect correct_date(ann, 1, "1900-01-01").status() == 200
  })
}

test "an order's papers, boxes and spending stay as they were" {
  with_offers(ann => {
    line = order([(small, 12)], on: "2027-03-31")[0]
    _ = receive(line, 10, on: "2027-04-10")
    bill(line, on: "2027-04-10")
    _ = cancel(line, 1)
    _ = send_back(SentBack { returned_on: "2027-04-11", paid: [boxes_of(line, 3)] })
    papers = ["/deliveries/1", "/returns/1", "/invoices/1", "/costs"]
    (before, placed) = (papers.map(path => manager().get(path).body), ann.get("/orders/1").body)

    expect correct_date(ann, 1, "2027-04-01").body
      == placed.replace("2027-03-31", "2027-04-01").replace(`"offer_id":1`, `"offer_id":2`)
    expect papers.map(path => manager().get(path).body) == before
  })
}

test "a correction moves other orders' lines to where they now earn more" {
  with_offers(ann => {
    big = add_offer(quarterly("Big", 20, 3))
    for _ in 0..2 { _ = order([(small, 10)]) }
    expect lines_under(big) == [1, 2]
    expect correct_date(ann, 2, "2027-04-01").status() == 200 and lines_under(a) == [1]
    expect correct_date(ann, 2, "2027-01-11").status() == 200 and lines_under(big) == [1, 2]
  })
}

test "a line stays where the manager put it, until that offer stops covering its date" {
  with_offers(ann => {
    better = add_offer(quarterly("Better", 10, 3))
    expect put_under(manager(), a, order([(small, 10)])[0]).status() == 200
    expect correct_date(ann, 1, "2027-03-31").int_at("lines.0.offer_id") == a
    expect correct_date(ann, 1, "2027-04-01").int_at("lines.0.offer_id") == b
    expect correct_date(ann, 1, "2027-03-31").int_at("lines.0.offer_id") == better
  })
}

// ## Gifts that came before the corrected date

// A's gift came on January 6, the day after its only order, whose boxes came on January 10.
fn with_gift_before_its_boxes(scene: fn(TestClient)) {
  with_offers(ann => {
    _ = receive(order([(small, 10)], on: "2027-01-05")[0], 10, on: "2027-01-10")
    free_gloves(on: "2027-01-06")
    scene(ann)
  })
}

test "a box that came before the corrected order stays, though another offer is owed one" {
  with_gift_before_its_boxes(ann => {
    c = add_offer(Deal { name: "C", product_ids: [masks], gift_ids: [small] })
    _ = buy([(masks, 10)], on: "2027-01-02")
    for day in ["2027-01-06", "2027-01-07"] {
      expect correct_date(ann, 1, day).status() == 200
      expect standing(a) == "earned 1, received 1" and standing(c) == "earned 1, owed 1"
    }
  })
}

test "another order's line that earned that box stays too" {
  with_offers(ann => {
    _ = order([(small, 1)], on: "2027-01-05")
    free_gloves(on: "2027-01-06")
    line = buy([(small, 10)], on: "2027-01-07")[0]
    _ = add_offer(Deal { ..quarterly("Better", 10, 3), starts_on: "2027-01-07" })
    expect standing(a) == "earned 1, received 1"

    expect correct_date(ann, 1, "2026-01-05").status() == 200
    expect lines_under(a) == [line] and standing(a) == "earned 1, received 1"
  })
}

// ## At the same time

test "a paper that's entered during a correction is never dated before its order" {
  paper = each("delivery", "invoice", "return")
  with_offers(ann => {
    line = order([(small, 10)], on: "2027-01-05")[0]
    _ = receive(line, 5, on: "2027-01-20")
    (day, paid) = ("2027-01-08", [boxes_of(line, 5)])
    statuses = simulate(only: [], () => tasks.map_index(2, at => {
      if at == 0 { return correct_date(ann, 1, "2027-01-09").status() }
      match paper {
        "delivery" => deliver(Parcel { delivered_on: day, paid }).status()
        "invoice" => enter(Bill { issued_on: day, lines: [charge(line, 5, 50)] }).status()
        else => send_back(SentBack { returned_on: day, paid }).status()
      }
    }))

    is_corrected = ann.get("/orders/1").text_at("placed_on") == "2027-01-09"
    if paper == "return" {
      // Its boxes hadn't come, so it's refused whichever is first.
      expect is_corrected and (statuses == [200, 400] or statuses == [200, 409])
    } else {
      expect statuses == if is_corrected { [200, 400] } else { [409, 201] }
    }
  })
}

test "a line ends under an offer that covers it, when its order and that offer are both corrected" {
  with_offers(ann => {
    _ = order([(small, 10)])
    shorter = json.encode(Deal { ..spring("B", 10, 2), starts_on: "2027-04-02" })
    simulate(only: [], () => {
      _ = tasks.map_index(3, at => {
        reply = if at == 0 {
          manager().put("/offers/{b}", shorter)
        } else {
          correct_date(ann, 1, "2027-04-0{at}")
        }

        expect reply.status() == 200
      })
    })

    is_covered = ann.get("/orders/1").text_at("placed_on") == "2027-04-02"
    expect lines_under(a).is_empty() and lines_under(b).size == if is_covered { 1 } else { 0 }
  })
}
