import json
import server/access_test { Customer }
import server/request_search
import server/scenarios { anonymous }
import server/test_db
import server/two_worlds
import ./office {
  Bill, Closing, Deal, FreeBack, Gift, Parcel, SentBack, add_assistant, add_offer, boxes_of, buy,
  cancel, charge, close, correct_date, deliver, enter, manager, name_gift, named, order_body,
  put_under, send_back, small, try_return, with_server, with_token,
}

with scenarios
with Keys, KeyChecks = office.keys()

test "only a manager hands out tokens, and a new token ends the last one" {
  with_server(() => {
    ann = add_assistant("ann")
    expect anonymous().post("/suppliers", `{"name":"Acme"}`).status() == 401
    expect ann.post("/suppliers", `{"name":"Acme"}`).status() == 201
    expect ann.post("/accounts/2/token", "").status() == 403
    expect manager().post("/accounts/2/token", "").status() == 201
    expect ann.post("/suppliers", `{"name":"Benson"}`).status() == 401
  })
}

test "a repeated request for a token issues a new one, and only the health check needs none" {
  with_server(() => {
    _ = add_assistant("ann")
    retrying = manager().with_header("idempotency-key", "k")
    replies = List.filled_by(2, _ => retrying.post("/accounts/2/token", ""))
    expect replies.map(reply => reply.status()) == [201, 201]

    callers = replies.map(reply => with_token("ann", reply.text_at("token")))
    expect callers.map(caller => caller.get("/suppliers").status()) == [401, 200]
    expect anonymous().get("/healthz").status() == 200
  })
}

test "someone who has left is locked out" {
  with_server(() => {
    ann = add_assistant("ann")
    expect manager().get("/accounts").text_at("items.1.name") == "ann"
    expect manager().delete("/accounts/2/token").status() == 204
    expect ann.get("/suppliers").status() == 401
  })
}

// Passes one purchase through every kind of record, for the two searches below to start from.
fn set_up_buyer(name: Str) -> Customer {
  assistant = add_assistant(name)
  supplier_id = assistant.post("/suppliers", named(name)).int_at("id")
  product_id = assistant.post("/products", named(name)).int_at("id")
  deal = Deal { supplier_id, name, buy: 2, get: 5, product_ids: [product_id] }
  offer_id = add_offer(deal)
  _ = manager().put("/offers/{offer_id}", json.encode(deal))

  placed = assistant.post("/orders", order_body(name, supplier_id, "2027-01-10", [(product_id, 6)]))
  line = placed.int_at("lines.0.id")
  expect correct_date(assistant, placed.int_at("id"), "2027-01-09").status() == 200
  _ = cancel(line, 1)
  parcel = Parcel { supplier_id, paid: [boxes_of(line, 4)], free: [Gift { product_id, boxes: 2 }] }
  free_line_id = deliver(parcel).int_at("free.0.id")

  _ = put_under(manager(), offer_id, line)
  _ = name_gift(manager(), offer_id, free_line_id)

  free = [FreeBack { free_line_id, boxes: 1 }]
  sent = SentBack { supplier_id, paid: [boxes_of(line, 1)], free }
  _ = try_return(sent)
  _ = send_back(sent)
  _ = enter(Bill { supplier_id, lines: [charge(line, 4, 40)] })
  _ = close(Closing { offer_id, credit: 5 })

  // Nothing depends on these, so they can be deleted.
  spare = order_body("{name} spare", supplier_id, "2027-01-11", [(product_id, 6)])
  _ = assistant.delete("/orders/{assistant.post("/orders", spare).int_at("id")}")
  _ = assistant.post("/orders", spare)
  gift = Parcel { supplier_id, free: [Gift { product_id }] }
  _ = assistant.delete("/deliveries/{deliver(gift).int_at("id")}")
  _ = deliver(Parcel { ..gift, packing_slip: "S-1" })
  one_back = SentBack { supplier_id, paid: [boxes_of(line, 1)] }
  _ = assistant.delete("/returns/{send_back(one_back).int_at("id")}")
  bill = Bill { supplier_id, number: "INV-2", lines: [charge(line, 0, 5)] }
  _ = manager().delete("/invoices/{enter(bill).int_at("id")}")
  spare_deal = Deal { ..deal, name: "{name} spare", starts_on: "2027-01-20" }
  _ = manager().delete("/offers/{add_offer(spare_deal)}")
  closing = Closing { offer_id, reference: "W-2" }
  expect manager().delete("/closures/{close(closing).int_at("id")}").status() == 204

  Customer {
    people: [manager(), assistant],
    refused: [
      (assistant, "/accounts/*"),
      (assistant, "/invoices/*"),
      (assistant, "/closures/*"),
      (assistant, "/costs"),
      (assistant, "POST PUT DELETE /offers/*"),
      (assistant, "PUT /order-lines/:id/offer"),
      (assistant, "PUT /free-lines/:id/offer"),
    ],
    never_changes: [
      ([assistant], "select id, name, role, token_hash::text from account"),
      ([assistant], "select * from offer"),
      ([assistant], "select * from invoice"),
      ([assistant], "select * from invoice_line"),
      ([assistant], "select * from closure"),
    ],
  }
}

// This finds each route by itself, including any that are added later.
test "an assistant can't do a manager's work" {
  set_time_limit(5m)
  access_test.run(with_server, set_up_buyer, [:shared("/*")], read_rows: test_db.rows)
}

test "no sequence of requests breaks the server" (seed: request_search.Seed) {
  set_time_limit(5m)
  request_search.run(
    with_server,
    seed,
    set_up_buyer,
    except: ["POST /returns/preview"],
    requests: 100,
  )
}

// An assistant may know that a line was billed, since its order can't then be deleted.
test "nothing that an assistant is told depends on a price or a credit" {
  set_time_limit(5m)
  two_worlds.run(with_server, worlds => {
    ann = add_assistant("ann")
    _ = ann.post("/suppliers", `{"name":"Acme"}`)
    _ = ann.post("/products", `{"name":"Gloves"}`)
    _ = add_offer(Deal { get: 2, product_ids: [small] })
    line = buy([(small, 10)])[0]
    _ = deliver(Parcel { free: [Gift {}] })
    _ = worlds.secretly_either(
      owner: manager(),
      outsiders: [ann],
      () => {
        expect close(Closing {}).status() == 201
        enter(Bill { lines: [charge(line, 10, 100)] })
      },
      () => {
        expect close(Closing { credit: 17.25 }).status() == 201
        enter(Bill { shipping_and_tax: 9, lines: [charge(line, 10, 250)] })
      },
    )

    sent = json.encode(SentBack { paid: [boxes_of(line, 1)] })
    expect ann.post("/returns/preview", sent).status() == 200
    expect ann.post("/returns", sent).status() == 201
    expect ann.delete("/orders/1").status() == 409
    expect correct_date(ann, 1, "2027-01-09").status() == 200
    expect correct_date(ann, 1, "2027-03-02").status() == 409
  })
}
