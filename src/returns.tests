import keys
import sql
import tasks
import server/scenarios
import ./office {
  Deal, FreeBack, Gift, Parcel, SentBack, add_offer, benson, boxes_of, boxes_owed, buy,
  correct_date, deliver, manager, masks, medium, order, quarterly, receive, send_back, small,
  try_return, with_office, with_old_records,
}

with scenarios
with Keys, KeyChecks = office.keys()

test "returned boxes stop counting, and don't go back on order" {
  with_office(ann => {
    _ = add_offer()
    sent = SentBack { reference: "R-1", paid: [boxes_of(buy([(small, 20)])[0], 1)] }
    expect ann.post("/returns", json.encode(sent)).status() == 201
    expect send_back(sent).text_at("code") == "already_recorded"
    expect boxes_owed() == 1 and ann.get("/backorders").int_at("items.size") == 0

    expect ann.delete("/deliveries/1").status() == 409
    expect ann.delete("/returns/1").status() == 204
    expect boxes_owed() == 2
  })
}

test "a gift that's sent back is owed again" {
  with_office(ann => {
    _ = add_offer()
    _ = buy([(small, 20)])
    _ = deliver(Parcel { free: [Gift { boxes: 2 }] })
    expect send_back(SentBack { free: [FreeBack { free_line_id: 1, boxes: 1 }] }).status() == 201
    expect boxes_owed() == 1
    expect send_back(SentBack { free: [FreeBack { free_line_id: 1, boxes: 2 }] }).status() == 409
    expect ann.delete("/deliveries/2").status() == 409
  })
}

test "a bad return is refused whole" {
  with_office(ann => {
    line = order([(small, 10)])[0]
    _ = deliver(Parcel { paid: [boxes_of(line, 4)], free: [Gift {}] })
    gift = FreeBack { free_line_id: 1, boxes: 1 }
    expect send_back(SentBack { paid: [boxes_of(line, 5)] }).text_at("code") == "too_many"
    for sent in [
      SentBack {},
      SentBack { supplier_id: benson, paid: [boxes_of(line, 1)] },
      SentBack { supplier_id: benson, free: [gift] },
      SentBack { returned_on: "2027-01-19", free: [gift] },
      SentBack { paid: [boxes_of(line, 3), boxes_of(line, 3)] },
      SentBack { free: [gift, gift] },
    ] {
      expect try_return(sent).status() == 400 and send_back(sent).status() == 400
    }

    expect ann.get("/returns").int_at("items.size") == 0
  })
}

test "when two people return the same boxes as a third deletes their delivery, one succeeds" {
  with_office(ann => {
    paid = [boxes_of(buy([(small, 6)])[0], 4)]
    statuses = tasks.map_index(3, at => {
      sent = SentBack { reference: "R-{at}", paid }
      reply = if at == 1 { ann.delete("/deliveries/1") } else { send_back(sent) }
      reply.status()
    })

    expect statuses.count(status => status == 409) == 2
    expect ann.get("/orders/1").int_at("lines.0.kept") == if statuses.has(204) { 0 } else { 2 }
  })
}

test "a preview saves nothing, and says what the return then does" {
  with_office(ann => {
    _ = add_offer(Deal { get: 2 })
    lines = buy([(small, 12), (medium, 10), (masks, 5)])
    _ = deliver(Parcel { free: [Gift { boxes: 3 }] })

    harmless = try_return(SentBack { paid: [boxes_of(lines[0], 2), boxes_of(lines[2], 5)] })
    expect harmless.int_at("boxes_forfeited") == 0
      and harmless.int_at("offers.0.boxes_to_spare") == 2

    // Neither line would break a set alone.
    sent = SentBack { paid: [boxes_of(lines[0], 2), boxes_of(lines[1], 1)] }
    told = ann.post("/returns/preview", json.encode(sent))
    expect told.int_at("boxes_forfeited") == 2 and told.int_at("offers.0.already_received") == 1
    expect told.int_at("boxes_owed_before") == 1 and told.int_at("boxes_owed_after") == 0
    expect boxes_owed() == 1 and ann.get("/returns").int_at("items.size") == 0

    expect send_back(sent).json_at("effect") == told.body
    expect boxes_owed() == 0 and ann.get("/owed").int_at("unmatched.0.boxes") == 1
  })
}

test "a return can forfeit a gift that's still pending, or one that a backorder earns again" {
  with_office(_ => {
    _ = add_offer()
    line = order([(small, 21)])[0]
    _ = deliver(Parcel { paid: [boxes_of(line, 10)] })
    regained = try_return(SentBack { paid: [boxes_of(line, 1)] })
    expect regained.int_at("offers.0.forfeited") == 1
    expect regained.int_at("offers.0.forfeited_after_backorders") == 0

    _ = deliver(Parcel { paid: [boxes_of(line, 5)] })
    pending = try_return(SentBack { paid: [boxes_of(line, 2)] })
    expect pending.int_at("offers.0.forfeited") == 0
    expect pending.int_at("offers.0.forfeited_after_backorders") == 1
  })
}

test "boxes_to_spare protects a gift that a backorder will earn" {
  (ordered, spare) = each((20, 0), (22, 2), (18, 5), (15, 5))
  with_office(_ => {
    _ = add_offer()
    line = order([(small, ordered)])[0]
    _ = deliver(Parcel { paid: [boxes_of(line, 15)] })
    told = try_return(SentBack { paid: [boxes_of(line, 1)] })
    expect told.int_at("offers.0.boxes_to_spare") == spare
  })
}

// ## Boxes that hadn't come

fn going_back(line: Int, boxes: Int, on: Str) -> SentBack {
  SentBack { returned_on: on, paid: [boxes_of(line, boxes)] }
}

fn is_too_many(sent: SentBack) {
  for reply in [try_return(sent), send_back(sent)] {
    expect reply.status() == 409 and reply.text_at("code") == "too_many"
  }
}

test "boxes can't go back before they came, so an overdue gift stays overdue" {
  with_office(ann => {
    _ = add_offer(quarterly("A", 10, 1))
    _ = receive(order([(small, 10)], on: "2027-01-05")[0], 10, on: "2027-01-08")
    line = order([(small, 10)], on: "2027-01-20")[0]
    first = receive(line, 5, on: "2027-01-25")
    _ = receive(line, 5, on: "2027-05-20")

    is_too_many(going_back(line, 5, on: "2027-01-21"))
    expect send_back(going_back(line, 5, on: "2027-02-01")).status() == 201
    for day in ["2027-01-26", "2027-05-19"] { is_too_many(going_back(line, 1, on: day)) }
    for caller in [ann, manager()] { expect caller.delete("/deliveries/{first}").status() == 409 }
    expect send_back(going_back(line, 1, on: "2027-05-20")).status() == 201
    expect ann.get("/offers/1").json_at("due")
      == `[{"earned_on":"2027-01-08","due_on":"2027-02-07","boxes":1}]`
  })
}

test "a return's other refusals come before that one" {
  with_office(_ => {
    lines = order([(small, 10), (masks, 10)])
    _ = receive(lines[0], 10, on: "2027-01-20")
    _ = send_back(SentBack { ..going_back(lines[0], 1, on: "2027-01-20"), reference: "R-1" })

    early = going_back(lines[0], 1, on: "2027-01-15")
    expect send_back(SentBack { ..early, reference: "R-1" }).text_at("code") == "already_recorded"
    expect send_back(SentBack { ..early, paid: early.paid + [boxes_of(9, 1)] }).status() == 400
    expect send_back(SentBack { ..early, returned_on: "2027-01-09" }).status() == 400
    expect send_back(SentBack { ..early, paid: early.paid + [boxes_of(lines[1], 1)] })
      .contains("order line 2 has only 0 boxes")
    is_too_many(early)
  })
}

test "of two returns and a deletion at once, just one has the boxes that had come" {
  with_office(_ => {
    line = order([(small, 15)])[0]
    first = receive(line, 5, on: "2027-01-20")
    _ = receive(line, 10, on: "2027-05-20")
    statuses = simulate(only: [], () => tasks.map_index(3, at => {
      if at == 0 { return manager().delete("/deliveries/{first}").status() }
      send_back(going_back(line, 3, on: "2027-02-0{at}")).status()
    }))

    expect statuses.count(status => status == 409) == 2
    expect statuses.count(status => status < 300) == 1
  })
}

// Line 1 had 5 boxes on May 20, and 5 on June 1. A return of 3 is dated January 21.
const early_return: sql.Sql = """
  insert into supplier (name) values ('Acme');
  insert into product (name) values ('Gloves S');
  insert into offer (supplier_id, name, starts_on, ends_on, buy, get, product_ids, gift_ids)
    values (1, 'A', '2027-01-01', '2027-01-31', 2, 1, array[1], array[1]);
  insert into purchase_order (supplier_id, reference, placed_on) values (1, 'PO-1', '2027-01-20');
  insert into order_line (order_id, product_id, ordered, offer_id) values (1, 1, 12, 1);
  insert into delivery (supplier_id, delivered_on) values (1, '2027-05-20'), (1, '2027-06-01');
  insert into paid_line values (1, 1, 5), (2, 1, 5);
  insert into goods_return (supplier_id, returned_on) values (1, '2027-01-21');
  insert into paid_return values (1, 1, 3)
  """

test "an early return that was on record stays and still works, but can't be made worse" {
  with_old_records(early_return, () => {
    expect manager().get("/offers/1").text_at("due.0.earned_on") == "2027-05-20"
    expect correct_date(manager(), 1, "2027-01-21").status() == 200
    expect correct_date(manager(), 1, "2027-01-22").text_at("code") == "too_late"

    is_too_many(going_back(1, 1, on: "2027-05-19"))
    expect manager().delete("/deliveries/1").status() == 409
    expect send_back(going_back(1, 2, on: "2027-05-20")).status() == 201
    expect manager().delete("/deliveries/2").status() == 204

    _ = receive(1, 1, on: "2027-02-01")
    expect manager().delete("/returns/1").status() == 204 and boxes_owed() == 2
  })
}
