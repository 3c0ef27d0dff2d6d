import keys
import tasks
import server/scenarios
import ./office {
  FreeBack, Gift, Parcel, SentBack, add_offer, benson, boxes_of, boxes_owed, buy, deliver, order,
  masks, medium, try_return, Deal, send_back, small, with_office,
}

with scenarios
with Keys, KeyChecks = office.keys()

test "returned boxes stop counting, and don't go back on order" {
  with_office(ann => {
    _ = add_offer()
    sent = SentBack { reference: "R-1", paid: [boxes_of(buy([(small, 20)])[0], 1)] }
    expect ann.post("/returns", json.encode(sent)).status() == 201
    expect send_back(sent).text_at("code") == "already_recorded"
    expect boxes_owed() == 1 and ann.get("/backorders").int_at("items.size") == 0

    expect ann.delete("/deliveries/1").status() == 409
    expect ann.delete("/returns/1").status() == 204
    expect boxes_owed() == 2
  })
}

test "a gift that's sent back is owed again" {
  with_office(ann => {
    _ = add_offer()
    _ = buy([(small, 20)])
    _ = deliver(Parcel { free: [Gift { boxes: 2 }] })
    expect send_back(SentBack { free: [FreeBack { free_line_id: 1, boxes: 1 }] }).status() == 201
    expect boxes_owed() == 1
    expect send_back(SentBack { free: [FreeBack { free_line_id: 1, boxes: 2 }] }).status() == 409
    expect ann.delete("/deliveries/2").status() == 409
  })
}

test "a bad return is refused whole" {
  with_office(ann => {
    line = order([(small, 10)])[0]
    _ = deliver(Parcel { paid: [boxes_of(line, 4)], free: [Gift {}] })
    gift = FreeBack { free_line_id: 1, boxes: 1 }
    expect send_back(SentBack { paid: [boxes_of(line, 5)] }).text_at("code") == "too_many"
    for sent in [
      SentBack {},
      SentBack { supplier_id: benson, paid: [boxes_of(line, 1)] },
      SentBack { supplier_id: benson, free: [gift] },
      SentBack { returned_on: "2027-01-19", free: [gift] },
      SentBack { paid: [boxes_of(line, 3), boxes_of(line, 3)] },
      SentBack { free: [gift, gift] },
    ] {
      expect try_return(sent).status() == 400 and send_back(sent).status() == 400
    }

    expect ann.get("/returns").int_at("items.size") == 0
  })
}

test "when two people return the same boxes as a third deletes their delivery, one succeeds" {
  with_office(ann => {
    paid = [boxes_of(buy([(small, 6)])[0], 4)]
    statuses = tasks.map_index(3, at => {
      sent = SentBack { reference: "R-{at}", paid }
      reply = if at == 1 { ann.delete("/deliveries/1") } else { send_back(sent) }
      reply.status()
    })

    expect statuses.count(status => status == 409) == 2
    expect ann.get("/orders/1").int_at("lines.0.kept") == if statuses.has(204) { 0 } else { 2 }
  })
}

test "a preview saves nothing, and says what the return then does" {
  with_office(ann => {
    _ = add_offer(Deal { get: 2 })
    lines = buy([(small, 12), (medium, 10), (masks, 5)])
    _ = deliver(Parcel { free: [Gift { boxes: 3 }] })

    harmless = try_return(SentBack { paid: [boxes_of(lines[0], 2), boxes_of(lines[2], 5)] })
    expect harmless.int_at("boxes_forfeited") == 0
      and harmless.int_at("offers.0.boxes_to_spare") == 2

    // Neither line would break a set alone.
    sent = SentBack { paid: [boxes_of(lines[0], 2), boxes_of(lines[1], 1)] }
    told = ann.post("/returns/preview", json.encode(sent))
    expect told.int_at("boxes_forfeited") == 2 and told.int_at("offers.0.already_received") == 1
    expect told.int_at("boxes_owed_before") == 1 and told.int_at("boxes_owed_after") == 0
    expect boxes_owed() == 1 and ann.get("/returns").int_at("items.size") == 0

    expect send_back(sent).json_at("effect") == told.body
    expect boxes_owed() == 0 and ann.get("/owed").int_at("unmatched.0.boxes") == 1
  })
}

test "a return can forfeit a gift that's still pending, or one that a backorder earns again" {
  with_office(_ => {
    _ = add_offer()
    line = order([(small, 21)])[0]
    _ = deliver(Parcel { paid: [boxes_of(line, 10)] })
    regained = try_return(SentBack { paid: [boxes_of(line, 1)] })
    expect regained.int_at("offers.0.forfeited") == 1
    expect regained.int_at("offers.0.forfeited_after_backorders") == 0

    _ = deliver(Parcel { paid: [boxes_of(line, 5)] })
    pending = try_return(SentBack { paid: [boxes_of(line, 2)] })
    expect pending.int_at("offers.0.forfeited") == 0
    expect pending.int_at("offers.0.forfeited_after_backorders") == 1
  })
}

test "boxes_to_spare protects a gift that a backorder will earn" {
  (ordered, spare) = each((20, 0), (22, 2), (18, 5), (15, 5))
  with_office(_ => {
    _ = add_offer()
    line = order([(small, ordered)])[0]
    _ = deliver(Parcel { paid: [boxes_of(line, 15)] })
    told = try_return(SentBack { paid: [boxes_of(line, 1)] })
    expect told.int_at("offers.0.boxes_to_spare") == spare
  })
}
