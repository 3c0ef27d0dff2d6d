import keys
import tasks
import server/scenarios
import ./office {
  FreeBack, Gift, Parcel, SentBack, add_offer, benson, boxes_of, boxes_owed, buy, deliver, order,
  send_back, small, with_office,
}

with scenarios
with Keys, KeyChecks = office.keys()

test "returned boxes stop counting, and don't go back on order" {
  with_office(ann => {
    _ = add_offer()
    sent = SentBack { reference: "R-1", paid: [boxes_of(buy([(small, 20)])[0], 1)] }
    expect ann.post("/returns", json.encode(sent)).status() == 201
    expect send_back(sent).text_at("code") == "already_recorded"
    expect boxes_owed() == 1 and ann.get("/backorders").int_at("items.size") == 0

    expect ann.delete("/deliveries/1").status() == 409
    expect ann.delete("/returns/1").status() == 204
    expect boxes_owed() == 2
  })
}

test "a gift that's sent back is owed again" {
  with_office(ann => {
    _ = add_offer()
    _ = buy([(small, 20)])
    _ = deliver(Parcel { free: [Gift { boxes: 2 }] })
    expect send_back(SentBack { free: [FreeBack { free_line_id: 1, boxes: 1 }] }).status() == 201
    expect boxes_owed() == 1
    expect send_back(SentBack { free: [FreeBack { free_line_id: 1, boxes: 2 }] }).status() == 409
    expect ann.delete("/deliveries/2").status() == 409
  })
}

test "a bad return is refused whole" {
  with_office(ann => {
    line = order([(small, 10)])[0]
    _ = deliver(Parcel { paid: [boxes_of(line, 4)], free: [Gift {}] })
    gift = FreeBack { free_line_id: 1, boxes: 1 }
    expect send_back(SentBack { paid: [boxes_of(line, 5)] }).text_at("code") == "too_many"
    for sent in [
      SentBack {},
      SentBack { supplier_id: benson, paid: [boxes_of(line, 1)] },
      SentBack { supplier_id: benson, free: [gift] },
      SentBack { returned_on: "2027-01-19", free: [gift] },
      SentBack { paid: [boxes_of(line, 3), boxes_of(line, 3)] },
      SentBack { free: [gift, gift] },
    ] {
      expect send_back(sent).status() == 400
    }

    expect ann.get("/returns").int_at("items.size") == 0
  })
}

test "when two people return the same boxes as a third deletes their delivery, one succeeds" {
  with_office(ann => {
    sent = SentBack { paid: [boxes_of(buy([(small, 6)])[0], 4)] }
    statuses = tasks.map_index(3, at => {
      reply = if at == 1 { ann.delete("/deliveries/1") } else { send_back(sent) }
      reply.status()
    })

    expect statuses.count(status => status == 409) == 2
    expect ann.get("/orders/1").int_at("lines.0.kept") == if statuses.has(204) { 0 } else { 2 }
  })
}
