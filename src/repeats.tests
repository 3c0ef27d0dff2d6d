// The same paper isn't recorded twice, and no name is used twice.
import keys
import server/scenarios
import ./office {
  FreeBack, Gift, Parcel, SentBack, acme, benson, boxes_of, buy, deliver, manager, order_body,
  send_back, small, with_office,
}

with scenarios
with Keys, KeyChecks = office.keys()

test "case and spaces at the ends don't make a number or a name a new one" {
  with_office(ann => {
    slip = Parcel { packing_slip: "A1", free: [Gift {}] }
    expect deliver(slip).status() == 201
    refused = deliver(Parcel { ..slip, packing_slip: "a1 " })
    expect refused.status() == 409 and refused.text_at("code") == "already_recorded"
    expect deliver(Parcel { ..slip, packing_slip: "A 1" }).status() == 201

    for (reference, supplier, status) in [
      ("PO1", acme, 201),
      ("po1", acme, 409),
      ("po1", benson, 201),
    ] {
      body = order_body(reference, supplier, "2027-01-10", [(small, 1)])
      expect ann.post("/orders", body).status() == status
    }

    taken = ann.post("/products", `{"name":" gloves s"}`)
    expect taken.status() == 409 and taken.text_at("code") == "name_taken"
  })
}
