import keys
import server/scenarios
import ./office { Deal, benson, manager, masks, small, with_office, with_old_records }

with scenarios
with Keys, KeyChecks = office.keys()

test "the manager enters, corrects and deletes an offer, and an assistant only reads it" {
  with_office(ann => {
    body = json.encode(Deal {})
    expect ann.post("/offers", body).status() == 403
    expect manager().post("/offers", body).json_at("gift_ids") == "[1,2]"
    expect manager().post("/offers", body).text_at("code") == "already_recorded"

    corrected = json.encode(Deal { buy: 8, gift_ids: [masks, masks] })
    expect ann.put("/offers/1", corrected).status() == 403
    expect manager().put("/offers/1", corrected).status() == 200
    expect ann.get("/offers").int_at("items.0.buy") == 8
    expect ann.get("/offers").json_at("items.0.gift_ids") == "[3]"
    expect manager().put("/offers/1", json.encode(Deal { supplier_id: benson })).status() == 400

    expect ann.delete("/offers/1").status() == 403
    expect manager().delete("/offers/1").status() == 204
    expect ann.get("/offers").int_at("items.size") == 0
  })
}

test "a bad offer is refused, and the reply names the field" {
  with_office(_ => {
    for (field, deal) in [
      ("supplier_id", Deal { supplier_id: 9 }),
      ("ends_on", Deal { ends_on: "2026-12-31" }),
      ("buy", Deal { buy: 0 }),
      ("get", Deal { get: 0 }),
      ("product_ids", Deal { product_ids: [] }),
      ("product_ids", Deal { product_ids: [small, 9] }),
      ("gift_ids", Deal { gift_ids: [9] }),
      ("due_days", Deal { due_days: -1 }),
      ("due_days", Deal { due_days: 366 }),
      ("due_from", Deal { due_from: "start" }),
    ] {
      refusal = manager().post("/offers", json.encode(deal))
      expect refusal.status() == 400 and refusal.text_at("field") == field
    }
  })
}

fn due_terms() -> (Int, Text) {
  offer = manager().get("/offers/1")
  (offer.int_at("due_days"), offer.text_at("due_from"))
}

test "an offer says when its gifts are due, by default 30 days after they're earned" {
  with_office(_ => {
    _ = office.add_offer(Deal { due_days: 365, due_from: "end" })
    expect due_terms() == (365, "end")
    _ = manager().put("/offers/1", json.encode(Deal {}))
    expect due_terms() == (30, "earned")
    _ = manager().put("/offers/1", json.encode(Deal { due_days: 0, due_from: "end" }))
    expect due_terms() == (0, "end")
  })
}

const old_offer: Sql = """
  insert into supplier (name) values ('Acme');
  insert into product (name) values ('Gloves S');
  insert into offer (supplier_id, name, starts_on, ends_on, buy, get, product_ids, gift_ids)
  values (1, 'Old', '2027-01-01', '2027-01-31', 10, 1, array[1], array[1])
  """

test "an offer from before due dates gets the defaults" {
  with_old_records(old_offer, () => { expect due_terms() == (30, "earned") })
}
