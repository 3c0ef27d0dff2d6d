import keys
import sql
import tasks
import server/scenarios
import ./office {
  Bill, SentBack, benson, boxes_of, buy, charge, enter, manager, masks, order, send_back, small,
  total_spent, with_office, with_old_records,
}

with scenarios
with Keys, KeyChecks = office.keys()

test "an invoice is entered once, and its shipping and tax are shared among its lines" {
  with_office(ann => {
    lines = order([(small, 10), (masks, 5)])
    bill = Bill {
      shipping_and_tax: 10,
      lines: [charge(lines[0], 10, 100), charge(lines[1], 5, 50)],
    }

    expect ann.post("/invoices", json.encode(bill)).status() == 403

    entered = enter(bill)
    expect entered.json_at("total") == "160.00"
    expect entered.json_at("lines.0.cost") == "106.67"
      and entered.json_at("lines.1.cost") == "53.33"
    expect enter(bill).text_at("code") == "already_recorded"
    expect manager().get("/invoices/1").body == entered.body
    expect ann.get("/invoices/1").status() == 403 and ann.delete("/orders/1").status() == 409
  })
}

test "a credit note's shipping is shared by the size of its amounts too" {
  with_office(_ => {
    lines = order([(small, 10), (masks, 5)])
    _ = enter(Bill { lines: [charge(lines[0], 10, 100), charge(lines[1], 5, 50)] })
    credited = [charge(lines[0], -3, -30), charge(lines[1], -1, -10)]
    credit = enter(Bill { number: "CR-1", shipping_and_tax: -4, lines: credited })
    expect credit.json_at("lines.0.cost") == "-33.00" and credit.json_at("lines.1.cost") == "-11.00"
  })
}

test "no box is billed twice, and nothing is credited that wasn't billed" {
  with_office(_ => {
    line = order([(small, 10)])[0]
    expect enter(Bill { number: "A", lines: [charge(line, 6, 60)] }).status() == 201
    expect enter(Bill { number: "B", lines: [charge(line, 5, 50)] }).status() == 409
    expect enter(Bill { number: "C", lines: [charge(line, -7, -10)] }).status() == 409
    expect enter(Bill { number: "D", lines: [charge(line, -1, -60.01)] }).status() == 409

    credit = enter(Bill { number: "E", lines: [charge(line, -2, -20)] }).int_at("id")
    expect manager().delete("/invoices/1").status() == 409
    expect manager().delete("/invoices/{credit}").status() == 204
    expect manager().delete("/invoices/1").status() == 204
  })
}

test "a bad invoice is refused" {
  with_office(_ => {
    line = charge(order([(small, 10)])[0], 1, 10)
    for body in [
      json.encode(Bill { lines: [] }),
      json.encode(Bill { lines: [line, line] }),
      json.encode(Bill { supplier_id: benson, lines: [line] }),
      json.encode(Bill { shipping_and_tax: 10_000_000.01, lines: [line] }),
      json.encode(Bill { lines: [line] }).replace("10.00", "10.005"),
    ] {
      expect manager().post("/invoices", body).status() == 400
    }
  })
}

test "when two invoices bill the same boxes at once, only one is saved" {
  with_office(_ => {
    line = order([(small, 10)])[0]
    statuses = tasks.map_index(2, at => {
      enter(Bill { number: "INV-{at}", lines: [charge(line, 6, 60)] }).status()
    })

    expect statuses.has(201) and statuses.has(409)
  })
}

test "a credit note with a mistyped sign is refused" {
  with_office(_ => {
    line = buy([(small, 10)])[0]
    _ = enter(Bill { lines: [charge(line, 8, 80)] })
    _ = send_back(SentBack { paid: [boxes_of(line, 2)] })
    for typed in [charge(line, -2, 20), charge(line, 2, -20)] {
      expect enter(Bill { number: "CR-1", lines: [typed] }).status() == 400
    }

    expect enter(Bill { number: "CR-1", lines: [charge(line, -2, -20)] }).status() == 201
    expect total_spent() == "60.00"
    expect enter(Bill { number: "CR-2", lines: [charge(line, 0, -5)] }).status() == 201
    expect total_spent() == "55.00"
  })
}

// The second invoice has -2 boxes and 20.00.
const mistyped_note: sql.Sql = """
  insert into supplier (name) values ('Acme');
  insert into product (name) values ('Gloves S');
  insert into purchase_order (supplier_id, reference, placed_on) values (1, 'PO-1', '2027-01-10');
  insert into order_line (order_id, product_id, ordered) values (1, 1, 10);
  with added as (
    insert into invoice (supplier_id, number, issued_on, shipping_and_tax, total)
    values (1, 'INV-1', '2027-02-01', 0, 100), (1, 'CR-1', '2027-02-02', 0, 20))
  insert into invoice_line values (1, 1, 10, 100, 100), (2, 1, -2, 20, 20)
  """

test "a mistyped note that was on record stays, and still works" {
  with_old_records(mistyped_note, () => {
    expect manager().get("/invoices/2").json_at("lines.0.amount") == "20.00"
    expect enter(Bill { number: "CR-2", lines: [charge(1, -2, -20)] }).status() == 201
    expect total_spent() == "100.00"
    expect manager().delete("/invoices/2").status() == 204 and total_spent() == "80.00"
  })
}

test "an invoice is refused just if one of its lines has opposite signs" {
  with_office(_ => {
    lines = order([(small, 100), (masks, 100)])
    _ = enter(Bill { lines: lines.map(line => charge(line, 50, 500)) })
    for boxes in -1..=1 {
      for cents in -1..=1 {
        for shipping in [-1, 1] {
          reply = enter(Bill {
            number: "{boxes} {cents} {shipping}",
            shipping_and_tax: Usd.units(shipping),
            lines: [charge(lines[0], 1, 10), charge(lines[1], boxes, Usd.units(cents))],
          })

          expect reply.status() == if boxes * cents < 0 { 400 } else { 201 }
        }
      }
    }
  })
}
