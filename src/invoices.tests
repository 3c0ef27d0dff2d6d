import keys
import tasks
import server/scenarios
import ./office { Bill, benson, charge, enter, manager, masks, order, small, with_office }

with scenarios
with Keys, KeyChecks = office.keys()

test "an invoice is entered once, and its shipping and tax are shared among its lines" {
  with_office(ann => {
    lines = order([(small, 10), (masks, 5)])
    bill = Bill {
      shipping_and_tax: 10,
      lines: [charge(lines[0], 10, 100), charge(lines[1], 5, 50)],
    }

    expect ann.post("/invoices", json.encode(bill)).status() == 403

    entered = enter(bill)
    expect entered.json_at("total") == "160.00"
    expect entered.json_at("lines.0.cost") == "106.67"
      and entered.json_at("lines.1.cost") == "53.33"
    expect enter(bill).text_at("code") == "already_recorded"
    expect manager().get("/invoices/1").body == entered.body
    expect ann.get("/invoices/1").status() == 403 and ann.delete("/orders/1").status() == 409
  })
}

test "a credit note's shipping is shared by the size of its amounts too" {
  with_office(_ => {
    lines = order([(small, 10), (masks, 5)])
    _ = enter(Bill { lines: [charge(lines[0], 10, 100), charge(lines[1], 5, 50)] })
    credited = [charge(lines[0], -3, -30), charge(lines[1], -1, -10)]
    credit = enter(Bill { number: "CR-1", shipping_and_tax: -4, lines: credited })
    expect credit.json_at("lines.0.cost") == "-33.00" and credit.json_at("lines.1.cost") == "-11.00"
  })
}

test "no box is billed twice, and nothing is credited that wasn't billed" {
  with_office(_ => {
    line = order([(small, 10)])[0]
    expect enter(Bill { number: "A", lines: [charge(line, 6, 60)] }).status() == 201
    expect enter(Bill { number: "B", lines: [charge(line, 5, 50)] }).status() == 409
    expect enter(Bill { number: "C", lines: [charge(line, -7, -10)] }).status() == 409
    expect enter(Bill { number: "D", lines: [charge(line, -1, -60.01)] }).status() == 409

    credit = enter(Bill { number: "E", lines: [charge(line, -2, -20)] }).int_at("id")
    expect manager().delete("/invoices/1").status() == 409
    expect manager().delete("/invoices/{credit}").status() == 204
    expect manager().delete("/invoices/1").status() == 204
  })
}

test "a bad invoice is refused" {
  with_office(_ => {
    line = charge(order([(small, 10)])[0], 1, 10)
    for body in [
      json.encode(Bill { lines: [] }),
      json.encode(Bill { lines: [line, line] }),
      json.encode(Bill { supplier_id: benson, lines: [line] }),
      json.encode(Bill { shipping_and_tax: 10_000_000.01, lines: [line] }),
      json.encode(Bill { lines: [line] }).replace("10.00", "10.005"),
    ] {
      expect manager().post("/invoices", body).status() == 400
    }
  })
}

test "when two invoices bill the same boxes at once, only one is saved" {
  with_office(_ => {
    line = order([(small, 10)])[0]
    statuses = tasks.map_index(2, at => {
      enter(Bill { number: "INV-{at}", lines: [charge(line, 6, 60)] }).status()
    })

    expect statuses.has(201) and statuses.has(409)
  })
}
