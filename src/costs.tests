import keys
import server/scenarios
import ./money { Usd }
import ./office {
  Bill, Closing, Deal, Gift, Parcel, SentBack, acme, add_offer, benson, boxes_of, buy, cancel,
  charge, close, deliver, enter, manager, masks, medium, order, send_back, small, total_spent,
  with_office,
}

with scenarios
with Keys, KeyChecks = office.keys()

// One field of each product, in the order of their names.
fn column(field: Str) -> Text {
  costs = manager().get("/costs")
  size = costs.int_at("products.size")
  List.filled_by(size, at => costs.json_at("products.{at}.{field}")).join(" ")
}

test "a gift lowers the cost per box only once it has arrived" {
  with_office(ann => {
    _ = add_offer(Deal { gift_ids: [masks] })
    lines = buy([(small, 6), (medium, 4)])
    _ = enter(Bill { lines: [charge(lines[0], 6, 60), charge(lines[1], 4, 40)] })
    expect column("cost_per_box") == "10.0000 10.0000"

    _ = deliver(Parcel { free: [Gift { product_id: masks }] })
    expect column("product.name") == `"Gloves M" "Gloves S" "Masks"`
    expect column("invoiced") == "40.00 60.00 0.00"
    expect column("real_cost") == "36.36 54.55 9.09"
    expect column("cost_per_box") == "9.0900 9.0917 9.0900"
    expect total_spent() == "100.00"
    expect total_spent("?supplier_id={benson}") == "0.00"
    expect ann.get("/costs").status() == 403
  })
}

test "a paid box counts from its invoice, whether that comes before it or after" {
  with_office(_ => {
    line = order([(small, 10)])[0]
    _ = deliver(Parcel { paid: [boxes_of(line, 6)] })
    expect column("cost_per_box") == "null" and column("uninvoiced_boxes") == "6"

    _ = enter(Bill { number: "A", lines: [charge(line, 4, 40)] })
    expect column("cost_per_box") == "10.0000" and column("uninvoiced_boxes") == "2"

    _ = enter(Bill { number: "B", lines: [charge(line, 6, 60)] })
    expect column("cost_per_box") == "10.0000" and column("paid_boxes") == "10"
  })
}

test "what a return doesn't get back is borne by the boxes that are kept" {
  with_office(_ => {
    line = buy([(small, 10)])[0]
    _ = enter(Bill { lines: [charge(line, 10, 100)] })
    _ = send_back(SentBack { paid: [boxes_of(line, 2)] })
    expect column("cost_per_box") == "12.5000"

    // The supplier keeps a restocking fee.
    _ = enter(Bill { number: "CR-1", shipping_and_tax: 4, lines: [charge(line, -2, -20)] })
    expect column("real_cost") == "84.00" and column("cost_per_box") == "10.5000"
  })
}

test "a box that's sent back stops counting, though others on its line are still to come" {
  with_office(_ => {
    line = order([(small, 10)])[0]
    _ = deliver(Parcel { paid: [boxes_of(line, 6)] })
    _ = enter(Bill { lines: [charge(line, 6, 60)] })
    _ = send_back(SentBack { paid: [boxes_of(line, 2)] })
    expect column("paid_boxes") == "4" and column("cost_per_box") == "15.0000"
  })
}

test "a box that was billed and then canceled stops counting, though its money doesn't" {
  with_office(_ => {
    line = order([(small, 10)])[0]
    _ = enter(Bill { lines: [charge(line, 10, 100)] })
    _ = cancel(line, 2)
    expect column("paid_boxes") == "8" and column("cost_per_box") == "12.5000"
  })
}

test "a supplier's report has just its own spending and free boxes" {
  with_office(_ => {
    for (supplier_id, amount) in [(acme, Usd(100)), (benson, Usd(30))] {
      line = order([(small, 10)], supplier: supplier_id)[0]
      _ = enter(Bill { supplier_id, lines: [charge(line, 10, amount)] })
      _ = deliver(Parcel { supplier_id, free: [Gift { boxes: supplier_id }] })
    }

    for (query, spent, free) in [
      ("", "130.00", 3),
      ("?supplier_id={acme}", "100.00", 1),
      ("?supplier_id={benson}", "30.00", 2),
    ] {
      costs = manager().get("/costs{query}")
      expect costs.json_at("total_spent") == spent and costs.int_at("products.0.free_boxes") == free
    }
  })
}

// ## Credits for closed gifts

test "a credit is a refund on the offer's products, before any cost is spread to free boxes" {
  with_office(_ => {
    _ = add_offer(Deal { ends_on: "2027-03-31" })
    lines = buy([(small, 10), (medium, 10)], on: "2027-01-02")
    _ = enter(Bill { lines: [charge(lines[0], 10, 115), charge(lines[1], 10, 136)] })
    _ = deliver(Parcel { free: [Gift { product_id: medium }] })
    before = manager().get("/costs").body
    expect total_spent() == "251.00" and column("credited") == "0.00 0.00"

    _ = close(Closing { credit: 20 })
    expect total_spent() == "231.00" and column("product.name") == `"Gloves M" "Gloves S"`
    expect column("credited") == "10.00 10.00" and column("invoiced") == "136.00 115.00"
    expect column("real_cost") == "131.00 100.00" and column("cost_per_box") == "11.9091 10.0000"
    expect total_spent("?supplier_id={acme}") == "231.00"
    expect total_spent("?supplier_id={benson}") == "0.00"

    // A write-off changes no cost.
    _ = manager().delete("/closures/1")
    expect close(Closing {}).status() == 201 and manager().get("/costs").body == before
  })
}

test "a credit is shared by the kept boxes under its own offer, invoiced or not" {
  with_office(_ => {
    _ = add_offer(Deal { product_ids: [small, medium, masks] })
    lines = buy([(small, 20), (medium, 5)])
    _ = order([(medium, 50)])
    _ = buy([(medium, 50)], on: "2027-02-01")
    _ = send_back(SentBack { paid: [boxes_of(lines[0], 5)] })
    _ = enter(Bill { lines: [charge(lines[0], 4, 40)] })
    _ = close(Closing { reference: "A", credit: 3 })
    _ = close(Closing { reference: "B", credit: 5 })
    expect column("credited") == "2.00 6.00" and column("real_cost") == "-2.00 34.00"
    expect column("paid_boxes") == "0 4" and column("free_boxes") == "0 0"
  })
}

test "with no boxes kept, the products that the offer covers share a credit equally" {
  with_office(_ => {
    _ = add_offer(Deal { product_ids: [medium, masks, small] })
    line = buy([(small, 10)])[0]
    _ = close(Closing { credit: 1 })
    _ = send_back(SentBack { paid: [boxes_of(line, 10)] })
    expect column("product.name") == `"Gloves M" "Gloves S" "Masks"`
    expect column("credited") == "0.34 0.33 0.33" and column("real_cost") == "-0.34 -0.33 -0.33"
    expect column("cost_per_box") == "null null null" and total_spent() == "-1.00"
  })
}
