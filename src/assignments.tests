import keys
import server/scenarios
import server/test_db
import ./office {
  Deal, Parcel, add_offer, benson, boxes_of, buy, deliver, manager, masks, medium, order, put_under,
  small, with_office,
}

with scenarios
with Keys, KeyChecks = office.keys()

// The offer of each line, oldest line first.
fn offers_of_lines() -> Text {
  lines = manager().get("/backorders")
  List.filled_by(lines.int_at("items.size"), at => lines.json_at("items.{at}.offer_id")).join(" ")
}

test "an offer takes the lines that it covers, whether it's entered before or after them" {
  is_entered_first = each(true, false)
  with_office(_ => {
    if is_entered_first { _ = add_offer() }
    _ = order([(small, 4), (masks, 4)], on: "2027-01-01")
    _ = order([(medium, 4)], on: "2027-01-31")
    _ = order([(small, 4)], on: "2027-02-01")
    _ = order([(small, 4)], supplier: benson)
    if not is_entered_first { _ = add_offer() }
    expect offers_of_lines() == "1 null 1 null null"
  })
}

test "a line keeps its offer against one that's no better, until the manager moves it" {
  with_office(ann => {
    _ = add_offer()
    lines = order([(small, 10), (masks, 1)])
    _ = add_offer(Deal { name: "As good" })
    _ = order([(small, 10)])
    expect offers_of_lines() == "1 null 1"

    expect put_under(ann, 2, lines[0]).status() == 403
    expect put_under(manager(), 2, lines[1]).status() == 400
    expect put_under(manager(), 2, lines[0]).status() == 200
    expect offers_of_lines() == "2 null 1"
  })
}

test "lines find another offer when theirs is corrected or deleted" {
  with_office(_ => {
    _ = add_offer(Deal { get: 2 })
    _ = add_offer(Deal { name: "Fallback" })
    _ = order([(small, 10), (medium, 10)])
    _ = order([(small, 10)], on: "2027-02-05")
    expect offers_of_lines() == "1 1 null"

    _ = manager()
      .put("/offers/1", json.encode(Deal { product_ids: [small], ends_on: "2027-02-28" }))
    expect offers_of_lines() == "1 2 1"
    _ = manager().delete("/offers/1")
    expect offers_of_lines() == "2 2 null"
  })
}

// In the next two tests the total is the same either way, so no move hides the first choice.
test "a set that a backorder will complete doesn't draw in another order" {
  with_office(_ => {
    _ = add_offer()
    _ = add_offer(Deal { name: "Better rate", buy: 100, get: 15 })
    _ = deliver(Parcel { paid: [boxes_of(order([(small, 10)])[0], 6)] })
    _ = order([(small, 4)])
    expect offers_of_lines() == "1 2"
  })
}

test "of a deleted offer's orders, the oldest completes a set, and the next knows that it has" {
  with_office(_ => {
    _ = add_offer()
    _ = add_offer(Deal { name: "Better rate", buy: 100, get: 15 })
    _ = put_under(manager(), 1, order([(small, 6)])[0])
    _ = add_offer(Deal { name: "Mistaken", buy: 1 })
    for day in ["2027-01-12", "2027-01-11"] { _ = order([(small, 4)], on: day) }
    expect offers_of_lines() == "1 3 3"

    _ = manager().delete("/offers/3")
    expect offers_of_lines() == "1 2 1"
  })
}

fn pinned_lines() -> Int {
  test_db.rows("select id from order_line where is_pinned").size
}

test "the manager's choice is remembered until its offer stops covering the line" {
  with_office(_ => {
    _ = add_offer()
    _ = add_offer(Deal { name: "Fallback" })
    lines = order([(small, 10), (medium, 10), (medium, 10)])
    for line in lines[..2] { _ = put_under(manager(), 1, line) }

    expect pinned_lines() == 2

    _ = manager().put("/offers/1", json.encode(Deal { product_ids: [small] }))
    expect pinned_lines() == 1
    expect manager().delete("/offers/1").status() == 204 and pinned_lines() == 0
  })
}

test "the manager's line is let go when its offer's dates no longer cover it" {
  corrected = each(Deal { starts_on: "2027-01-11" }, Deal { ends_on: "2027-01-09" })
  with_office(_ => {
    _ = add_offer()
    _ = add_offer(Deal { name: "Fallback" })
    line = order([(small, 10)])[0]
    expect put_under(manager(), 1, line).status() == 200
    expect manager().put("/offers/1", json.encode(corrected)).status() == 200
    expect offers_of_lines() == "2" and pinned_lines() == 0
  })
}
