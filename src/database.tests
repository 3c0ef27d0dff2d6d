// No route sends these writes. The database has to refuse them anyway, for the routes to come.
import keys
import sql
import server/scenarios
import server/test_db
import ./office {
  Bill, FreeBack, Gift, Parcel, SentBack, add_offer, buy, charge, deliver, enter, masks, send_back,
  small, with_office,
}

with scenarios
with Keys, KeyChecks = office.keys()

fn is_refused(statement: sql.Statement) -> Bool {
  with db.Pool = db.new_pool(), db.Db = test_db.of_scene() {
    _ = db.execute(statement) catch _ { return true }
  }

  false
}

test "the database keeps its rules whatever writes to it" {
  with_office(_ => {
    _ = add_offer()
    lines = buy([(small, 10), (masks, 10)])
    _ = deliver(Parcel { free: [Gift {}] })
    _ = send_back(SentBack { free: [FreeBack { free_line_id: 1, boxes: 1 }] })
    _ = enter(Bill { lines: [charge(lines[0], 10, 100)] })

    expect not is_refused("update offer set ends_on = '2027-01-10'")
    expect is_refused("update offer set ends_on = '2027-01-09'")
    expect is_refused("update order_line set offer_id = 1")
    expect is_refused("update order_line set is_pinned = true")
    expect is_refused("update paid_line set boxes = 11")
    expect is_refused("update order_line set canceled = 1")
    expect is_refused("update free_return set boxes = 2")
    expect is_refused("update invoice_line set cost = 99.99")
  })
}
