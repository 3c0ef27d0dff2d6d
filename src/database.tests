// No route sends these writes. The database has to refuse them anyway, for the routes to come.
import keys
import sql
import server/scenarios
import server/test_db
import ./office {
  Bill, Deal, FreeBack, Gift, Parcel, SentBack, add_offer, boxes_of, buy, charge, deliver, enter,
  masks, send_back, small, with_office,
}

with scenarios
with Keys, KeyChecks = office.keys()

// Returns why the database refused the statement, or none if it didn't.
fn refusal(statement: sql.Statement) -> Text? {
  with db.Pool = db.new_pool(), db.Db = test_db.of_scene() {
    _ = db.execute(statement) catch e { return "{e.detail()}" }
  }

  none
}

// It has to be this rule that refuses it, and not another one or a mistake in the statement.
fn breaks(rule: Str, statement: sql.Statement) {
  expect (refusal(statement) else "it was saved").contains(rule)
}

fn is_saved(statement: sql.Statement) { expect refusal(statement) is none }

// Line 1 is under offer 1, and has 10 boxes that were delivered and billed. Line 2 has no offer.
fn with_records(scene: fn()) {
  with_office(_ => {
    _ = add_offer()
    lines = buy([(small, 10), (masks, 10)])
    _ = deliver(Parcel { free: [Gift {}] })
    free = [FreeBack { free_line_id: 1, boxes: 1 }]
    _ = send_back(SentBack { paid: [boxes_of(lines[0], 4)], free })
    _ = enter(Bill { lines: [charge(lines[0], 10, 100)] })
    _ = enter(Bill { number: "CR-1", lines: [charge(lines[0], -4, -40)] })
    scene()
  })
}

test "a line only counts toward an offer that covers it" {
  with_records(() => {
    is_saved("update offer set starts_on = '2027-01-10', ends_on = '2027-01-10'")
    breaks("line_is_covered", "update offer set starts_on = '2027-01-01', ends_on = '2027-01-09'")
    breaks("line_is_covered", "update purchase_order set placed_on = '2027-01-09'")
    breaks("line_is_covered", "update purchase_order set supplier_id = 2")
    breaks("line_is_covered", "update order_line set offer_id = 1")
    breaks("order_line_check", "update order_line set is_pinned = true")
  })
}

test "a line isn't taken from where the manager put it, while that offer covers it" {
  with_records(() => {
    _ = add_offer(Deal { name: "Other" })
    is_saved("update order_line set is_pinned = true where id = 1")
    is_saved("update offer set starts_on = '2027-01-10', ends_on = '2027-01-10'")
    for offer in [none, some(1), some(2)] {
      breaks(
        "pinned_line_stays",
        "update order_line set offer_id = {offer}, is_pinned = false where id = 1",
      )
    }

    is_saved("update order_line set ordered = 11")
    is_saved("update order_line set offer_id = 2, is_pinned = true where id = 1")
  })
}

test "an order isn't moved past a delivery, a return or an invoice that names it" {
  first = each("delivery", "return", "invoice")
  with_records(() => {
    (early, late) = ("2027-01-15", "2027-01-20")
    days = ["delivery", "return", "invoice"].map(paper => if paper == first { early } else { late })
    is_saved("update delivery set delivered_on = {days[0]}::text::date")
    is_saved("update goods_return set returned_on = {days[1]}::text::date")
    is_saved("update invoice set issued_on = {days[2]}::text::date")

    is_saved("update purchase_order set placed_on = '2027-01-15'")
    breaks("order_stays_first", "update purchase_order set placed_on = '2027-01-16'")
  })
}

test "no box is delivered twice" {
  with_records(() => {
    breaks("delivered_once", "update paid_line set boxes = 11")
    breaks("delivered_once", "insert into paid_line values (2, 1, 1)")
    breaks("delivered_once", "update order_line set canceled = 1")
    is_saved("update order_line set ordered = 11, canceled = 1")
  })
}

const returned_twice: Str = "more boxes would have been sent back"

test "no box is sent back twice" {
  with_records(() => {
    breaks("free_returned_once", "update free_return set boxes = 2")
    breaks(returned_twice, "update paid_return set boxes = 11")
    breaks(returned_twice, "update paid_line set boxes = 3")
    breaks(returned_twice, "delete from paid_line")

    is_saved("insert into goods_return (supplier_id, returned_on) values (1, '2027-03-02')")
    breaks("free_returned_once", "insert into free_return values (2, 1, 1)")
    breaks(returned_twice, "insert into paid_return values (2, 1, 7)")
    is_saved("insert into paid_return values (2, 1, 6)")
  })
}

test "no return is added for boxes that hadn't come, or that a later return needs" {
  with_records(() => {
    // Line 1 has 10 boxes from January 10, then 6 from March 1, and 16 from April 1.
    is_saved("update order_line set ordered = 20")
    is_saved("insert into delivery values (9, 1, 'S-9', '2027-04-01')")
    is_saved("insert into paid_line values (9, 1, 10)")
    is_saved(
      "insert into goods_return values (8, 1, 'R-8', '2027-01-09'), (9, 1, 'R-9', '2027-01-10')"
    )
    breaks("returned_boxes_had_come", "insert into paid_return values (8, 1, 1)")
    breaks("returned_boxes_had_come", "insert into paid_return values (9, 1, 7)")
    is_saved("insert into paid_return values (9, 1, 6)")
  })
}

const billed_twice: Str = "billed for more than was ordered, or credited for more than was billed"

test "no box is billed twice, and nothing is credited that wasn't billed" {
  with_records(() => {
    breaks(billed_twice, "update invoice_line set boxes = 1, amount = 0 where invoice_id = 2")
    breaks(billed_twice, "update invoice_line set boxes = -11 where invoice_id = 2")
    breaks(billed_twice, "update invoice_line set amount = -100.01 where invoice_id = 2")
    breaks(billed_twice, "insert into invoice_line values (1, 2, 11, 0, 0)")
    breaks(billed_twice, "delete from invoice where id = 1")
    is_saved("update invoice_line set boxes = -10, amount = -100 where invoice_id = 2")
    is_saved("update invoice_line set boxes = 0 where invoice_id = 2")
  })
}

test "no invoice's line has boxes and an amount of opposite signs" {
  with_records(() => {
    breaks("signs_agree", "update invoice_line set amount = 0.01 where invoice_id = 2")
    breaks("signs_agree", "insert into invoice_line values (2, 2, 1, -0.01, 0)")
    is_saved("update invoice_line set amount = 0 where invoice_id = 2")
  })
}

test "an invoice's lines add up to its total" {
  with_records(() => {
    breaks("invoice_adds_up", "update invoice_line set cost = 99.99 where invoice_id = 1")
    breaks("invoice_adds_up", "update invoice set total = 100.01 where id = 1")
    breaks("invoice_adds_up", "delete from invoice_line where invoice_id = 2")
  })
}

test "no name or number is used again in another case, or with blanks at its ends" {
  pad = each(" ", " \t\n\r\u{a0}")
  with_records(() => {
    is_saved("update delivery set packing_slip = 'S-1' where id = 1")
    is_saved("update goods_return set reference = 'R-1'")
    is_saved("insert into closure values (1, 1, 1, 'W-1', '2027-03-01', 1, 0)")
    breaks("supplier_name_is_new", "insert into supplier (name) values ({pad} || 'ACME')")
    breaks("product_name_is_new", "insert into product (name) values ('masks' || {pad})")
    breaks(
      "order_is_new",
      "insert into purchase_order values (9, 1, {pad} || 'po-1', '2027-01-01')",
    )
    breaks("delivery_is_new", "insert into delivery values (9, 1, {pad} || 's-1', '2027-01-01')")
    breaks("return_is_new", "insert into goods_return values (9, 1, {pad} || 'r-1', '2027-01-01')")
    breaks(
      "closure_is_new",
      "insert into closure values (2, 1, 1, {pad} || 'w-1', '2027-03-01', 1, 0)",
    )
    breaks(
      "invoice_is_new",
      """
        with added as (insert into invoice values (9, 1, {pad} || 'inv-1', '2027-01-01', 0, 0))
        insert into invoice_line values (9, 2, 0, 0, 0)
        """,
    )
    breaks(
      "offer_is_new",
      """
        insert into offer
        select 9, 1, {pad} || 'JANUARY GLOVES', starts_on, ends_on, buy, get, product_ids, gift_ids
        from offer
        """,
    )

    _ = add_offer(Deal { name: "JANUARY GLOVES{pad}", starts_on: "2027-01-02" })
    breaks("offer_stays_distinct", "update offer set starts_on = '2027-01-01' where id = 2")
    is_saved("update offer set name = 'JANUARY GLOVES'")
  })
}

test "a closure has its offer's supplier, a new reference and no negative credit" {
  with_records(() => {
    is_saved("insert into closure values (1, 1, 1, 'W-1', '2027-03-01', 1, 0)")
    breaks("closure_is_new", "insert into closure values (2, 1, 1, ' w-1', '2027-03-01', 1, 0)")
    breaks("closure_offer_id_supplier_id_fkey", "update closure set supplier_id = 2")
    breaks("closure_credit_check", "update closure set credit = -0.01")
  })
}
