// Assistants record orders, correct their dates, and cancel the backorders that will never come.
import error
import format
import json { Json }
import sql { Row }
import time { Date }
import server/db { Page, Tx }
import server/http { Created }
import server/row_ids { Id }
import server/verbs { Verbs }
import ./access { Employee, OrderLines, Orders, Products, Suppliers }
import ./assignments
import ./catalog
import ./fields { Boxes, BoxesOrZero, Day, Name, Paging }
import ./ledger
import ./left_to_manager
import ./order_lines { Line }
import ./repeats
import ./terms { Offer }

pub fn add_routes(edit router: http.Router<Text>) {
  router.read("GET /orders", list_orders)
  router.change("POST /orders", add_order)
  router.query("GET /orders/:id", show_order)
  router.change("PUT /orders/:id/date", correct_date)
  router.change("DELETE /orders/:id", delete_order)
  router.read("GET /backorders", list_backorders)
  router.change("PUT /order-lines/:id/canceled", set_canceled)
}

data Heading is Json, Row {
  id: Id<Orders>,
  supplier_id: Id<Suppliers>,
  reference: Text,
  placed_on: Date,
}

data Order is Json { heading: format.Flat<Heading>, lines: List<Line> }

fn list_orders(employee: Employee, paging: Paging) -> Page<Heading> {
  db.page<Heading>(access.orders(employee), "id desc", paging.page())
}

fn show_order(employee: Employee, edit tx: Tx, id: Id<Orders>) -> Order {
  heading = error.found(tx.find<Heading>(access.orders(employee), id))
  lines =
    tx.all<Line>("select * from {order_lines.all(employee)} where order_id = {id} order by id")
  Order { heading: format.Flat(heading), lines }
}

data NewLine is Json { product_id: Id<Products>, boxes: Boxes }
type NewLines = List<NewLine> where not it.is_empty(), "needs at least one line"

data NewOrder is Json {
  supplier_id: Id<Suppliers>,
  reference: Name,
  placed_on: Day,
  lines: NewLines,
}

data SavedLine is Row { order_id: Id<Orders>, product_id: Id<Products>, ordered: Int }

fn add_order(employee: Employee, edit tx: Tx, new: NewOrder) -> Created<Order> {
  claim if succeeds {
    after save_lines(_, _, _, _) returned _ {
      assignments.assign_lines(
        supplier: new.supplier_id,
        first: new.placed_on,
        last: new.placed_on,
      ) returned _
    }
  }

  catalog.check_supplier(employee, edit tx, new.supplier_id)
  catalog.check_products(employee, edit tx, "lines", new.lines.map(line => line.product_id))

  _ = ledger.save_settled(employee, edit tx, new.supplier_id)

  // `repeats.namesakes` says why the insert has both conditions.
  twins = repeats.namesakes_from(access.orders(employee), new.supplier_id, new.reference)
  added = tx.execute_one<Id<Orders>>("""
    insert into {access.editable_orders(employee)} (supplier_id, reference, placed_on)
    select {new.supplier_id}, {new.reference}, {new.placed_on}::date
    where not exists (select 1 from {twins})
    on conflict (supplier_id, reference) do nothing returning id
    """)
  order_id = added else fail error.conflict("that order is on record", code: "already_recorded")

  save_lines(employee, edit tx, order_id, new.lines)
  assignments.assign_lines(employee, edit tx, new.supplier_id, new.placed_on, new.placed_on)
  Created(show_order(employee, edit tx, order_id))
}

fn save_lines(employee: Employee, edit tx: Tx, order_id: Id<Orders>, new: [NewLine]) {
  lines = new.map(line => SavedLine { order_id, product_id: line.product_id, ordered: line.boxes })
  _ = tx.insert_all(access.editable_order_lines(employee), lines)
}

data NewDate is Json { placed_on: Day }

fn correct_date(employee: Employee, edit tx: Tx, id: Id<Orders>, new: NewDate) -> Order {
  // Just the date is saved, and only if no earlier paper was found.
  claim before Tx.save<Orders, sql.Everyone, Heading>(_, _, was, now) {
    now == Heading { ..was, placed_on: new.placed_on }
      and is_named_before(id: id, day: new.placed_on) returned false
  }

  claim if succeeds {
    after Tx.save<Orders, sql.Everyone, Heading>(_, _, _, now) returned _ {
      assignments.assign_lines(
        supplier: now.supplier_id,
        first: new.placed_on,
        last: new.placed_on,
      ) returned _
    }
  }

  // It writes no record of money or of boxes. main.stet limits what it may do to a line.
  claim access.invoices never called and access.invoice_lines never called
  claim access.editable_invoices never called and access.editable_invoice_lines never called
  claim access.editable_closures never called
  claim access.editable_deliveries never called and access.editable_returns never called
  claim access.editable_paid_lines never called and access.editable_free_lines never called
  claim access.editable_paid_returns never called and access.editable_free_returns never called

  // It's judged by the books from before it, and from after its moves.
  claim if succeeds {
    after assignments.assign_lines(_, _, _, _, _) returned _ { left_to_manager.check returned _ }
      and left_to_manager.was_checked(employee, none)
  }

  order = error.found(tx.find<Heading>(access.orders(employee), id))
  if is_named_before(employee, edit tx, id, new.placed_on) {
    fail error.conflict(
      "a delivery, a return or an invoice for this order has an earlier date",
      code: "too_late",
    )
  }

  books = ledger.save_settled(employee, edit tx, order.supplier_id)
  tx.save(access.editable_orders(employee), order, Heading { ..order, placed_on: new.placed_on })
  for offer in offers_of(employee, edit tx, id) {
    assignments.release_uncovered_lines(employee, edit tx, offer)
  }

  assignments.assign_lines(employee, edit tx, order.supplier_id, new.placed_on, new.placed_on)
  left_to_manager.check(employee, edit tx, order.supplier_id, books, deleted: none)
  show_order(employee, edit tx, id)
}

// Whether a delivery, a return or an invoice from before that day names one of the order's lines.
fn is_named_before(employee: Employee, edit tx: Tx, id: Id<Orders>, day: Date) -> Bool {
  named = tx.one<Id<OrderLines>>("""
    select order_line.id from {access.order_lines(employee)}
    cross join lateral (
      select dated from {order_lines.movements(employee)} where order_line_id = order_line.id
      union all
      select issued_on from (select * from {access.billing_dates(employee)}) billed
      where order_line_id = order_line.id) paper
    where order_id = {id} and paper.dated < {day} limit 1
    """)
  named is not none
}

// The offers that the order's lines are under.
fn offers_of(employee: Employee, edit tx: Tx, id: Id<Orders>) -> List<Offer> {
  tx.all<Offer>("""
    select * from {access.offers(employee)}
    where id in (select offer_id from {access.order_lines(employee)} where order_id = {id})
    order by id
    """)
}

// The database refuses this with 409 while another record names one of its lines.
fn delete_order(employee: Employee, edit tx: Tx, id: Id<Orders>) {
  claim if succeeds { assignments.reconsider returned _ }
  claim if succeeds {
    after Tx.delete<Orders, sql.Everyone, Heading>(_, _, order) returned _ {
      assignments.reconsider(supplier: order.supplier_id) returned _
    }
  }

  order = error.found(tx.find<Heading>(access.orders(employee), id))
  _ = ledger.save_settled(employee, edit tx, order.supplier_id)
  tx.delete(access.editable_orders(employee), order)
  assignments.reconsider(employee, edit tx, order.supplier_id)
}

fn list_backorders(employee: Employee, paging: Paging) -> Page<Line> {
  db.page<Line>(order_lines.all(employee).where("backordered > 0"), "id", paging.page())
}

// The line's whole number of canceled boxes, so a smaller one undoes a mistake.
data Canceled is Json { boxes: BoxesOrZero }

fn set_canceled(employee: Employee, edit tx: Tx, id: Id<OrderLines>, canceled: Canceled) -> Line {
  claim if succeeds {
    after save_canceled(_, _, _, _) returned _ { assignments.reconsider returned _ }
  }

  line = error.found(tx.find<Line>(order_lines.all(employee), id))
  undelivered = line.backordered + line.canceled
  if canceled.boxes > undelivered {
    fail error.conflict("only {undelivered} boxes haven't been delivered", code: "too_many")
  }

  _ = ledger.save_settled(employee, edit tx, line.supplier_id)
  save_canceled(employee, edit tx, id, canceled.boxes)
  assignments.reconsider(employee, edit tx, line.supplier_id)
  error.found(tx.find<Line>(order_lines.all(employee), id))
}

fn save_canceled(employee: Employee, edit tx: Tx, id: Id<OrderLines>, boxes: Int) {
  lines = access.editable_order_lines(employee)
  tx.must_change("update {lines} set canceled = {boxes} where id = {id}")
}
