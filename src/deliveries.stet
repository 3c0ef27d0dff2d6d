// Assistants record what arrives: paid boxes against the lines of any orders, and free boxes.
import error
import format
import json { Json }
import sql { Row }
import time { Date }
import server/db { Page, Tx }
import server/http { Created }
import server/row_ids { Id }
import server/verbs { Verbs }
import ./access { Deliveries, Employee, FreeLines, Offers, OrderLines, Products, Suppliers }
import ./catalog
import ./fields { Boxes, Day, Name, Paging, invalid }
import ./ledger
import ./left_to_manager
import ./order_lines
import ./repeats
import ./terms { Offer }

pub fn add_routes(edit router: http.Router<Text>) {
  router.read("GET /deliveries", list_deliveries)
  router.change("POST /deliveries", add_delivery)
  router.query("GET /deliveries/:id", show_delivery)
  router.change("DELETE /deliveries/:id", delete_delivery)
}

data Heading is Json, Row {
  id: Id<Deliveries>,
  supplier_id: Id<Suppliers>,
  packing_slip: Text?,
  delivered_on: Date,
}

data Paid is Json, Row { order_line_id: Id<OrderLines>, boxes: Boxes }

// With no offer, the service works out which one the boxes are for.
data NewFree is Json, Row { product_id: Id<Products>, boxes: Boxes, offer_id: Id<Offers>? = none }

data Free is Json, Row {
  id: Id<FreeLines>,
  product_id: Id<Products>,
  boxes: Int,
  offer_id: Id<Offers>?,
}

data Delivery is Json { heading: format.Flat<Heading>, paid: List<Paid>, free: List<Free> }

fn list_deliveries(employee: Employee, paging: Paging) -> Page<Heading> {
  db.page<Heading>(access.deliveries(employee), "id desc", paging.page())
}

fn show_delivery(employee: Employee, edit tx: Tx, id: Id<Deliveries>) -> Delivery {
  Delivery {
    heading: format.Flat(error.found(tx.find<Heading>(access.deliveries(employee), id))),
    paid: tx.all<Paid>(
      "select * from {access.paid_lines(employee)} where delivery_id = {id} order by order_line_id"
    ),
    free: tx.all<Free>(
      "select * from {access.free_lines(employee)} where delivery_id = {id} order by id"
    ),
  }
}

data NewDelivery is Json {
  supplier_id: Id<Suppliers>,
  packing_slip: Name? = none,
  delivered_on: Day,
  paid: List<Paid> = [],
  free: List<NewFree> = [],
}

data SavedPaid is Row { delivery_id: Id<Deliveries>, line: Paid }
data SavedFree is Row { delivery_id: Id<Deliveries>, line: NewFree }

fn add_delivery(employee: Employee, edit tx: Tx, new: NewDelivery) -> Created<Delivery> {
  if new.paid.is_empty() and new.free.is_empty() { fail error.bad_request("nothing was delivered") }
  catalog.check_supplier(employee, edit tx, new.supplier_id)
  if is_unnumbered_repeat(employee, edit tx, new) { fail already_recorded() }

  _ = ledger.save_settled(employee, edit tx, new.supplier_id)

  // `repeats.namesakes` says why the insert has both conditions.
  twins = repeats.namesakes_from(access.deliveries(employee), new.supplier_id, new.packing_slip)
  added = tx.execute_one<Id<Deliveries>>("""
    insert into {access.editable_deliveries(employee)} (supplier_id, packing_slip, delivered_on)
    select {new.supplier_id}, {new.packing_slip}, {new.delivered_on}::date
    where not exists (select 1 from {twins})
    on conflict (supplier_id, packing_slip) do nothing returning id
    """)
  delivery_id = added else fail already_recorded()

  check_paid(employee, edit tx, new)
  check_free(employee, edit tx, new)
  paid = new.paid.map(line => SavedPaid { delivery_id, line })
  free = new.free.map(line => SavedFree { delivery_id, line })
  _ = tx.insert_all(access.editable_paid_lines(employee), paid)
  _ = tx.insert_all(access.editable_free_lines(employee), free)
  Created(show_delivery(employee, edit tx, delivery_id))
}

fn already_recorded() -> error.Error {
  error.conflict("that slip is on record", code: "already_recorded")
}

// Whether it has no slip number, and another with none has the same supplier, date and boxes. Free
// boxes are added up by product, since one may be on several lines to name several offers.
fn is_unnumbered_repeat(employee: Employee, edit tx: Tx, new: NewDelivery) -> Bool {
  if new.packing_slip is not none { return false }

  var free = Map<Int, Int>()
  for line in new.free { free.get_or_insert(line.product_id.value, 0) += line.boxes }

  repeats.has_unnumbered(
    edit tx,
    access.deliveries(employee),
    access.paid_lines(employee),
    access.free_lines(employee),
    repeats.Contents {
      supplier_id: new.supplier_id,
      dated: new.delivered_on,
      paid: new.paid.map(line => (line.order_line_id, Int(line.boxes))),
      free: free.map((product, boxes) => (product, boxes)),
    },
  )
}

fn check_paid(employee: Employee, edit tx: Tx, new: NewDelivery) {
  ids = new.paid.map(paid => paid.order_line_id)
  lines = order_lines.named_in(employee, edit tx, "paid", ids, new.supplier_id, new.delivered_on)
  for at, line in lines {
    if new.paid[at].boxes > line.backordered {
      fail error.conflict(
        "order line {line.id.value} has only {line.backordered} boxes still to come",
        code: "too_many",
      )
    }
  }
}

fn check_free(employee: Employee, edit tx: Tx, new: NewDelivery) {
  catalog.check_products(employee, edit tx, "free", new.free.map(free => free.product_id))

  named = new.free.filter_map(free => free.offer_id)
  offers = tx.all<Offer>("select * from {access.offers(employee)} where id = any({named})")
  for free in new.free {
    id = free.offer_id else continue
    if not offers.any(offer => offer.id == id and offer.gives(new.supplier_id, free.product_id)) {
      fail invalid("free", "that supplier has no offer {id.value} that gives that product")
    }
  }
}

// The database refuses this with 409 if a return names one of its free lines.
fn delete_delivery(employee: Employee, edit tx: Tx, id: Id<Deliveries>) {
  // It's judged by the books from before it and after it.
  claim if succeeds {
    after Tx.delete<Deliveries, sql.Everyone, Heading>(_, _, _) returned _ {
      left_to_manager.check returned _
    } and left_to_manager.was_checked(employee, id)
  }

  Delivery { heading, paid, free: _ } = show_delivery(employee, edit tx, id)
  delivery = heading.value
  (lines, boxes) = (paid.map(line => line.order_line_id), paid.map(line => Int(line.boxes)))
  if order_lines.short_without(employee, edit tx, lines, boxes, delivery.delivered_on) is not none {
    fail error.conflict("more boxes would have been sent back than were delivered")
  }

  books = ledger.save_settled(employee, edit tx, delivery.supplier_id)
  tx.delete(access.editable_deliveries(employee), delivery)
  left_to_manager.check(employee, edit tx, delivery.supplier_id, books, deleted: id)
}
