// Assistants record the paid and free boxes that are sent back. The refund is a credit note, which
// the manager enters when it comes.
import error
import format
import json { Json }
import sql { Row }
import time { Date }
import server/db { Page, Tx }
import server/http { Created }
import server/row_ids { Id }
import server/verbs { Verbs }
import ./access { Employee, FreeLines, Offers, OrderLines, Returns, Suppliers }
import ./catalog
import ./fields { Boxes, Day, Name, Paging, invalid }
import ./forfeit { Forfeit }
import ./ledger
import ./matching { FreeLine }
import ./order_lines { Line }

pub fn add_routes(edit router: http.Router<Text>) {
  router.read("GET /returns", list_returns)
  router.change("POST /returns", add_return)
  router.query("POST /returns/preview", preview)
  router.query("GET /returns/:id", show_return)
  router.change("DELETE /returns/:id", delete_return)
}

data Heading is Json, Row {
  id: Id<Returns>,
  supplier_id: Id<Suppliers>,
  reference: Text?,
  returned_on: Date,
}

data Paid is Json, Row { order_line_id: Id<OrderLines>, boxes: Boxes }
data Free is Json, Row { free_line_id: Id<FreeLines>, boxes: Boxes }
data Return is Json { heading: format.Flat<Heading>, paid: List<Paid>, free: List<Free> }

fn list_returns(employee: Employee, paging: Paging) -> Page<Heading> {
  db.page<Heading>(access.returns(employee), "id desc", paging.page())
}

fn show_return(employee: Employee, edit tx: Tx, id: Id<Returns>) -> Return {
  Return {
    heading: format.Flat(error.found(tx.find<Heading>(access.returns(employee), id))),
    paid: tx.all<Paid>(
      "select * from {access.paid_returns(employee)} where return_id = {id} order by order_line_id"
    ),
    free: tx.all<Free>(
      "select * from {access.free_returns(employee)} where return_id = {id} order by free_line_id"
    ),
  }
}

data NewReturn is Json {
  supplier_id: Id<Suppliers>,
  reference: Name? = none,
  returned_on: Day,
  paid: List<Paid> = [],
  free: List<Free> = [],
}

data SavedPaid is Row { return_id: Id<Returns>, line: Paid }
data SavedFree is Row { return_id: Id<Returns>, line: Free }

data Recorded is Json { saved: format.Flat<Return>, effect: Effect }

fn add_return(employee: Employee, edit tx: Tx, new: NewReturn) -> Created<Recorded> {
  catalog.check_supplier(employee, edit tx, new.supplier_id)
  added = tx.execute_one<Id<Returns>>("""
    insert into {access.editable_returns(employee)} (supplier_id, reference, returned_on)
    values ({new.supplier_id}, {new.reference}, {new.returned_on})
    on conflict (supplier_id, reference) do nothing returning id
    """)
  return_id = added else fail error.conflict("that return is on record", code: "already_recorded")

  effect = effect_of(employee, edit tx, new)
  paid = new.paid.map(line => SavedPaid { return_id, line })
  free = new.free.map(line => SavedFree { return_id, line })
  _ = tx.insert_all(access.editable_paid_returns(employee), paid)
  _ = tx.insert_all(access.editable_free_returns(employee), free)
  Created(Recorded { saved: format.Flat(show_return(employee, edit tx, return_id)), effect })
}

data OfferForfeit is Json {
  offer_id: Id<Offers>,
  boxes_returned: Int,
  forfeit: format.Flat<Forfeit>,
}

// What's owed is for all of the supplier's offers, since a gift that one no longer earns may settle
// another.
data Effect is Json {
  boxes_forfeited: Int,
  boxes_owed_before: Int,
  boxes_owed_after: Int,
  offers: List<OfferForfeit>,
}

fn preview(employee: Employee, edit tx: Tx, new: NewReturn) -> Effect {
  catalog.check_supplier(employee, edit tx, new.supplier_id)
  effect_of(employee, edit tx, new)
}

fn effect_of(employee: Employee, edit tx: Tx, new: NewReturn) -> Effect {
  // Lines of one offer are taken together, since they may break a set that neither would alone.
  var paid = Map<Id<Offers>, Int>()
  for at, line in checked_lines(employee, edit tx, new) {
    if line.offer_id is some(offer) { paid.get_or_insert(offer, 0) += new.paid[at].boxes }
  }

  books = ledger.load(employee, edit tx, new.supplier_id)
  offers = paid.map((offer_id, boxes) => {
    at = books.position(offer_id)
    forfeit = Forfeit.of(books.tallies[at], books.matching.received[at], boxes)
    OfferForfeit { offer_id, boxes_returned: boxes, forfeit: format.Flat(forfeit) }
  })

  free = Map.of(new.free, line => (line.free_line_id, Int(line.boxes)))
  Effect {
    boxes_forfeited: offers.sum(offer => offer.forfeit.value.forfeited),
    boxes_owed_before: books.boxes_owed(),
    boxes_owed_after: books.without(paid, free).boxes_owed(),
    offers,
  }
}

// Fails unless the office has all of the boxes. Returns the order line of each of `new.paid`.
fn checked_lines(employee: Employee, edit tx: Tx, new: NewReturn) -> List<Line> {
  if new.paid.is_empty() and new.free.is_empty() { fail error.bad_request("nothing is sent back") }
  check_free(employee, edit tx, new)

  ids = new.paid.map(paid => paid.order_line_id)
  lines = order_lines.named_in(employee, edit tx, "paid", ids, new.supplier_id, new.returned_on)
  for at, line in lines {
    if new.paid[at].boxes > line.kept {
      fail error.conflict(
        "order line {line.id.value} has only {line.kept} boxes to send back",
        code: "too_many",
      )
    }
  }

  lines
}

fn check_free(employee: Employee, edit tx: Tx, new: NewReturn) {
  ids = new.free.map(free => free.free_line_id)
  if Set.of(ids).size < ids.size { fail invalid("free", "a free line is listed twice") }

  lines = tx.all<FreeLine>("""
    select * from {ledger.free_lines(employee)}
    where id = any({ids}) and supplier_id = {new.supplier_id} and delivered_on <= {new.returned_on}
    """)
  for free in new.free {
    id = free.free_line_id
    line = lines.first_where(each => each.id == id)
      else fail invalid("free", "that supplier had delivered no free line {id.value} by then")
    if free.boxes > line.kept {
      fail error.conflict(
        "free line {id.value} has only {line.kept} boxes to send back",
        code: "too_many",
      )
    }
  }
}

fn delete_return(employee: Employee, edit tx: Tx, id: Id<Returns>) {
  tx.must_change("delete from {access.editable_returns(employee)} where id = {id}")
}
