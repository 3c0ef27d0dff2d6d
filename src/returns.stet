// Assistants record the paid and free boxes that are sent back. The refund is a credit note, which
// the manager enters when it comes.
import error
import format
import json { Json }
import sql { Row }
import time { Date }
import server/db { Page, Tx }
import server/http { Created }
import server/row_ids { Id }
import server/verbs { Verbs }
import ./access { Employee, FreeLines, Offers, OrderLines, Returns, Suppliers }
import ./catalog
import ./fields { Boxes, Day, Name, Paging, invalid }
import ./forfeit { Effect }
import ./ledger { Ledger }
import ./matching { FreeLine }
import ./order_lines { Line }
import ./repeats

pub fn add_routes(edit router: http.Router<Text>) {
  router.read("GET /returns", list_returns)
  router.change("POST /returns", add_return)
  router.query("POST /returns/preview", preview)
  router.query("GET /returns/:id", show_return)
  router.change("DELETE /returns/:id", delete_return)
}

data Heading is Json, Row {
  id: Id<Returns>,
  supplier_id: Id<Suppliers>,
  reference: Text?,
  returned_on: Date,
}

data Paid is Json, Row { order_line_id: Id<OrderLines>, boxes: Boxes }
data Free is Json, Row { free_line_id: Id<FreeLines>, boxes: Boxes }
data Return is Json { heading: format.Flat<Heading>, paid: List<Paid>, free: List<Free> }

fn list_returns(employee: Employee, paging: Paging) -> Page<Heading> {
  db.page<Heading>(access.returns(employee), "id desc", paging.page())
}

fn show_return(employee: Employee, edit tx: Tx, id: Id<Returns>) -> Return {
  Return {
    heading: format.Flat(error.found(tx.find<Heading>(access.returns(employee), id))),
    paid: tx.all<Paid>(
      "select * from {access.paid_returns(employee)} where return_id = {id} order by order_line_id"
    ),
    free: tx.all<Free>(
      "select * from {access.free_returns(employee)} where return_id = {id} order by free_line_id"
    ),
  }
}

data NewReturn is Json {
  supplier_id: Id<Suppliers>,
  reference: Name? = none,
  returned_on: Day,
  paid: List<Paid> = [],
  free: List<Free> = [],
}

data SavedPaid is Row { return_id: Id<Returns>, line: Paid }
data SavedFree is Row { return_id: Id<Returns>, line: Free }

data Recorded is Json { saved: format.Flat<Return>, effect: Effect }

fn add_return(employee: Employee, edit tx: Tx, new: NewReturn) -> Created<Recorded> {
  claim if succeeds { is_effect_of(new, result.value.effect) }

  // The effect is worked out before the boxes are saved, and just those boxes are saved.
  claim before effect_of(_, _, _, _) {
    access.editable_paid_returns never called and access.editable_free_returns never called
  }

  claim if succeeds {
    any Tx.insert_all<access.PaidReturns, sql.Everyone, SavedPaid>(_, _, items) returned _ {
      items.map(row => row.line) == new.paid
    }
      and any Tx.insert_all<access.FreeReturns, sql.Everyone, SavedFree>(_, _, items) returned _ {
        items.map(row => row.line) == new.free
      }
  }

  // It changes nothing else that the effect depends on, such as a line's offer.
  claim never uses sql.any_owned except [
    catalog.check_supplier,
    is_unnumbered_repeat,
    ledger.save_settled,
    effect_of,
    show_return,
    access.returns,
    access.editable_returns,
    access.editable_paid_returns,
    access.editable_free_returns,
  ]

  catalog.check_supplier(employee, edit tx, new.supplier_id)
  if is_unnumbered_repeat(employee, edit tx, new) { fail already_recorded() }

  books = ledger.save_settled(employee, edit tx, new.supplier_id)

  // `repeats.namesakes` says why the insert has both conditions.
  twins = repeats.namesakes_from(access.returns(employee), new.supplier_id, new.reference)
  added = tx.execute_one<Id<Returns>>("""
    insert into {access.editable_returns(employee)} (supplier_id, reference, returned_on)
    select {new.supplier_id}, {new.reference}, {new.returned_on}::date
    where not exists (select 1 from {twins})
    on conflict (supplier_id, reference) do nothing returning id
    """)
  return_id = added else fail already_recorded()

  effect = effect_of(employee, edit tx, new, books)
  paid = new.paid.map(line => SavedPaid { return_id, line })
  free = new.free.map(line => SavedFree { return_id, line })
  _ = tx.insert_all(access.editable_paid_returns(employee), paid)
  _ = tx.insert_all(access.editable_free_returns(employee), free)
  Created(Recorded { saved: format.Flat(show_return(employee, edit tx, return_id)), effect })
}

fn already_recorded() -> error.Error {
  error.conflict("that return is on record", code: "already_recorded")
}

// Whether it has no reference, and another with none has the same supplier, date and boxes. Free
// boxes aren't added up, since a return that lists a line twice is a mistake, and not a repeat.
fn is_unnumbered_repeat(employee: Employee, edit tx: Tx, new: NewReturn) -> Bool {
  if new.reference is not none { return false }

  repeats.has_unnumbered(
    edit tx,
    access.returns(employee),
    access.paid_returns(employee),
    access.free_returns(employee),
    repeats.Contents {
      supplier_id: new.supplier_id,
      dated: new.returned_on,
      paid: new.paid.map(line => (line.order_line_id, Int(line.boxes))),
      free: new.free.map(line => (line.free_line_id.value, Int(line.boxes))),
    },
  )
}

fn preview(employee: Employee, edit tx: Tx, new: NewReturn) -> Effect {
  claim if succeeds { is_effect_of(new, result) }

  catalog.check_supplier(employee, edit tx, new.supplier_id)
  effect_of(employee, edit tx, new, ledger.load(employee, edit tx, new.supplier_id))
}

// A return and its preview both answer with what this one function said of the supplier's books.
spec fn is_effect_of(new: NewReturn, effect: Effect) -> Bool {
  any effect_of(_, _, asked, books) returned told {
    asked == new and told == effect and ledger.load(supplier: new.supplier_id) returned books
  }
}

fn effect_of(employee: Employee, edit tx: Tx, new: NewReturn, books: Ledger) -> Effect {
  claim before Effect.of(given, paid, free) {
    given == books
      and any checked_lines(_, _, asked) returned lines {
        asked == new and paid == boxes_by_offer(new.paid, lines)
      }
      and every sent in new.free { free.get(sent.free_line_id) == sent.boxes }
  }

  claim if succeeds { Effect.of returned result }

  paid = boxes_by_offer(new.paid, checked_lines(employee, edit tx, new))
  free = Map.of(new.free, line => (line.free_line_id, Int(line.boxes)))
  Effect.of(books, paid, free)
}

// Lines of one offer are taken together, since they may break a set that neither would alone.
fn boxes_by_offer(paid: [Paid], lines: [Line]) -> Map<Id<Offers>, Int> {
  require paid.size == lines.size
  claim every offer: Id<Offers> {
    (result.get(offer) else 0)
      == range_list(0, lines.size)
        .sum(at => if lines[at].offer_id == offer { paid[at].boxes } else { 0 })
  }

  var boxes = Map<Id<Offers>, Int>()
  for at, line in lines {
    if line.offer_id is some(offer) { boxes.get_or_insert(offer, 0) += paid[at].boxes }
  }

  boxes
}

// Fails unless the office had all of the boxes by the return's date, and no later return needs
// them. Returns the order line of each of `new.paid`.
fn checked_lines(employee: Employee, edit tx: Tx, new: NewReturn) -> List<Line> {
  claim if succeeds {
    result.size == new.paid.size
      and every at, line in result { line.id == new.paid[at].order_line_id }
      and new.free.all_distinct(free => free.free_line_id)
  }

  if new.paid.is_empty() and new.free.is_empty() { fail error.bad_request("nothing is sent back") }
  check_free(employee, edit tx, new)

  ids = new.paid.map(paid => paid.order_line_id)
  lines = order_lines.named_in(employee, edit tx, "paid", ids, new.supplier_id, new.returned_on)
  for at, line in lines {
    if new.paid[at].boxes > line.kept {
      fail error.conflict(
        "order line {line.id.value} has only {line.kept} boxes to send back",
        code: "too_many",
      )
    }
  }

  boxes = new.paid.map(paid => Int(paid.boxes))
  if order_lines.short_without(employee, edit tx, ids, boxes, new.returned_on) is some(id) {
    fail error.conflict(
      "more of order line {id.value} would have gone back than had come by then",
      code: "too_many",
    )
  }

  lines
}

fn check_free(employee: Employee, edit tx: Tx, new: NewReturn) {
  claim if succeeds { new.free.all_distinct(free => free.free_line_id) }

  ids = new.free.map(free => free.free_line_id)
  if Set.of(ids).size < ids.size { fail invalid("free", "a free line is listed twice") }

  lines = tx.all<FreeLine>("""
    select * from {ledger.free_lines(employee)}
    where id = any({ids}) and supplier_id = {new.supplier_id} and delivered_on <= {new.returned_on}
    """)
  for free in new.free {
    id = free.free_line_id
    line = lines.first_where(each => each.id == id)
      else fail invalid("free", "that supplier had delivered no free line {id.value} by then")
    if free.boxes > line.kept {
      fail error.conflict(
        "free line {id.value} has only {line.kept} boxes to send back",
        code: "too_many",
      )
    }
  }
}

fn delete_return(employee: Employee, edit tx: Tx, id: Id<Returns>) {
  sent = error.found(tx.find<Heading>(access.returns(employee), id))
  _ = ledger.save_settled(employee, edit tx, sent.supplier_id)
  tx.delete(access.editable_returns(employee), sent)
}
