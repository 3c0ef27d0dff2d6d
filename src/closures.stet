// The manager closes owed gifts that will never come, for a credit or as a write-off.
import error
import json { Json }
import sql { Row }
import time { Date }
import server/db { Page, Tx }
import server/http { Created }
import server/row
import server/row_ids { Id }
import server/verbs { Verbs }
import ./access { Closures, Manager, Offers, Suppliers }
import ./fields { Boxes, Day, Name, Paging, invalid }
import ./ledger
import ./money { Usd }
import ./repeats
import ./terms { Offer }

pub fn add_routes(edit router: http.Router<Text>) {
  router.read("GET /closures", list_closures)
  router.change("POST /closures", add_closure)
  router.query("GET /closures/:id", show_closure)
  router.change("DELETE /closures/:id", delete_closure)
}

data Closure is Json, Row {
  id: Id<Closures>,
  supplier_id: Id<Suppliers>,
  offer_id: Id<Offers>,
  reference: Text,
  closed_on: Date,
  boxes: Int,
  credit: Usd?,  // With none, it's a write-off.
}

fn list_closures(manager: Manager, paging: Paging) -> Page<Closure> {
  db.page<Closure>(access.closures(manager), "id desc", paging.page())
}

fn show_closure(manager: Manager, edit tx: Tx, id: Id<Closures>) -> Closure {
  error.found(tx.find<Closure>(access.closures(manager), id))
}

type Credit = Usd where 0 <= it <= 10_000_000

data NewClosure is Json {
  offer_id: Id<Offers>,
  reference: Name,
  closed_on: Day,
  boxes: Boxes,
  credit: Credit? = none,
}

fn add_closure(manager: Manager, edit tx: Tx, new: NewClosure) -> Created<Closure> {
  // Only gifts that are owed are closed, and so none that's received, pending or closed already.
  claim before access.editable_closures(_) {
    last ledger.save_settled returned books and any at, tally in books.tallies {
      tally.offer.id == new.offer_id and new.boxes <= books.owed_by(at)
    }
  }

  employee = access.as_employee(manager)
  offer = tx.find<Offer>(access.offers(employee), new.offer_id)
    else fail invalid("offer_id", "there's no offer {new.offer_id.value}")
  twins = repeats.namesakes_from(access.closures(manager), offer.supplier_id, new.reference)
  if tx.one<Id<Closures>>("select id from {twins}") is not none {
    fail error.conflict("that closure is on record", code: "already_recorded")
  }

  books = ledger.save_settled(employee, edit tx, offer.supplier_id)
  owed = books.standing(books.position(new.offer_id)).owed
  if new.boxes > owed {
    fail error.conflict("only {owed} boxes are owed", code: "not_owed")
  }

  Created(row.required(tx.execute_one<Closure>("""
    insert into {access.editable_closures(manager)}
      (supplier_id, offer_id, reference, closed_on, boxes, credit)
    values ({offer.supplier_id}, {new.offer_id}, {new.reference}, {new.closed_on}, {new.boxes},
      {new.credit})
    returning *
    """)))
}

fn delete_closure(manager: Manager, edit tx: Tx, id: Id<Closures>) {
  closure = show_closure(manager, edit tx, id)
  _ = ledger.save_settled(access.as_employee(manager), edit tx, closure.supplier_id)
  tx.delete(access.editable_closures(manager), closure)
}
