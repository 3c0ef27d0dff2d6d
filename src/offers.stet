// The manager enters suppliers' offers, and corrects them.
import error
import json { Json }
import sql
import server/db { Page, Tx }
import server/http { Created }
import server/row
import server/row_ids { Id }
import server/verbs { Verbs }
import ./access { Employee, Manager, Offers, Products, Suppliers }
import ./assignments
import ./catalog
import ./fields { Boxes, Day, Name, Paging, invalid }
import ./ledger
import ./repeats
import ./terms { DueDays, DueFrom, Offer }

pub fn add_routes(edit router: http.Router<Text>) {
  router.read("GET /offers", list_offers)
  router.change("POST /offers", add_offer)
  router.change("PUT /offers/:id", replace_offer)
  router.change("DELETE /offers/:id", delete_offer)
}

fn list_offers(employee: Employee, paging: Paging) -> Page<Offer> {
  db.page<Offer>(access.offers(employee), "id desc", paging.page())
}

type ProductIds = List<Id<Products>> where not it.is_empty(), "needs at least one product"

data NewOffer is Json {
  supplier_id: Id<Suppliers>,
  name: Name,
  starts_on: Day,
  ends_on: Day,
  buy: Boxes,
  get: Boxes,
  product_ids: ProductIds,
  gift_ids: ProductIds? = none,  // If it's left out, the gifts are the products that are bought.
  due_days: DueDays = terms.usual_due_days,
  due_from: DueFrom = :earned,
}

// Checks the offer against the catalog, and returns its products and its gifts, each listed once.
fn NewOffer.checked_products(
  self,
  employee: Employee,
  edit tx: Tx,
) -> (List<Id<Products>>, List<Id<Products>>) {
  if @ends_on < @starts_on { fail invalid("ends_on", "it's before the offer starts") }
  products = Set.of(@product_ids).keys()
  gifts = Set.of(@gift_ids else @product_ids).keys()

  catalog.check_supplier(employee, edit tx, @supplier_id)
  catalog.check_products(employee, edit tx, "product_ids", products)
  catalog.check_products(employee, edit tx, "gift_ids", gifts)
  (products, gifts)
}

// The offers on record that have this one's supplier, name and first day.
fn NewOffer.namesakes(self, employee: Employee, edit tx: Tx) -> List<Id<Offers>> {
  twins = repeats.namesakes_from(access.offers(employee), @supplier_id, @name)
  tx.all<Id<Offers>>("select id from {twins} where starts_on = {@starts_on}")
}

// Lines were assigned and moved, for all of the offer's days.
spec fn is_looked_at_again(offer: Offer) -> Bool {
  any assignments.assign_lines(_, _, supplier, first, last) returned _ {
    supplier == offer.supplier_id and first <= offer.starts_on and offer.ends_on <= last
  }
}

fn add_offer(manager: Manager, edit tx: Tx, new: NewOffer) -> Created<Offer> {
  claim if succeeds {
    after Tx.execute_one(_, _) returned _ { is_looked_at_again(result.value) }
  }

  employee = access.as_employee(manager)
  (products, gifts) = new.checked_products(employee, edit tx)
  if not new.namesakes(employee, edit tx).is_empty() {
    fail error.conflict("that offer is on record", code: "already_recorded")
  }

  _ = ledger.save_settled(employee, edit tx, new.supplier_id)
  offer = row.required(tx.execute_one<Offer>("""
    insert into {access.editable_offers(manager)}
      (supplier_id, name, starts_on, ends_on, buy, get, product_ids, gift_ids, due_days, due_from)
    values ({new.supplier_id}, {new.name}, {new.starts_on}, {new.ends_on}, {new.buy}, {new.get},
      {products}::bigint[], {gifts}::bigint[], {new.due_days}, {new.due_from})
    returning *
    """))
  assignments.assign_lines(employee, edit tx, offer.supplier_id, offer.starts_on, offer.ends_on)
  Created(offer)
}

fn replace_offer(manager: Manager, edit tx: Tx, id: Id<Offers>, new: NewOffer) -> Offer {
  claim if succeeds {
    after assignments.release_uncovered_lines(_, _, _) returned _ { is_looked_at_again(result) }
      and any Tx.find<Offer>(_, _, _) returned some(before) { is_looked_at_again(before) }
  }

  employee = access.as_employee(manager)
  before = error.found(tx.find<Offer>(access.offers(employee), id))
  if new.supplier_id != before.supplier_id { fail invalid("supplier_id", "it can't be changed") }

  (product_ids, gift_ids) = new.checked_products(employee, edit tx)

  // An offer that was saved as a double may keep its name.
  namesakes = new.namesakes(employee, edit tx)
  if not namesakes.is_empty() and not namesakes.has(id) { fail error.conflict("it already exists") }

  offer = Offer {
    id,
    supplier_id: new.supplier_id,
    name: new.name,
    starts_on: new.starts_on,
    ends_on: new.ends_on,
    buy: new.buy,
    get: new.get,
    product_ids,
    gift_ids,
    due_days: new.due_days,
    due_from: new.due_from,
  }

  _ = ledger.save_settled(employee, edit tx, offer.supplier_id)
  tx.save(access.editable_offers(manager), before, offer)
  assignments.release_uncovered_lines(employee, edit tx, offer)

  (first, last) = (min(before.starts_on, offer.starts_on), max(before.ends_on, offer.ends_on))
  assignments.assign_lines(employee, edit tx, offer.supplier_id, first, last)
  offer
}

fn delete_offer(manager: Manager, edit tx: Tx, id: Id<Offers>) {
  claim if succeeds { assignments.assign_lines returned _ }
  claim if succeeds {
    after Tx.delete<Offers, sql.Everyone, Offer>(_, _, offer) returned _ {
      is_looked_at_again(offer)
    }
  }

  employee = access.as_employee(manager)
  offer = error.found(tx.find<Offer>(access.offers(employee), id))
  _ = ledger.save_settled(employee, edit tx, offer.supplier_id)
  assignments.release_lines(employee, edit tx, id)
  tx.delete(access.editable_offers(manager), offer)
  assignments.assign_lines(employee, edit tx, offer.supplier_id, offer.starts_on, offer.ends_on)
}
