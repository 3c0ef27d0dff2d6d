// The manager says which offer a line of free boxes was for.
import error
import json { Json }
import server/db { Tx }
import server/http
import server/row_ids { Id }
import server/verbs { Verbs }
import ./access { FreeLines, Manager, Offers }
import ./fields { invalid }
import ./ledger
import ./matching { FreeLine }
import ./terms { Offer }

pub fn add_routes(edit router: http.Router<Text>) {
  router.change("PUT /free-lines/:id/offer", name_offer)
}

// The field has to be sent. With null, the service matches the line afresh.
data Named is Json { offer_id: Id<Offers>?? }

// For free boxes that the supplier sent for another offer than the one that they were matched to.
fn name_offer(manager: Manager, edit tx: Tx, id: Id<FreeLines>, named: Named) -> FreeLine {
  offer_id = error.check_field("offer_id", named.offer_id, "is needed, though it may be null")
  employee = access.as_employee(manager)
  line = error.found(tx.find<FreeLine>(ledger.free_lines(employee), id))
  if offer_id is some(wanted) {
    found = tx.find<Offer>(access.offers(employee), wanted)
    if not (found is some(offer) and offer.gives(line.supplier_id, line.product_id)) {
      fail invalid("offer_id", "it isn't an offer of that supplier's that gives this product")
    }
  }

  _ = ledger.save_settled(employee, edit tx, line.supplier_id)
  ledger.forget_settled(employee, edit tx, id)
  lines = access.editable_free_lines(employee)
  tx.must_change("update {lines} set offer_id = {offer_id} where id = {id}")
  FreeLine { ..line, offer_id }
}
