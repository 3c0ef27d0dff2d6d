// The report of free goods that are still owed, and the evidence for each offer's part of it.
import error
import format
import json { Json }
import time { Date }
import server/db { Tx }
import server/http
import server/row_ids { Id }
import server/verbs { Verbs }
import ./access { Deliveries, Employee, FreeLines, Offers, Products, Suppliers }
import ./catalog { Product, Supplier }
import ./due { Schedule }
import ./fields { Day }
import ./ledger { Ledger }
import ./matching { FreeLine }
import ./order_lines { Line }
import ./standing { Standing }
import ./terms { Offer }

pub fn add_routes(edit router: http.Router<Text>) {
  router.query("GET /owed", report)
  router.query("GET /offers/:id", show_offer)
}

// The day that says what's overdue. The reports still cover all time.
data AsOf is http.Query { as_of: Day? = none }

fn AsOf.day(self) -> Date { @as_of else time.date(Clock.now()) }

data OpenOffer is Json {
  offer_id: Id<Offers>,
  name: Text,
  supplier: Supplier,
  gifts: List<Product>,
  standing: format.Flat<Standing>,
  schedule: format.Flat<Schedule>,
}

// Some or all of a free line's boxes.
data FreeBoxes is Json {
  free_line_id: Id<FreeLines>,
  delivery_id: Id<Deliveries>,
  supplier_id: Id<Suppliers>,
  delivered_on: Date,
  product_id: Id<Products>,
  boxes: Size,
}

fn FreeBoxes.of(line: FreeLine, boxes: Size) -> FreeBoxes {
  FreeBoxes {
    free_line_id: line.id,
    delivery_id: line.delivery_id,
    supplier_id: line.supplier_id,
    delivered_on: line.delivered_on,
    product_id: line.product_id,
    boxes,
  }
}

data Report is Json {
  boxes_owed: Int,
  boxes_overdue: Int,
  offers: List<OpenOffer>,
  unmatched: List<FreeBoxes>,
}

fn report(employee: Employee, edit tx: Tx, filter: catalog.SupplierFilter, when: AsOf) -> Report {
  books = ledger.load(employee, edit tx, filter.checked(employee, edit tx))
  suppliers = catalog.suppliers_by_id(employee, edit tx)
  products = catalog.products_by_id(employee, edit tx)
  changes = due.load_changes(employee, edit tx, books.offers_owed())
  as_of = when.day()

  var offers = List<OpenOffer>()
  for at, tally in books.tallies {
    if books.standing(at).is_settled() { continue }
    offers.push(OpenOffer {
      offer_id: tally.offer.id,
      name: tally.offer.name,
      supplier: suppliers[tally.offer.supplier_id],
      gifts: tally.offer.gift_ids.map(id => copy products[id]),
      standing: format.Flat(books.standing(at)),
      schedule: format.Flat(Schedule.of(books, at, changes, as_of)),
    })
  }

  offers.sort_by(offer => offer.offer_id.value)

  var unmatched = List<FreeBoxes>()
  for at, boxes in books.matching.unmatched {
    if boxes > 0 { unmatched.push(FreeBoxes.of(books.free_lines[at], boxes)) }
  }

  boxes_overdue = offers.sum(offer => offer.schedule.value.overdue)
  Report { boxes_owed: books.boxes_owed(), boxes_overdue, offers, unmatched }
}

// What to show a supplier who disagrees.
data Statement is Json {
  offer: format.Flat<Offer>,
  boxes_counted: Size,
  boxes_backordered: Size,
  standing: format.Flat<Standing>,
  schedule: format.Flat<Schedule>,
  purchases: List<Line>,
  gifts_received: List<FreeBoxes>,
}

fn show_offer(employee: Employee, edit tx: Tx, id: Id<Offers>, when: AsOf) -> Statement {
  offer = error.found(tx.find<Offer>(access.offers(employee), id))
  books = ledger.load(employee, edit tx, offer.supplier_id)
  at = books.position(id)
  changes = due.load_changes(employee, edit tx, [id])
  Statement {
    offer: format.Flat(offer),
    boxes_counted: books.tallies[at].kept,
    boxes_backordered: books.tallies[at].backordered,
    standing: format.Flat(books.standing(at)),
    schedule: format.Flat(Schedule.of(books, at, changes, when.day())),
    purchases: tx.all<Line>(
      "select * from {order_lines.all(employee)} where offer_id = {id} order by placed_on, id"
    ),
    gifts_received: books.matching.matches
      .filter(pair => pair.offer == at)
      .map(pair => FreeBoxes.of(books.free_lines[pair.line], pair.boxes)),
  }
}
