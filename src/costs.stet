// The report of what each product has really cost, once free boxes are counted.
import json { Json }
import sql { Row }
import server/db { Tx }
import server/http
import server/row_ids { Id }
import server/verbs { Verbs }
import ./access { Manager, Offers, Products, Suppliers }
import ./catalog { Product }
import ./costing { Credit, FreeGoods, Purchase }
import ./ledger { Ledger }
import ./money { Usd }
import ./order_lines

pub fn add_routes(edit router: http.Router<Text>) { router.query("GET /costs", report) }

data Billed is Row { purchase: Purchase, uninvoiced: Size }

// A paid box counts once it has been invoiced, since until then it would look free. It stops
// counting when it's credited, sent back or canceled. What isn't refunded is still a cost.
//
// A line's invoices are taken to be for the boxes that were kept, then for those that were sent
// back, and only then for those that are still to come.
fn load_billed(manager: Manager, edit tx: Tx, supplier: Id<Suppliers>?) -> List<Billed> {
  var lines = order_lines.all(access.as_employee(manager))
  if supplier is some(id) { lines = lines.where("supplier_id = {id}") }

  tx.all<Billed>("""
    select line.offer_id, line.product_id, sum(billed.spent) as spent,
      sum(line.kept)::bigint as kept,
      sum(least(
        billed.boxes,
        greatest(line.kept, billed.before_credits - line.returned),
        line.kept + line.backordered))::bigint as boxes,
      sum(greatest(line.kept - billed.boxes, 0))::bigint as uninvoiced
    from (select * from {lines}) line
    cross join lateral (
      select coalesce(sum(boxes), 0) as boxes, coalesce(sum(cost), 0) as spent,
        coalesce(sum(greatest(boxes, 0)), 0) as before_credits
      from {access.invoice_lines(manager)} where order_line_id = line.id) billed
    group by line.offer_id, line.product_id order by line.offer_id, line.product_id
    """)
}

fn load_credits(manager: Manager, edit tx: Tx, supplier: Id<Suppliers>?) -> List<Credit> {
  var closures = access.closures(manager).where("credit is not null")
  if supplier is some(id) { closures = closures.where("supplier_id = {id}") }

  tx.all<Credit>("""
    select credits.offer_id, offer.product_ids, credits.amount
    from (select offer_id, coalesce(sum(credit), 0) as amount from {closures} group by offer_id) credits
    join {access.offers(access.as_employee(manager))} on offer.id = credits.offer_id
    order by credits.offer_id
    """)
}

// Each offer's gifts, with one entry for each product, so that each is rounded only once.
fn matched_gifts(books: Ledger) -> List<FreeGoods> {
  var boxes = Map<(Id<Offers>, Id<Products>), Int>()
  for pair in books.matching.matches {
    key = (books.tallies[pair.offer].offer.id, books.free_lines[pair.line].product_id)
    boxes.get_or_insert(key, 0) += pair.boxes
  }

  boxes.map((key, count) => FreeGoods { offer_id: key.0, product_id: key.1, boxes: count })
}

type PerBox = Decimal(4)

data ProductCost {
  product: Product,
  paid_boxes: Int = 0,
  free_boxes: Int = 0,
  uninvoiced_boxes: Int = 0,  // Delivered, but left out of the rest until their invoice comes.
  invoiced: Usd = 0,          // What was spent on this product's own lines.
  credited: Usd = 0,          // Its part of the credits for closed gifts.
  real_cost: Usd = 0,         // Its part of all the spending, less the credits.
  cost_per_box: PerBox? = none,
}

ProductCost is Json { writes_null = true }

data Report is Json { total_spent: Usd, products: List<ProductCost> }

fn report(manager: Manager, edit tx: Tx, filter: catalog.SupplierFilter) -> Report {
  claim if succeeds { Report.of returned result }
  claim before Report.of(billed, credits, _, _) {
    any load_billed(_, _, _) returned loaded { loaded == billed }
      and any load_credits(_, _, _) returned loaded { loaded == credits }
  }

  employee = access.as_employee(manager)
  supplier = filter.checked(employee, edit tx)
  billed = load_billed(manager, edit tx, supplier)
  credits = load_credits(manager, edit tx, supplier)
  books = ledger.load(employee, edit tx, supplier)
  Report.of(billed, credits, books, catalog.products_by_id(employee, edit tx))
}

spec fn cents_in(rows: Map<Id<Products>, ProductCost>) -> Int {
  rows.values().sum(row => row.real_cost.units)
}

fn Report.of(
  billed: [Billed],
  credits: [Credit],
  books: Ledger,
  products: Map<Id<Products>, Product>,
) -> Report {
  // The costs that the manager is shown add up to what was spent less the credits, to the cent.
  claim result.total_spent.units
    == billed.sum(each => each.purchase.spent.units) - credits.sum(each => each.amount.units)
  claim result.products.sum(row => row.real_cost.units) == result.total_spent.units

  var rows = Map<Id<Products>, ProductCost>()
  for Billed { purchase, uninvoiced } in billed {
    invariant cents_in(rows) == 0

    id = purchase.product_id
    edit row = rows.get_or_insert(id, ProductCost { product: products[id] })
    row.paid_boxes += purchase.boxes
    row.uninvoiced_boxes += uninvoiced
    row.invoiced += purchase.spent
  }

  // An unmatched box takes none of the cost, but it's still a box on the shelf.
  for line in books.free_lines {
    invariant cents_in(rows) == 0

    id = line.product_id
    rows.get_or_insert(id, ProductCost { product: products[id] }).free_boxes += line.kept
  }

  purchases = billed.map(each => each.purchase)
  refunds = costing.refunds(purchases, credits)
  for refund in refunds {
    invariant cents_in(rows) == 0

    id = refund.product_id
    rows.get_or_insert(id, ProductCost { product: products[id] }).credited += refund.amount
  }

  net = costing.less_refunds(purchases, refunds)
  costs = costing.real_costs(net, matched_gifts(books)).entry_list()
  for done, cost in costs {
    invariant cents_in(rows) == costs[..done].sum(each => each.value.units)

    rows[cost.key].real_cost += cost.value
  }

  listed = rows.values().map(row => {
    ProductCost { ..row, cost_per_box: per_box(row.real_cost, row.paid_boxes + row.free_boxes) }
  })

  Report {
    total_spent: billed.sum(each => each.purchase.spent) - credits.sum(each => each.amount),
    products: listed.sorted_by(row => row.product.name[..]),
  }
}

// This is rounded, so it's `real_cost` that adds up exactly.
fn per_box(cost: Usd, boxes: Int) -> PerBox? {
  if boxes == 0 { return none }
  PerBox.from_ratio(cost.units, 100 * boxes, :half_even) else panic("no box costs $900 trillion")
}
