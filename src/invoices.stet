// The manager enters invoices. A credit note is an invoice whose boxes and amounts are negative.
import error
import format
import json { Json }
import sql { Row }
import time { Date }
import server/db { Page, Tx }
import server/http { Created }
import server/row_ids { Id }
import server/verbs { Verbs }
import ./access { Invoices, Manager, OrderLines, Suppliers }
import ./catalog
import ./fields { Day, Name, Paging, max_boxes }
import ./money { Usd }
import ./order_lines
import ./repeats

pub fn add_routes(edit router: http.Router<Text>) {
  router.read("GET /invoices", list_invoices)
  router.change("POST /invoices", add_invoice)
  router.query("GET /invoices/:id", show_invoice)
  router.change("DELETE /invoices/:id", delete_invoice)
}

type Amount = Usd where -10_000_000 <= it <= 10_000_000

// Zero is for a line that only changes the price.
type BilledBoxes = Int where -max_boxes <= it <= max_boxes

data Heading is Json, Row {
  id: Id<Invoices>,
  supplier_id: Id<Suppliers>,
  number: Text,
  issued_on: Date,
  shipping_and_tax: Usd,
  total: Usd,
}

data Costed is Json, Row { order_line_id: Id<OrderLines>, boxes: Int, amount: Usd, cost: Usd }
data Invoice is Json { heading: format.Flat<Heading>, lines: List<Costed> }

fn list_invoices(manager: Manager, paging: Paging) -> Page<Heading> {
  db.page<Heading>(access.invoices(manager), "id desc", paging.page())
}

fn show_invoice(manager: Manager, edit tx: Tx, id: Id<Invoices>) -> Invoice {
  Invoice {
    heading: format.Flat(error.found(tx.find<Heading>(access.invoices(manager), id))),
    lines: tx.all<Costed>(
      "select * from {access.invoice_lines(manager)} where invoice_id = {id} order by order_line_id"
    ),
  }
}

// `amount` is for all of the line's boxes.
data NewLine is Json { order_line_id: Id<OrderLines>, boxes: BilledBoxes, amount: Amount }
  where boxes.sign() * amount.units.sign() >= 0, "its boxes and amount can't have opposite signs"

type NewLines = List<NewLine> where not it.is_empty(), "needs at least one line"

data NewInvoice is Json {
  supplier_id: Id<Suppliers>,
  number: Name,
  issued_on: Day,
  shipping_and_tax: Amount = 0,
  lines: NewLines,
}

// Shares the shipping and tax among the lines, by the size of their amounts.
fn NewInvoice.costed_lines(self) -> List<Costed> {
  claim result.sum(line => line.cost.units)
    == @lines.sum(line => line.amount.units) + @shipping_and_tax.units

  // Apart from shipping and tax, credited boxes never raise the spending, and billed ones never
  // lower it.
  claim every line in result {
    (line.boxes >= 0 or line.amount <= 0) and (line.boxes <= 0 or line.amount >= 0)
  }

  shares = money.spread(@shipping_and_tax, @lines.map(line => Size(line.amount.units.abs())))
  var costed = List<Costed>()
  for at, line in @lines {
    NewLine { order_line_id, boxes, amount } = line
    costed.push(Costed { order_line_id, boxes, amount, cost: amount + shares[at] })
  }

  costed
}

data SavedLine is Row { invoice_id: Id<Invoices>, line: Costed }

// The database refuses a line that's billed twice, or credited for more than was billed.
fn add_invoice(manager: Manager, edit tx: Tx, new: NewInvoice) -> Created<Invoice> {
  employee = access.as_employee(manager)
  catalog.check_supplier(employee, edit tx, new.supplier_id)
  ids = new.lines.map(line => line.order_line_id)
  _ = order_lines.named_in(employee, edit tx, "lines", ids, new.supplier_id, new.issued_on)

  total = new.lines.sum(line => Usd(line.amount)) + new.shipping_and_tax

  // `repeats.namesakes` says why the insert has both conditions.
  twins = repeats.namesakes_from(access.invoices(manager), new.supplier_id, new.number)
  added = tx.execute_one<Id<Invoices>>("""
    insert into {access.editable_invoices(manager)}
      (supplier_id, number, issued_on, shipping_and_tax, total)
    select {new.supplier_id}, {new.number}, {new.issued_on}::date, {new.shipping_and_tax}, {total}
    where not exists (select 1 from {twins})
    on conflict (supplier_id, number) do nothing returning id
    """)
  invoice_id = added else fail error.conflict("that invoice is on record", code: "already_recorded")

  lines = new.costed_lines().map(line => SavedLine { invoice_id, line })
  _ = tx.insert_all(access.editable_invoice_lines(manager), lines)
  Created(show_invoice(manager, edit tx, invoice_id))
}

fn delete_invoice(manager: Manager, edit tx: Tx, id: Id<Invoices>) {
  tx.must_change("delete from {access.editable_invoices(manager)} where id = {id}")
}
