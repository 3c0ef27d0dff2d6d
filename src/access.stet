// Who is calling, and which tables they may reach. A statement takes each table from one of these
// functions, so a handler can't reach a manager's table without having a manager to show.

import json { Json }
import keys
import sql { Row }
import time { Date }
import server/auth
import server/http { SignedIn, Staff }
import server/row_ids { Id }
import server/tables

// ## Callers

// In order of rank, since the library knows a role by its number.
pub type Role = assistant | manager
pub Role is Json
pub Role is Row

// An assistant or a manager.
pub type Employee = SignedIn<Text>
pub type Manager = Staff<Text>

pub fn as_employee(manager: Manager) -> Employee { http.caller_of_staff(manager) }

pub fn is_manager(employee: Employee) -> Bool { employee.role >= Int(Role.manager) }

// The first migration adds this account, which is a manager's.
const admin_id: Str = "1"

data TokenOwner is Row { id: Int, role: Role }

// The admin's token is a setting. Every other is stored, as its hash.
pub fn sign_in(request: http.SignInRequest, admin_token: keys.Key) -> auth.SignIn<Text> {
  proof = auth.verify_key("ADMIN_TOKEN", request.bearer(), admin_token) catch e {
    return auth.key_unavailable(e)
  }

  if proof is not none {
    return auth.by_proof_lookup(proof, _ => :found(copy admin_id, Int(Role.manager)))
  }

  auth.by_hash(request.bearer(), hash => {
    owner = Accounts.whole().find_by_token<TokenOwner>("token_hash", hash) else return :unknown
    :found("{owner.id}", Int(owner.role))
  })
}

// ## Tables
// There's one office, so no row has an owner.

pub type Editable<T> = sql.Writable<T, sql.Everyone>

pub type Accounts {}
Accounts is tables.Shared { name = "account" }

pub fn editable_accounts(_: Manager) -> Editable<Accounts> { Accounts.rows() }

pub type Suppliers {}
Suppliers is tables.Shared { name = "supplier" }

pub Suppliers is row_ids.Table {
  Key = Int
  fn column() -> row_ids.Column { Suppliers.whole().ids_in("id") }
}

pub fn suppliers(_: Employee) -> sql.Rows<Suppliers> { Suppliers.rows().read_only() }
pub fn editable_suppliers(_: Employee) -> Editable<Suppliers> { Suppliers.rows() }

pub type Products {}
Products is tables.Shared { name = "product" }

pub Products is row_ids.Table {
  Key = Int
  fn column() -> row_ids.Column { Products.whole().ids_in("id") }
}

pub fn products(_: Employee) -> sql.Rows<Products> { Products.rows().read_only() }
pub fn editable_products(_: Employee) -> Editable<Products> { Products.rows() }

pub type Orders {}
Orders is tables.Shared { name = "purchase_order" }

pub Orders is row_ids.Table {
  Key = Int
  fn column() -> row_ids.Column { Orders.whole().ids_in("id") }
}

pub fn orders(_: Employee) -> sql.Rows<Orders> { Orders.rows().read_only() }
pub fn editable_orders(_: Employee) -> Editable<Orders> { Orders.rows() }

pub type OrderLines {}
OrderLines is tables.Shared { name = "order_line" }

pub OrderLines is row_ids.Table {
  Key = Int
  fn column() -> row_ids.Column { OrderLines.whole().ids_in("id") }
}

pub fn order_lines(_: Employee) -> sql.Rows<OrderLines> { OrderLines.rows().read_only() }
pub fn editable_order_lines(_: Employee) -> Editable<OrderLines> { OrderLines.rows() }

pub type Offers {}

Offers is tables.Shared {
  name = "offer"
  fixed = ["supplier_id"]
}

pub Offers is row_ids.Table {
  Key = Int
  fn column() -> row_ids.Column { Offers.whole().ids_in("id") }
}

pub fn offers(_: Employee) -> sql.Rows<Offers> { Offers.rows().read_only() }
pub fn editable_offers(_: Manager) -> Editable<Offers> { Offers.rows() }

pub type Deliveries {}
Deliveries is tables.Shared { name = "delivery" }

pub Deliveries is row_ids.Table {
  Key = Int
  fn column() -> row_ids.Column { Deliveries.whole().ids_in("id") }
}

pub fn deliveries(_: Employee) -> sql.Rows<Deliveries> { Deliveries.rows().read_only() }
pub fn editable_deliveries(_: Employee) -> Editable<Deliveries> { Deliveries.rows() }

pub type PaidLines {}
PaidLines is tables.Shared { name = "paid_line" }

pub fn paid_lines(_: Employee) -> sql.Rows<PaidLines> { PaidLines.rows().read_only() }
pub fn editable_paid_lines(_: Employee) -> Editable<PaidLines> { PaidLines.rows() }

pub type FreeLines {}
FreeLines is tables.Shared { name = "free_line" }

pub FreeLines is row_ids.Table {
  Key = Int
  fn column() -> row_ids.Column { FreeLines.whole().ids_in("id") }
}

pub fn free_lines(_: Employee) -> sql.Rows<FreeLines> { FreeLines.rows().read_only() }
pub fn editable_free_lines(_: Employee) -> Editable<FreeLines> { FreeLines.rows() }

pub type SettledGifts {}
SettledGifts is tables.Shared { name = "settled_gift" }

pub fn settled_gifts(_: Employee) -> sql.Rows<SettledGifts> { SettledGifts.rows().read_only() }
pub fn editable_settled_gifts(_: Employee) -> Editable<SettledGifts> { SettledGifts.rows() }

pub type Returns {}
Returns is tables.Shared { name = "goods_return" }

pub Returns is row_ids.Table {
  Key = Int
  fn column() -> row_ids.Column { Returns.whole().ids_in("id") }
}

pub fn returns(_: Employee) -> sql.Rows<Returns> { Returns.rows().read_only() }
pub fn editable_returns(_: Employee) -> Editable<Returns> { Returns.rows() }

pub type PaidReturns {}
PaidReturns is tables.Shared { name = "paid_return" }

pub fn paid_returns(_: Employee) -> sql.Rows<PaidReturns> { PaidReturns.rows().read_only() }
pub fn editable_paid_returns(_: Employee) -> Editable<PaidReturns> { PaidReturns.rows() }

pub type FreeReturns {}
FreeReturns is tables.Shared { name = "free_return" }

pub fn free_returns(_: Employee) -> sql.Rows<FreeReturns> { FreeReturns.rows().read_only() }
pub fn editable_free_returns(_: Employee) -> Editable<FreeReturns> { FreeReturns.rows() }

// Only a manager sees what things cost.
pub type Invoices {}
Invoices is tables.Shared { name = "invoice" }

pub Invoices is row_ids.Table {
  Key = Int
  fn column() -> row_ids.Column { Invoices.whole().ids_in("id") }
}

pub fn invoices(_: Manager) -> sql.Rows<Invoices> { Invoices.rows().read_only() }
pub fn editable_invoices(_: Manager) -> Editable<Invoices> { Invoices.rows() }

pub type InvoiceLines {}
InvoiceLines is tables.Shared { name = "invoice_line" }

pub fn invoice_lines(_: Manager) -> sql.Rows<InvoiceLines> { InvoiceLines.rows().read_only() }
pub fn editable_invoice_lines(_: Manager) -> Editable<InvoiceLines> { InvoiceLines.rows() }

pub data BilledOn is Row { order_line_id: Id<OrderLines>, issued_on: Date }

// These rows have no amounts, so no statement that's sent for an assistant can read one.
pub fn billing_dates(_: Employee) -> sql.Rows<BilledOn> {
  """
    select order_line_id, issued_on from {InvoiceLines.rows().read_only()}
    join {Invoices.rows().read_only()} on invoice.id = invoice_line.invoice_id
    """
}

pub type Closures {}
Closures is tables.Shared { name = "closure" }

pub Closures is row_ids.Table {
  Key = Int
  fn column() -> row_ids.Column { Closures.whole().ids_in("id") }
}

pub fn closures(_: Manager) -> sql.Rows<Closures> { Closures.rows().read_only() }
pub fn editable_closures(_: Manager) -> Editable<Closures> { Closures.rows() }

pub data ClosedBoxes is Row { offer_id: Id<Offers>, boxes: Size }

// These rows have no credit, so no statement that's sent for an assistant can read one.
pub fn closed_boxes(_: Employee) -> sql.Rows<ClosedBoxes> {
  "select offer_id, boxes from {Closures.rows().read_only()}"
}
