// Finds what's already on record, so that no name is used twice and no paper is recorded twice.
import sql
import server/row_ids { Id }
import ./access { Closures, Deliveries, Invoices, Offers, Orders, Products, Returns, Suppliers }

// A table whose rows each have a name or a number.
pub trait Named: sql.Named { const name_column: Sql }

pub Suppliers is Named { name_column = "name" }
pub Products is Named { name_column = "name" }
pub Offers is Named { name_column = "name" }
pub Orders is Named { name_column = "reference" }
pub Deliveries is Named { name_column = "packing_slip" }
pub Returns is Named { name_column = "reference" }
pub Invoices is Named { name_column = "number" }
pub Closures is Named { name_column = "reference" }

// The rows that have this name, however it's spelled. A paper with no number has no namesakes.
//
// An insert that says `where not exists` of these needs its `on conflict` too. The first finds any
// spelling, but can't see a row that another request is adding at that moment. If that row has the
// very same name, the table's unique index would fail the insert, and the reply would have no
// `code`. With `on conflict`, the transaction is run again instead, and then finds that row.
pub fn namesakes<T: Named>(rows: sql.Rows<T>, name: Str?) -> sql.Rows<T> {
  rows.where("name_key({T.name_column}) = name_key({name})")
}

// The same among one supplier's rows, since each supplier has its own numbers.
pub fn namesakes_from<T: Named>(
  rows: sql.Rows<T>,
  supplier: Id<Suppliers>,
  name: Str?,
) -> sql.Rows<T> {
  namesakes(rows.where("supplier_id = {supplier}"), name)
}
