// Finds what's already on record, so that no name is used twice and no paper is recorded twice.
import sql
import time { Date }
import server/db { Tx }
import server/row_ids { Id }
import ./access {
  Closures, Deliveries, Invoices, Offers, OrderLines, Orders, Products, Returns, Suppliers,
}

// ## Names and numbers

// A table whose rows each have a name or a number.
pub trait Named: sql.Named { const name_column: Sql }

pub Suppliers is Named { name_column = "name" }
pub Products is Named { name_column = "name" }
pub Offers is Named { name_column = "name" }
pub Orders is Named { name_column = "reference" }
pub Deliveries is Named { name_column = "packing_slip" }
pub Returns is Named { name_column = "reference" }
pub Invoices is Named { name_column = "number" }
pub Closures is Named { name_column = "reference" }

// The rows that have this name, however it's spelled. A paper with no number has no namesakes.
//
// An insert that says `where not exists` of these needs its `on conflict` too. The first finds any
// spelling, but can't see a row that another request is adding at that moment. If that row has the
// very same name, the table's unique index would fail the insert, and the reply would have no
// `code`. With `on conflict`, the transaction is run again instead, and then finds that row.
pub fn namesakes<T: Named>(rows: sql.Rows<T>, name: Str?) -> sql.Rows<T> {
  rows.where("name_key({T.name_column}) = name_key({name})")
}

// The same among one supplier's rows, since each supplier has its own numbers.
pub fn namesakes_from<T: Named>(
  rows: sql.Rows<T>,
  supplier: Id<Suppliers>,
  name: Str?,
) -> sql.Rows<T> {
  namesakes(rows.where("supplier_id = {supplier}"), name)
}

// ## Papers with no number

// A table of papers that may have no number. One table has their paid lines, and one their free.
pub trait Shipment: Named {
  const date_column: Sql
  const paper_column: Sql  // In both tables of lines, the paper's id.
  const free_column: Sql   // What a free line's boxes are compared by.
}

pub Deliveries is Shipment {
  date_column = "delivered_on"
  paper_column = "delivery_id"
  free_column = "product_id"
}

pub Returns is Shipment {
  date_column = "returned_on"
  paper_column = "return_id"
  free_column = "free_line_id"
}

// What tells papers with no number apart. Each pair is an id and its boxes, in any order.
pub data Contents {
  supplier_id: Id<Suppliers>,
  dated: Date,
  paid: List<(Id<OrderLines>, Int)>,
  free: List<(Int, Int)>,  // The total for each value of `free_column`.
}

// Whether one of the papers has no number, and has just these contents.
pub fn has_unnumbered<T: Shipment, Paid: sql.Named, Free: sql.Named>(
  edit tx: Tx,
  papers: sql.Rows<T>,
  paid_lines: sql.Rows<Paid>,
  free_lines: sql.Rows<Free>,
  new: Contents,
) -> Bool {
  (paid_ids, paid) = (new.paid.map(line => line.0), new.paid.map(line => line.1))
  (free_ids, free) = (new.free.map(line => line.0), new.free.map(line => line.1))
  twin = tx.one<Int>("""
    select id from (select * from {papers}) paper
    where supplier_id = {new.supplier_id} and {T.name_column} is null
      and {T.date_column} = {new.dated}
      and array(
        select array[order_line_id, boxes] from {paid_lines}
        where {T.paper_column} = paper.id order by 1
      ) = array(
        select array[item, boxes]
        from unnest({paid_ids}::bigint[], {paid}::bigint[]) as given (item, boxes) order by 1)
      and array(
        select array[item, sum(boxes)] from (
          select {T.free_column} as item, boxes from {free_lines}
          where {T.paper_column} = paper.id) line
        group by item order by 1
      ) = array(
        select array[item, boxes]
        from unnest({free_ids}::bigint[], {free}::bigint[]) as given (item, boxes) order by 1)
    limit 1
    """)
  twin is not none
}
