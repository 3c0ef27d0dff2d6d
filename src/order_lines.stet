// The lines of orders, and what has become of each one's boxes. These are the boxes that are paid
// for. Free ones are never on an order, which is why they can't earn more.
import json { Json }
import sql { Row }
import time { Date }
import server/row_ids { Id }
import ./access { Employee, Offers, OrderLines, Orders, Products, Suppliers }
import ./terms { Offer, Tally }

pub data Line is Row {
  id: Id<OrderLines>,
  order_id: Id<Orders>,
  supplier_id: Id<Suppliers>,
  placed_on: Date,
  product_id: Id<Products>,
  offer_id: Id<Offers>?,  // The offer that its boxes count toward.
  ordered: Size,
  canceled: Size,
  backordered: Size,  // Neither delivered yet nor canceled.
}

pub Line is Json { writes_null = true }

pub fn Line.fits(self, offer: Offer) -> Bool { offer.covers(@supplier_id, @product_id, @placed_on) }

// The boxes that the office will have once the backorder has arrived.
pub fn Line.expected(self) -> Size { @backordered }

pub fn all(employee: Employee) -> sql.Rows<Line> {
  """
    select order_line.*, purchase_order.supplier_id, purchase_order.placed_on,
      ordered - canceled as backordered
    from {access.order_lines(employee)}
    join {access.orders(employee)} on purchase_order.id = order_line.order_id
    """
}

// Every offer, with the totals of the lines that count toward it.
pub fn tallies(employee: Employee) -> sql.Rows<Tally> {
  """
    select offer.*, totals.* from {access.offers(employee)}
    cross join lateral (
      select coalesce(sum(line.backordered), 0)::bigint as backordered
      from (select * from {all(employee)}) line where line.offer_id = offer.id) totals
    """
}
