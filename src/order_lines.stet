// The lines of orders, and what has become of each one's boxes. These are the boxes that are paid
// for. Free ones are never on an order, which is why they can't earn more.
import json { Json }
import sql { Row }
import time { Date }
import server/db { Tx }
import server/row_ids { Id }
import ./access { Employee, Offers, OrderLines, Orders, Products, Suppliers }
import ./fields { invalid }
import ./terms { Offer, Tally, is_by }

pub data Line is Row {
  id: Id<OrderLines>,
  order_id: Id<Orders>,
  order_reference: Text,
  supplier_id: Id<Suppliers>,
  placed_on: Date,
  product_id: Id<Products>,
  offer_id: Id<Offers>?,  // The offer that its boxes count toward.
  ordered: Size,
  canceled: Size,
  delivered: Size,
  backordered: Size,  // Neither delivered yet nor canceled.
  returned: Size,
  kept: Size,  // Delivered, and not sent back.
}

pub Line is Json { writes_null = true }

pub fn Line.fits(self, offer: Offer) -> Bool {
  // What was ordered, from whom and when is all that matters, and not what has been delivered.
  claim result
    == (@supplier_id == offer.supplier_id
      and offer.product_ids.has(@product_id)
      and is_by(offer.starts_on, @placed_on)
      and is_by(@placed_on, offer.ends_on))

  offer.covers(@supplier_id, @product_id, @placed_on)
}

// The boxes that the office will have once the backorder has arrived.
pub fn Line.expected(self) -> Size { @kept + @backordered }

pub fn all(employee: Employee) -> sql.Rows<Line> {
  // A line's boxes are counted without looking at a free box, or at the date of a delivery.
  claim never uses sql.any_owned except [
    access.order_lines,
    access.orders,
    access.paid_lines,
    access.paid_returns,
  ]

  """
    select order_line.*, purchase_order.reference as order_reference,
      purchase_order.supplier_id, purchase_order.placed_on,
      arrived.delivered, ordered - canceled - arrived.delivered as backordered,
      sent_back.returned, arrived.delivered - sent_back.returned as kept
    from {access.order_lines(employee)}
    join {access.orders(employee)} on purchase_order.id = order_line.order_id
    cross join lateral (
      select coalesce(sum(boxes), 0) as delivered from {access.paid_lines(employee)}
      where order_line_id = order_line.id) arrived
    cross join lateral (
      select coalesce(sum(boxes), 0) as returned from {access.paid_returns(employee)}
      where order_line_id = order_line.id) sent_back
    """
}

// Returns the lines that a supplier's document of that date names in `field`, in the same order.
// Fails with 400 if one is named twice, or isn't on an order that the supplier had by then.
pub fn named_in(
  employee: Employee,
  edit tx: Tx,
  field: Str,
  ids: [Id<OrderLines>],
  supplier: Id<Suppliers>,
  dated: Date,
) -> List<Line> {
  claim if succeeds {
    result.size == ids.size and every at, line in result {
      line.id == ids[at] and line.supplier_id == supplier and is_by(line.placed_on, dated)
    }
  }

  if Set.of(ids).size < ids.size { fail invalid(field, "an order line is listed twice") }

  found = tx.all<Line>("select * from {all(employee)} where id = any({ids})")
  ids.map(id => {
    line = found.first_where(each => each.id == id and each.supplier_id == supplier)
      else fail invalid(field, "that supplier has no order line {id.value}")
    if dated < line.placed_on {
      fail invalid(field, "order line {id.value} was ordered later")
    }

    copy line
  })
}

// A line's boxes on one delivery or return. Those that went back are negative.
pub data Movement is Row { order_line_id: Id<OrderLines>, dated: Date, boxes: Int }

// To read just a few lines' rows, pick them by `where` in a lateral subquery. A plain join makes
// Postgres read them all.
pub fn movements(employee: Employee) -> sql.Rows<Movement> {
  """
    select order_line_id, delivered_on as dated, boxes from {access.paid_lines(employee)}
    join {access.deliveries(employee)} on delivery.id = paid_line.delivery_id
    union all
    select order_line_id, returned_on, -boxes from {access.paid_returns(employee)}
    join {access.returns(employee)} on goods_return.id = paid_return.return_id
    """
}

// Returns one of the lines that can't do without its number of `boxes` from that day on, since some
// day would then end with more gone back than had come. Earlier days don't matter, so a line with
// an early return from before that was refused can still be used.
pub fn short_without(
  employee: Employee,
  edit tx: Tx,
  ids: [Id<OrderLines>],
  boxes: [Int],
  day: Date,
) -> Id<OrderLines>? {
  tx.one<Id<OrderLines>>("""
    select line from unnest({ids}::bigint[], {boxes}::bigint[]) as given (line, fewer)
    cross join lateral (
      select dated, sum(boxes) over (order by dated) as kept from (
        select dated, boxes from {movements(employee)} where order_line_id = given.line
        union all
        select {day}::date, -given.fewer) papers) days
    where dated >= {day} and kept < 0 order by line limit 1
    """)
}

// Every offer, with the totals of the lines that count toward it, and of its closures.
pub fn tallies(employee: Employee) -> sql.Rows<Tally> {
  // So free boxes earn nothing, and a box that comes late counts like any other.
  claim never uses sql.any_owned except [access.offers, access.closed_boxes, all]

  """
    select offer.*, totals.*, closures.closed from {access.offers(employee)}
    cross join lateral (
      select min(line.placed_on) as first_ordered_on,
        coalesce(sum(line.kept), 0)::bigint as kept,
        coalesce(sum(line.backordered), 0)::bigint as backordered
      from (select * from {all(employee)}) line where line.offer_id = offer.id) totals
    cross join lateral (
      select coalesce(sum(gifts.boxes), 0) as closed
      from (select * from {access.closed_boxes(employee)}) gifts
      where gifts.offer_id = offer.id) closures
    """
}
