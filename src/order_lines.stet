// The lines of orders, and what has become of each one's boxes. These are the boxes that are paid
// for. Free ones are never on an order, which is why they can't earn more.
import json { Json }
import sql { Row }
import time { Date }
import server/row_ids { Id }
import ./access { Employee, OrderLines, Orders, Products, Suppliers }

pub data Line is Row {
  id: Id<OrderLines>,
  order_id: Id<Orders>,
  supplier_id: Id<Suppliers>,
  placed_on: Date,
  product_id: Id<Products>,
  ordered: Size,
  canceled: Size,
  backordered: Size,  // Neither delivered yet nor canceled.
}

pub Line is Json { writes_null = true }

pub fn all(employee: Employee) -> sql.Rows<Line> {
  """
    select order_line.*, purchase_order.supplier_id, purchase_order.placed_on,
      ordered - canceled as backordered
    from {access.order_lines(employee)}
    join {access.orders(employee)} on purchase_order.id = order_line.order_id
    """
}
