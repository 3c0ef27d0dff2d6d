// The rules that the database keeps today, whichever route writes to it. Every one here is in
// force. The simple checks and the keys are with their tables.
import server/db
import server/db_rules

// ## Lines and their offers

pub const line_is_covered = db_rules.always(
  "line_is_covered",
  "order_line",
  """
    offer_id is null or exists (
      select 1 from offer, purchase_order
      where offer.id = order_line.offer_id and purchase_order.id = order_line.order_id
        and offer.supplier_id = purchase_order.supplier_id
        and purchase_order.placed_on between offer.starts_on and offer.ends_on
        and order_line.product_id = any(offer.product_ids))
    """,
)

// The service unpins each line that it writes, so this stops it from moving the manager's.
pub const pinned_line_stays = db_rules.on_update(
  "pinned_line_stays",
  "order_line",
  """
    new.is_pinned or not old.is_pinned or not exists (
      select 1 from offer, purchase_order
      where offer.id = old.offer_id and purchase_order.id = new.order_id
        and purchase_order.placed_on between offer.starts_on and offer.ends_on
        and new.product_id = any(offer.product_ids))
    """,
)

// ## Boxes

pub const delivered_once = db_rules.always(
  "delivered_once",
  "order_line",
  """
    ordered - canceled
      >= (select coalesce(sum(boxes), 0) from paid_line where order_line_id = order_line.id)
    """,
)

pub const paid_returned_once = db_rules.always(
  "paid_returned_once",
  "order_line",
  """
    (select coalesce(sum(boxes), 0) from paid_return where order_line_id = order_line.id)
      <= (select coalesce(sum(boxes), 0) from paid_line where order_line_id = order_line.id)
    """,
  message: "more boxes would have been sent back than were delivered",
)

pub const free_returned_once = db_rules.always(
  "free_returned_once",
  "free_line",
  "boxes >= (select coalesce(sum(boxes), 0) from free_return where free_line_id = free_line.id)",
)

// ## Dates

// A new paper's date is checked by order_lines.named_in. A rule for that too would slow each
// delivery, return and invoice.
pub const order_stays_first = db_rules.on_update(
  "order_stays_first",
  "purchase_order",
  """
    not exists (
      select 1 from order_line, paid_line, delivery
      where order_line.order_id = new.id and paid_line.order_line_id = order_line.id
        and delivery.id = paid_line.delivery_id and delivery.delivered_on < new.placed_on)
    and not exists (
      select 1 from order_line, paid_return, goods_return
      where order_line.order_id = new.id and paid_return.order_line_id = order_line.id
        and goods_return.id = paid_return.return_id and goods_return.returned_on < new.placed_on)
    and not exists (
      select 1 from order_line, invoice_line, invoice
      where order_line.order_id = new.id and invoice_line.order_line_id = order_line.id
        and invoice.id = invoice_line.invoice_id and invoice.issued_on < new.placed_on)
    """,
)

// Early returns from before this rule stay, so it looks at just the days that a new one
// changes. A delivery's date is gone once it's deleted, so that route has its own check.
pub const returned_boxes_had_come = db_rules.on_insert(
  "returned_boxes_had_come",
  "paid_return",
  """
    not exists (
      select 1 from (
        select papers.dated, sum(papers.moved) over (order by papers.dated) as kept from (
          select delivery.delivered_on as dated, paid_line.boxes as moved
          from paid_line, delivery
          where paid_line.order_line_id = new.order_line_id
            and delivery.id = paid_line.delivery_id
          union all
          select goods_return.returned_on, -paid_return.boxes from paid_return, goods_return
          where paid_return.order_line_id = new.order_line_id
            and goods_return.id = paid_return.return_id) papers) days
      where days.kept < 0
        and days.dated >= (select returned_on from goods_return where id = new.return_id))
    """,
)

// ## Invoices

pub const invoice_adds_up = db_rules.always(
  "invoice_adds_up",
  "invoice",
  "total = (select sum(cost) from invoice_line where invoice_id = invoice.id)",
)

pub const billed_once = db_rules.always(
  "billed_once",
  "order_line",
  """
    (select coalesce(sum(boxes), 0) from invoice_line where order_line_id = order_line.id)
      between 0 and ordered
    and (select coalesce(sum(amount), 0) from invoice_line where order_line_id = order_line.id)
      >= 0
    """,
  message: "a line would be billed for more than was ordered, or credited for more than was billed",
)

// Lines from before this step aren't checked, so they stay.
pub const compare_signs = db.step(
  "compare_signs",
  "alter table invoice_line add constraint signs_agree check (boxes * amount >= 0) not valid",
)

// ## Names and numbers

// Two names or numbers are the same if they have the same `name_key`, which leaves off the blanks
// at their ends and their case. "C" keeps that to the letters A to Z. The two drops clear away an
// earlier key, and the indexes that held it.
pub const trim_name_keys = db.step(
  "trim_name_keys",
  """
    drop index closure_is_new;
    drop function name_key cascade;
    create function name_key(name text) returns text language sql immutable
      return lower(btrim(name, E' \\t\\n\\r\\u00a0') collate "C");
    create index on supplier (name_key(name));
    create index on product (name_key(name));
    create index on purchase_order (supplier_id, name_key(reference));
    create index on delivery (supplier_id, name_key(packing_slip));
    create index on goods_return (supplier_id, name_key(reference));
    create index on invoice (supplier_id, name_key(number));
    create index on closure (supplier_id, name_key(reference))
    """,
)

// Those indexes can't be unique, since old doubles stay. So these rules refuse just the new ones. A
// rule can't call our own functions, so each spells out name_key.
pub const supplier_name_is_new_2 = db_rules.on_insert(
  "supplier_name_is_new_2",
  "supplier",
  """
    not exists (
      select 1 from supplier other
      where other.id <> new.id
        and lower(btrim(other.name, E' \\t\\n\\r\\u00a0') collate "C")
          = lower(btrim(new.name, E' \\t\\n\\r\\u00a0') collate "C"))
    """,
)

pub const product_name_is_new_2 = db_rules.on_insert(
  "product_name_is_new_2",
  "product",
  """
    not exists (
      select 1 from product other
      where other.id <> new.id
        and lower(btrim(other.name, E' \\t\\n\\r\\u00a0') collate "C")
          = lower(btrim(new.name, E' \\t\\n\\r\\u00a0') collate "C"))
    """,
)

pub const order_is_new_2 = db_rules.on_insert(
  "order_is_new_2",
  "purchase_order",
  """
    not exists (
      select 1 from purchase_order other
      where other.supplier_id = new.supplier_id and other.id <> new.id
        and lower(btrim(other.reference, E' \\t\\n\\r\\u00a0') collate "C")
          = lower(btrim(new.reference, E' \\t\\n\\r\\u00a0') collate "C"))
    """,
)

pub const delivery_is_new_2 = db_rules.on_insert(
  "delivery_is_new_2",
  "delivery",
  """
    not exists (
      select 1 from delivery other
      where other.supplier_id = new.supplier_id and other.id <> new.id
        and lower(btrim(other.packing_slip, E' \\t\\n\\r\\u00a0') collate "C")
          = lower(btrim(new.packing_slip, E' \\t\\n\\r\\u00a0') collate "C"))
    """,
)

pub const return_is_new_2 = db_rules.on_insert(
  "return_is_new_2",
  "goods_return",
  """
    not exists (
      select 1 from goods_return other
      where other.supplier_id = new.supplier_id and other.id <> new.id
        and lower(btrim(other.reference, E' \\t\\n\\r\\u00a0') collate "C")
          = lower(btrim(new.reference, E' \\t\\n\\r\\u00a0') collate "C"))
    """,
)

pub const invoice_is_new_2 = db_rules.on_insert(
  "invoice_is_new_2",
  "invoice",
  """
    not exists (
      select 1 from invoice other
      where other.supplier_id = new.supplier_id and other.id <> new.id
        and lower(btrim(other.number, E' \\t\\n\\r\\u00a0') collate "C")
          = lower(btrim(new.number, E' \\t\\n\\r\\u00a0') collate "C"))
    """,
)

pub const closure_is_new_2 = db_rules.on_insert(
  "closure_is_new_2",
  "closure",
  """
    not exists (
      select 1 from closure other
      where other.supplier_id = new.supplier_id and other.id <> new.id
        and lower(btrim(other.reference, E' \\t\\n\\r\\u00a0') collate "C")
          = lower(btrim(new.reference, E' \\t\\n\\r\\u00a0') collate "C"))
    """,
)

pub const offer_is_new_2 = db_rules.on_insert(
  "offer_is_new_2",
  "offer",
  """
    not exists (
      select 1 from offer other
      where other.supplier_id = new.supplier_id and other.starts_on = new.starts_on
        and other.id <> new.id
        and lower(btrim(other.name, E' \\t\\n\\r\\u00a0') collate "C")
          = lower(btrim(new.name, E' \\t\\n\\r\\u00a0') collate "C"))
    """,
)

pub const offer_stays_distinct_2 = db_rules.on_update(
  "offer_stays_distinct_2",
  "offer",
  """
    (new.starts_on = old.starts_on
      and lower(btrim(new.name, E' \\t\\n\\r\\u00a0') collate "C")
        = lower(btrim(old.name, E' \\t\\n\\r\\u00a0') collate "C"))
    or not exists (
      select 1 from offer other
      where other.supplier_id = new.supplier_id and other.starts_on = new.starts_on
        and other.id <> new.id
        and lower(btrim(other.name, E' \\t\\n\\r\\u00a0') collate "C")
          = lower(btrim(new.name, E' \\t\\n\\r\\u00a0') collate "C"))
    """,
)
