// The tables, and the rules that the database keeps whichever route writes to them.
import server/db
import server/db_rules
import server/idempotency_sql
import ./database/replaced

pub type Migrations {}

// At startup the server runs any of these that it hasn't run before. To change a table, add a step
// at the end, and never edit one that has run.
pub Migrations is db.Schema {
  steps = [
    // Another app has another id, so neither starts on the other's database.
    db.app_id("a3730c49579d0036"),
    idempotency_sql.create_table,
    db.step(
      "create_account",
      """
        create table account (
          id bigserial primary key,
          name text not null,
          role text not null,
          token_hash bytea unique);
        insert into account (name, role) values ('admin', 'manager')
        """,
    ),
    db.step(
      "create_supplier",
      "create table supplier (id bigserial primary key, name text not null unique)",
    ),
    db.step(
      "create_product",
      "create table product (id bigserial primary key, name text not null unique)",
    ),
    db.step(
      "create_order",
      """
        create table purchase_order (
          id bigserial primary key,
          supplier_id bigint not null references supplier,
          reference text not null,
          placed_on date not null,
          unique (supplier_id, reference));
        create table order_line (
          id bigserial primary key,
          order_id bigint not null references purchase_order on delete cascade,
          product_id bigint not null references product,
          ordered integer not null check (ordered > 0),
          canceled integer not null default 0 check (canceled between 0 and ordered));
        create index on order_line (order_id)
        """,
    ),
    db.step(
      "create_offer",
      """
        create table offer (
          id bigserial primary key,
          supplier_id bigint not null references supplier,
          name text not null,
          starts_on date not null,
          ends_on date not null check (ends_on >= starts_on),
          buy integer not null check (buy > 0),
          get integer not null check (get > 0),
          product_ids bigint[] not null,
          gift_ids bigint[] not null,
          unique (supplier_id, name, starts_on))
        """,
    ),
    // One column, so a line's boxes can't count toward two offers.
    db.step(
      "assign_lines",
      """
        alter table order_line add offer_id bigint references offer;
        create index on order_line (offer_id);
        create index on purchase_order (supplier_id, placed_on)
        """,
    ),
    db_rules.always(
      "line_is_covered",
      "order_line",
      """
        offer_id is null or exists (
          select 1 from offer, purchase_order
          where offer.id = order_line.offer_id and purchase_order.id = order_line.order_id
            and offer.supplier_id = purchase_order.supplier_id
            and purchase_order.placed_on between offer.starts_on and offer.ends_on
            and order_line.product_id = any(offer.product_ids))
        """,
    ),
    // A free line's offer is one that somebody named. ledger.stet matches the other free lines.
    db.step(
      "create_delivery",
      """
        create table delivery (
          id bigserial primary key,
          supplier_id bigint not null references supplier,
          packing_slip text,
          delivered_on date not null,
          unique (supplier_id, packing_slip));
        create table paid_line (
          delivery_id bigint not null references delivery on delete cascade,
          order_line_id bigint not null references order_line,
          boxes integer not null check (boxes > 0),
          primary key (delivery_id, order_line_id));
        create index on paid_line (order_line_id);
        create table free_line (
          id bigserial primary key,
          delivery_id bigint not null references delivery on delete cascade,
          product_id bigint not null references product,
          offer_id bigint references offer on delete set null,
          boxes integer not null check (boxes > 0));
        create index on free_line (delivery_id);
        create index on free_line (offer_id)
        """,
    ),
    db_rules.always(
      "delivered_once",
      "order_line",
      """
        ordered - canceled
          >= (select coalesce(sum(boxes), 0) from paid_line where order_line_id = order_line.id)
        """,
    ),
    db.step(
      "create_return",
      """
        create table goods_return (
          id bigserial primary key,
          supplier_id bigint not null references supplier,
          reference text,
          returned_on date not null,
          unique (supplier_id, reference));
        create table paid_return (
          return_id bigint not null references goods_return on delete cascade,
          order_line_id bigint not null references order_line,
          boxes integer not null check (boxes > 0),
          primary key (return_id, order_line_id));
        create index on paid_return (order_line_id);
        create table free_return (
          return_id bigint not null references goods_return on delete cascade,
          free_line_id bigint not null references free_line,
          boxes integer not null check (boxes > 0),
          primary key (return_id, free_line_id));
        create index on free_return (free_line_id)
        """,
    ),
    db_rules.always(
      "paid_returned_once",
      "order_line",
      """
        (select coalesce(sum(boxes), 0) from paid_return where order_line_id = order_line.id)
          <= (select coalesce(sum(boxes), 0) from paid_line where order_line_id = order_line.id)
        """,
      message: "more boxes would have been sent back than were delivered",
    ),
    db_rules.always(
      "free_returned_once",
      "free_line",
      "boxes >= (select coalesce(sum(boxes), 0) from free_return where free_line_id = free_line.id)",
    ),
    // A line's cost is its amount and its share of the shipping and tax.
    db.step(
      "create_invoice",
      """
        create table invoice (
          id bigserial primary key,
          supplier_id bigint not null references supplier,
          number text not null,
          issued_on date not null,
          shipping_and_tax numeric(18, 2) not null,
          total numeric(18, 2) not null,
          unique (supplier_id, number));
        create table invoice_line (
          invoice_id bigint not null references invoice on delete cascade,
          order_line_id bigint not null references order_line,
          boxes integer not null,
          amount numeric(18, 2) not null,
          cost numeric(18, 2) not null,
          primary key (invoice_id, order_line_id));
        create index on invoice_line (order_line_id)
        """,
    ),
    db_rules.always(
      "invoice_adds_up",
      "invoice",
      "total = (select sum(cost) from invoice_line where invoice_id = invoice.id)",
    ),
    db_rules.always(
      "billed_once",
      "order_line",
      """
        (select coalesce(sum(boxes), 0) from invoice_line where order_line_id = order_line.id)
          between 0 and ordered
        and (select coalesce(sum(amount), 0) from invoice_line where order_line_id = order_line.id)
          >= 0
        """,
      message: "a line would be billed for more than was ordered, or credited for more than was billed",
    ),
    // A pinned line is one that the manager put under its offer.
    db.step(
      "pin_lines",
      """
        alter table order_line add is_pinned boolean not null default false,
          add check (offer_id is not null or not is_pinned)
        """,
    ),
    // The service unpins each line that it writes, so this stops it from moving the manager's.
    db_rules.on_update(
      "pinned_line_stays",
      "order_line",
      """
        new.is_pinned or not old.is_pinned or not exists (
          select 1 from offer, purchase_order
          where offer.id = old.offer_id and purchase_order.id = new.order_id
            and purchase_order.placed_on between offer.starts_on and offer.ends_on
            and new.product_id = any(offer.product_ids))
        """,
    ),
    // The boxes that had settled an earned gift when their supplier's records last changed. Each
    // change fills this in first, so boxes from before this step start as they were matched then.
    db.step(
      "create_settled_gift",
      """
        create table settled_gift (
          free_line_id bigint not null references free_line on delete cascade,
          offer_id bigint not null references offer on delete cascade,
          boxes integer not null check (boxes > 0),
          primary key (free_line_id, offer_id));
        create index on settled_gift (offer_id)
        """,
    ),
    replaced.index_name_keys,
    replaced.supplier_name_is_new,
    replaced.product_name_is_new,
    replaced.order_is_new,
    replaced.delivery_is_new,
    replaced.return_is_new,
    replaced.invoice_is_new,
    replaced.offer_is_new,
    replaced.offer_stays_distinct,
    db.step(
      "add_due_terms",
      """
        alter table offer
          add due_days integer not null default 30 check (due_days between 0 and 365),
          add due_from text not null default 'earned' check (due_from in ('earned', 'end'))
        """,
    ),
    // Gifts that will never come. With no credit, they're written off.
    db.step(
      "create_closure",
      """
        alter table offer add unique (id, supplier_id);
        create table closure (
          id bigserial primary key,
          supplier_id bigint not null,
          offer_id bigint not null,
          reference text not null,
          closed_on date not null,
          boxes integer not null check (boxes > 0),
          credit numeric(18, 2) check (credit >= 0),
          foreign key (offer_id, supplier_id) references offer (id, supplier_id));
        create index on closure (offer_id);
        create unique index closure_is_new on closure (supplier_id, name_key(reference))
        """,
    ),
    // A new paper's date is checked by order_lines.named_in. A rule for that too would slow each
    // delivery, return and invoice.
    db_rules.on_update(
      "order_stays_first",
      "purchase_order",
      """
        not exists (
          select 1 from order_line, paid_line, delivery
          where order_line.order_id = new.id and paid_line.order_line_id = order_line.id
            and delivery.id = paid_line.delivery_id and delivery.delivered_on < new.placed_on)
        and not exists (
          select 1 from order_line, paid_return, goods_return
          where order_line.order_id = new.id and paid_return.order_line_id = order_line.id
            and goods_return.id = paid_return.return_id and goods_return.returned_on < new.placed_on)
        and not exists (
          select 1 from order_line, invoice_line, invoice
          where order_line.order_id = new.id and invoice_line.order_line_id = order_line.id
            and invoice.id = invoice_line.invoice_id and invoice.issued_on < new.placed_on)
        """,
    ),
    // Early returns from before this rule stay, so it looks at just the days that a new one
    // changes. A delivery's date is gone once it's deleted, so that route has its own check.
    db_rules.on_insert(
      "returned_boxes_had_come",
      "paid_return",
      """
        not exists (
          select 1 from (
            select papers.dated, sum(papers.moved) over (order by papers.dated) as kept from (
              select delivery.delivered_on as dated, paid_line.boxes as moved
              from paid_line, delivery
              where paid_line.order_line_id = new.order_line_id
                and delivery.id = paid_line.delivery_id
              union all
              select goods_return.returned_on, -paid_return.boxes from paid_return, goods_return
              where paid_return.order_line_id = new.order_line_id
                and goods_return.id = paid_return.return_id) papers) days
          where days.kept < 0
            and days.dated >= (select returned_on from goods_return where id = new.return_id))
        """,
    ),
    // Lines from before this step aren't checked, so they stay.
    db.step(
      "compare_signs",
      "alter table invoice_line add constraint signs_agree check (boxes * amount >= 0) not valid",
    ),
    // A key now leaves off tabs, line breaks and no-break spaces too. These rules take the place of
    // those that spell out the old key, and of the unique index on closures, which may have
    // doubles.
    db_rules.on_insert(
      "supplier_name_is_new_2",
      "supplier",
      """
        not exists (
          select 1 from supplier other
          where other.id <> new.id
            and lower(btrim(other.name, E' \\t\\n\\r\\u00a0') collate "C")
              = lower(btrim(new.name, E' \\t\\n\\r\\u00a0') collate "C"))
        """,
    ),
    db_rules.on_insert(
      "product_name_is_new_2",
      "product",
      """
        not exists (
          select 1 from product other
          where other.id <> new.id
            and lower(btrim(other.name, E' \\t\\n\\r\\u00a0') collate "C")
              = lower(btrim(new.name, E' \\t\\n\\r\\u00a0') collate "C"))
        """,
    ),
    db_rules.on_insert(
      "order_is_new_2",
      "purchase_order",
      """
        not exists (
          select 1 from purchase_order other
          where other.supplier_id = new.supplier_id and other.id <> new.id
            and lower(btrim(other.reference, E' \\t\\n\\r\\u00a0') collate "C")
              = lower(btrim(new.reference, E' \\t\\n\\r\\u00a0') collate "C"))
        """,
    ),
    db_rules.on_insert(
      "delivery_is_new_2",
      "delivery",
      """
        not exists (
          select 1 from delivery other
          where other.supplier_id = new.supplier_id and other.id <> new.id
            and lower(btrim(other.packing_slip, E' \\t\\n\\r\\u00a0') collate "C")
              = lower(btrim(new.packing_slip, E' \\t\\n\\r\\u00a0') collate "C"))
        """,
    ),
    db_rules.on_insert(
      "return_is_new_2",
      "goods_return",
      """
        not exists (
          select 1 from goods_return other
          where other.supplier_id = new.supplier_id and other.id <> new.id
            and lower(btrim(other.reference, E' \\t\\n\\r\\u00a0') collate "C")
              = lower(btrim(new.reference, E' \\t\\n\\r\\u00a0') collate "C"))
        """,
    ),
    db_rules.on_insert(
      "invoice_is_new_2",
      "invoice",
      """
        not exists (
          select 1 from invoice other
          where other.supplier_id = new.supplier_id and other.id <> new.id
            and lower(btrim(other.number, E' \\t\\n\\r\\u00a0') collate "C")
              = lower(btrim(new.number, E' \\t\\n\\r\\u00a0') collate "C"))
        """,
    ),
    db_rules.on_insert(
      "closure_is_new_2",
      "closure",
      """
        not exists (
          select 1 from closure other
          where other.supplier_id = new.supplier_id and other.id <> new.id
            and lower(btrim(other.reference, E' \\t\\n\\r\\u00a0') collate "C")
              = lower(btrim(new.reference, E' \\t\\n\\r\\u00a0') collate "C"))
        """,
    ),
    db_rules.on_insert(
      "offer_is_new_2",
      "offer",
      """
        not exists (
          select 1 from offer other
          where other.supplier_id = new.supplier_id and other.starts_on = new.starts_on
            and other.id <> new.id
            and lower(btrim(other.name, E' \\t\\n\\r\\u00a0') collate "C")
              = lower(btrim(new.name, E' \\t\\n\\r\\u00a0') collate "C"))
        """,
    ),
    db_rules.on_update(
      "offer_stays_distinct_2",
      "offer",
      """
        (new.starts_on = old.starts_on
          and lower(btrim(new.name, E' \\t\\n\\r\\u00a0') collate "C")
            = lower(btrim(old.name, E' \\t\\n\\r\\u00a0') collate "C"))
        or not exists (
          select 1 from offer other
          where other.supplier_id = new.supplier_id and other.starts_on = new.starts_on
            and other.id <> new.id
            and lower(btrim(other.name, E' \\t\\n\\r\\u00a0') collate "C")
              = lower(btrim(new.name, E' \\t\\n\\r\\u00a0') collate "C"))
        """,
    ),
    db_rules.drop("supplier_name_is_new"),
    db_rules.drop("product_name_is_new"),
    db_rules.drop("order_is_new"),
    db_rules.drop("delivery_is_new"),
    db_rules.drop("return_is_new"),
    db_rules.drop("invoice_is_new"),
    db_rules.drop("offer_is_new"),
    db_rules.drop("offer_stays_distinct"),
    // The indexes hold the old keys, so they go with the function, and are built again.
    db.step(
      "trim_name_keys",
      """
        drop index closure_is_new;
        drop function name_key cascade;
        create function name_key(name text) returns text language sql immutable
          return lower(btrim(name, E' \\t\\n\\r\\u00a0') collate "C");
        create index on supplier (name_key(name));
        create index on product (name_key(name));
        create index on purchase_order (supplier_id, name_key(reference));
        create index on delivery (supplier_id, name_key(packing_slip));
        create index on goods_return (supplier_id, name_key(reference));
        create index on invoice (supplier_id, name_key(number));
        create index on closure (supplier_id, name_key(reference))
        """,
    ),
  ]
}
