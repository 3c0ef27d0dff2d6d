// The tables, and the rules that the database keeps whichever route writes to them.
import server/db
import server/db_rules
import server/idempotency_sql
import ./database/replaced
import ./database/rules

pub type Migrations {}

// At startup the server runs any of these that it hasn't run before. To change a table, add a step
// at the end, and never edit one that has run.
pub Migrations is db.Schema {
  steps = [
    // Another app has another id, so neither starts on the other's database.
    db.app_id("a3730c49579d0036"),
    idempotency_sql.create_table,
    db.step(
      "create_account",
      """
        create table account (
          id bigserial primary key,
          name text not null,
          role text not null,
          token_hash bytea unique);
        insert into account (name, role) values ('admin', 'manager')
        """,
    ),
    db.step(
      "create_supplier",
      "create table supplier (id bigserial primary key, name text not null unique)",
    ),
    db.step(
      "create_product",
      "create table product (id bigserial primary key, name text not null unique)",
    ),
    db.step(
      "create_order",
      """
        create table purchase_order (
          id bigserial primary key,
          supplier_id bigint not null references supplier,
          reference text not null,
          placed_on date not null,
          unique (supplier_id, reference));
        create table order_line (
          id bigserial primary key,
          order_id bigint not null references purchase_order on delete cascade,
          product_id bigint not null references product,
          ordered integer not null check (ordered > 0),
          canceled integer not null default 0 check (canceled between 0 and ordered));
        create index on order_line (order_id)
        """,
    ),
    db.step(
      "create_offer",
      """
        create table offer (
          id bigserial primary key,
          supplier_id bigint not null references supplier,
          name text not null,
          starts_on date not null,
          ends_on date not null check (ends_on >= starts_on),
          buy integer not null check (buy > 0),
          get integer not null check (get > 0),
          product_ids bigint[] not null,
          gift_ids bigint[] not null,
          unique (supplier_id, name, starts_on))
        """,
    ),
    // One column, so a line's boxes can't count toward two offers.
    db.step(
      "assign_lines",
      """
        alter table order_line add offer_id bigint references offer;
        create index on order_line (offer_id);
        create index on purchase_order (supplier_id, placed_on)
        """,
    ),
    rules.line_is_covered,
    // A free line's offer is one that somebody named. ledger.stet matches the other free lines.
    db.step(
      "create_delivery",
      """
        create table delivery (
          id bigserial primary key,
          supplier_id bigint not null references supplier,
          packing_slip text,
          delivered_on date not null,
          unique (supplier_id, packing_slip));
        create table paid_line (
          delivery_id bigint not null references delivery on delete cascade,
          order_line_id bigint not null references order_line,
          boxes integer not null check (boxes > 0),
          primary key (delivery_id, order_line_id));
        create index on paid_line (order_line_id);
        create table free_line (
          id bigserial primary key,
          delivery_id bigint not null references delivery on delete cascade,
          product_id bigint not null references product,
          offer_id bigint references offer on delete set null,
          boxes integer not null check (boxes > 0));
        create index on free_line (delivery_id);
        create index on free_line (offer_id)
        """,
    ),
    rules.delivered_once,
    db.step(
      "create_return",
      """
        create table goods_return (
          id bigserial primary key,
          supplier_id bigint not null references supplier,
          reference text,
          returned_on date not null,
          unique (supplier_id, reference));
        create table paid_return (
          return_id bigint not null references goods_return on delete cascade,
          order_line_id bigint not null references order_line,
          boxes integer not null check (boxes > 0),
          primary key (return_id, order_line_id));
        create index on paid_return (order_line_id);
        create table free_return (
          return_id bigint not null references goods_return on delete cascade,
          free_line_id bigint not null references free_line,
          boxes integer not null check (boxes > 0),
          primary key (return_id, free_line_id));
        create index on free_return (free_line_id)
        """,
    ),
    rules.paid_returned_once,
    rules.free_returned_once,
    // A line's cost is its amount and its share of the shipping and tax.
    db.step(
      "create_invoice",
      """
        create table invoice (
          id bigserial primary key,
          supplier_id bigint not null references supplier,
          number text not null,
          issued_on date not null,
          shipping_and_tax numeric(18, 2) not null,
          total numeric(18, 2) not null,
          unique (supplier_id, number));
        create table invoice_line (
          invoice_id bigint not null references invoice on delete cascade,
          order_line_id bigint not null references order_line,
          boxes integer not null,
          amount numeric(18, 2) not null,
          cost numeric(18, 2) not null,
          primary key (invoice_id, order_line_id));
        create index on invoice_line (order_line_id)
        """,
    ),
    rules.invoice_adds_up,
    rules.billed_once,
    // A pinned line is one that the manager put under its offer.
    db.step(
      "pin_lines",
      """
        alter table order_line add is_pinned boolean not null default false,
          add check (offer_id is not null or not is_pinned)
        """,
    ),
    rules.pinned_line_stays,
    // The boxes that had settled an earned gift when their supplier's records last changed. Each
    // change fills this in first, so boxes from before this step start as they were matched then.
    db.step(
      "create_settled_gift",
      """
        create table settled_gift (
          free_line_id bigint not null references free_line on delete cascade,
          offer_id bigint not null references offer on delete cascade,
          boxes integer not null check (boxes > 0),
          primary key (free_line_id, offer_id));
        create index on settled_gift (offer_id)
        """,
    ),
    replaced.index_name_keys,
    replaced.supplier_name_is_new,
    replaced.product_name_is_new,
    replaced.order_is_new,
    replaced.delivery_is_new,
    replaced.return_is_new,
    replaced.invoice_is_new,
    replaced.offer_is_new,
    replaced.offer_stays_distinct,
    db.step(
      "add_due_terms",
      """
        alter table offer
          add due_days integer not null default 30 check (due_days between 0 and 365),
          add due_from text not null default 'earned' check (due_from in ('earned', 'end'))
        """,
    ),
    // Gifts that will never come. With no credit, they're written off.
    db.step(
      "create_closure",
      """
        alter table offer add unique (id, supplier_id);
        create table closure (
          id bigserial primary key,
          supplier_id bigint not null,
          offer_id bigint not null,
          reference text not null,
          closed_on date not null,
          boxes integer not null check (boxes > 0),
          credit numeric(18, 2) check (credit >= 0),
          foreign key (offer_id, supplier_id) references offer (id, supplier_id));
        create index on closure (offer_id);
        create unique index closure_is_new on closure (supplier_id, name_key(reference))
        """,
    ),
    rules.order_stays_first,
    rules.returned_boxes_had_come,
    rules.compare_signs,
    rules.supplier_name_is_new_2,
    rules.product_name_is_new_2,
    rules.order_is_new_2,
    rules.delivery_is_new_2,
    rules.return_is_new_2,
    rules.invoice_is_new_2,
    rules.closure_is_new_2,
    rules.offer_is_new_2,
    rules.offer_stays_distinct_2,
    db_rules.drop("supplier_name_is_new"),
    db_rules.drop("product_name_is_new"),
    db_rules.drop("order_is_new"),
    db_rules.drop("delivery_is_new"),
    db_rules.drop("return_is_new"),
    db_rules.drop("invoice_is_new"),
    db_rules.drop("offer_is_new"),
    db_rules.drop("offer_stays_distinct"),
    rules.trim_name_keys,
  ]
}
