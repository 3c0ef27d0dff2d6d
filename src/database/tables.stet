// The tables as they are today. Each is followed by the migrations that added columns to it.
import server/db

pub const create_account = db.step(
  "create_account",
  """
    create table account (
      id bigserial primary key,
      name text not null,
      role text not null,
      token_hash bytea unique);
    insert into account (name, role) values ('admin', 'manager')
    """,
)

pub const create_supplier = db.step(
  "create_supplier",
  "create table supplier (id bigserial primary key, name text not null unique)",
)

pub const create_product = db.step(
  "create_product",
  "create table product (id bigserial primary key, name text not null unique)",
)

pub const create_offer = db.step(
  "create_offer",
  """
    create table offer (
      id bigserial primary key,
      supplier_id bigint not null references supplier,
      name text not null,
      starts_on date not null,
      ends_on date not null check (ends_on >= starts_on),
      buy integer not null check (buy > 0),
      get integer not null check (get > 0),
      product_ids bigint[] not null,
      gift_ids bigint[] not null,
      unique (supplier_id, name, starts_on))
    """,
)

pub const add_due_terms = db.step(
  "add_due_terms",
  """
    alter table offer
      add due_days integer not null default 30 check (due_days between 0 and 365),
      add due_from text not null default 'earned' check (due_from in ('earned', 'end'))
    """,
)

pub const create_order = db.step(
  "create_order",
  """
    create table purchase_order (
      id bigserial primary key,
      supplier_id bigint not null references supplier,
      reference text not null,
      placed_on date not null,
      unique (supplier_id, reference));
    create table order_line (
      id bigserial primary key,
      order_id bigint not null references purchase_order on delete cascade,
      product_id bigint not null references product,
      ordered integer not null check (ordered > 0),
      canceled integer not null default 0 check (canceled between 0 and ordered));
    create index on order_line (order_id)
    """,
)

// One column, so a line's boxes can't count toward two offers.
pub const assign_lines = db.step(
  "assign_lines",
  """
    alter table order_line add offer_id bigint references offer;
    create index on order_line (offer_id);
    create index on purchase_order (supplier_id, placed_on)
    """,
)

// A pinned line is one that the manager put under its offer.
pub const pin_lines = db.step(
  "pin_lines",
  """
    alter table order_line add is_pinned boolean not null default false,
      add check (offer_id is not null or not is_pinned)
    """,
)

// A free line's offer is one that somebody named. ledger.stet matches the other free lines.
pub const create_delivery = db.step(
  "create_delivery",
  """
    create table delivery (
      id bigserial primary key,
      supplier_id bigint not null references supplier,
      packing_slip text,
      delivered_on date not null,
      unique (supplier_id, packing_slip));
    create table paid_line (
      delivery_id bigint not null references delivery on delete cascade,
      order_line_id bigint not null references order_line,
      boxes integer not null check (boxes > 0),
      primary key (delivery_id, order_line_id));
    create index on paid_line (order_line_id);
    create table free_line (
      id bigserial primary key,
      delivery_id bigint not null references delivery on delete cascade,
      product_id bigint not null references product,
      offer_id bigint references offer on delete set null,
      boxes integer not null check (boxes > 0));
    create index on free_line (delivery_id);
    create index on free_line (offer_id)
    """,
)

// The boxes that had settled an earned gift when their supplier's records last changed. Each
// change fills this in first, so boxes from before this step start as they were matched then.
pub const create_settled_gift = db.step(
  "create_settled_gift",
  """
    create table settled_gift (
      free_line_id bigint not null references free_line on delete cascade,
      offer_id bigint not null references offer on delete cascade,
      boxes integer not null check (boxes > 0),
      primary key (free_line_id, offer_id));
    create index on settled_gift (offer_id)
    """,
)

pub const create_return = db.step(
  "create_return",
  """
    create table goods_return (
      id bigserial primary key,
      supplier_id bigint not null references supplier,
      reference text,
      returned_on date not null,
      unique (supplier_id, reference));
    create table paid_return (
      return_id bigint not null references goods_return on delete cascade,
      order_line_id bigint not null references order_line,
      boxes integer not null check (boxes > 0),
      primary key (return_id, order_line_id));
    create index on paid_return (order_line_id);
    create table free_return (
      return_id bigint not null references goods_return on delete cascade,
      free_line_id bigint not null references free_line,
      boxes integer not null check (boxes > 0),
      primary key (return_id, free_line_id));
    create index on free_return (free_line_id)
    """,
)

// A line's cost is its amount and its share of the shipping and tax.
pub const create_invoice = db.step(
  "create_invoice",
  """
    create table invoice (
      id bigserial primary key,
      supplier_id bigint not null references supplier,
      number text not null,
      issued_on date not null,
      shipping_and_tax numeric(18, 2) not null,
      total numeric(18, 2) not null,
      unique (supplier_id, number));
    create table invoice_line (
      invoice_id bigint not null references invoice on delete cascade,
      order_line_id bigint not null references order_line,
      boxes integer not null,
      amount numeric(18, 2) not null,
      cost numeric(18, 2) not null,
      primary key (invoice_id, order_line_id));
    create index on invoice_line (order_line_id)
    """,
)

// Gifts that will never come. With no credit, they're written off. The unique index is no longer in
// force, since `rules.closure_is_new_2` took its place.
pub const create_closure = db.step(
  "create_closure",
  """
    alter table offer add unique (id, supplier_id);
    create table closure (
      id bigserial primary key,
      supplier_id bigint not null,
      offer_id bigint not null,
      reference text not null,
      closed_on date not null,
      boxes integer not null check (boxes > 0),
      credit numeric(18, 2) check (credit >= 0),
      foreign key (offer_id, supplier_id) references offer (id, supplier_id));
    create index on closure (offer_id);
    create unique index closure_is_new on closure (supplier_id, name_key(reference))
    """,
)
