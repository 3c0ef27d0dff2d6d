// Nothing in this file is in force. These migrations have run, so they have to stay as they are,
// but later ones undo them all. They compared names with only the spaces trimmed from their ends.
// `trim_name_keys` replaces the first, and each rule gives way to one whose name ends in _2.
import server/db
import server/db_rules

pub const index_name_keys = db.step(
  "index_name_keys",
  """
    create function name_key(name text) returns text language sql immutable
      return lower(btrim(name) collate "C");
    create index on supplier (name_key(name));
    create index on product (name_key(name));
    create index on purchase_order (supplier_id, name_key(reference));
    create index on delivery (supplier_id, name_key(packing_slip));
    create index on goods_return (supplier_id, name_key(reference));
    create index on invoice (supplier_id, name_key(number))
    """,
)

pub const supplier_name_is_new = db_rules.on_insert(
  "supplier_name_is_new",
  "supplier",
  """
    not exists (
      select 1 from supplier other
      where other.id <> new.id
        and lower(btrim(other.name) collate "C") = lower(btrim(new.name) collate "C"))
    """,
)

pub const product_name_is_new = db_rules.on_insert(
  "product_name_is_new",
  "product",
  """
    not exists (
      select 1 from product other
      where other.id <> new.id
        and lower(btrim(other.name) collate "C") = lower(btrim(new.name) collate "C"))
    """,
)

pub const order_is_new = db_rules.on_insert(
  "order_is_new",
  "purchase_order",
  """
    not exists (
      select 1 from purchase_order other
      where other.supplier_id = new.supplier_id and other.id <> new.id
        and lower(btrim(other.reference) collate "C")
          = lower(btrim(new.reference) collate "C"))
    """,
)

pub const delivery_is_new = db_rules.on_insert(
  "delivery_is_new",
  "delivery",
  """
    not exists (
      select 1 from delivery other
      where other.supplier_id = new.supplier_id and other.id <> new.id
        and lower(btrim(other.packing_slip) collate "C")
          = lower(btrim(new.packing_slip) collate "C"))
    """,
)

pub const return_is_new = db_rules.on_insert(
  "return_is_new",
  "goods_return",
  """
    not exists (
      select 1 from goods_return other
      where other.supplier_id = new.supplier_id and other.id <> new.id
        and lower(btrim(other.reference) collate "C")
          = lower(btrim(new.reference) collate "C"))
    """,
)

pub const invoice_is_new = db_rules.on_insert(
  "invoice_is_new",
  "invoice",
  """
    not exists (
      select 1 from invoice other
      where other.supplier_id = new.supplier_id and other.id <> new.id
        and lower(btrim(other.number) collate "C") = lower(btrim(new.number) collate "C"))
    """,
)

pub const offer_is_new = db_rules.on_insert(
  "offer_is_new",
  "offer",
  """
    not exists (
      select 1 from offer other
      where other.supplier_id = new.supplier_id and other.starts_on = new.starts_on and other.id <> new.id
        and lower(btrim(other.name) collate "C") = lower(btrim(new.name) collate "C"))
    """,
)

pub const offer_stays_distinct = db_rules.on_update(
  "offer_stays_distinct",
  "offer",
  """
    (new.starts_on = old.starts_on
      and lower(btrim(new.name) collate "C") = lower(btrim(old.name) collate "C"))
    or not exists (
      select 1 from offer other
      where other.supplier_id = new.supplier_id and other.starts_on = new.starts_on
        and other.id <> new.id
        and lower(btrim(other.name) collate "C") = lower(btrim(new.name) collate "C"))
    """,
)
