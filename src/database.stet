// The order in which the migrations run. To see what's in force, read database/tables.stet and
// database/rules.stet. What later steps have undone is in database/replaced.stet.
import server/db
import server/db_rules
import server/idempotency_sql
import ./database/replaced
import ./database/rules
import ./database/tables

pub type Migrations {}

// At startup the server runs any of these that it hasn't run before. To change a table, add a step
// at the end, and never edit one that has run. When you drop a rule, move it to replaced.stet.
pub Migrations is db.Schema {
  steps = [
    // Another app has another id, so neither starts on the other's database.
    db.app_id("a3730c49579d0036"),
    idempotency_sql.create_table,
    tables.create_account,
    tables.create_supplier,
    tables.create_product,
    tables.create_order,
    tables.create_offer,
    tables.assign_lines,
    rules.line_is_covered,
    tables.create_delivery,
    rules.delivered_once,
    tables.create_return,
    rules.paid_returned_once,
    rules.free_returned_once,
    tables.create_invoice,
    rules.invoice_adds_up,
    rules.billed_once,
    tables.pin_lines,
    rules.pinned_line_stays,
    tables.create_settled_gift,
    replaced.index_name_keys,
    replaced.supplier_name_is_new,
    replaced.product_name_is_new,
    replaced.order_is_new,
    replaced.delivery_is_new,
    replaced.return_is_new,
    replaced.invoice_is_new,
    replaced.offer_is_new,
    replaced.offer_stays_distinct,
    tables.add_due_terms,
    tables.create_closure,
    rules.order_stays_first,
    rules.returned_boxes_had_come,
    rules.compare_signs,
    rules.supplier_name_is_new_2,
    rules.product_name_is_new_2,
    rules.order_is_new_2,
    rules.delivery_is_new_2,
    rules.return_is_new_2,
    rules.invoice_is_new_2,
    rules.closure_is_new_2,
    rules.offer_is_new_2,
    rules.offer_stays_distinct_2,
    db_rules.drop("supplier_name_is_new"),
    db_rules.drop("product_name_is_new"),
    db_rules.drop("order_is_new"),
    db_rules.drop("delivery_is_new"),
    db_rules.drop("return_is_new"),
    db_rules.drop("invoice_is_new"),
    db_rules.drop("offer_is_new"),
    db_rules.drop("offer_stays_distinct"),
    rules.trim_name_keys,
  ]
}
