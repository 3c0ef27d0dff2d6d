// The suppliers that the office buys from, and the products that it buys. Each size is a product
// of its own, and any supplier may sell any product.
import error
import json { Json }
import sql { Row }
import server/db { Page, Tx }
import server/http { Created }
import server/row_ids { Id }
import server/verbs { Verbs }
import ./access { Employee, Products, Suppliers }
import ./fields { Name, Paging, invalid }
import ./repeats

pub fn add_routes(edit router: http.Router<Text>) {
  router.read("GET /suppliers", list_suppliers)
  router.change("POST /suppliers", add_supplier)
  router.read("GET /products", list_products)
  router.change("POST /products", add_product)
}

data Named is Json { name: Name }
pub data Supplier is Json, Row { id: Id<Suppliers>, name: Text }
pub data Product is Json, Row { id: Id<Products>, name: Text }

fn list_suppliers(employee: Employee, paging: Paging) -> Page<Supplier> {
  db.page<Supplier>(access.suppliers(employee), "name", paging.page())
}

fn add_supplier(employee: Employee, edit tx: Tx, new: Named) -> Created<Supplier> {
  // `repeats.namesakes` says why the insert has both conditions.
  twins = repeats.namesakes(access.suppliers(employee), new.name)
  added = tx.execute_one<Supplier>("""
    insert into {access.editable_suppliers(employee)} (name) select {new.name}
    where not exists (select 1 from {twins})
    on conflict (name) do nothing returning *
    """)
  Created(added else fail error.conflict("a supplier has that name", code: "name_taken"))
}

fn list_products(employee: Employee, paging: Paging) -> Page<Product> {
  db.page<Product>(access.products(employee), "name", paging.page())
}

fn add_product(employee: Employee, edit tx: Tx, new: Named) -> Created<Product> {
  // `repeats.namesakes` says why the insert has both conditions.
  twins = repeats.namesakes(access.products(employee), new.name)
  added = tx.execute_one<Product>("""
    insert into {access.editable_products(employee)} (name) select {new.name}
    where not exists (select 1 from {twins})
    on conflict (name) do nothing returning *
    """)
  Created(added else fail error.conflict("a product has that name", code: "name_taken"))
}

// Fails with 400 unless the request's `supplier_id` names a supplier.
pub fn check_supplier(employee: Employee, edit tx: Tx, id: Id<Suppliers>) {
  if tx.find<Supplier>(access.suppliers(employee), id) is none {
    fail invalid("supplier_id", "there's no supplier {id.value}")
  }
}

// Fails with 400, naming `field`, unless each of the ids is a product's.
pub fn check_products(employee: Employee, edit tx: Tx, field: Str, ids: [Id<Products>]) {
  known = tx.all<Id<Products>>("select id from {access.products(employee)} where id = any({ids})")
  if ids.first_where(id => not known.has(id)) is some(id) {
    fail invalid(field, "there's no product {id.value}")
  }
}

// A report's query string.
pub data SupplierFilter is http.Query { supplier_id: Id<Suppliers>? = none }

// A mistyped id is refused, since an empty report would say that nothing is owed.
pub fn SupplierFilter.checked(self, employee: Employee, edit tx: Tx) -> Id<Suppliers>? {
  if @supplier_id is some(id) { check_supplier(employee, edit tx, id) }
  @supplier_id
}

pub fn suppliers_by_id(employee: Employee, edit tx: Tx) -> Map<Id<Suppliers>, Supplier> {
  Map.of(tx.all<Supplier>("select * from {access.suppliers(employee)}"), row => (row.id, copy row))
}

pub fn products_by_id(employee: Employee, edit tx: Tx) -> Map<Id<Products>, Product> {
  Map.of(tx.all<Product>("select * from {access.products(employee)}"), row => (row.id, copy row))
}
