// The suppliers that the office buys from.
import error
import json { Json }
import sql { Row }
import server/db { Tx }
import server/http { Created }
import server/row_ids { Id }
import server/verbs { Verbs }
import ./access { Employee, Suppliers }
import ./fields { Name }

pub fn add_routes(edit router: http.Router<Text>) { router.change("POST /suppliers", add_supplier) }

data Named is Json { name: Name }
data Supplier is Json, Row { id: Id<Suppliers>, name: Text }

fn add_supplier(employee: Employee, edit tx: Tx, new: Named) -> Created<Supplier> {
  added = tx.execute_one<Supplier>("""
    insert into {access.editable_suppliers(employee)} (name) values ({new.name})
    on conflict (name) do nothing returning *
    """)
  Created(added else fail error.conflict("a supplier has that name", code: "name_taken"))
}
