// The purchasing service of one dental office. database/ has the tables, access.stet says who may
// do what, and NOTES.md lists the rules. Any number of copies can share the database.

import cores
import keys
import settings
import system
import server/config
import server/db { Db, Tx }
import server/http
import ./access { Role }
import ./accounts
import ./catalog
import ./closures
import ./database
import ./costs
import ./invoices
import ./ledger
import ./returns
import ./owed
import ./deliveries
import ./free_lines
import ./assignments
import ./offers
import ./orders

// These are the only writes to an order's lines, apart from deleting the order. Of those that can
// change a line's offer, only the manager's `move_line` leaves it pinned.
claim never uses access.editable_order_lines except [
  orders.save_lines,
  orders.save_canceled,
  assignments.set_offer,
  assignments.release_lines,
  assignments.move_line,
]

// Only these changes make the service move a line, and each claims that it then looks for moves.
claim never uses assignments.set_offer except [
  orders.add_order,
  orders.correct_date,
  orders.delete_order,
  orders.set_canceled,
  offers.add_offer,
  offers.replace_offer,
  offers.delete_offer,
]

claim never uses assignments.release_lines except [offers.delete_offer]

// A new way to change an order or an offer has to look for moves too, before it's listed here.
claim never uses orders.save_lines except [orders.add_order]
claim never uses orders.save_canceled except [orders.set_canceled]

claim never uses access.editable_orders except [
  orders.add_order,
  orders.correct_date,
  orders.delete_order,
]

claim never uses access.editable_offers except [
  offers.add_offer,
  offers.replace_offer,
  offers.delete_offer,
]

// A new way to take back or correct a delivery has to check the returns and gifts that need its
// boxes, before it's listed here.
claim never uses access.editable_paid_lines except [deliveries.add_delivery]

claim never uses access.editable_deliveries except [
  deliveries.add_delivery,
  deliveries.delete_delivery,
]

// A new way to close a gift has to check that it's owed, before it's listed here.
claim never uses access.editable_closures except [closures.add_closure, closures.delete_closure]

// No record that the ledger reads is changed until the gifts that are settled have been saved.
claim before access.editable_offers(_) inside db.change { are_gifts_saved() }
claim before access.editable_orders(_) inside db.change { are_gifts_saved() }
claim before access.editable_order_lines(_) inside db.change { are_gifts_saved() }
claim before access.editable_deliveries(_) inside db.change { are_gifts_saved() }
claim before access.editable_paid_lines(_) inside db.change { are_gifts_saved() }
claim before access.editable_free_lines(_) inside db.change { are_gifts_saved() }
claim before access.editable_returns(_) inside db.change { are_gifts_saved() }
claim before access.editable_paid_returns(_) inside db.change { are_gifts_saved() }
claim before access.editable_free_returns(_) inside db.change { are_gifts_saved() }
claim before access.editable_closures(_) inside db.change { are_gifts_saved() }

spec fn are_gifts_saved() -> Bool { ledger.save_settled returned _ }

// Only the manager's word undoes what was saved.
claim never uses access.editable_settled_gifts except [ledger.save_settled, free_lines.name_offer]

fn add_routes(edit router: http.Router<Text>) {
  accounts.add_routes(edit router)
  catalog.add_routes(edit router)
  orders.add_routes(edit router)
  offers.add_routes(edit router)
  assignments.add_routes(edit router)
  free_lines.add_routes(edit router)
  deliveries.add_routes(edit router)
  owed.add_routes(edit router)
  returns.add_routes(edit router)
  invoices.add_routes(edit router)
  closures.add_routes(edit router)
  costs.add_routes(edit router)
  router.health("/healthz", () => true)
}

// HOSTS lists the names that the server answers to, and DATABASE_URL names the database.
fn main() {
  system.private_file_modes()  // so that this machine's other users can't read what it saves
  host = settings.host("HOST") else "127.0.0.1"
  port = settings.port("PORT") else 8080
  admin_token = Keys.get("ADMIN_TOKEN") else fail config.invalid("ADMIN_TOKEN", "it isn't set")
  if not keys.has_min_size(admin_token, 16) {
    fail config.invalid("ADMIN_TOKEN", "it's under 16 bytes, so it could be guessed")
  }

  // A report goes through the office's whole history, which can outgrow the usual CPU limit.
  http_config = http.Config { max_body: 65_536, cpu: 5s, staff_role: Int(Role.manager) }

  // Check the settings first, since a migration can't be undone.
  http_config.validate(host)

  // Transactions behave as if they ran one at a time, across all copies of the server. So what a
  // handler has checked is still true when it commits.
  var opened = db.open_from_settings(db.all_serializable())
  opened.migrate<database.Migrations>()

  // Up to four cores serve requests. They share what's created above, and the database's
  // connections. Each has its own copy of anything that's created inside this call
  // (`stet doc SERVICE.cores`).
  cores.each(config.core_count(port), _ => {
    with Db = opened {
      http.serve(
        host,
        port,
        http_config,
        request => access.sign_in(request, admin_token),
        http.json_errors,
        add_routes,
      )
    }
  })
}
