// Only the manager may correct a date or delete a delivery if an offer would then stop earning a
// gift that's received or closed. Its boxes would be free to earn a second gift elsewhere.
import error
import server/db { Tx }
import server/row_ids { Id }
import ./access { Deliveries, Employee, Offers, Suppliers }
import ./ledger { Ledger }
import ./matching { Match }

// Ends one of those changes, and undoes it by failing. `before` is what `save_settled` returned.
pub fn check(
  employee: Employee,
  edit tx: Tx,
  supplier: Id<Suppliers>,
  before: Ledger,
  deleted: Id<Deliveries>?,
) {
  // An assistant's change is judged by the books as they are now.
  claim if succeeds and employee.role < Int(access.Role.manager) {
    any offer_losing_gift(earlier, later, left_out) returned none {
      earlier == before and left_out == deleted and ledger.load(supplier: supplier) returned later
    }
  }

  claim if employee.role >= Int(access.Role.manager) { succeeds }

  if access.is_manager(employee) { return }
  if offer_losing_gift(before, ledger.load(employee, edit tx, supplier), deleted) is some(offer) {
    fail error.conflict(
      "offer {offer.value} would stop earning a received or closed gift, so a manager has to do this",
      code: "gift_received",
    )
  }
}

// The check passed for this caller, on the books that were saved for the same supplier.
pub spec fn was_checked(employee: Employee, deleted: Id<Deliveries>?) -> Bool {
  any check(caller, _, supplier, before, left_out) returned _ {
    caller.role == employee.role
      and left_out == deleted
      and ledger.save_settled(supplier: supplier) returned before
  }
}

// The offer's gifts that it has earned, and that are received or closed.
spec fn earned_and_resolved(books: Ledger, at: Int) -> Int {
  tally = books.tallies[at]
  min(tally.gifts_earned(), books.matching.received[at] + tally.closed)
}

// Those of the matched boxes that are the offer's, and that came in the delivery.
spec fn brought(books: Ledger, matches: [Match], at: Int, delivery: Id<Deliveries>?) -> Int {
  matches.sum(pair => {
    is_its_own = books.free_lines.get(pair.line) is some(line) and line.delivery_id == delivery
    if pair.offer == at and is_its_own { pair.boxes } else { 0 }
  })
}

// Returns an offer that has stopped earning a gift which was received or closed. Those that the
// deleted delivery brought don't count.
fn offer_losing_gift(before: Ledger, after: Ledger, deleted: Id<Deliveries>?) -> Id<Offers>? {
  // Each offer still earns them, wherever its boxes went.
  claim if result is none {
    every at, tally in before.tallies {
      any left in after.tallies {
        left.offer.id == tally.offer.id
          and left.gifts_earned()
            >= earned_and_resolved(before, at)
              - brought(before, before.matching.matches, at, deleted)
      }
    }
  }

  // Nobody is stopped unless the offer would stop earning one.
  claim if result is some(offer) {
    any at, tally in before.tallies {
      tally.offer.id == offer and any left in after.tallies {
        left.offer.id == offer and left.gifts_earned() < earned_and_resolved(before, at)
      }
    }
  }

  own = before.matching.matches_for_earned_gifts(before.tallies)
    .filter(pair => before.free_lines[pair.line].delivery_id == deleted)
  for at, tally in before.tallies {
    left_out = own.sum(pair => if pair.offer == at { pair.boxes } else { 0 })
    prove left_out <= brought(before, before.matching.matches, at, deleted)
    needed = min(tally.earned(), before.matching.received[at] + tally.closed) - left_out
    if after.tallies[after.position(tally.offer.id)].earned() < needed { return tally.offer.id }
  }

  none
}
