// Saves which offer each order line counts toward. choice.stet picks a line's first offer, and
// division.stet moves it when another would earn more.
import error
import json { Json }
import time { Date }
import server/db { Tx }
import server/http
import server/row_ids { Id }
import server/verbs { Verbs }
import ./access { Employee, Manager, Offers, OrderLines, Suppliers }
import ./choice { Candidate }
import ./division { Lot, Move, Rival }
import ./fields { invalid }
import ./ledger
import ./order_lines { Line }
import ./terms { Offer, Tally }

pub fn add_routes(edit router: http.Router<Text>) {
  router.change("PUT /order-lines/:id/offer", move_line)
}

// Finds offers for the lines that have none, in the supplier's orders from `first` to `last`, and
// then reconsiders all of its lines.
pub fn assign_lines(
  employee: Employee,
  edit tx: Tx,
  supplier: Id<Suppliers>,
  first: Date,
  last: Date,
) {
  claim if succeeds {
    choose_first_offers(supplier: supplier, first: first, last: last) returned _
  }

  claim if succeeds {
    after choose_first_offers(_, _, _, _, _) returned _ {
      reconsider(supplier: supplier) returned _
    }
  }

  choose_first_offers(employee, edit tx, supplier, first, last)
  reconsider(employee, edit tx, supplier)
}

fn choose_first_offers(
  employee: Employee,
  edit tx: Tx,
  supplier: Id<Suppliers>,
  first: Date,
  last: Date,
) {
  tallies = tx.all<Tally>("""
    select * from {order_lines.tallies(employee)}
    where supplier_id = {supplier} and starts_on <= {last} and ends_on >= {first} order by id
    """)
  open = tx.all<Line>("""
    select * from {order_lines.all(employee)}
    where supplier_id = {supplier} and placed_on between {first} and {last} and offer_id is null
    order by placed_on, order_id, id
    """)

  var candidates = tallies.map(tally => Candidate { offer: tally.offer, boxes: tally.expected() })
  var taken = Map<Id<Offers>, List<Id<OrderLines>>>()
  for order in open.chunks_by(line => line.order_id) {
    for at, chosen in choice.choose(candidates, order) {
      offer = chosen else continue
      edit candidate =
        candidates.first_where(each => each.offer.id == offer) else panic("a candidate was chosen")
      candidate.boxes += order[at].expected()
      taken.get_or_insert(offer, []).push(order[at].id)
    }
  }

  for offer, lines in taken { set_offer(employee, edit tx, lines, offer) }
}

// Looks again at all of the supplier's offers, and moves lines to where they earn more. It has to
// follow each change to an order, a cancellation or an offer, and no other change.
pub fn reconsider(employee: Employee, edit tx: Tx, supplier: Id<Suppliers>) {
  // Each pass is told the gifts that the offers have now, with every earlier move saved.
  claim before division.make_moves(rivals, _) {
    after save_moves(_, _, _) returned _ { ledger.load returned _ }
      and last ledger.load(_, _, whose) returned books
      and whose == supplier
      and every rival in rivals { books.shows(rival.offer.id, rival.resolved) }
      and any competing(_) returned offers { rivals.map(rival => rival.offer) == offers }
  }

  // It saves just the moves that were worked out, and all of them.
  claim never uses access.editable_order_lines except [save_moves]
  claim before save_moves(_, _, moves) { last division.make_moves returned made and made == moves }
  claim if succeeds { are_moves_saved() }

  // It stops only when a pass moves nothing, unless no offers compete.
  claim if succeeds {
    competing returned [] or last division.make_moves returned []
  }

  // However many passes it takes, no fewer of the gifts that have arrived are earned.
  claim if succeeds {
    every ledger.load(_, _, _) returned earlier {
      last ledger.load returned books and books.gifts_backed() >= earlier.gifts_backed()
    }
  }

  // Only offers that overlap can exchange lines, so without any there's no history to read.
  offers = competing(
    tx.all<Offer>(
      "select * from {access.offers(employee)} where supplier_id = {supplier} order by id"
    )
  )
  if offers.is_empty() { return }

  // Moves can change the offer of a gift that hadn't settled one, and so which lines may move. Each
  // pass raises the total, so this ends.
  var lots = load_lots(employee, edit tx, offers.map(offer => offer.id)), backed = 0
  loop {
    invariant every ledger.load(_, _, _) returned earlier { earlier.gifts_backed() <= backed }

    books = ledger.load(employee, edit tx, supplier)

    // The last matching is still possible after the moves, and the ledger finds one that's as good.
    if books.gifts_backed() < backed { panic("a move left a gift that has arrived unearned") }
    backed = books.gifts_backed()

    rivals = offers.map(offer => Rival { offer, resolved: books.resolved(offer.id) })
    moves = division.make_moves(rivals, edit lots)
    if moves.is_empty() { return }
    save_moves(employee, edit tx, moves)
  }
}

spec fn are_moves_saved() -> Bool {
  after division.make_moves(_, _) returned made {
    made.is_empty() or save_moves(moves: made) returned _
  }
}

fn save_moves(employee: Employee, edit tx: Tx, moves: [Move]) {
  claim before set_offer(_, _, ids, offer) {
    any move in moves { move.line_ids == ids and move.offer_id == offer }
  }

  claim every move in moves {
    set_offer(ids: move.line_ids, offer: move.offer_id) returned _
  }

  for move in moves { set_offer(employee, edit tx, move.line_ids, move.offer_id) }
}

fn competing(all: [Offer]) -> List<Offer> {
  claim every offer in all {
    result.has(offer) == any other in all { other.id != offer.id and other.overlaps(offer) }
  }

  all.filter(offer => all.any(other => other.id != offer.id and other.overlaps(offer)))
}

fn load_lots(employee: Employee, edit tx: Tx, rivals: [Id<Offers>]) -> List<Lot> {
  tx.all<Lot>("""
    select id, line.product_id, placed_on, kept + backordered as boxes, kept,
      number - 1 as rival, is_pinned
    from (select * from {order_lines.all(employee)}) line
    join unnest({rivals}::bigint[]) with ordinality as rivals (offer_id, number) using (offer_id)
    join {access.order_lines(employee)} using (id)
    order by placed_on, id
    """)
}

pub fn release_lines(employee: Employee, edit tx: Tx, offer: Id<Offers>) {
  lines = access.editable_order_lines(employee)
  tx.execute("update {lines} set offer_id = null, is_pinned = false where offer_id = {offer}")
}

// For an offer whose terms have changed, or that has a line whose order's date has.
pub fn release_uncovered_lines(employee: Employee, edit tx: Tx, offer: Offer) {
  // A correction lets go of just the lines that the offer no longer covers.
  claim before set_offer(_, _, ids, to) {
    to is none
      and any Tx.all<Line>(_, _) returned lines {
        every id in ids {
          any line in lines { line.id == id and not line.fits(offer) }
        }
      }
  }

  lines = tx.all<Line>("select * from {order_lines.all(employee)} where offer_id = {offer.id}")
  set_offer(
    employee,
    edit tx,
    lines.filter(line => not line.fits(offer)).map(line => line.id),
    none,
  )
}

// The database refuses this for a line that the manager put under an offer which still covers it.
fn set_offer(employee: Employee, edit tx: Tx, ids: [Id<OrderLines>], offer: Id<Offers>?) {
  lines = access.editable_order_lines(employee)
  tx.execute("update {lines} set offer_id = {offer}, is_pinned = false where id = any({ids})")
}

data Placement is Json { offer_id: Id<Offers> }

// For a line that the supplier counts toward another offer than the one that was chosen. The
// service then leaves it there.
fn move_line(manager: Manager, edit tx: Tx, id: Id<OrderLines>, chosen: Placement) -> Line {
  employee = access.as_employee(manager)
  line = error.found(tx.find<Line>(order_lines.all(employee), id))
  found = tx.find<Offer>(access.offers(employee), chosen.offer_id)
  if not (found is some(offer) and line.fits(offer)) {
    fail invalid("offer_id", "it isn't an offer that covers this line")
  }

  _ = ledger.save_settled(employee, edit tx, line.supplier_id)
  lines = access.editable_order_lines(employee)
  tx.must_change(
    "update {lines} set offer_id = {chosen.offer_id}, is_pinned = true where id = {id}"
  )
  Line { ..line, offer_id: chosen.offer_id }
}
