// What suppliers' offers have earned and what they've sent. None of this is saved, so it can't go
// stale when a record is added late, corrected or deleted.
import sql
import server/db { Tx }
import server/row_ids { Id }
import ./access { Employee, FreeLines, Offers, Suppliers }
import ./matching { FreeLine, Matching }
import ./order_lines
import ./standing { Standing }
import ./terms { Tally }

pub type Ledger {
  pub readonly tallies: List<Tally>,
  pub readonly free_lines: List<FreeLine>,
  pub readonly matching: Matching,
}
  claim @matching.accounts_for(@tallies, @free_lines)
  claim every offer in 0..@tallies.size { @matching.is_done_with(@tallies, @free_lines, offer) }

pub fn Ledger.of(take tallies: List<Tally>, take lines: List<FreeLine>) -> Ledger {
  claim result.tallies == tallies and result.free_lines == lines

  Ledger { matching: matching.match_up(tallies, lines), tallies, free_lines: lines }
}

pub fn free_lines(employee: Employee) -> sql.Rows<FreeLine> {
  """
    select free_line.*, delivery.supplier_id, delivery.delivered_on,
      free_line.boxes - sent_back.boxes as kept
    from {access.free_lines(employee)}
    join {access.deliveries(employee)} on delivery.id = free_line.delivery_id
    cross join lateral (
      select coalesce(sum(free_return.boxes), 0) as boxes from {access.free_returns(employee)}
      where free_line_id = free_line.id) sent_back
    """
}

// Loads one supplier's ledger, or with none, every supplier's.
pub fn load(employee: Employee, edit tx: Tx, supplier: Id<Suppliers>?) -> Ledger {
  // The boxes that earn are just those that the query counted. No free line is added to them.
  claim if succeeds {
    any Tx.all<Tally>(_, _) returned counted { result.tallies == counted }
  }

  var offers = order_lines.tallies(employee), free = free_lines(employee)
  if supplier is some(id) {
    offers = offers.where("supplier_id = {id}")
    free = free.where("supplier_id = {id}")
  }

  // An offer with fewer gifts to choose from goes first, or one that would be content with another
  // size could take the only box that settles it. After that, the oldest debt is paid first.
  tallies =
    tx.all<Tally>("select * from {offers} order by cardinality(gift_ids), first_ordered_on, id")
  lines = tx.all<FreeLine>("select * from {free} order by delivered_on, id")
  Ledger.of(tallies, lines)
}

pub fn Ledger.position(self, offer: Id<Offers>) -> Size {
  claim result < @tallies.size and @tallies[result].offer.id == offer

  @tallies.find_where(tally => tally.offer.id == offer) else panic("its supplier was loaded")
}

pub fn Ledger.standing(self, at: Size) -> Standing {
  // What an offer has earned comes from its paid boxes alone, however many free ones have arrived.
  claim result.earned == @tallies[at].gifts_earned()
  claim result.owed == @owed_by(at)

  Standing.of(@tallies[at], @matching.received[at])
}

// An offer's id is its table's primary key, so this is true of any ledger that's loaded.
pub spec fn Ledger.lists_offers_once(self) -> Bool {
  every at in 0..@tallies.size {
    every earlier in 0..at { @tallies[earlier].offer.id != @tallies[at].offer.id }
  }
}

pub spec fn Ledger.gifts_earned(self) -> Int {
  range_list(0, @tallies.size).sum(at => @tallies[at].gifts_earned())
}

pub spec fn Ledger.owed_by(self, at: Int) -> Int {
  max(@tallies[at].gifts_earned() - @matching.received[at], 0)
}

pub fn Ledger.boxes_owed(self) -> Int {
  // One offer's surplus never hides another's debt.
  claim result == range_list(0, @tallies.size).sum(at => @owed_by(at))

  List.filled_by(@tallies.size, at => @standing(at).owed).sum()
}

pub spec fn Ledger.shows(self, offer: Id<Offers>, received: Int) -> Bool {
  any at, tally in @tallies {
    tally.offer.id == offer and @matching.received[at] == received
  }
}

// The free boxes that have arrived and are earned, counting backorders.
pub fn Ledger.gifts_backed(self) -> Size {
  claim result == range_list(0, @tallies.size).sum(at => {
    tally = @tallies[at]
    min(
      @matching.received[at],
      (tally.kept + tally.backordered) / tally.offer.buy * tally.offer.get,
    )
  })

  List
    .filled_by(
      @tallies.size,
      at => min(@matching.received[at], @tallies[at].earned_with_backorders()),
    )
    .sum()
}

// The ledger as it would be if these boxes were sent back.
pub fn Ledger.without(self, paid: Map<Id<Offers>, Int>, free: Map<Id<FreeLines>, Int>) -> Ledger {
  claim result.tallies.size == @tallies.size and result.free_lines.size == @free_lines.size
  claim every at, left in result.tallies {
    left.kept + (paid.get(left.offer.id) else 0) == @tallies[at].kept
      and Tally { ..left, kept: @tallies[at].kept } == @tallies[at]
  }

  claim every at, left in result.free_lines {
    left.kept + (free.get(left.id) else 0) == @free_lines[at].kept
      and FreeLine { ..left, kept: @free_lines[at].kept } == @free_lines[at]
  }

  Ledger.of(
    @tallies.map(tally => Tally { ..tally, kept: tally.kept - (paid.get(tally.offer.id) else 0) }),
    @free_lines.map(line => FreeLine { ..line, kept: line.kept - (free.get(line.id) else 0) }),
  )
}
