// What suppliers' offers have earned and what they've sent. It's worked out from the records at
// each read. All that's saved is which boxes had settled which offer, just before the records last
// changed.
import sql { Row }
import server/db { Tx }
import server/row_ids { Id }
import ./access { Employee, FreeLines, Offers, Suppliers }
import ./matching { FreeLine, Match, Matching }
import ./order_lines
import ./standing { Standing }
import ./terms { Tally }

pub type Ledger {
  pub readonly tallies: List<Tally>,
  pub readonly free_lines: List<FreeLine>,
  pub readonly saved_matches: List<Match>,
  pub readonly matching: Matching,
}
  claim @matching.accounts_for(@tallies, @free_lines)
  claim @matching.only_keeps_early(@tallies, @free_lines, @saved_matches)
  claim every offer in 0..@tallies.size { @matching.is_done_with(@tallies, @free_lines, offer) }
  claim every offer in 0..@tallies.size {
    @matching.lets_keep(@tallies, @free_lines, @saved_matches, offer)
  }

pub fn Ledger.of(
  take tallies: List<Tally>,
  take lines: List<FreeLine>,
  take saved: List<Match>,
) -> Ledger {
  claim result.tallies == tallies and result.free_lines == lines
  claim result.saved_matches == saved

  Ledger {
    matching: matching.match_up(tallies, lines, saved),
    tallies,
    free_lines: lines,
    saved_matches: saved,
  }
}

pub fn free_lines(employee: Employee) -> sql.Rows<FreeLine> {
  """
    select free_line.*, delivery.supplier_id, delivery.delivered_on,
      free_line.boxes - sent_back.boxes as kept
    from {access.free_lines(employee)}
    join {access.deliveries(employee)} on delivery.id = free_line.delivery_id
    cross join lateral (
      select coalesce(sum(free_return.boxes), 0) as boxes from {access.free_returns(employee)}
      where free_line_id = free_line.id) sent_back
    """
}

// Loads one supplier's ledger, or with none, every supplier's.
pub fn load(employee: Employee, edit tx: Tx, supplier: Id<Suppliers>?) -> Ledger {
  // The boxes that earn are just those that the query counted. No free line is added to them.
  claim if succeeds {
    any Tx.all<Tally>(_, _) returned counted { result.tallies == counted }
  }

  // Postgres can take ten times as long to compile these queries as to run them.
  _ = tx.one<Text>("select set_config('jit', 'off', true)")

  var offers = order_lines.tallies(employee), free = free_lines(employee)
  if supplier is some(id) {
    offers = offers.where("supplier_id = {id}")
    free = free.where("supplier_id = {id}")
  }

  // An offer with fewer gifts to choose from goes first, or one that would be content with another
  // size could take the only box that settles it. After that, the oldest debt is paid first.
  tallies =
    tx.all<Tally>("select * from {offers} order by cardinality(gift_ids), first_ordered_on, id")
  lines = tx.all<FreeLine>("select * from {free} order by delivered_on, id")
  Ledger.of(tallies, lines, load_settled(employee, edit tx, tallies, lines))
}

data SettledGift is Row { free_line_id: Id<FreeLines>, offer_id: Id<Offers>, boxes: Size }

fn load_settled(
  employee: Employee,
  edit tx: Tx,
  tallies: [Tally],
  lines: [FreeLine],
) -> List<Match> {
  line_at = Map.of_pairs(List.filled_by(lines.size, at => (lines[at].id, at)))
  offer_at = Map.of_pairs(List.filled_by(tallies.size, at => (tallies[at].offer.id, at)))
  rows = tx.all<SettledGift>(
    "select * from {access.settled_gifts(employee)} where free_line_id = any({line_at.keys()})"
  )

  matching.in_order(rows.map(gift => {
    Match { line: line_at[gift.free_line_id], offer: offer_at[gift.offer_id], boxes: gift.boxes }
  }))
}

// Saves which boxes settle an earned gift, so that they stay with their offers, and returns the
// ledger that it read. It has to come before each change to a record that the ledger reads. So
// what's kept is just what the statements showed, and never a match from partway through a change.
pub fn save_settled(employee: Employee, edit tx: Tx, supplier: Id<Suppliers>) -> Ledger {
  claim if succeeds { load(supplier: supplier) returned result }

  books = load(employee, edit tx, supplier)
  (before, now) = (Set.of(books.saved_matches), Set.of(books.matches_to_save()))

  table = access.editable_settled_gifts(employee)
  for pair in before.difference(now) {
    gift = books.row_for(pair)
    tx.must_change(
      "delete from {table} where free_line_id = {gift.free_line_id} and offer_id = {gift.offer_id}"
    )
  }

  _ = tx.insert_all(table, now.difference(before).map(pair => books.row_for(pair)))
  books
}

fn Ledger.matches_to_save(self) -> List<Match> { @matching.matches_to_save(@tallies, @free_lines) }

fn Ledger.row_for(self, pair: Match) -> SettledGift {
  SettledGift {
    free_line_id: @free_lines[pair.line].id,
    offer_id: @tallies[pair.offer].offer.id,
    boxes: pair.boxes,
  }
}

// The line's boxes are then matched afresh.
pub fn forget_settled(employee: Employee, edit tx: Tx, line: Id<FreeLines>) {
  tx.execute("delete from {access.editable_settled_gifts(employee)} where free_line_id = {line}")
}

pub fn Ledger.position(self, offer: Id<Offers>) -> Size {
  claim result < @tallies.size and @tallies[result].offer.id == offer

  @tallies.find_where(tally => tally.offer.id == offer) else panic("its supplier was loaded")
}

pub fn Ledger.standing(self, at: Size) -> Standing {
  // What an offer has earned comes from its paid boxes alone, however many free ones have arrived.
  claim result.earned == @tallies[at].gifts_earned()
  claim result.owed == @owed_by(at)

  Standing.of(@tallies[at], @matching.received[at])
}

// An offer's id is its table's primary key, so this is true of any ledger that's loaded.
pub spec fn Ledger.lists_offers_once(self) -> Bool {
  every at in 0..@tallies.size {
    every earlier in 0..at { @tallies[earlier].offer.id != @tallies[at].offer.id }
  }
}

pub spec fn Ledger.gifts_earned(self) -> Int {
  range_list(0, @tallies.size).sum(at => @tallies[at].gifts_earned())
}

pub spec fn Ledger.owed_by(self, at: Int) -> Int {
  max(@tallies[at].gifts_earned() - @matching.received[at] - @tallies[at].closed, 0)
}

pub fn Ledger.boxes_owed(self) -> Int {
  // One offer's surplus never hides another's debt.
  claim result == range_list(0, @tallies.size).sum(at => @owed_by(at))

  List.filled_by(@tallies.size, at => @standing(at).owed).sum()
}

pub fn Ledger.offers_owed(self) -> List<Id<Offers>> {
  var owed = List<Id<Offers>>()
  for at, tally in @tallies {
    if @standing(at).owed > 0 { owed.push(tally.offer.id) }
  }

  owed
}

pub spec fn Ledger.shows(self, offer: Id<Offers>, resolved: Int) -> Bool {
  any at, tally in @tallies {
    tally.offer.id == offer and @matching.received[at] + tally.closed == resolved
  }
}

// The offer's gifts that are received or closed, whether or not it has earned them.
pub fn Ledger.resolved(self, offer: Id<Offers>) -> Size {
  claim @shows(offer, result)

  at = @position(offer)
  @matching.received[at] + @tallies[at].closed
}

// The free boxes that have arrived and are earned, counting backorders.
pub fn Ledger.gifts_backed(self) -> Size {
  claim result == range_list(0, @tallies.size).sum(at => {
    tally = @tallies[at]
    min(
      @matching.received[at],
      (tally.kept + tally.backordered) / tally.offer.buy * tally.offer.get,
    )
  })

  List
    .filled_by(
      @tallies.size,
      at => min(@matching.received[at], @tallies[at].earned_with_backorders()),
    )
    .sum()
}

// The ledger as it would be if these boxes were sent back.
pub fn Ledger.without(self, paid: Map<Id<Offers>, Int>, free: Map<Id<FreeLines>, Int>) -> Ledger {
  claim result.tallies.size == @tallies.size and result.free_lines.size == @free_lines.size
  claim every at, left in result.tallies {
    left.kept + (paid.get(left.offer.id) else 0) == @tallies[at].kept
      and Tally { ..left, kept: @tallies[at].kept } == @tallies[at]
  }

  claim every at, left in result.free_lines {
    left.kept + (free.get(left.id) else 0) == @free_lines[at].kept
      and FreeLine { ..left, kept: @free_lines[at].kept } == @free_lines[at]
  }

  Ledger.of(
    @tallies.map(tally => Tally { ..tally, kept: tally.kept - (paid.get(tally.offer.id) else 0) }),
    @free_lines.map(line => FreeLine { ..line, kept: line.kept - (free.get(line.id) else 0) }),
    @matches_to_save(),
  )
}
