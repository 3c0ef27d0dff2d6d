// When the gifts that are owed were earned, and which of them are late.
import json { Json }
import sql { Row }
import time { Date }
import server/db { Tx }
import server/row_ids { Id }
import ./access { Employee, Offers }
import ./ledger { Ledger }
import ./order_lines
import ./terms { Offer, Tally, is_by }

// The paid boxes that came under an offer on one day, less those that went back.
pub data Change is Row { offer_id: Id<Offers>, day: Date, boxes: Int }

// Each offer's changes, oldest first.
pub type Changes = Map<Id<Offers>, List<Change>>

pub fn load_changes(employee: Employee, edit tx: Tx, offers: [Id<Offers>]) -> Changes {
  changes = tx.all<Change>("""
    select order_line.offer_id, moved.dated as day, sum(moved.boxes) as boxes
    from {access.order_lines(employee)}
    join (select * from {order_lines.movements(employee)}) moved
      on moved.order_line_id = order_line.id
    where order_line.offer_id = any({offers})
    group by order_line.offer_id, moved.dated order by moved.dated
    """)
  changes.group_by(change => change.offer_id)
}

pub data Due is Json { earned_on: Date, due_on: Date, boxes: Size }

pub data Schedule is Json { due: List<Due>, overdue: Size }

// For the offer at that position. If it's owed anything, `changes` has to have it.
pub fn Schedule.of(books: Ledger, at: Size, changes: Changes, as_of: Date) -> Schedule {
  claim result.due.sum(gifts => gifts.boxes) == books.owed_by(at)

  // A supplier isn't chased for a box until the day after it's due, and none is forgotten then.
  claim result.overdue
    == result.due.sum(gifts => if is_by(as_of, gifts.due_on) { 0 } else { gifts.boxes })

  (tally, owed) = (books.tallies[at], books.standing(at).owed)
  if owed == 0 { return Schedule { due: [], overdue: 0 } }

  due = newest_gifts(tally, changes[tally.offer.id], owed)
  Schedule { due, overdue: due.sum(gifts => if gifts.due_on < as_of { gifts.boxes } else { 0 }) }
}

// The boxes that were kept once the first `days` changes had been made.
spec fn kept_after(changes: [Change], days: Int) -> Int {
  if 0 <= days <= changes.size { max(changes[..days].sum(change => change.boxes), 0) } else { 0 }
}

spec fn earns(offer: Offer, boxes: Int) -> Int { boxes / offer.buy * offer.get }

// These gifts follow `older` others. None of them was earned before that change, and all of them
// have been at the end of every day since.
spec fn is_earned_at(offer: Offer, changes: [Change], at: Int, older: Int, gifts: Due) -> Bool {
  0 <= at < changes.size
    and gifts.earned_on == changes[at].day
    and earns(offer, kept_after(changes, at)) <= older
    and every later in at..changes.size {
      earns(offer, kept_after(changes, later + 1)) >= older + gifts.boxes
    }
}

// Returns the last `owed` gifts that the offer earned, oldest first.
fn newest_gifts(tally: Tally, changes: [Change], owed: Size) -> List<Due> {
  require changes.sum(change => change.boxes) == tally.kept and owed <= tally.earned()
  spec covered = tally.gifts_earned() - owed
  claim result.sum(gifts => gifts.boxes) == owed
  claim every gifts in result { gifts.due_on == tally.offer.due_on(gifts.earned_on) }
  claim every entry, gifts in result {
    any at in 0..changes.size {
      is_earned_at(
        tally.offer,
        changes,
        at,
        covered + result[..entry].sum(each => each.boxes),
        gifts,
      )
    }
  }

  lasting = lasting_boxes(changes)
  var due = List<Due>(), passed = tally.earned() - owed
  for at, change in changes {
    invariant passed == covered + due.sum(gifts => gifts.boxes)
    invariant passed == max(covered, earns(tally.offer, if at == 0 { 0 } else { lasting[at - 1] }))
    invariant every entry, gifts in due {
      any day in 0..changes.size {
        is_earned_at(
          tally.offer,
          changes,
          day,
          covered + due[..entry].sum(each => each.boxes),
          gifts,
        )
      }
    }

    earned = tally.offer.earned_by(lasting[at])
    proof if at > 0 { more_earns_more(tally.offer, lasting[at - 1], lasting[at]) }
    if earned > passed {
      due_on = tally.offer.due_on(change.day)
      gifts = Due { earned_on: change.day, due_on, boxes: earned - passed }
      prove every later in at..changes.size {
        earns(tally.offer, kept_after(changes, later + 1)) >= earned
      } by {
        more_earns_more(tally.offer, lasting[at], kept_after(changes, later + 1))
      }

      prove is_earned_at(tally.offer, changes, at, passed, gifts)
      due.push(gifts)
      passed = earned
    }
  }

  due
}

proof fn more_earns_more(offer: Offer, fewer: Int, more: Int) {
  require 0 <= fewer <= more
  claim earns(offer, fewer) <= earns(offer, more)
}

// For each change, returns the fewest boxes that were kept at the end of its day or any later one.
// An old return may be dated before its boxes came, so a day's count can be below zero, and then no
// box has lasted.
fn lasting_boxes(changes: [Change]) -> List<Size> {
  claim result.size == changes.size and lasts_from(changes, result, 0)

  var kept = changes.sum(change => change.boxes), fewest = kept
  var lasting: List<Size> = List.filled(changes.size, 0)
  for at, change in reverse changes {
    invariant lasting.size == changes.size and lasts_from(changes, lasting, at)
    invariant kept == changes[..at].sum(each => each.boxes)
    invariant if at < changes.size { max(fewest, 0) == lasting[at] } else { fewest == kept }

    fewest = min(fewest, kept)
    lasting[at] = max(fewest, 0)
    kept -= change.boxes
  }

  lasting
}

spec fn lasts_from(changes: [Change], lasting: [Size], first: Size) -> Bool {
  every at in first..lasting.size {
    kept = kept_after(changes, at + 1)
    lasting[at] == if at + 1 < lasting.size { min(kept, lasting[at + 1]) } else { kept }
      and every later in at..lasting.size { lasting[at] <= kept_after(changes, later + 1) }
  }
}
