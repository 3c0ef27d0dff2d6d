import keys
import server/scenarios { move_clock }
import ./office {
  Deal, SentBack, add_offer, benson, boxes_of, buy, free_gloves, manager, masks, order, quarterly,
  receive, send_back, small, with_office,
}
import ./terms { january, offer }

with scenarios
with Keys, KeyChecks = office.keys()

// The offer's `due`, with an entry as "earned_on due_on boxes".
fn due_for(id: Int) -> List<Text> {
  due = json.decode<List<Due>>(manager().get("/offers/{id}").json_at("due"))
  due.map(gifts => "{gifts.earned_on} {gifts.due_on} {gifts.boxes}")
}

fn boxes_overdue(as_of: Str) -> Int { manager().get("/owed?as_of={as_of}").int_at("boxes_overdue") }

test "each gift is due 30 days after it's earned, and a free box covers the oldest" {
  with_office(ann => {
    a = add_offer(quarterly("A", 10, 1))
    line = order([(small, 30)], on: "2027-01-02")[0]
    _ = receive(line, 12, on: "2027-01-05")
    _ = receive(line, 8, on: "2027-01-20")
    _ = receive(line, 10, on: "2027-02-10")
    expect due_for(a)
      == ["2027-01-05 2027-02-04 1", "2027-01-20 2027-02-19 1", "2027-02-10 2027-03-12 1"]
    expect ann.get("/owed").json_at("offers.0.due") == ann.get("/offers/{a}").json_at("due")
    expect boxes_overdue("2027-02-19") == 1 and boxes_overdue("2027-02-20") == 2

    free_gloves(on: "2027-02-12")
    expect due_for(a) == ["2027-01-20 2027-02-19 1", "2027-02-10 2027-03-12 1"]
    expect boxes_overdue("2027-02-20") == 1
    expect ann.get("/owed?as_of=2027-02-20").int_at("offers.0.overdue") == 1
    expect ann.get("/offers/{a}?as_of=2027-02-20").int_at("overdue") == 1

    corrected = Deal { ..quarterly("A", 10, 1), due_days: 14, due_from: "end" }
    _ = manager().put("/offers/{a}", json.encode(corrected))
    expect due_for(a) == ["2027-01-20 2027-04-14 1", "2027-02-10 2027-04-14 1"]
    expect boxes_overdue("2027-04-14") == 0 and boxes_overdue("2027-04-15") == 2
  })
}

test "a return that breaks a set puts off its gift, until the set is whole for good" {
  (returned_on, due) = each(
    ("2027-01-10", "2027-02-01 2027-03-03 1"),
    ("2027-02-02", "2027-01-05 2027-02-04 1"),
    ("2027-02-01", "2027-01-05 2027-02-04 1"),  // Only the end of the day counts.
    ("2027-01-05", "2027-02-01 2027-03-03 1"),
  )
  with_office(_ => {
    a = add_offer(quarterly("A", 10, 1))
    line = order([(small, 15)], on: "2027-01-02")[0]
    _ = receive(line, 10, on: "2027-01-05")
    expect send_back(SentBack { returned_on, paid: [boxes_of(line, 3)] }).status() == 201
    _ = receive(line, 5, on: "2027-02-01")
    expect due_for(a) == [due]
  })
}

test "gifts that come due after the offer's end, or after the last date there is" {
  with_office(_ => {
    a = add_offer(Deal { get: 2, due_days: 14, due_from: "end" })
    line = order([(small, 30)])[0]
    _ = receive(line, 20, on: "2027-02-01")
    _ = receive(line, 10, on: "9999-12-20")
    expect due_for(a) == ["2027-02-01 2027-02-15 4", "9999-12-20 9999-12-31 2"]
    expect boxes_overdue("9999-12-31") == 4
  })
}

test "as_of is today unless it's given, and changes only what's overdue" {
  with_office(ann => {
    // A scene starts on 2027-03-01, at 09:00 UTC.
    _ = add_offer(Deal { ends_on: "2027-03-31", due_days: 0 })
    _ = add_offer(Deal { name: "Masks", get: 3, product_ids: [masks] })
    _ = buy([(small, 10)], on: "2027-03-01")
    _ = buy([(masks, 10)], on: "2027-01-10")
    expect ann.get("/owed").int_at("boxes_overdue") == 3
    expect ann.get("/offers/1").int_at("overdue") == 0
    move_clock(15h)
    expect ann.get("/owed").int_at("boxes_overdue") == 4
    expect ann.get("/offers/1").int_at("overdue") == 1
    expect ann.get("/owed?supplier_id={benson}&as_of=2028-01-01").int_at("boxes_overdue") == 0

    early = ann.get("/owed?as_of=1900-01-01")
    expect early.int_at("boxes_owed") == 4 and early.int_at("boxes_overdue") == 0
    expect early.json_at("offers.0.due") == ann.get("/owed").json_at("offers.0.due")
    for as_of in ["2027-02-30", "1899-12-31", "soon"] {
      expect ann.get("/owed?as_of={as_of}").status() == 400
      expect ann.get("/offers/1?as_of={as_of}").status() == 400
    }
  })
}

// ## Against the rule, gift by gift

type Few = Int where 1 <= it <= 4
type Moved = Int where -6 <= it <= 9
type Covered = Int where 0 <= it <= 5

test "a gift is earned on the first day from which its set is never short" (
  set: Few,
  get: Few,
  moved: [Moved; 8],
  covered: Covered,
) {
  changes = List.filled_by(moved.size, at => Change {
    offer_id: Id<Offers>(1),
    day: january(at + 1),
    boxes: moved[at],
  })

  counts = List.filled_by(moved.size, at => changes[..at + 1].sum(change => change.boxes))
  kept = Size.of(counts[moved.size - 1]) else return

  // The day of each box that's owed.
  var days = List<Date>()
  for gift in covered..kept / set * get {
    needed = (gift / get + 1) * set
    var first = 0
    while counts[first..].any(count => count < needed) { first += 1 }
    days.push(january(first + 1))
  }

  tally = Tally { offer: offer(1, set, get), first_ordered_on: none, kept, backordered: 0 }
  expect newest_gifts(tally, changes, days.size).map(gifts => (gifts.earned_on, Int(gifts.boxes)))
    == Set.of(days).map(day => (day, days.count(each => each == day)))
}
