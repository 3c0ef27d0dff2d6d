// Runs generated histories with overlapping offers through the server. After each step it reads the
// offers' statements, and checks the rules in NOTES.md for where a line may be. It shares no code
// with the server.
import json { Json }
import keys
import server/scenarios
import ./office {
  Closing, Deal, Gift, Parcel, SentBack, acme, add_offer, boxes_of, cancel, close, deliver, manager,
  medium, order_body, picked, put_under, send_back, small, with_office,
}

with scenarios
with Keys, KeyChecks = office.keys()

type Few = Int where 1 <= it <= 7
type Pick = Int where 0 <= it <= 5
type Day = Int where 1 <= it <= 3
type Glove = Int where small <= it <= medium

type Product = Int where 1 <= it <= 3

// There are up to three offers at a time.
type Slot = Int where 1 <= it <= 3

// What the offers give. With `different`, there's no doubt which offer a gift was for.
type Gifts = different | same | overlapping

fn Gifts.of(self, slot: Slot) -> List<Int> {
  match self {
    :different => [slot]
    :same => [small, medium]
    :overlapping => [slot, slot % 3 + 1]
  }
}

type SetSize = Int where 1 <= it <= 14
data Terms { buy: SetSize, get: Few, last_day: Day = 3, only: Glove? = none }

type Step =
  | place(Glove, Few, Day)
  | delete_order(Pick)
  | give_up(Pick, Pick)
  | set_offer(Slot, Terms)
  | delete_offer(Slot)
  | receive(Pick, Few)
  | return_paid(Pick, Few)
  | receive_free(Product, Few, Day, is_named: Bool)
  | put_under(Pick, Slot)
  | close(Slot)
  | delete_closure

type Steps = List<Step> where it.size <= 14

data Line is Json {
  id: Int,
  order_id: Int,
  product_id: Int,
  placed_on: Text,
  kept: Int,
  backordered: Int,
}

data Statement is Json {
  id: Int,
  starts_on: Text,
  ends_on: Text,
  buy: Int,
  get: Int,
  product_ids: List<Int>,
  gift_ids: List<Int>,
  received: Int,
  closed: Int,
  purchases: List<Line>,
}

fn Statement.covers(self, line: Line) -> Bool {
  @product_ids.has(line.product_id) and @starts_on <= line.placed_on <= @ends_on
}

fn Statement.earned_by(self, lines: [Line]) -> Int {
  lines.sum(line => line.kept + line.backordered) / @buy * @get
}

fn Statement.has(self, line: Int) -> Bool { @purchases.any(each => each.id == line) }

// The oldest lines, as many as it takes for their kept boxes to earn the gifts that have arrived
// or are closed.
fn Statement.needed(self) -> List<Line> {
  var needed = List<Line>()
  for line in @purchases.sorted_by(line => (line.placed_on[..], line.id)) {
    if needed.sum(each => each.kept) / @buy * @get < @received + @closed { needed.push(line) }
  }

  needed
}

data Free { product: Int, boxes: Int, on: Text, named: Int? }

fn Free.may_settle(self, offer: Statement) -> Bool {
  offer.gift_ids.has(@product)
    and if @named is none {
      offer.purchases.any(line => line.placed_on <= @on)
    } else {
      @named == offer.id
    }
}

data History {
  gifts: Gifts,
  offers: Map<Int, Int> = Map(),  // By slot.
  free: List<Free> = [],
  lines: List<Line> = [],            // As they were ordered.
  put_under: Map<Int, Int> = Map(),  // The manager's choice of offer, by line.
  closures: List<Int> = [],
}

fn History.statements(self) -> List<Statement> {
  @offers.map((_, id) => json.decode<Statement>(manager().get("/offers/{id}").body))
}

// Returns true if an order, a cancellation or an offer was entered, corrected or deleted.
fn History.take_step(edit self, step: Step, number: Int) -> Bool {
  match step {
    :place(product, boxes, day) => {
      body = order_body("PO-{number}", acme, "2027-01-0{day}", [(product, boxes)])
      @lines.push(json.decode<Line>(manager().post("/orders", body).json_at("lines.0")))
      return true
    }
    :delete_order(pick) => if copy picked(@lines, pick) is some(line) {
      if manager().delete("/orders/{line.order_id}").status() == 409 { return false }
      @lines.retain(each => each.id != line.id)
      _ = @put_under.swap_remove(line.id)
      return true
    }
    :give_up(pick, boxes) => if picked(@lines, pick) is some(line) {
      return cancel(line.id, boxes).status() != 409
    }
    :set_offer(slot, terms) => {
      deal = Deal {
        name: "Offer {slot}",
        ends_on: "2027-01-0{terms.last_day}",
        buy: terms.buy,
        get: terms.get,
        product_ids: if terms.only is some(glove) { [glove] } else { [small, medium] },
        gift_ids: @gifts.of(slot),
      }

      if @offers.get(slot) is some(id) {
        expect manager().put("/offers/{id}", json.encode(deal)).status() == 200
      } else {
        @offers[slot] = add_offer(deal)
      }

      return true
    }
    :delete_offer(slot) => if @offers.get(slot) is some(id) {
      has_closure = manager().get("/offers/{id}").int_at("closed") > 0
      expect manager().delete("/offers/{id}").status() == if has_closure { 409 } else { 204 }
      if has_closure { return false }
      _ = @offers.swap_remove(slot)
      for edit free in @free {
        if free.named == id { free.named = none }
      }

      return true
    }
    :receive(pick, boxes) => if picked(@lines, pick) is some(line) {
      _ = deliver(Parcel { packing_slip: "N-{number}", paid: [boxes_of(line.id, boxes)] })
    }
    :return_paid(pick, boxes) => if picked(@lines, pick) is some(line) {
      _ = send_back(SentBack { reference: "N-{number}", paid: [boxes_of(line.id, boxes)] })
    }
    :receive_free(product_id, boxes, day, is_named) => {
      giver = @offers.keys().first_where(slot => @gifts.of(slot).has(product_id))
      offer_id = if is_named and giver is some(slot) { @offers.get(slot) } else { none }
      parcel = Parcel {
        packing_slip: "N-{number}",
        delivered_on: "2027-01-0{day}",
        free: [Gift { product_id, boxes, offer_id }],
      }

      expect deliver(parcel).status() == 201
      @free.push(Free { product: product_id, boxes, on: parcel.delivered_on, named: offer_id })
    }
    :put_under(pick, slot) => if picked(@lines, pick) is some(line)
        and @offers.get(slot) is some(offer) {
      if put_under(manager(), offer, line.id).status() != 400 { @put_under[line.id] = offer }
    }
    :close(slot) => if @offers.get(slot) is some(offer_id) {
      reply = close(Closing { offer_id, reference: "N-{number}" })
      if reply.status() != 409 { @closures.push(reply.int_at("id")) }
    }
    :delete_closure => if @closures.pop() is some(id) {
      expect manager().delete("/closures/{id}").status() == 204
    }
  }

  false
}

// A line stays where the manager put it, while that offer covers it.
fn History.check_managers_lines(edit self, offers: [Statement]) {
  for line in @lines {
    id = @put_under.get(line.id) else continue
    if offers.first_where(each => each.id == id) is some(offer) and offer.covers(line) {
      expect offer.has(line.id)
    } else {
      _ = @put_under.swap_remove(line.id)
    }
  }
}

// No offer could earn more in all by taking the movable lines that it covers.
fn History.check_nothing_is_hidden(self, offers: [Statement]) {
  movable = offers.flat_map(offer => {
    offer.purchases.filter(line => not @put_under.has(line.id) and not offer.needed().has(line))
  })

  for taker in offers {
    taken = movable.filter(line => taker.covers(line))
    total = offers.sum(offer => {
      left = offer.purchases.filter(line => not taken.has(line))
      offer.earned_by(if offer.id == taker.id { left + taken } else { left })
    })

    expect total <= offers.sum(offer => offer.earned_by(offer.purchases))
  }
}

// The most free boxes that could each be paired with a gift that these purchases earn, and that
// isn't closed. For any group of the offers, it's at most their gifts plus the boxes that could go
// to the others, and the smallest such limit can always be reached (the max-flow min-cut theorem).
fn History.most_gifts_earned(self, offers: [Statement]) -> Int {
  limits = List.filled_by(1 << offers.size, group => {
    var earned = 0, others = List<Statement>()
    for at, offer in offers {
      if (group >> at) % 2 == 1 {
        earned += max(offer.earned_by(offer.purchases) - offer.closed, 0)
      } else {
        others.push(offer)
      }
    }

    earned
      + @free.filter(free => others.any(offer => free.may_settle(offer))).sum(free => free.boxes)
  })

  limits.min() else panic("there's always the empty group")
}

fn History.check_nothing_is_claimed_twice(self, before: [Statement], after: [Statement]) {
  lines = after.flat_map(offer => copy offer.purchases)
  var unmoved = List<Statement>()
  for offer in after {
    earlier = before.first_where(each => each.id == offer.id) else continue
    had = lines.filter(line => earlier.has(line.id) and offer.covers(line))
    unmoved.push(Statement { ..offer, purchases: had })

    // An offer still earns the gifts that were surely its own, as far as the lines that it had can.
    named = @free.filter(free => free.named == offer.id).sum(free => free.boxes)
    its_own = if @gifts is :different { earlier.received } else { named }
    expect offer.earned_by(offer.purchases) >= min(its_own + offer.closed, offer.earned_by(had))
  }

  // The other gifts may now count toward another offer, but no fewer of them are earned.
  expect after.sum(offer => min(offer.received, offer.earned_by(offer.purchases)))
    >= @most_gifts_earned(unmoved)
}

fn History.check_nothing_moved(self, before: [Statement], after: [Statement]) {
  for line in @lines.filter(line => not @put_under.has(line.id)) {
    expect after.map(offer => offer.has(line.id)) == before.map(offer => offer.has(line.id))
  }
}

fn check_history(gifts: Gifts, steps: [Step]) {
  with_office(_ => {
    var history = History { gifts }, before = List<Statement>()
    for number, step in steps {
      looks_again = history.take_step(step, number)
      after = history.statements()
      history.check_managers_lines(after)
      if looks_again {
        history.check_nothing_is_hidden(after)
        history.check_nothing_is_claimed_twice(before, after)
      } else {
        history.check_nothing_moved(before, after)
      }

      before = after
    }
  })
}

test "no history leaves a gift hidden, a box claimed twice or a manager's line moved" (
  steps: Steps,
) {
  set_time_limit(5m)

  // Begin with offers that compete, so that a short history has something to move.
  opening: List<Step> = [
    :set_offer(1, Terms { buy: 5, get: 1 }),
    :set_offer(2, Terms { buy: 12, get: 4 }),
    :place(small, 3, 2),
  ]

  check_history(:different, opening + steps)
}

test "no history moves the lines that earned a closed gift" (gifts: Gifts, steps: Steps) {
  set_time_limit(5m)
  opening: List<Step> = [
    :set_offer(1, Terms { buy: 5, get: 2 }),
    :place(small, 5, 2),
    :receive(0, 5),
    :close(1),
    :set_offer(2, Terms { buy: 7, get: 4 }),
  ]

  check_history(gifts, opening + steps)
}

// The first offer has the gift, ahead of its backorders. Once a move lets the second expect one,
// the gift counts toward that, since its first order is older.
fn before_gift_changes_offer() -> List<Step> {
  [
    :set_offer(1, Terms { buy: 5, get: 1, only: small }),
    :set_offer(2, Terms { buy: 11, get: 3 }),
    :set_offer(3, Terms { buy: 7, get: 1, only: medium }),
    :place(medium, 3, 1),
    :place(small, 5, 2),
    :receive_free(medium, 1, 3, false),
    :place(medium, 7, 2),
  ]
}

test "no history of offers that give the same products claims a box twice" (steps: Steps) {
  set_time_limit(5m)
  check_history(:same, before_gift_changes_offer() + steps)
}

test "no history of offers that share some of their gifts claims a box twice" (steps: Steps) {
  set_time_limit(5m)
  check_history(:overlapping, before_gift_changes_offer() + steps)
}

test "one more box is enough for a move to change the gift's offer" {
  with_office(_ => {
    var history = History { gifts: :same }
    for number, step in before_gift_changes_offer() { _ = history.take_step(step, number) }
    expect history.statements().map(offer => (offer.purchases.size, offer.received))
      == [(1, 1), (1, 0), (1, 0)]

    _ = history.take_step(:place(medium, 1, 3), 9)
    expect history.statements().map(offer => (offer.purchases.size, offer.received))
      == [(1, 0), (3, 1), (0, 0)]
  })
}

test "deleting an order leaves both gifts earned, though one offer could take either" {
  check_history(:overlapping, [
    :set_offer(1, Terms { buy: 5, get: 1 }),
    :set_offer(2, Terms { buy: 12, get: 4 }),
    :place(small, 3, 2),
    :set_offer(2, Terms { buy: 14, get: 2 }),
    :place(small, 7, 2),
    :receive_free(small, 1, 3, false),
    :receive_free(medium, 1, 3, false),
    :place(medium, 6, 1),
    :set_offer(3, Terms { buy: 1, get: 1, last_day: 2 }),
    :put_under(1, 3),
    :delete_order(0),
  ])
}
