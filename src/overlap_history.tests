// Runs generated histories with overlapping offers through the server. After each step it reads the
// offers' statements, and checks the rules in NOTES.md for where a line may be. It shares no code
// with the server.
import json { Json }
import keys
import server/scenarios
import ./office {
  Deal, Gift, Parcel, SentBack, acme, add_offer, boxes_of, cancel, deliver, manager, medium,
  order_body, send_back, small, with_office,
}

with scenarios
with Keys, KeyChecks = office.keys()

type Few = Int where 1 <= it <= 7
type Pick = Int where 0 <= it <= 5
type Day = Int where 1 <= it <= 3
type Glove = Int where small <= it <= medium

// There are up to three offers, and each gives a different product. So there's no doubt which offer
// a gift was for.
type GiftProduct = Int where 1 <= it <= 3

type SetSize = Int where 1 <= it <= 14
data Terms { buy: SetSize, get: Few, last_day: Day = 3, only: Glove? = none }

type Step =
  | place(Glove, Few, Day)
  | delete_order(Pick)
  | give_up(Pick, Pick)
  | set_offer(GiftProduct, Terms)
  | delete_offer(GiftProduct)
  | receive(Pick, Few)
  | return_paid(Pick, Few)
  | receive_free(GiftProduct, Few, is_named: Bool)
  | put_under(Pick, GiftProduct)

type Steps = List<Step> where it.size <= 14

data Line is Json {
  id: Int,
  order_id: Int,
  product_id: Int,
  placed_on: Text,
  kept: Int,
  backordered: Int,
}

data Statement is Json {
  id: Int,
  starts_on: Text,
  ends_on: Text,
  buy: Int,
  get: Int,
  product_ids: List<Int>,
  received: Int,
  purchases: List<Line>,
}

fn Statement.covers(self, line: Line) -> Bool {
  @product_ids.has(line.product_id) and @starts_on <= line.placed_on <= @ends_on
}

fn Statement.earned_by(self, lines: [Line]) -> Int {
  lines.sum(line => line.kept + line.backordered) / @buy * @get
}

fn Statement.has(self, line: Int) -> Bool { @purchases.any(each => each.id == line) }

// The oldest lines, as many as it takes to earn the gifts that have arrived.
fn Statement.needed(self) -> List<Line> {
  var needed = List<Line>()
  for line in @purchases.sorted_by(line => (line.placed_on[..], line.id)) {
    if @earned_by(needed) < @received { needed.push(line) }
  }

  needed
}

data History {
  offers: Map<Int, Int> = Map(),     // By the product that each gives.
  lines: List<Line> = [],            // As they were ordered.
  put_under: Map<Int, Int> = Map(),  // The manager's choice of offer, by line.
}

fn History.statements(self) -> List<Statement> {
  @offers.map((_, id) => json.decode<Statement>(manager().get("/offers/{id}").body))
}

fn History.line(self, pick: Int) -> Line? {
  if @lines.is_empty() { none } else { @lines[pick % @lines.size] }
}

// Returns true if an order, a cancellation or an offer was entered, corrected or deleted.
fn History.take_step(edit self, step: Step, number: Int) -> Bool {
  match step {
    :place(product, boxes, day) => {
      body = order_body("PO-{number}", acme, "2027-01-0{day}", [(product, boxes)])
      @lines.push(json.decode<Line>(manager().post("/orders", body).json_at("lines.0")))
      return true
    }
    :delete_order(pick) => if @line(pick) is some(line) {
      if manager().delete("/orders/{line.order_id}").status() == 409 { return false }
      @lines.retain(each => each.id != line.id)
      _ = @put_under.swap_remove(line.id)
      return true
    }
    :give_up(pick, boxes) => if @line(pick) is some(line) {
      return cancel(line.id, boxes).status() != 409
    }
    :set_offer(gift, terms) => {
      deal = Deal {
        name: "Gives {gift}",
        ends_on: "2027-01-0{terms.last_day}",
        buy: terms.buy,
        get: terms.get,
        product_ids: if terms.only is some(glove) { [glove] } else { [small, medium] },
        gift_ids: [gift],
      }

      if @offers.get(gift) is some(id) {
        expect manager().put("/offers/{id}", json.encode(deal)).status() == 200
      } else {
        @offers[gift] = add_offer(deal)
      }

      return true
    }
    :delete_offer(gift) => if @offers.swap_remove(gift) is some(id) {
      expect manager().delete("/offers/{id}").status() == 204
      return true
    }
    :receive(pick, boxes) => if @line(pick) is some(line) {
      _ = deliver(Parcel { paid: [boxes_of(line.id, boxes)] })
    }
    :return_paid(pick, boxes) => if @line(pick) is some(line) {
      _ = send_back(SentBack { paid: [boxes_of(line.id, boxes)] })
    }
    :receive_free(product_id, boxes, is_named) => {
      offer_id = if is_named { @offers.get(product_id) } else { none }
      expect deliver(Parcel { free: [Gift { product_id, boxes, offer_id }] }).status() == 201
    }
    :put_under(pick, gift) => if @line(pick) is some(line) and @offers.get(gift) is some(offer) {
      body = json.object().put("offer_id", offer).finish()
      if manager().put("/order-lines/{line.id}/offer", body).status() != 400 {
        @put_under[line.id] = offer
      }
    }
  }

  false
}

// A line stays where the manager put it, while that offer covers it.
fn History.check_managers_lines(edit self, offers: [Statement]) {
  for line in @lines {
    id = @put_under.get(line.id) else continue
    if offers.first_where(each => each.id == id) is some(offer) and offer.covers(line) {
      expect offer.has(line.id)
    } else {
      _ = @put_under.swap_remove(line.id)
    }
  }
}

// No offer could earn more in all by taking the movable lines that it covers.
fn History.check_nothing_is_hidden(self, offers: [Statement]) {
  movable = offers.flat_map(offer => {
    offer.purchases.filter(line => not @put_under.has(line.id) and not offer.needed().has(line))
  })

  for taker in offers {
    taken = movable.filter(line => taker.covers(line))
    total = offers.sum(offer => {
      left = offer.purchases.filter(line => not taken.has(line))
      offer.earned_by(if offer.id == taker.id { left + taken } else { left })
    })

    expect total <= offers.sum(offer => offer.earned_by(offer.purchases))
  }
}

// An offer still earns the gifts that it had received, as far as the lines that it had can.
fn check_nothing_is_claimed_twice(before: [Statement], after: [Statement]) {
  lines = after.flat_map(offer => copy offer.purchases)
  for offer in after {
    earlier = before.first_where(each => each.id == offer.id) else continue
    had = lines.filter(line => earlier.has(line.id) and offer.covers(line))
    expect offer.earned_by(offer.purchases) >= min(earlier.received, offer.earned_by(had))
  }
}

fn History.check_nothing_moved(self, before: [Statement], after: [Statement]) {
  for line in @lines.filter(line => not @put_under.has(line.id)) {
    expect after.map(offer => offer.has(line.id)) == before.map(offer => offer.has(line.id))
  }
}

test "no history leaves a gift hidden, a box claimed twice or a manager's line moved" (
  steps: Steps,
) {
  set_time_limit(5m)

  // Begin with offers that compete, so that a short history has something to move.
  opening: List<Step> = [
    :set_offer(1, Terms { buy: 5, get: 1 }),
    :set_offer(2, Terms { buy: 12, get: 4 }),
    :place(small, 3, 2),
  ]

  with_office(_ => {
    var history = History {}, before = List<Statement>()
    for number, step in opening + steps {
      looks_again = history.take_step(step, number)
      after = history.statements()
      history.check_managers_lines(after)
      if looks_again {
        history.check_nothing_is_hidden(after)
        check_nothing_is_claimed_twice(before, after)
      } else {
        history.check_nothing_moved(before, after)
      }

      before = after
    }
  })
}
