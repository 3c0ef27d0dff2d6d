// Runs generated histories through the server, with offers that share their gifts and records that
// are entered late or taken back. It compares the offers' statements before and after each request,
// as a supplier would, and shares no code with the server.
import json { Json }
import keys
import server/scenarios { Reply, TestClient }
import ./office {
  Closing, Deal, FreeBack, Gift, Parcel, SentBack, acme, add_offer, boxes_of, cancel, close,
  correct_date, deliver, manager, medium, name_gift, order_body, picked, put_under, send_back,
  small, try_return, with_office,
}

with scenarios
with Keys, KeyChecks = office.keys()

type Few = Int where 1 <= it <= 4
type Pick = Int where 0 <= it <= 5
type Day = Int where 1 <= it <= 3
type Glove = Int where small <= it <= medium

// There are up to three offers at a time.
type Slot = Int where 1 <= it <= 3

// By default, an offer covers and gives both sizes.
data Terms { buy: Few, get: Few, covers: Glove? = none, gives: Glove? = none }

// The days that an order can be corrected to. No offer covers the first, and the first slot's
// doesn't cover the second.
const new_days: List<Text> = ["2026-12-30", "2026-12-31", "2027-01-01", "2027-01-02", "2027-01-04"]
type NewDay = Int where 0 <= it <= 4

type Step =
  | place(Glove, Few, Day)
  | buy(Glove, Few, Day)
  | correct_order(Pick, NewDay)
  | delete_order(Pick)
  | give_up(Pick)
  | receive(Pick)
  | receive_with_gift(Pick, Glove)
  | receive_free(Glove, Few, Day, named: Slot?)
  | delete_delivery(Pick)
  | return_paid(Pick)
  | return_free(Pick)
  | delete_return(Pick)
  | set_offer(Slot, Terms)
  | delete_offer(Slot)
  | put_under(Pick, Slot)
  | name_offer(Pick, Slot?)
  | close(Slot)
  | delete_closure(Pick)

type Steps = List<Step> where it.size <= 10

data Line is Json {
  id: Int,
  order_id: Int,
  product_id: Int,
  placed_on: Text,
  ordered: Int,
  kept: Int,
}

data Received is Json {
  free_line_id: Int,
  delivery_id: Int,
  product_id: Int,
  delivered_on: Text,
  boxes: Int,
}

data Statement is Json {
  id: Int,
  starts_on: Text,
  buy: Int,
  get: Int,
  product_ids: List<Int>,
  gift_ids: List<Int>,
  earned: Int,
  received: Int,
  closed: Int,
  unearned: Int,
  purchases: List<Line>,
  gifts_received: List<Received>,
}

data Free { id: Int, delivery: Int, is_named: Bool }

data History {
  requests: Int = 0,
  offers: Map<Int, Int> = Map(),  // By slot.
  lines: List<Line> = [],
  free: List<Free> = [],
  deliveries: List<Int> = [],
  returns: List<Int> = [],
  closures: List<(Int, Int)> = [],   // Each one's id, and its offer's.
  statements: List<Statement> = [],  // As they were after the last request.
  settled: Map<Int, Int> = Map(),    // How many of each offer's boxes were then for earned gifts.
}

// What a request did that may cost an offer a gift, or a line.
type Excuse = no_excuse | box_returned(Int) | line_matched_afresh(Int) | manager_moved(Int)

// The boxes that the offer may no longer have.
fn History.excused(self, gift: Received, offer: Statement, excuse: Excuse) -> Int {
  line = @free.first_where(each => each.id == gift.free_line_id) else return gift.boxes
  is_given = offer.gift_ids.has(gift.product_id)
  if not is_given or excuse == :line_matched_afresh(line.id) { return gift.boxes }
  if excuse == :box_returned(line.id) { 1 } else { 0 }
}

fn History.unnamed(self, offer: Statement) -> Int {
  offer.gifts_received
    .filter(gift => @free.any(line => line.id == gift.free_line_id and not line.is_named))
    .sum(gift => gift.boxes)
}

// It names no offer, and came before this one's first order.
fn History.is_early(self, gift: Received, offer: Statement) -> Bool {
  @free.any(line => line.id == gift.free_line_id and not line.is_named)
    and offer.purchases.all(each => gift.delivered_on < each.placed_on)
}

fn History.read_statements(self) -> List<Statement> {
  @offers.map((_, id) => json.decode<Statement>(manager().get("/offers/{id}").body))
}

// No offer has lost a gift that had settled it and that it still earns, or the boxes that earn it
// and its closed gifts. None has taken an unnamed box for a closed gift, or gained an early one.
fn History.check(edit self, excuse: Excuse = :no_excuse) {
  after = @read_statements()
  lines = after.flat_map(offer => copy offer.purchases)
  for offer in after {
    before = @statements.first_where(each => each.id == offer.id) else continue
    excused = before.gifts_received.sum(gift => @excused(gift, offer, excuse))
    had = lines.filter(line => {
      before.purchases.any(each => each.id == line.id)
        and offer.product_ids.has(line.product_id)
        and offer.starts_on <= line.placed_on
        and excuse != :manager_moved(line.id)
    })

    earned_unmoved = had.sum(line => line.kept) / offer.buy * offer.get
    staying = (@settled.get(offer.id) else 0) - excused
    expect offer.received >= min(staying, offer.earned)
    expect offer.earned >= min(max(staying, 0) + offer.closed, earned_unmoved)
    expect offer.unearned == 0 or @unnamed(offer) <= @unnamed(before)
    expect offer.gifts_received.filter(gift => @is_early(gift, offer)).all(gift => {
      offer.boxes_from(gift.free_line_id) <= before.boxes_from(gift.free_line_id)
    })

    @settled[offer.id] = min(staying, offer.earned)
  }

  for offer in after {
    newly = min(offer.received, max(offer.earned - offer.closed, 0))
    @settled[offer.id] = max(@settled.get(offer.id) else 0, newly)
  }

  @statements = after
  @requests += 1
}

fn Statement.boxes_from(self, free_line: Int) -> Int {
  @gifts_received.filter(gift => gift.free_line_id == free_line).sum(gift => gift.boxes)
}

// The gifts that it earns, and that are received or closed.
fn Statement.earned_and_resolved(self) -> Int { min(@earned, @received + @closed) }

// The free boxes that came to it in that delivery.
fn Statement.brought(self, delivery: Int?) -> Int {
  @gifts_received.filter(gift => gift.delivery_id == delivery).sum(gift => gift.boxes)
}

// An assistant corrects an order or deletes a delivery, and no offer may stop earning a resolved
// gift that the delivery didn't bring. If it's left to the manager, some offer has to.
fn History.try_as_assistant(
  self,
  assistant: TestClient,
  deleted: Int?,
  send: fn(TestClient) -> Reply,
) -> Int {
  reply = send(assistant)
  if reply.status() < 300 {
    for at, offer in @read_statements() {
      expect offer.earned
        >= @statements[at].earned_and_resolved() - @statements[at].brought(deleted)
    }

    return reply.status()
  }

  expect reply.status() == 409 and @read_statements() == @statements
  managers = send(manager())
  if not reply.contains("gift_received") {
    expect managers.body == reply.body
    return 409
  }

  // The statement doesn't say which boxes were only sent ahead, so they may be the delivery's.
  after = @read_statements()
  expect managers.status() < 300 and any at, before in @statements {
    ahead = before.received + before.closed - before.earned_and_resolved()
    after[at].earned < before.earned_and_resolved() - max(before.brought(deleted) - ahead, 0)
  }

  managers.status()
}

fn sizes(only: Glove?) -> List<Int> {
  if only is some(glove) { [glove] } else { [small, medium] }
}

// Returns the offer in the slot, if it gives the product.
fn History.giver(self, slot: Slot?, product: Int) -> Int? {
  id = try @offers.get(try slot)
  if @statements.any(offer => offer.id == id and offer.gift_ids.has(product)) { id } else { none }
}

fn History.place(edit self, product: Int, boxes: Int, day: Int) -> Line {
  body = order_body("PO-{@requests}", acme, "2027-01-0{day}", [(product, boxes)])
  line = json.decode<Line>(manager().post("/orders", body).json_at("lines.0"))
  @lines.push(line)
  line
}

fn History.receive(edit self, line: Line, free: [Gift] = []) {
  paid = [boxes_of(line.id, line.ordered)]
  reply = deliver(Parcel { packing_slip: "S-{@requests}", paid, free })
  if reply.status() == 409 { return }

  delivery = reply.int_at("id")
  @deliveries.push(delivery)
  for at in 0..free.size {
    @free.push(Free { id: reply.int_at("free.{at}.id"), delivery, is_named: false })
  }
}

// A return also has to leave as much owed as its preview said.
fn History.send_back(edit self, boxes: SentBack) {
  sent = SentBack { ..boxes, reference: "R-{@requests}" }
  told = try_return(sent)
  if told.status() == 409 { return }
  @returns.push(send_back(sent).int_at("id"))
  expect told.int_at("boxes_owed_after") == office.boxes_owed()
}

fn History.take_step(edit self, step: Step, assistant: TestClient) {
  var excuse = Excuse.no_excuse
  match step {
    :place(product, boxes, day) => _ = @place(product, boxes, day)
    :buy(product, boxes, day) => {
      line = @place(product, boxes, day)
      @check()
      @receive(line)
    }
    :correct_order(pick, day) => if picked(@lines, pick) is some(line) {
      expect @try_as_assistant(
        assistant,
        none,
        by => correct_date(by, line.order_id, new_days[day]),
      ) == 200
    }
    :delete_order(pick) => if copy picked(@lines, pick) is some(line) {
      if manager().delete("/orders/{line.order_id}").status() != 409 {
        @lines.retain(each => each.id != line.id)
      }
    }
    :give_up(pick) => if picked(@lines, pick) is some(line) { _ = cancel(line.id, line.ordered) }
    :receive(pick) => if picked(@lines, pick) is some(line) { @receive(line) }
    :receive_with_gift(pick, product_id) => if picked(@lines, pick) is some(line) {
      @receive(line, [Gift { product_id }])
    }
    :receive_free(product_id, boxes, day, named) => {
      offer_id = @giver(named, product_id)
      reply = deliver(Parcel {
        packing_slip: "S-{@requests}",
        delivered_on: "2027-01-0{day}",
        free: [Gift { product_id, boxes, offer_id }],
      })

      delivery = reply.int_at("id")
      @deliveries.push(delivery)
      @free.push(Free { id: reply.int_at("free.0.id"), delivery, is_named: offer_id is not none })
    }
    :delete_delivery(pick) => if picked(@deliveries, pick) is some(id) {
      if @try_as_assistant(assistant, id, by => by.delete("/deliveries/{id}")) != 409 {
        @deliveries.retain(each => each != id)
        @free.retain(line => line.delivery != id)
      }
    }
    :return_paid(pick) => if picked(@lines, pick) is some(line) {
      @send_back(SentBack { paid: [boxes_of(line.id, 1)] })
    }
    :return_free(pick) => if picked(@free, pick) is some(line) {
      @send_back(SentBack { free: [FreeBack { free_line_id: line.id, boxes: 1 }] })
      excuse = :box_returned(line.id)
    }
    :delete_return(pick) => if picked(@returns, pick) is some(id) {
      expect manager().delete("/returns/{id}").status() == 204
      @returns.retain(each => each != id)
    }
    :set_offer(slot, terms) => {
      deal = Deal {
        name: "Offer {slot}",
        starts_on: if slot == 1 { "2027-01-01" } else { "2026-12-31" },
        buy: terms.buy,
        get: terms.get,
        product_ids: sizes(terms.covers),
        gift_ids: sizes(terms.gives),
      }

      if @offers.get(slot) is some(id) {
        expect manager().put("/offers/{id}", json.encode(deal)).status() == 200
      } else {
        @offers[slot] = add_offer(deal)
      }
    }
    :delete_offer(slot) => if @offers.get(slot) is some(id) {
      has_closure = @closures.any(((_, offer)) => offer == id)
      expect manager().delete("/offers/{id}").status() == if has_closure { 409 } else { 204 }
      if not has_closure { _ = @offers.swap_remove(slot) }
      for edit line in @free {
        line.is_named = manager().get("/deliveries/{line.delivery}").contains("offer_id")
      }
    }
    :put_under(pick, slot) => if picked(@lines, pick) is some(line) {
      if @offers.get(slot) is some(offer) {
        _ = put_under(manager(), offer, line.id)
        excuse = :manager_moved(line.id)
      }
    }
    :name_offer(pick, slot) => if not @free.is_empty() {
      offer = if slot is some(chosen) { @offers.get(chosen) } else { none }
      edit line = @free[pick % @free.size]
      if name_gift(manager(), offer, line.id).status() != 400 {
        line.is_named = offer is not none
        excuse = :line_matched_afresh(line.id)
      }
    }
    :close(slot) => if @offers.get(slot) is some(offer_id) {
      reply = close(Closing { offer_id, reference: "W-{@requests}" })
      if reply.status() != 409 { @closures.push((reply.int_at("id"), offer_id)) }
    }
    :delete_closure(pick) => if not @closures.is_empty() {
      (id, _) = @closures.remove(pick % @closures.size)
      expect manager().delete("/closures/{id}").status() == 204
    }
  }

  @check(excuse)
}

fn check_history(steps: [Step]) {
  with_office(ann => {
    var history = History {}
    for step in steps { history.take_step(step, ann) }
  })
}

test "no history takes a gift from an offer that still earns it" (steps: Steps) {
  set_time_limit(5m)

  // The second offer has a gift. The first has an older order, so it would go first for that box.
  opening: List<Step> = [
    :set_offer(1, Terms { buy: 3, get: 2, covers: medium }),
    :set_offer(2, Terms { buy: 2, get: 1, covers: small }),
    :place(medium, 3, 1),
    :buy(small, 4, 2),
    :receive_free(small, 1, 3, none),
  ]

  check_history(opening + steps)
}

test "no history takes the delivered boxes that earned a gift" (rival: Terms, steps: Steps) {
  set_time_limit(5m)

  // The offer's oldest line hasn't come, and a later one has earned its gift.
  opening: List<Step> = [
    :set_offer(1, Terms { buy: 2, get: 1 }),
    :place(small, 2, 1),
    :buy(small, 2, 2),
    :receive_free(small, 1, 2, none),
    :set_offer(2, rival),
  ]

  check_history(opening + steps)
}

test "no history takes a gift that came before the order that earned it" (
  rival: Terms,
  steps: Steps,
) {
  set_time_limit(5m)

  // Of two boxes that came between the offer's orders, one is earned and one was sent ahead.
  opening: List<Step> = [
    :set_offer(1, Terms { buy: 2, get: 1 }),
    :place(small, 2, 1),
    :receive_free(small, 2, 2, none),
    :buy(small, 2, 3),
    :set_offer(2, rival),
  ]

  check_history(opening + steps)
}

test "no history gives a closed gift an unnamed box, or takes the boxes that earned it" (
  rival: Terms,
  steps: Steps,
) {
  set_time_limit(5m)

  // The offer has a gift that's received, one that's closed and one that's pending.
  opening: List<Step> = [
    :set_offer(1, Terms { buy: 2, get: 1 }),
    :buy(small, 2, 1),
    :buy(medium, 2, 2),
    :place(small, 2, 2),
    :receive_free(small, 1, 2, none),
    :close(1),
    :set_offer(2, rival),
  ]

  check_history(opening + steps)
}

type Corrections = List<(Pick, NewDay)> where 1 <= it.size <= 3

test "no assistant's correction takes a gift or its boxes to another offer" (
  rival: Terms,
  corrections: Corrections,
  steps: Steps,
) {
  set_time_limit(5m)

  // The first offer has two gifts, and one of them came before its second order.
  opening: List<Step> = [
    :set_offer(1, Terms { buy: 2, get: 1 }),
    :buy(small, 2, 1),
    :buy(medium, 3, 3),
    :receive_free(small, 1, 1, none),
    :receive_free(medium, 1, 3, none),
    :set_offer(2, rival),
    :buy(small, 4, 1),
  ]

  check_history(opening + corrections.map(((pick, day)) => Step.correct_order(pick, day)) + steps)
}

type Undoing = correct(Pick, NewDay) | delete(Pick)
type Undoings = List<Undoing> where 1 <= it.size <= 4

test "no assistant's corrections and deletions unearn a gift that's received or closed" (
  rival: Terms,
  undoings: Undoings,
  steps: Steps,
) {
  set_time_limit(5m)

  // Of the offer's gifts, one came with its boxes, one came by itself and one is closed.
  opening: List<Step> = [
    :set_offer(1, Terms { buy: 2, get: 1 }),
    :place(small, 2, 1),
    :receive_with_gift(0, small),
    :buy(medium, 2, 2),
    :buy(small, 2, 3),
    :receive_free(small, 1, 3, none),
    :close(1),
    :set_offer(2, rival),
  ]

  undone = undoings.map(undoing => match undoing {
    :correct(pick, day) => Step.correct_order(pick, day)
    :delete(pick) => Step.delete_delivery(pick)
  })

  check_history(opening + undone + steps)
}
