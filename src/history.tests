// Runs generated histories through the server and through a plain model, which is written from the
// rules in NOTES.md and shares no code with the server.
import json
import keys
import server/scenarios { kill, start }
import ./money { Usd }
import ./office {
  Bill, Deal, FreeBack, Gift, Parcel, SentBack, add_offer, boxes_of, boxes_owed, cancel, charge,
  deliver, enter, manager, masks, medium, order, send_back, small, try_return, with_office,
}

with scenarios
with Keys, KeyChecks = office.keys()

type Few = Int where 1 <= it <= 7
type Pick = Int where 0 <= it <= 3
type Product = Int where 1 <= it <= 3
type Cents = Int where 0 <= it <= 9_999

type Step =
  | place(Product, Few, is_late: Bool)
  | receive(Pick, Few)
  | give_up(Pick, Few)
  | receive_free(Product, Few)
  | return_paid(Pick, Few)
  | return_free(Pick, Few)
  | bill(Pick, Few, Cents)
  | enter_next_offer
  | crash

type Steps = List<Step> where it.size <= 20

data Line {
  id: Int,
  product: Int,
  on: Text,
  ordered: Int,
  canceled: Int = 0,
  delivered: Int = 0,
  returned: Int = 0,
  billed: Int = 0,
}

data Free { id: Int, product: Int, kept: Int }

data Model {
  deals: List<Deal> = [],  // An offer's id is its position, from 1.
  lines: List<Line> = [],  // So is a line's.
  free: List<Free> = [],
  cents_spent: Int = 0,
}

// They overlap in products, dates and gifts.
fn all_deals() -> List<Deal> {
  [
    Deal { name: "Gloves", buy: 3, gift_ids: [small, medium] },
    Deal { name: "Medium", buy: 4, get: 2, product_ids: [medium], gift_ids: [masks] },
    Deal { name: "Long", buy: 2, ends_on: "2027-02-28", product_ids: [small], gift_ids: [small] },
  ]
}

fn Model.place(edit self, product: Int, boxes: Int, on: Str) {
  @lines.push(Line { id: order([(product, boxes)], on)[0], product, on, ordered: boxes })
}

const later: Str = "2027-03-01"

fn Model.take_step(edit self, step: Step, number: Int) {
  match step {
    :place(product, boxes, is_late) => {
      @place(product, boxes, if is_late { "2027-02-01" } else { "2027-01-31" })
    }
    :receive(pick, boxes) => {
      edit line = @lines[pick % @lines.size]
      fits = line.delivered + line.canceled + boxes <= line.ordered
      reply = deliver(Parcel { delivered_on: later, paid: [boxes_of(line.id, boxes)] })
      expect reply.status() == if fits { 201 } else { 409 }
      if fits { line.delivered += boxes }
    }
    :give_up(pick, boxes) => {
      edit line = @lines[pick % @lines.size]
      fits = line.delivered + boxes <= line.ordered
      expect cancel(line.id, boxes).status() == if fits { 200 } else { 409 }
      if fits { line.canceled = boxes }
    }
    :receive_free(product, boxes) => {
      reply = deliver(Parcel { delivered_on: later, free: [Gift { product_id: product, boxes }] })
      @free.push(Free { id: reply.int_at("free.0.id"), product, kept: boxes })
    }
    :return_paid(pick, boxes) => {
      edit line = @lines[pick % @lines.size]
      fits = line.returned + boxes <= line.delivered
      return_as_told(SentBack { paid: [boxes_of(line.id, boxes)] }, fits, @deals.size)
      if fits { line.returned += boxes }
    }
    :return_free(pick, boxes) => {
      if @free.is_empty() { return }
      edit line = @free[pick % @free.size]
      fits = boxes <= line.kept
      sent = SentBack { free: [FreeBack { free_line_id: line.id, boxes }] }
      return_as_told(sent, fits, @deals.size)
      if fits { line.kept -= boxes }
    }
    :bill(pick, boxes, cents) => {
      edit line = @lines[pick % @lines.size]
      fits = line.billed + boxes <= line.ordered
      lines = [charge(line.id, boxes, Usd.units(cents))]
      reply = enter(Bill { number: "INV-{number}", shipping_and_tax: 0.07, lines })
      expect reply.status() == if fits { 201 } else { 409 }
      if fits {
        line.billed += boxes
        @cents_spent += cents + 7
      }
    }
    :enter_next_offer => if all_deals().get(@deals.size) is some(deal) {
      _ = add_offer(deal)
      @deals.push(deal)
    }
    :crash => {
      kill()
      start([])
    }
  }
}

fn total_earned(offers: Int) -> Int {
  List.filled_by(offers, at => manager().get("/offers/{at + 1}").int_at("earned")).sum()
}

fn return_as_told(sent: SentBack, fits: Bool, offers: Int) {
  (told, earned, owed) = (try_return(sent), total_earned(offers), boxes_owed())
  expect told.status() == if fits { 200 } else { 409 }
  expect send_back(sent).status() == if fits { 201 } else { 409 }
  if not fits { return }

  expect told.int_at("boxes_forfeited") == earned - total_earned(offers)
  expect told.int_at("boxes_owed_before") == owed
  expect told.int_at("boxes_owed_after") == boxes_owed() <= owed + sent.free.sum(free => free.boxes)
}

fn is_covered(deal: Deal, line: Line) -> Bool {
  deal.product_ids.has(line.product) and deal.starts_on <= line.on <= deal.ends_on
}

fn Model.check_gifts(self) {
  report = manager().get("/owed")
  var counted = List<Int>(), owed = 0, free_seen = Map<Int, Int>(), spare = Set<Int>()
  for at in 0..report.int_at("unmatched.size") {
    free_seen[report.int_at("unmatched.{at}.free_line_id")] = report.int_at("unmatched.{at}.boxes")
    spare.add(report.int_at("unmatched.{at}.product_id"))
  }

  for position, deal in @deals {
    statement = manager().get("/offers/{position + 1}")
    var unrewarded = 0, earned = 0, received = 0
    for at in 0..statement.int_at("purchases.size") {
      line = @lines[statement.int_at("purchases.{at}.id") - 1]
      expect is_covered(deal, line)
      counted.push(line.id)
      for _ in line.returned..line.delivered {
        unrewarded += 1
        if unrewarded == deal.buy { (unrewarded, earned) = (0, earned + deal.get) }
      }
    }

    gifts = deal.gift_ids else deal.product_ids
    for at in 0..statement.int_at("gifts_received.size") {
      gift = "gifts_received.{at}"
      expect gifts.has(statement.int_at("{gift}.product_id"))
      free_seen.get_or_insert(statement.int_at("{gift}.free_line_id"), 0) += statement.int_at(
        "{gift}.boxes"
      )
      received += statement.int_at("{gift}.boxes")
    }

    expect statement.int_at("earned") == earned and statement.int_at("unearned") == 0
    expect received >= earned or not gifts.any(gift => spare.has(gift))
    owed += max(earned - received, 0)
  }

  expect report.int_at("boxes_owed") == owed
  expect @free.all(line => (free_seen.get(line.id) else 0) == line.kept)
  for line in @lines {
    offers = if @deals.any(deal => is_covered(deal, line)) { 1 } else { 0 }
    expect counted.count(id => id == line.id) == offers
  }
}

fn Model.check_costs(self) {
  report = manager().get("/costs")
  var cents = 0, free_boxes = 0
  for at in 0..report.int_at("products.size") {
    cost = json.decode<Usd>(report.json_at("products.{at}.real_cost"))
    expect cost >= 0
    cents += cost.units
    free_boxes += report.int_at("products.{at}.free_boxes")
  }

  expect cents == @cents_spent and json.decode<Usd>(report.json_at("total_spent")).units == cents
  expect free_boxes == @free.sum(line => line.kept)
}

test "the server agrees with a plain model" (steps: Steps) {
  set_time_limit(5m)

  // Begin with something earned, so that a short history has something to forfeit.
  opening: List<Step> = [
    :enter_next_offer,
    :place(1, 7, false),
    :place(2, 7, false),
    :receive(0, 5),
    :receive(1, 4),
  ]

  with_office(_ => {
    var model = Model {}
    for number, step in opening + steps { model.take_step(step, number) }
    model.check_gifts()
    model.check_costs()
  })
}
