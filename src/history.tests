// Runs generated histories through the server and through a plain model, which is written from the
// rules in NOTES.md and shares no code with the server.
import json { Json }
import keys
import time { Date }
import server/scenarios { kill, start }
import ./money { Usd }
import ./office {
  Bill, Charge, Closing, Deal, FreeBack, Gift, Parcel, SentBack, add_offer, boxes_of, boxes_owed,
  cancel, charge, close, correct_date, deliver, enter, manager, masks, medium, order, send_back,
  small, try_return, with_office,
}

with scenarios
with Keys, KeyChecks = office.keys()

type Few = Int where 1 <= it <= 7
type Pick = Int where 0 <= it <= 3
type Product = Int where 1 <= it <= 3
type Cents = Int where 0 <= it <= 9_999

type Step =
  | place(Product, Few, is_late: Bool)
  | correct(Pick, Pick)
  | receive(Pick, Few)
  | give_up(Pick, Few)
  | receive_free(Product, Few)
  | return_paid(Pick, Few)
  | return_free(Pick, Few)
  | bill(Pick, Few, Cents)
  | bill_two(Pick, Cents, Cents, shipping: Cents)
  | credit(Pick, Pick, Cents, refunds_shipping: Bool)
  | delete_delivery(Pick)
  | delete_return(Pick)
  | delete_invoice(Pick)
  | close(Pick, Pick, Cents?)
  | delete_closure(Pick)
  | enter_next_offer
  | crash

type Steps = List<Step> where it.size <= 20

data Line {
  id: Int,
  product: Int,
  on: Text,
  ordered: Int,
  canceled: Int = 0,
  delivered: Int = 0,
  returned: Int = 0,
}

data Free { id: Int, product: Int, kept: Int }

// A delivery or a return. `line` is the id of an order line, or of a free line.
data Shipment { id: Int, is_free: Bool, line: Int, boxes: Int, on: Text = later }

data Closure { id: Int, offer: Int, boxes: Int, cents: Int }

data Billed is Json { order_line_id: Int, boxes: Int, amount: Usd, cost: Usd }
data Invoice is Json { id: Int, shipping_and_tax: Usd, lines: List<Billed> }

data Model {
  deals: List<Deal> = [],  // An offer's id is its position, from 1.
  lines: List<Line> = [],  // So is a line's.
  free: List<Free> = [],
  deliveries: List<Shipment> = [],
  returns: List<Shipment> = [],
  invoices: List<Invoice> = [],
  closures: List<Closure> = [],
}

// They overlap in products, dates and gifts.
fn all_deals() -> List<Deal> {
  [
    Deal { name: "Gloves", buy: 3, gift_ids: [small, medium] },
    Deal { name: "Medium", buy: 4, get: 2, product_ids: [medium], gift_ids: [masks] },
    Deal { name: "Long", buy: 2, ends_on: "2027-02-28", product_ids: [small], gift_ids: [small] },
  ]
}

fn Model.place(edit self, product: Int, boxes: Int, on: Str) {
  @lines.push(Line { id: order([(product, boxes)], on)[0], product, on, ordered: boxes })
}

const later: Str = "2027-03-01"

fn Model.take_step(edit self, step: Step, number: Int) {
  // Paid boxes come and go on a few days, in another order than they're entered.
  on = "2027-03-0{number * 3 % 4 + 1}"
  match step {
    :place(product, boxes, is_late) => {
      @place(product, boxes, if is_late { "2027-02-01" } else { "2027-01-31" })
    }
    :correct(pick, day) => {
      @correct(pick % @lines.size, ["2027-01-31", "2027-02-01", later, "2027-03-03"][day])
    }
    :receive(pick, boxes) => {
      edit line = @lines[pick % @lines.size]
      fits = line.delivered + line.canceled + boxes <= line.ordered
      reply = deliver(Parcel {
        packing_slip: "N-{number}",
        delivered_on: on,
        paid: [boxes_of(line.id, boxes)],
      })

      expect reply.status() == if on < line.on { 400 } else if fits { 201 } else { 409 }
      if on < line.on or not fits { return }
      line.delivered += boxes
      @deliveries.push(Shipment {
        id: reply.int_at("id"),
        is_free: false,
        line: line.id,
        boxes,
        on,
      })
    }
    :give_up(pick, boxes) => {
      edit line = @lines[pick % @lines.size]
      fits = line.delivered + boxes <= line.ordered
      expect cancel(line.id, boxes).status() == if fits { 200 } else { 409 }
      if fits { line.canceled = boxes }
    }
    :receive_free(product, boxes) => {
      reply = deliver(Parcel {
        packing_slip: "N-{number}",
        delivered_on: later,
        free: [Gift { product_id: product, boxes }],
      })

      line = reply.int_at("free.0.id")
      @free.push(Free { id: line, product, kept: boxes })
      @deliveries.push(Shipment { id: reply.int_at("id"), is_free: true, line, boxes })
    }
    :return_paid(pick, boxes) => {
      fits = @can_do_without(@lines[pick % @lines.size].id, boxes, on)
      edit line = @lines[pick % @lines.size]
      sent = SentBack { reference: "N-{number}", returned_on: on, paid: [boxes_of(line.id, boxes)] }
      if on < line.on {
        expect send_back(sent).status() == 400
        return
      }

      id = return_as_told(sent, fits, @deals.size) else return
      line.returned += boxes
      @returns.push(Shipment { id, is_free: false, line: line.id, boxes, on })
    }
    :return_free(pick, boxes) => {
      if @free.is_empty() { return }
      edit line = @free[pick % @free.size]
      fits = boxes <= line.kept
      sent = SentBack { reference: "N-{number}", free: [FreeBack { free_line_id: line.id, boxes }] }
      id = return_as_told(sent, fits, @deals.size) else return
      line.kept -= boxes
      @returns.push(Shipment { id, is_free: true, line: line.id, boxes })
    }
    :bill(pick, boxes, cents) => @bill(number, [@charge(pick, boxes, cents)], shipping: 7)
    :bill_two(pick, first, second, shipping) => {
      @bill(number, [@charge(pick, 1, first), @charge(pick + 1, 2, second)], shipping)
    }
    :credit(pick, boxes, cents, refunds_shipping) => {
      @bill(
        number,
        [@charge(pick, -boxes, -cents)],
        shipping: if refunds_shipping { -7 } else { 0 },
      )
    }
    :delete_delivery(pick) => if not @deliveries.is_empty() {
      @delete_delivery(pick % @deliveries.size)
    }
    :delete_return(pick) => if not @returns.is_empty() { @delete_return(pick % @returns.size) }
    :delete_invoice(pick) => if not @invoices.is_empty() { @delete_invoice(pick % @invoices.size) }
    :close(pick, more, cents) => {
      (offer, boxes) = (pick % @deals.size + 1, more % 2 + 1)
      fits = boxes <= manager().get("/offers/{offer}").int_at("owed")
      credit = cents.map(amount => Usd.units(amount))
      reply = close(Closing { offer_id: offer, reference: "N-{number}", boxes, credit })
      expect reply.status() == if fits { 201 } else { 409 }
      if fits {
        @closures.push(Closure { id: reply.int_at("id"), offer, boxes, cents: cents else 0 })
      }
    }
    :delete_closure(pick) => if not @closures.is_empty() {
      closure = @closures.remove(pick % @closures.size)
      expect manager().delete("/closures/{closure.id}").status() == 204
    }
    :enter_next_offer => if all_deals().get(@deals.size) is some(deal) {
      _ = add_offer(deal)
      @deals.push(deal)
    }
    :crash => {
      kill()
      start([])
    }
  }
}

// Each order has one line, so they have the same id.
fn Model.correct(edit self, at: Int, on: Str) {
  line = copy @lines[at]
  is_too_late = (later < on and not billed_for(@invoices, line).is_empty())
    or (@deliveries + @returns).any(
      each => not each.is_free and each.line == line.id and each.on < on
    )
  expect correct_date(manager(), line.id, on).status() == if is_too_late { 409 } else { 200 }
  if not is_too_late { @lines[at].on = on }
}

fn Model.charge(self, pick: Int, boxes: Int, cents: Int) -> Charge {
  charge(@lines[pick % @lines.size].id, boxes, Usd.units(cents))
}

fn billed_for(invoices: [Invoice], line: Line) -> List<Billed> {
  invoices.flat_map(invoice => invoice.lines.filter(billed => billed.order_line_id == line.id))
}

// No line is billed for more than was ordered, or credited for more than was billed.
fn Model.allows(self, invoices: [Invoice]) -> Bool {
  @lines.all(line => {
    billed = billed_for(invoices, line)
    0 <= billed.sum(each => each.boxes) <= line.ordered and billed.sum(each => each.amount) >= 0
  })
}

fn Model.bill(edit self, number: Int, charges: [Charge], shipping: Int) {
  lines = charges.map(each => Billed {
    order_line_id: each.order_line_id,
    boxes: each.boxes,
    amount: each.amount,
    cost: 0,
  })

  var invoice = Invoice { id: 0, shipping_and_tax: Usd.units(shipping), lines }
  fits = @allows(@invoices + [invoice])
  reply = enter(Bill {
    number: "INV-{number}",
    shipping_and_tax: invoice.shipping_and_tax,
    lines: charges,
  })

  is_early = charges.any(each => later < @lines[each.order_line_id - 1].on)
  expect reply.status() == if is_early { 400 } else if fits { 201 } else { 409 }
  if is_early or not fits { return }

  // The rules don't say which line gets an odd cent, so the model takes that from the server.
  saved = json.decode<Invoice>(reply.body)
  size = charges.sum(each => each.amount.units.abs())
  for edit line in invoice.lines {
    line.cost = saved.lines.filter(each => each.order_line_id == line.order_line_id)[0].cost
    share = line.cost.units - line.amount.units
    expect size == 0 or (share * size - shipping * line.amount.units.abs()).abs() < size
  }

  @invoices.push(Invoice { ..invoice, id: saved.id })
}

fn Model.delete_invoice(edit self, at: Int) {
  id = @invoices[at].id
  rest = @invoices.filter(invoice => invoice.id != id)
  expect manager().delete("/invoices/{id}").status() == if @allows(rest) { 204 } else { 409 }
  if @allows(rest) { @invoices = rest }
}

fn Model.delete_delivery(edit self, at: Int) {
  Shipment { id, is_free, line, boxes, on } = copy @deliveries[at]
  fits = if is_free {
    not @returns.any(sent => sent.is_free and sent.line == line)
  } else {
    @can_do_without(line, boxes, on)
  }

  expect manager().delete("/deliveries/{id}").status() == if fits { 204 } else { 409 }
  if not fits { return }
  _ = @deliveries.remove(at)
  if is_free { @free.retain(free => free.id != line) } else { @lines[line - 1].delivered -= boxes }
}

fn Model.delete_return(edit self, at: Int) {
  sent = @returns.remove(at)
  expect manager().delete("/returns/{sent.id}").status() == 204
  if sent.is_free {
    edit free = @free.first_where(each => each.id == sent.line) else panic("it can't be deleted")
    free.kept += sent.boxes
  } else {
    @lines[sent.line - 1].returned -= sent.boxes
  }
}

fn total_earned(offers: Int) -> Int {
  List.filled_by(offers, at => manager().get("/offers/{at + 1}").int_at("earned")).sum()
}

// Returns the return's id, if it was saved.
fn return_as_told(sent: SentBack, fits: Bool, offers: Int) -> Int? {
  (told, earned, owed) = (try_return(sent), total_earned(offers), boxes_owed())
  expect told.status() == if fits { 200 } else { 409 }
  done = send_back(sent)
  expect done.status() == if fits { 201 } else { 409 }
  if not fits { return none }

  expect done.json_at("effect") == told.body
  expect told.int_at("boxes_forfeited") == earned - total_earned(offers)
  expect told.int_at("boxes_owed_before") == owed
  expect told.int_at("boxes_owed_after") == boxes_owed() <= owed + sent.free.sum(free => free.boxes)
  done.int_at("id")
}

fn is_covered(deal: Deal, line: Line) -> Bool {
  deal.product_ids.has(line.product) and deal.starts_on <= line.on <= deal.ends_on
}

// The boxes of those lines that were kept at the end of the day.
fn Model.kept_on(self, lines: [Int], day: Str) -> Int {
  (came, went) = (@deliveries, @returns)
  came.filter(each => each.counts(lines, day)).sum(each => each.boxes)
    - went.filter(each => each.counts(lines, day)).sum(each => each.boxes)
}

fn paper_days() -> List<Text> { List.filled_by(4, at => "2027-03-0{at + 1}") }

// With that many fewer from that day on, no day would end with more gone back than had come.
fn Model.can_do_without(self, line: Int, boxes: Int, from: Str) -> Bool {
  paper_days().all(day => @kept_on([line], day) >= if day < from { 0 } else { boxes })
}

fn Shipment.counts(self, lines: [Int], day: Str) -> Bool {
  not @is_free and lines.has(@line) and @on <= day
}

data Due is Json { earned_on: Text, due_on: Text, boxes: Int }

// For the gifts from `first` to `end`, which are numbered from 0 as they were earned.
fn Model.due(self, deal: Deal, lines: [Int], first: Int, end: Int) -> List<Due> {
  days = paper_days()
  var boxes = Map<Text, Int>()
  for gift in first..end {
    needed = (gift / deal.get + 1) * deal.buy
    last_short = days.find_last_where(day => @kept_on(lines, day) < needed) else -1
    boxes.increment(days[last_short + 1])
  }

  boxes.map((day, count) => {
    due_on = Date.parse(day)?.plus_days(30) else panic("it's a day in 2027")
    Due { earned_on: day, due_on: "{due_on}", boxes: count }
  })
}

fn Model.check_gifts(self) {
  as_of = "2027-04-02"
  report = manager().get("/owed?as_of={as_of}")
  var counted = List<Int>(), owed = 0, overdue = 0, free_seen = Map<Int, Int>(), spare = Set<Int>()
  for at in 0..report.int_at("unmatched.size") {
    free_seen[report.int_at("unmatched.{at}.free_line_id")] = report.int_at("unmatched.{at}.boxes")
    spare.add(report.int_at("unmatched.{at}.product_id"))
  }

  for position, deal in @deals {
    statement = manager().get("/offers/{position + 1}")
    var unrewarded = 0, earned = 0, received = 0, expected = 0, lines = List<Int>()
    for at in 0..statement.int_at("purchases.size") {
      line = @lines[statement.int_at("purchases.{at}.id") - 1]
      expect is_covered(deal, line)
      counted.push(line.id)
      lines.push(line.id)
      expected += line.ordered - line.canceled - line.returned
      for _ in line.returned..line.delivered {
        unrewarded += 1
        if unrewarded == deal.buy { (unrewarded, earned) = (0, earned + deal.get) }
      }
    }

    gifts = deal.gift_ids else deal.product_ids
    for at in 0..statement.int_at("gifts_received.size") {
      gift = "gifts_received.{at}"
      expect gifts.has(statement.int_at("{gift}.product_id"))
      free_seen.get_or_insert(statement.int_at("{gift}.free_line_id"), 0) += statement.int_at(
        "{gift}.boxes"
      )
      received += statement.int_at("{gift}.boxes")
    }

    closed = @closures.filter(each => each.offer == position + 1).sum(each => each.boxes)
    (covered, in_the_end) = (received + closed, expected / deal.buy * deal.get)
    expect statement.int_at("earned") == earned and statement.int_at("closed") == closed
    expect received <= max(earned, in_the_end - closed)
    expect covered >= earned or not gifts.any(gift => spare.has(gift))
    expect statement.int_at("owed") == max(earned - covered, 0)
    expect statement.int_at("pending") == max(in_the_end - max(earned, covered), 0)
    expect statement.int_at("unearned") == max(covered - in_the_end, 0)
    owed += max(earned - covered, 0)

    due = @due(deal, lines, covered, earned)
    expect json.decode<List<Due>>(statement.json_at("due")) == due
    overdue += due.filter(each => each.due_on < as_of).sum(each => each.boxes)
  }

  expect report.int_at("boxes_owed") == owed and report.int_at("boxes_overdue") == overdue
  expect @free.all(line => (free_seen.get(line.id) else 0) == line.kept)
  for line in @lines {
    offers = if @deals.any(deal => is_covered(deal, line)) { 1 } else { 0 }
    expect counted.count(id => id == line.id) == offers
  }
}

fn Model.check_costs(self) {
  report = manager().get("/costs")
  credits = @closures.sum(closure => closure.cents)
  var cents = 0, all_credited = 0, free_boxes = 0
  for at in 0..report.int_at("products.size") {
    cost = json.decode<Usd>(report.json_at("products.{at}.real_cost"))
    credited = json.decode<Usd>(report.json_at("products.{at}.credited"))
    all_credited += credited.units
    expect cost >= 0 or credits > 0 or @invoices.any(invoice => invoice.shipping_and_tax < 0)
    cents += cost.units
    free_boxes += report.int_at("products.{at}.free_boxes")
  }

  spent =
    @invoices.sum(invoice => invoice.shipping_and_tax + invoice.lines.sum(line => line.amount))
  expect cents == spent.units - credits and all_credited == credits
  expect json.decode<Usd>(report.json_at("total_spent")).units == cents
  expect free_boxes == @free.sum(line => line.kept)
}

// The boxes of a line that count toward the cost per box.
fn Model.paid_boxes(self, line: Line) -> Int {
  // Whether each box would count, in the order that invoices are taken to be for them.
  counts = List.filled(line.delivered - line.returned, true)
    + List.filled(line.returned, false)
    + List.filled(line.ordered - line.canceled - line.delivered, true)

  billed = billed_for(@invoices, line).map(each => each.boxes)
  invoiced = counts.first_items(billed.filter(boxes => boxes > 0).sum())
  min(invoiced.count(does_count => does_count), billed.sum())
}

fn Model.cents_on(self, lines: [Line], product: Int) -> Int {
  lines
    .filter(line => line.product == product)
    .flat_map(line => billed_for(@invoices, line))
    .sum(billed => billed.cost.units)
}

data Listed is Json { id: Int }
data Received is Json { product_id: Int, boxes: Int }

data Statement is Json {
  id: Int,
  product_ids: List<Int>,
  purchases: List<Listed>,
  gifts_received: List<Received>,
}

fn Model.credits_for(self, offer: Statement) -> Int {
  @closures.filter(closure => closure.offer == offer.id).sum(closure => closure.cents)
}

// The product's exact share of the offer's credits, in cents.
fn Model.refund(self, product: Int, offer: Statement) -> F64 {
  if not offer.product_ids.has(product) { return 0.0 }

  lines = offer.purchases.map(purchase => copy @lines[purchase.id - 1])
  kept = lines.sum(line => line.delivered - line.returned)
  if kept == 0 {
    return F64(@credits_for(offer)) / F64(offer.product_ids.size)
  }

  own = lines.filter(line => line.product == product).sum(line => line.delivered - line.returned)
  F64(@credits_for(offer) * own) / F64(kept)
}

// Returns the product's exact share of the cost in cents, and the most that rounding can change it.
fn Model.share_of(self, product: Int, offers: [Statement]) -> (F64, F64) {
  var exact = F64(@cents_on(@lines, product)), rounding = 0.0
  for offer in offers {
    lines = offer.purchases.map(purchase => copy @lines[purchase.id - 1])
    free = offer.gifts_received.sum(gift => gift.boxes)
    refund = @refund(product, offer)
    exact -= refund
    if refund > 0.0 { rounding += 1.0 }
    if free == 0 { continue }

    // Every box under the offer, paid or free, has the same weight.
    boxes = F64(lines.sum(line => @paid_boxes(line)) + free)
    own_free =
      offer.gifts_received.filter(gift => gift.product_id == product).sum(gift => gift.boxes)
    spent = [small, medium, masks].sum(each => @cents_on(lines, each)) - @credits_for(offer)
    own_spent = F64(@cents_on(lines, product)) - refund
    exact += (F64(spent * own_free) - own_spent * F64(free)) / boxes

    // What each of two products gives is rounded to the nearest cent, and a gift's part up or down.
    rounding += if own_free > 0 { 1.5 } else { 0.5 }
  }

  (exact, rounding)
}

type PerBox = Decimal(4)

data ProductCost is Json {
  product: Listed,
  paid_boxes: Int,
  free_boxes: Int,
  uninvoiced_boxes: Int,
  invoiced: Usd,
  credited: Usd,
  real_cost: Usd,
  cost_per_box: PerBox?,
}

fn Model.check_each_products_cost(self) {
  offers = List.filled_by(
    @deals.size,
    at => json.decode<Statement>(manager().get("/offers/{at + 1}").body),
  )
  rows = json.decode<List<ProductCost>>(manager().get("/costs").json_at("products"))
  for product in [small, medium, masks] {
    lines = @lines.filter(line => line.product == product)
    free = @free.filter(line => line.product == product)
    listed = rows.filter(row => row.product.id == product)
    credited = listed.sum(row => row.credited.units)
    expect listed.size == if lines.is_empty() and free.is_empty() and credited == 0 { 0 } else { 1 }

    // Each offer's refund is rounded up or down.
    refunds = offers.map(offer => @refund(product, offer))
    expect refunds.sum(each => each.floor()) <= F64(credited) <= refunds.sum(each => each.ceil())
    row = listed.first() else continue

    expect row.paid_boxes == lines.sum(line => @paid_boxes(line))
    expect row.free_boxes == free.sum(line => line.kept)
    expect row.invoiced.units == @cents_on(lines, product)
    expect row.uninvoiced_boxes == lines.sum(line => {
      max(line.delivered - line.returned - billed_for(@invoices, line).sum(each => each.boxes), 0)
    })

    (exact, rounding) = @share_of(product, offers)
    expect (F64(row.real_cost.units) - exact).abs() <= rounding + 1e-6

    boxes = row.paid_boxes + row.free_boxes
    expect (row.cost_per_box is none) == (boxes == 0)
    if row.cost_per_box is some(each) {
      expect 2 * (each.units * boxes - 100 * row.real_cost.units).abs() <= boxes
    }
  }
}

fn check_history(steps: [Step]) {
  with_office(_ => {
    var model = Model {}
    for number, step in steps { model.take_step(step, number) }
    model.check_gifts()
    model.check_costs()
    model.check_each_products_cost()
  })
}

// Begin with something earned, so that a short history has something to forfeit.
fn opening() -> List<Step> {
  [:enter_next_offer, :place(1, 7, false), :place(2, 7, false), :receive(0, 5), :receive(1, 4)]
}

test "the server agrees with a plain model" (steps: Steps) {
  set_time_limit(5m)
  check_history(opening() + steps)
}

test "the server agrees with a plain model once there are records to credit and delete" (
  steps: Steps,
) {
  set_time_limit(5m)
  records: List<Step> = [
    :bill(0, 5, 5_000),
    :bill(1, 4, 9_999),
    :receive_free(1, 1),
    :receive_free(2, 3),
    :return_paid(0, 1),
    :return_free(1, 1),
    :credit(0, 1, 1_000, true),
  ]

  check_history(opening() + records + steps)
}

test "the server agrees with a plain model once dates have been corrected" (steps: Steps) {
  set_time_limit(5m)

  // The first line is billed and earns a gift, and then leaves its offer. The third is dated late.
  records: List<Step> = [
    :bill(0, 5, 5_000),
    :receive_free(1, 2),
    :close(0, 0, 1_001),
    :correct(0, 1),
    :place(1, 4, false),
    :correct(2, 3),
  ]

  check_history(opening() + records + steps)
}

test "the server agrees with a plain model once gifts have been closed" (steps: Steps) {
  set_time_limit(5m)
  records: List<Step> = [
    :bill(0, 5, 5_000),
    :receive_free(2, 1),
    :close(0, 0, 1_001),
    :receive(1, 3),
    :close(0, 0, none),
  ]

  check_history(opening() + records + steps)
}

type Handful = Int where 1 <= it <= 3
type BoxStep = come(Handful) | go_back(Handful) | undo_delivery(Pick) | undo_return(Pick)
type BoxSteps = List<BoxStep> where it.size <= 12

test "the server agrees with a plain model on which of a line's boxes had come" (steps: BoxSteps) {
  set_time_limit(5m)
  check_history(
    opening() + steps.map(step => match step {
      :come(boxes) => Step.receive(0, boxes)
      :go_back(boxes) => Step.return_paid(0, boxes)
      :undo_delivery(pick) => Step.delete_delivery(pick)
      :undo_return(pick) => Step.delete_return(pick)
    })
  )
}
