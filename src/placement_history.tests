// Runs generated histories through the server, and through a plain model of which offer each line
// is under. That covers a line's first offer, which the moves often leave alone. No gifts arrive
// here, since overlap_history.tests has those. It shares no code with the server.
import json { Json }
import keys
import server/scenarios
import ./office {
  Deal, Parcel, SentBack, acme, add_offer, boxes_of, cancel, correct_date, deliver, manager, medium,
  order_body, picked, put_under, send_back, small, with_office,
}

with scenarios
with Keys, KeyChecks = office.keys()

type Few = Int where 1 <= it <= 7
type Pick = Int where 0 <= it <= 5
type Day = Int where 1 <= it <= 3
type Glove = Int where small <= it <= medium
type SetSize = Int where 1 <= it <= 14
type Gifts = Int where 1 <= it <= 3

data Terms { buy: SetSize, get: Gifts, from: Day = 1, only: Glove? = none }

type Step =
  | place(Glove, Few, Day)
  | place_both(Few, Few, Day)
  | correct_order(Pick, Day)
  | delete_order(Pick)
  | give_up(Pick, Pick)
  | receive_and_return(Pick)
  | enter_offer(Terms)
  | correct_offer(Pick, Terms)
  | delete_offer(Pick)
  | put_under(Pick, Pick)

type Steps = List<Step> where it.size <= 12

data Offer { id: Int, terms: Terms }

data Line {
  id: Int,
  order: Int,
  product: Int,
  day: Int,
  ordered: Int,
  canceled: Int = 0,
  returned: Int = 0,  // Every box that's delivered here is sent back.
  under: Int? = none,
  is_pinned: Bool = false,
}

fn Line.boxes(self) -> Int { @ordered - @canceled - @returned }

fn Offer.covers(self, line: Line) -> Bool {
  (@terms.only is none or @terms.only == line.product) and @terms.from <= line.day
}

fn Offer.earns(self, lines: [Line]) -> Int {
  lines.filter(line => line.under == @id).sum(line => line.boxes()) / @terms.buy * @terms.get
}

// The lines as they'd be if the offer took those that it covers and that `may_go` allows.
fn Offer.taking(self, lines: [Line], may_go: fn(Line) -> Bool) -> List<Line> {
  lines.map(line => if may_go(line) and @covers(line) { Line { ..line, under: @id } } else { line })
}

// Both are in the order that they were entered.
data Model { offers: List<Offer> = [], lines: List<Line> = [] }

// The offer that would give the most for each box takes the order's open lines that it covers. A
// tie goes to the better rate, and then to the first offer.
fn Model.choose_for(edit self, order: Int) {
  var best: Offer? = none, best_gain = 0, best_boxes = 1
  for offer in @offers {
    open = @lines.filter(line => line.order == order and line.under is none and offer.covers(line))
    if open.is_empty() { continue }

    gain = offer.earns(offer.taking(@lines, line => open.has(line))) - offer.earns(@lines)
    boxes = max(open.sum(line => line.boxes()), 1)
    lead = gain * best_boxes - best_gain * boxes
    is_better = if best is some(other) {
      lead > 0
        or (lead == 0 and offer.terms.get * other.terms.buy > other.terms.get * offer.terms.buy)
    } else {
      true
    }

    if is_better { (best, best_gain, best_boxes) = (offer, gain, boxes) }
  }

  taker = best else return
  @lines = taker.taking(@lines, line => line.order == order and line.under is none)
  @choose_for(order)
}

fn Model.total(self, lines: [Line]) -> Int { @offers.sum(offer => offer.earns(lines)) }

fn Model.move_lines(edit self) {
  var best = copy @lines
  for offer in @offers {
    after = offer.taking(@lines, line => not line.is_pinned)
    if @total(after) > @total(best) { best = after }
  }

  if best == @lines { return }
  @lines = best
  @move_lines()
}

fn Model.look_again(edit self) {
  for edit line in @lines {
    if not @offers.any(offer => line.under == offer.id and offer.covers(line)) {
      (line.under, line.is_pinned) = (none, false)
    }
  }

  for line in @lines.sorted_by(line => (line.day, line.order)) { @choose_for(line.order) }
  @move_lines()
}

fn Model.place(edit self, number: Int, day: Int, lines: [(Int, Int)]) {
  placed = manager().post("/orders", order_body("PO-{number}", acme, "2027-01-0{day}", lines))
  for at, (product, ordered) in lines {
    id = placed.int_at("lines.{at}.id")
    @lines.push(Line { id, order: placed.int_at("id"), product, day, ordered })
  }
}

fn Terms.deal(self, number: Int) -> Deal {
  Deal {
    name: "Offer {number}",
    starts_on: "2027-01-0{@from}",
    buy: @buy,
    get: @get,
    product_ids: if @only is some(glove) { [glove] } else { [small, medium] },
  }
}

fn Model.take_step(edit self, step: Step, number: Int) {
  match step {
    :place(product, boxes, day) => @place(number, day, [(product, boxes)])
    :place_both(smalls, mediums, day) => @place(number, day, [(small, smalls), (medium, mediums)])
    :correct_order(pick, day) => {
      order = picked(@lines, pick)?.order else return
      expect correct_date(manager(), order, "2027-01-0{day}").status() == 200
      for edit line in @lines {
        if line.order == order { line.day = day }
      }
    }
    :delete_order(pick) => {
      order = picked(@lines, pick)?.order else return
      fits = @lines.all(line => line.order != order or line.returned == 0)
      expect manager().delete("/orders/{order}").status() == if fits { 204 } else { 409 }
      if not fits { return }
      @lines.retain(line => line.order != order)
    }
    :give_up(pick, boxes) => {
      edit line = picked(edit @lines, pick) else return
      fits = line.returned + boxes <= line.ordered
      expect cancel(line.id, boxes).status() == if fits { 200 } else { 409 }
      if not fits { return }
      line.canceled = boxes
    }
    :receive_and_return(pick) => {
      edit line = picked(edit @lines, pick) else return
      if line.boxes() == 0 { return }
      expect deliver(Parcel { packing_slip: "N-{number}", paid: [boxes_of(line.id, 1)] }).status()
        == 201
      expect send_back(SentBack { reference: "N-{number}", paid: [boxes_of(line.id, 1)] }).status()
        == 201
      line.returned += 1
      return
    }
    :enter_offer(terms) => @offers.push(Offer { id: add_offer(terms.deal(number)), terms })
    :correct_offer(pick, terms) => {
      edit offer = picked(edit @offers, pick) else return
      expect manager().put("/offers/{offer.id}", json.encode(terms.deal(number))).status() == 200
      offer.terms = terms
    }
    :delete_offer(pick) => {
      id = picked(@offers, pick)?.id else return
      expect manager().delete("/offers/{id}").status() == 204
      @offers.retain(offer => offer.id != id)
    }
    :put_under(pick, choice) => {
      offer = picked(@offers, choice) else return
      edit line = picked(edit @lines, pick) else return
      status = put_under(manager(), offer.id, line.id).status()
      expect status == if offer.covers(line) { 200 } else { 400 }
      if offer.covers(line) { (line.under, line.is_pinned) = (offer.id, true) }
      return
    }
  }

  @look_again()
}

data Placed is Json { id: Int, offer_id: Int? }

fn Model.check(self) {
  orders = Set.of(@lines.map(line => line.order)).keys()
  saved =
    orders.flat_map(id => json.decode<List<Placed>>(manager().get("/orders/{id}").json_at("lines")))
  expect saved == @lines.map(line => Placed { id: line.id, offer_id: line.under })
}

test "each line is under the offer that a plain model says" (first: Terms, steps: Steps) {
  set_time_limit(5m)

  // Begin with offers that compete, so that there's a choice to make.
  opening: List<Step> = [
    :enter_offer(first),
    :enter_offer(Terms { buy: 6, get: 1 }),
    :enter_offer(Terms { buy: 13, get: 3 }),
    :place_both(2, 1, 3),
  ]

  with_office(_ => {
    var model = Model {}
    for number, step in opening + steps {
      model.take_step(step, number)
      model.check()
    }
  })
}
