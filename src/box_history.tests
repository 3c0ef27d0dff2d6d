// Follows each box of one order line from its order to its refund, and checks which ones the report
// of costs counts. The server only knows a line's totals, so this shares no formula with it.
import keys
import server/scenarios
import ./money { Usd }
import ./office {
  Bill, Parcel, SentBack, boxes_of, cancel, charge, deliver, enter, manager, order, send_back,
  small, with_office,
}

with scenarios
with Keys, KeyChecks = office.keys()

type Place = on_order | on_shelf | sent_back | canceled
data PaidBox { place: Place = :on_order, is_invoiced: Bool = false, is_credited: Bool = false }

// The boxes that an invoice is for, apart from any that were on an earlier one.
table Billing | places: List<Place> {
  kept        | [:on_shelf]
  shipped     | [:on_shelf, :sent_back]
  ahead       | [:on_shelf, :sent_back, :on_order]
}

type Few = Int where 1 <= it <= 4
type Step = receive(Few) | return_boxes(Few) | give_up(Few) | invoice(Billing) | credit(Few)
type Steps = List<Step> where it.size <= 12

const ordered = 10

data Line { id: Int, boxes: List<PaidBox> }

// Changes up to `most` of the boxes that fit, and returns how many it did.
fn Line.change(edit self, most: Int, fits: fn(PaidBox) -> Bool, change: fn(edit PaidBox)) -> Int {
  var changed = 0
  for edit box in @boxes {
    if changed < most and fits(box) {
      change(edit box)
      changed += 1
    }
  }

  changed
}

fn Line.move(edit self, most: Int, from: Place, to: Place) -> Int {
  @change(most, box => box.place == from, box => box.place = to)
}

fn Line.bill(self, number: Int, boxes: Int) {
  if boxes == 0 { return }
  bill = Bill { number: "INV-{number}", lines: [charge(@id, boxes, Usd.units(1_000 * boxes))] }
  expect enter(bill).status() == 201
}

fn PaidBox.is_gone(self) -> Bool { @place is :sent_back | :canceled }

fn Line.take_step(edit self, step: Step, number: Int) {
  match step {
    :receive(most) => {
      boxes = @move(most, :on_order, :on_shelf)
      expect boxes == 0
        or deliver(Parcel { packing_slip: "N-{number}", paid: [boxes_of(@id, boxes)] }).status()
          == 201
    }
    :return_boxes(most) => {
      boxes = @move(most, :on_shelf, :sent_back)
      expect boxes == 0
        or send_back(SentBack { reference: "N-{number}", paid: [boxes_of(@id, boxes)] }).status()
          == 201
    }
    :give_up(most) => {
      _ = @move(most, :on_order, :canceled)
      expect cancel(@id, @boxes.count(box => box.place is :canceled)).status() == 200
    }
    :invoice(billing) => {
      boxes = @change(
        ordered,
        box => not box.is_invoiced and billing.places.has(box.place),
        box => box.is_invoiced = true,
      )
      @bill(number, boxes)
    }
    :credit(most) => {
      boxes = @change(
        most,
        box => box.is_gone() and box.is_invoiced and not box.is_credited,
        box => box.is_credited = true,
      )
      @bill(number, -boxes)
    }
  }
}

fn Line.check_boxes_counted(self) {
  costs = manager().get("/costs")
  paid = costs.int_at("products.0.paid_boxes")
  uninvoiced = costs.int_at("products.0.uninvoiced_boxes")

  // Every box that we have, or have paid ahead for, is in one column or the other. No other box is.
  expect paid + uninvoiced
    == @boxes.count(box => box.place is :on_shelf or (box.place is :on_order and box.is_invoiced))

  // An invoice doesn't say which boxes it's for, so a returned box's may be taken for a kept one's.
  waiting = @boxes.count(box => box.place is :on_shelf and not box.is_invoiced)
  unrefunded = @boxes.count(box => box.is_gone() and box.is_invoiced and not box.is_credited)
  expect uninvoiced == max(waiting - unrefunded, 0)
}

fn check_history(steps: [Step]) {
  with_office(_ => {
    var line = Line { id: order([(small, ordered)])[0], boxes: List.filled(ordered, PaidBox {}) }
    for number, step in steps {
      line.take_step(step, number)
      line.check_boxes_counted()
    }
  })
}

test "the cost per box counts just the boxes that we have, or have paid ahead for" (steps: Steps) {
  set_time_limit(5m)
  check_history(steps)
}

test "it counts just those once part of an order has come, whichever boxes are invoiced" (
  billing: Billing,
  is_invoiced_first: Bool,
  returned: Few,
  steps: Steps,
) {
  set_time_limit(5m)
  var opening: List<Step> = [:receive(4), :return_boxes(returned), :invoice(billing)]
  if is_invoiced_first { opening.swap(1, 2) }
  check_history(opening + steps)
}
