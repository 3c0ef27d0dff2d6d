// Which offer the running server counts a gift toward, as the records around it change. Unless a
// test says so, no free line names an offer.
import json
import keys
import sql
import tasks
import server/scenarios { TestClient }
import ./office {
  Deal, Parcel, SentBack, add_offer, boxes_of, boxes_owed, buy, buy_gloves, correct_date, deliver,
  free_gloves, lines_under, manager, masks, medium, name_gift, order, put_under, quarterly, receive,
  send_back, small, standing, try_return, with_office, with_old_records,
}

with scenarios
with Keys, KeyChecks = office.keys()

fn january(day: Int) -> Text { "2027-01-{day.zero_pad(2)}" }

fn received_and_owed(offer: Int) -> (Int, Int) {
  statement = manager().get("/offers/{offer}")
  (statement.int_at("received"), statement.int_at("owed"))
}

test "a better offer doesn't take the gifts that came, or the lines that earned them" {
  with_office(_ => {
    a = add_offer(Deal { ..quarterly("A", 10, 1), gift_ids: [small, medium] })
    for day in 1..=10 { _ = buy_gloves(10, on: january(day)) }
    free_gloves(9, on: january(11))
    b = add_offer(quarterly("B", 10, 2))
    for day in [13, 14] {
      expect lines_under(a) == [1, 2, 3, 4, 5, 6, 7, 8, 9] and received_and_owed(a) == (9, 0)
      expect lines_under(b) == [10] and boxes_owed() == 2
      _ = buy([(masks, 10)], on: january(day))
    }
  })
}

// Line 2 earned free line 2 under A. Lines 1 and 3 are under B, whose first order is older.
fn with_both_offers(scene: fn(Int, Int)) {
  with_office(_ => {
    (a, b) = (add_offer(quarterly("A", 10, 1)), add_offer(quarterly("B", 20, 3)))
    _ = buy_gloves(20, on: january(1))
    free_gloves(3, on: january(2))
    _ = buy_gloves(10, on: january(3))
    free_gloves(1, on: january(4))
    _ = buy_gloves(20, on: january(5))
    scene(a, b)
  })
}

test "a gift stays with its offer when an older one earns more" {
  with_both_offers((a, b) => {
    expect received_and_owed(a) == (1, 0) and received_and_owed(b) == (3, 3)

    _ = buy_gloves(10, on: january(6))
    expect lines_under(a) == [2, 4] and lines_under(b) == [1, 3]
    expect received_and_owed(a) == (1, 1) and received_and_owed(b) == (3, 3) and boxes_owed() == 4
  })
}

test "a gift that a return forfeits settles another offer, as the preview said" {
  with_both_offers((a, b) => {
    sent = SentBack { returned_on: january(6), paid: [boxes_of(2, 1)] }
    told = try_return(sent)
    expect told.int_at("offers.0.forfeited") == 1 and told.int_at("offers.0.already_received") == 1
    expect told.int_at("boxes_owed_before") == 3 and told.int_at("boxes_owed_after") == 2
    expect send_back(sent).json_at("effect") == told.body
    expect received_and_owed(a) == (0, 0) and received_and_owed(b) == (4, 2)
  })
}

test "the manager corrects a gift's offer, or has it matched afresh" {
  is_named = each(true, false)
  with_both_offers((a, b) => {
    expect received_and_owed(a) == (1, 0)
    expect name_gift(manager(), if is_named { b } else { none }, free_line: 2).status() == 200
    expect received_and_owed(a) == (0, 1) and received_and_owed(b) == (4, 2)
  })
}

test "a backorder that's entered late doesn't draw a gift to its offer" {
  with_office(_ => {
    a = add_offer(quarterly("A", 10, 1))
    b = add_offer(Deal { name: "B", product_ids: [masks], gift_ids: [small] })
    backorder = order([(masks, 10)], on: january(1))[0]
    _ = buy_gloves(10, on: january(3))
    free_gloves(1, on: january(4))
    _ = receive(backorder, 10, on: january(2))
    expect received_and_owed(a) == (1, 0) and received_and_owed(b) == (0, 1)
  })
}

test "a gift that's entered late doesn't displace the box that settled the offer" {
  with_office(ann => {
    _ = add_offer()
    _ = buy_gloves(10, on: january(1))
    for day in [3, 2] { free_gloves(1, on: january(day)) }
    expect ann.get("/owed").text_at("unmatched.0.delivered_on") == january(2)
  })
}

test "a box that was only sent ahead goes to an offer that earns one, and then stays" {
  with_office(_ => {
    a = add_offer(quarterly("A", 10, 1))
    b = add_offer(Deal { name: "B", product_ids: [masks], gift_ids: [small] })
    lines = order([(small, 10), (masks, 10)], on: january(1))
    free_gloves(1, on: january(2))
    expect received_and_owed(a) == (1, 0)

    for line in reverse lines { _ = deliver(Parcel { paid: [boxes_of(line, 10)] }) }
    expect received_and_owed(a) == (0, 1) and received_and_owed(b) == (1, 0)
  })
}

test "a gift that an offer gave up doesn't come back when it earns one again" {
  with_both_offers((a, b) => {
    _ = send_back(SentBack { paid: [boxes_of(2, 1)] })
    expect manager().delete("/returns/1").status() == 204
    expect received_and_owed(a) == (0, 1) and received_and_owed(b) == (4, 2)
  })
}

test "a gift stays with its offer while several people enter records at once" {
  with_both_offers((a, b) => {
    simulate(only: [], () => {
      _ = tasks.map_index(3, at => {
        if at == 0 {
          _ = buy_gloves(10, on: january(6))
        } else {
          free_gloves(1, on: january(6 + at))
        }
      })
    })

    expect lines_under(a).has(2) and boxes_owed() == 2
    expect manager().get("/offers/{a}").int_at("gifts_received.0.free_line_id") == 2
    expect received_and_owed(b) == (5, 1)
  })
}

// Offer 2 has earned the free box. Offer 1 would go first for it, once its backorder came.
const old_records: Sql = """
  insert into supplier (name) values ('Acme');
  insert into product (name) values ('Gloves S'), ('Gloves M');
  insert into offer (supplier_id, name, starts_on, ends_on, buy, get, product_ids, gift_ids) values
    (1, 'Medium', '2027-01-01', '2027-01-31', 10, 1, array[2], array[1]),
    (1, 'Small', '2027-01-01', '2027-01-31', 10, 1, array[1], array[1]);
  insert into purchase_order (supplier_id, reference, placed_on) values (1, 'PO-1', '2027-01-01');
  insert into order_line (order_id, product_id, ordered, offer_id) values (1, 2, 10, 1), (1, 1, 10, 2);
  insert into delivery (supplier_id, delivered_on) values (1, '2027-01-02');
  insert into paid_line values (1, 2, 10);
  insert into free_line (delivery_id, product_id, boxes) values (1, 1, 1)
  """

test "a gift from before matches were saved starts as it was matched then" {
  with_old_records(old_records, () => {
    expect received_and_owed(2) == (1, 0)
    expect deliver(Parcel { paid: [boxes_of(1, 10)] }).status() == 201
    expect received_and_owed(1) == (0, 1) and received_and_owed(2) == (1, 0)
  })
}

// ## Gifts that came before what's now their offer's first order

const offer_a = 1

// A's first order hasn't come. Free line 1 came after it, and before order 2, which earned a gift.
fn with_gift_between_orders(free_boxes: Int, scene: fn(TestClient)) {
  with_office(ann => {
    expect add_offer(quarterly("A", 10, 1)) == offer_a
    _ = order([(small, 10)], on: january(4))
    free_gloves(free_boxes, on: january(6))
    line = order([(small, 10)], on: january(7))[0]
    _ = receive(line, 10, on: january(8))
    scene(ann)
  })
}

// Enters an offer that gives gloves for masks, and an order that earns one box of them.
fn earn_gloves_with_masks() -> Int {
  d = add_offer(Deal { ..quarterly("D", 10, 1), product_ids: [masks], gift_ids: [small] })
  line = order([(masks, 10)], on: january(5))[0]
  _ = receive(line, 10, on: january(8))
  d
}

test "an offer that loses its first order keeps its gift, and the line that earned it" {
  change = each("deleted", "redated", "offer corrected", "line moved")
  with_gift_between_orders(1, ann => {
    _ = add_offer(Deal { ..quarterly("C", 10, 3), starts_on: january(7) })
    match change {
      "deleted" => expect ann.delete("/orders/1").status() == 204
      "redated" => expect correct_date(ann, 1, "2026-01-04").status() == 200
      "offer corrected" => {
        later = Deal { ..quarterly("A", 10, 1), starts_on: january(5) }
        expect manager().put("/offers/{offer_a}", json.encode(later)).status() == 200
      }
      else => {
        third = add_offer(quarterly("Third", 100, 1))
        expect put_under(manager(), third, line: 1).status() == 200
      }
    }

    // It's still so after the next change.
    for _ in 0..2 {
      expect lines_under(offer_a) == [2] and standing(offer_a) == "earned 1, received 1"
      expect boxes_owed() == 0 and ann.get("/owed").int_at("unmatched.size") == 0
      _ = order([(masks, 1)])
    }
  })
}

test "an early gift doesn't go to another offer, until the manager has it matched afresh" {
  with_gift_between_orders(1, ann => {
    d = earn_gloves_with_masks()
    expect ann.delete("/orders/1").status() == 204
    expect received_and_owed(offer_a) == (1, 0) and received_and_owed(d) == (0, 1)

    expect name_gift(manager(), none, free_line: 1).status() == 200
    expect received_and_owed(offer_a) == (0, 1) and received_and_owed(d) == (1, 0)
  })
}

test "a gift stays when its only order is corrected to a later day" {
  with_office(ann => {
    a = add_offer(quarterly("A", 10, 1))
    line = order([(small, 10)], on: january(5))[0]
    _ = receive(line, 10, on: "2027-02-01")
    free_gloves(1, on: january(10))
    expect correct_date(ann, 1, january(20)).status() == 200
    expect received_and_owed(a) == (1, 0)

    d = earn_gloves_with_masks()
    expect received_and_owed(a) == (1, 0) and received_and_owed(d) == (0, 1)
  })
}

test "an early box that was only sent ahead doesn't stay, though another of its line does" {
  with_gift_between_orders(2, ann => {
    expect standing(offer_a) == "earned 1, received 2"
    expect ann.delete("/orders/1").status() == 204
    _ = buy_gloves(10, on: january(9))
    expect standing(offer_a) == "earned 2, received 1, owed 1"
    expect ann.get("/owed").int_at("unmatched.0.boxes") == 1
  })
}

test "an early gift is matched afresh once its offer no longer needs it or gives its product" {
  terms = each(quarterly("A", 11, 1), Deal { ..quarterly("A", 10, 1), gift_ids: [masks] })
  with_gift_between_orders(1, ann => {
    expect ann.delete("/orders/1").status() == 204 and received_and_owed(offer_a) == (1, 0)
    for deal in [terms, quarterly("A", 10, 1)] {
      expect manager().put("/offers/{offer_a}", json.encode(deal)).status() == 200
      expect ann.get("/owed").int_at("unmatched.0.boxes") == 1
    }
  })
}
