// The same paper isn't recorded twice, and no name is used twice.
import json
import keys
import sql
import tasks
import server/scenarios { Reply }
import ./office {
  Bill, Closing, Deal, FreeBack, Gift, Parcel, SentBack, acme, add_offer, benson, boxes_of, buy,
  charge, close, deliver, enter, manager, masks, medium, named, order, order_body, quarterly,
  send_back, small, with_office, with_old_records, with_untrimmed_records,
}

with scenarios
with Keys, KeyChecks = office.keys()

test "case and spaces at the ends don't make a number or a name a new one" {
  with_office(ann => {
    slip = Parcel { packing_slip: "A1", free: [Gift {}] }
    expect deliver(slip).status() == 201
    refused = deliver(Parcel { ..slip, packing_slip: "a1 " })
    expect refused.status() == 409 and refused.text_at("code") == "already_recorded"
    expect deliver(Parcel { ..slip, packing_slip: "A 1" }).status() == 201

    for (reference, supplier, status) in [
      ("PO1", acme, 201),
      ("po1", acme, 409),
      ("po1", benson, 201),
    ] {
      body = order_body(reference, supplier, "2027-01-10", [(small, 1)])
      expect ann.post("/orders", body).status() == status
    }

    taken = ann.post("/products", `{"name":" gloves s"}`)
    expect taken.status() == 409 and taken.text_at("code") == "name_taken"
  })
}

test "a pasted line break, tab or no-break space doesn't make a new paper" {
  with_office(ann => {
    slip = Parcel { packing_slip: "PS-1", free: [Gift {}] }
    expect deliver(slip).status() == 201
    for packing_slip in ["PS-1\n", "\tps-1", "PS-1\u{a0} \r\n"] {
      refused = deliver(Parcel { ..slip, packing_slip })
      expect refused.status() == 409 and refused.text_at("code") == "already_recorded"
    }

    expect deliver(Parcel { ..slip, packing_slip: "PS- 1" }).status() == 201

    bill = Bill { number: "INV-1\n", lines: [charge(order([(small, 2)])[0], 1, 10)] }
    expect enter(bill).status() == 201
      and manager().get("/invoices/1").text_at("number") == "INV-1\n"
    doubled = enter(Bill { ..bill, number: "INV-1" })
    expect doubled.status() == 409 and doubled.text_at("code") == "already_recorded"

    taken = ann.post("/products", `{"name":"Gloves S\t"}`)
    expect taken.status() == 409 and taken.text_at("code") == "name_taken"
  })
}

test "a paper that's both a repeat and wrong gets the refusal that its route checks first" {
  with_office(ann => {
    _ = add_offer(quarterly("A", 10, 1))
    expect ann.post("/orders", order_body("N1", acme, "2027-01-10", [(small, 10)])).status() == 201
    expect deliver(Parcel { packing_slip: "N1", paid: [boxes_of(1, 10)] }).status() == 201
    expect send_back(SentBack { reference: "N1", paid: [boxes_of(1, 1)] }).status() == 201
    expect enter(Bill { number: "N1", lines: [charge(1, 10, 100)] }).status() == 201

    // There's no product 9, and no order line 9.
    expect ann.post("/orders", order_body("n1", acme, "2027-01-10", [(9, 10)])).status() == 400
    expect enter(Bill { number: "n1", lines: [charge(9, 10, 100)] }).status() == 400
    for refused in [
      deliver(Parcel { packing_slip: "n1", paid: [boxes_of(9, 10)] }),
      send_back(SentBack { reference: "n1", paid: [boxes_of(9, 1)] }),
      manager().post("/offers", json.encode(quarterly("A", 10, 1))),
    ] {
      expect refused.status() == 409 and refused.text_at("code") == "already_recorded"
    }

    other = add_offer(Deal { ..quarterly("B", 10, 1), starts_on: "2027-02-01" })
    renamed = manager().put("/offers/{other}", json.encode(quarterly("A", 10, 1)))
    expect renamed.status() == 409 and not renamed.contains(`"code"`)
  })
}

// Each way to use a name or a number.
type Use =
  | supplier
  | product
  | order
  | delivery
  | sent_back
  | invoice
  | closure
  | offer
  | renamed_offer

// `try_number` counts the requests of one scene. It's run inside `with_uses`.
fn Use.send(self, name: Str, try_number: Int) -> Reply {
  match self {
    :supplier => manager().post("/suppliers", named(name))
    :product => manager().post("/products", named(name))
    :order => manager().post("/orders", order_body(name, acme, "2027-01-10", [(small, 1)]))
    :delivery => deliver(Parcel { packing_slip: name, free: [Gift { boxes: try_number }] })
    :sent_back => send_back(SentBack { reference: name, paid: [boxes_of(1, try_number)] })
    :invoice => enter(Bill { number: name, lines: [charge(1, try_number, 10)] })
    :closure => close(Closing { reference: name, boxes: try_number })
    :offer => manager().post("/offers", json.encode(Deal { name }))
    :renamed_offer => {
      deal = Deal { name: "Try {try_number}", starts_on: "2027-01-02" }
      manager().put("/offers/{add_offer(deal)}", json.encode(Deal { ..deal, name }))
    }
  }
}

// Order line 1 has boxes to return and to bill, and offer 1 has gifts to close.
fn with_uses(scene: fn()) {
  with_office(_ => {
    _ = add_offer(Deal { name: "Masks", get: 10, product_ids: [masks] })
    _ = buy([(small, 10), (masks, 10)])
    scene()
  })
}

const blanks: List<Text> = [" ", "\t", "\n", "\r", "\u{a0}"]
type Blank = Int where 0 <= it <= 4
type Padding = List<Blank> where it.size <= 3

// No other space is ignored, and nor is one in the middle. In UTF-8, an à ends as a no-break space
// does, and the letters of \t, \n and \r are just letters.
const words: List<Text> = [
  "az1",
  "a z1",
  "a\tz1",
  "az1\u{c}",
  "az1\u{2003}",
  "azé",
  "azÉ",
  "azà",
  "taz1",
  "az1n",
  "az1r",
]

type Word = Int where 0 <= it <= 10

// Spellings of one word differ only in the case of A to Z, and in the blanks at their ends.
data Spelling { word: Word, is_upper: Bool, before: Padding, after: Padding }

fn Spelling.typed(self) -> Text {
  word = if @is_upper { words[@word].upper_ascii() } else { copy words[@word] }
  @before.map(at => copy blanks[at]).join("") + word + @after.map(at => copy blanks[at]).join("")
}

test "another spelling of a name or a number is refused just as an exact repeat is" (
  first: Spelling,
  drawn: Spelling,
  is_same_word: Bool,
) {
  set_time_limit(5m)
  second = if is_same_word { Spelling { ..drawn, word: first.word } } else { drawn }
  with_uses(() => {
    for use in Use.all {
      expect use.send(first.typed(), 1).contains(json.quote(first.typed()))
      (exact, other) = (use.send(first.typed(), 2), use.send(second.typed(), 3))
      expect exact.status() == 409
      if first.word == second.word {
        expect other.status() == 409 and other.body == exact.body
      } else {
        expect other.status() < 300 and other.contains(json.quote(second.typed()))
      }
    }
  })
}

test "each blank is ignored at either end, and nothing else is" {
  with_office(_ => {
    for word in words { expect Use.product.send(word, 1).status() == 201 }
    for blank in blanks {
      for name in ["{blank}az1", "az1{blank}"] { expect Use.product.send(name, 1).status() == 409 }
      expect Use.product.send(blank, 1).status() == 400
    }
  })
}

test "when several people enter one name or number at once, it's recorded once" {
  use = each(Use.all)
  names = each(["A1", "a1 ", " a1"], ["A1\r\n", "a1\u{a0}", "\ta1"])
  with_uses(() => {
    statuses = tasks.map_index(3, at => use.send(names[at], at + 1).status())
    expect statuses.count(status => status < 300) == 1
    expect statuses.count(status => status == 409) == 2
  })
}

const old_doubles: sql.Sql = """
  insert into supplier (name) values ('Acme'), ('ACME');
  insert into product (name) values ('Gloves S'), ('gloves s ');
  insert into offer (supplier_id, name, starts_on, ends_on, buy, get, product_ids, gift_ids) values
    (1, 'Deal', '2027-01-01', '2027-01-31', 10, 1, array[1], array[1]),
    (1, 'deal', '2027-01-01', '2027-01-31', 10, 1, array[2], array[2]);
  insert into purchase_order (supplier_id, reference, placed_on) values
    (1, 'PO1', '2027-01-01'), (1, 'po1', '2027-01-01');
  insert into order_line (order_id, product_id, ordered, offer_id) values (1, 1, 10, 1), (2, 2, 10, 2);
  insert into delivery (supplier_id, packing_slip, delivered_on) values
    (1, 'A1', '2027-01-20'), (1, 'a1 ', '2027-01-20'), (1, null, '2027-01-20'), (1, null, '2027-01-20');
  insert into free_line (delivery_id, product_id, boxes) select id, 1, 1 from delivery
  """

test "doubles that were on record stay and still work, and either one stops a third" {
  deleted = each(1, 2)
  with_old_records(old_doubles, () => {
    expect manager().get("/deliveries").int_at("items.size") == 4
    expect deliver(Parcel { paid: [boxes_of(2, 10)] }).status() == 201
    corrected = Deal { name: "deal", get: 2, product_ids: [2] }
    expect manager().put("/offers/2", json.encode(corrected)).status() == 200
    expect manager().get("/offers/2").int_at("owed") == 2
    expect manager().put("/offers/2", json.encode(Deal { ..corrected, name: "Deal" })).status()
      == 409

    expect manager().delete("/deliveries/{deleted}").status() == 204
    expect deliver(Parcel { packing_slip: " a1", free: [Gift {}] }).status() == 409
  })
}

// Each table has a name, and the same with a line break after it.
const pasted_doubles: sql.Sql = """
  create table typed (id, name) as values (1, 'A1'), (2, 'A1' || chr(10));
  insert into supplier (name) select name from typed;
  insert into product (name) select name from typed;
  insert into offer (supplier_id, name, starts_on, ends_on, buy, get, product_ids, gift_ids)
    select 1, name, '2027-01-01', '2027-01-31', 10, 5, array[id], array[id] from typed;
  insert into purchase_order (supplier_id, reference, placed_on) select 1, name, '2027-01-02' from typed;
  insert into order_line (order_id, product_id, ordered, offer_id) select id, id, 20, id from typed;
  insert into delivery (supplier_id, packing_slip, delivered_on) select 1, name, '2027-01-20' from typed;
  insert into paid_line select id, id, 20 from typed;
  insert into goods_return (supplier_id, reference, returned_on) select 1, name, '2027-01-21' from typed;
  insert into paid_return select id, id, 1 from typed;
  with added as (
    insert into invoice (supplier_id, number, issued_on, shipping_and_tax, total)
    select 1, name, '2027-01-21', 0, 10 from typed)
  insert into invoice_line select id, id, 1, 10, 10 from typed;
  insert into closure (supplier_id, offer_id, reference, closed_on, boxes)
    select 1, id, name, '2027-03-01', 1 from typed
  """

test "pasted doubles that were on record stay and still work, and the pasted one stops a third" {
  with_untrimmed_records(pasted_doubles, () => {
    for list in [
      "suppliers", "products", "offers", "orders", "deliveries", "returns", "invoices", "closures",
    ] {
      listed = manager().get("/{list}")
      expect listed.int_at("items.size") == 2 and listed.contains(json.quote("A1\n"))
    }

    corrected = Deal { name: "A1\n", get: 6, product_ids: [2] }
    expect manager().put("/offers/2", json.encode(corrected)).status() == 200
    expect office.correct_date(manager(), 2, "2027-01-03").status() == 200
    expect manager().get("/offers/2").int_at("owed") == 5

    for list in ["closures", "invoices", "returns", "deliveries", "orders", "offers"] {
      expect manager().delete("/{list}/1").status() == 204
    }

    paid = [boxes_of(2, 1)]
    for reply in [
      close(Closing { offer_id: 2, reference: "A1" }),
      enter(Bill { number: "A1", lines: [charge(2, 1, 10)] }),
      send_back(SentBack { reference: "A1", paid }),
      deliver(Parcel { packing_slip: "A1", free: [Gift {}] }),
      manager().post("/orders", order_body("A1", acme, "2027-01-10", [(small, 1)])),
      manager().post("/offers", json.encode(Deal { name: "A1" })),
    ] {
      expect reply.status() == 409 and reply.text_at("code") == "already_recorded"
    }
  })
}

test "a delivery with no slip number is recorded once" {
  with_office(ann => {
    parcel = Parcel { delivered_on: "2027-02-01", free: [Gift {}] }
    expect deliver(parcel).status() == 201
    refused = deliver(parcel)
    expect refused.status() == 409 and refused.text_at("code") == "already_recorded"

    expect deliver(Parcel { ..parcel, free: [Gift { boxes: 2 }] }).status() == 201
    expect deliver(Parcel { ..parcel, delivered_on: "2027-02-02" }).status() == 201
    expect deliver(Parcel { ..parcel, packing_slip: "B2" }).status() == 201
    expect ann.delete("/deliveries/1").status() == 204 and deliver(parcel).status() == 201
  })
}

test "a paper with no number is refused as a repeat, even if it used up its line" {
  with_office(_ => {
    paid = [boxes_of(buy([(small, 2)])[0], 2)]
    expect deliver(Parcel { delivered_on: "2027-01-10", paid }).text_at("code")
      == "already_recorded"
    expect send_back(SentBack { paid }).status() == 201
    expect send_back(SentBack { paid }).text_at("code") == "already_recorded"
  })
}

test "a return that lists a free line twice is a mistake, and not a repeat of their total" {
  with_office(_ => {
    _ = deliver(Parcel { free: [Gift { boxes: 4 }] })
    expect send_back(SentBack { free: [FreeBack { free_line_id: 1, boxes: 2 }] }).status() == 201
    half = FreeBack { free_line_id: 1, boxes: 1 }
    expect send_back(SentBack { free: [half, half] }).status() == 400
  })
}

type Few = Int where 0 <= it <= 2

// A delivery or a return. The same boxes can be written in several ways.
data Paper {
  is_numbered: Bool,
  is_next_day: Bool,
  paid: [Few; 2],  // The boxes of order lines 1 and 2.
  free: [Few; 2],  // The boxes of products 1 and 2, or for a return, of free lines 1 and 2.
}

data Wording { is_reversed: Bool, names_offer: Bool, has_line_per_box: Bool }

fn Paper.send(self, wording: Wording, is_return: Bool, number: Str) -> Reply {
  ids = if wording.is_reversed { [2, 1] } else { [1, 2] }
  paid = ids.map(id => boxes_of(id, @paid[id - 1])).filter(line => line.boxes > 0)
  free = ids.map(id => (id, Int(@free[id - 1]))).filter(line => line.1 > 0)
  day = if @is_next_day { "2027-02-02" } else { "2027-02-01" }
  reference: Text? = if @is_numbered { number } else { none }
  if is_return {
    lines = free.map(((free_line_id, boxes)) => FreeBack { free_line_id, boxes })
    return send_back(SentBack { reference, returned_on: day, paid, free: lines })
  }

  offer_id = if wording.names_offer { 1 } else { none }
  gifts = free.flat_map(((product_id, boxes)) => {
    (lines, each_has) = if wording.has_line_per_box { (boxes, 1) } else { (1, boxes) }
    List.filled(lines, Gift { product_id, boxes: each_has, offer_id })
  })

  deliver(Parcel { packing_slip: reference, delivered_on: day, paid, free: gifts })
}

fn with_boxes_to_receive_or_return(scene: fn()) {
  with_office(_ => {
    _ = add_offer()
    paid = order([(small, 50), (small, 50)]).map(line => boxes_of(line, 20))
    _ = deliver(Parcel {
      paid,
      free: [small, medium].map(product_id => Gift { product_id, boxes: 20 }),
    })

    scene()
  })
}

test "a paper is refused just if it and another have no number, and the same date and boxes" (
  drawn: Paper,
  wordings: [Wording; 2],
  is_return: Bool,
) {
  set_time_limit(5m)
  first = Paper { ..drawn, is_numbered: false, paid: [drawn.paid[0], max(drawn.paid[1], 1)] }
  papers = [
    drawn,
    first,
    Paper { ..first, is_numbered: true },
    Paper { ..first, is_next_day: not first.is_next_day },
    Paper { ..first, paid: [first.paid[1], first.paid[0]] },
    Paper { ..first, free: [first.free[1], first.free[0]] },
    Paper { ..first, free: [(first.free[0] + 1) % 3, first.free[1]] },
    Paper { ..first, paid: [0, 0], free: [first.free[0], 1] },
    first,
  ]

  with_boxes_to_receive_or_return(() => {
    var recorded = List<Paper>()
    for at, paper in papers {
      if paper.paid == [0, 0] and paper.free == [0, 0] { continue }
      reply = paper.send(wordings[min(at / 2, 1)], is_return, "N-{at}")
      if not paper.is_numbered and recorded.has(paper) {
        expect reply.status() == 409 and reply.text_at("code") == "already_recorded"
      } else {
        expect reply.status() == 201
        recorded.push(paper)
      }
    }
  })
}

test "another supplier's paper with no number isn't a repeat" {
  with_office(_ => {
    for supplier_id in [acme, benson] {
      expect deliver(Parcel { supplier_id, free: [Gift {}] }).status() == 201
    }
  })
}

test "when several people enter a paper with no number at once, it's recorded once" {
  is_return = each(true, false)
  paper = Paper { is_numbered: false, is_next_day: false, paid: [0, 0], free: [1, 2] }
  with_boxes_to_receive_or_return(() => {
    statuses = simulate(only: [], () => tasks.map_index(3, at => {
      wording = Wording { is_reversed: at == 1, names_offer: at == 2, has_line_per_box: false }
      paper.send(wording, is_return, "").status()
    }))

    expect statuses.sorted() == [201, 409, 409]
  })
}
