// Helpers for tests that run the real server beside an empty database.
import json { Json }
import keys { FakeKeys }
import sql
import server/db { Schema }
import server/scenarios { Reply, TestClient, as_user }
import server/test_db
import ./database
import ./database/tables
import ./main
import ./money { Usd }

const admin_token: Str = "the admin's token for tests"

// The test database accepts any client, so its password is empty.
pub fn keys() -> FakeKeys {
  FakeKeys.with_keys([("DATABASE_URL", "".bytes), ("ADMIN_TOKEN", admin_token.bytes)])
}

pub fn with_server(scene: fn()) { test_db.run(main.main, database.Migrations.steps, scene) }

// Steps can only be compared by their statements, and a rule has none of its own.
fn position_of(table_step: db.Step) -> Int {
  database.Migrations.steps.find_where(step => step.statement() == table_step.statement())
    else panic("it's one of the migrations")
}

// Starts the server on records from before it saved which boxes had settled which offer.
pub fn with_old_records(inserts: Sql, scene: fn()) {
  earlier = database.Migrations.steps[..position_of(tables.create_settled_gift)]
  test_db.run(main.main, earlier, inserts: [inserts], scene)
}

// The same for records from when closures existed, but only spaces were trimmed from a name.
pub fn with_untrimmed_records(inserts: Sql, scene: fn()) {
  earlier = database.Migrations.steps[..position_of(tables.create_closure) + 1]
  test_db.run(main.main, earlier, inserts: [inserts], scene)
}

pub fn with_token(name: Str, token: Str) -> TestClient {
  as_user(name).with_header("authorization", "Bearer {token}")
}

pub fn manager() -> TestClient { with_token("admin", admin_token) }

pub fn add_assistant(name: Str) -> TestClient {
  body = json.object().put("name", name).put("role", "assistant").finish()
  id = manager().post("/accounts", body).int_at("id")
  with_token(name, manager().post("/accounts/{id}/token", "").text_at("token"))
}

// The ids that `with_office` gives its suppliers and products.
pub const acme = 1
pub const benson = 2
pub const small = 1
pub const medium = 2
pub const masks = 3

// Runs the scene with a catalog, and gives it an assistant.
pub fn with_office(scene: fn(TestClient)) {
  with_server(() => {
    ann = add_assistant("ann")
    for name in ["Acme", "Benson"] { _ = ann.post("/suppliers", named(name)) }
    for name in ["Gloves S", "Gloves M", "Masks"] { _ = ann.post("/products", named(name)) }
    scene(ann)
  })
}

pub fn named(name: Str) -> Text { json.object().put("name", name).finish() }

data ProductBoxes is Json { product_id: Int, boxes: Int }

// Each line is a product and a number of boxes.
pub fn order_body(reference: Str, supplier: Int, on: Str, lines: [(Int, Int)]) -> Text {
  json.object()
    .put("supplier_id", supplier)
    .put("reference", reference)
    .put("placed_on", on)
    .put("lines", lines.map(((product_id, boxes)) => ProductBoxes { product_id, boxes }))
    .finish()
}

// Records an order under a new reference, and returns the ids of its lines.
pub fn order(lines: [(Int, Int)], on: Str = "2027-01-10", supplier: Int = acme) -> List<Int> {
  listed = manager().get("/orders")
  newest = if listed.int_at("items.size") == 0 { 0 } else { listed.int_at("items.0.id") }
  reference = "PO-{newest + 1}"
  placed = manager().post("/orders", order_body(reference, supplier, on, lines))
  expect placed.status() == 201
  List.filled_by(lines.size, at => placed.int_at("lines.{at}.id"))
}

pub fn correct_date(by: TestClient, order_id: Int, placed_on: Str) -> Reply {
  by.put("/orders/{order_id}/date", json.object().put("placed_on", placed_on).finish())
}

pub fn cancel(line: Int, boxes: Int) -> Reply {
  manager().put("/order-lines/{line}/canceled", json.object().put("boxes", boxes).finish())
}

// By default, Acme gives a box of gloves for every ten ordered in January, in either size.
pub data Deal is Json {
  supplier_id: Int = acme,
  name: Text = "January gloves",
  starts_on: Text = "2027-01-01",
  ends_on: Text = "2027-01-31",
  buy: Int = 10,
  get: Int = 1,
  product_ids: List<Int> = [small, medium],
  gift_ids: List<Int>? = none,
  due_days: Int? = none,
  due_from: Text? = none,
}

pub fn quarterly(name: Str, buy: Int, get: Int) -> Deal {
  Deal { name, ends_on: "2027-03-31", buy, get, product_ids: [small] }
}

pub fn add_offer(deal: Deal = Deal {}) -> Int {
  manager().post("/offers", json.encode(deal)).int_at("id")
}

// The ids of the lines that count toward the offer, oldest first.
pub fn lines_under(offer: Int) -> List<Int> {
  statement = manager().get("/offers/{offer}")
  List.filled_by(statement.int_at("purchases.size"), at => statement.int_at("purchases.{at}.id"))
}

pub fn put_under(by: TestClient, offer: Int, line: Int) -> Reply {
  by.put("/order-lines/{line}/offer", json.object().put("offer_id", offer).finish())
}

// With none, it sends null.
pub fn name_gift(by: TestClient, offer: Int?, free_line: Int) -> Reply {
  by.put("/free-lines/{free_line}/offer", "\{\"offer_id\":{json.encode(offer)}}")
}

pub data LineBoxes is Json { order_line_id: Int, boxes: Int }
pub data Gift is Json { product_id: Int = small, boxes: Int = 1, offer_id: Int? = none }

pub data Parcel is Json {
  supplier_id: Int = acme,
  packing_slip: Text? = none,
  delivered_on: Text = "2027-01-20",
  paid: List<LineBoxes> = [],
  free: List<Gift> = [],
}

pub fn boxes_of(line: Int, boxes: Int) -> LineBoxes { LineBoxes { order_line_id: line, boxes } }

pub fn deliver(parcel: Parcel) -> Reply { manager().post("/deliveries", json.encode(parcel)) }

// Records a delivery of paid boxes, and returns its id.
pub fn receive(line: Int, boxes: Int, on: Str) -> Int {
  reply = deliver(Parcel { delivered_on: on, paid: [boxes_of(line, boxes)] })
  expect reply.status() == 201
  reply.int_at("id")
}

// Records a delivery of free boxes of small gloves.
pub fn free_gloves(boxes: Int = 1, on: Str = "2027-01-20", offer_id: Int? = none) {
  expect deliver(Parcel { delivered_on: on, free: [Gift { boxes, offer_id }] }).status() == 201
}

// Records an order and its whole delivery, and returns the ids of its lines.
pub fn buy(lines: [(Int, Int)], on: Str = "2027-01-10") -> List<Int> {
  ids = order(lines, on)
  paid = List.filled_by(ids.size, at => boxes_of(ids[at], lines[at].1))
  expect deliver(Parcel { delivered_on: on, paid }).status() == 201
  ids
}

// The same for one line of small gloves.
pub fn buy_gloves(boxes: Int, on: Str = "2027-01-10") -> Int { buy([(small, boxes)], on)[0] }

pub fn boxes_owed() -> Int { manager().get("/owed").int_at("boxes_owed") }

pub data FreeBack is Json { free_line_id: Int, boxes: Int }

pub data SentBack is Json {
  supplier_id: Int = acme,
  reference: Text? = none,
  returned_on: Text = "2027-03-01",
  paid: List<LineBoxes> = [],
  free: List<FreeBack> = [],
}

pub fn try_return(sent: SentBack) -> Reply { manager().post("/returns/preview", json.encode(sent)) }
pub fn send_back(sent: SentBack) -> Reply { manager().post("/returns", json.encode(sent)) }

pub data Charge is Json { order_line_id: Int, boxes: Int, amount: Usd }

pub data Bill is Json {
  supplier_id: Int = acme,
  number: Text = "INV-1",
  issued_on: Text = "2027-03-01",
  shipping_and_tax: Usd = 0,
  lines: List<Charge>,
}

pub fn charge(line: Int, boxes: Int, amount: Usd) -> Charge {
  Charge { order_line_id: line, boxes, amount }
}

pub fn enter(bill: Bill) -> Reply { manager().post("/invoices", json.encode(bill)) }

pub fn total_spent(query: Str = "") -> Text {
  manager().get("/costs{query}").json_at("total_spent")
}

pub data Closing is Json {
  offer_id: Int = 1,
  reference: Text = "W-1",
  closed_on: Text = "2027-03-01",
  boxes: Int = 1,
  credit: Usd? = none,
}

pub fn close(closing: Closing) -> Reply { manager().post("/closures", json.encode(closing)) }

// The parts of the offer's standing that aren't zero, as in "earned 2, received 1, owed 1".
pub fn standing(offer: Int) -> Text {
  statement = manager().get("/offers/{offer}")
  ["earned", "received", "closed", "owed", "pending", "unearned"]
    .filter(part => statement.int_at(part) != 0)
    .map(part => "{part} {statement.int_at(part)}")
    .join(", ")
}

// The item that a generated number picks, or none if there are none.
pub fn picked<T>(items: [T], pick: Int) -> edit T? {
  if items.is_empty() { none } else { items[pick % items.size] }
}
