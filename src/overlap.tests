// How the running server divides lines among offers that cover the same purchases.
import keys
import server/scenarios
import ./office { Deal, add_offer, boxes_owed, buy, manager, small, with_office }

with scenarios
with Keys, KeyChecks = office.keys()

fn quarterly(name: Str, buy: Int, get: Int) -> Deal {
  Deal { name, ends_on: "2027-03-31", buy, get, product_ids: [small] }
}

// The ids of the lines that count toward the offer, oldest first.
fn lines_under(offer: Int) -> List<Int> {
  statement = manager().get("/offers/{offer}")
  List.filled_by(statement.int_at("purchases.size"), at => statement.int_at("purchases.{at}.id"))
}

test "a bigger offer doesn't hide the gifts that small orders earned" {
  with_office(_ => {
    (a, b) = (add_offer(quarterly("A", 10, 1)), add_offer(quarterly("B", 100, 15)))
    for _ in 0..12 { _ = buy([(small, 6)]) }
    expect boxes_owed() == 7 and lines_under(a).size == 12

    for _ in 0..5 { _ = buy([(small, 6)]) }
    expect boxes_owed() == 15 and lines_under(b).size == 17
  })
}
