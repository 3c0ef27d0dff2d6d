// Spreads what was spent, less any credits, over the paid boxes and the free ones that they earned.
import sql { Row }
import server/row_ids { Id }
import ./access { Offers, Products }
import ./money { Usd }

// All that was paid for of one product, under one offer or under none.
pub data Purchase is Row {
  offer_id: Id<Offers>?,
  product_id: Id<Products>,
  boxes: Size,
  spent: Usd,
  kept: Size = 0,  // The boxes that were delivered and not sent back, invoiced or not.
}

// Free boxes that have arrived, and the offer that they were matched to.
pub data FreeGoods { offer_id: Id<Offers>, product_id: Id<Products>, boxes: Size }

// All that was credited for an offer's closed gifts, and the products that the offer covers.
pub data Credit is Row { offer_id: Id<Offers>, product_ids: List<Id<Products>>, amount: Usd }

// One product's part of a credit.
pub data Refund { offer_id: Id<Offers>, product_id: Id<Products>, amount: Usd }

// Shares each credit by the kept boxes under its offer, or equally if there are none.
pub fn refunds(purchases: [Purchase], credits: [Credit]) -> List<Refund> {
  claim result.sum(refund => refund.amount.units) == credits.sum(credit => credit.amount.units)

  kept = Map.of(purchases, each => ((each.offer_id, each.product_id), each.kept))
  var all = List<Refund>()
  for Credit { offer_id, product_ids, amount } in credits {
    shares = money.spread(amount, product_ids.map(id => kept.get((offer_id, id)) else 0))
    for at, share in shares {
      if share != 0 {
        all.push(Refund { offer_id, product_id: product_ids[at], amount: share })
      }
    }
  }

  all
}

// A refund joins its purchase, so that what that gives to the free boxes is rounded only once.
pub fn less_refunds(purchases: [Purchase], refunded: [Refund]) -> List<Purchase> {
  claim result.sum(each => each.spent.units)
    == purchases.sum(each => each.spent.units) - refunded.sum(each => each.amount.units)

  positions = Map.of_pairs(
    List.filled_by(purchases.size, at => ((purchases[at].offer_id, purchases[at].product_id), at))
  )
  var net = copy purchases
  for Refund { offer_id, product_id, amount } in refunded {
    if positions.get((offer_id, product_id)) is some(at) {
      net[at].spent -= amount
    } else {
      net.push(Purchase { offer_id, product_id, boxes: 0, spent: -amount })
    }
  }

  net
}

pub type Costs = Map<Id<Products>, Usd>

pub spec fn total_cents(costs: Costs) -> Int { costs.values().sum(cost => cost.units) }

// Returns the part of the spending that each product bears.
pub fn real_costs(purchases: [Purchase], gifts: [FreeGoods]) -> Costs {
  claim total_cents(result) == purchases.sum(purchase => purchase.spent.units)

  var costs = Costs()
  by_offer = purchases.group_by(purchase => purchase.offer_id)
  for group in by_offer.entry_list() {
    spread_offer(edit costs, group.value, gifts.filter(gift => group.key == gift.offer_id))
  }

  proof sum_by_groups(purchases, each => each.offer_id, by_offer, each => each.spent.units)
  costs
}

// Every purchase gives the same fraction of its cost to the free boxes, which is their fraction of
// all the boxes. So if the prices are equal, every box comes out the same, and if they aren't, a
// dear paid box stays dearer than a cheap one.
fn spread_offer(edit costs: Costs, purchases: [Purchase], gifts: [FreeGoods]) {
  claim total_cents(costs)
    == total_cents(old costs) + purchases.sum(purchase => purchase.spent.units)

  paid_boxes = purchases.sum(purchase => purchase.boxes)
  free_boxes = gifts.sum(gift => gift.boxes)
  var given: Usd = 0
  for at, purchase in purchases {
    invariant total_cents(costs) + given.units
      == total_cents(old costs) + purchases[..at].sum(done => done.spent.units)
    invariant free_boxes > 0 or given == 0

    part = free_part(purchase.spent, paid_boxes, free_boxes)
    costs.get_or_insert(purchase.product_id, 0) += purchase.spent - part
    given += part
  }

  // These two steps only make the proof quicker.
  prove total_cents(costs) + given.units
    == total_cents(old costs) + purchases.sum(purchase => purchase.spent.units)
  prove not gifts.is_empty() or given == 0
  if gifts.is_empty() { return }
  shares = money.spread(given, gifts.map(gift => gift.boxes))
  spec before = total_cents(costs)
  for at, share in shares {
    invariant total_cents(costs) == before + shares[..at].sum(done => done.units)

    costs.get_or_insert(gifts[at].product_id, 0) += share
  }
}

fn free_part(spent: Usd, paid_boxes: Size, free_boxes: Size) -> Usd {
  claim if free_boxes == 0 { result == 0 }

  // It's the free boxes' fraction of all the boxes, to the nearest cent.
  claim 2 * (result.units * (paid_boxes + free_boxes) - spent.units * free_boxes).abs()
    <= paid_boxes + free_boxes

  // Gifts never make a paid box dearer, or its cost negative.
  claim if spent >= 0 { 0 <= result <= spent }

  if free_boxes == 0 { return 0 }
  spent.mul_div(free_boxes, paid_boxes + free_boxes, :half_even) else panic("it's a fraction of it")
}
