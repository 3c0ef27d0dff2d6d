// An offer's terms: which purchases count, and what they earn.
import json { Json }
import sql { Row }
import time { Date }
import server/row_ids { Id }
import ./access { Offers, Products, Suppliers }
import ./fields { Boxes }

pub type DueDays = Int where 0 <= it <= 365
pub const usual_due_days = 30

// Whether the supplier's days to send a gift start once it's earned, or not before the offer ends.
pub type DueFrom = earned | end
pub DueFrom is Json
pub DueFrom is Row

// `get` free boxes for every `buy` boxes of the products, in any mix and over any number of orders.
// The free boxes may be any mix of the gifts.
pub data Offer is Json, Row {
  id: Id<Offers>,
  supplier_id: Id<Suppliers>,
  name: Text,
  starts_on: Date,
  ends_on: Date,  // The last day on which an order counts.
  buy: Boxes,
  get: Boxes,
  product_ids: List<Id<Products>>,
  gift_ids: List<Id<Products>>,
  due_days: DueDays = usual_due_days,
  due_from: DueFrom = :earned,
}

// Whether `day` is `other` or comes before it in the calendar.
pub spec fn is_by(day: Date, other: Date) -> Bool {
  day.year * 10_000 + day.month * 100 + day.day
    <= other.year * 10_000 + other.month * 100 + other.day
}

// It isn't told when the boxes arrive, so a late delivery can't change the answer.
pub fn Offer.covers(self, supplier: Id<Suppliers>, product: Id<Products>, placed_on: Date) -> Bool {
  // An order counts if it's placed during the offer, even on its first or last day.
  claim if supplier == @supplier_id and any listed in @product_ids { listed == product } {
    result == (is_by(@starts_on, placed_on) and is_by(placed_on, @ends_on))
  } else {
    not result
  }

  supplier == @supplier_id and @starts_on <= placed_on <= @ends_on and @product_ids.has(product)
}

// Whether there could be a purchase that both cover.
pub fn Offer.overlaps(self, other: Offer) -> Bool {
  // Offers that don't overlap are left out of the moves, so they mustn't share a purchase.
  claim every product: Id<Products> {
    every day: Date {
      if @covers(@supplier_id, product, day) and other.covers(@supplier_id, product, day) { result }
    }
  }

  @supplier_id == other.supplier_id
    and @starts_on <= other.ends_on
    and other.starts_on <= @ends_on
    and @product_ids.any(product => other.product_ids.has(product))
}

pub fn Offer.gives(self, supplier: Id<Suppliers>, product: Id<Products>) -> Bool {
  claim result == (supplier == @supplier_id and any gift in @gift_ids { gift == product })

  supplier == @supplier_id and @gift_ids.has(product)
}

// Returns the free boxes that this many paid ones earn.
pub fn Offer.earned_by(self, paid: Size) -> Size {
  // Gifts come in whole sets. We never ask for one that we haven't bought, or miss one that we
  // have.
  claim result % @get == 0
  claim result * @buy <= paid * @get
  claim (result + @get) * @buy > paid * @get

  paid / @buy * @get
}

// Returns the last day on which a gift that was earned on that day is on time.
pub fn Offer.due_on(self, earned_on: Date) -> Date {
  spec from = if @due_from is :end and is_by(earned_on, @ends_on) { @ends_on } else { earned_on }
  claim if from.plus_days(@due_days) is some(day) {
    result == day
  } else {
    result.year == 9999 and result.month == 12 and result.day == 31
  }

  // No gift is late before it's earned.
  claim result.day_number() >= earned_on.day_number()

  start = if @due_from is :end { max(earned_on, @ends_on) } else { earned_on }
  start.plus_days(@due_days) else Date { year: 9999, month: 12, day: 31 }
}

// An offer, the paid boxes that count toward it, and the gifts that won't be sent.
pub data Tally is Row {
  offer: Offer,
  first_ordered_on: Date?,
  kept: Size,  // Delivered, and not sent back.
  backordered: Size,
  closed: Size = 0,  // In free boxes.
}

// What the claims mean by the gifts that an offer has earned.
pub spec fn Tally.gifts_earned(self) -> Int { @kept / @offer.buy * @offer.get }

// The boxes that will count once the backorders have arrived.
pub fn Tally.expected(self) -> Size { @kept + @backordered }

pub fn Tally.earned(self) -> Size { @offer.earned_by(@kept) }
pub fn Tally.earned_with_backorders(self) -> Size { @offer.earned_by(@expected()) }

// How many of that many gifts the supplier has to send.
pub fn Tally.less_closed(self, gifts: Size) -> Size { max(gifts - @closed, 0) }
