// Exact amounts of money.

pub type Usd = Decimal(2)

// Divides the amount in proportion to the weights, or evenly if they're all zero.
pub fn spread(amount: Usd, weights: [Size]) -> List<Usd> {
  require not weights.is_empty()
  claim result.size == weights.size
  claim result.sum(share => share.units) == amount.units

  is_even = weights.all(weight => weight == 0)
  amount.split_by_weights(weights.map(weight => if is_even { 1 } else { Int(weight) }))
    else panic("some weight is positive, and none is negative")
}

expect spread(1.00, [1, 1, 1]) == [0.34, 0.33, 0.33]
expect spread(-1.00, [0, 3, 1]) == [0, -0.75, -0.25]
expect spread(0.03, [0, 0]) == [0.02, 0.01]
