// Sharing out what the cooperative made.
import ./coffee { Coffee }
import ./contract { max_moisture, min_moisture }
import ./units { Grams, Pesos, Seat }

// A tied vote goes to the rule that's listed first.
pub type PaymentRule = by_weight | by_quality | by_lot

// What the rules need to know of a delivery. `fetched` is its part of what its lot was sold for.
pub data Contribution { grower: Seat, received: Coffee, advance: Pesos, fetched: Pesos }

// A grower's `share` is in proportion to their `points`. They have had `advances` of it already, so
// `final_payment` is negative if those were more.
pub data Payout { points: Int, share: Pesos, advances: Pesos, final_payment: Pesos }

pub fn points(rule: PaymentRule, contribution: Contribution) -> Int {
  match rule {
    :by_weight => contribution.received.dry_weight()
    :by_quality => graded_weight(contribution.received)
    :by_lot => contribution.fetched
  }
}

// Coffee scores 100, less 5 for each 1% of defects, and less 10 if its moisture wouldn't do for a
// contract. The worst still scores 20.
fn graded_weight(coffee: Coffee) -> Grams {
  moisture_penalty = if min_moisture <= coffee.moisture() <= max_moisture { 0 } else { 10 }
  score = max(100 - coffee.defects() / 20 - moisture_penalty, 20)
  coffee.dry_weight() * score / 100
}

// Shares out `net`, which is sales minus costs, and returns a payout for each seat.
pub fn settle(
  rule: PaymentRule,
  growers: Size,
  net: Pesos,
  contributions: [Contribution],
) -> List<Payout> {
  require growers > 0

  var earned = List.filled(growers, 0), advances = List.filled(growers, 0)
  for contribution in contributions {
    earned[contribution.grower] += points(rule, contribution)
    advances[contribution.grower] += contribution.advance
  }

  // A loss falls on everyone alike, and not just on those who delivered.
  is_by_points = net >= 0 and earned.sum() > 0
  shares = split(net, if is_by_points { earned } else { List.filled(growers, 1) })

  List.filled_by(growers, seat => Payout {
    points: earned[seat],
    share: shares[seat],
    advances: advances[seat],
    final_payment: shares[seat] - advances[seat],
  })
}

// Splits an amount in proportion to the weights. What one share loses to rounding is carried to the
// next, so they add up exactly.
fn split(amount: Pesos, weights: [Int]) -> List<Pesos> {
  require weights.sum() > 0

  total = weights.sum()
  var shares = List<Pesos>(), carry = 0
  for weight in weights {
    due = amount * weight + carry
    shares.push(due.floor_div(total))
    carry = due.floor_mod(total)
  }

  shares
}
