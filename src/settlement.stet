// Sharing out what the cooperative made.
import ./coffee { Coffee, rounded_up }
import ./contract { max_moisture, min_moisture }
import ./units { Grams, Pesos, Seat }

// A tied vote goes to the rule that's listed first.
pub type PaymentRule = by_weight | by_quality | by_lot

// What the rules need to know of a delivery. `fetched` is its part of what its lot was sold for.
pub data Contribution { grower: Seat, received: Coffee, advance: Pesos, fetched: Pesos }
  where fetched >= 0

// A grower's `share` is in proportion to their `points`. They have had `advances` of it already, so
// `final_payment` is negative if those were more.
pub data Payout { points: Int, share: Pesos, advances: Pesos, final_payment: Pesos }

pub spec fn Payout.is_nothing(self) -> Bool {
  @points == 0 and @share == 0 and @advances == 0 and @final_payment == 0
}

// README.md's table of points. It shares nothing with the code, so that a slip can't change both.
pub spec fn points_due(rule: PaymentRule, received: Coffee, fetched: Int) -> Int {
  match rule {
    :by_weight => received.sound + received.defective
    :by_quality => (received.sound + received.defective) * score_of(received) / 100
    :by_lot => fetched
  }
}

spec fn score_of(received: Coffee) -> Int {
  dry = received.sound + received.defective
  for_defects = 5 * rounded_up(received.defective, dry) / 100
  for_moisture = if 1000 <= rounded_up(received.water, dry + received.water) <= 1200 {
    0
  } else {
    10
  }

  max(100 - for_defects - for_moisture, 20)
}

pub fn points(rule: PaymentRule, contribution: Contribution) -> Int {
  claim result >= 0
  claim result == points_due(rule, contribution.received, contribution.fetched)

  match rule {
    :by_weight => contribution.received.dry_weight()
    :by_quality => graded_weight(contribution.received)
    :by_lot => contribution.fetched
  }
}

// Coffee scores 100, less 5 for each 1% of defects, and less 10 if its moisture wouldn't do for a
// contract. The worst still scores 20.
fn graded_weight(coffee: Coffee) -> Grams {
  moisture_penalty = if min_moisture <= coffee.moisture() <= max_moisture { 0 } else { 10 }
  score = max(100 - coffee.defects() / 20 - moisture_penalty, 20)
  coffee.dry_weight() * score / 100
}

// How many growers began the harvest.
pub spec fn growers_in(seats: Int, empty_seats: [Seat]) -> Int {
  range_list(0, seats).count(seat => not empty_seats.has(seat))
}

// By seat, one part for each grower who began the harvest.
fn equal_parts(seats: Size, empty_seats: [Seat]) -> List<Int> {
  claim result.size == seats and result.sum() == growers_in(seats, empty_seats)
  claim every seat, part in result {
    part == if empty_seats.has(seat) { 0 } else { 1 }
  }

  List.filled_by(seats, seat => if empty_seats.has(seat) { 0 } else { 1 })
}

// Shares out `net`, which is sales minus costs, and returns a payout for each seat.
pub fn settle(
  rule: PaymentRule,
  seats: Size,
  empty_seats: [Seat],
  net: Pesos,
  contributions: [Contribution],
) -> List<Payout> {
  claim result.size == seats
  claim result.sum(payout => payout.final_payment) + contributions.sum(each => each.advance) == net
  claim every seat, payout in result {
    payout.points == points_of(seat, rule, contributions)
      and payout.advances == advances_of(seat, contributions)
      and payout.final_payment + payout.advances == payout.share
  }

  claim every seat, payout in result {
    if net >= 0 and result.sum(each => each.points) > 0 {
      is_fair_share(payout.share, net, payout.points, result.sum(each => each.points))
    } else if empty_seats.has(seat) {
      payout.share == 0
    } else {
      is_fair_share(payout.share, net, 1, growers_in(seats, empty_seats))
    }
  }

  // Unless there's a loss, nobody is asked for more than they were advanced, and nothing goes to
  // someone who earned no points.
  claim if net >= 0 and result.sum(each => each.points) > 0 {
    every payout in result {
      payout.final_payment >= -payout.advances and (payout.points > 0 or payout.share == 0)
    }
  }

  var earned = List.filled(seats, 0), advances = List.filled(seats, 0)
  for done, contribution in contributions {
    // Each seat's totals are those of the contributions so far.
    invariant earned.size == seats and advances.size == seats
    invariant every total in earned { total >= 0 }
    invariant advances.sum() == contributions[..done].sum(each => each.advance)

    // Each grower has the points of the deliveries so far.
    invariant every seat in 0..seats {
      earned[seat] == points_of(seat, rule, contributions[..done])
    }

    // And their advances.
    invariant every seat in 0..seats { advances[seat] == advances_of(seat, contributions[..done]) }

    earned[contribution.grower] += points(rule, contribution)
    advances[contribution.grower] += contribution.advance
  }

  // A loss falls alike on everyone who began the harvest, and not just on those who delivered.
  is_by_points = net >= 0 and earned.sum() > 0
  shares = split(net, if is_by_points { earned } else { equal_parts(seats, empty_seats) })

  // With equal weights, each share is an equal part.
  prove if not is_by_points {
    every seat, share in shares {
      if empty_seats.has(seat) {
        share == 0
      } else {
        is_fair_share(share, net, 1, growers_in(seats, empty_seats))
      }
    }
  }

  payouts = List.filled_by(seats, seat => Payout {
    points: earned[seat],
    share: shares[seat],
    advances: advances[seat],
    final_payment: shares[seat] - advances[seat],
  })

  prove payouts.sum(payout => payout.points) == earned.sum()
  payouts
}

pub spec fn points_of(grower: Int, rule: PaymentRule, contributions: [Contribution]) -> Int {
  contributions.sum(each => if each.grower == grower {
    points_due(rule, each.received, each.fetched)
  } else {
    0
  })
}

pub spec fn advances_of(grower: Int, contributions: [Contribution]) -> Int {
  contributions.sum(each => if each.grower == grower { each.advance } else { 0 })
}

// Whether `share` is less than a peso from the exact `part / total` of `amount`.
pub spec fn is_fair_share(share: Int, amount: Int, part: Int, total: Int) -> Bool {
  -total < share * total - amount * part < total
}

// Splits an amount in proportion to the weights. What one share loses to rounding is carried to the
// next, so they add up exactly.
fn split(amount: Pesos, weights: [Int]) -> List<Pesos> {
  require weights.sum() > 0
  claim result.size == weights.size and result.sum() == amount
  claim every i, share in result { is_fair_share(share, amount, weights[i], weights.sum()) }

  total = weights.sum()
  var shares = List<Pesos>(), carry = 0
  for done, weight in weights {
    invariant shares.size == done and 0 <= carry < total
    invariant shares.sum() * total + carry == amount * weights[..done].sum()

    due = amount * weight + carry
    shares.push(due.floor_div(total))
    carry = due.floor_mod(total)
  }

  shares
}
