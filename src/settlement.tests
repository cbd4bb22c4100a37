const fine = Coffee { sound: 98_000, defective: 2000, water: 12_000 }
const poor = Coffee { sound: 90_000, defective: 10_000, water: 15_000 }

// Ann and Bo deliver the same dry weight. Ann's is better, but Bo's went into the better-paid lot.
// Cy delivers nothing.
const delivered = [
  Contribution { grower: 0, received: fine, advance: 700, fetched: 1000 },
  Contribution { grower: 1, received: poor, advance: 700, fetched: 3000 },
]

fn final_payments(rule: PaymentRule, net: Pesos, contributions: [Contribution]) -> List<Pesos> {
  settle(rule, 3, [], net, contributions).map(payout => payout.final_payment)
}

test "each rule rewards something different" {
  expect final_payments(:by_weight, 2600, delivered) == [600, 600, 0]
  expect final_payments(:by_quality, 2600, delivered) == [1100, 100, 0]
  expect final_payments(:by_lot, 2600, delivered) == [-50, 1250, 0]
}

test "an odd peso isn't lost, and doesn't go to someone who delivered nothing" {
  expect final_payments(:by_weight, 2601, delivered) == [600, 601, 0]
}

test "everyone bears a loss alike" {
  rule = each(PaymentRule.all)
  expect final_payments(rule, -100, delivered) == [-734, -733, -33]
  expect final_payments(rule, -300, []) == [-100, -100, -100]
  expect final_payments(rule, 0, []) == [0, 0, 0]
}

test "an empty seat gets no odd peso of what's shared equally, wherever it is" {
  (net, shares) = each((-101, [0, -51, 0, -50, 0]), (101, [0, 50, 0, 51, 0]))
  expect settle(:by_lot, 5, [0, 2, 4], net, []).map(payout => payout.share) == shares
}

expect graded_weight(Coffee { sound: 50_000, defective: 50_000, water: 12_000 }) == 20_000

test "the score loses 10 for moisture that's shown as under 10.00% or over 12.00%" {
  (water, expected) = each((9988, 81_000), (9989, 90_000), (12_272, 90_000), (12_273, 81_000))
  expect graded_weight(Coffee { sound: 90_000, defective: 0, water }) == expected
}
