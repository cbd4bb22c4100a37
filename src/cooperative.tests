const clean = Coffee { sound: 90_000, defective: 0, water: 10_000 }
const damp = Coffee { sound: 77_400, defective: 8600, water: 14_000 }

const order = Contract { grade: :excelso, weight: 150_000, price: 25_000, due: 12 }

fn holding(coffees: [Coffee]) -> Cooperative {
  var cooperative = Cooperative([order, order])
  for grower, coffee in coffees { cooperative.receive(grower, 1, coffee) }
  cooperative
}

test "coffee of up to 14% moisture is accepted, for an advance on its dry weight" {
  check_acceptable(damp)
  expect check_acceptable(Coffee { ..damp, water: 14_001 }) fails :too_wet_to_deliver
  expect holding([clean, damp]).advances_to(1) == 602_000
}

test "a lot is the deliveries that were mixed into it, and no others" {
  var cooperative = holding([clean, damp, damp])
  lot = cooperative.mix([0, 0], none, 1)
  expect cooperative.blend(lot) == clean
  expect cooperative.mix([2], lot, 1) == lot
  blend = cooperative.blend(lot)
  expect (blend.weight(), blend.moisture(), blend.defects()) == (200_000, 1200, 489)
}

test "a refused mix changes nothing" {
  var cooperative = holding([clean, damp])
  _ = cooperative.mix([0], none, 1)
  before = copy cooperative
  expect cooperative.mix([1, 0], none, 1) fails :already_mixed
  expect cooperative.mix([1, 2], none, 1) fails :no_such_delivery
  expect cooperative.mix([1], 1, 1) fails :no_such_lot
  expect cooperative.mix([], none, 1) fails :nothing_to_mix
  expect cooperative == before
}

test "blending saves damp coffee from mold, unless there's too much of it" {
  var cooperative = holding([clean, damp, damp, clean, damp, damp, damp])
  _ = cooperative.mix([0, 1], none, 1)
  _ = cooperative.mix([3, 4, 5, 6], none, 1)
  cooperative.pass_night(1, :cloud, 0)

  now = cooperative.deliveries.map(delivery => delivery.coffee)
  expect (now[0].moisture(), now[1].moisture(), now[1].defects()) == (1200, 1200, 1000)
  expect (now[2].moisture(), now[2].defects()) == (1390, 1045)
  expect (now[3].moisture(), now[3].defects()) == (1295, 25)
  expect cooperative.deliveries[3].received == clean
}

// A batch that the cooperative would take, of 1 to 480 kilos of cherries.
data Accepted { cherries: Int, defects: Int, moisture: Int, is_in_second_lot: Bool }
  where 1 <= cherries <= 480 and 0 <= defects <= 5000 and 600 <= moisture <= 1400

fn Accepted.coffee(self) -> Coffee {
  dry = 180 * @cherries
  defective = dry * @defects / 10_000
  Coffee { sound: dry - defective, defective, water: dry * @moisture / (10_000 - @moisture) }
}

test "a lot ages as one heap of its coffee would, to within a gram a delivery" (
  batches: List<Accepted>,
  weather: Weather,
) {
  var cooperative = holding(batches.map(batch => batch.coffee()))
  for is_second in [false, true] {
    var chosen = List<DeliveryId>()
    for id, batch in batches {
      if batch.is_in_second_lot == is_second { chosen.push(id) }
    }

    if not chosen.is_empty() { _ = cooperative.mix(chosen, none, 1) }
  }

  heaps = List.filled_by(cooperative.lots.size, lot => cooperative.blend(lot))
  cooperative.pass_night(1, weather, 0)
  for lot, heap in heaps {
    (blend, whole) = (cooperative.blend(lot), drying.overnight(heap, drying.warehouse(weather)))
    parts = cooperative.deliveries.count(delivery => delivery.lot == lot)
    expect 0 <= whole.water - blend.water < parts and 0 <= whole.defective - blend.defective < parts
  }
}

test "a blend fills a contract that neither of its deliveries could" {
  var cooperative = holding([clean, damp, damp, damp])
  expect cooperative.ship(cooperative.mix([2, 3], none, 1), 0, 1) fails :lot_too_wet
  lot = cooperative.mix([0], none, 1)
  expect cooperative.ship(lot, 0, 1) fails :lot_too_light
  _ = cooperative.mix([1], lot, 1)
  expect cooperative.ship(lot, 0, 13) fails :past_due
  expect cooperative.ship(lot, 2, 12) fails :no_such_contract
  cooperative.ship(lot, 0, 12)

  // A quarter of its 167.4 sound kilos are surplus.
  expect cooperative.sales() == 150 * 25_000 + 627_750
  expect cooperative.filled_by(0) == lot and cooperative.filled_by(1) is none
}

test "a lot is sold once, a contract is filled once, and what has shipped stays as it was" {
  var cooperative = holding([clean, damp, clean, clean, damp])
  cooperative.ship(cooperative.mix([0, 1], none, 1), 0, 1)
  expect cooperative.ship(0, 1, 1) fails :lot_sold
  expect cooperative.mix([4], 0, 1) fails :lot_sold
  expect cooperative.ship(cooperative.mix([2, 3], none, 1), 0, 1) fails :already_filled
  cooperative.pass_night(1, :rain, 0)
  expect cooperative.blend(0) == clean.plus(damp)
}

test "the cooperative pays for fuel, handling, freight and each contract that it misses" {
  var cooperative = holding([clean, clean])
  cooperative.ship(cooperative.mix([0, 1], none, 1), 1, 1)
  cooperative.pass_night(11, :sun, 2)
  expect cooperative.costs.penalties == 0
  for day in 12..=13 { cooperative.pass_night(day, :sun, 0) }
  expect cooperative.costs
    == Costs { fuel: 60_000, handling: 108_000, freight: 120_000, penalties: 300_000 }
}

test "at the end, what's left is sold in town, and the by-lot rule follows each delivery's lot" {
  var cooperative = holding([clean, clean, damp, clean])
  cooperative.ship(cooperative.mix([0, 1], none, 1), 0, 1)
  _ = cooperative.mix([2], none, 1)
  cooperative.settle(:by_lot, 4, [])

  expect cooperative.lots.map(lot => lot.sale?.proceeds else 0) == [4_425_000, 1_161_000, 1_350_000]
  payouts = cooperative.payouts else panic("it's settled")
  expect payouts.map(payout => payout.points) == [2_212_500, 2_212_500, 1_161_000, 1_350_000]
  expect [0, 1, 2, 3].sum(seat => cooperative.paid_to(seat)) == 6_936_000 - 213_600 - 120_000
}

fn points_under(rule: PaymentRule, take cooperative: Cooperative) -> List<Int> {
  cooperative.settle(rule, 2, [])
  (cooperative.payouts else panic("it's settled")).map(payout => payout.points)
}

test "quality is scored on arrival, whatever the warehouse does to the coffee" {
  var cooperative = holding([clean, damp])
  _ = cooperative.mix([0, 1], none, 1)
  for day in 1..=10 { cooperative.pass_night(day, :rain, 0) }
  expect cooperative.deliveries[0].coffee.defects() > 100

  // The damp coffee loses 50 for its 10% of defects, and 10 for its moisture.
  expect points_under(:by_quality, cooperative) == [90_000, 86_000 * 40 / 100]
}

test "a lot's proceeds are split by dry weight, so water earns nothing" {
  // Each weighs 100 kilos, but 90 and 86 dry. The town pays for 167.4 sound kilos.
  expect points_under(:by_lot, holding([clean, damp]))
    == [2_511_000 * 90 / 176, 2_511_000 * 86 / 176]
  expect points_under(:by_weight, holding([clean, damp])) == [90_000, 86_000]
}
