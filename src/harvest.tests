const crew = Picking { plot: :low, method: :selective, pickers: 1 }

fn Harvest.skip_to(edit self, day: Day) {
  while @day < day { @end_day() }
}

// Each batch's place and moisture.
fn Harvest.lying(self) -> List<(Place, Int)> {
  @yard.batches.map(batch => (batch.place, Int(batch.coffee.moisture())))
}

test "scheduled picking gives a batch the next morning, unless it's called off" {
  var harvest = Harvest(:by_weight, 2, 1)
  for seat in 0..2 { harvest.schedule(seat, 5, crew) }
  harvest.schedule(0, 5, none)
  harvest.skip_to(5)
  expect harvest.yard.batches.is_empty()
  harvest.end_day()
  expect harvest.yard.batches is [batch]
    and (batch.grower, batch.picked_on, batch.coffee.weight()) == (1, 5, 24_000)
}

test "a plot with nothing ripe gives no batch" {
  var harvest = Harvest(:by_weight, 2, 1)
  harvest.schedule(0, 1, Picking { ..crew, plot: :high })
  harvest.end_day()
  expect harvest.yard.batches.is_empty()
}

test "picking can't be scheduled in the past, or for the last day" {
  var harvest = Harvest(:by_weight, 2, 1)
  harvest.end_day()
  expect harvest.schedule(0, 1, crew) fails :day_passed
  expect harvest.schedule(0, 28, crew) fails :too_late_to_pick
}

test "the buyer pays at once for one's own batch, on a day that they have come" {
  var harvest = Harvest(:by_weight, 2, 1)
  harvest.schedule(0, 5, crew)
  harvest.skip_to(6)
  expect harvest.sell(0, 5, 6) fails :no_buyer

  harvest.skip_to(28)
  price = harvest.almanac.buyer_price_on(28) else panic("the buyer comes on the last day")
  expect harvest.sell(0, 5, 27) fails :wrong_day
  expect harvest.sell(1, 5, 28) fails :no_such_batch
  harvest.sell(0, 5, 28)
  expect harvest.cash(0) == 300_000 - 70_000 + price * 8 / 10 * 108 / 10
  expect harvest.sell(0, 5, 28) fails :no_such_batch
}

test "wages are paid even for nothing, and a debt grows by 2% a night" {
  var harvest = Harvest(:by_weight, 2, 1)
  for day in 1..=2 {
    harvest.schedule(0, day, Picking { ..crew, plot: :high, pickers: 4 })
  }

  harvest.end_day()
  expect harvest.cash(0) == 20_000
  harvest.end_day()
  expect harvest.cash(0) == -265_200
  harvest.end_day()
  expect harvest.cash(0) == -270_504 and harvest.cash(1) == 300_000
}

test "a batch can be delivered once it's dry, which frees its bed and brings an advance" {
  var harvest = Harvest(:by_weight, 2, 1)
  harvest.schedule(0, 5, crew)
  harvest.skip_to(6)
  harvest.work(0, :move_batch(5, :dryer))
  harvest.end_day()
  expect harvest.deliver(0, 5) fails :too_wet_to_deliver
  harvest.end_day()
  harvest.deliver(0, 5)
  expect harvest.yard.batches.is_empty() and harvest.cash(0) == 300_000 - 70_000 + 75_600
  expect harvest.deliver(0, 5) fails :no_such_batch
}

test "a nearly dry batch cracks in the dryer, and is in sacks by morning for one night's fuel" {
  var harvest = Harvest(:by_weight, 2, 1)
  harvest.schedule(0, 5, crew)
  harvest.skip_to(6)
  harvest.work(0, :move_batch(5, :covered))
  while harvest.yard.batches[0].coffee.moisture() > 1450 { harvest.end_day() }
  harvest.work(0, :move_batch(5, :dryer))
  for _ in 0..2 {
    harvest.end_day()
    expect harvest.yard.batches[0].place == :sacks and harvest.cooperative.costs.fuel == 30_000
  }
}

test "five growers have two dryers, and the cooperative pays the fuel of each" {
  var harvest = Harvest(:by_weight, 5, 1)
  for seat in 0..3 { harvest.schedule(seat, 5, crew) }
  harvest.skip_to(6)
  for seat in 0..2 { harvest.work(seat, :move_batch(5, :dryer)) }
  expect harvest.work(2, :move_batch(5, :dryer)) fails :no_free_bed
  harvest.end_day()
  expect harvest.cooperative.costs.fuel == 2 * 30_000
}

test "an advance counts against a debt before its interest is charged" {
  var harvest = Harvest(:by_weight, 2, 1)
  for day in 5..=6 { harvest.schedule(0, day, Picking { ..crew, pickers: 4 }) }
  harvest.skip_to(6)
  harvest.work(0, :move_batch(5, :dryer))
  harvest.skip_to(8)
  harvest.deliver(0, 5)
  cash = harvest.cash(0)
  harvest.end_day()
  expect cash > 0 and harvest.cash(0) == cash
}

test "a season's contracts have the usual grades and prices, and grow with its growers" (
  seed: u64,
) {
  growers = each(2, 12)
  contracts = Harvest(:by_weight, growers, seed).cooperative.contracts
  expect contracts.map(terms => terms.grade.name).sorted()
    == ["excelso", "excelso", "specialty", "specialty", "standard"]
  for terms in contracts {
    expect (terms.price - [21_000, 25_000, 30_000][Int(terms.grade)]).abs() <= 1500
    expect 60_000 * growers <= terms.weight <= 85_000 * growers
  }
}

test "a batch starts with its picking's wish, which goes when it's put in sacks or its grower leaves" {
  var harvest = Harvest(:by_weight, 2, 1, beds: :by_turn)
  for seat in 0..2 {
    harvest.schedule(seat, 5, Picking { ..crew, wish: [:dryer, :patio] })
  }

  harvest.skip_to(6)
  if each(true, false) { harvest.work(0, :move_batch(5, :sacks)) } else { harvest.abandon_farm(0) }
  expect harvest.yard.batches.map(batch => batch.wish) == [[], [:dryer, :patio]]
}

test "a wish is refused for its day or its batch before it's refused for the season's rule" {
  var harvest = Harvest(:by_weight, 2, 1)
  harvest.end_day()
  wishful = Picking { ..crew, wish: [:patio] }
  expect harvest.schedule(0, 1, wishful) fails :day_passed
  expect harvest.schedule(0, 28, wishful) fails :too_late_to_pick
  expect harvest.schedule(0, 2, wishful) fails :beds_first_come
  expect harvest.work(0, :wish(1, [:patio])) fails :no_such_batch
}

test "a batch that cracks on its first night in the dryer costs fuel, and keeps its wish for a day" {
  var harvest = Harvest(:by_weight, 2, 1, beds: :by_turn)
  harvest.schedule(0, 5, Picking { ..crew, wish: [:covered] })
  harvest.skip_to(6)
  while harvest.yard.batches[0].coffee.moisture() > 1450 { harvest.end_day() }
  harvest.work(0, :wish(5, [:dryer]))
  for wish in [List.filled(1, Place.dryer), []] {
    harvest.end_day()
    expect harvest.yard.batches is [batch] and batch.place == :sacks and batch.wish == wish
    expect harvest.cooperative.costs.fuel == 30_000
  }
}

test "the day that a batch will be dry takes no account of its wish" {
  var harvest = Harvest(:by_weight, 2, 37, beds: :by_turn)
  harvest.skip_to(9)
  harvest.yard.add(0, 8, Coffee { sound: 7800, defective: 0, water: 2200 }, [:patio])
  harvest.end_day()
  harvest.yard.add(0, 9, Coffee { sound: 4500, defective: 0, water: 5500 }, [:covered])
  harvest.work(0, :wish(8, if each(true, false) { [:dryer] } else { [] }))

  expect (harvest.almanac.weather_on(10), harvest.almanac.weather_on(11)) == (:cloud, :sun)
  expect harvest.yard.batches.map(
    batch => (batch.place, batch.coffee.moisture(), harvest.dry_on(batch))
  ) == [(:patio, 1500, some(12)), (:sacks, 5500, none)]
}

test "a batch that shows 12.00% gives up its bed that evening, and one that shows 12.01% doesn't" {
  var harvest = Harvest(:by_weight, 2, 7)
  harvest.skip_to(9)
  for day, water in [1445, 1446] {
    harvest.yard.add(0, day + 1, Coffee { sound: 10_000 - water, defective: 0, water })
    harvest.work(0, :move_batch(day + 1, :covered))
  }

  harvest.schedule(1, 9, Picking { ..crew, plot: :middle })
  harvest.end_day()
  expect harvest.almanac.weather_on(10) == :sun
  expect harvest.lying() == [(:covered, 1200), (:covered, 1201), (:sacks, 5500)]
  harvest.end_day()
  expect harvest.lying() == [(:sacks, 1200), (:covered, 1066), (:sacks, 5500)]
  expect harvest.work(1, :move_batch(9, :covered)) succeeds
}

test "a dry batch leaves the dryer as day 27 ends, and not as day 28 does" {
  (day, nights, moisture) = each((27, 2, 1134), (28, 3, 777))
  var harvest = Harvest(:by_weight, 2, 1)
  harvest.schedule(0, 5, crew)
  harvest.skip_to(day - 2)
  harvest.work(0, :move_batch(5, :dryer))
  harvest.skip_to(day)
  expect harvest.lying() == [(:dryer, 1134)]
  harvest.end_day()
  expect harvest.cooperative.costs.fuel == nights * 30_000
  expect harvest.lying() == [(:sacks, moisture)]
}
