test "each forecast comes true, and the night is the one that was shown" (seed: u32) {
  var harvest = Harvest(:by_weight, 2, seed)
  harvest.work(0, :schedule(1, Picking { plot: :low, method: :strip, pickers: 4 }))
  while harvest.day < 28 {
    if harvest.day == 2 { harvest.work(0, :move_batch(1, :patio)) }
    (today, was) = (farm_view(harvest, 0), copy harvest.yard.batches)
    harvest.end_day()
    expect today.forecast == farm_view(harvest, 0).weather
    if was is [batch] {
      expect harvest.yard.batches[0].coffee
        == drying.overnight(batch.coffee, drying.climate(:patio, today.weather))
    }
  }

  expect farm_view(harvest, 0).forecast is none
}

test "the farm shows its own grower's plots, picking, batches and money" {
  var harvest = Harvest(:by_weight, 2, 1)
  for day in [4, 5, 6, 7, 12, 11] {
    harvest.work(1, :schedule(day, Picking { plot: :low, method: :quick, pickers: 2 }))
  }

  harvest.work(0, :schedule(4, Picking { plot: :low, method: :strip, pickers: 1 }))
  while harvest.day < 10 {
    if harvest.day == 5 { harvest.work(1, :move_batch(4, :dryer)) }
    if harvest.day == 7 {
      for move in [FarmMove.deliver(4), :sell(5, 7), :move_batch(6, :covered)] {
        harvest.work(1, move)
      }
    }

    harvest.end_day()
  }

  // A full batch has 30.6 dry kilos. The buyer paid 20,900 on day 7, less a fifth for wet coffee.
  view = farm_view(harvest, 1)
  expect (view.day, view.weather, view.buyer_price) == (10, :rain, some(15_000))
  expect view.money == MoneyView {
    cash: 300_000 + 511_632 + 214_200 - 560_000 - 2400,
    buyer_sales: 30_600 * 20_900 * 8 / 10_000,
    advances: 30_600 * 7,
    wages: 8 * 70_000,
    interest: 120_000 * 2 / 100,
  }

  expect view.plots.map(plot => (plot.plot, plot.ripe_kg, plot.overripe_kg, plot.fallen_kg))
    == [(:low, 0, 0, 49), (:middle, 380, 215, 125), (:high, 419, 55, 6)]
  expect view.plots[2].ripening.map(flush => (flush.day, flush.kg))
    == [(11, 160), (12, 80), (20, 55), (21, 110), (22, 165), (23, 110), (24, 55)]
  expect view.picking
    == [11, 12].map(day => PickingView { day, plot: :low, method: :quick, pickers: 2, wish: [] })
  expect view.batches.map(batch => batch.batch) == [6, 7]

  // Two nights of rain and one of cloud leave the covered batch at 12.07% on day 13.
  expect json.encode(view.batches[0])
    == `{"batch":6,"place":"covered","wish":[],`
      + `"coffee":{"kg":36.717,"dry_kg":30.600,"moisture":16.66,"defects":6.03},`
      + `"dry_on":14,"buyer_offer":367200}`
}
