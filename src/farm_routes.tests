import random { Rng }
import ./beds { BedRule }
import ./sample_seasons { harvest_of }
import ./season { Season }

// The page as it's sent, for other modules' tests.
pub fn farm_page(season: Season, seat: Seat) -> Text {
  json.encode(farm_view(harvest_of(season), seat))
}

test "each forecast comes true, and the night is the one that was shown" (seed: u32) {
  var harvest = Harvest(:by_weight, 2, seed)
  harvest.work(0, :schedule(1, Picking { plot: :low, method: :strip, pickers: 4 }))
  while harvest.day < 28 {
    if harvest.day == 2 { harvest.work(0, :move_batch(1, :patio)) }
    (today, was) = (farm_view(harvest, 0), copy harvest.yard.batches)
    harvest.end_day()
    expect today.forecast == farm_view(harvest, 0).weather
    if was is [batch] {
      place: Place = if batch.coffee.moisture() <= 1200 { :sacks } else { :patio }
      expect harvest.yard.batches[0].coffee
        == drying.overnight(batch.coffee, drying.climate(place, today.weather))
    }
  }

  expect farm_view(harvest, 0).forecast is none
}

test "the farm shows its own grower's plots, picking, batches and money" {
  var harvest = Harvest(:by_weight, 2, 1)
  for day in [4, 5, 6, 7, 12, 11] {
    harvest.work(1, :schedule(day, Picking { plot: :low, method: :quick, pickers: 2 }))
  }

  harvest.work(0, :schedule(4, Picking { plot: :low, method: :strip, pickers: 1 }))
  while harvest.day < 10 {
    if harvest.day == 5 { harvest.work(1, :move_batch(4, :dryer)) }
    if harvest.day == 7 {
      for move in [FarmMove.deliver(4), :sell(5, 7), :move_batch(6, :covered)] {
        harvest.work(1, move)
      }
    }

    harvest.end_day()
  }

  // A full batch has 30.6 dry kilos. The buyer paid 20,900 on day 7, less a fifth for wet coffee.
  view = farm_view(harvest, 1)
  expect (view.day, view.weather, view.buyer_price) == (10, :rain, some(15_000))
  expect view.money == MoneyView {
    cash: 300_000 + 511_632 + 214_200 - 560_000 - 2400,
    buyer_sales: 30_600 * 20_900 * 8 / 10_000,
    advances: 30_600 * 7,
    wages: 8 * 70_000,
    interest: 120_000 * 2 / 100,
  }

  expect view.plots.map(plot => (plot.plot, plot.ripe_kg, plot.overripe_kg, plot.fallen_kg))
    == [(:low, 0, 0, 49), (:middle, 380, 215, 125), (:high, 419, 55, 6)]
  expect view.plots[2].ripening.map(flush => (flush.day, flush.kg))
    == [(11, 160), (12, 80), (20, 55), (21, 110), (22, 165), (23, 110), (24, 55)]
  expect view.picking
    == [11, 12].map(day => PickingView { day, plot: :low, method: :quick, pickers: 2, wish: [] })
  expect view.batches.map(batch => batch.batch) == [6, 7]

  // Two nights of rain and one of cloud leave the covered batch at 12.07% on day 13.
  expect json.encode(view.batches[0])
    == `{"batch":6,"place":"covered","wish":[],`
      + `"coffee":{"kg":36.717,"dry_kg":30.600,"moisture":16.66,"defects":6.03},`
      + `"dry_on":14,"buyer_offer":367200}`
}

// README.md's table of how far a night takes moisture, and toward what.
table rate(place: Place, weather: Weather) -> (Int, Int) {
  :sacks   | _      => (0, 0)
  :patio   | :sun   => (50, 800)
  :patio   | :cloud => (30, 1050)
  :patio   | :rain  => (15, 3000)
  :covered | :sun   => (45, 900)
  :covered | :cloud => (40, 950)
  :covered | :rain  => (30, 1100)
  :dryer   | _      => (67, 600)
}

// What a grower would work out from the page alone, with water in whole grams.
fn by_hand(page: FarmView, batch: BatchView) -> Int? {
  beans = batch.coffee.dry_kg.units
  var moisture = batch.coffee.moisture.units
  for day in page.day..=28 {
    if moisture <= 1200 { return day }
    weather = [page.weather, page.forecast else :cloud].get(day - page.day) else :cloud
    (percent, toward) = rate(batch.place, weather)
    next = moisture + (toward - moisture) * percent / 100
    water = beans * next / (10_000 - next)
    moisture = (10_000 * water).ceil_div(beans + water)
  }

  none
}

// Picks, and sends some batches to other places, by a move or by a wish.
fn work_at_random(edit harvest: Harvest, edit rng: Rng) {
  picking = Picking {
    plot: Altitude.all[rng.below(3)],
    method: Method.all[rng.below(3)],
    pickers: 1,
  }

  if harvest.day < 28 { harvest.work(0, :schedule(harvest.day, picking)) }
  for batch in farm_view(harvest, 0).batches {
    if rng.below(4) > 0 { continue }
    place = Place.all[rng.below(4)]
    harvest.work(0, :move_batch(batch.batch, place)) catch refusal {
      if refusal is :beds_by_turn { harvest.work(0, :wish(batch.batch, [place])) }
    }
  }
}

test "all season, dry_on follows from the page alone, and comes true in the dryer" (
  seed: u64,
  beds: BedRule,
) {
  var rng = random.new(seed), harvest = Harvest(:by_weight, 5, seed, beds: beds)
  while not harvest.is_settled() {
    work_at_random(edit harvest, edit rng)
    page = farm_view(harvest, 0)
    for at, batch in page.batches {
      expect batch.dry_on == by_hand(page, batch)
      if batch.place is :dryer { expect batch.dry_on == dry_if_left(harvest, at) }
    }

    harvest.end_day()
  }

  expect farm_view(harvest, 0).batches.all(batch => batch.dry_on is none)
}

// Plays on with no wish to move it, until that batch shows 12.00% or less.
fn dry_if_left(take harvest: Harvest, at: Size) -> Day? {
  harvest.work(0, :wish(harvest.yard.batches[at].picked_on, []))
  while not harvest.is_settled() {
    if harvest.yard.batches[at].coffee.moisture() <= 1200 { return harvest.day }
    harvest.end_day()
  }

  none
}
