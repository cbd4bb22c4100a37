import ./bots
import ./coffee { Coffee }
import ./contract { Contract }
import ./sample_seasons { begun, harvest_of, noon, run_out_day }

// The pages as they're sent, for other modules' tests.
pub fn yard_page(season: Season) -> Text {
  json.encode(yard_view(harvest_of(season).yard, season.queue()))
}

pub fn warehouse_page(season: Season) -> Text {
  json.encode(warehouse_view(harvest_of(season).cooperative))
}

pub fn contract_page(season: Season, id: ContractId) -> Text {
  json.encode(contracts_view(harvest_of(season)).contracts[id])
}

pub fn books_page(season: Season) -> Text { json.encode(books_view(harvest_of(season))) }

// What a contract's page shows that bears on its penalty.
pub data ShownPenalty { due: Day, grams: Int, penalty: Pesos, is_missed: Bool }

pub fn shown_penalties(season: Season) -> List<ShownPenalty> {
  contracts_view(harvest_of(season)).contracts.map(shown => ShownPenalty {
    due: shown.due,
    grams: shown.kg.units,
    penalty: shown.penalty,
    is_missed: shown.status is :missed,
  })
}

pub fn charged_penalties(season: Season) -> Pesos { books_view(harvest_of(season)).costs.penalties }

// The penalties that the first two contracts show, and those in the books.
pub fn penalties(season: Season) -> (Pesos, Pesos, Pesos) {
  shown = shown_penalties(season)
  (shown[0].penalty, shown[1].penalty, charged_penalties(season))
}

const clean = Coffee { sound: 90_000, defective: 0, water: 10_000 }
const damp = Coffee { sound: 77_400, defective: 8600, water: 14_000 }

fn figures(view: CoffeeView) -> Text {
  "{view.kg} kg, {view.dry_kg} dry, {view.moisture}% moisture, {view.defects}% defects"
}

test "the warehouse shows each delivery as it was received, and as it is now" {
  var cooperative =
    Cooperative([Contract { grade: :excelso, weight: 150_000, price: 25_000, due: 12 }])
  cooperative.receive(2, 3, clean)
  cooperative.receive(0, 4, damp)
  cooperative.receive(1, 5, damp)
  lot = cooperative.mix([0, 2], none, 6)
  cooperative.pass_night(6, :sun, 0)
  cooperative.ship(lot, 0, 7)

  // The damp delivery that was left out has molded, and the two in the lot have evened out.
  view = warehouse_view(cooperative)
  [unmixed] = view.unmixed else panic("one delivery was left out")
  expect (unmixed.delivery, unmixed.grower, unmixed.day, unmixed.advance) == (1, 0, 4, 602_000)
  expect figures(unmixed.received) == "100.000 kg, 86.000 dry, 14.00% moisture, 10.00% defects"
  expect figures(unmixed.coffee) == "99.802 kg, 86.000 dry, 13.83% moisture, 10.45% defects"

  [shown] = view.lots else panic("there is one lot")
  expect (shown.lot, shown.mixed_on) == (0, 6)
  expect figures(shown.coffee) == "199.840 kg, 176.000 dry, 11.93% moisture, 4.89% defects"
  expect shown.sale
    == SaleView { day: 7, contract: 0, proceeds: 3_750_000 + 2_511_000 * 49_840 / 199_840 }
  expect shown.deliveries.map(each => (each.delivery, each.grower, each.day))
    == [(0, 2, 3), (2, 1, 5)]
  expect shown.deliveries.map(each => "{each.received.moisture} to {each.coffee.moisture}")
    == ["10.00 to 11.93", "14.00 to 11.93"]
}

test "the yard shows how many beds there are, and who is on them" {
  var yard = Yard(5)
  for grower, place in reverse [Place.patio, :sacks, :dryer, :patio] {
    yard.add(grower, 1, damp)
    yard.move(grower, 1, place)
  }

  expect yard_view(yard, none).places == [
    BedsView { place: :patio, beds: 10, taken_by: [0, 3] },
    BedsView { place: :covered, beds: 5, taken_by: [] },
    BedsView { place: :dryer, beds: 2, taken_by: [2] },
  ]
}

test "the contracts and the books show a settled season as it's stored" (
  seed: u32,
  rule: PaymentRule,
) {
  harvest = bots.play_season(rule, [:careful, :sloppy, :careful], seed)
  cooperative = harvest.cooperative
  contracts = contracts_view(harvest).contracts
  expect contracts.map(shown => shown.due) == [12, 16, 20, 24, 28]
  for id, shown in contracts {
    terms = cooperative.contracts[id]
    lot = cooperative.lots.find_where(each => each.sale?.contract == id)
    expect (shown.contract, shown.grade, shown.price) == (id, terms.grade, terms.price)
    expect "{shown.kg}" == "{terms.weight / 1000}.000" and shown.penalty == 2 * terms.weight
    expect shown.lot == lot and shown.status == if lot is none { :missed } else { :filled }
    expect "{shown.min_moisture} to {shown.max_moisture}" == "10.00 to 12.00"
    expect "{shown.max_defects}" == ["10.00", "6.00", "3.00"][Int(terms.grade)]
  }

  books = books_view(harvest)
  CostsView { fuel, handling, freight, penalties, .. } = books.costs
  expect books.payment_rule == rule
    and Costs { fuel, handling, freight, penalties } == cooperative.costs

  stored = cooperative.payouts else panic("it's settled")
  for seat, shown in books.payouts else [] {
    PayoutView { points, share, advances, final_payment, .. } = shown
    expect shown.seat == seat and Payout { points, share, advances, final_payment } == stored[seat]
    farm = harvest.farms[seat]
    expect shown.closing_cash == 300_000 + farm.buyer_sales + share - farm.wages - farm.interest
  }
}

test "a lot fills a contract when its page shows 10.00% to 12.00% moisture, and not otherwise" {
  (water, shown) = each(
    (17_041, "9.99"),
    (17_042, "10.00"),
    (17_049, "10.00"),
    (20_937, "12.00"),
    (20_938, "12.01"),
  )
  var cooperative =
    Cooperative([Contract { grade: :standard, weight: 170_000, price: 21_000, due: 12 }])
  cooperative.receive(0, 3, Coffee { sound: 150_000, defective: 3540, water })
  lot = cooperative.mix([0], none, 3)
  expect "{lot_view(cooperative, lot).coffee.moisture}" == shown
  match shown {
    "9.99" => expect cooperative.ship(lot, 0, 3) fails :lot_too_dry
    "12.01" => expect cooperative.ship(lot, 0, 3) fails :lot_too_wet
    else => {
      cooperative.ship(lot, 0, 3)
      expect cooperative.filled_by(0) == lot
    }
  }
}

test "a penalty shrinks with each grower who leaves, until it's charged" {
  var season = begun(12, 1015)
  expect penalties(season) == (1_848_000, 1_920_000, 0)
  for seat in 2..12 { season.leave(seat, noon) }
  expect penalties(season) == (308_000, 320_000, 0)
  while season.day() < 13 { run_out_day(edit season) }
  expect penalties(season) == (308_000, 320_000, 308_000)
  season.leave(1, noon)
  expect penalties(season) == (308_000, 160_000, 308_000)
  expect (season.harvest?.cooperative.contracts else []).first_items(2).map(terms => terms.weight)
    == [924_000, 960_000]
}

test "someone whose leaving ends a contract's due day isn't counted in its penalty" {
  var season = begun(12, 1015)
  while season.day() < 12 { run_out_day(edit season) }
  for seat in 0..11 { season.finish_day(seat, 12, noon) }
  season.leave(11, noon)
  expect season.day() == 13 and penalties(season) == (1_694_000, 1_760_000, 1_694_000)
}
