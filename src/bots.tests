// Simple players, for the tests that need a whole season.
import ./coffee { Coffee }
import ./drying { Place }
import ./farm { Picking }
import ./harvest { Harvest }
import ./plot { Altitude, Method }
import ./settlement { PaymentRule }
import ./units { Seat }
import ./yard { Batch }

// The careful pick selectively and deliver. The sloppy strip their trees and deliver. The hasty
// strip them and sell to the buyer.
pub type Style = careful | sloppy | hasty

// Plays a season with a grower of each of these styles, and a manager who ships what they can.
pub fn play_season(rule: PaymentRule, styles: [Style], seed: u64) -> Harvest {
  var harvest = Harvest(rule, styles.size, seed)
  while not harvest.is_settled() {
    play_day(edit harvest, styles)
    harvest.end_day()
  }

  harvest
}

pub fn play_day(edit harvest: Harvest, styles: [Style]) {
  for turn in 0..styles.size {
    seat = (turn + harvest.day) % styles.size
    for batch in harvest.yard.batches.filter(each => each.grower == seat) {
      tend(edit harvest, batch, styles[seat])
    }

    pick(edit harvest, seat, styles[seat])
  }

  for contract in 0..harvest.cooperative.contracts.size { fill(edit harvest, contract) }
}

fn pick(edit harvest: Harvest, seat: Seat, style: Style) {
  plots = harvest.farms[seat].plots
  plot = Altitude.all.max_by(each => plots.get(each)?.ripe else 0) else panic("there are plots")
  method: Method = if style is :careful { :selective } else { :strip }
  pickers = min((plots.get(plot)?.ripe else 0) / (method.kilos_each * 3 / 4), 4)
  if pickers == 0 or harvest.day == 28 { return }
  harvest.work(seat, :schedule(harvest.day, Picking { plot, method, pickers }))
}

fn tend(edit harvest: Harvest, batch: Batch, style: Style) {
  (seat, id) = (batch.grower, batch.picked_on)
  if style is not :hasty and batch.coffee.moisture() <= 1250 {
    harvest.work(seat, :deliver(id))
    return
  }

  if style is not :hasty and harvest.day < 28 {
    for place in places_for(harvest, batch) {
      harvest.work(seat, :move_batch(id, place)) catch :no_free_bed | :too_many_beds { continue }
      return
    }
  }

  harvest.work(seat, :sell(id, harvest.day)) catch :no_buyer {}
}

fn places_for(harvest: Harvest, batch: Batch) -> List<Place> {
  is_sunny = harvest.almanac.weather_on(harvest.day) is :sun
  open_air: List<Place> = if is_sunny { [:patio, :covered] } else { [:covered, :patio] }
  if batch.coffee.moisture() > 1900 { [Place.dryer] + open_air } else { open_air }
}

// Tries each run of the unmixed deliveries, from the worst to the best, and ships the first that
// would do.
fn fill(edit harvest: Harvest, id: Size) {
  cooperative = harvest.cooperative
  contract = cooperative.contracts[id]
  if cooperative.filled_by(id) is not none or contract.due - harvest.day > 3 { return }

  stock = List
    .filled_by(cooperative.deliveries.size, i => i)
    .filter(i => cooperative.deliveries[i].lot is none)
    .sorted_by(i => -cooperative.deliveries[i].coffee.defects())

  for from in 0..stock.size {
    var blend = Coffee { sound: 0, defective: 0, water: 0 }, to = from
    while to < stock.size and blend.weight() < contract.weight {
      blend = blend.plus(cooperative.deliveries[stock[to]].coffee)
      to += 1
    }

    if contract.shortfall(blend, harvest.day) is none {
      lot = harvest.manage(:mix(stock[from..to].map(i => Size(i)), none))
      _ = harvest.manage(:ship(lot, id))
      return
    }
  }
}
