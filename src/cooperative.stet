// The cooperative's warehouse and its books.
import server/store
import ./almanac { Weather }
import ./coffee { Coffee }
import ./drying
import ./refusal { Refusal }
import ./units { Day, Pesos, Seat, worth }

// Wetter coffee is turned away. This is wetter than a contract allows, so the manager has to blend.
const wettest_accepted = 1400

const advance_per_dry_kilo = 7000

// Positions in the cooperative's lists, from which nothing is ever removed.
pub type DeliveryId = Size
pub type LotId = Size

pub data Delivery {
  grower: Seat,
  day: Day,
  received: Coffee,  // as it was on the scale
  coffee: Coffee,    // as it is now
  advance: Pesos,
  lot: LotId? = none,
}

// A lot has no coffee of its own to get out of step. It's the deliveries that name it.
pub data Lot { mixed_on: Day }

pub type Cooperative {
  pub readonly deliveries: List<Delivery> = [],
  pub readonly lots: List<Lot> = [],
}

pub Cooperative is store.Row

pub fn Cooperative.new() -> Cooperative { Cooperative {} }

pub fn check_acceptable(coffee: Coffee) {
  if coffee.moisture() > wettest_accepted { fail Refusal.too_wet_to_deliver }
}

pub fn Cooperative.receive(edit self, grower: Seat, day: Day, coffee: Coffee) {
  advance = worth(coffee.dry_weight(), advance_per_dry_kilo)
  @deliveries.push(Delivery { grower, day, received: coffee, coffee, advance })
}

pub fn Cooperative.advances_to(self, grower: Seat) -> Pesos {
  @deliveries.sum(delivery => if delivery.grower == grower { delivery.advance } else { 0 })
}

// The coffee in a lot.
pub fn Cooperative.blend(self, lot: LotId) -> Coffee {
  var blend = Coffee { sound: 0, defective: 0, water: 0 }
  for delivery in @deliveries {
    if delivery.lot == lot { blend = blend.plus(delivery.coffee) }
  }

  blend
}

// Pours deliveries into a lot, or into a new one, and returns that lot. They can't be taken out.
pub fn Cooperative.mix(edit self, chosen: [DeliveryId], into: LotId?, today: Day) -> LotId {
  if into is some(lot) and lot >= @lots.size { fail Refusal.no_such_lot }
  if chosen.is_empty() { fail Refusal.nothing_to_mix }
  if chosen.any(id => id >= @deliveries.size) { fail Refusal.no_such_delivery }
  if chosen.any(id => @deliveries[id].lot is not none) { fail Refusal.already_mixed }

  lot = into else @lots.size
  if into is none { @lots.push(Lot { mixed_on: today }) }
  for id in chosen { @deliveries[id].lot = lot }
  lot
}

// Moisture evens out through a lot, so each of its deliveries ages as the whole blend does.
pub fn Cooperative.pass_night(edit self, weather: Weather) {
  moistures = List.filled_by(@lots.size, lot => @blend(lot).moisture())
  for edit delivery in @deliveries {
    moisture = if delivery.lot is some(lot) { moistures[lot] } else { delivery.coffee.moisture() }
    delivery.coffee = drying.overnight_at(moisture, delivery.coffee, drying.warehouse(weather))
  }
}
