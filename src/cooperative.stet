// The cooperative's warehouse and its books.
import server/store
import ./almanac { Weather }
import ./coffee { Coffee }
import ./contract { Contract, Turnout }
import ./drying
import ./refusal { Refusal }
import ./settlement { Contribution, PaymentRule, Payout, growers_in, is_fair_share, points_due }
import ./units { Day, Pesos, Seat, after_settlement, last_day, worth }

// Wetter coffee is turned away. This is wetter than a contract allows, so the manager has to blend.
const wettest_accepted = 1400

const advance_per_dry_kilo = 7000
const handling_per_dry_kilo = 600
const fuel_per_batch_night = 30_000

// What the town pays for coffee that fills no contract. It only pays for sound beans.
const local_price_per_dry_kilo = 15_000

// Positions in the cooperative's lists, from which nothing is ever removed.
pub type DeliveryId = Size
pub type LotId = Size
pub type ContractId = Size

pub data Delivery {
  grower: Seat,
  day: Day,
  received: Coffee,  // as it was on the scale
  coffee: Coffee,    // as it is now, or was when its lot was sold
  advance: Pesos,
  lot: LotId? = none,
}

// A lot has no coffee of its own to get out of step. It's the deliveries that name it.
pub data Lot { mixed_on: Day, sale: Sale? = none }

// A sale with no contract was made in town.
pub data Sale { day: Day, contract: ContractId?, proceeds: Pesos }

pub data Costs { fuel: Pesos = 0, handling: Pesos = 0, freight: Pesos = 0, penalties: Pesos = 0 }

pub fn Costs.total(self) -> Pesos { @fuel + @handling + @freight + @penalties }

// Its claims are also tested on each season that's read from disk, so tightening a grade's limits
// needs a migration.
pub type Cooperative {
  pub readonly contracts: List<Contract>,
  pub readonly deliveries: List<Delivery> = [],
  pub readonly lots: List<Lot> = [],
  pub readonly costs: Costs = Costs {},
  pub readonly payouts: List<Payout>? = none,  // by seat, once the season is settled
}
  // A delivery has the beans that were weighed in, and is in at most one lot, which exists.
  claim every delivery in @deliveries {
    delivery.coffee.sound + delivery.coffee.defective
        == delivery.received.sound + delivery.received.defective
      and delivery.coffee.defective >= delivery.received.defective
      and if delivery.lot is some(lot) { lot < @lots.size }
  }
  // A lot that filled a contract did so in time, and its deliveries have the weight and quality.
  // allow(slow-guard): a season has five contracts, and at most 324 deliveries.
  claim every id, lot in @lots {
    if lot.sale is some(sale) and sale.contract is some(filled) {
      filled < @contracts.size
        and sale.day <= @contracts[filled].due
        and @contracts[filled].is_met_by(
          sound_in(@deliveries, id),
          defective_in(@deliveries, id),
          water_in(@deliveries, id),
        )
    }
  }
  // No contract is filled twice.
  // allow(slow-guard): as above.
  claim every id in 0..@contracts.size {
    @lots.count(lot => lot.sale is some(sale) and sale.contract == id) <= 1
  }
  // Final payments and advances add up exactly to sales minus costs.
  claim if @payouts is some(payouts) {
    payouts.sum(payout => payout.final_payment) + @deliveries.sum(delivery => delivery.advance)
      == @lots.sum(lot => lot.sale?.proceeds else 0)
        - @costs.fuel
        - @costs.handling
        - @costs.freight
        - @costs.penalties
  }
  // The record is never rewritten. No delivery is lost, given to someone else or put in a second
  // lot.
  claim every method {
    @deliveries.size >= (old @deliveries).size and every id, was in old @deliveries {
      now = @deliveries[id]
      (now.grower, now.day, now.received, now.advance)
          == (was.grower, was.day, was.received, was.advance)
        and (was.lot is none or now.lot == was.lot)
    }
  }
  // No lot is sold twice.
  claim every method {
    @lots.size >= (old @lots).size
      and every id, was in old @lots { was.sale is none or @lots[id] == was }
  }
  // A contract's terms never change, but for its penalty when someone leaves.
  claim every method except [scale_penalties] { @contracts == old @contracts }

pub Cooperative is store.Row

spec fn sound_in(deliveries: [Delivery], lot: Int) -> Int {
  deliveries.sum(each => if each.lot == lot { each.coffee.sound } else { 0 })
}

spec fn defective_in(deliveries: [Delivery], lot: Int) -> Int {
  deliveries.sum(each => if each.lot == lot { each.coffee.defective } else { 0 })
}

spec fn water_in(deliveries: [Delivery], lot: Int) -> Int {
  deliveries.sum(each => if each.lot == lot { each.coffee.water } else { 0 })
}

// Whether that contract fell due before this day, and no lot was shipped for it.
pub spec fn Cooperative.has_missed(self, id: Int, today: Int) -> Bool {
  0 <= id < @contracts.size
    and @contracts[id].due < today
    and every lot in @lots { lot.sale?.contract != id }
}

// The penalties of those of the first `count` contracts that were missed before this day.
spec fn Cooperative.missed_among(self, count: Int, today: Int) -> Int {
  range_list(0, count)
    .sum(id => if @has_missed(id, today) { @contracts[id].penalty_due() } else { 0 })
}

pub spec fn Cooperative.penalties_add_up(self, today: Int) -> Bool {
  @costs.penalties == @missed_among(@contracts.size, today)
}

pub fn Cooperative.new(take contracts: List<Contract>) -> Cooperative { Cooperative { contracts } }

pub fn Cooperative.sales(self) -> Pesos { @lots.sum(lot => lot.sale?.proceeds else 0) }

pub fn Cooperative.advances(self) -> Pesos { @deliveries.sum(delivery => delivery.advance) }

pub fn Cooperative.is_settled(self) -> Bool { @payouts is not none }

pub fn check_acceptable(coffee: Coffee) {
  if coffee.moisture() > wettest_accepted { fail Refusal.too_wet_to_deliver }
}

// Whether it has one more delivery than it had, of this coffee, for 7,000 pesos a dry kilo.
pub spec fn Cooperative.has_received(
  self,
  was: Cooperative,
  grower: Seat,
  day: Day,
  coffee: Coffee,
) -> Bool {
  @deliveries.size == was.deliveries.size + 1
    and @deliveries.last() is some(new)
    and (new.grower, new.day, new.received, new.coffee) == (grower, day, coffee, coffee)
    and new.advance == 7 * (coffee.sound + coffee.defective)
    and new.lot is none
}

pub fn Cooperative.receive(edit self, grower: Seat, day: Day, coffee: Coffee) {
  require not @is_settled()
  claim @has_received(old self, grower, day, coffee)

  advance = worth(coffee.dry_weight(), advance_per_dry_kilo)
  @deliveries.push(Delivery { grower, day, received: coffee, coffee, advance })
  @costs.handling += worth(coffee.dry_weight(), handling_per_dry_kilo)
}

pub fn Cooperative.advances_to(self, grower: Seat) -> Pesos {
  @deliveries.sum(delivery => if delivery.grower == grower { delivery.advance } else { 0 })
}

pub fn Cooperative.paid_to(self, grower: Seat) -> Pesos {
  final_payment = if @payouts is some(payouts) { payouts[grower].final_payment } else { 0 }
  @advances_to(grower) + final_payment
}

// The coffee in a lot.
pub fn Cooperative.blend(self, lot: LotId) -> Coffee {
  claim result.sound == sound_in(@deliveries, lot)
  claim result.defective == defective_in(@deliveries, lot)
  claim result.water == water_in(@deliveries, lot)

  var blend = Coffee { sound: 0, defective: 0, water: 0 }
  for delivery in @deliveries {
    if delivery.lot == lot { blend = blend.plus(delivery.coffee) }
  }

  blend
}

fn Cooperative.check_unsold(self, lot: LotId) {
  if lot >= @lots.size { fail Refusal.no_such_lot }
  if @lots[lot].sale is not none { fail Refusal.lot_sold }
}

// Pours deliveries into a lot, or into a new one, and returns that lot. They can't be taken out.
pub fn Cooperative.mix(edit self, chosen: [DeliveryId], into: LotId?, today: Day) -> LotId {
  require not @is_settled()
  claim if fails { identical(self, old self) }

  // Unmixed deliveries are always taken, and go into the lot that was named, or else a new one.
  claim succeeds
    == old (not chosen.is_empty()
      and (every id in chosen { id < @deliveries.size and @deliveries[id].lot is none })
      and if into is some(lot) { lot < @lots.size and @lots[lot].sale is none })
  claim if succeeds { result == (into else old @lots.size) }
  claim if succeeds {
    @deliveries.size == (old @deliveries).size and every id, was in old @deliveries {
      if chosen.has(id) {
        was.lot is none and @deliveries[id] == Delivery { ..was, lot: result }
      } else {
        @deliveries[id] == was
      }
    }
  }

  if into is some(lot) { @check_unsold(lot) }
  if chosen.is_empty() { fail Refusal.nothing_to_mix }
  if chosen.any(id => id >= @deliveries.size) { fail Refusal.no_such_delivery }
  if chosen.any(id => @deliveries[id].lot is not none) { fail Refusal.already_mixed }
  @pour(chosen, into, today)
}

fn Cooperative.pour(edit self, chosen: [DeliveryId], into: LotId?, today: Day) -> LotId {
  require not @is_settled()
  proved require every id in chosen { id < @deliveries.size and @deliveries[id].lot is none }
  proved require if into is some(lot) { lot < @lots.size and @lots[lot].sale is none }

  lot = into else @lots.size
  if into is none { @lots.push(Lot { mixed_on: today }) }
  spec before = @deliveries
  for id in chosen {
    invariant every i, each in @deliveries {
      each.lot == before[i].lot or (before[i].lot is none and each.lot == lot)
    }

    @deliveries[id].lot = lot
  }

  lot
}

pub fn Cooperative.filled_by(self, contract: ContractId) -> LotId? {
  claim match result {
    some(id) => @lots[id].sale is some(sale) and sale.contract == contract
    none => every lot in @lots {
      if lot.sale is some(sale) { sale.contract != contract }
    }
  }

  @lots.find_where(lot => lot.sale is some(sale) and sale.contract == contract)
}

// A contract is missed once its due day has ended with no lot shipped for it.
pub fn Cooperative.is_missed(self, id: ContractId, today: Int) -> Bool {
  claim result == @has_missed(id, if @is_settled() { after_settlement } else { today })

  (@contracts[id].due < today or @is_settled()) and @filled_by(id) is none
}

// The whole lot goes. What it weighs beyond the contract fetches only the local price.
pub fn Cooperative.ship(edit self, lot: LotId, id: ContractId, today: Day) {
  require not @is_settled()

  // A lot is never turned away from an open contract that it meets, and never sold twice.
  claim succeeds
    == old (lot < @lots.size
      and @lots[lot].sale is none
      and id < @contracts.size
      and @filled_by(id) is none
      and today <= @contracts[id].due
      and @contracts[id].is_met_by(
        sound_in(@deliveries, lot),
        defective_in(@deliveries, lot),
        water_in(@deliveries, lot),
      ))
  claim if succeeds {
    @lots[lot].sale is some(sale) and sale.day == today and sale.contract == id
  }

  claim if fails { identical(self, old self) }

  @check_unsold(lot)
  contract = @contracts.get(id) else fail Refusal.no_such_contract
  if @filled_by(id) is not none { fail Refusal.already_filled }
  coffee = @blend(lot)
  if contract.shortfall(coffee, today) is some(refusal) { fail refusal }

  surplus = local_worth(coffee) * (coffee.weight() - contract.weight) / coffee.weight()
  @lots[lot].sale = Sale { day: today, contract: id, proceeds: contract.value() + surplus }
  @costs.freight += contract.freight()
}

// Scales each contract's penalty to those who still play. A missed one keeps what was charged.
pub fn Cooperative.scale_penalties(edit self, turnout: Turnout, today: Day) {
  require not @is_settled()
  claim @contracts.size == (old @contracts).size and every id, was in old @contracts {
    @contracts[id]
      == if (old self).has_missed(id, today) { was } else { Contract { ..was, turnout } }
  }

  for id in 0..@contracts.size {
    if not @is_missed(id, today) { @contracts[id].turnout = turnout }
  }
}

fn local_worth(coffee: Coffee) -> Pesos { worth(coffee.sound, local_price_per_dry_kilo) }

pub fn Cooperative.pass_night(edit self, today: Day, weather: Weather, batches_in_dryer: Size) {
  require not @is_settled()

  claim @costs.fuel == old @costs.fuel + 30_000 * batches_in_dryer

  // Coffee ages by the moisture of its own lot, and stops changing once that's sold.
  claim every id, was in old @deliveries {
    (now, climate) = (@deliveries[id].coffee, drying.warehouse(weather))
    match was.lot {
      none => now == drying.overnight(was.coffee, climate)
      some(lot) => if @lots[lot].sale is none {
        now == drying.overnight_at((old self).blend(lot).moisture(), was.coffee, climate)
      } else {
        now == was.coffee
      }
    }
  }

  @costs.fuel += fuel_per_batch_night * batches_in_dryer
  @costs.penalties += @penalties_for(today)
  @age_stock(weather)
}

// The penalties of the contracts that are missed as this day ends.
fn Cooperative.penalties_for(self, today: Day) -> Pesos {
  proved require not @is_settled()
  claim result == @missed_among(@contracts.size, today + 1) - @missed_among(@contracts.size, today)

  var total = 0
  for id, contract in @contracts {
    invariant total == @missed_among(id, today + 1) - @missed_among(id, today)

    if contract.due == today and @is_missed(id, today + 1) { total += contract.penalty() }
  }

  total
}

// Moisture evens out through a lot, so each of its deliveries ages as the whole blend does.
fn Cooperative.age_stock(edit self, weather: Weather) {
  require not @is_settled()

  moistures = List.filled_by(@lots.size, lot => @blend(lot).moisture())
  for edit delivery in @deliveries {
    if delivery.lot is some(lot) and @lots[lot].sale is not none { continue }
    moisture = if delivery.lot is some(lot) { moistures[lot] } else { delivery.coffee.moisture() }
    delivery.coffee = drying.overnight_at(moisture, delivery.coffee, drying.warehouse(weather))
  }
}

// A grower's deliveries are scored as they were weighed in, and not as they have aged.
spec fn Cooperative.points_due_to(self, grower: Int, rule: PaymentRule) -> Int {
  @deliveries.sum(each => if each.grower == grower {
    points_due(rule, each.received, part_of_proceeds(each, @deliveries, @lots))
  } else {
    0
  })
}

// A lot's proceeds go to its deliveries by dry weight.
spec fn part_of_proceeds(delivery: Delivery, deliveries: [Delivery], lots: [Lot]) -> Int {
  lot = delivery.lot else return 0
  proceeds = lots.get(lot)?.sale?.proceeds else 0
  lot_dry = sound_in(deliveries, lot) + defective_in(deliveries, lot)
  if lot_dry == 0 { return 0 }
  proceeds * (delivery.received.sound + delivery.received.defective) / lot_dry
}

spec fn Cooperative.sales_less_costs(self) -> Int {
  @lots.sum(lot => lot.sale?.proceeds else 0)
    - (@costs.fuel + @costs.handling + @costs.freight + @costs.penalties)
}

pub fn Cooperative.settle(edit self, rule: PaymentRule, seats: Size, empty_seats: [Seat]) {
  require not @is_settled()
  claim if old @penalties_add_up(after_settlement) { @penalties_add_up(after_settlement) }
  claim @payouts is some(payouts) and payouts.size == seats and every seat, payout in payouts {
    payout.advances == @deliveries.sum(each => if each.grower == seat { each.advance } else { 0 })
      and payout.points == @points_due_to(seat, rule)
      and payout.final_payment + payout.advances == payout.share
  }

  // Each share is in proportion to its points. If there's a loss or nobody has any, those who began
  // the harvest have equal shares.
  claim @payouts is some(payouts) and every seat, payout in payouts {
    (net, points) = (@sales_less_costs(), payouts.sum(each => each.points))
    if net >= 0 and points > 0 {
      is_fair_share(payout.share, net, payout.points, points)
    } else if empty_seats.has(seat) {
      payout.share == 0
    } else {
      is_fair_share(payout.share, net, 1, growers_in(seats, empty_seats))
    }
  }

  // Unless there's a loss, nobody is asked for more than they were advanced.
  claim @payouts is some(payouts)
    and if @sales_less_costs() >= 0 {
      every payout in payouts { payout.final_payment >= -payout.advances }
    }

  // Nobody's coffee is left unsold.
  claim every delivery in @deliveries { delivery.lot is some(lot) and @lots[lot].sale is not none }

  @sell_leftovers()
  prove every id in 0..@contracts.size {
    @has_missed(id, after_settlement) == (old self).has_missed(id, after_settlement)
  }

  @payouts =
    settlement.settle(rule, seats, empty_seats, @sales() - @costs.total(), @contributions())
}

// Pours the unmixed deliveries into one last lot, and sells every lot that's left in town.
fn Cooperative.sell_leftovers(edit self) {
  require not @is_settled()
  claim every id, lot in @lots { lot.sale?.contract == (old @lots).get(id)?.sale?.contract }

  var unmixed = List<DeliveryId>()
  for id, delivery in @deliveries {
    if delivery.lot is none { unmixed.push(id) }
  }

  if not unmixed.is_empty() { _ = @pour(unmixed, none, last_day) }
  for lot in 0..@lots.size {
    if @lots[lot].sale is not none { continue }
    @lots[lot].sale = Sale { day: last_day, contract: none, proceeds: local_worth(@blend(lot)) }
  }
}

fn Cooperative.contributions(self) -> List<Contribution> {
  claim result.size == @deliveries.size and every id, delivery in @deliveries {
    result[id].grower == delivery.grower
      and result[id].received == delivery.received
      and result[id].advance == delivery.advance
      and result[id].fetched == part_of_proceeds(delivery, @deliveries, @lots)
  }

  @deliveries.map(delivery => Contribution {
    grower: delivery.grower,
    received: delivery.received,
    advance: delivery.advance,
    fetched: @fetched_by(delivery),
  })
}

// A delivery's part of what its lot was sold for, by dry weight.
fn Cooperative.fetched_by(self, delivery: Delivery) -> Pesos {
  claim if delivery.coffee.sound + delivery.coffee.defective
      == delivery.received.sound + delivery.received.defective {
    result == part_of_proceeds(delivery, @deliveries, @lots)
  }

  lot = delivery.lot else panic("every delivery is in a lot by now")
  sale = @lots[lot].sale else panic("every lot is sold by now")
  sale.proceeds * delivery.coffee.dry_weight() / @blend(lot).dry_weight()
}
