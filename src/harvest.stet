// The harvest itself. It knows growers only by their seats, and nothing of the real clock.
import random
import server/store
import ./almanac { Almanac }
import ./beds { BedRule, Wish }
import ./buyer
import ./coffee { Coffee }
import ./contract { Turnout }
import ./cooperative { ContractId, Cooperative, DeliveryId, LotId }
import ./drying { Place }
import ./farm { Farm, Picking }
import ./outlook { Outlook }
import ./refusal { Refusal }
import ./settlement { PaymentRule, growers_in }
import ./units { Day, Pesos, Seat, after_settlement, last_day }
import ./yard { Batch, Yard, batches_of, position_of }

pub type Harvest {
  pub readonly rule: PaymentRule,
  pub readonly day: Day = 1,
  pub readonly almanac: Almanac,
  pub readonly farms: List<Farm>,  // by seat
  pub readonly yard: Yard,
  pub readonly cooperative: Cooperative,

  // The seats that were left in the assembly, whose farms lie idle. A harvest that was saved
  // without this field was sized for every seat, so it has none.
  pub readonly empty_seats: List<Seat> = [],
}
  claim every method {
    @rule == old @rule
      and @almanac == old @almanac
      and @empty_seats == old @empty_seats
      and @yard.bed_rule() == old @yard.bed_rule()
  }
  // Where beds are shared by turn, no seat is left out.
  claim if @yard.turns is some(turns) {
    every seat in 0..@farms.size { turns.has(seat) }
  }
  // An empty seat delivers nothing, and neither pays nor is paid.
  // allow(slow-guard): a season has at most 12 seats, and 324 deliveries.
  claim every delivery in @cooperative.deliveries { not @empty_seats.has(delivery.grower) }
  claim if @cooperative.payouts is some(payouts) {
    every seat, payout in payouts {
      if @empty_seats.has(seat) { payout.is_nothing() }
    }
  }
  // The books' penalties stay the sum of the missed contracts'.
  claim every method {
    if old @penalties_add_up() { @penalties_add_up() }
  }

pub Harvest is store.Row

// A contract that was due before this day can no longer be filled.
pub spec fn Harvest.day_reached(self) -> Int {
  if @is_settled() { after_settlement } else { @day }
}

pub spec fn Harvest.penalties_add_up(self) -> Bool { @cooperative.penalties_add_up(@day_reached()) }

// Whether its contracts and its beds are those of this many growers.
pub spec fn Harvest.is_sized_for(self, growers: Int) -> Bool {
  @yard.beds(:patio) == 2 * growers
    and @yard.beds(:covered) == growers
    and @yard.beds(:dryer) == (growers + 3) / 4
    and every terms in @cooperative.contracts {
      60_000 * growers <= terms.weight <= 85_000 * growers
    }
}

// Everything that's left to chance is drawn here, from the seed.
pub fn Harvest.new(
  rule: PaymentRule,
  seats: Size,
  seed: u64,
  empty_seats: [Seat] = [],
  beds: BedRule = :first_come,
) -> Harvest {
  claim result.rule == rule and result.farms.size == seats and result.empty_seats == empty_seats
  claim result.is_sized_for(growers_in(seats, empty_seats))
  claim result.yard.bed_rule() == beds and result.penalties_add_up()
  claim if result.yard.turns is some(turns) {
    turns.size == seats and every at, seat in turns { seat == at }
  }

  growers = List.filled_by(seats, seat => seat).count(seat => not empty_seats.has(seat))
  var rng = random.new(seed)
  almanac = Almanac(edit rng)
  farms = List.filled_by(seats, _ => Farm(edit rng))
  contracts = contract.draw(growers, edit rng)
  turns: List<Seat>? = if beds is :by_turn { List.filled_by(seats, seat => seat) } else { none }
  Harvest {
    rule,
    almanac,
    farms,
    yard: Yard(growers, turns),
    cooperative: Cooperative(contracts),
    empty_seats,
  }
}

pub fn Harvest.is_settled(self) -> Bool { @cooperative.is_settled() }

pub fn Harvest.cash(self, grower: Seat) -> Pesos {
  @farms[grower].cash(@cooperative.paid_to(grower))
}

// The day that a batch is expected to be dry if it stays where it lies.
pub fn Harvest.dry_on(self, batch: Batch) -> Day? {
  if @is_settled() { return none }

  outlook = Outlook {
    today: @day,
    weather: @almanac.weather_on(@day),
    forecast: @almanac.forecast(@day),
  }

  outlook.dry_on(batch.coffee, batch.place)
}

// What a grower can do on their own farm. A batch is named by the day that it was picked.
pub type FarmMove =
  | schedule(Day, Picking?)
  | move_batch(Day, Place)
  | wish(Day, Wish)
  | sell(batch: Day, on: Day)
  | deliver(Day)

// The coffee of that batch, if it's the one thing that has gone from the grower's part of the yard.
spec fn taken_from_yard(was: Harvest, now: Harvest, grower: Seat, batch: Day) -> Coffee? {
  own = batches_of(was.yard.batches, grower)
  at = try position_of(was.yard.batches, grower, batch)
  if batches_of(now.yard.batches, grower) == own.without(at) { own[at].coffee } else { none }
}

pub fn Harvest.work(edit self, grower: Seat, move: FarmMove) {
  // Nobody else's farm or batches are touched.
  claim every seat, farm in old @farms { seat == grower or identical(@farms[seat], farm) }
  claim @yard.batches.filter(batch => batch.grower != grower)
    == (old @yard.batches).filter(batch => batch.grower != grower)

  claim @yard.turns == old @yard.turns
  claim if fails { identical(self, old self) }

  // Money comes only for a batch that was in the yard, which then leaves it. So none is paid twice.
  claim if succeeds {
    (was, now) = (old self, self)
    match move {
      :sell(batch, on) => on == was.day
        and taken_from_yard(was, now, grower, batch) is some(coffee)
        and was.almanac.buyer_price_on(on) is some(price)
        and now.farms[grower].buyer_sales
          == was.farms[grower].buyer_sales + buyer.offer(coffee, price)
        and now.cooperative == was.cooperative
      :deliver(batch) => taken_from_yard(was, now, grower, batch) is some(coffee)
        and now.cooperative.has_received(was.cooperative, grower, was.day, coffee)
        and identical(now.farms, was.farms)
      :schedule(_, _) | :move_batch(_, _) | :wish(_, _) => now.yard.batches.map(
        batch => batch.coffee
      ) == was.yard.batches.map(batch => batch.coffee)
        and now.farms.map(farm => farm.buyer_sales) == was.farms.map(farm => farm.buyer_sales)
        and now.cooperative == was.cooperative
    }
  }

  match move {
    :schedule(day, picking) => @schedule(grower, day, picking)
    :move_batch(batch, place) => @yard.move(grower, batch, place)
    :wish(batch, wish) => @yard.set_wish(grower, batch, wish)
    :sell(batch, on) => @sell(grower, batch, on)
    // allow(slow-guard): a season has at most 12 seats.
    :deliver(batch) => @deliver(grower, batch)
  }
}

// Sets the picking for today or a later day, or calls it off.
fn Harvest.schedule(edit self, grower: Seat, day: Day, picking: Picking?) {
  if day < @day { fail Refusal.day_passed }
  if day == last_day { fail Refusal.too_late_to_pick }
  if picking is some(work) { @yard.check_wish(work.wish) }

  edit schedule = @farms[grower].schedule
  if picking is some(work) { schedule[day] = work } else { _ = schedule.swap_remove(day) }
}

// The grower names the day, so that a late request can't sell at a price that they haven't seen.
fn Harvest.sell(edit self, grower: Seat, batch: Day, on: Day) {
  // The buyer never turns down a batch that its grower has.
  claim succeeds
    == old (on == @day
      and @almanac.buyer_price_on(on) is not none
      and position_of(@yard.batches, grower, batch) is not none)

  if on != @day { fail Refusal.wrong_day }
  price = @almanac.buyer_price_on(@day) else fail Refusal.no_buyer
  @farms[grower].buyer_sales += buyer.offer(@yard.remove(grower, batch), price)
}

fn Harvest.deliver(edit self, grower: Seat, batch: Day) {
  require not @empty_seats.has(grower)

  // A grower's batch is taken exactly when it has at most 14% moisture.
  claim succeeds
    == old (position_of(@yard.batches, grower, batch) is some(at)
      and batches_of(@yard.batches, grower)[at].coffee.moisture() <= 1400)

  cooperative.check_acceptable(@yard.coffee(grower, batch))
  @cooperative.receive(grower, @day, @yard.remove(grower, batch))
}

// Stops the work on a farm whose grower has left. Their deliveries stay in the books.
pub fn Harvest.abandon_farm(edit self, grower: Seat) {
  claim @farms[grower].schedule.is_empty() and @cooperative == old @cooperative
  claim every seat, farm in old @farms { seat == grower or identical(@farms[seat], farm) }
  claim @yard.batches.size == old @yard.batches.size and every at, was in old @yard.batches {
    @yard.batches[at]
      == if was.grower == grower { Batch { ..was, place: :sacks, wish: [] } } else { was }
  }

  @farms[grower].schedule = Map()
  @yard.free_beds_of(grower)
}

// Scales the penalties to this many growers. Those of a settled harvest stay as they are.
pub fn Harvest.scale_penalties(edit self, playing: Size) {
  // The contracts were sized for the same number as the beds, and only the yard saved it.
  sized_for = @yard.growers
  if @is_settled() or playing >= sized_for { return }
  @cooperative.scale_penalties(Turnout { playing, sized_for }, @day)
}

// What only the manager can do.
pub type ManagerMove = mix(deliveries: List<DeliveryId>, into: LotId?) | ship(LotId, ContractId)

// Returns the lot that the move was about.
pub fn Harvest.manage(edit self, move: ManagerMove) -> LotId {
  // A shipment can't be dated back to beat a contract's due day.
  claim before Cooperative.ship(_, _, _, today) { today == old @day }
  claim before Cooperative.mix(_, _, _, today) { today == old @day }

  match move {
    :mix(deliveries, into) => @cooperative.mix(deliveries, into, @day)
    :ship(lot, wanted) => {
      @cooperative.ship(lot, wanted, @day)
      lot
    }
  }
}

// The evening would move a batch that's dry, or whose wish has another place first.
spec fn is_left_in_dryer(batch: Batch) -> Bool {
  batch.place is :dryer
    and batch.coffee.moisture() > 1200
    and (batch.wish.first() else :dryer) is :dryer
}

pub fn Harvest.end_day(edit self) {
  claim before Cooperative.settle(_, used, seats, empty_seats) {
    used == old @rule and seats == old @farms.size and empty_seats == old @empty_seats
  }

  // The yard has one evening on every day but the last, before the night's drying and fuel.
  claim Yard.pass_evening.calls.size == if old @day < 28 { 1 } else { 0 }
  claim before Yard.pass_evening(_) {
    Yard.pass_night never called and Cooperative.pass_night never called
  }

  // As each night but the last begins, dry coffee has no bed, however beds are given out. So it
  // isn't dried further, and burns no fuel.
  claim before Yard.pass_night(yard, _) {
    if old @day < 28 {
      every batch in yard.batches { batch.place is :sacks or batch.coffee.moisture() > 1200 }
    }
  }

  // The claim above stops at nightfall. This adds that such a batch is still in sacks by morning,
  // so that another can take its bed.
  claim if old @day < 28 {
    every at, was in old @yard.batches {
      if was.coffee.moisture() <= 1200 { @yard.batches[at].place is :sacks }
    }
  }

  // Fuel is charged once, for just the batches that spend the night in the dryer.
  claim Cooperative.pass_night.calls.size == 1 and Yard.pass_night.calls.size == 1
  claim before Yard.pass_night(yard, _) {
    Cooperative.pass_night(batches_in_dryer: yard.batches_in(:dryer)) called
  }

  // The night has the weather that the day showed, so it gives no later weather away.
  claim before Yard.pass_night(_, tonight) { tonight == old @almanac.weather_on(@day) }
  claim before Cooperative.pass_night(_, today, tonight, _) {
    today == old @day and tonight == old @almanac.weather_on(@day)
  }

  claim @day == min(old @day + 1, last_day) and @is_settled() == (old @day == last_day)

  // A wet batch that's left in the dryer has a night there.
  claim @yard.batches.size >= old @yard.batches.size and every at, was in old @yard.batches {
    now = @yard.batches[at]
    if is_left_in_dryer(was) {
      now.coffee
          == drying.overnight(was.coffee, drying.climate(:dryer, old @almanac.weather_on(@day)))
        and (now.place is :dryer or now.coffee.moisture() < 900)
    }
  }

  if @day < last_day { @yard.pass_evening() }

  weather = @almanac.weather_on(@day)
  @cooperative.pass_night(@day, weather, @yard.batches_in(:dryer))
  @yard.pass_night(weather)
  for seat, edit farm in @farms {
    if farm.pick(@day) is some((coffee, wish)) { @yard.add(seat, @day, coffee, wish) }
    farm.pay_interest(@cooperative.paid_to(seat))
  }

  if @day == last_day {
    @cooperative.settle(@rule, @farms.size, @empty_seats)
    return
  }

  @day += 1
  for edit farm in @farms { farm.ripen(@day) }
}

// A wet batch that's left in the dryer is still shown the same day the next morning. Since only a
// dry batch is shown today, it's dry on that day and not before.
pub fn dryer_keeps_its_day(edit harvest: Harvest, at: Size) -> ProofOnly<Bool> {
  require at < harvest.yard.batches.size and not harvest.is_settled()
  claim result

  batch = copy harvest.yard.batches[at]
  shown = harvest.dry_on(batch)
  harvest.end_day()
  next = harvest.dry_on(harvest.yard.batches[at])
  proof_only(if is_left_in_dryer(batch) { next == shown })
}
