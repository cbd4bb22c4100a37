// The harvest itself. It knows growers only by their seats, and nothing of the real clock.
import random
import server/store
import ./almanac { Almanac }
import ./buyer
import ./drying { Place }
import ./farm { Farm, Picking }
import ./refusal { Refusal }
import ./settlement { PaymentRule }
import ./units { Day, Seat, last_day }
import ./yard { Yard }

pub type Harvest {
  pub readonly rule: PaymentRule,
  pub readonly day: Day = 1,
  pub readonly is_settled: Bool = false,
  pub readonly almanac: Almanac,
  pub readonly farms: List<Farm>,  // by seat
  pub readonly yard: Yard,
}

pub Harvest is store.Row

// Everything that's left to chance is drawn here, from the seed.
pub fn Harvest.new(rule: PaymentRule, growers: Size, seed: u64) -> Harvest {
  var rng = random.new(seed)
  almanac = Almanac(edit rng)
  farms = List.filled_by(growers, _ => Farm(edit rng))
  Harvest { rule, almanac, farms, yard: Yard(growers) }
}

// What a grower can do on their own farm. A batch is named by the day that it was picked.
pub type FarmMove = schedule(Day, Picking?) | move_batch(Day, Place) | sell(batch: Day, on: Day)

pub fn Harvest.work(edit self, grower: Seat, move: FarmMove) {
  match move {
    :schedule(day, picking) => @schedule(grower, day, picking)
    :move_batch(batch, place) => @yard.move(grower, batch, place)
    :sell(batch, on) => @sell(grower, batch, on)
  }
}

// Sets the picking for today or a later day, or calls it off.
fn Harvest.schedule(edit self, grower: Seat, day: Day, picking: Picking?) {
  if day < @day { fail Refusal.day_passed }
  if day == last_day { fail Refusal.too_late_to_pick }

  edit schedule = @farms[grower].schedule
  if picking is some(work) { schedule[day] = work } else { _ = schedule.swap_remove(day) }
}

// The grower names the day, so that a late request can't sell at a price that they haven't seen.
fn Harvest.sell(edit self, grower: Seat, batch: Day, on: Day) {
  if on != @day { fail Refusal.wrong_day }
  price = @almanac.buyer_price_on(@day) else fail Refusal.no_buyer
  @farms[grower].buyer_sales += buyer.offer(@yard.remove(grower, batch), price)
}

pub fn Harvest.end_day(edit self) {
  @yard.pass_night(@almanac.weather_on(@day))
  for seat, edit farm in @farms {
    if farm.pick(@day) is some(coffee) { @yard.add(seat, @day, coffee) }
    farm.pay_interest()
  }

  if @day == last_day {
    @is_settled = true
    return
  }

  @day += 1
  for edit farm in @farms { farm.ripen(@day) }
}
