// The passing buyer, who pays cash at once and doesn't look for defects.
import random { Rng }
import ./coffee { Coffee }
import ./units { Day, Pesos, last_day, worth }

const days_between_visits = 3
const wettest_at_full_price = 1400
const wet_price_percent = 80

// Returns the day's price for a dry kilo, or none if the buyer doesn't come. The buyer's round is
// fixed, since a daily toss could leave a season without one for weeks. It ends on the last day,
// so that nobody has to be left with coffee.
pub fn draw_price(day: Day, edit rng: Rng) -> Pesos? {
  comes = (last_day - day) % days_between_visits == 0
  if comes { 100 * rng.between(150, 210) } else { none }
}

pub fn offer(coffee: Coffee, price: Pesos) -> Pesos {
  is_wet = coffee.moisture() > wettest_at_full_price
  worth(coffee.dry_weight(), if is_wet { price * wet_price_percent / 100 } else { price })
}

test "the buyer pays for dry weight, and a fifth less if it's wet" {
  expect offer(Coffee { sound: 6000, defective: 2600, water: 1400 }, 20_000) == 172_000
  expect offer(Coffee { sound: 8600, defective: 0, water: 1401 }, 20_000) == 137_600
}

test "the buyer comes every third day, and on the last" (seed: u32) {
  var rng = random.new(seed)
  for day in 1..=28 {
    price = draw_price(day, edit rng)
    expect (price is some(pesos) and 15_000 <= pesos <= 21_000) == (day % 3 == 1)
  }
}
