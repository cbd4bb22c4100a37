// What each day of the harvest will bring. It's drawn at the start, and shown a little at a time.
import random { Rng }
import server/store
import ./buyer
import ./units { Day, Pesos, last_day }

pub type Weather = sun | cloud | rain

pub type Almanac { weather: List<Weather>, buyer_prices: List<Pesos?> }
  where weather.size == last_day and buyer_prices.size == last_day

pub Almanac is store.Row

pub fn Almanac.new(edit rng: Rng) -> Almanac {
  var weather: List<Weather> = [:sun]
  for day in 1..last_day { weather.push(next_weather(weather[day - 1], rng.below(100))) }
  Almanac {
    weather,
    buyer_prices: List.filled_by(last_day, i => buyer.draw_price(i + 1, edit rng)),
  }
}

// Weather comes in spells.
table next_weather(today: Weather, roll: Int) -> Weather {
  :sun   | 0..=59  => :sun
  :sun   | 60..=84 => :cloud
  :cloud | 0..=39  => :sun
  :cloud | 40..=69 => :cloud
  :rain  | 0..=24  => :sun
  :rain  | 25..=54 => :cloud
  _      | _       => :rain
}

pub fn Almanac.weather_on(self, day: Day) -> Weather { @weather[day - 1] }

// Tomorrow's weather, which is never wrong.
pub fn Almanac.forecast(self, today: Day) -> Weather? {
  claim if today == last_day { result is none } else { result == @weather_on(today + 1) }

  @weather.get(today)
}

pub fn Almanac.buyer_price_on(self, day: Day) -> Pesos? { @buyer_prices[day - 1] }
