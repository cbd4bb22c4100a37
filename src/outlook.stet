// When a batch is expected to be dry. That's worked out from just the weather that the farm shows,
// since the day would otherwise give the later weather away.
import ./almanac { Weather }
import ./coffee { Coffee, rounded_up }
import ./drying { Place, dry_moisture }
import ./units { Day, last_day }

pub data Outlook { today: Day, weather: Weather, forecast: Weather? }

// A day beyond the forecast counts as cloud, which dries coffee at a middling rate.
fn Outlook.weather_on(self, day: Day) -> Weather {
  if day == @today { return @weather }
  if day == @today + 1 and @forecast is some(tomorrow) { return tomorrow }
  :cloud
}

// The day that these weights first show as dry, if each night takes them 67% of the way to 6%.
pub spec fn dry_in_dryer(today: Int, beans: Int, water: Int) -> Int? {
  decreases 28 - today

  moisture = rounded_up(water, beans + water)
  if moisture <= 1200 { return today }
  next = moisture - (moisture - 600) * 67 / 100
  if today >= 28 or next >= 10_000 { return none }
  dry_in_dryer(today + 1, beans, beans * next / (10_000 - next))
}

// The first day on which coffee that stays at this place is expected to be dry, if the season has
// one. It takes the game's own nights, so that it rounds as they do.
pub fn Outlook.dry_on(self, coffee: Coffee, place: Place) -> Day? {
  claim if result is some(day) { day >= @today }
  claim (result == @today) == (coffee.moisture() <= 1200)
  claim if place is :sacks and coffee.moisture() > 1200 { result is none }
  claim if place is :dryer {
    result == dry_in_dryer(@today, coffee.dry_weight(), coffee.water)
  }

  var day = @today, expected = coffee
  while expected.moisture() > dry_moisture {
    invariant day >= @today and if day == @today { expected == coffee }
    invariant if day > @today { coffee.moisture() > 1200 }
    invariant if place is :sacks {
      rounded_up(expected.water, expected.sound + expected.defective + expected.water)
        >= coffee.moisture()
    }

    invariant if place is :dryer {
      dry_in_dryer(day, expected.dry_weight(), expected.water)
        == dry_in_dryer(@today, coffee.dry_weight(), coffee.water)
    }

    if day == last_day { return none }
    expected = drying.overnight(expected, drying.climate(place, @weather_on(day)))
    day += 1
  }

  day
}
