// When a batch is expected to be dry. That's worked out from just the weather that the farm shows,
// since the day would otherwise give the later weather away.
import ./almanac { Weather }
import ./coffee { Coffee }
import ./drying { Place, dry_moisture }
import ./units { Day, last_day }

pub data Outlook { today: Day, weather: Weather, forecast: Weather? }

// A day beyond the forecast counts as cloud, which dries coffee at a middling rate.
fn Outlook.weather_on(self, day: Day) -> Weather {
  if day == @today { return @weather }
  if day == @today + 1 and @forecast is some(tomorrow) { return tomorrow }
  :cloud
}

// The first day on which coffee that stays at this place is expected to be dry, if the season has
// one. It takes the game's own nights, so that it rounds as they do.
pub fn Outlook.dry_on(self, coffee: Coffee, place: Place) -> Day? {
  var day = @today, expected = coffee
  while expected.moisture() > dry_moisture {
    if day == last_day { return none }
    expected = drying.overnight(expected, drying.climate(place, @weather_on(day)))
    day += 1
  }

  day
}
