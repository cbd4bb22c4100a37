import ./coffee { coffee_at }

fn on_day_10(weather: Weather, forecast: Weather) -> Outlook {
  Outlook { today: 10, weather, forecast }
}

test "a batch that's dry has today wherever it lies, and a wetter one in sacks has no day" {
  outlook = on_day_10(each(Weather.all), each(Weather.all))
  expect outlook.dry_on(coffee_at(1200), :sacks) == 10
  expect outlook.dry_on(coffee_at(1201), :sacks) is none
  expect outlook.dry_on(coffee_at(1100), :patio) == 10
}

test "a batch is dry at 12.00%, and not at 12.01%" {
  expect on_day_10(:sun, :sun).dry_on(coffee_at(1600), :patio) == 11
  expect on_day_10(:sun, :sun).dry_on(coffee_at(1602), :patio) == 12
}

test "tonight has today's weather, and tomorrow night has the forecast" {
  expect on_day_10(:rain, :sun).dry_on(coffee_at(1300), :patio) == 12
  expect on_day_10(:rain, :rain).dry_on(coffee_at(1300), :covered) == 12
  expect on_day_10(:cloud, :sun).dry_on(coffee_at(1500), :patio) == 12
}

// On the patio, two nights of sun leave 19.75%, and then cloud gives 16.98, 15.04, 13.68, 12.73,
// 12.07 and 11.60. Two of rain leave 48.07%, which takes ten more.
test "the days after the forecast count as cloud" {
  expect on_day_10(:sun, :sun).dry_on(coffee_at(5500), :patio) == 18
  expect on_day_10(:rain, :rain).dry_on(coffee_at(5500), :patio) == 22
  expect on_day_10(:sun, :sun).dry_on(coffee_at(5500), :covered) == 16
  expect on_day_10(:rain, :rain).dry_on(coffee_at(5500), :covered) == 17
}

test "there's no day for a batch that won't be dry by day 28" {
  expect Outlook { today: 26, weather: :sun, forecast: :sun }.dry_on(coffee_at(5500), :dryer) == 28
  expect Outlook { today: 27, weather: :sun, forecast: :sun }.dry_on(coffee_at(5500), :dryer)
    is none

  last = Outlook { today: 28, weather: :sun, forecast: none }
  expect last.dry_on(coffee_at(1134), :dryer) == 28
  expect last.dry_on(coffee_at(2217), :dryer) is none
}
