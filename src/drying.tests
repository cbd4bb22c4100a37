const fresh = Coffee { sound: 45_000, defective: 0, water: 55_000 }

fn left_in(place: Place, weather: Weather, nights: Int, start: Coffee = fresh) -> Coffee {
  var coffee = start
  for _ in 0..nights { coffee = overnight(coffee, climate(place, weather)) }
  coffee
}

fn is_ready(coffee: Coffee) -> Bool { 1000 <= coffee.moisture() <= 1200 and coffee.defects() == 0 }

test "fresh coffee takes two nights in the dryer, four in the sun and five under cover" {
  expect is_ready(left_in(:dryer, :rain, 2)) and not is_ready(left_in(:dryer, :rain, 1))
  expect is_ready(left_in(:patio, :sun, 4)) and not is_ready(left_in(:patio, :sun, 3))
  expect is_ready(left_in(:covered, :sun, 5)) and not is_ready(left_in(:covered, :sun, 4))
}

test "rain wets coffee on the patio, and not under cover" {
  dry = left_in(:patio, :sun, 4)
  expect left_in(:patio, :rain, 1, dry).moisture() > 1300
  expect is_ready(left_in(:covered, :rain, 1, dry))
}

test "wet coffee spoils in sacks, and dry coffee keeps" {
  waiting = left_in(:sacks, :sun, 1)
  expect (waiting.moisture(), waiting.defects()) == (5500, 200)
  dry = left_in(:patio, :sun, 4)
  expect left_in(:sacks, :sun, 20, dry) == dry
}

test "coffee that's left in the dryer cracks" { expect left_in(:dryer, :sun, 3).defects() == 100 }

test "a night never makes or loses a bean, or mends one" (nights: List<(Place, Weather)>) {
  var coffee = fresh
  for (place, weather) in nights {
    next = overnight(coffee, climate(place, weather))
    expect next.dry_weight() == 45_000 and next.defective >= coffee.defective
    expect 600 <= next.moisture() <= 5500
    coffee = next
  }
}

test "in the warehouse, moisture drifts toward 10.5% in sun, 12% in cloud and 15% in rain" {
  (weather, toward) = each((Weather.sun, 1050), (Weather.cloud, 1200), (Weather.rain, 1500))
  coffee = Coffee { sound: 8700, defective: 0, water: 1300 }
  expect overnight(coffee, warehouse(weather)).moisture() == 1300 + (toward - 1300) / 20
}

test "a night takes 55% moisture as far as README.md's table says" {
  expect Place.all.map(place => Weather.all.map(weather => left_in(place, weather, 1).moisture()))
    == [[5500, 5500, 5500], [3150, 4165, 5125], [3430, 3680, 4180], [2217, 2217, 2217]]
}
