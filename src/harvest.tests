const crew = Picking { plot: :low, method: :selective, pickers: 1 }

fn Harvest.skip_to(edit self, day: Day) {
  while @day < day { @end_day() }
}

test "scheduled picking gives a batch the next morning, unless it's called off" {
  var harvest = Harvest(:by_weight, 2, 1)
  for seat in 0..2 { harvest.schedule(seat, 5, crew) }
  harvest.schedule(0, 5, none)
  harvest.skip_to(5)
  expect harvest.yard.batches.is_empty()
  harvest.end_day()
  expect harvest.yard.batches is [batch]
    and (batch.grower, batch.picked_on, batch.coffee.weight()) == (1, 5, 24_000)
}

test "a plot with nothing ripe gives no batch" {
  var harvest = Harvest(:by_weight, 2, 1)
  harvest.schedule(0, 1, Picking { ..crew, plot: :high })
  harvest.end_day()
  expect harvest.yard.batches.is_empty()
}

test "picking can't be scheduled in the past, or for the last day" {
  var harvest = Harvest(:by_weight, 2, 1)
  harvest.end_day()
  expect harvest.schedule(0, 1, crew) fails :day_passed
  expect harvest.schedule(0, 28, crew) fails :too_late_to_pick
}
