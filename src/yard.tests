// Two growers, with six batches each.
fn busy_yard() -> Yard {
  var yard = Yard(2)
  for grower in 0..2 {
    for day in 1..=6 {
      yard.add(grower, day, Coffee { sound: 450, defective: 0, water: 550 })
    }
  }

  yard
}

test "a bed holds one batch until it's moved" {
  var yard = busy_yard()
  for _ in 0..2 { yard.move(0, 1, :dryer) }
  expect yard.move(1, 1, :dryer) fails :no_free_bed
  yard.move(0, 1, :sacks)
  yard.move(1, 1, :dryer)
  expect yard.move(1, 7, :patio) fails :no_such_batch
}

test "a grower holds at most four beds, and can still move between them" {
  var yard = busy_yard()
  for day in 1..=4 { yard.move(0, day, :patio) }
  expect yard.move(0, 5, :covered) fails :too_many_beds
  yard.move(0, 4, :covered)
  yard.move(1, 1, :patio)
  expect yard.move(1, 2, :patio) fails :no_free_bed
}

test "a dry batch is refused a bed for being dry, even if none is free or its grower holds four" {
  var yard = busy_yard()
  yard.add(0, 7, Coffee { sound: 8800, defective: 0, water: 1200 })
  for day in 1..=4 { yard.move(0, day, :patio) }
  for place in [Place.patio, :covered, :dryer] { expect yard.move(0, 7, place) fails :already_dry }
  yard.move(0, 7, :sacks)
}

test "where beds are shared by turn, a dry batch is refused one for that reason" {
  var yard = Yard(2, [0, 1])
  yard.add(0, 1, Coffee { sound: 8800, defective: 0, water: 1200 })
  expect yard.move(0, 1, :dryer) fails :beds_by_turn
}
