import ./coffee { coffee_at }

fn wet(grower: Seat, picked_on: Day, place: Place, take wish: Wish = []) -> Batch {
  Batch { grower, picked_on, coffee: coffee_at(3000), place, wish }
}

fn after_sharing(take turns: List<Seat>, take batches: List<Batch>) -> Yard {
  var yard = Yard { growers: turns.size, batches, turns }
  yard.pass_evening()
  yard
}

fn Yard.places(self) -> List<Place> { @batches.map(batch => batch.place) }

test "growers take one turn each, oldest batch first, and whoever is passed over keeps their place" {
  yard = after_sharing(
    [2, 1, 0],
    [
      wet(0, 5, :sacks, [:covered]),
      wet(0, 6, :sacks, [:covered]),
      wet(1, 6, :sacks, [:covered, :patio]),
      wet(0, 7, :sacks, [:covered]),
      wet(1, 7, :sacks, [:covered, :patio]),
      wet(2, 7, :sacks),
    ],
  )

  expect yard.places() == [:covered, :sacks, :covered, :sacks, :covered, :sacks]
  expect yard.turns == some([2, 0, 1])
}

test "a bed that a move frees is free for the next turn, so a batch may move twice" {
  yard = after_sharing(
    [0, 1],
    [wet(1, 5, :covered, [:dryer]), wet(1, 6, :covered), wet(0, 7, :sacks, [:covered, :patio])],
  )

  expect yard.places() == [:dryer, :covered, :covered] and yard.turns == some([1, 0])
}

test "someone who holds four beds gets another only once a batch shows 12.00% or less" {
  (moisture, places) = each(
    (1201, [Place.patio, :patio, :patio, :covered, :sacks]),
    (1200, [Place.sacks, :patio, :patio, :covered, :covered]),
  )
  yard = after_sharing(
    [0, 1],
    [
      Batch { ..wet(0, 4, :patio), coffee: coffee_at(moisture) },
      wet(0, 5, :patio),
      wet(0, 6, :patio, [:patio, :dryer]),
      wet(0, 7, :patio, [:covered]),
      wet(0, 8, :sacks, [:covered]),
    ],
  )

  expect yard.batches[0].coffee.moisture() == moisture
  expect yard.places() == places and yard.turns == some([1, 0])
}

test "no wish pushes another batch off its bed, and batches don't swap" {
  yard = after_sharing(
    [0, 1],
    [
      wet(0, 4, :dryer, [:covered]),
      wet(1, 4, :covered, [:dryer]),
      wet(1, 5, :covered),
      wet(0, 6, :sacks, [:dryer, :covered]),
    ],
  )

  expect yard.places() == [:dryer, :covered, :covered, :sacks] and yard.turns == some([0, 1])
}

test "a dry batch loses its wish and takes no turn, even if it's in sacks already" {
  yard = after_sharing([0, 1], [Batch { ..wet(0, 4, :sacks, [:dryer]), coffee: coffee_at(1200) }])
  expect yard.batches is [Batch { place: :sacks, wish: [], .. }] and yard.turns == some([0, 1])
}
