fn member(name: Str) -> Member { Member { id: name, name } }

fn season_of(names: [Str]) -> Season {
  var season = Season("Huila", 60, "code", member(names[0]))
  for name in names[1..] { season.join(member(name)) }
  season
}

test "a season takes twelve growers, each of them once" {
  var season = season_of(["ann"])
  expect season.join(member("ann")) fails :already_joined
  for number in 2..=12 { season.join(member("grower {number}")) }
  expect season.join(member("late")) fails :season_full
}
