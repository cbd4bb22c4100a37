import ../farm { Picking }
import ../sample_seasons { gathered, in_assembly, member, noon, run_out_day }

test "a season takes twelve growers, each of them once" {
  var season = gathered(1)
  expect season.join(member("ann")) fails :already_joined
  for number in 2..=12 { season.join(member("grower {number}")) }
  expect season.join(member("late")) fails :season_full
}

test "a seat that's left after the start stays empty, even for whoever had it" {
  var season = in_assembly(3)
  for _ in 0..each(0, 1, 29) { run_out_day(edit season) }
  season.leave(2, noon)
  expect season.join(member(each("cy", "di"))) fails :already_started
}

test "someone who leaves gives up their office and their vote, and isn't waited for" {
  var season = in_assembly(3)
  season.vote_for_manager(0, 0)
  season.vote_for_manager(1, 2)
  run_out_day(edit season)
  for seat in [1, 2] { season.finish_day(seat, 1, noon) }
  season.leave(0, noon)
  expect season.manager == 2 and season.day() == 2 and season.seat_of("cy") == 2
  expect season.vote_for_manager(1, 0) fails :no_such_grower
}

test "someone who leaves gives up their beds, and their farm stops picking" {
  var season = in_assembly(2)
  crew = Picking { plot: :low, method: :strip, pickers: 1 }
  run_out_day(edit season)
  for day in 1..=2 { season.work(0, :schedule(day, crew)) }
  run_out_day(edit season)
  season.work(0, :move_batch(1, :dryer))
  season.leave(0, noon)
  run_out_day(edit season)
  expect season.harvest?.yard.batches is some([batch]) and batch.place == :sacks
}
