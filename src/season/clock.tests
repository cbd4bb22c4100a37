import ../farm { Picking }
import ../sample_seasons { gathered, in_assembly, member, noon, run_out_day }

test "the host starts a season that has two growers, and then nobody can join" {
  var season = gathered(1)
  expect season.start(0, noon) fails :too_few_growers
  expect season.finish_day(0, 0, noon) fails :not_started
  season.join(member("bo"))
  expect season.start(1, noon) fails :not_host
  season.start(0, noon)
  expect season.stage() == :assembly
  expect season.start(0, noon) fails :already_started
  expect season.join(member("cy")) fails :already_started
}

test "a day ends when everyone has finished it, or its time runs out" {
  var season = in_assembly(2)
  for _ in 0..2 { season.finish_day(0, 0, noon) }
  expect season.day() == 0
  season.finish_day(1, 0, noon + 5m)
  expect season.day() == 1
  expect season.finish_day(1, 0, noon + 5m) fails :wrong_day

  season.keep_time(noon + 65m - 1ms)
  expect season.day() == 1
  season.keep_time(noon + 65m)
  expect season.day() == 2
}

test "a grower who has finished the day can still move, and has to finish the next one too" {
  var season = in_assembly(2)
  run_out_day(edit season)
  season.finish_day(0, 1, noon)
  season.work(0, :schedule(1, Picking { plot: :low, method: :strip, pickers: 1 }))
  season.finish_day(1, 1, noon)
  season.finish_day(1, 2, noon)
  expect season.day() == 2 and season.harvest?.yard.batches.size == 1
}

test "the season is over after its 28th day" {
  var season = in_assembly(2)
  for _ in 0..28 { run_out_day(edit season) }
  expect season.stage() == :harvest and season.day() == 28
  run_out_day(edit season)
  expect season.stage() == :settled and season.day_ends is none
  expect season.finish_day(0, 28, noon) fails :season_over
}
