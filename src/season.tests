import ./farm { Picking }
import ./sample_seasons { gathered, in_assembly, member, noon, run_out_day }
import ./saved_seasons { opened, outvoted_day_20 }

test "a season takes twelve growers, each of them once" {
  var season = gathered(1)
  expect season.join(member("ann")) fails :already_joined
  for number in 2..=12 { season.join(member("grower {number}")) }
  expect season.join(member("late")) fails :season_full
}

test "the host starts a season that has two growers, and then nobody can join" {
  var season = gathered(1)
  expect season.start(0, noon) fails :too_few_growers
  expect season.finish_day(0, 0, noon) fails :not_started
  season.join(member("bo"))
  expect season.start(1, noon) fails :not_host
  season.start(0, noon)
  expect season.stage() == :assembly
  expect season.start(0, noon) fails :already_started
  expect season.join(member("cy")) fails :already_started
}

test "a seat that's left after the start stays empty, even for whoever had it" {
  var season = in_assembly(3)
  for _ in 0..each(0, 1, 29) { run_out_day(edit season) }
  season.leave(2, noon)
  expect season.join(member(each("cy", "di"))) fails :already_started
}

test "the assembly elects a manager, and fixes the payment rule" {
  var season = in_assembly(3)
  expect season.vote_for_manager(0, 3) fails :no_such_grower
  season.vote_for_manager(0, 0)
  season.vote_for_manager(0, 2)
  for voter in [0, 1] { season.vote_for_rule(voter, :by_quality) }
  for voter in [1, 2] { season.vote_for_rule(voter, :by_lot) }
  run_out_day(edit season)
  expect season.manager == 2 and season.harvest?.rule == :by_lot
  expect season.vote_for_rule(1, :by_quality) fails :rule_decided
}

test "with no votes, the host manages and coffee is paid for by weight" {
  var season = in_assembly(2)
  run_out_day(edit season)
  expect season.manager == 0 and season.harvest?.rule == :by_weight
}

test "it takes more than half of the growers to replace the manager" {
  var season = in_assembly(4)
  run_out_day(edit season)
  for voter in [1, 2] { season.vote_for_manager(voter, 1) }
  run_out_day(edit season)
  expect season.manager == 0
  season.vote_for_manager(3, 1)
  expect season.manager == 1
}

test "a day ends when everyone has finished it, or its time runs out" {
  var season = in_assembly(2)
  for _ in 0..2 { season.finish_day(0, 0, noon) }
  expect season.day() == 0
  season.finish_day(1, 0, noon + 5m)
  expect season.day() == 1
  expect season.finish_day(1, 0, noon + 5m) fails :wrong_day

  season.keep_time(noon + 65m - 1ms)
  expect season.day() == 1
  season.keep_time(noon + 65m)
  expect season.day() == 2
}

test "someone who leaves gives up their office and their vote, and isn't waited for" {
  var season = in_assembly(3)
  season.vote_for_manager(0, 0)
  season.vote_for_manager(1, 2)
  run_out_day(edit season)
  for seat in [1, 2] { season.finish_day(seat, 1, noon) }
  season.leave(0, noon)
  expect season.manager == 2 and season.day() == 2 and season.seat_of("cy") == 2
  expect season.vote_for_manager(1, 0) fails :no_such_grower
}

test "the season is over after its 28th day" {
  var season = in_assembly(2)
  for _ in 0..28 { run_out_day(edit season) }
  expect season.stage() == :harvest and season.day() == 28
  run_out_day(edit season)
  expect season.stage() == :settled and season.day_ends is none
  expect season.finish_day(0, 28, noon) fails :season_over
}

test "someone who leaves gives up their beds, and their farm stops picking" {
  var season = in_assembly(2)
  crew = Picking { plot: :low, method: :strip, pickers: 1 }
  run_out_day(edit season)
  for day in 1..=2 { season.work(0, :schedule(day, crew)) }
  run_out_day(edit season)
  season.work(0, :move_batch(1, :dryer))
  season.leave(0, noon)
  run_out_day(edit season)
  expect season.harvest?.yard.batches is some([batch]) and batch.place == :sacks
}

test "a majority is of those still playing, and a leaver's vote isn't part of it" {
  var season = in_assembly(5)
  run_out_day(edit season)
  for voter in [1, 4] { season.vote_for_manager(voter, 1) }
  for seat in [3, 4] { season.leave(seat, noon) }
  run_out_day(edit season)
  expect season.manager == 0

  // That's two of the three who play, though there are five seats.
  season.vote_for_manager(2, 1)
  run_out_day(edit season)
  expect season.manager == 1
}

test "a tie goes to the earliest seat and the first rule, and a leaver's votes don't win" {
  var season = in_assembly(5)
  for voter, candidate in [2, 1, 4, 4] { season.vote_for_manager(voter, candidate) }
  season.vote_for_rule(0, :by_lot)
  season.vote_for_rule(1, :by_quality)
  season.vote_for_rule(4, :by_lot)
  season.leave(4, noon)
  run_out_day(edit season)
  expect season.manager == 1 and season.harvest?.rule == :by_quality
}

test "a grower who has finished the day can still move, and has to finish the next one too" {
  var season = in_assembly(2)
  run_out_day(edit season)
  season.finish_day(0, 1, noon)
  season.work(0, :schedule(1, Picking { plot: :low, method: :strip, pickers: 1 }))
  season.finish_day(1, 1, noon)
  season.finish_day(1, 2, noon)
  expect season.day() == 2 and season.harvest?.yard.batches.size == 1
}

test "the manager stays when someone else leaves, even if another now leads the vote" {
  var season = in_assembly(4)
  run_out_day(edit season)
  season.vote_for_manager(1, 1)
  season.leave(3, noon)
  expect season.manager == 0
}

test "no majority forms in the assembly, or after the settlement" {
  var season = in_assembly(4)
  for voter in 0..3 { season.vote_for_manager(voter, 0) }
  expect season.manager is none
  run_out_day(edit season)
  for voter in 1..3 { season.vote_for_manager(voter, 1) }
  for _ in 1..=28 {
    for seat in 0..4 { season.finish_day(seat, season.day(), noon) }
  }

  season.leave(3, noon)
  expect season.manager == 0
}

test "a mix is a move, unless it's refused" {
  (delivery, manager) = each((0, 1), (9, 2))
  var season = opened(outvoted_day_20)
  season.vote_for_manager(2, 2)
  run_out_day(edit season)
  _ = season.manage(1, :mix([delivery], none)) catch :no_such_delivery { 0 }
  for day in 21..=23 {
    season.finish_day(2, day, noon)
    run_out_day(edit season)
  }

  expect season.manager == manager
}
