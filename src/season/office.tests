import ../sample_seasons { in_assembly, noon, run_out_day }
import ../saved_seasons { opened, outvoted_day_20 }

test "the assembly elects a manager, and fixes the payment rule" {
  var season = in_assembly(3)
  expect season.vote_for_manager(0, 3) fails :no_such_grower
  season.vote_for_manager(0, 0)
  season.vote_for_manager(0, 2)
  for voter in [0, 1] { season.vote_for_rule(voter, :by_quality) }
  for voter in [1, 2] { season.vote_for_rule(voter, :by_lot) }
  run_out_day(edit season)
  expect season.manager == 2 and season.harvest?.rule == :by_lot
  expect season.vote_for_rule(1, :by_quality) fails :rule_decided
}

test "with no votes, the host manages and coffee is paid for by weight" {
  var season = in_assembly(2)
  run_out_day(edit season)
  expect season.manager == 0 and season.harvest?.rule == :by_weight
}

test "a tie goes to the earliest seat and the first rule, and a leaver's votes don't win" {
  var season = in_assembly(5)
  for voter, candidate in [2, 1, 4, 4] { season.vote_for_manager(voter, candidate) }
  season.vote_for_rule(0, :by_lot)
  season.vote_for_rule(1, :by_quality)
  season.vote_for_rule(4, :by_lot)
  season.leave(4, noon)
  run_out_day(edit season)
  expect season.manager == 1 and season.harvest?.rule == :by_quality
}

test "it takes more than half of the growers to replace the manager" {
  var season = in_assembly(4)
  run_out_day(edit season)
  for voter in [1, 2] { season.vote_for_manager(voter, 1) }
  run_out_day(edit season)
  expect season.manager == 0
  season.vote_for_manager(3, 1)
  expect season.manager == 1
}

test "a majority is of those still playing, and a leaver's vote isn't part of it" {
  var season = in_assembly(5)
  run_out_day(edit season)
  for voter in [1, 4] { season.vote_for_manager(voter, 1) }
  for seat in [3, 4] { season.leave(seat, noon) }
  run_out_day(edit season)
  expect season.manager == 0

  // That's two of the three who play, though there are five seats.
  season.vote_for_manager(2, 1)
  run_out_day(edit season)
  expect season.manager == 1
}

test "the manager stays when someone else leaves, even if another now leads the vote" {
  var season = in_assembly(4)
  run_out_day(edit season)
  season.vote_for_manager(1, 1)
  season.leave(3, noon)
  expect season.manager == 0
}

test "no majority forms in the assembly, or after the settlement" {
  var season = in_assembly(4)
  for voter in 0..3 { season.vote_for_manager(voter, 0) }
  expect season.manager is none
  run_out_day(edit season)
  for voter in 1..3 { season.vote_for_manager(voter, 1) }
  for _ in 1..=28 {
    for seat in 0..4 { season.finish_day(seat, season.day(), noon) }
  }

  season.leave(3, noon)
  expect season.manager == 0
}

test "a mix is a move, unless it's refused" {
  (delivery, manager) = each((0, 1), (9, 2))
  var season = opened(outvoted_day_20)
  season.vote_for_manager(2, 2)
  run_out_day(edit season)
  _ = season.manage(1, :mix([delivery], none)) catch :no_such_delivery { 0 }
  for day in 21..=23 {
    season.finish_day(2, day, noon)
    run_out_day(edit season)
  }

  expect season.manager == manager
}
