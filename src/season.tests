import bytes
import ./farm { Picking }
import ./sample_seasons { batches, gathered, in_assembly, member, noon, run_out_day }

test "a season takes twelve growers, each of them once" {
  var season = gathered(1)
  expect season.join(member("ann")) fails :already_joined
  for number in 2..=12 { season.join(member("grower {number}")) }
  expect season.join(member("late")) fails :season_full
}

test "the host starts a season that has two growers, and then nobody can join" {
  var season = gathered(1)
  expect season.start(0, noon) fails :too_few_growers
  expect season.finish_day(0, 0, noon) fails :not_started
  season.join(member("bo"))
  expect season.start(1, noon) fails :not_host
  season.start(0, noon)
  expect season.stage() == :assembly
  expect season.start(0, noon) fails :already_started
  expect season.join(member("cy")) fails :already_started
}

test "a seat that's left after the start stays empty, even for whoever had it" {
  var season = in_assembly(3)
  for _ in 0..each(0, 1, 29) { run_out_day(edit season) }
  season.leave(2, noon)
  expect season.join(member(each("cy", "di"))) fails :already_started
}

test "the assembly elects a manager, and fixes the payment rule" {
  var season = in_assembly(3)
  expect season.vote_for_manager(0, 3) fails :no_such_grower
  season.vote_for_manager(0, 0)
  season.vote_for_manager(0, 2)
  for voter in [0, 1] { season.vote_for_rule(voter, :by_quality) }
  for voter in [1, 2] { season.vote_for_rule(voter, :by_lot) }
  run_out_day(edit season)
  expect season.manager == 2 and season.harvest?.rule == :by_lot
  expect season.vote_for_rule(1, :by_quality) fails :rule_decided
}

test "with no votes, the host manages and coffee is paid for by weight" {
  var season = in_assembly(2)
  run_out_day(edit season)
  expect season.manager == 0 and season.harvest?.rule == :by_weight
}

test "it takes more than half of the growers to replace the manager" {
  var season = in_assembly(4)
  run_out_day(edit season)
  for voter in [1, 2] { season.vote_for_manager(voter, 1) }
  run_out_day(edit season)
  expect season.manager == 0
  season.vote_for_manager(3, 1)
  expect season.manager == 1
}

test "a day ends when everyone has finished it, or its time runs out" {
  var season = in_assembly(2)
  for _ in 0..2 { season.finish_day(0, 0, noon) }
  expect season.day() == 0
  season.finish_day(1, 0, noon + 5m)
  expect season.day() == 1
  expect season.finish_day(1, 0, noon + 5m) fails :wrong_day

  season.keep_time(noon + 65m - 1ms)
  expect season.day() == 1
  season.keep_time(noon + 65m)
  expect season.day() == 2
}

test "someone who leaves gives up their office and their vote, and isn't waited for" {
  var season = in_assembly(3)
  season.vote_for_manager(0, 0)
  season.vote_for_manager(1, 2)
  run_out_day(edit season)
  for seat in [1, 2] { season.finish_day(seat, 1, noon) }
  season.leave(0, noon)
  expect season.manager == 2 and season.day() == 2 and season.seat_of("cy") == 2
  expect season.vote_for_manager(1, 0) fails :no_such_grower
}

test "the season is over after its 28th day" {
  var season = in_assembly(2)
  for _ in 0..28 { run_out_day(edit season) }
  expect season.stage() == :harvest and season.day() == 28
  run_out_day(edit season)
  expect season.stage() == :settled and season.day_ends is none
  expect season.finish_day(0, 28, noon) fails :season_over
}

test "someone who leaves gives up their beds, and their farm stops picking" {
  var season = in_assembly(2)
  crew = Picking { plot: :low, method: :strip, pickers: 1 }
  run_out_day(edit season)
  for day in 1..=2 { season.work(0, :schedule(day, crew)) }
  run_out_day(edit season)
  season.work(0, :move_batch(1, :dryer))
  season.leave(0, noon)
  run_out_day(edit season)
  expect season.harvest?.yard.batches is some([batch]) and batch.place == :sacks
}

test "a majority is of those still playing, and a leaver's vote isn't part of it" {
  var season = in_assembly(5)
  run_out_day(edit season)
  for voter in [1, 4] { season.vote_for_manager(voter, 1) }
  for seat in [3, 4] { season.leave(seat, noon) }
  run_out_day(edit season)
  expect season.manager == 0

  // That's two of the three who play, though there are five seats.
  season.vote_for_manager(2, 1)
  run_out_day(edit season)
  expect season.manager == 1
}

test "a tie goes to the earliest seat and the first rule, and a leaver's votes don't win" {
  var season = in_assembly(5)
  for voter, candidate in [2, 1, 4, 4] { season.vote_for_manager(voter, candidate) }
  season.vote_for_rule(0, :by_lot)
  season.vote_for_rule(1, :by_quality)
  season.vote_for_rule(4, :by_lot)
  season.leave(4, noon)
  run_out_day(edit season)
  expect season.manager == 1 and season.harvest?.rule == :by_quality
}

test "a grower who has finished the day can still move, and has to finish the next one too" {
  var season = in_assembly(2)
  run_out_day(edit season)
  season.finish_day(0, 1, noon)
  season.work(0, :schedule(1, Picking { plot: :low, method: :strip, pickers: 1 }))
  season.finish_day(1, 1, noon)
  season.finish_day(1, 2, noon)
  expect season.day() == 2 and season.harvest?.yard.batches.size == 1
}

test "the manager stays when someone else leaves, even if another now leads the vote" {
  var season = in_assembly(4)
  run_out_day(edit season)
  season.vote_for_manager(1, 1)
  season.leave(3, noon)
  expect season.manager == 0
}

fn saved(row: [u8]) -> Season {
  bytes.read_row<Season>(row) else panic("the row can't be read")
}

// The store's row for a season of five on day 1, whose seat 2 was left in the assembly. It was
// written by a release from before `Harvest.empty_seats`, so it can't be made again.
const saved_with_five: [u8] = embed "fixtures/five_seats_day_1.row"

test "a harvest that was saved when every seat counted keeps its contracts, beds and shares" {
  var season = saved(saved_with_five)
  expect season.day() == 1 and season.present() == [0, 1, 3, 4]
  for _ in 1..=28 { run_out_day(edit season) }

  harvest = season.harvest else panic("it has begun")
  expect harvest.cooperative.contracts.map(terms => terms.weight / 1000)
    == [380, 330, 405, 425, 370]
  expect (harvest.yard.beds(:patio), harvest.yard.beds(:covered), harvest.yard.beds(:dryer))
    == (10, 5, 2)

  // Four of the five that it was sized for are playing, so it owes four fifths of 3,820,000.
  expect (harvest.cooperative.payouts else []).map(payout => payout.final_payment) == [-611_200; 5]
}

// The store's row for a season of two on day 5, from a release before `Season.beds`. Seat 0 has two
// batches in sacks, of which batch 1 shows 11.34% moisture, and has scheduled picking for day 6.
const saved_before_turns: [u8] = embed "fixtures/two_seats_day_5.row"

test "a season that was saved before beds could be shared by turn gives them to whoever asks" {
  var season = saved(saved_before_turns)
  expect season.day() == 5 and season.beds == :first_come and season.queue() is none
  expect season.work(0, :wish(1, [:patio])) fails :beds_first_come
  season.work(0, :wish(1, []))
  expect season.work(0, :move_batch(1, :patio)) fails :already_dry
  season.work(0, :move_batch(4, :patio))
  expect season.harvest?.yard.batches is some([dry, wet])
    and (dry.place, dry.coffee.moisture(), wet.place) == (:sacks, 1134, :patio)

  for _ in 5..=6 { run_out_day(edit season) }
  expect batches(season).map(batch => (batch.picked_on, batch.place))
    == [(1, :sacks), (4, :patio), (6, :sacks)]
}

// The store's rows for two seasons on day 1, from a release that took any name.
const named_space: [u8] = embed "fixtures/named_space.row"
const named_with_nul: [u8] = embed "fixtures/named_with_nul.row"

test "a season that was saved under a name that's now refused keeps it, and is settled" {
  for (row, name) in [(named_space, " "), (named_with_nul, "a\u{0}b")] {
    var season = saved(row)
    for _ in 1..=28 { run_out_day(edit season) }
    expect season.name == name and season.stage() == :settled
  }
}

// The store's row for a season of two on day 6, with a batch at 22.17% in the dryer.
const saved_with_wet_dryer: [u8] = embed "fixtures/two_seats_day_6.row"

test "a saved season's batch leaves the dryer once it's dry, after just one more night's fuel" {
  var season = saved(saved_with_wet_dryer)
  for _ in 6..=7 { run_out_day(edit season) }
  expect season.harvest?.yard.batches is some([batch])
    and (batch.place, batch.coffee.moisture()) == (:sacks, 1134)
  expect season.harvest?.cooperative.costs.fuel == 90_000 + 30_000
}

// The store's row for a season of four on day 20, from a release in which a majority took effect
// overnight. Seats 1 to 3 have just voted for seat 1, and delivery 0 is unmixed.
const saved_when_outvoted: [u8] = embed "fixtures/outvoted_day_20.row"

test "a majority that was waiting for the night when its season was saved takes over at once" {
  var season = saved(saved_when_outvoted)
  expect season.day() == 20 and season.manager == 1
  expect season.manage(0, :mix([0], none)) fails :not_manager
  expect season.manage(1, :mix([0], none)) == 0
}

test "no majority forms in the assembly, or after the settlement" {
  var season = in_assembly(4)
  for voter in 0..3 { season.vote_for_manager(voter, 0) }
  expect season.manager is none
  run_out_day(edit season)
  for voter in 1..3 { season.vote_for_manager(voter, 1) }
  for _ in 1..=28 {
    for seat in 0..4 { season.finish_day(seat, season.day(), noon) }
  }

  season.leave(3, noon)
  expect season.manager == 0
}

// The store's row for a season of two on day 2, from a release that didn't record moves. Seat 1 has
// voted for seat 1, and seat 0 has never moved in the harvest.
const saved_with_idle_manager: [u8] = embed "fixtures/idle_manager_day_2.row"

test "in a saved season, everyone counts as having moved on the day that it was saved" {
  var season = saved(saved_with_idle_manager)
  for day in 2..=5 {
    expect season.manager == 0
    season.finish_day(1, day, noon)
    run_out_day(edit season)
  }

  expect season.day() == 6 and season.manager == 1
}

test "a mix is a move, unless it's refused" {
  (delivery, manager) = each((0, 1), (9, 2))
  var season = saved(saved_when_outvoted)
  season.vote_for_manager(2, 2)
  run_out_day(edit season)
  _ = season.manage(1, :mix([delivery], none)) catch :no_such_delivery { 0 }
  for day in 21..=23 {
    season.finish_day(2, day, noon)
    run_out_day(edit season)
  }

  expect season.manager == manager
}
