// These tests break each rule in `State.rules` on purpose. The routes never do, so nothing else
// would notice if a rule were weakened or removed.
import ./farm { Picking }
import ./harvest { FarmMove, ManagerMove }
import ./sample_seasons { gathered, in_assembly, member, noon, run_out_day }
import ./settlement { PaymentRule }

// Returns whether the rules let `user_id` make this edit, starting from a State in which Ann hosts
// season "0".
fn is_allowed(user_id: Str, make_edit: fn(edit State)) -> Bool {
  var before = State {}
  add_season(edit before, "ann", 0)
  var after = copy before, tx = saved_state.fake_tx(user_id, noon)
  make_edit(edit after)
  saved_state.run_rules(before, after, edit tx)
  tx.broken_rule is none
}

fn add_season(edit state: State, host: Str, number: Int) {
  state.seasons.put("{number}", Season("Huila", 60, "code", 1, member(host)))
}

test "only its growers can change a season" {
  expect is_allowed("ann", state => state.seasons.remove("0"))
  expect not is_allowed("bo", state => state.seasons.remove("0"))
  expect not is_allowed("bo", state => add_season(edit state, "ann", 1))
}

test "anyone can end a day once its time has run out, and not before" {
  var before = State {}
  before.seasons.put("0", in_assembly(2))
  var after = copy before
  _ = after.seasons.update("0", season => season.keep_time(noon + 60m))

  minutes = each(59, 60)
  var tx = saved_state.fake_tx("", noon + 1m * minutes)
  saved_state.run_rules(before, after, edit tx)
  expect (tx.broken_rule is none) == (minutes == 60)
}

test "a member is in at most 50 seasons" {
  expect is_allowed("ann", state => for i in 1..50 { add_season(edit state, "ann", i) })
  expect not is_allowed("ann", state => for i in 1..51 { add_season(edit state, "ann", i) })
}

// Returns a season in which Ann voted for `rule`, after that many days.
fn played(rule: PaymentRule, seed: u64, days: Int, beds: BedRule = :first_come) -> Season {
  var season = in_assembly(2, seed, beds)
  season.vote_for_rule(0, rule)
  for _ in 0..days { run_out_day(edit season) }
  season
}

// `now` is none for a season that's deleted.
fn may_become(was: Season, now: Season?, by: Str = "ann", at: Moment = noon) -> Bool {
  broken_rule(was, now, by, at) is none
}

fn broken_rule(was: Season, now: Season?, by: Str, at: Moment) -> Text? {
  var before = State {}, after = State {}, tx = saved_state.fake_tx(by, at)
  before.seasons.put("0", was)
  after = copy before
  if now is some(season) { after.seasons.put("0", season) } else { after.seasons.remove("0") }
  saved_state.run_rules(before, after, edit tx)
  tx.broken_rule.map(rule => "{rule}")
}

const overdue = noon + 1000h

test "a stranger can take a seat only before the start" {
  expect may_become(gathered(2), gathered(3), by: "cy")

  var vacant = in_assembly(3)
  vacant.leave(2, noon)
  at = each(noon, overdue)
  expect not may_become(vacant, in_assembly(3), by: "cy", at: at)
}

test "a stranger can't delete a season whose day has run out" {
  expect not may_become(in_assembly(2), none, by: "cy", at: overdue)
}

test "the payment rule and the settlement never change" {
  for days in 1..29 {
    expect may_become(played(:by_lot, 1, days), played(:by_lot, 1, days + 1), at: overdue)
  }

  for (was, now) in [
    (played(:by_lot, 1, 1), played(:by_weight, 1, 2)),
    (played(:by_lot, 1, 1), played(:by_lot, 1, 0)),
    (played(:by_lot, 1, 29), played(:by_lot, 2, 29)),
  ] {
    expect broken_rule(was, now, "ann", overdue)
      == "the payment rule and the settlement never change"
  }

  var left = played(:by_lot, 1, 29)
  left.leave(0, noon)
  expect may_become(played(:by_lot, 1, 29), left)
}

test "a day ends early only once the others have finished it, and none is skipped or repeated" {
  day = each(0, 1, 28)
  var season = played(:by_lot, 1, day)
  expect not may_become(season, played(:by_lot, 1, day + 1))
  season.finish_day(1, day, noon)
  var next = copy season
  next.keep_time(overdue)
  expect may_become(season, next) and not may_become(season, next, by: "bo")

  expect not may_become(played(:by_lot, 1, 5), played(:by_lot, 1, each(4, 7)), at: overdue)
}

test "someone who plays alone can finish the day after one that has run out" {
  var season = played(:by_lot, 1, 5)
  season.leave(1, noon)
  var later = copy season
  later.keep_time(overdue)
  later.finish_day(0, 6, overdue)
  expect later.day() == 7 and may_become(season, later, at: overdue)
}

test "nobody else can save a grower's vote, their finishing a day or their leaving" {
  before = in_assembly(3)
  var season = copy before
  match each(0..4) {
    0 => season.vote_for_manager(1, 0)
    1 => season.vote_for_rule(1, :by_lot)
    2 => season.finish_day(1, 0, noon)
    else => season.leave(1, noon)
  }

  expect may_become(before, season, by: "bo") and not may_become(before, season, by: "ann")
  expect not may_become(before, season, by: "", at: overdue)
}

test "nobody else can save a grower's move, even one that only keeps them from being quiet" {
  before = played(:by_lot, 1, 2)
  var season = copy before
  season.work(1, :schedule(2, none))
  expect may_become(before, season, by: "bo") and not may_become(before, season, by: "ann")
}

test "a grower can't delete a season that someone else is in" {
  expect not may_become(gathered(2), none)
}

// Returns a season on day 9, which Ann manages. Bo has made deliveries 0 and 1, of which the first
// is in a lot, and has batch 5 in sacks.
fn under_way() -> Season {
  var season = played(:by_lot, 1, 1)
  for day in 3..=5 {
    season.work(1, :schedule(day, Picking { plot: :low, method: :strip, pickers: 1 }))
  }

  moves: List<(Int, FarmMove)> = [
    (4, :move_batch(3, :dryer)),
    (6, :deliver(3)),
    (6, :move_batch(4, :dryer)),
    (8, :deliver(4)),
  ]
  while season.day() < 9 {
    for (day, move) in moves {
      if day == season.day() { season.work(1, move) }
    }

    run_out_day(edit season)
  }

  _ = season.manage(0, :mix([0], none))
  season
}

test "nobody else can save a move on a grower's farm" {
  crew = Picking { plot: :high, method: :quick, pickers: 1 }
  var season = under_way()
  season.work(1, each(FarmMove.schedule(9, crew), FarmMove.move_batch(5, :patio)))
  expect may_become(under_way(), season, by: "bo")
    and not may_become(under_way(), season, by: "ann")
}

test "nobody else can save a grower's wish" {
  var before = played(:by_lot, 1, 1, :by_turn)
  before.work(1, :schedule(1, Picking { plot: :low, method: :strip, pickers: 1 }))
  before.keep_time(overdue)
  var season = copy before
  season.work(1, :wish(1, [:dryer]))
  expect may_become(before, season, by: "bo") and not may_become(before, season, by: "ann")
}

test "nobody else can save the manager's move" {
  var season = under_way()
  _ = season.manage(0, each(ManagerMove.mix([1], none), ManagerMove.mix([1], 0)))
  expect may_become(under_way(), season, by: "ann")
    and not may_become(under_way(), season, by: "bo")
}

test "a move that comes after the day's time is made on the next day, even if the clock's job is late" {
  var state = State {}
  state.seasons.put("0", played(:by_lot, 1, 12))
  tx = saved_state.fake_tx("ann", noon + 13h)
  expect state.play(
    tx,
    "0",
    (season, seat) => season.finish_day(seat, 12, tx.now),
  ) fails error.Error { status: 409, .. }
  expect state.play(tx, "0", (season, seat) => season.finish_day(seat, 13, tx.now)).season.day()
    == 13
}
