// These tests break each rule in `State.rules` on purpose. The routes never do, so nothing else
// would notice if a rule were weakened or removed.

// Returns whether the rules let `user_id` make this edit, starting from a State in which Ann hosts
// season "0".
fn is_allowed(user_id: Str, make_edit: fn(edit State)) -> Bool {
  var before = State {}
  add_season(edit before, "ann", 0)
  var after = copy before, tx = saved_state.fake_tx(user_id, Moment.epoch())
  make_edit(edit after)
  saved_state.run_rules(before, after, edit tx)
  tx.broken_rule is none
}

fn add_season(edit state: State, host: Str, number: Int) {
  state.seasons.put("{number}", Season("Huila", 60, "code", 1, Member { id: host, name: host }))
}

test "only its growers can change a season" {
  expect is_allowed("ann", state => state.seasons.remove("0"))
  expect not is_allowed("bo", state => state.seasons.remove("0"))
  expect not is_allowed("bo", state => add_season(edit state, "ann", 1))
}

test "anyone can end a day once its time has run out, and not before" {
  var before = State {}
  add_season(edit before, "ann", 0)
  _ = before.seasons.update("0", season => {
    season.join(Member { id: "bo", name: "bo" })
    season.start(0, Moment.epoch())
  })

  var after = copy before
  _ = after.seasons.update("0", season => season.keep_time(Moment.epoch() + 60m))

  minutes = each(59, 60)
  var tx = saved_state.fake_tx("", Moment.epoch() + 1m * minutes)
  saved_state.run_rules(before, after, edit tx)
  expect (tx.broken_rule is none) == (minutes == 60)
}

test "a member is in at most 50 seasons" {
  expect is_allowed("ann", state => for i in 1..50 { add_season(edit state, "ann", i) })
  expect not is_allowed("ann", state => for i in 1..51 { add_season(edit state, "ann", i) })
}
