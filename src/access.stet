// The ways to reach a season. Each acts for one member, and only on the seasons that they play in.
// Any other season gets 404, as if it didn't exist.
part of state

// A season, and the seat that the caller has in it.
pub data Seated { season: Season, seat: Seat }

pub fn Seated.harvest(self) -> read Harvest {
  @season.harvest else fail Refusal.no_harvest_yet.error()
}

pub fn State.seated(self, member_id: Str, id: Str) -> Seated {
  claim if succeeds {
    result.season.growers[result.seat].member is some(member) and member.id == member_id
  }

  season = error.found(@seasons.get(id))
  seat = error.found(season.seat_of(member_id))
  Seated { season, seat }
}

pub fn State.season_ids(self, member_id: Str) -> List<Text> {
  @seasons.all_with_key(it => it.member, member_id).keys()
}

// Adds a season whose first grower is the caller, and returns its id.
pub fn State.host(
  edit self,
  edit tx: Tx,
  name: NewSeasonName,
  day_minutes: DayMinutes,
  beds: BedRule,
) -> Text {
  id = tx.new_id()
  invitation = "{uuid.v4(Random.bytes(16))}"
  seed = Random.bytes(8).load_le64(0)
  @seasons.insert(id, Season(name, day_minutes, invitation, seed, caller_as_member(tx), beds))
  id
}

pub fn State.join(edit self, tx: Tx, id: Str, invitation: Str) {
  var season = error.found(@seasons.get(id))
  if not sha256.constant_time_eq(invitation, season.invitation) { fail error.not_found() }
  season.join(caller_as_member(tx)) catch refusal { fail refusal.error() }
  @seasons.put(id, season)
}

fn caller_as_member(tx: Tx) -> Member {
  account = tx.members.get(tx.user_id) else panic("a signed-in caller has an account")
  Member { id: tx.user_id, name: account.name }
}

// Makes a move for the caller, and returns the season as the move leaves it.
pub fn State.play(edit self, tx: Tx, id: Str, move: fn(edit Season, Seat) fails Refusal) -> Seated {
  var seated = @seated(tx.user_id, id)
  seated.season.keep_time(tx.now)  // The job that does this may be running late.
  move(edit seated.season, seated.seat) catch refusal { fail refusal.error() }
  @seasons.put(id, seated.season)
  seated
}

// The last grower to leave takes the season with them.
pub fn State.leave(edit self, tx: Tx, id: Str) {
  claim @seasons.differs_only_at(old @seasons, id)
  claim if succeeds {
    (old @seasons).row(id) is some(was)
      and was.seat_of(tx.user_id) is not none
      and if @seasons.row(id) is some(now) { keeps_results(was.harvest, now.harvest) }
  }

  left = @play(tx, id, (season, seat) => season.leave(seat, tx.now))
  if left.season.host() is none { @seasons.remove(id) }
}

// Takes the member whom the change is for out of all of their seasons.
pub fn State.remove_member(edit self, edit tx: Tx, _member_id: Str) {
  spec before = @seasons
  for id in @season_ids(tx.user_id) {
    invariant every key: Text {
      identical(@seasons.row(key), before.row(key))
        or (before.row(key) is some(was)
          and was.seat_of(tx.user_id) is not none
          and if @seasons.row(key) is some(now) { keeps_results(was.harvest, now.harvest) })
    }

    @leave(tx, id)
  }
}

// Ends each day whose time runs out, for as long as the server runs.
pub fn run_clock() {
  jobs.when_due(database, state => state.seasons.times(it => it.day_ends), keep_time)
}

fn keep_time(edit state: State, edit tx: Tx, id: Str) {
  _ = state.seasons.update(id, season => season.keep_time(tx.now))
}
