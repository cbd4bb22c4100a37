// The routes for gathering a season's growers, voting and finishing days.
import json { Json }
import server/http { Created, Reply, Request, Response, SignedIn }
import server/verbs { Verbs }
import ./beds { BedRule }
import ./privacy { seasons_look_alike }
import ./season { DayMinutes, Season, NewSeasonName, Stage }
import ./settlement { PaymentRule }
import ./units { Seat, last_day }
import ./state { database, Seated }

pub fn add_routes(edit router: http.Router<Text>) {
  router.write("POST /seasons", host)
  router.read("GET /seasons", list)
  router.read("GET /seasons/:id", show)
  router.read("GET /seasons/:id/invitation", show_invitation)
  router.write("POST /seasons/:id/growers", join)
  router.write("DELETE /seasons/:id/growers/me", leave)
  router.write("POST /seasons/:id/start", start)
  router.write("PUT /seasons/:id/votes/manager", vote_for_manager)
  router.write("PUT /seasons/:id/votes/payment-rule", vote_for_rule)
  router.write("POST /seasons/:id/days/:day/finish", finish_day)
}

// Votes are by a show of hands, so every grower sees them.
data GrowerView {
  seat: Seat,
  name: Text?,
  manager_vote: Seat?,
  rule_vote: PaymentRule?,
  has_finished_day: Bool,
  quiet: Bool,
}

GrowerView is Json { writes_null = true }

data SeasonView {
  id: Text,
  name: Text,
  stage: Stage,
  day: Int,
  last_day: Int,
  day_minutes: Int,
  beds: BedRule,
  day_ends: Moment?,
  your_seat: Seat,
  host: Seat?,
  manager: Seat?,
  payment_rule: PaymentRule?,
  growers: List<GrowerView>,
}

SeasonView is Json { writes_null = true }

fn grower_view(season: Season, seat: Seat) -> GrowerView {
  grower = season.growers[seat]
  GrowerView {
    seat,
    name: grower.member?.name,
    manager_vote: grower.manager_vote,
    rule_vote: grower.rule_vote,
    has_finished_day: grower.has_finished_day,
    quiet: season.is_quiet(seat),
  }
}

fn season_view(id: Str, seated: Seated) -> SeasonView {
  season = seated.season
  SeasonView {
    id,
    name: season.name,
    stage: season.stage(),
    day: season.day(),
    last_day,
    day_minutes: season.day_minutes,
    beds: season.beds,
    day_ends: season.day_ends,
    your_seat: seated.seat,
    host: season.host(),
    manager: season.manager,
    payment_rule: season.harvest?.rule,
    growers: List.filled_by(season.growers.size, seat => grower_view(season, seat)),
  }
}

pub proof fn season_keeps_secrets(id: Str, a: Seated, b: Seated) {
  require a.seat == b.seat and seasons_look_alike(a.season, b.season, a.seat)
  claim season_view(id, a) == season_view(id, b)
}

data NewSeason is Json {
  name: NewSeasonName,
  day_minutes: DayMinutes = 1440,
  beds: BedRule = :first_come,
}

fn host(caller: SignedIn<Text>, request: Request, new: NewSeason) -> Response {
  database.write(request, caller, (state, tx) => {
    id = state.host(edit tx, new.name, new.day_minutes, new.beds)
    Created(season_view(id, state.seated(tx.user_id, id))).respond()
  })
}

data Seasons is Json { seasons: List<SeasonView> }

fn list(caller: SignedIn<Text>, request: Request) -> Seasons {
  database.read(request, state => {
    ids = state.season_ids(caller.id)
    Seasons { seasons: ids.map(id => season_view(id, state.seated(caller.id, id))) }
  })
}

fn show(caller: SignedIn<Text>, request: Request, id: Str) -> SeasonView {
  database.read(request, state => season_view(id, state.seated(caller.id, id)))
}

data Invitation is Json { invitation: Text }

fn show_invitation(caller: SignedIn<Text>, request: Request, id: Str) -> Invitation {
  database.read(request, state => {
    Invitation { invitation: state.seated(caller.id, id).season.invitation }
  })
}

fn join(caller: SignedIn<Text>, request: Request, id: Str, given: Invitation) -> Response {
  database.write(request, caller, (state, tx) => {
    state.join(tx, id, given.invitation)
    Created(season_view(id, state.seated(tx.user_id, id))).respond()
  })
}

fn leave(caller: SignedIn<Text>, request: Request, id: Str) -> Response {
  database.write(request, caller, (state, tx) => {
    state.leave(tx, id)
    http.empty(204)
  })
}

fn start(caller: SignedIn<Text>, request: Request, id: Str) -> Response {
  database.write(request, caller, (state, tx) => {
    seated = state.play(tx, id, (season, seat) => season.start(seat, tx.now))
    http.json_of(200, season_view(id, seated))
  })
}

data ManagerVote is Json { seat: Seat }

fn vote_for_manager(
  caller: SignedIn<Text>,
  request: Request,
  id: Str,
  vote: ManagerVote,
) -> Response {
  database.write(request, caller, (state, tx) => {
    seated = state.play(tx, id, (season, seat) => season.vote_for_manager(seat, vote.seat))
    http.json_of(200, season_view(id, seated))
  })
}

data RuleVote is Json { rule: PaymentRule }

fn vote_for_rule(caller: SignedIn<Text>, request: Request, id: Str, vote: RuleVote) -> Response {
  database.write(request, caller, (state, tx) => {
    seated = state.play(tx, id, (season, seat) => season.vote_for_rule(seat, vote.rule))
    http.json_of(200, season_view(id, seated))
  })
}

fn finish_day(caller: SignedIn<Text>, request: Request, id: Str, day: Int) -> Response {
  database.write(request, caller, (state, tx) => {
    seated = state.play(tx, id, (season, seat) => season.finish_day(seat, day, tx.now))
    http.json_of(200, season_view(id, seated))
  })
}
