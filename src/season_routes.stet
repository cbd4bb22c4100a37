// The routes for gathering a season's growers.
import json { Json }
import server/http { Created, Reply, Request, Response, SignedIn }
import server/verbs { Verbs }
import ./season { DayMinutes, SeasonName, Seat }
import ./state { database, Seated }

pub fn add_routes(edit router: http.Router<Text>) {
  router.write("POST /seasons", host)
  router.read("GET /seasons", list)
  router.read("GET /seasons/:id", show)
  router.read("GET /seasons/:id/invitation", show_invitation)
  router.write("POST /seasons/:id/growers", join)
  router.write("DELETE /seasons/:id/growers/me", leave)
}

data GrowerView { seat: Seat, name: Text }

data SeasonView {
  id: Text,
  name: Text,
  day_minutes: Int,
  your_seat: Seat,
  host: Seat?,
  growers: List<GrowerView>,
}

SeasonView is Json { writes_null = true }

fn season_view(id: Str, seated: Seated) -> SeasonView {
  season = seated.season
  var growers = List<GrowerView>()
  for seat, grower in season.growers { growers.push(GrowerView { seat, name: grower.member.name }) }

  SeasonView {
    id,
    name: season.name,
    day_minutes: season.day_minutes,
    your_seat: seated.seat,
    host: season.host(),
    growers,
  }
}

data NewSeason is Json { name: SeasonName, day_minutes: DayMinutes = 1440 }

fn host(caller: SignedIn<Text>, request: Request, new: NewSeason) -> Response {
  database.write(request, caller, (state, tx) => {
    id = state.host(edit tx, new.name, new.day_minutes)
    Created(season_view(id, state.seated(tx.user_id, id))).respond()
  })
}

data Seasons is Json { seasons: List<SeasonView> }

fn list(caller: SignedIn<Text>, request: Request) -> Seasons {
  database.read(request, state => {
    ids = state.season_ids(caller.id)
    Seasons { seasons: ids.map(id => season_view(id, state.seated(caller.id, id))) }
  })
}

fn show(caller: SignedIn<Text>, request: Request, id: Str) -> SeasonView {
  database.read(request, state => season_view(id, state.seated(caller.id, id)))
}

data Invitation is Json { invitation: Text }

fn show_invitation(caller: SignedIn<Text>, request: Request, id: Str) -> Invitation {
  database.read(request, state => {
    Invitation { invitation: state.seated(caller.id, id).season.invitation }
  })
}

fn join(caller: SignedIn<Text>, request: Request, id: Str, given: Invitation) -> Response {
  database.write(request, caller, (state, tx) => {
    state.join(tx, id, given.invitation)
    Created(season_view(id, state.seated(tx.user_id, id))).respond()
  })
}

fn leave(caller: SignedIn<Text>, request: Request, id: Str) -> Response {
  database.write(request, caller, (state, tx) => {
    state.leave(tx, id)
    http.empty(204)
  })
}
