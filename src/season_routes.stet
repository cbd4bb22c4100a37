// The routes for gathering a season's growers.
import json { Json }
import server/http { Created, Reply, Request, Response, SignedIn }
import server/verbs { Verbs }
import ./season { DayMinutes, SeasonName }
import ./state { database }

pub fn add_routes(edit router: http.Router<Text>) { router.write("POST /seasons", host) }

data NewSeason is Json { name: SeasonName, day_minutes: DayMinutes = 1440 }
data Hosted is Json { id: Text }

fn host(caller: SignedIn<Text>, request: Request, new: NewSeason) -> Response {
  database.write(request, caller, (state, tx) => {
    Created(Hosted { id: state.host(edit tx, new.name, new.day_minutes) }).respond()
  })
}
