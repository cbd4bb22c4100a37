// The routes for what the growers share, which all of them may see.
import json { Json }
import server/http { Request, SignedIn }
import server/verbs { Verbs }
import ./drying { Place }
import ./state { database }
import ./units { Seat }
import ./yard { Yard }

pub fn add_routes(edit router: http.Router<Text>) {
  router.read("GET /seasons/:id/yard", show_yard)
}

// `taken_by` has a seat for each bed that's in use.
data BedsView { place: Place, beds: Int, taken_by: List<Seat> }
data YardView is Json { places: List<BedsView> }

fn beds_view(yard: Yard, place: Place) -> BedsView? {
  taken_by = yard.batches.filter(batch => batch.place == place).map(batch => batch.grower)
  BedsView { place, beds: try yard.beds(place), taken_by }
}

fn show_yard(caller: SignedIn<Text>, request: Request, id: Str) -> YardView {
  database.read(request, state => {
    seated = state.seated(caller.id, id)
    yard = seated.harvest().yard
    YardView { places: Place.all.filter_map(place => beds_view(yard, place)) }
  })
}
