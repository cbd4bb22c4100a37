// What the scenes share. Their growers are clients of the real server, and a season is named by its
// path.
import json
import server/scenarios { Reply, TestClient, anonymous, as_user }

pub fn sign_up(name: Str) -> TestClient {
  as_user(name).with_login(anonymous().post("/join", "name={name}&password={name}+password", :form))
}

pub fn log_in(name: Str) -> TestClient {
  as_user(name)
    .with_login(anonymous().post("/login", "name={name}&password={name}+password", :form))
}

pub fn sign_up_growers(count: Size) -> List<TestClient> {
  List.filled_by(count, seat => sign_up("grower{seat}"))
}

// The status and the code of a refusal, as in "409 season_full".
pub fn refusal(reply: Reply) -> Text { "{reply.status()} {reply.text_at("error")}" }

// Seasons, at the stages that scenes start from.

// Has `host` make a season of hour-long days, which the guests join. Returns its path.
pub fn gather(host: TestClient, guests: [TestClient], beds: Str? = none) -> Text {
  var body = json.object().put("name", "{host.name}'s").put("day_minutes", 60)
  if beds is some(rule) { body = body.put("beds", rule) }
  id = host.post("/seasons", body.finish()).text_at("id")
  season = "/seasons/{id}"
  invitation = host.get("{season}/invitation").body
  for guest in guests {
    expect guest.post("{season}/growers", invitation).status() == 201
  }

  season
}

// Returns the path of a season whose assembly has just opened.
pub fn open_assembly(growers: [TestClient], beds: Str? = none) -> Text {
  season = gather(growers[0], growers[1..], beds)
  expect growers[0].post("{season}/start", "").status() == 200
  season
}

// Returns the path of a season on its first day of harvest, which the first grower manages.
pub fn begin_harvest(growers: [TestClient], beds: Str? = none) -> Text {
  season = open_assembly(growers, beds)
  finish_day(season, growers)
  season
}

// Returns the path of a season on its second day, when each grower has batch 1 in sacks.
pub fn with_first_batches(growers: [TestClient], beds: Str? = none) -> Text {
  season = begin_harvest(growers, beds)
  for grower in growers {
    expect grower.put("{season}/farm/picking/1", crew).status() == 200
  }

  finish_day(season, growers)
  season
}

// Moves.

pub const crew = `{"plot":"low","method":"strip","pickers":2}`

pub fn wish_body(wish: Str) -> Text { "\{\"wish\":{wish}}" }

pub fn picking_body(wish: Str) -> Text {
  "\{\"plot\":\"low\",\"method\":\"selective\",\"pickers\":3,\"wish\":{wish}}"
}

pub fn finish_day(season: Str, growers: [TestClient]) {
  day = growers[0].get(season).int_at("day")
  for grower in growers {
    expect grower.post("{season}/days/{day}/finish", "").status() == 200
  }
}

pub fn leave(season: Str, grower: TestClient) {
  expect grower.delete("{season}/growers/me").status() == 204
}

// Has a grower dry a batch in the dryer, which takes two days, and deliver it.
pub fn dry_and_deliver(season: Str, growers: [TestClient], seat: Int, batch: Int) {
  path = "{season}/farm/batches/{batch}"
  expect growers[seat].put("{path}/place", `{"place":"dryer"}`).status() == 200
  for _ in 0..2 { finish_day(season, growers) }
  expect growers[seat].post("{path}/deliver", "").status() == 200
}

// From the first day, two growers take turns in the dryer, and by day 13 have made deliveries 0
// to 3. Whatever the season's seed, those are enough for contract 1, and good enough.
pub fn deliver_a_contract_load(season: Str, growers: [TestClient]) {
  turns = [(0, 4, "low"), (1, 6, "low"), (0, 8, "middle"), (1, 10, "middle")]
  for (seat, day, plot) in turns {
    picking = json.object().put("plot", plot).put("method", "selective").put("pickers", 4).finish()
    expect growers[seat].put("{season}/farm/picking/{day}", picking).status() == 200
  }

  for _ in 1..5 { finish_day(season, growers) }
  for (seat, day, _) in turns { dry_and_deliver(season, growers, seat, day) }
}

// Figures from the pages.

// Where a grower's oldest batch lies, and its wish.
pub fn first_batch(season: Str, grower: TestClient) -> Text {
  farm = grower.get("{season}/farm")
  "{farm.text_at("batches.0.place")} {farm.json_at("batches.0.wish")}"
}

pub fn first_moisture(season: Str, grower: TestClient) -> Text {
  grower.get("{season}/farm").json_at("batches.0.coffee.moisture")
}

pub fn fuel(season: Str, grower: TestClient) -> Int {
  grower.get("{season}/books").int_at("costs.fuel")
}

pub fn queue(season: Str, grower: TestClient) -> Text {
  grower.get("{season}/yard").json_at("queue")
}

pub fn contract_kilos(season: Str, grower: TestClient) -> List<Int> {
  shown = grower.get("{season}/contracts")
  List.filled_by(5, i => {
    shown.json_at("contracts.{i}.kg").trim_suffix(".000").to_int() else panic("it's whole kilos")
  })
}
