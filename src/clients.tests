// What the tests that call the server share.
import json
import server/scenarios { Reply, TestClient, anonymous, as_user }

pub fn sign_up(name: Str) -> TestClient {
  as_user(name).with_login(anonymous().post("/join", "name={name}&password={name}+password", :form))
}

pub fn log_in(name: Str) -> TestClient {
  as_user(name)
    .with_login(anonymous().post("/login", "name={name}&password={name}+password", :form))
}

// Has `host` make a season of hour-long days, which the guests join. Returns its path.
pub fn gather(host: TestClient, guests: [TestClient], beds: Str? = none) -> Text {
  var body = json.object().put("name", "{host.name}'s").put("day_minutes", 60)
  if beds is some(rule) { body = body.put("beds", rule) }
  id = host.post("/seasons", body.finish()).text_at("id")
  season = "/seasons/{id}"
  invitation = host.get("{season}/invitation").body
  for guest in guests {
    expect guest.post("{season}/growers", invitation).status() == 201
  }

  season
}

// The status and the code of a refusal, as in "409 season_full".
pub fn refusal(reply: Reply) -> Text { "{reply.status()} {reply.text_at("error")}" }

pub fn finish_day(season: Str, growers: [TestClient]) {
  day = growers[0].get(season).int_at("day")
  for grower in growers {
    expect grower.post("{season}/days/{day}/finish", "").status() == 200
  }
}

// Returns the path of a season on its first day of harvest, which the first grower manages.
pub fn begin_harvest(growers: [TestClient], beds: Str? = none) -> Text {
  season = gather(growers[0], growers[1..], beds)
  expect growers[0].post("{season}/start", "").status() == 200
  finish_day(season, growers)
  season
}
