// Plays the largest season on the built server, with real sockets and files: twelve growers who
// all act at once, and a lot for every delivery. Then they share the beds by turn in another. It
// runs in an empty folder, with the program's path in PROGRAM, a free port in PORT, and its address
// in URL.
import exec
import json
import settings
import tasks
import web

const growers = 12

// Starts the server, and waits until it says that it's ready.
fn start(variables: List<exec.EnvVar> = []) -> exec.Child {
  program = settings.program("PROGRAM") else panic("PROGRAM isn't set")
  options = exec.Start {
    output: :pipe,
    error: :inherit,
    settings: variables,
    overrides: exec.any_environment(),
  }

  :started(server) = exec.start(program, options) else panic("the server didn't start")
  if Exec.stream(server, :output)?.next() is none { panic("the server didn't start") }
  server
}

fn sign_up(name: Str) -> web.Client {
  url = settings.url("URL") else panic("URL isn't set")
  login = json.object().put("name", name).put("password", "a long password").finish()
  joined = json.parse(web.Client { site: web.site(url) }.post("/join", :json(login)).body)
  web.Client { site: web.site(url), auth: web.bearer_from_secret(joined.at("token").text(), url) }
}

fn get(player: web.Client, path: Url) -> json.Doc { json.parse(player.get(path).body) }

fn post(player: web.Client, path: Url, body: Text = "\{}") -> json.Doc {
  json.parse(player.post(path, :json(body)).body)
}

// Starts a season, and returns its id.
fn gather(host: web.Client, guests: [web.Client], new_season: Text) -> Text {
  id = post(host, "/seasons", new_season).at("id").text()
  code = get(host, "/seasons/{id}/invitation").at("invitation").text()
  for guest in guests {
    _ = post(guest, "/seasons/{id}/growers", json.object().put("invitation", code).finish())
  }

  _ = post(host, "/seasons/{id}/start")
  id
}

// Makes a move that the game may refuse, and returns whether it was accepted.
fn attempt(player: web.Client, method: Literal, path: Url, body: Text) -> Bool {
  status = player.send(path, web.Request { method, body: :json(body) }).status()
  if status != some(200) and status != some(409) { panic("a move was neither made nor refused") }
  status == some(200)
}

fn work_farm(player: web.Client, id: Str, day: Int) {
  farm = get(player, "/seasons/{id}/farm")
  for item in farm.at("batches").items() {
    batch = item.at("batch").int()
    if attempt(player, "POST", "/seasons/{id}/farm/batches/{batch}/deliver", "\{}") { continue }
    for place in ["covered", "patio", "dryer"] {
      body = json.object().put("place", place).finish()
      if attempt(player, "PUT", "/seasons/{id}/farm/batches/{batch}/place", body) { break }
    }
  }

  plot = ["low", "middle", "high"][(day - 1) / 4 % 3]
  picking = json.object().put("plot", plot).put("method", "quick").put("pickers", 1).finish()
  _ = attempt(player, "PUT", "/seasons/{id}/farm/picking/{day}", picking)
}

// Names each delivery as many times as fit in a request.
fn mix_lots(manager: web.Client, id: Str) {
  warehouse = get(manager, "/seasons/{id}/warehouse")
  for item in warehouse.at("unmixed").items() {
    chosen = List.filled(16_000, item.at("delivery").int())
    _ = post(manager, "/seasons/{id}/lots", json.object().put("deliveries", chosen).finish())
  }
}

fn finish_day(players: [web.Client], id: Str, day: Int) {
  _ = tasks.map_index(growers, seat => post(players[seat], "/seasons/{id}/days/{day}/finish"))
}

fn check_books(player: web.Client, id: Str) {
  books = get(player, "/seasons/{id}/books")
  var paid = books.at("advances").int()
  for payout in books.at("payouts").items() { paid += payout.at("final_payment").int() }
  sales = books.at("sales").int()
  if sales == 0 { panic("nothing was sold") }
  if paid != sales - books.at("costs").at("total").int() { panic("the books don't add up") }
}

// Picks every day and sells nothing, so that the yard is as full as it gets. Each batch's wish
// changes daily, so that those with beds keep moving.
fn wish_for_beds(player: web.Client, id: Str, day: Int) {
  places = ["patio", "covered", "dryer", "patio", "covered"]
  for item in get(player, "/seasons/{id}/farm").at("batches").items() {
    batch = item.at("batch").int()
    first = (day + batch) % 3
    body = json.object().put("wish", places[first..first + 3]).finish()
    if not attempt(player, "PUT", "/seasons/{id}/farm/batches/{batch}/wish", body) {
      panic("a wish was refused")
    }
  }

  plot = ["low", "middle", "high"][(day - 1) / 4 % 3]
  picking = json.object().put("plot", plot).put("method", "strip").put("pickers", 1).finish()
  _ = attempt(player, "PUT", "/seasons/{id}/farm/picking/{day}", picking)
}

fn check_turns(players: [web.Client]) {
  id = gather(players[0], players[1..], `{"name":"Huila","beds":"by_turn"}`)
  finish_day(players, id, 0)
  for day in 1..=28 {
    _ = tasks.map_index(growers, seat => wish_for_beds(players[seat], id, day))
    finish_day(players, id, day)
  }

  yard = get(players[0], "/seasons/{id}/yard")
  if yard.at("queue").decode<List<Int>>().sorted() != List.filled_by(growers, seat => seat) {
    panic("the queue has lost or gained a grower")
  }

  if yard.at("places").item(1).at("taken_by").decode<List<Int>>().size != growers {
    panic("a covered bed was left free")
  }
}

fn vote_with_key(player: web.Client, id: Str, key: Int) -> u16? {
  sent = player.send("/seasons/{id}/votes/manager", web.Request {
    method: "PUT",
    body: :json(`{"seat":0}`),
    headers: [("idempotency-key", "{key}")],
  })

  sent.status()
}

// Each idempotency key keeps its reply in memory for a day, and a vote can be repeated without end.
fn check_key_limit() {
  players = [sign_up("ann"), sign_up("bo")]
  (ann, bo) = (players[0], players[1])
  id = gather(ann, players[1..], `{"name":"Huila"}`)
  _ = tasks.map_index(
    20,
    task => for i in 0..500 {
      if vote_with_key(ann, id, 500 * task + i) != some(200) {
        panic("10,000 keys weren't allowed")
      }
    },
  )

  if vote_with_key(ann, id, 10_000) != some(429) { panic("a 10,001st key was allowed") }
  if vote_with_key(ann, id, 0) != some(200) { panic("a retry was refused at the limit") }
  if vote_with_key(bo, id, 10_000) != some(200) { panic("one member used up another's keys") }
  if not attempt(ann, "PUT", "/seasons/{id}/votes/manager", `{"seat":1}`) {
    panic("a move with no key was refused at the limit")
  }
}

fn join_status(name: Str, code: Str) -> u16? {
  url = settings.url("URL") else panic("URL isn't set")
  login = json.object().put("name", name).put("password", "a long password")
  body = login.put("federation_code", code).finish()
  web.Client { site: web.site(url) }.send("/join", web.Request {
    method: "POST",
    body: :json(body),
  }).status()
}

// The code holds only for the start that was given it, so later sign-ups on this data need none.
fn check_federation_code() {
  server = start([exec.EnvVar { name: "FEDERATION_CODE", value: "sixteen-letters!" }])
  if join_status("cy", "cafeteros-del-huila") != some(403) { panic("a wrong code was taken") }
  if join_status("di", "sixteen-letters!") != some(200) { panic("the code was refused") }
  _ = exec.stop(server, :term, 10s)
}

fn main() {
  check_federation_code()
  var server = start()
  if join_status("cy", "a wrong code") != some(200) { panic("a code was needed with none set") }

  players = List.filled_by(growers, seat => sign_up("grower{seat}"))
  host = players[0]
  new_season = json.object().put("name", "🌱".repeat(80)).finish()
  id = gather(host, players[1..], new_season)
  finish_day(players, id, 0)
  for day in 1..=28 {
    _ = tasks.map_index(growers, seat => work_farm(players[seat], id, day))
    mix_lots(host, id)
    finish_day(players, id, day)
  }

  check_turns(players)

  // The season is really on the disk.
  warehouse = host.get("/seasons/{id}/warehouse").body
  _ = exec.stop(server, :kill, 0s)
  server = start()
  if host.get("/seasons/{id}/warehouse").body != warehouse { panic("the lots have changed") }
  check_books(host, id)

  for _ in 2..50 { _ = post(host, "/seasons", new_season) }
  if attempt(host, "POST", "/seasons", new_season) { panic("a 51st season was allowed") }
  _ = get(host, "/seasons").at("seasons").item(49).at("id").text()
  check_key_limit()

  if exec.stop(server, :term, 10s) is not :exited(0) { panic("the server didn't stop cleanly") }
}
