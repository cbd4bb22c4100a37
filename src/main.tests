// These tests run the real server on a simulated network, disk and clock.
import server/access_test { Customer }
import server/request_search
import server/scenarios { TestClient, anonymous, as_user, day, kill, start, wait }

fn with_server(scenario: fn()) { scenarios.run(main, scenario) }

fn sign_up(name: Str) -> TestClient {
  as_user(name).with_login(anonymous().post("/join", "name={name}&password={name}+password", :form))
}

fn log_in(name: Str) -> TestClient {
  as_user(name)
    .with_login(anonymous().post("/login", "name={name}&password={name}+password", :form))
}

test "a season is made once for each idempotency key, even across a crash" with scenarios {
  with_server(() => {
    ann = sign_up("ann").with_header("idempotency-key", "k")
    id = ann.post("/seasons", `{"name":"Huila"}`).text_at("id")
    kill()
    start([])
    expect ann.post("/seasons", `{"name":"Huila"}`).text_at("id") == id
  })
}

test "a season needs a name, and days of a minute to a week" with scenarios {
  with_server(() => {
    ann = sign_up("ann")
    expect anonymous().post("/seasons", `{"name":"Huila"}`).status() == 401
    expect ann.post("/seasons", `{"name":""}`).status() == 400
    expect ann.post("/seasons", `{"name":"Huila","day_minutes":0}`).status() == 400
    expect ann.post("/seasons", `{"name":"Huila","day_minutes":10081}`).status() == 400
    expect ann.post("/seasons", `{"name":"Huila","day_minutes":10080}`).status() == 201
  })
}

test "an old session needs the password to delete the account" with scenarios {
  with_server(() => {
    ann = sign_up("ann")
    wait(day)
    expect ann.delete("/me").status() == 403
    expect ann.call("DELETE", "/me", `{"password":"ann password"}`).status() == 204
  })
}

// Makes one group of players, who have to be kept apart from every other. The next two tests find
// each route by themselves.
fn set_up_customer(name: Str) -> Customer {
  (host, spare) = (sign_up(name), log_in(name))
  Customer { people: [host], leavers: [(spare, spare.new_request("POST", "/logout", ""))] }
}

test "each route keeps one group's seasons from another" with scenarios {
  set_time_limit(5m)
  access_test.run(with_server, set_up_customer)
}

// This sends thousands of generated requests, and fails if one breaks a rule in state.stet, causes
// a panic or gets a 500.
test "no sequence of requests breaks a rule" (seed: request_search.Seed) with scenarios {
  request_search.run(with_server, seed, set_up_customer)
}
