// A scene runs the real server on a simulated network, disk and clock. Those here try every route,
// and the rest are in scenes/, by topic.
import server/access_test { Customer }
import server/request_search
import server/scenarios
import ./scenes/clients {
  crew, deliver_a_contract_load, finish_day, gather, log_in, picking_body, sign_up, wish_body,
  with_first_batches,
}

pub fn with_server(scenario: fn()) { scenarios.run(main, scenario) }

pub fn with_code(code: Str, scenario: fn()) {
  scenarios.run(main, settings: ["FEDERATION_CODE={code}"], scenario)
}

// Makes one group of players, who have to be kept apart from every other. The next two tests find
// each route by themselves.
fn set_up_customer(name: Str) -> Customer {
  (host, guest, spare) = (sign_up(name), sign_up("{name}-guest"), log_in(name))
  season = gather(host, [guest])
  _ = host.post("{season}/start", "")
  _ = host.put("{season}/votes/manager", `{"seat":0}`)
  _ = host.put("{season}/votes/payment-rule", `{"rule":"by_lot"}`)
  finish_day(season, [host, guest])
  _ = host.put("{season}/farm/picking/1", crew)
  deliver_a_contract_load(season, [host, guest])
  _ = host.post("{season}/farm/batches/1/sell", `{"day":13}`)
  _ = host.post("{season}/lots", `{"deliveries":[0,1]}`)
  _ = host.post("{season}/lots/0/deliveries", `{"deliveries":[2,3]}`)
  _ = host.post("{season}/lots/0/ship", `{"contract":1}`)

  by_turn = with_first_batches([host, guest], "by_turn")
  _ = host.put("{by_turn}/farm/picking/4", picking_body(`["covered","patio"]`))
  _ = host.put("{by_turn}/farm/batches/1/wish", wish_body(`["dryer","patio"]`))
  Customer { people: [host, guest], leavers: [(spare, spare.new_request("POST", "/logout", ""))] }
}

test "each route keeps one group's seasons from another" with scenarios {
  set_time_limit(5m)

  // An invitation is meant to work for whoever has it.
  access_test.run(with_server, set_up_customer, [
    :shared_input("POST /seasons/:id/growers", "invitation"),
  ])
}

// This sends thousands of generated requests, and fails if one breaks a rule in state.stet, causes
// a panic or gets a 500.
test "no sequence of requests breaks a rule" (seed: request_search.Seed) with scenarios {
  set_time_limit(120s)
  request_search.run(with_server, seed, set_up_customer)
}
