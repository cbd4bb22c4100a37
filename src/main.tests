// These tests run the real server on a simulated network, disk and clock.
import json
import tasks
import server/access_test { Customer }
import server/request_search
import server/scenarios { Reply, TestClient, kill, power_loss, start, stored_rows, wait }
import server/two_worlds
import ./scenes/clients {
  begin_harvest, contract_kilos, crew, deliver_a_contract_load, dry_and_deliver, finish_day,
  first_batch, gather, leave, log_in, open_assembly, picking_body, queue, refusal, sign_up,
  sign_up_growers, wish_body, with_first_batches,
}

pub fn with_server(scenario: fn()) { scenarios.run(main, scenario) }

pub fn with_code(code: Str, scenario: fn()) {
  scenarios.run(main, settings: ["FEDERATION_CODE={code}"], scenario)
}

test "the growers elect a manager and choose a payment rule" with scenarios {
  with_server(() => {
    (ann, bo) = (sign_up("ann"), sign_up("bo"))
    season = gather(ann, [bo])
    expect refusal(bo.post("{season}/start", "")) == "403 not_host"
    expect ann.post("{season}/start", "").text_at("stage") == "assembly"
    expect ann.put("{season}/votes/manager", `{"seat":1}`).int_at("growers.0.manager_vote") == 1
    expect bo.put("{season}/votes/payment-rule", `{"rule":"by_luck"}`).status() == 400
    expect bo.put("{season}/votes/payment-rule", `{"rule":"by_quality"}`).status() == 200
    finish_day(season, [ann, bo])

    shown = ann.get(season)
    expect shown.int_at("manager") == 1 and shown.text_at("payment_rule") == "by_quality"
  })
}

test "days pass by the clock, and an outage costs only one of them" with scenarios {
  with_server(() => {
    (ann, bo) = (sign_up("ann"), sign_up("bo"))
    season = begin_harvest([ann, bo])
    wait(59m)
    expect ann.get(season).int_at("day") == 1
    wait(2m)
    expect ann.get(season).int_at("day") == 2

    kill()
    wait(24h)
    start([])
    wait(1m)
    expect ann.get(season).int_at("day") == 3
  })
}

test "when everyone finishes at once, and twice, just one day passes" with scenarios {
  with_server(() => {
    growers = [sign_up("ann"), sign_up("bo")]
    season = begin_harvest(growers)
    _ = simulate(
      only: [],
      () => tasks.map_index(4, i => growers[i % 2].post("{season}/days/1/finish", "")),
    )
    expect growers[0].get(season).int_at("day") == 2
  })
}

// In one world, Ann picks twice, and starts before Bo does. In the other she starts after him, and
// goes on until she is in debt. Bo can only see that she holds one bed. Her later writes have to
// succeed in both worlds, since saving one takes time, which a new season's id would show.
test "a grower can't tell what another has scheduled, picked, sold or owes" with scenarios {
  set_time_limit(5m)
  two_worlds.run(with_server, worlds => {
    growers = [sign_up("ann"), sign_up("bo")]
    (ann, bo, season) = (growers[0], growers[1], begin_harvest(growers))
    for day in [2, 4] { _ = bo.put("{season}/farm/picking/{day}", crew) }
    _ = worlds.secretly_either(
      owner: ann,
      outsiders: [bo],
      () => {
        _ = ann.put("{season}/farm/picking/5", crew.replace("2", "1"))
        ann.put("{season}/farm/picking/1", crew)
      },
      () => {
        for day in 4..=8 { _ = ann.put("{season}/farm/picking/{day}", crew) }
        ann.put("{season}/farm/picking/3", crew)
      },
    )

    for _ in 1..5 { finish_day(season, growers) }
    for grower in growers {
      batch = grower.get("{season}/farm").int_at("batches.0.batch")
      expect grower.put("{season}/farm/batches/{batch}/place", `{"place":"patio"}`).status() == 200
    }

    dry_and_deliver(season, growers, 1, 4)
    expect ann.post("{season}/farm/batches/5/sell", `{"day":7}`).status() == 200

    // Only Ann may have a batch 6. Bo also tries the writes that the test can't make up.
    _ = bo.put("{season}/farm/batches/6/place", `{"place":"covered"}`)
    _ = bo.put("{season}/farm/batches/6/wish", wish_body(`["covered"]`))
    _ = bo.post("{season}/farm/batches/6/deliver", "")
    _ = bo.post("{season}/farm/batches/6/sell", `{"day":7}`)
    _ = bo.put("{season}/votes/payment-rule", `{"rule":"by_lot"}`)
    _ = bo.post("{season}/lots/0/ship", `{"contract":0}`)
  })
}

// Makes one group of players, who have to be kept apart from every other. The next two tests find
// each route by themselves.
fn set_up_customer(name: Str) -> Customer {
  (host, guest, spare) = (sign_up(name), sign_up("{name}-guest"), log_in(name))
  season = gather(host, [guest])
  _ = host.post("{season}/start", "")
  _ = host.put("{season}/votes/manager", `{"seat":0}`)
  _ = host.put("{season}/votes/payment-rule", `{"rule":"by_lot"}`)
  finish_day(season, [host, guest])
  _ = host.put("{season}/farm/picking/1", crew)
  deliver_a_contract_load(season, [host, guest])
  _ = host.post("{season}/farm/batches/1/sell", `{"day":13}`)
  _ = host.post("{season}/lots", `{"deliveries":[0,1]}`)
  _ = host.post("{season}/lots/0/deliveries", `{"deliveries":[2,3]}`)
  _ = host.post("{season}/lots/0/ship", `{"contract":1}`)

  by_turn = with_first_batches([host, guest], "by_turn")
  _ = host.put("{by_turn}/farm/picking/4", picking_body(`["covered","patio"]`))
  _ = host.put("{by_turn}/farm/batches/1/wish", wish_body(`["dryer","patio"]`))
  Customer { people: [host, guest], leavers: [(spare, spare.new_request("POST", "/logout", ""))] }
}

test "each route keeps one group's seasons from another" with scenarios {
  set_time_limit(5m)

  // An invitation is meant to work for whoever has it.
  access_test.run(with_server, set_up_customer, [
    :shared_input("POST /seasons/:id/growers", "invitation"),
  ])
}

// This sends thousands of generated requests, and fails if one breaks a rule in state.stet, causes
// a panic or gets a 500.
test "no sequence of requests breaks a rule" (seed: request_search.Seed) with scenarios {
  set_time_limit(120s)
  request_search.run(with_server, seed, set_up_customer)
}

// The patio's beds, the covered ones and the dryers.
fn beds(season: Str, grower: TestClient) -> List<Int> {
  yard = grower.get("{season}/yard")
  List.filled_by(3, place => yard.int_at("places.{place}.beds"))
}

// Lets a season run out with nobody working, and expects just the `bearers` to share its penalties.
// `leavers` of them have left since the harvest began.
fn expect_idle_loss(
  season: Str,
  grower: TestClient,
  seats: Size,
  bearers: [Int],
  leavers: Int = 0,
) {
  for _ in 1..=28 { wait(61m, jumps: 1) }
  expect grower.get(season).text_at("stage") == "settled"
  books = grower.get("{season}/books")
  penalties = 2000 * contract_kilos(season, grower).sum() * (bearers.size - leavers) / bearers.size
  expect books.int_at("costs.penalties") == penalties and books.int_at("payouts.size") == seats
  for seat in 0..seats {
    // What one share loses to rounding is carried to the next.
    due = match bearers.find(seat) {
      some(at) =>
        (-penalties * (at + 1)).floor_div(bearers.size) - (-penalties * at).floor_div(bearers.size)
      none => 0
    }

    expect ["seat", "points", "share", "advances", "final_payment"].map(
      field => books.int_at("payouts.{seat}.{field}")
    ) == [seat, 0, due, 0, due]
    expect books.json_at("payouts.{seat}.closing_cash")
      == if bearers.has(seat) { "{300_000 + due}" } else { "null" }
  }
}

test "when ten of twelve leave the assembly, the harvest is for the other two" with scenarios {
  with_server(() => {
    growers = sign_up_growers(12)
    season = open_assembly(growers)
    for seat, grower in growers {
      if seat is not 3 | 11 { leave(season, grower) }
    }

    finish_day(season, [growers[3], growers[11]])
    expect [3, 11].map(seat => growers[seat].get(season).int_at("your_seat")) == [3, 11]
    expect contract_kilos(season, growers[3]).all(kilos => 120 <= kilos <= 170)
    expect beds(season, growers[3]) == [4, 2, 1]
    expect_idle_loss(season, growers[11], 12, [3, 11])
  })
}

test "someone whose leaving ends the assembly doesn't count, and someone who leaves later does"
    with scenarios {
  with_server(() => {
    growers = sign_up_growers(5)
    season = open_assembly(growers)
    finish_day(season, [growers[0], growers[1], growers[3], growers[4]])
    leave(season, growers[2])
    expect growers[0].get(season).int_at("day") == 1

    leave(season, growers[4])
    expect contract_kilos(season, growers[0]).all(kilos => 240 <= kilos <= 340)
    expect beds(season, growers[0]) == [8, 4, 1]
    expect_idle_loss(season, growers[0], 5, [0, 1, 3, 4], leavers: 1)
  })
}

test "one grower can begin a harvest alone, and bears the whole of its loss" with scenarios {
  with_server(() => {
    (ann, bo) = (sign_up("ann"), sign_up("bo"))
    season = open_assembly([ann, bo])
    leave(season, ann)
    expect bo.post("{season}/days/0/finish", "").int_at("manager") == 1
    expect contract_kilos(season, bo).all(kilos => 60 <= kilos <= 85)
    expect beds(season, bo) == [2, 1, 1]
    expect_idle_loss(season, bo, 2, [1])
  })
}

test "the last grower to leave the assembly takes the season away" with scenarios {
  with_server(() => {
    growers = sign_up_growers(2)
    season = open_assembly(growers)
    for grower in growers { leave(season, grower) }
    expect stored_rows("seasons").is_empty()
  })
}

test "an account that's deleted in the assembly doesn't count, however soon the harvest begins"
    with scenarios {
  with_server(() => {
    (ann, bo) = (sign_up("ann"), sign_up("bo"))
    season = open_assembly([ann, bo])
    finish_day(season, [bo])
    simulate(only: [], () => {
      expect bo.delete("/me").status() == 204
      expect ann.post("{season}/days/0/finish", "").int_at("day") == 1
    })

    expect beds(season, ann) == [2, 1, 1]
  })
}

test "an account that's deleted just before an outage doesn't count, though the assembly runs out"
    with scenarios {
  with_server(() => {
    (ann, bo) = (sign_up("ann"), sign_up("bo"))
    season = open_assembly([ann, bo])
    expect bo.delete("/me").status() == 204
    power_loss()
    wait(2h)
    start([])
    wait(1m)
    expect beds(season, ann) == [2, 1, 1]
    expect_idle_loss(season, ann, 2, [0])
  })
}

test "the queue has just those who are still playing, even after the settlement" with scenarios {
  with_server(() => {
    growers = sign_up_growers(4)
    season = open_assembly(growers, "by_turn")
    leave(season, growers[1])
    finish_day(season, [growers[0], growers[2], growers[3]])
    expect queue(season, growers[3]) == "[0,2,3]"
    leave(season, growers[2])
    expect queue(season, growers[3]) == "[0,3]"
    expect_idle_loss(season, growers[3], 4, [0, 2, 3], leavers: 1)
    leave(season, growers[0])
    expect queue(season, growers[3]) == "[3]"
  })
}

// Ann gets the dryer in both worlds, but with different wishes.
test "a grower can't tell what another has wished for" with scenarios {
  set_time_limit(5m)
  two_worlds.run(with_server, worlds => {
    growers = [sign_up("ann"), sign_up("bo")]
    (ann, bo, season) = (growers[0], growers[1], with_first_batches(growers, "by_turn"))
    _ = bo.put("{season}/farm/batches/1/wish", wish_body(`["dryer","covered"]`))
    _ = ann.put("{season}/farm/picking/9", picking_body("[]"))
    _ = worlds.secretly_either(
      owner: ann,
      outsiders: [bo],
      () => {
        _ = ann.put("{season}/farm/picking/9", picking_body(`["covered"]`))
        ann.put("{season}/farm/batches/1/wish", wish_body(`["dryer"]`))
      },
      () => {
        _ = ann.put("{season}/farm/picking/9", picking_body(`["patio","dryer"]`))
        ann.put("{season}/farm/batches/1/wish", wish_body(`["dryer","patio","covered"]`))
      },
    )

    finish_day(season, growers)
    expect first_batch(season, bo) == `covered ["dryer","covered"]`

    // These are the writes that the test can't make up.
    _ = bo.post("{season}/farm/batches/1/deliver", "")
    _ = bo.put("{season}/votes/payment-rule", `{"rule":"by_lot"}`)
    for path in ["lots", "lots/0/deliveries"] {
      _ = bo.post("{season}/{path}", `{"deliveries":[0]}`)
    }
  })
}

fn vote(season: Str, voter: TestClient, seat: Int) -> Reply {
  voter.put("{season}/votes/manager", json.object().put("seat", seat).finish())
}

test "a majority takes over at once, whether a vote or someone's leaving makes it" with scenarios {
  is_by_vote = each(true, false)
  with_server(() => {
    growers = sign_up_growers(4)
    season = with_first_batches(growers)
    for seat in 0..2 { dry_and_deliver(season, growers, seat, 1) }
    for _ in 6..20 { finish_day(season, growers) }

    for voter in growers[1..3] { expect vote(season, voter, 1).int_at("manager") == 0 }
    expect growers[0].post("{season}/lots", `{"deliveries":[0]}`).status() == 201
    if is_by_vote {
      expect vote(season, growers[3], 1).int_at("manager") == 1
    } else {
      leave(season, growers[3])
    }

    shown = growers[0].get(season)
    expect (shown.int_at("day"), shown.int_at("manager")) == (20, 1)
    expect refusal(growers[0].post("{season}/lots", `{"deliveries":[1]}`)) == "403 not_manager"
    expect refusal(growers[0].post("{season}/lots/0/ship", `{"contract":4}`)) == "403 not_manager"
    expect growers[1].post("{season}/lots", `{"deliveries":[1]}`).status() == 201
  })
}

test "when the old and the new manager mix as the deciding vote is cast, just one makes the lot"
    with scenarios {
  with_server(() => {
    growers = sign_up_growers(3)
    season = with_first_batches(growers)
    dry_and_deliver(season, growers, 0, 1)
    _ = vote(season, growers[2], 1)
    statuses = simulate(only: [], () => tasks.map_index(2, seat => {
      if seat == 1 { expect vote(season, growers[1], 1).int_at("manager") == 1 }
      growers[seat].post("{season}/lots", `{"deliveries":[0]}`).status()
    }))

    expect statuses is [201, 409] | [403, 201]
  })
}

// The day, the manager and the seats that are quiet, as the season's page shows them.
fn office(page: Reply) -> Text {
  seats = List.filled_by(page.int_at("growers.size"), seat => seat)
  quiet = seats.filter(seat => page.json_at("growers.{seat}.quiet") != "false")
  "day {page.int_at("day")}, manager {page.json_at("manager")}, quiet {quiet}"
}

// Lets the day run out, after these growers have finished it.
fn run_out(season: Str, finishers: [TestClient]) {
  finish_day(season, finishers)
  wait(61m)
}

test "a manager who only reads and is refused is quiet on day 4, and is replaced" with scenarios {
  with_server(() => {
    growers = sign_up_growers(2)
    (ann, bo, season) = (growers[0], growers[1], begin_harvest(growers))
    _ = vote(season, bo, 1)
    for day in 1..=3 {
      expect ann.get("{season}/farm").status() == 200
      expect refusal(ann.post("{season}/farm/batches/1/sell", `{"day":28}`)) == "409 wrong_day"
      expect refusal(bo.post("{season}/lots", `{"deliveries":[0]}`)) == "403 not_manager"
      expect office(ann.get(season)) == "day {day}, manager 0, quiet []"
      run_out(season, [bo])
    }

    expect office(ann.get(season)) == "day 4, manager 1, quiet [0]"
    expect office(vote(season, ann, 0)) == "day 4, manager 1, quiet []"
  })
}

test "a picking counts as a move on the day that it's scheduled, even across a restart"
    with scenarios {
  with_server(() => {
    growers = sign_up_growers(2)
    (ann, bo, season) = (growers[0], growers[1], begin_harvest(growers))
    _ = vote(season, bo, 1)
    for day in 1..=5 {
      if day == 2 {
        expect ann.put("{season}/farm/picking/4", crew).status() == 200
      }

      if day == 4 {
        power_loss()
        start([])
      }

      expect office(ann.get(season)) == "day {day}, manager 0, quiet []"
      run_out(season, [bo])
    }

    expect office(ann.get(season)) == "day 6, manager 1, quiet [0]"
  })
}

// Three of four vote for seat 0, and seat 3 for seat 3. Returns the path of that season on day 1.
fn with_split_vote(growers: [TestClient]) -> Text {
  season = open_assembly(growers)
  for voter, seat in [0, 0, 0, 3] {
    expect office(vote(season, growers[voter], seat)) == "day 0, manager null, quiet []"
  }

  finish_day(season, growers)
  expect office(growers[0].get(season)) == "day 1, manager 0, quiet []"
  season
}

test "a quiet grower's vote counts again from their next move" with scenarios {
  with_server(() => {
    growers = sign_up_growers(4)
    season = with_split_vote(growers)
    for _ in 1..=3 { run_out(season, growers[3..]) }
    expect office(growers[0].get(season)) == "day 4, manager 3, quiet [0, 1, 2]"
    expect office(growers[0].post("{season}/days/4/finish", "")) == "day 4, manager 3, quiet [1, 2]"
    expect office(growers[1].post("{season}/days/4/finish", "")) == "day 4, manager 0, quiet [2]"
  })
}

test "if everyone is quiet the manager stays, and nobody is quiet once they've left or it's settled"
    with scenarios {
  with_server(() => {
    growers = sign_up_growers(4)
    season = with_split_vote(growers)
    for _ in 1..=3 { wait(61m, jumps: 1) }
    expect office(growers[0].get(season)) == "day 4, manager 0, quiet [0, 1, 2, 3]"
    leave(season, growers[1])
    expect office(growers[0].get(season)) == "day 4, manager 0, quiet [0, 2, 3]"
    for _ in 4..=28 { wait(61m, jumps: 1) }
    expect office(growers[0].get(season)) == "day 28, manager 0, quiet []"
  })
}

test "a filled contract's penalty follows the growers until the settlement, and isn't charged"
    with scenarios {
  is_settled_first = each(false, true)
  with_server(() => {
    growers = sign_up_growers(2)
    (ann, bo, season) = (growers[0], growers[1], begin_harvest(growers))
    deliver_a_contract_load(season, growers)
    _ = ann.post("{season}/lots", `{"deliveries":[0,1,2,3]}`)
    expect ann.post("{season}/lots/0/ship", `{"contract":1}`).status() == 200
    for day in 13..=28 {
      if day == 18 and not is_settled_first { leave(season, bo) }
      wait(61m, jumps: 1)
    }

    if is_settled_first { leave(season, bo) }
    (kilos, shown) = (contract_kilos(season, ann), ann.get("{season}/contracts"))
    penalties = List.filled_by(5, i => shown.int_at("contracts.{i}.penalty"))
    expect penalties
      == List.filled_by(5, i => kilos[i] * if is_settled_first or i == 0 { 2000 } else { 1000 })
    expect ann.get("{season}/books").int_at("costs.penalties") == penalties.sum() - penalties[1]
  })
}
