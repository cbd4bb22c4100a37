// Who is the manager, and who is quiet.
import json
import tasks
import server/scenarios { Reply, TestClient, power_loss, start, wait }
import ../main { with_server }
import ./clients {
  begin_harvest, crew, dry_and_deliver, finish_day, gather, leave, open_assembly, refusal, sign_up,
  sign_up_growers, with_first_batches,
}

with scenarios

fn vote(season: Str, voter: TestClient, seat: Int) -> Reply {
  voter.put("{season}/votes/manager", json.object().put("seat", seat).finish())
}

// The day, the manager and the seats that are quiet, as the season's page shows them.
fn office(page: Reply) -> Text {
  seats = List.filled_by(page.int_at("growers.size"), seat => seat)
  quiet = seats.filter(seat => page.json_at("growers.{seat}.quiet") != "false")
  "day {page.int_at("day")}, manager {page.json_at("manager")}, quiet {quiet}"
}

// Lets the day run out, after these growers have finished it.
fn run_out(season: Str, finishers: [TestClient]) {
  finish_day(season, finishers)
  wait(61m)
}

test "the growers elect a manager and choose a payment rule" {
  with_server(() => {
    (ann, bo) = (sign_up("ann"), sign_up("bo"))
    season = gather(ann, [bo])
    expect refusal(bo.post("{season}/start", "")) == "403 not_host"
    expect ann.post("{season}/start", "").text_at("stage") == "assembly"
    expect ann.put("{season}/votes/manager", `{"seat":1}`).int_at("growers.0.manager_vote") == 1
    expect bo.put("{season}/votes/payment-rule", `{"rule":"by_luck"}`).status() == 400
    expect bo.put("{season}/votes/payment-rule", `{"rule":"by_quality"}`).status() == 200
    finish_day(season, [ann, bo])

    shown = ann.get(season)
    expect shown.int_at("manager") == 1 and shown.text_at("payment_rule") == "by_quality"
  })
}

test "a majority takes over at once, whether a vote or someone's leaving makes it" {
  is_by_vote = each(true, false)
  with_server(() => {
    growers = sign_up_growers(4)
    season = with_first_batches(growers)
    for seat in 0..2 { dry_and_deliver(season, growers, seat, 1) }
    for _ in 6..20 { finish_day(season, growers) }

    for voter in growers[1..3] { expect vote(season, voter, 1).int_at("manager") == 0 }
    expect growers[0].post("{season}/lots", `{"deliveries":[0]}`).status() == 201
    if is_by_vote {
      expect vote(season, growers[3], 1).int_at("manager") == 1
    } else {
      leave(season, growers[3])
    }

    shown = growers[0].get(season)
    expect (shown.int_at("day"), shown.int_at("manager")) == (20, 1)
    expect refusal(growers[0].post("{season}/lots", `{"deliveries":[1]}`)) == "403 not_manager"
    expect refusal(growers[0].post("{season}/lots/0/ship", `{"contract":4}`)) == "403 not_manager"
    expect growers[1].post("{season}/lots", `{"deliveries":[1]}`).status() == 201
  })
}

test "when the old and the new manager mix as the deciding vote is cast, just one makes the lot" {
  with_server(() => {
    growers = sign_up_growers(3)
    season = with_first_batches(growers)
    dry_and_deliver(season, growers, 0, 1)
    _ = vote(season, growers[2], 1)
    statuses = simulate(only: [], () => tasks.map_index(2, seat => {
      if seat == 1 { expect vote(season, growers[1], 1).int_at("manager") == 1 }
      growers[seat].post("{season}/lots", `{"deliveries":[0]}`).status()
    }))

    expect statuses is [201, 409] | [403, 201]
  })
}

test "a manager who only reads and is refused is quiet on day 4, and is replaced" {
  with_server(() => {
    growers = sign_up_growers(2)
    (ann, bo, season) = (growers[0], growers[1], begin_harvest(growers))
    _ = vote(season, bo, 1)
    for day in 1..=3 {
      expect ann.get("{season}/farm").status() == 200
      expect refusal(ann.post("{season}/farm/batches/1/sell", `{"day":28}`)) == "409 wrong_day"
      expect refusal(bo.post("{season}/lots", `{"deliveries":[0]}`)) == "403 not_manager"
      expect office(ann.get(season)) == "day {day}, manager 0, quiet []"
      run_out(season, [bo])
    }

    expect office(ann.get(season)) == "day 4, manager 1, quiet [0]"
    expect office(vote(season, ann, 0)) == "day 4, manager 1, quiet []"
  })
}

test "a picking counts as a move on the day that it's scheduled, even across a restart" {
  with_server(() => {
    growers = sign_up_growers(2)
    (ann, bo, season) = (growers[0], growers[1], begin_harvest(growers))
    _ = vote(season, bo, 1)
    for day in 1..=5 {
      if day == 2 {
        expect ann.put("{season}/farm/picking/4", crew).status() == 200
      }

      if day == 4 {
        power_loss()
        start([])
      }

      expect office(ann.get(season)) == "day {day}, manager 0, quiet []"
      run_out(season, [bo])
    }

    expect office(ann.get(season)) == "day 6, manager 1, quiet [0]"
  })
}

test "a vote that only gets its first reply again isn't a move" {
  with_server(() => {
    growers = sign_up_growers(2)
    (ann, bo, season) = (growers[0], growers[1], begin_harvest(growers))
    keyed = ann.with_header("idempotency-key", "vote")
    expect vote(season, bo, 1).status() == 200
    first = vote(season, keyed, 0)
    expect first.status() == 200
    finish_day(season, growers)

    for day in 2..=4 {
      finish_day(season, [bo])
      expect vote(season, keyed, 0).body == first.body
      expect office(ann.get(season)) == "day {day}, manager 0, quiet []"
      wait(61m)
    }

    expect office(ann.get(season)) == "day 5, manager 1, quiet [0]"
    expect vote(season, keyed, 0).body == first.body
    expect office(ann.get(season)) == "day 5, manager 1, quiet [0]"
  })
}

test "a quiet manager can still mix, which is a move unless it's refused" {
  with_server(() => {
    growers = sign_up_growers(2)
    (ann, bo, season) = (growers[0], growers[1], with_first_batches(growers))
    dry_and_deliver(season, growers, 0, 1)
    finish_day(season, growers)
    expect office(vote(season, bo, 0)) == "day 5, manager 0, quiet []"
    for _ in 5..=7 { run_out(season, [bo]) }
    expect office(ann.get(season)) == "day 8, manager 0, quiet [0]"

    expect refusal(ann.post("{season}/lots", `{"deliveries":[9]}`)) == "404 no_such_delivery"
    expect office(ann.get(season)) == "day 8, manager 0, quiet [0]"
    expect ann.post("{season}/lots", `{"deliveries":[0]}`).status() == 201
    expect office(ann.get(season)) == "day 8, manager 0, quiet []"
  })
}

// Three of four vote for seat 0, and seat 3 for seat 3. Returns the path of that season on day 1.
fn with_split_vote(growers: [TestClient]) -> Text {
  season = open_assembly(growers)
  for voter, seat in [0, 0, 0, 3] {
    expect office(vote(season, growers[voter], seat)) == "day 0, manager null, quiet []"
  }

  finish_day(season, growers)
  expect office(growers[0].get(season)) == "day 1, manager 0, quiet []"
  season
}

test "a quiet grower's vote counts again from their next move" {
  with_server(() => {
    growers = sign_up_growers(4)
    season = with_split_vote(growers)
    for _ in 1..=3 { run_out(season, growers[3..]) }
    expect office(growers[0].get(season)) == "day 4, manager 3, quiet [0, 1, 2]"
    expect office(growers[0].post("{season}/days/4/finish", "")) == "day 4, manager 3, quiet [1, 2]"
    expect office(growers[1].post("{season}/days/4/finish", "")) == "day 4, manager 0, quiet [2]"
  })
}

test "if everyone is quiet the manager stays, and nobody is quiet once they've left or it's settled" {
  with_server(() => {
    growers = sign_up_growers(4)
    season = with_split_vote(growers)
    for _ in 1..=3 { wait(61m, jumps: 1) }
    expect office(growers[0].get(season)) == "day 4, manager 0, quiet [0, 1, 2, 3]"
    leave(season, growers[1])
    expect office(growers[0].get(season)) == "day 4, manager 0, quiet [0, 2, 3]"
    for _ in 4..=28 { wait(61m, jumps: 1) }
    expect office(growers[0].get(season)) == "day 28, manager 0, quiet []"
  })
}
