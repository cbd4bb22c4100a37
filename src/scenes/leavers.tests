// What someone's leaving does to the harvest, its queue and its penalties.
import server/scenarios { TestClient, power_loss, start, stored_rows, wait }
import ../main { with_server }
import ./clients {
  begin_harvest, contract_kilos, deliver_a_contract_load, finish_day, leave, open_assembly, queue,
  sign_up, sign_up_growers,
}

with scenarios

// The patio's beds, the covered ones and the dryers.
fn beds(season: Str, grower: TestClient) -> List<Int> {
  yard = grower.get("{season}/yard")
  List.filled_by(3, place => yard.int_at("places.{place}.beds"))
}

// Lets a season run out with nobody working, and expects just the `bearers` to share its penalties.
// `leavers` of them have left since the harvest began.
fn expect_idle_loss(
  season: Str,
  grower: TestClient,
  seats: Size,
  bearers: [Int],
  leavers: Int = 0,
) {
  for _ in 1..=28 { wait(61m, jumps: 1) }
  expect grower.get(season).text_at("stage") == "settled"
  books = grower.get("{season}/books")
  penalties = 2000 * contract_kilos(season, grower).sum() * (bearers.size - leavers) / bearers.size
  expect books.int_at("costs.penalties") == penalties and books.int_at("payouts.size") == seats
  for seat in 0..seats {
    // What one share loses to rounding is carried to the next.
    due = match bearers.find(seat) {
      some(at) =>
        (-penalties * (at + 1)).floor_div(bearers.size) - (-penalties * at).floor_div(bearers.size)
      none => 0
    }

    expect ["seat", "points", "share", "advances", "final_payment"].map(
      field => books.int_at("payouts.{seat}.{field}")
    ) == [seat, 0, due, 0, due]
    expect books.json_at("payouts.{seat}.closing_cash")
      == if bearers.has(seat) { "{300_000 + due}" } else { "null" }
  }
}

test "when ten of twelve leave the assembly, the harvest is for the other two" {
  with_server(() => {
    growers = sign_up_growers(12)
    season = open_assembly(growers)
    for seat, grower in growers {
      if seat is not 3 | 11 { leave(season, grower) }
    }

    finish_day(season, [growers[3], growers[11]])
    expect [3, 11].map(seat => growers[seat].get(season).int_at("your_seat")) == [3, 11]
    expect contract_kilos(season, growers[3]).all(kilos => 120 <= kilos <= 170)
    expect beds(season, growers[3]) == [4, 2, 1]
    expect_idle_loss(season, growers[11], 12, [3, 11])
  })
}

test "someone whose leaving ends the assembly doesn't count, and someone who leaves later does" {
  with_server(() => {
    growers = sign_up_growers(5)
    season = open_assembly(growers)
    finish_day(season, [growers[0], growers[1], growers[3], growers[4]])
    leave(season, growers[2])
    expect growers[0].get(season).int_at("day") == 1

    leave(season, growers[4])
    expect contract_kilos(season, growers[0]).all(kilos => 240 <= kilos <= 340)
    expect beds(season, growers[0]) == [8, 4, 1]
    expect_idle_loss(season, growers[0], 5, [0, 1, 3, 4], leavers: 1)
  })
}

test "one grower can begin a harvest alone, and bears the whole of its loss" {
  with_server(() => {
    (ann, bo) = (sign_up("ann"), sign_up("bo"))
    season = open_assembly([ann, bo])
    leave(season, ann)
    expect bo.post("{season}/days/0/finish", "").int_at("manager") == 1
    expect contract_kilos(season, bo).all(kilos => 60 <= kilos <= 85)
    expect beds(season, bo) == [2, 1, 1]
    expect_idle_loss(season, bo, 2, [1])
  })
}

test "the last grower to leave the assembly takes the season away" {
  with_server(() => {
    growers = sign_up_growers(2)
    season = open_assembly(growers)
    for grower in growers { leave(season, grower) }
    expect stored_rows("seasons").is_empty()
  })
}

test "an account that's deleted in the assembly doesn't count, however soon the harvest begins" {
  with_server(() => {
    (ann, bo) = (sign_up("ann"), sign_up("bo"))
    season = open_assembly([ann, bo])
    finish_day(season, [bo])
    simulate(only: [], () => {
      expect bo.delete("/me").status() == 204
      expect ann.post("{season}/days/0/finish", "").int_at("day") == 1
    })

    expect beds(season, ann) == [2, 1, 1]
  })
}

test "an account that's deleted just before an outage doesn't count, though the assembly runs out" {
  with_server(() => {
    (ann, bo) = (sign_up("ann"), sign_up("bo"))
    season = open_assembly([ann, bo])
    expect bo.delete("/me").status() == 204
    power_loss()
    wait(2h)
    start([])
    wait(1m)
    expect beds(season, ann) == [2, 1, 1]
    expect_idle_loss(season, ann, 2, [0])
  })
}

test "the queue has just those who are still playing, even after the settlement" {
  with_server(() => {
    growers = sign_up_growers(4)
    season = open_assembly(growers, "by_turn")
    leave(season, growers[1])
    finish_day(season, [growers[0], growers[2], growers[3]])
    expect queue(season, growers[3]) == "[0,2,3]"
    leave(season, growers[2])
    expect queue(season, growers[3]) == "[0,3]"
    expect_idle_loss(season, growers[3], 4, [0, 2, 3], leavers: 1)
    leave(season, growers[0])
    expect queue(season, growers[3]) == "[3]"
  })
}

test "a filled contract's penalty follows the growers until the settlement, and isn't charged" {
  is_settled_first = each(false, true)
  with_server(() => {
    growers = sign_up_growers(2)
    (ann, bo, season) = (growers[0], growers[1], begin_harvest(growers))
    deliver_a_contract_load(season, growers)
    _ = ann.post("{season}/lots", `{"deliveries":[0,1,2,3]}`)
    expect ann.post("{season}/lots/0/ship", `{"contract":1}`).status() == 200
    for day in 13..=28 {
      if day == 18 and not is_settled_first { leave(season, bo) }
      wait(61m, jumps: 1)
    }

    if is_settled_first { leave(season, bo) }
    (kilos, shown) = (contract_kilos(season, ann), ann.get("{season}/contracts"))
    penalties = List.filled_by(5, i => shown.int_at("contracts.{i}.penalty"))
    expect penalties
      == List.filled_by(5, i => kilos[i] * if is_settled_first or i == 0 { 2000 } else { 1000 })
    expect ann.get("{season}/books").int_at("costs.penalties") == penalties.sum() - penalties[1]
  })
}
