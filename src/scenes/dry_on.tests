// The day that a batch is shown to be dry.
import json
import server/scenarios { Reply, TestClient }
import ../main { with_server }
import ./clients {
  begin_harvest, crew, finish_day, first_batch, first_moisture, refusal, sign_up_growers,
  with_first_batches,
}

with scenarios

fn dry_on(farm: Reply) -> Text { farm.json_at("batches.0.dry_on") }

test "the farm, and the reply to a move, show the day that a batch will be dry" {
  with_server(() => {
    growers = sign_up_growers(2)
    (ann, season) = (growers[0], begin_harvest(growers))
    farm = "{season}/farm"
    _ = ann.put("{farm}/picking/4", crew)
    for _ in 1..5 { finish_day(season, growers) }
    expect first_moisture(season, ann) == "55.00" and dry_on(ann.get(farm)) == "null"
    expect dry_on(ann.put("{farm}/batches/4/place", `{"place":"dryer"}`)) == "7"

    for moisture in ["22.17", "11.34"] {
      finish_day(season, growers)
      expect first_moisture(season, ann) == moisture and dry_on(ann.get(farm)) == "7"
    }

    expect dry_on(ann.put("{farm}/batches/4/place", `{"place":"sacks"}`)) == "7"
    finish_day(season, growers)
    expect dry_on(ann.get(farm)) == "8"
  })
}

test "day 28 is the last that a batch can be dry on, and a settled season shows none" {
  with_server(() => {
    growers = sign_up_growers(5)  // so that there are two dryers
    (ann, bo, season) = (growers[0], growers[1], with_first_batches(growers))
    farm = "{season}/farm"
    for _ in 2..26 { finish_day(season, growers) }
    expect dry_on(ann.put("{farm}/batches/1/place", `{"place":"dryer"}`)) == "28"
    finish_day(season, growers)
    expect dry_on(bo.put("{farm}/batches/1/place", `{"place":"dryer"}`)) == "null"

    finish_day(season, growers)
    expect first_moisture(season, ann) == "11.34" and dry_on(ann.get(farm)) == "28"
    expect first_moisture(season, bo) == "22.17" and dry_on(bo.get(farm)) == "null"

    finish_day(season, growers)
    expect dry_on(ann.get(farm)) == "null" and dry_on(bo.get(farm)) == "null"
  })
}

// Ann strips a plot on day 4, and moves that batch to the dryer on day 5 with an idempotency key.
// Returns the path of that season on day 8, and the reply that she got.
fn with_dried_batch(growers: [TestClient]) -> (Text, Reply) {
  season = begin_harvest(growers)
  picking = `{"plot":"low","method":"strip","pickers":1}`
  expect growers[0].put("{season}/farm/picking/4", picking).status() == 200
  for _ in 1..5 { finish_day(season, growers) }
  reply = move_to_dryer_with_key(season, growers[0])
  for _ in 5..8 { finish_day(season, growers) }
  (season, reply)
}

fn move_to_dryer_with_key(season: Str, grower: TestClient) -> Reply {
  keyed = grower.with_header("idempotency-key", "dryer")
  keyed.put("{season}/farm/batches/4/place", `{"place":"dryer"}`)
}

test "a repeated move gets its first reply, with the dry_on that was first shown" {
  with_server(() => {
    growers = sign_up_growers(2)
    ann = growers[0]
    (season, first) = with_dried_batch(growers)
    expect (first.status(), first.int_at("day"), dry_on(first)) == (200, 5, "7")

    again = move_to_dryer_with_key(season, ann)
    expect again.status() == 200 and again.body == first.body
    expect (first_batch(season, ann), first_moisture(season, ann)) == ("sacks []", "11.34")
    expect dry_on(ann.get("{season}/farm")) == "8"
  })
}

test "a dry batch that's never sold gets no bed on day 28, and is lost but still shown" {
  with_server(() => {
    growers = sign_up_growers(2)
    ann = growers[0]
    (season, _) = with_dried_batch(growers)
    batch = "{season}/farm/batches/4"
    for _ in 8..28 { finish_day(season, growers) }
    for place in ["patio", "covered", "dryer"] {
      expect refusal(ann.put("{batch}/place", json.object().put("place", place).finish()))
        == "409 already_dry"
    }

    last_offer = ann.get("{season}/farm").int_at("batches.0.buyer_offer")
    finish_day(season, growers)
    (farm, books) = (ann.get("{season}/farm"), ann.get("{season}/books"))
    expect farm.int_at("batches.0.buyer_offer") == last_offer and dry_on(farm) == "null"
    expect refusal(ann.post("{batch}/sell", `{"day":28}`)) == "409 season_over"
    expect (books.int_at("sales"), books.int_at("costs.fuel")) == (0, 60_000)

    final_payment = books.int_at("payouts.0.final_payment")
    expect final_payment < 0 and farm.int_at("money.cash") == 230_000 + final_payment
  })
}
