// Picking, and selling to the buyer.
import tasks
import server/scenarios { TestClient }
import ../main { with_server }
import ./clients { begin_harvest, crew, finish_day, gather, refusal, sign_up, with_first_batches }

with scenarios

test "growers schedule picking on their own farms, once the harvest has begun" {
  with_server(() => {
    (ann, bo) = (sign_up("ann"), sign_up("bo"))
    expect refusal(ann.get("{gather(ann, [bo])}/farm")) == "409 no_harvest_yet"

    season = begin_harvest([ann, bo])
    for day in [3, 2, 1] {
      expect ann.put("{season}/farm/picking/{day}", crew).status() == 200
    }

    expect ann.delete("{season}/farm/picking/2").int_at("picking.1.day") == 3
    expect ann.put("{season}/farm/picking/29", crew).status() == 404
    expect ann.put("{season}/farm/picking/2", crew.replace("2", "5")).status() == 400

    finish_day(season, [ann, bo])
    expect ann.get("{season}/farm").json_at("batches.0.coffee.moisture") == "55.00"
    expect bo.get("{season}/farm").int_at("batches.size") == 0
  })
}

// Finishes days until the buyer comes, and returns the body of a sale on that day.
fn wait_for_buyer(season: Str, growers: [TestClient]) -> Text {
  loop {
    farm = growers[0].get("{season}/farm")
    if farm.json_at("buyer_price") != "null" { return "\{\"day\":{farm.int_at("day")}}" }
    finish_day(season, growers)
  }
}

test "a batch that's sold twice at once is paid for once, at the offer" {
  with_server(() => {
    growers = [sign_up("ann"), sign_up("bo")]
    season = with_first_batches(growers)
    (ann, sale) = (growers[0], wait_for_buyer(season, growers))
    offer = ann.get("{season}/farm").int_at("batches.0.buyer_offer")
    statuses = simulate(only: [], () => tasks.map_index(2, _ => {
      ann.post("{season}/farm/batches/1/sell", sale).status()
    }))

    expect statuses.sorted() == [200, 404]
    expect ann.get("{season}/farm").int_at("money.cash") == 300_000 - 140_000 + offer
  })
}
