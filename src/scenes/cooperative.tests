// Lots, contracts and the settlement.
import tasks
import server/scenarios { power_loss, start, wait }
import ../main { with_server }
import ./clients {
  begin_harvest, crew, deliver_a_contract_load, dry_and_deliver, finish_day, refusal, sign_up,
  with_first_batches,
}

with scenarios

test "only the manager mixes lots, and a delivery goes into just one" {
  with_server(() => {
    growers = [sign_up("ann"), sign_up("bo")]
    (ann, bo, season) = (growers[0], growers[1], with_first_batches(growers))
    for seat in 0..2 { dry_and_deliver(season, growers, seat, 1) }
    expect refusal(bo.post("{season}/lots", `{"deliveries":[1]}`)) == "403 not_manager"

    statuses = simulate(only: [], () => tasks.map_index(2, _ => {
      ann.post("{season}/lots", `{"deliveries":[1]}`).status()
    }))

    expect statuses.sorted() == [201, 409]
    shown = bo.get("{season}/warehouse")
    expect shown.int_at("lots.size") == 1 and shown.int_at("unmixed.0.delivery") == 0
    expect shown.json_at("lots.0.coffee") == shown.json_at("lots.0.deliveries.0.coffee")
    expect ann.post("{season}/lots/0/deliveries", `{"deliveries":[0]}`).int_at("deliveries.size")
      == 2
  })
}

test "a contract stays open through its due day, and a poor lot can't fill it" {
  with_server(() => {
    growers = [sign_up("ann"), sign_up("bo")]
    (ann, bo, season) = (growers[0], growers[1], with_first_batches(growers))
    dry_and_deliver(season, growers, 0, 1)
    _ = ann.post("{season}/lots", `{"deliveries":[0]}`)
    expect refusal(bo.post("{season}/lots/0/ship", `{"contract":0}`)) == "403 not_manager"
    expect refusal(ann.post("{season}/lots/0/ship", `{"contract":0}`)) == "409 lot_too_light"

    for _ in 4..12 { finish_day(season, growers) }
    expect bo.get("{season}/contracts").text_at("contracts.0.status") == "open"
    finish_day(season, growers)
    expect bo.get("{season}/contracts").text_at("contracts.0.status") == "missed"
    expect refusal(ann.post("{season}/lots/0/ship", `{"contract":0}`)) == "409 past_due"
  })
}

test "whatever fails, a shipment that was acknowledged is kept, and is made once" {
  with_server(() => {
    growers = [sign_up("ann"), sign_up("bo")]
    (ann, season) = (growers[0], begin_harvest(growers))
    deliver_a_contract_load(season, growers)
    _ = ann.post("{season}/lots", `{"deliveries":[0,1,2,3]}`)

    keyed = ann.with_header("idempotency-key", "ship")
    reply = simulate(() => keyed.post("{season}/lots/0/ship", `{"contract":1}`))
    if reply.end is :status(200) {
      expect ann.get("{season}/contracts").text_at("contracts.1.status") == "filled"
    }

    expect keyed.post("{season}/lots/0/ship", `{"contract":1}`).int_at("sale.contract") == 1
    expect refusal(ann.post("{season}/lots/0/ship", `{"contract":2}`)) == "409 lot_sold"
  })
}

test "a season that's left to the clock is settled, and its books add up" {
  with_server(() => {
    growers = [sign_up("ann"), sign_up("bo")]
    (ann, bo, season) = (growers[0], growers[1], begin_harvest(growers))
    deliver_a_contract_load(season, growers)
    _ = ann.post("{season}/lots", `{"deliveries":[0,1,2,3]}`)
    _ = ann.post("{season}/lots/0/ship", `{"contract":1}`)
    expect ann.get("{season}/books").json_at("payouts") == "null"

    wait(17h)
    books = ann.get("{season}/books")
    paid = [0, 1].sum(seat => books.int_at("payouts.{seat}.final_payment"))
    expect paid + books.int_at("advances") == books.int_at("sales") - books.int_at("costs.total")
    expect books.int_at("payouts.1.closing_cash") == bo.get("{season}/farm").int_at("money.cash")
    expect refusal(bo.put("{season}/farm/picking/27", crew)) == "409 season_over"

    expect bo.delete("{season}/growers/me").status() == 204
    power_loss()
    start([])
    expect ann.get("{season}/books").body == books.body

    stranger = sign_up("cy")
    for page in ["farm", "yard", "warehouse", "contracts", "books"] {
      expect stranger.get("{season}/{page}").status() == 404
        and bo.get("{season}/{page}").status() == 404
    }
  })
}
