// Each of these is played in two worlds, which one grower must not be able to tell apart.
import server/scenarios
import server/two_worlds
import ../main { with_server }
import ./clients {
  begin_harvest, crew, dry_and_deliver, finish_day, first_batch, picking_body, sign_up, wish_body,
  with_first_batches,
}

with scenarios

// In one world, Ann picks twice, and starts before Bo does. In the other she starts after him, and
// goes on until she is in debt. Bo can only see that she holds one bed. Her later writes have to
// succeed in both worlds, since saving one takes time, which a new season's id would show.
test "a grower can't tell what another has scheduled, picked, sold or owes" {
  set_time_limit(5m)
  two_worlds.run(with_server, worlds => {
    growers = [sign_up("ann"), sign_up("bo")]
    (ann, bo, season) = (growers[0], growers[1], begin_harvest(growers))
    for day in [2, 4] { _ = bo.put("{season}/farm/picking/{day}", crew) }
    _ = worlds.secretly_either(
      owner: ann,
      outsiders: [bo],
      () => {
        _ = ann.put("{season}/farm/picking/5", crew.replace("2", "1"))
        ann.put("{season}/farm/picking/1", crew)
      },
      () => {
        for day in 4..=8 { _ = ann.put("{season}/farm/picking/{day}", crew) }
        ann.put("{season}/farm/picking/3", crew)
      },
    )

    for _ in 1..5 { finish_day(season, growers) }
    for grower in growers {
      batch = grower.get("{season}/farm").int_at("batches.0.batch")
      expect grower.put("{season}/farm/batches/{batch}/place", `{"place":"patio"}`).status() == 200
    }

    dry_and_deliver(season, growers, 1, 4)
    expect ann.post("{season}/farm/batches/5/sell", `{"day":7}`).status() == 200

    // Only Ann may have a batch 6. Bo also tries the writes that the test can't make up.
    _ = bo.put("{season}/farm/batches/6/place", `{"place":"covered"}`)
    _ = bo.put("{season}/farm/batches/6/wish", wish_body(`["covered"]`))
    _ = bo.post("{season}/farm/batches/6/deliver", "")
    _ = bo.post("{season}/farm/batches/6/sell", `{"day":7}`)
    _ = bo.put("{season}/votes/payment-rule", `{"rule":"by_lot"}`)
    _ = bo.post("{season}/lots/0/ship", `{"contract":0}`)
  })
}

// Ann gets the dryer in both worlds, but with different wishes.
test "a grower can't tell what another has wished for" {
  set_time_limit(5m)
  two_worlds.run(with_server, worlds => {
    growers = [sign_up("ann"), sign_up("bo")]
    (ann, bo, season) = (growers[0], growers[1], with_first_batches(growers, "by_turn"))
    _ = bo.put("{season}/farm/batches/1/wish", wish_body(`["dryer","covered"]`))
    _ = ann.put("{season}/farm/picking/9", picking_body("[]"))
    _ = worlds.secretly_either(
      owner: ann,
      outsiders: [bo],
      () => {
        _ = ann.put("{season}/farm/picking/9", picking_body(`["covered"]`))
        ann.put("{season}/farm/batches/1/wish", wish_body(`["dryer"]`))
      },
      () => {
        _ = ann.put("{season}/farm/picking/9", picking_body(`["patio","dryer"]`))
        ann.put("{season}/farm/batches/1/wish", wish_body(`["dryer","patio","covered"]`))
      },
    )

    finish_day(season, growers)
    expect first_batch(season, bo) == `covered ["dryer","covered"]`

    // These are the writes that the test can't make up.
    _ = bo.post("{season}/farm/batches/1/deliver", "")
    _ = bo.put("{season}/votes/payment-rule", `{"rule":"by_lot"}`)
    for path in ["lots", "lots/0/deliveries"] {
      _ = bo.post("{season}/{path}", `{"deliveries":[0]}`)
    }
  })
}
