// Getting a bed, by asking first or by turn.
import json
import tasks
import server/scenarios { power_loss, start, wait }
import ../main { with_server }
import ./clients {
  begin_harvest, crew, finish_day, first_batch, first_moisture, fuel, leave, open_assembly,
  picking_body, queue, refusal, sign_up, sign_up_growers, wish_body, with_first_batches,
}

with scenarios

test "a season's beds go to whoever asks first, unless it's made to share them by turn" {
  with_server(() => {
    growers = sign_up_growers(2)
    for rule in [`"lottery"`, `""`, "null", "1"] {
      expect growers[0].post("/seasons", "\{\"name\":\"Huila\",\"beds\":{rule}}").status() == 400
    }

    choices: List<Str?> = [none, "first_come", "by_turn"]
    seasons = choices.map(choice => begin_harvest(growers, choice))
    expect seasons.map(season => growers[1].get(season).text_at("beds"))
      == ["first_come", "first_come", "by_turn"]
    expect seasons.map(season => queue(season, growers[1])) == ["null", "null", "[0,1]"]
  })
}

test "when two growers race for the only dryer, one gets it" {
  with_server(() => {
    growers = [sign_up("ann"), sign_up("bo")]
    season = with_first_batches(growers)
    statuses = simulate(only: [], () => tasks.map_index(2, i => {
      growers[i].put("{season}/farm/batches/1/place", `{"place":"dryer"}`).status()
    }))

    expect statuses.sorted() == [200, 409]
    winner = statuses.find(200) else panic("one of them won")
    expect growers[0].get("{season}/yard").json_at("places.2.taken_by") == "[{winner}]"

    finish_day(season, growers)
    expect growers[winner].get("{season}/farm").json_at("batches.0.coffee.moisture") == "22.17"
    expect growers[1 - winner].get("{season}/farm").json_at("batches.0.coffee.moisture") == "55.00"
  })
}

test "dry coffee leaves the dryer overnight, and can't be given a bed again" {
  with_server(() => {
    growers = sign_up_growers(2)
    (ann, bo, season) = (growers[0], growers[1], with_first_batches(growers))
    batch = "{season}/farm/batches/1/place"
    for _ in 2..5 { finish_day(season, growers) }
    expect ann.put(batch, `{"place":"dryer"}`).status() == 200
    finish_day(season, growers)

    for lies in ["dryer []", "sacks []"] {
      finish_day(season, growers)
      expect (first_batch(season, ann), first_moisture(season, ann), fuel(season, bo))
        == (lies, "11.34", 60_000)
      for place in ["dryer", "patio", "covered"] {
        expect refusal(ann.put(batch, json.object().put("place", place).finish()))
          == "409 already_dry"
      }
    }

    expect bo.put(batch, `{"place":"dryer"}`).status() == 200
  })
}

test "where beds go to whoever asks first, only an empty wish is accepted" {
  with_server(() => {
    growers = sign_up_growers(2)
    (ann, farm) = (growers[0], "{with_first_batches(growers)}/farm")
    before = ann.get(farm).body
    expect refusal(ann.put("{farm}/batches/1/wish", wish_body(`["patio"]`)))
      == "409 beds_first_come"
    expect refusal(ann.put("{farm}/picking/4", picking_body(`["patio"]`))) == "409 beds_first_come"
    expect ann.put("{farm}/batches/1/wish", wish_body("[]")).body == before
    expect ann.put("{farm}/picking/4", picking_body("[]")).json_at("picking.0.wish") == "[]"
  })
}

test "nobody can take a bed that's shared by turn" {
  with_server(() => {
    growers = sign_up_growers(2)
    batches = "{with_first_batches(growers, "by_turn")}/farm/batches"
    for place in ["patio", "covered", "dryer"] {
      body = json.object().put("place", place).finish()
      expect refusal(growers[0].put("{batches}/1/place", body)) == "409 beds_by_turn"
      expect refusal(growers[0].put("{batches}/2/place", body)) == "404 no_such_batch"
    }
  })
}

test "a wish is up to three different places with beds, and moves nothing" {
  with_server(() => {
    growers = sign_up_growers(2)
    (ann, farm) = (growers[0], "{with_first_batches(growers, "by_turn")}/farm")
    for wish in [`["covered","dryer","patio"]`, "[]", `["dryer"]`] {
      shown = ann.put("{farm}/batches/1/wish", wish_body(wish))
      expect (shown.json_at("batches.0.wish"), shown.text_at("batches.0.place")) == (wish, "sacks")
    }

    before = ann.get(farm).body
    for wish in [
      `["sacks"]`,
      `["patio","patio"]`,
      `["patio","dryer","patio"]`,
      `["patio","covered","dryer","patio"]`,
      `["roof"]`,
      `[null]`,
      `"patio"`,
      "null",
    ] {
      expect ann.put("{farm}/batches/1/wish", wish_body(wish)).status() == 400
      expect ann.put("{farm}/picking/4", picking_body(wish)).status() == 400
    }

    expect ann.put("{farm}/batches/1/wish", "\{}").status() == 400
    expect refusal(ann.put("{farm}/batches/2/wish", wish_body(`["patio"]`))) == "404 no_such_batch"
    expect ann.get(farm).body == before and growers[1].get(farm).json_at("batches.0.wish") == "[]"
  })
}

test "scheduling a day again replaces its wish" {
  with_server(() => {
    growers = sign_up_growers(2)
    picking = "{begin_harvest(growers, "by_turn")}/farm/picking/4"
    expect growers[0].put(picking, picking_body(`["dryer"]`)).json_at("picking.0.wish")
      == `["dryer"]`
    expect growers[0].put(picking, crew).json_at("picking.0.wish") == "[]"
  })
}

type Ending = by_agreement | by_clock | after_restart

test "two growers take turns in the dryer, whoever asked first and however the days end" {
  ending = each(Ending.all)
  with_server(() => {
    growers = sign_up_growers(2)
    (ann, bo, season) = (growers[0], growers[1], begin_harvest(growers, "by_turn"))
    wish = `["dryer","covered"]`
    for grower in [bo, ann] {
      expect grower.put("{season}/farm/picking/4", picking_body(wish)).status() == 200
    }

    for day in 2..=8 {
      if ending is :by_clock { wait(61m) } else { finish_day(season, growers) }
      if ending is :after_restart and day == 5 {
        power_loss()
        start([])
      }

      expect ann.get(season).int_at("day") == day and queue(season, bo) == "[0,1]"
      if day < 5 { continue }

      shown = (
        first_batch(season, ann),
        first_moisture(season, ann),
        first_batch(season, bo),
        fuel(season, bo),
      )
      expect shown == match day {
        5 => ("sacks {wish}", "55.00", "sacks {wish}", 0)
        6 => ("dryer {wish}", "22.17", "covered {wish}", 30_000)
        7 => ("dryer {wish}", "11.34", "covered {wish}", 60_000)
        else => ("sacks []", "11.34", "dryer {wish}", 90_000)
      }
    }
  })
}

test "when someone's leaving ends the day, their bed goes to the next in the queue" {
  with_server(() => {
    growers = sign_up_growers(4)
    (season, playing) = (open_assembly(growers, "by_turn"), [growers[0], growers[2], growers[3]])
    leave(season, growers[1])
    finish_day(season, playing)

    // Each takes a turn on day 8, which leaves the queue as it began.
    for i, grower in playing {
      _ = grower.put(
        "{season}/farm/picking/7",
        picking_body(if i == 0 { `["dryer"]` } else { `["patio"]` }),
      )
      _ = grower.put("{season}/farm/picking/8", picking_body(`["dryer"]`))
    }

    for _ in 1..9 { finish_day(season, playing) }
    for grower in playing[1..] {
      _ = grower.put("{season}/farm/batches/7/place", `{"place":"sacks"}`)
    }

    expect queue(season, growers[3]) == "[0,2,3]"
      and first_batch(season, growers[0]) == `dryer ["dryer"]`

    finish_day(season, playing[1..])
    leave(season, growers[0])
    expect growers[2].get(season).int_at("day") == 10 and queue(season, growers[2]) == "[3,2]"
    expect playing[1..].map(grower => grower.get("{season}/farm").text_at("batches.1.place"))
      == ["dryer", "sacks"]

    for _ in 10..=28 { finish_day(season, playing[1..]) }
    books = growers[2].get("{season}/books")
    expect books.json_at("payouts.1.closing_cash") == "null"
    expect books.json_at("payouts.0.closing_cash").to_int() is not none
  })
}

test "a batch that has a bed by turn can be moved only to sacks, which empties its wish" {
  with_server(() => {
    growers = sign_up_growers(2)
    (ann, season) = (growers[0], with_first_batches(growers, "by_turn"))
    batch = "{season}/farm/batches/1"
    _ = ann.put("{batch}/wish", wish_body(`["patio"]`))
    finish_day(season, growers)
    before = ann.put("{batch}/wish", wish_body(`["dryer"]`)).body
    for body in [`{"place":"covered"}`, `{"place":"patio"}`] {
      expect refusal(ann.put("{batch}/place", body)) == "409 beds_by_turn"
    }

    expect ann.get("{season}/farm").body == before and first_batch(season, ann) == `patio ["dryer"]`
    expect ann.put("{batch}/place", `{"place":"sacks"}`).json_at("batches.0.wish") == "[]"
    expect growers[1].get("{season}/yard").json_at("places.0.taken_by") == "[]"
  })
}

test "the beds are shared as day 27 ends, and not as day 28 does" {
  with_server(() => {
    growers = sign_up_growers(2)
    (ann, bo, season) = (growers[0], growers[1], with_first_batches(growers, "by_turn"))
    for _ in 2..27 { finish_day(season, growers) }
    _ = ann.put("{season}/farm/batches/1/wish", wish_body(`["patio"]`))
    finish_day(season, growers)
    expect first_batch(season, ann) == `patio ["patio"]` and queue(season, ann) == "[1,0]"

    _ = bo.put("{season}/farm/batches/1/wish", wish_body(`["dryer"]`))
    finish_day(season, growers)
    expect first_batch(season, bo) == `sacks ["dryer"]`
    expect fuel(season, bo) == 0 and queue(season, bo) == "[1,0]"
    expect refusal(bo.put("{season}/farm/batches/1/wish", wish_body("[]"))) == "409 season_over"
    expect refusal(bo.put("{season}/farm/batches/1/place", `{"place":"dryer"}`))
      == "409 season_over"
  })
}

test "when growers wish for the only dryer and finish the day all at once, the first in the queue gets it" {
  with_server(() => {
    growers = sign_up_growers(3)
    season = with_first_batches(growers, "by_turn")
    _ = simulate(only: [], () => tasks.map_index(3, seat => {
      expect growers[seat].put("{season}/farm/batches/1/wish", wish_body(`["dryer","patio"]`))
          .status()
        == 200
      expect growers[seat].post("{season}/days/2/finish", "").status() == 200
    }))

    yard = growers[0].get("{season}/yard")
    expect [0, 1, 2].map(place => yard.json_at("places.{place}.taken_by")) == ["[1,2]", "[]", "[0]"]
  })
}
