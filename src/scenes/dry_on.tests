// The day that a batch is shown to be dry.
import server/scenarios { Reply }
import ../main { with_server }
import ./clients {
  begin_harvest, crew, finish_day, first_moisture, sign_up_growers, with_first_batches,
}

with scenarios

fn dry_on(farm: Reply) -> Text { farm.json_at("batches.0.dry_on") }

test "the farm, and the reply to a move, show the day that a batch will be dry" {
  with_server(() => {
    growers = sign_up_growers(2)
    (ann, season) = (growers[0], begin_harvest(growers))
    farm = "{season}/farm"
    _ = ann.put("{farm}/picking/4", crew)
    for _ in 1..5 { finish_day(season, growers) }
    expect first_moisture(season, ann) == "55.00" and dry_on(ann.get(farm)) == "null"
    expect dry_on(ann.put("{farm}/batches/4/place", `{"place":"dryer"}`)) == "7"

    for moisture in ["22.17", "11.34"] {
      finish_day(season, growers)
      expect first_moisture(season, ann) == moisture and dry_on(ann.get(farm)) == "7"
    }

    expect dry_on(ann.put("{farm}/batches/4/place", `{"place":"sacks"}`)) == "7"
    finish_day(season, growers)
    expect dry_on(ann.get(farm)) == "8"
  })
}

test "day 28 is the last that a batch can be dry on, and a settled season shows none" {
  with_server(() => {
    growers = sign_up_growers(5)  // so that there are two dryers
    (ann, bo, season) = (growers[0], growers[1], with_first_batches(growers))
    farm = "{season}/farm"
    for _ in 2..26 { finish_day(season, growers) }
    expect dry_on(ann.put("{farm}/batches/1/place", `{"place":"dryer"}`)) == "28"
    finish_day(season, growers)
    expect dry_on(bo.put("{farm}/batches/1/place", `{"place":"dryer"}`)) == "null"

    finish_day(season, growers)
    expect first_moisture(season, ann) == "11.34" and dry_on(ann.get(farm)) == "28"
    expect first_moisture(season, bo) == "22.17" and dry_on(bo.get(farm)) == "null"

    finish_day(season, growers)
    expect dry_on(ann.get(farm)) == "null" and dry_on(bo.get(farm)) == "null"
  })
}
