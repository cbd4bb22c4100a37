// How a season is saved, and how one from an earlier release is brought up to date.
part of season

pub Season is store.Row {
  version = 2

  fn upgrade(take old: SeasonV1) -> Season {
    growers = old.growers.map(grower => Grower { ..grower, moved_on: old.harvest?.day else 0 })
    var harvest = old.harvest
    if edit harvest is some(begun) {
      begun.scale_penalties(growers.count(grower => grower.is_playing()))
    }

    Season {
      name: old.name,
      day_minutes: old.day_minutes,
      beds: old.beds,
      invitation: old.invitation,
      growers,
      day_ends: old.day_ends,
      manager: recount(old.manager, growers, harvest),
      harvest,
      seed: old.seed,
    }
  }
}

// A season as it was saved when moves weren't recorded, a majority took effect overnight, and
// penalties took no account of leavers.
data SeasonV1 {
  name: SeasonName,
  day_minutes: DayMinutes,
  beds: BedRule = :first_come,
  invitation: Text,
  growers: List<Grower>,
  day_ends: Moment? = none,
  manager: Seat? = none,
  harvest: Harvest? = none,
  seed: u64,
}

pub SeasonV1 is store.Row
