// What a grower may know. Each reply's module proves that it's the same for any two seasons that
// look alike to the caller, so it can't depend on anything else. None of this runs.
import ./almanac { Almanac }
import ./drying { Place }
import ./harvest { Harvest }
import ./season { Season }
import ./units { Day, Seat, last_day }
import ./yard { Batch, Yard }

// The two may differ in their seeds, in other growers' farms and batches, in their cash until the
// settlement, in the weather after tomorrow, and in the buyer's later prices.
pub spec fn seasons_look_alike(a: Season, b: Season, viewer: Seat) -> Bool {
  a.name == b.name
    and a.day_minutes == b.day_minutes
    and a.invitation == b.invitation
    and a.growers == b.growers
    and a.day_ends == b.day_ends
    and a.manager == b.manager
    and match (a.harvest, b.harvest) {
      (some(one), some(other)) => harvests_look_alike(one, other, viewer)
      (none, none) => true
      else => false
    }
}

pub spec fn harvests_look_alike(a: Harvest, b: Harvest, viewer: Seat) -> Bool {
  a.rule == b.rule
    and a.day == b.day
    and almanacs_look_alike(a.almanac, b.almanac, a.day)
    and viewer < a.farms.size
    and a.farms.size == b.farms.size
    and identical(a.farms[viewer], b.farms[viewer])
    and yards_look_alike(a.yard, b.yard, viewer)
    and a.cooperative == b.cooperative
    and if a.cooperative.payouts is not none {
      every seat, farm in a.farms {
        other = b.farms[seat]
        farm.buyer_sales - farm.wages - farm.interest
          == other.buyer_sales - other.wages - other.interest
      }
    }
}

spec fn almanacs_look_alike(a: Almanac, b: Almanac, today: Day) -> Bool {
  a.weather_on(today) == b.weather_on(today)
    and a.buyer_price_on(today) == b.buyer_price_on(today)
    and if today < last_day { a.weather_on(today + 1) == b.weather_on(today + 1) }
}

// Of other growers' batches, only the number of beds that each holds in each place is known.
pub spec fn yards_look_alike(a: Yard, b: Yard, viewer: Seat) -> Bool {
  a.batches.filter(batch => batch.grower == viewer)
      == b.batches.filter(batch => batch.grower == viewer)
    and every place: Place {
      a.beds(place) == b.beds(place)
        and if place is not :sacks {
          is_permutation(holders(a.batches, place), holders(b.batches, place))
        }
    }
}

pub spec fn holders(batches: [Batch], place: Place) -> [Seat] {
  batches.filter(batch => batch.place == place).map(batch => batch.grower)
}
