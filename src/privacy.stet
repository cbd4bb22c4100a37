// What a grower may know. Each reply's module proves that it's the same for any two seasons that
// look alike to the caller, so it can't depend on anything else. None of this runs.
import ./almanac { Almanac }
import ./drying { Place }
import ./harvest { FarmMove, Harvest, ManagerMove }
import ./refusal { Refusal }
import ./season { Grower, Season, is_counted }
import ./settlement { PaymentRule }
import ./units { Day, Seat, last_day }
import ./yard { Batch, Yard, batches_not_of, batches_of }

// The two may differ in their seeds, in other growers' farms and batches, in the days of their last
// moves, in their cash until the settlement, in the weather after tomorrow, and in the buyer's
// later prices.
pub spec fn seasons_look_alike(a: Season, b: Season, viewer: Seat) -> Bool {
  a.name == b.name
    and a.day_minutes == b.day_minutes
    and a.beds == b.beds
    and a.invitation == b.invitation
    and growers_look_alike(a.growers, b.growers, a.day())
    and a.day_ends == b.day_ends
    and a.manager == b.manager
    and have_like_harvests(a, b, viewer)
}

spec fn have_like_harvests(a: Season, b: Season, viewer: Seat) -> Bool {
  match (a.harvest, b.harvest) {
    (some(one), some(other)) => harvests_look_alike(one, other, viewer)
    (none, none) => true
    else => false
  }
}

// Of a grower's last move, it's known only whether it leaves them quiet.
pub spec fn growers_look_alike(a: [Grower], b: [Grower], today: Int) -> Bool {
  a.size == b.size and every seat, one in a {
    other = b[seat]
    (one.member, one.manager_vote, one.rule_vote, one.has_finished_day)
        == (other.member, other.manager_vote, other.rule_vote, other.has_finished_day)
      and is_counted(one, today) == is_counted(other, today)
  }
}

pub spec fn harvests_look_alike(a: Harvest, b: Harvest, viewer: Seat) -> Bool {
  a.rule == b.rule
    and a.day == b.day
    and a.empty_seats == b.empty_seats
    and almanacs_look_alike(a.almanac, b.almanac, a.day)
    and viewer < a.farms.size
    and a.farms.size == b.farms.size
    and identical(a.farms[viewer], b.farms[viewer])
    and yards_look_alike(a.yard, b.yard, viewer)
    and a.cooperative == b.cooperative
    and if a.cooperative.payouts is not none {
      every seat, farm in a.farms {
        other = b.farms[seat]
        farm.buyer_sales - farm.wages - farm.interest
          == other.buyer_sales - other.wages - other.interest
      }
    }
}

spec fn almanacs_look_alike(a: Almanac, b: Almanac, today: Day) -> Bool {
  a.weather_on(today) == b.weather_on(today)
    and a.buyer_price_on(today) == b.buyer_price_on(today)
    and if today < last_day { a.weather_on(today + 1) == b.weather_on(today + 1) }
}

// Of other growers' batches, only the number of beds that each holds in each place is known. So
// is the order of turns.
pub spec fn yards_look_alike(a: Yard, b: Yard, viewer: Seat) -> Bool {
  batches_of(a.batches, viewer) == batches_of(b.batches, viewer)
    and a.turns == b.turns
    and beds_look_alike(a, b, viewer, :patio)
    and beds_look_alike(a, b, viewer, :covered)
    and beds_look_alike(a, b, viewer, :dryer)
}

spec fn beds_look_alike(a: Yard, b: Yard, viewer: Seat, place: Place) -> Bool {
  a.beds(place) == b.beds(place)
    and is_permutation(
      holders(batches_not_of(a.batches, viewer), place),
      holders(batches_not_of(b.batches, viewer), place),
    )
}

pub spec fn holders(batches: [Batch], place: Place) -> [Seat] {
  batches.filter(batch => batch.place == place).map(batch => batch.grower)
}

// Counting the viewer's own batches too, the same growers hold a place's beds in both yards.
pub proof fn same_holders(a: Yard, b: Yard, viewer: Seat, place: Place) {
  require yards_look_alike(a, b, viewer) and place is not :sacks
  claim is_permutation(holders(a.batches, place), holders(b.batches, place))
  claim a.batches.count(batch => batch.place == place)
    == b.batches.count(batch => batch.place == place)

  prove every seat: Seat {
    holders(a.batches, place).count_of(seat) == holders(b.batches, place).count_of(seat)
  } by {
    holders_split(a.batches, viewer, place, seat)
    holders_split(b.batches, viewer, place, seat)
    permutation_count_of(
      holders(batches_not_of(a.batches, viewer), place),
      holders(batches_not_of(b.batches, viewer), place),
      seat,
    )
  }
}

proof fn holders_split(batches: [Batch], viewer: Seat, place: Place, seat: Seat) {
  claim holders(batches, place).count_of(seat)
    == holders(batches_of(batches, viewer), place).count_of(seat)
      + holders(batches_not_of(batches, viewer), place).count_of(seat)
}

fn refusal_of(attempt: fn() fails Refusal) -> Refusal? {
  attempt() catch refusal { return refusal }
  none
}

// A grower's move is refused in both seasons for the same reason, or made in both. They then still
// look alike, so its reply tells nothing either, and nor does any run of moves within a day.
pub fn farm_moves_keep_secrets(
  edit a: Season,
  edit b: Season,
  viewer: Seat,
  move: FarmMove,
) -> ProofOnly<Bool> fails nothing {
  claim result

  spec were_alike = seasons_look_alike(a, b, viewer)
  if move is :move_batch(_, to) and a.harvest is some(first) and b.harvest is some(second) {
    prove if were_alike and to is not :sacks {
      first.yard.batches.count(batch => batch.place == to)
        == second.yard.batches.count(batch => batch.place == to)
    } by {
      same_holders(first.yard, second.yard, viewer, to)
    }
  }

  one = refusal_of(() => a.work(viewer, move))
  other = refusal_of(() => b.work(viewer, move))
  prove if were_alike and move is :schedule(_, _) { one == other }
  prove if were_alike and move is :move_batch(_, _) { one == other }
  prove if were_alike and move is :wish(_, _) { one == other }
  prove if were_alike and move is :sell(_, _) { one == other }
  prove if were_alike and move is :deliver(_) { one == other }
  prove if were_alike and move is :schedule(_, _) { have_like_harvests(a, b, viewer) }
  prove if were_alike and move is :move_batch(_, _) { have_like_harvests(a, b, viewer) }
  prove if were_alike and move is :wish(_, _) { have_like_harvests(a, b, viewer) }
  prove if were_alike and move is :sell(_, _) { have_like_harvests(a, b, viewer) }
  prove if were_alike and move is :deliver(_) { have_like_harvests(a, b, viewer) }
  prove if were_alike { growers_look_alike(a.growers, b.growers, a.day()) }
  proof season.majority_keeps_secrets(a, b)
  proof_only(if were_alike { one == other and seasons_look_alike(a, b, viewer) })
}

pub fn manager_moves_keep_secrets(
  edit a: Season,
  edit b: Season,
  viewer: Seat,
  move: ManagerMove,
) -> ProofOnly<Bool> fails nothing {
  claim result

  spec were_alike = seasons_look_alike(a, b, viewer)
  var one_lot = 0, other_lot = 0
  one = refusal_of(() => { one_lot = a.manage(viewer, move) })
  other = refusal_of(() => { other_lot = b.manage(viewer, move) })
  proof season.majority_keeps_secrets(a, b)
  proof_only(
    if were_alike {
      one == other and one_lot == other_lot and seasons_look_alike(a, b, viewer)
    }
  )
}

pub fn votes_keep_secrets(
  edit a: Season,
  edit b: Season,
  viewer: Seat,
  candidate: Seat,
  rule: PaymentRule,
) -> ProofOnly<Bool> fails nothing {
  claim result

  spec were_alike = seasons_look_alike(a, b, viewer)
  one = (
    refusal_of(() => a.vote_for_manager(viewer, candidate)),
    refusal_of(() => a.vote_for_rule(viewer, rule)),
  )
  other = (
    refusal_of(() => b.vote_for_manager(viewer, candidate)),
    refusal_of(() => b.vote_for_rule(viewer, rule)),
  )
  proof season.majority_keeps_secrets(a, b)
  proof_only(if were_alike { one == other and seasons_look_alike(a, b, viewer) })
}
