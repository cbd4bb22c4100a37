// The proofs stop at the end of a day. These follow two seasons through their nights, in which Ann
// has worked her farm differently.
import ./farm { Picking }
import ./sample_seasons { batches, begun, noon }

const ann = 0
const bo = 1

fn finish_day(edit season: Season) {
  day = season.day()
  for seat in [ann, bo] { season.finish_day(seat, day, noon) }
}

// What Ann does on a day, in one season. She sells only from sacks, since Bo can see her beds.
data Secret { picking: Picking?, sells: Bool }

// A wish would be refused where beds go to whoever asks first.
fn pick_today(edit season: Season, seat: Seat, picking: Picking?) {
  season.work(seat, :schedule(season.day(), picking.map(work => Picking { ..work, wish: [] })))
}

fn work_in_secret(edit season: Season, secret: Secret) {
  today = season.day()
  pick_today(edit season, ann, secret.picking)
  if secret.sells and in_sacks(season) is some(batch) {
    season.work(ann, :sell(batch, today)) catch :no_buyer {}
  }
}

fn in_sacks(season: Season) -> Day? {
  batches(season).first_where(batch => batch.grower == ann and batch.place is :sacks)?.picked_on
}

// Only a wet batch can be given a bed.
fn wet_in_sacks(season: Season) -> Day? {
  batches(season)
    .first_where(batch => {
      batch.grower == ann and batch.place is :sacks and batch.coffee.moisture() > 1200
    })?.picked_on
}

// How many of the beds in the open air hold dry coffee, and so are freed this evening.
fn beds_to_be_freed(season: Season) -> [Int; 2] {
  dry = batches(season).filter(batch => batch.coffee.moisture() <= 1200)
  [dry.count(batch => batch.place is :patio), dry.count(batch => batch.place is :covered)]
}

type OpenAir = Place where it is :patio | :covered

// On each day, Ann may also take a bed in both seasons, though for different batches.
data Plan { one: Secret, other: Secret, bed: OpenAir?, bo_picks: Picking? }

test "a night tells nothing of another's farm, and nor does their leaving" (
  seed: u64,
  plans: [Plan; 27],
  leaves_on: Day,
) {
  var a = begun(2, seed), b = begun(2, seed)
  for plan in plans[..leaves_on - 1] {
    work_in_secret(edit a, plan.one)
    work_in_secret(edit b, plan.other)
    if plan.bed is some(place) and wet_in_sacks(a) is some(one) and wet_in_sacks(b) is some(other) {
      expect refusal_of(() => a.work(ann, :move_batch(one, place)))
        == refusal_of(() => b.work(ann, :move_batch(other, place)))
    }

    // Rounding can make one of her batches dry a day before its twin, which Bo would see.
    if beds_to_be_freed(a) != beds_to_be_freed(b) { break }

    pick_today(edit a, bo, plan.bo_picks)
    pick_today(edit b, bo, plan.bo_picks)
    finish_day(edit a)
    finish_day(edit b)
    claim seasons_look_alike(a, b, bo)
  }

  a.leave(ann, noon)
  b.leave(ann, noon)
  claim seasons_look_alike(a, b, bo)
}

test "a night does tell when another's batch was dry, since its bed is freed" {
  var dry = begun(2)
  for day in 1..=3 {
    dry.work(ann, :schedule(day, Picking { plot: :low, method: :strip, pickers: 1 }))
    if day == 2 { dry.work(ann, :move_batch(1, :dryer)) }
    finish_day(edit dry)
  }

  var fresh = copy dry
  fresh.work(ann, :move_batch(1, :sacks))
  fresh.work(ann, :move_batch(3, :dryer))
  claim seasons_look_alike(dry, fresh, bo)

  finish_day(edit dry)
  finish_day(edit fresh)
  claim holders(batches(dry), :dryer).is_empty() and holders(batches(fresh), :dryer) == [ann]
}

test "so it does when another's batch has cracked in the dryer" {
  var cracked = begun(2)
  for day in 1..=2 {
    cracked.work(ann, :schedule(day, Picking { plot: :low, method: :strip, pickers: 1 }))
    finish_day(edit cracked)
  }

  cracked.work(ann, :move_batch(1, :covered))
  while batches(cracked)[0].coffee.moisture() > 1450 { finish_day(edit cracked) }
  var fresh = copy cracked
  cracked.work(ann, :move_batch(1, :dryer))
  fresh.work(ann, :move_batch(1, :sacks))
  fresh.work(ann, :move_batch(2, :dryer))
  claim seasons_look_alike(cracked, fresh, bo)

  finish_day(edit cracked)
  finish_day(edit fresh)
  claim holders(batches(cracked), :dryer).is_empty() and holders(batches(fresh), :dryer) == [ann]
}

// Where Bo's batches lie, who has the other beds, the queue, and how often the dryer has run.
fn same_beds_and_queue(a: Season, b: Season) -> Bool {
  places = [a, b].map(
    season => batches(season).filter(batch => batch.grower == bo).map(batch => batch.place)
  )
  taken = [a, b].map(
    season => [Place.patio, :covered, :dryer].map(
      place => batches(season).count(batch => batch.place == place)
    )
  )
  places[0] == places[1]
    and taken[0] == taken[1]
    and a.queue() == b.queue()
    and a.harvest?.cooperative.costs.fuel == b.harvest?.cooperative.costs.fuel
}

// Each evening is tried with two pickings of Ann's from the day before.
test "the sharing tells nothing of another's farm but the beds and the queue" (
  seed: u64,
  days: [(Picking, Picking, Picking?); 26],
) {
  var a = begun(2, seed, :by_turn)
  for (one, other, bo_picks) in days {
    today = a.day()
    a.work(bo, :schedule(today, bo_picks))
    var b = copy a
    a.work(ann, :schedule(today, one))
    b.work(ann, :schedule(today, other))
    finish_day(edit a)
    finish_day(edit b)
    claim seasons_look_alike(a, b, bo)

    var later = copy a
    finish_day(edit later)
    finish_day(edit b)
    claim if same_beds_and_queue(later, b) { seasons_look_alike(later, b, bo) }
  }
}
