// Whole seasons whose beds are shared by turn. The model is written from README.md's three steps,
// and shares no code with the yard.
import random { Rng }
import ./beds { Wish }
import ./drying { Place }
import ./farm { Picking }
import ./harvest { FarmMove }
import ./plot { Altitude }
import ./refusal { Refusal }
import ./sample_seasons { Seats, batches, begun, in_assembly, noon, run_out_day }
import ./season { Season }
import ./units { Seat }
import ./yard { Batch }

type Model { growers: Int, queue: List<Seat>, batches: List<Batch> = [] }

fn rank(wish: Wish, place: Place) -> Int { wish.find(place) else 3 }

fn Model.free_beds(self, place: Place) -> Int {
  [0, 2 * @growers, @growers, (@growers + 3) / 4][Int(place)]
    - @batches.count(batch => batch.place == place)
}

fn Model.held_by(self, seat: Seat) -> Int {
  @batches.count(batch => batch.grower == seat and batch.place is not :sacks)
}

// The places that a batch can move to, best first.
fn Model.choices(self, batch: Batch) -> List<Place> {
  if batch.place is :sacks and @held_by(batch.grower) == 4 { return [] }
  batch.wish.filter(
    place => rank(batch.wish, place) < rank(batch.wish, batch.place) and @free_beds(place) > 0
  )
}

fn Model.share(edit self) {
  for edit batch in @batches {
    if batch.coffee.moisture() <= 1200 { batch = Batch { ..batch, place: :sacks, wish: [] } }
  }

  loop {
    movable = @batches.filter(batch => not @choices(batch).is_empty())
    seat = @queue.first_where(each => movable.any(batch => batch.grower == each)) else return
    oldest = movable.filter(batch => batch.grower == seat).min_by(batch => batch.picked_on)
      else panic("they have one")
    at = @batches.find(oldest) else panic("it's in the yard")
    @batches[at].place = @choices(oldest)[0]
    @queue = @queue.filter(each => each != seat) + [seat]
  }
}

// Expects the season, on the next morning, to be as the model's sharing left it.
fn Model.compare(self, season: Season) {
  expect season.queue() == some(@queue)
  for at, shared_out in @batches {
    batch = batches(season)[at]
    has_cracked = shared_out.place is :dryer and batch.coffee.moisture() < 900
    expect (batch.grower, batch.picked_on, batch.wish)
      == (shared_out.grower, shared_out.picked_on, shared_out.wish)
    expect batch.place == if has_cracked { :sacks } else { shared_out.place }
    expect @held_by(batch.grower) <= 4 and (batch.place is :sacks or @free_beds(batch.place) >= 0)
  }
}

fn fuel(season: Season) -> Int { season.harvest?.cooperative.costs.fuel else 0 }

fn any_wish(edit rng: Rng) -> Wish {
  var places: List<Place> = [:patio, :covered, :dryer]
  rng.shuffle(edit places)
  places[..rng.below(4)]
}

// A busy day on one farm, so that the beds are usually short. Some of the moves are refused.
fn days_work(season: Season, seat: Seat, edit rng: Rng) -> List<FarmMove> {
  today = season.day()
  plot = Altitude.all[rng.below(3)]
  var moves: List<FarmMove> = [
    :schedule(today, Picking { plot, method: :strip, pickers: 1, wish: any_wish(edit rng) }),
  ]
  for batch in batches(season).filter(each => each.grower == seat) {
    match rng.below(12) {
      0..=2 => moves.push(:wish(batch.picked_on, any_wish(edit rng)))
      3 => moves.push(:move_batch(batch.picked_on, Place.all[rng.below(4)]))
      4 => moves.push(:sell(batch.picked_on, today))
      5 => moves.push(:deliver(batch.picked_on))
      else => {}
    }
  }

  moves
}

fn attempt(edit season: Season, seat: Seat, move: FarmMove) -> Refusal? {
  season.work(seat, move) catch refusal { return refusal }
  none
}

test "every evening's sharing agrees with a plain model, whoever leaves" (seed: u64, seats: Seats) {
  var rng = random.new(seed), season = in_assembly(seats, seed, :by_turn)
  var queue: List<Seat> = List.filled_by(seats, seat => seat)
  if rng.below(2) == 0 { season.leave(queue.remove(rng.below(seats)), noon) }
  run_out_day(edit season)

  var model = Model { growers: queue.size, queue }
  for day in 1..=28 {
    for seat in model.queue {
      for move in days_work(season, seat, edit rng) { _ = attempt(edit season, seat, move) }
    }

    if model.queue.size > 1 and rng.below(12) == 0 {
      season.leave(model.queue.remove(rng.below(model.queue.size)), noon)
    }

    model.batches = batches(season)
    if day <= 27 { model.share() }
    fuel_due = fuel(season) + 30_000 * model.batches.count(batch => batch.place is :dryer)
    run_out_day(edit season)
    model.compare(season)
    expect fuel(season) == fuel_due
  }
}

test "however the growers' moves are interleaved, the same batches get the same beds" (
  seed: u64,
  seats: Seats,
) {
  var rng = random.new(seed), in_order = begun(seats, seed, :by_turn)
  var shuffled = copy in_order
  for _ in 1..=28 {
    var to_make = List<List<(FarmMove, Refusal?)>>(), order = List<Seat>()
    for seat in 0..seats {
      moves = days_work(in_order, seat, edit rng)
      to_make.push(moves.map(move => (move, attempt(edit in_order, seat, move))))
      order.grow_by(moves.size, seat)
    }

    rng.shuffle(edit order)
    for seat in order {
      (move, refusal) = to_make[seat].remove(0)
      expect attempt(edit shuffled, seat, move) == refusal
    }

    run_out_day(edit in_order)
    run_out_day(edit shuffled)
    expect batches(shuffled) == batches(in_order) and shuffled.queue() == in_order.queue()
  }
}
