// The evening in the yard. Dry batches give up their beds, and a yard that gives beds out by turn
// then shares the free ones.
part of yard

// 0 is the best. A place that isn't in the wish ranks below all that are.
spec fn rank(wish: [Place], place: Place) -> Int {
  wish.find_where(each => each == place) else wish.size
}

spec fn Yard.can_move_to(self, batch: Batch, to: Place) -> Bool {
  rank(batch.wish, to) < rank(batch.wish, batch.place)
    and not @is_full(to)
    and (batch.place is not :sacks or beds_of(@batches, batch.grower) < 4)
}

spec fn Yard.can_move(self, batch: Batch) -> Bool {
  @can_move_to(batch, :patio) or @can_move_to(batch, :covered) or @can_move_to(batch, :dryer)
}

spec fn Yard.is_best_move(self, batch: Batch, to: Place) -> Bool {
  to is not :sacks and @can_move_to(batch, to) and every other: Place {
    if @can_move_to(batch, other) { rank(batch.wish, to) <= rank(batch.wish, other) }
  }
}

// Whether a batch is where it was, or somewhere that its grower likes better, and is otherwise the
// same.
spec fn is_no_worse_off(was: Batch, now: Batch) -> Bool {
  now == Batch { ..was, place: now.place }
    and (now.place == was.place or rank(was.wish, now.place) < rank(was.wish, was.place))
}

pub fn Yard.pass_evening(edit self) {
  claim terminates

  // Where beds go to whoever asks first, only dry batches move.
  claim if old @turns is none {
    every at, was in old @batches { was.coffee.moisture() <= 1200 or @batches[at] == was }
  }

  // No bed is left free that a wish could take.
  claim if @turns is not none {
    every batch in @batches { not @can_move(batch) }
  }

  // A dry batch ends in sacks, and no other loses its bed or its wish.
  claim @batches.size == old @batches.size and every at, was in old @batches {
    if was.coffee.moisture() <= 1200 {
      @batches[at] == Batch { ..was, place: :sacks, wish: [] }
    } else {
      is_no_worse_off(was, @batches[at])
    }
  }

  @put_dry_batches_in_sacks()
  if @turns is not none { @share_beds() }
}

fn Yard.put_dry_batches_in_sacks(edit self) {
  for edit batch in @batches {
    if batch.is_dry() { batch.put_in_sacks() }
  }
}

// The growers take turns until no batch can move.
fn Yard.share_beds(edit self) {
  claim if @turns is not none {
    every batch in @batches { not @can_move(batch) }
  }

  claim @batches.size == old @batches.size
    and every at, was in old @batches { is_no_worse_off(was, @batches[at]) }

  while @next_turn() is some(turn) {
    decreases @batches.sum(batch => rank(batch.wish, batch.place))

    @take_turn(turn)
  }
}

// `position` is the grower's among the turns, and `batch` is their batch's in the yard.
data Turn { position: Size, batch: Size, to: Place }

// Whether it's the turn of the first grower who has a batch that can move, and takes the first such
// batch of theirs to the best place that it can move to.
spec fn Yard.is_due(self, turn: Turn) -> Bool {
  turns = @turns else return false
  batch = @batches.get(turn.batch) else return false
  turns.get(turn.position) == batch.grower
    and @is_best_move(batch, turn.to)
    and every at, other in @batches {
      if turns[..turn.position].has(other.grower)
          or (other.grower == batch.grower and at < turn.batch) {
        not @can_move(other)
      }
    }
}

// There's none once no batch can move. Someone who has left has no wishes, so is passed over.
fn Yard.next_turn(self) -> Turn? {
  claim match result {
    some(turn) => @is_due(turn)
    none => @turns is none or every batch in @batches { not @can_move(batch) }
  }

  free = @free_places()
  turns = try @turns
  for position, grower in turns {
    if @oldest_move(grower, free) is some((batch, to)) { return Turn { position, batch, to } }
  }

  none
}

spec fn Yard.has_room_in(self, free: [Place]) -> Bool {
  every place: Place {
    free.has(place) == (place is not :sacks and not @is_full(place))
  }
}

fn Yard.free_places(self) -> List<Place> {
  claim @has_room_in(result)

  Place.all.filter(place => @beds(place) is some(beds) and @batches_in(place) < beds)
}

// The grower's oldest batch that can move, and where to.
fn Yard.oldest_move(self, grower: Seat, free: [Place]) -> (Size, Place)? {
  proved require @has_room_in(free)
  claim if result is some((at, to)) {
    at < @batches.size and @batches[at].grower == grower and @is_best_move(@batches[at], to)
  }

  claim every at, batch in @batches {
    if batch.grower == grower and @can_move(batch) { result is some((oldest, _)) and oldest <= at }
  }

  may_hold_more = @beds_held_by(grower) < max_beds_each
  for at, batch in @batches {
    invariant every earlier in @batches[..at] {
      if earlier.grower == grower { not @can_move(earlier) }
    }

    if batch.grower != grower or (batch.place is :sacks and not may_hold_more) { continue }
    if batch.better_place(free) is some(to) { return (at, to) }
  }

  none
}

// The best of the `free` places that its wish ranks above where it lies.
fn Batch.better_place(self, free: [Place]) -> Place? {
  claim if result is some(to) { free.has(to) and rank(@wish, to) < rank(@wish, @place) }
  claim every place in free { rank(@wish, result else @place) <= rank(@wish, place) }

  for place in @wish {
    if place == @place { break }
    if free.has(place) { return place }
  }

  none
}

fn Yard.take_turn(edit self, turn: Turn) {
  proved require @is_due(turn)

  // That batch alone moves, and its grower alone goes to the back.
  spec batch = old @batches[turn.batch]
  claim @batches == (old @batches).with_item_at(turn.batch, Batch { ..batch, place: turn.to })
  claim old @turns is some(was)
    and @turns is some(now)
    and now == was.without(turn.position) + [batch.grower]

  edit turns = @turns else panic("only a yard with turns has a next one")
  grower = turns.remove(turn.position)
  turns.push(grower)
  @batches[turn.batch].place = turn.to
}
