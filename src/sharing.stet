// The evening's sharing of the beds, in a yard that gives them out by turn.
part of yard

// A batch that shows no more than this needs no bed.
const dry_moisture = 1200

pub fn Yard.share_beds(edit self) {
  if @turns is none { return }

  @put_dry_batches_in_sacks()
  while @next_turn() is some(turn) { @take_turn(turn) }
}

fn Yard.put_dry_batches_in_sacks(edit self) {
  for edit batch in @batches {
    if batch.coffee.moisture() <= dry_moisture { batch.put_in_sacks() }
  }
}

// `position` is the grower's among the turns, and `batch` is their batch's in the yard.
data Turn { position: Size, batch: Size, to: Place }

// There's none once no batch can move. Someone who has left has no wishes, so is passed over.
fn Yard.next_turn(self) -> Turn? {
  free = Place.all.filter(place => @beds(place) is some(beds) and @batches_in(place) < beds)
  for position, grower in try @turns {
    may_hold_more = @beds_held_by(grower) < max_beds_each
    for at, batch in @batches {
      if batch.grower != grower or (batch.place is :sacks and not may_hold_more) { continue }
      if batch.better_place(free) is some(to) { return Turn { position, batch: at, to } }
    }
  }

  none
}

// The best of the `free` places that its wish ranks above where it lies.
fn Batch.better_place(self, free: [Place]) -> Place? {
  for place in @wish {
    if place == @place { break }
    if free.has(place) { return place }
  }

  none
}

fn Yard.take_turn(edit self, turn: Turn) {
  edit turns = @turns else panic("only a yard with turns has a next one")
  grower = turns.remove(turn.position)
  turns.push(grower)
  @batches[turn.batch].place = turn.to
}
