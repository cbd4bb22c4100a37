// Why it doesn't pay to get up early where beds are shared by turn. None of this runs.
import ./coffee { rounded_up }
import ./harvest { FarmMove, Harvest }
import ./units { Seat }
import ./yard { Batch }

// They may differ in money and in the warehouse, which numbers its deliveries as they come. The
// sharing reads only the yard.
spec fn have_same_yard(a: Harvest, b: Harvest) -> Bool {
  a.day == b.day and a.almanac == b.almanac and a.yard == b.yard
}

// Two growers' moves leave the same yard in either order. Any order of a day's moves can be reached
// from any other by such swaps.
pub fn moves_can_be_swapped(
  edit a: Harvest,
  edit b: Harvest,
  ann: Seat,
  anns_move: FarmMove,
  bo: Seat,
  bos_move: FarmMove,
) -> ProofOnly<Bool> {
  require ann != bo and a.yard.bed_rule() is :by_turn
  claim result

  spec were_same = have_same_yard(a, b)
  proof changes_commute(a.yard.batches, ann, anns_move, bo, bos_move, buyers_day(a))
  attempt(edit a, ann, anns_move)
  attempt(edit a, bo, bos_move)
  attempt(edit b, bo, bos_move)
  attempt(edit b, ann, anns_move)
  proof_only(if were_same { have_same_yard(a, b) })
}

fn attempt(edit harvest: Harvest, grower: Seat, move: FarmMove) {
  claim harvest.day == old harvest.day and harvest.almanac == old harvest.almanac
  claim harvest.yard.turns == old harvest.yard.turns
  claim harvest.yard.beds(:covered) == old harvest.yard.beds(:covered)
  claim if harvest.yard.bed_rule() is :by_turn {
    harvest.yard.batches == after(old harvest.yard.batches, grower, move, buyers_day(old harvest))
  }

  // Each kind of move is proved by itself, since together they take a much longer search.
  spec due = after(harvest.yard.batches, grower, move, buyers_day(harvest))
  harvest.work(grower, move) catch _ {}
  prove if move is :schedule(_, _) { harvest.yard.batches == due }
  prove if move is :wish(_, _) and harvest.yard.bed_rule() is :by_turn {
    harvest.yard.batches == due
  }

  prove if move is :move_batch(_, _) and harvest.yard.bed_rule() is :by_turn {
    harvest.yard.batches == due
  }

  prove if move is :sell(_, _) { harvest.yard.batches == due }
  prove if move is :deliver(_) { harvest.yard.batches == due }
}

// Today, if the buyer has come.
spec fn buyers_day(harvest: Harvest) -> Int? {
  if harvest.almanac.buyer_price_on(harvest.day) is none { none } else { harvest.day }
}

spec fn after(batches: [Batch], grower: Int, move: FarmMove, buyer: Int?) -> [Batch] {
  at = named(batches, grower, move) else return batches
  replaced(batches, at, outcome(batches[at], move, buyer))
}

// Where the batch that a move names is in the yard.
spec fn named(batches: [Batch], grower: Int, move: FarmMove) -> Int? {
  match move {
    :schedule(_, _) => none
    :move_batch(day, _) | :wish(day, _) | :sell(day, _) | :deliver(day) =>
      batches.find_where(batch => batch.grower == grower and batch.picked_on == day)
  }
}

// What becomes of that batch, which depends on no other. It's none if it leaves the yard.
spec fn outcome(batch: Batch, move: FarmMove, buyer: Int?) -> Batch? {
  coffee = batch.coffee
  match move {
    :move_batch(_, :sacks) => Batch { ..batch, place: :sacks, wish: [] }
    :wish(_, wish) => Batch { ..batch, wish }
    :sell(_, on) if buyer == on => none
    :deliver(_)
      if rounded_up(coffee.water, coffee.sound + coffee.defective + coffee.water) <= 1400 => none
    else => batch
  }
}

spec fn replaced(batches: [Batch], at: Int, batch: Batch?) -> [Batch] {
  if batch is some(kept) { batches.with_item_at(at, kept) } else { batches.without(at) }
}

proof fn changes_commute(
  batches: [Batch],
  ann: Int,
  anns_move: FarmMove,
  bo: Int,
  bos_move: FarmMove,
  buyer: Int?,
) {
  require ann != bo
  claim after(after(batches, ann, anns_move, buyer), bo, bos_move, buyer)
    == after(after(batches, bo, bos_move, buyer), ann, anns_move, buyer)
}
