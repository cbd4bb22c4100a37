// The drying yard, which holds each batch from its picking until it's sold or delivered.
part sharing

import server/store
import ./almanac { Weather }
import ./beds { BedRule, Wish }
import ./coffee { Coffee }
import ./drying { Place }
import ./refusal { Refusal }
import ./units { Day, Seat }

// So that the first growers to get up can't take every bed.
const max_beds_each = 4

// One day's picking on one farm, so its grower knows it by that day.
pub data Batch {
  grower: Seat,
  picked_on: Day,
  coffee: Coffee,
  place: Place = :sacks,
  wish: Wish = [],
}

fn Batch.is_dry(self) -> Bool { @coffee.moisture() <= drying.dry_moisture }

// Its wish goes too, or the next sharing would give it a bed again.
fn Batch.put_in_sacks(edit self) {
  @place = :sacks
  @wish = []
}

pub type Yard {
  pub readonly growers: Size,  // how many the harvest was sized for
  pub readonly batches: List<Batch> = [],

  // Every seat, in the order of their turns at the beds. It's none if those go to whoever asks
  // first.
  pub readonly turns: List<Seat>? = none,
}
  // No place has more batches than beds.
  claim @batches.count(batch => batch.place == :patio) <= 2 * @growers
  claim @batches.count(batch => batch.place == :covered) <= @growers
  claim @batches.count(batch => batch.place == :dryer) <= (@growers + 3) / 4
  // Nobody comes to hold more than four.
  claim every method {
    every grower: Seat {
      beds_of(@batches, grower) <= max(beds_of(old @batches, grower), 4)
    }
  }
  // Every batch's grower has a turn, and nobody gains or loses one.
  claim if @turns is some(turns) {
    every batch in @batches { turns.has(batch.grower) }
  }
  claim every method {
    match old @turns {
      some(was) => @turns is some(now) and is_permutation(now, was)
      none => @turns is none
    }
  }

pub Yard is store.Row

// One grower's batches, oldest first.
pub spec fn batches_of(batches: [Batch], grower: Int) -> [Batch] {
  batches.filter(batch => batch.grower == grower)
}

// Where the batch from that day is among its grower's.
pub spec fn position_of(batches: [Batch], grower: Int, picked_on: Int) -> Int? {
  batches_of(batches, grower).find_where(batch => batch.picked_on == picked_on)
}

pub spec fn batches_not_of(batches: [Batch], grower: Int) -> [Batch] {
  batches.filter(batch => batch.grower != grower)
}

spec fn beds_of(batches: [Batch], grower: Int) -> Int {
  batches.count(batch => batch.grower == grower and batch.place != :sacks)
}

pub fn Yard.new(growers: Size, take turns: List<Seat>? = none) -> Yard { Yard { growers, turns } }

pub fn Yard.bed_rule(self) -> BedRule {
  if @turns is none { :first_come } else { :by_turn }
}

// A bed holds one batch. Sacks never run out, so they have no count.
pub fn Yard.beds(self, place: Place) -> Int? {
  match place {
    :sacks => none
    :patio => 2 * @growers
    :covered => @growers
    :dryer => @growers.ceil_div(4)
  }
}

pub fn Yard.batches_in(self, place: Place) -> Size { @batches.count(batch => batch.place == place) }

fn Yard.beds_held_by(self, grower: Seat) -> Size {
  @batches.count(batch => batch.grower == grower and batch.place != :sacks)
}

pub fn Yard.add(edit self, grower: Seat, picked_on: Day, coffee: Coffee, take wish: Wish = []) {
  proved require if @turns is some(turns) { turns.has(grower) }

  @batches.push(Batch { grower, picked_on, coffee, wish })
}

fn Yard.find(self, grower: Seat, picked_on: Day) -> Size {
  claim fails == (position_of(@batches, grower, picked_on) is none)
  claim if fails { fails Refusal.no_such_batch }
  claim if succeeds {
    result < @batches.size
      and @batches[result].grower == grower
      and position_of(@batches, grower, picked_on) == batches_of(@batches[..result], grower).size
  }

  proof finds_own(@batches, grower, picked_on)
  @batches.find_where(batch => batch.grower == grower and batch.picked_on == picked_on)
    else fail Refusal.no_such_batch
}

pub fn Yard.coffee(self, grower: Seat, picked_on: Day) -> Coffee {
  claim match position_of(@batches, grower, picked_on) {
    some(at) => succeeds and result == batches_of(@batches, grower)[at].coffee
    none => fails Refusal.no_such_batch
  }

  at = @find(grower, picked_on)
  @batches[at].coffee
}

spec fn Yard.is_full(self, place: Place) -> Bool {
  @beds(place) is some(beds) and @batches.count(batch => batch.place == place) >= beds
}

pub fn Yard.check_wish(self, wish: Wish) {
  if @bed_rule() is :first_come and not wish.is_empty() { fail Refusal.beds_first_come }
}

pub fn Yard.set_wish(edit self, grower: Seat, picked_on: Day, take wish: Wish) {
  claim batches_not_of(@batches, grower) == batches_not_of(old @batches, grower)
  claim if fails { self == old self }
  claim match position_of(old @batches, grower, picked_on) {
    none => fails Refusal.no_such_batch
    some(at) => if old @turns is none and not wish.is_empty() {
      fails Refusal.beds_first_come
    } else {
      own = batches_of(old @batches, grower)
      succeeds and batches_of(@batches, grower) == own.with_item_at(at, Batch { ..own[at], wish })
    }
  }

  at = @find(grower, picked_on)
  proof splits_at(@batches, at)
  @check_wish(wish)
  @batches[at].wish = wish
}

pub fn Yard.move(edit self, grower: Seat, picked_on: Day, to: Place) {
  claim batches_not_of(@batches, grower) == batches_not_of(old @batches, grower)

  claim if fails { self == old self }

  // Where beds go to whoever asks first, a free one is refused only to a dry batch, or to someone
  // who holds four.
  claim match position_of(old @batches, grower, picked_on) {
    none => fails Refusal.no_such_batch
    some(at) => {
      own = batches_of(old @batches, grower)
      if old @turns is not none and to is not :sacks {
        fails Refusal.beds_by_turn
      } else if to is not :sacks and own[at].coffee.moisture() <= 1200 {
        fails Refusal.already_dry
      } else if own[at].place != to and (old self).is_full(to) {
        fails Refusal.no_free_bed
      } else if own[at].place is :sacks
          and to is not :sacks
          and own.count(batch => batch.place != :sacks) >= 4 {
        fails Refusal.too_many_beds
      } else {
        moved = if to is :sacks {
          Batch { ..own[at], place: :sacks, wish: [] }
        } else {
          Batch { ..own[at], place: to }
        }

        succeeds and batches_of(@batches, grower) == own.with_item_at(at, moved)
      }
    }
  }

  at = @find(grower, picked_on)
  proof splits_at(@batches, at)
  proof counts_own_beds(@batches, grower)
  if to is :sacks { return @batches[at].put_in_sacks() }
  if @bed_rule() is :by_turn { fail Refusal.beds_by_turn }
  if @batches[at].is_dry() { fail Refusal.already_dry }

  from = @batches[at].place
  if from == to { return }

  if @beds(to) is some(beds) and @batches_in(to) >= beds { fail Refusal.no_free_bed }

  if from == :sacks and @beds_held_by(grower) >= max_beds_each { fail Refusal.too_many_beds }
  @batches[at].place = to

  // Only the place that it moved to has gained a batch.
  prove every place: Place {
    @batches.count(batch => batch.place == place)
      <= (old @batches).count(batch => batch.place == place) + if place == to { 1 } else { 0 }
  }
}

// Takes a batch out of the yard for good, which frees its bed.
pub fn Yard.remove(edit self, grower: Seat, picked_on: Day) -> Coffee {
  claim batches_not_of(@batches, grower) == batches_not_of(old @batches, grower)
  claim match position_of(old @batches, grower, picked_on) {
    some(at) => succeeds
      and result == batches_of(old @batches, grower)[at].coffee
      and batches_of(@batches, grower) == batches_of(old @batches, grower).without(at)
    none => fails Refusal.no_such_batch and self == old self
  }

  at = @find(grower, picked_on)
  proof splits_at(@batches, at)
  @batches.remove(at).coffee
}

pub fn Yard.pass_night(edit self, weather: Weather) {
  // Each batch has the night of its own place, and stays there unless it goes into sacks at under
  // 9%.
  claim @batches.size == old @batches.size and every at, was in old @batches {
    now = @batches[at]
    now.coffee == drying.overnight(was.coffee, drying.climate(was.place, weather))
      and (now.place == was.place or (now.place is :sacks and now.coffee.moisture() < 900))
  }

  for edit batch in @batches {
    batch.coffee = drying.overnight(batch.coffee, drying.climate(batch.place, weather))

    // Cracked coffee doesn't wait for the evening, so the dryer is free again by morning.
    if batch.place == :dryer and batch.coffee.moisture() < drying.brittle_moisture {
      batch.place = :sacks
    }
  }
}

pub fn Yard.free_beds_of(edit self, grower: Seat) {
  for edit batch in @batches {
    if batch.grower == grower { batch.put_in_sacks() }
  }
}

proof fn finds_own(batches: [Batch], grower: Int, picked_on: Int) {
  claim match batches.find_where(batch => batch.grower == grower and batch.picked_on == picked_on) {
    some(at) => position_of(batches, grower, picked_on) == batches_of(batches[..at], grower).size
    none => position_of(batches, grower, picked_on) is none
  }
}

proof fn splits_at(batches: [Batch], at: Int) {
  require 0 <= at < batches.size

  spec grower = batches[at].grower
  spec own = batches_of(batches, grower)
  spec k = batches_of(batches[..at], grower).size
  claim k < own.size and own[k] == batches[at]
  claim batches_of(batches.without(at), grower) == own.without(k)
  claim every moved: Batch {
    if moved.grower == grower {
      batches_of(batches.with_item_at(at, moved), grower) == own.with_item_at(k, moved)
    }
  }
}

proof fn counts_own_beds(batches: [Batch], grower: Int) {
  claim batches.count(batch => batch.grower == grower and batch.place != :sacks)
    == batches_of(batches, grower).count(batch => batch.place != :sacks)
}
