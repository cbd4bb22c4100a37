// The stored data, and the rules that every change follows. The table is private, so other modules
// reach a season only through access.stet.
part access

import error
import sha256
import uuid
import server/jobs
import server/saved_state { Tx }
import server/store
import ./season { DayMinutes, Grower, Member, Season, NewSeasonName, keeps_results }
import ./beds { BedRule }
import ./cooperative { Cooperative }
import ./harvest { Harvest }
import ./refusal { Refusal }
import ./units { Seat }

const max_seasons_each = 50

data SeasonIndexes { member: store.Index<Text>, day_ends: store.Due }

SeasonIndexes is store.Indexes<Text, Season> {
  fn add_keys(edit self, _id: Text, season: Season) {
    @day_ends.add(season.day_ends)
    for grower in season.growers {
      if grower.member is some(member) { @member.add(member.id) }
    }
  }
}

// A whole game is one row, so each move sees and saves all of it at once.
pub type State { seasons: store.Table<Text, Season, store.InMemory, SeasonIndexes> = store.Table() }

pub State is store.Tables

pub const database = saved_state.Database<State>.new()

// Each idempotency key keeps its reply in memory for a day. This allows 200 writes, which is about
// a whole season's, in each of a member's seasons.
pub const store_options = saved_state.Options {
  max_idempotency_keys_per_caller: 200 * max_seasons_each,
}

pub State is saved_state.Stored {
  keeps_members = true

  // This runs after every change, whichever route or job made it. If a rule is broken, nothing is
  // saved.
  fn rules(before: State, after: State, edit tx: Tx) {
    State { seasons } = after

    by_a_grower = seasons.all_changes(before.seasons, (_, was, now) => {
      may_change(was, now, tx.user_id, tx.now)
    })

    kept_by_a_grower = tx.keeps_rule(
      "a stranger changes a season only by joining before its start, or once its day has run out",
      by_a_grower,
    )
    proved require kept_by_a_grower

    // The harvest holds the payment rule and the books.
    results_stand = seasons.all_changes(before.seasons, (_, was, now) => {
      earlier = was?.harvest else return true
      later = (now else return true).harvest else return false
      later.rule == earlier.rule and (not earlier.is_settled() or later == earlier)
    })

    kept_results_stand =
      tx.keeps_rule("the payment rule and the settlement never change", results_stand)
    proved require kept_results_stand

    days_in_turn = seasons.all_changes(before.seasons, (_, was, now) => {
      (earlier, later) = (was else return true, now else return true)
      ended = later.days_ended() - earlier.days_ended()
      0 <= ended <= days_that_may_end(earlier, tx.user_id, tx.now)
    })

    tx.guard_rule("nobody can cut another grower's day short", days_in_turn)

    own_seat = seasons.all_changes(before.seasons, (_, was, now) => {
      leaves_others_alone(was else return true, now, tx.user_id)
    })

    tx.guard_rule("a grower changes only their own seat and votes", own_seat)

    own_work = seasons.all_changes(before.seasons, (_, was, now) => {
      is_own_work(was else return true, now else return true, tx.user_id)
    })

    tx.guard_rule("a grower works only their own farm, and only the manager the lots", own_work)

    within_quota = seasons.count_by(it => it.member, tx.user_id) <= max_seasons_each
    tx.guard_rule(
      "a member is in at most 50 seasons",
      within_quota,
      message: "You are in too many seasons. Leave one first.",
    )
  }
}

fn may_change(was: Season?, now: Season?, member_id: Str, time: Moment) -> Bool {
  earlier = was else return now is some(new) and new.seat_of(member_id) is not none
  if earlier.seat_of(member_id) is not none { return true }

  later = now else return false
  if later.seat_of(member_id) is not none { return earlier.stage() is :joining }
  earlier.is_day_overdue(time)
}

// The growers who are still playing, apart from this member.
fn others(season: Season, member_id: Str) -> List<Grower> {
  season.growers.filter(grower => grower.member is some(member) and member.id != member_id)
}

// A day ends when its time runs out, or when the others have finished it. Someone who plays alone
// can also finish the day after one that has run out.
fn days_that_may_end(season: Season, member_id: Str, time: Moment) -> Int {
  rest = others(season, member_id)
  if season.is_day_overdue(time) {
    return if rest.is_empty() { 2 } else { 1 }
  }

  if rest.all(grower => grower.has_finished_day) { 1 } else { 0 }
}

// Whether the others keep their places and their votes. Only a night changes who has finished.
fn leaves_others_alone(was: Season, now: Season?, member_id: Str) -> Bool {
  var expected = others(was, member_id)
  later = now else return expected.is_empty()
  if later.days_ended() != was.days_ended() {
    for edit grower in expected { grower.has_finished_day = false }
  }

  others(later, member_id) == expected
}

// Whether a member kept to what's theirs. A night changes everything, so a change in which one
// passes isn't judged.
fn is_own_work(was: Season, now: Season, member_id: Str) -> Bool {
  earlier = was.harvest else return true
  later = now.harvest else return true
  if later.day != earlier.day or later.is_settled() { return true }

  own = was.seat_of(member_id)
  for seat, farm in earlier.farms {
    if seat != own and later.farms[seat] != farm { return false }
  }

  later.yard.batches.filter(batch => batch.grower != own)
      == earlier.yard.batches.filter(batch => batch.grower != own)
    and (own == was.manager or has_same_lots(earlier.cooperative, later.cooperative))
}

// A delivery never leaves its lot, so it's enough to count those that are in one.
fn has_same_lots(earlier: Cooperative, later: Cooperative) -> Bool {
  later.lots == earlier.lots
    and later.deliveries.count(each => each.lot is not none)
      == earlier.deliveries.count(each => each.lot is not none)
}
