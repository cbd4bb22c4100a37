// One game, the stage that it has reached, and the moves of its harvest. Its parts have the rest.
part season/seats, season/clock, season/office, season/office_proofs, season/payment_rule
part season/saved, season/secrets

import server/store
import ./beds { BedRule }
import ./cooperative { LotId }
import ./harvest { FarmMove, Harvest, ManagerMove }
import ./privacy { growers_look_alike }
import ./refusal { Refusal }
import ./settlement { PaymentRule }
import ./units { Day, Seat }
import ./voting

pub type SeasonName = Text where 1 <= it.char_count() <= 80

// A season that's already saved may have a name that a new one can't.
pub type NewSeasonName = SeasonName
  where not it.is_blank() and not it.has_controls(),
    "can't be only white space, or have a control character"

// How long a day may last in real time, up to a week.
pub type DayMinutes = Int where 1 <= it <= 10_080

pub type Stage = joining | assembly | harvest | settled

pub type Season {
  pub readonly name: SeasonName,
  pub readonly day_minutes: DayMinutes,
  pub readonly beds: BedRule = :first_come,
  pub readonly invitation: Text,  // The code that lets someone join.
  pub readonly growers: List<Grower>,
  pub readonly day_ends: Moment? = none,  // It's set from the start until the settlement.
  pub readonly manager: Seat? = none,
  pub readonly harvest: Harvest? = none,
  seed: u64,  // It's private, since it foretells the harvest.
}
  // During the harvest, whoever has a majority is the manager.
  // allow(slow-guard): a season has at most 12 seats.
  claim if majority_choice(@growers, day_under_way(@harvest)) is some(elected) {
    @manager == elected
  }
  // Only a majority, before or after any night that passes, replaces a manager who is still
  // playing. Any other new manager is still playing, and nobody who is has more votes.
  claim every method {
    @manager == old @manager or match @manager {
      some(elected) => wins_majority(@growers, old @day(), elected)
        or wins_majority(@growers, @day(), elected)
        or (leads_vote(@growers, elected) and is_vacant(old self, @growers))
      none => have_all_left(@growers)
    }
  }
  claim every method { keeps_results(old @harvest, @harvest) }
  claim every method { @beds == old @beds }

// A harvest keeps its payment rule, and once it's settled, nothing in it changes.
pub spec fn keeps_results(before: Harvest?, after: Harvest?) -> Bool {
  was = before else return true
  after is some(now) and now.rule == was.rule and (not was.is_settled() or identical(now, was))
}

pub fn Season.new(
  name: NewSeasonName,
  day_minutes: DayMinutes,
  invitation: Str,
  seed: u64,
  take host: Member,
  beds: BedRule = :first_come,
) -> Season {
  Season { name, day_minutes, beds, invitation, seed, growers: [Grower { member: host }] }
}

pub fn Season.stage(self) -> Stage {
  match @harvest {
    none => if @day_ends is none { :joining } else { :assembly }
    some(harvest) => if harvest.is_settled() { :settled } else { :harvest }
  }
}

pub fn Season.day(self) -> Int { @harvest?.day else 0 }

// This counts the assembly's day too.
pub fn Season.days_ended(self) -> Int {
  @day() + if @stage() is :settled { 1 } else { 0 }
}

fn Season.check_running(self) {
  match @stage() {
    :joining => fail Refusal.not_started
    :assembly | :harvest => {}
    :settled => fail Refusal.season_over
  }
}

// Whether just that grower has changed, and only by having moved today.
spec fn has_moved(was: Season, now: Season, seat: Seat) -> Bool {
  now.growers == was.growers.with_item_at(seat, Grower { ..was.growers[seat], moved_on: was.day() })
}

pub fn Season.work(edit self, grower: Seat, move: FarmMove) {
  claim before Harvest.work(_, worker, _) { worker == grower }
  claim if succeeds { has_moved(old self, self, grower) } else { @growers == old @growers }

  @check_running()
  edit harvest = @harvest else fail Refusal.no_harvest_yet
  harvest.work(grower, move)
  @record_move(grower)
}

pub fn Season.manage(edit self, by: Seat, move: ManagerMove) -> LotId {
  claim if old @manager != by { fails and identical(self, old self) }
  claim if old (@manager == by and @stage() is :harvest) { Harvest.manage called }
  claim if succeeds { has_moved(old self, self, by) } else { @growers == old @growers }

  @check_running()
  edit harvest = @harvest else fail Refusal.no_harvest_yet
  if @manager != by { fail Refusal.not_manager }
  lot = harvest.manage(move)
  @record_move(by)
  lot
}
