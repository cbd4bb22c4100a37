// How a season starts, and how each of its days ends.
part of season

const min_growers = 2

// Closes the season to newcomers, and opens the assembly.
pub fn Season.start(edit self, by: Seat, now: Moment) {
  if @host() != by { fail Refusal.not_host }
  if @stage() is not :joining { fail Refusal.already_started }
  if @growers.size < min_growers { fail Refusal.too_few_growers }
  @start_clock(now)
}

// The grower names the day, so that a late or repeated request can't finish the next one too.
pub fn Season.finish_day(edit self, seat: Seat, day: Int, now: Moment) {
  // While someone else is still at work, it only marks this grower as finished.
  claim if succeeds and old is_waiting_for_others(@growers, seat) {
    @growers == (old @growers).with_item_at(seat, Grower {
      ..old @growers[seat],
      has_finished_day: true,
      moved_on: day,
    }) and identical(@harvest, old @harvest)
  }

  @check_running()
  if day != @day() { fail Refusal.wrong_day }
  @set_grower(seat, Grower { ..@growers[seat], has_finished_day: true, moved_on: day })
  @end_day_if_all_finished(now)
}

spec fn is_waiting_for_others(growers: [Grower], seat: Int) -> Bool {
  any other in 0..growers.size {
    other != seat and is_playing(growers, other) and not growers[other].has_finished_day
  }
}

pub fn Season.is_day_overdue(self, now: Moment) -> Bool { @day_ends is some(ends) and ends <= now }

// Ends the day if its time has run out.
pub fn Season.keep_time(edit self, now: Moment) {
  claim if not old @is_day_overdue(now) { identical(self, old self) }

  if @is_day_overdue(now) { @end_day(now) }
}

fn Season.end_day_if_all_finished(edit self, now: Moment) {
  if @growers.all(grower => grower.has_finished_day or not grower.is_playing()) { @end_day(now) }
}

fn Season.end_day(edit self, now: Moment) {
  // No day ends on someone who still has time and hasn't finished it.
  proved require (@day_ends is some(ends) and ends <= now)
    or every seat, grower in @growers { grower.has_finished_day or not is_playing(@growers, seat) }

  // No day is skipped.
  claim if old @stage() is not :settled { @days_ended() == old @days_ended() + 1 }

  // Everyone keeps their seat and their votes, and has the new day still to finish.
  claim @growers.size == (old @growers).size and every seat, was in old @growers {
    @growers[seat] == Grower { ..was, has_finished_day: false }
  }

  // The assembly's day begins the harvest, and every other has a night.
  claim Season.begin_harvest.calls.size == if old @harvest is none { 1 } else { 0 }
  claim Season.pass_night.calls.size == if old @harvest is none { 0 } else { 1 }

  clear_finishes(edit @growers)
  if @harvest is none { @begin_harvest(now) } else { @pass_night(now) }
}

fn Season.begin_harvest(edit self, now: Moment) {
  proved require @harvest is none

  // The assembly elects a manager.
  claim match @manager {
    some(elected) => leads_vote(old @growers, elected)
    none => have_all_left(old @growers)
  }

  // The harvest begins under a rule that no other beat in the vote.
  claim @harvest is some(begun) and every other: PaymentRule {
    (old @growers).count(grower => grower.rule_vote == other)
      <= (old @growers).count(grower => grower.rule_vote == begun.rule)
  }

  // Its contracts and its beds are for those who begin it, however many seats there are.
  claim @harvest is some(begun) and begun.is_sized_for(count_playing(old @growers))

  // The beds are given out as the season's page says.
  claim @harvest?.yard.bed_rule() == @beds

  // Just those who have left by then are out of its settlement.
  claim @harvest is some(begun)
    and begun.farms.size == @growers.size
    and every seat in 0..@growers.size {
      begun.empty_seats.has(seat) == not is_playing(old @growers, seat)
    }

  @manager = @leading_candidate()
  prove settlement.growers_in(@growers.size, @leavers()) == count_playing(@growers)
  @harvest = Harvest(@leading_rule(), @growers.size, @seed, @leavers(), @beds)

  // No recount is needed, since a majority on day 1 can only be the leader's.
  proof first_majority_leads(@growers, majority_choice(@growers, 1) else 0, @manager else 0)
  @start_clock(now)
}

fn Season.pass_night(edit self, now: Moment) {
  proved require @harvest is not none

  // A night replaces the manager only by making a majority, as it may by leaving someone quiet.
  claim @manager == old @manager
    or (@stage() is :harvest
      and @manager is some(elected)
      and wins_majority(@growers, @day(), elected))

  edit harvest = @harvest else panic("the harvest has begun")
  harvest.end_day()
  @manager = recount(@manager, @growers, @harvest)
  if @stage() is :settled { @day_ends = none } else { @start_clock(now) }
}

fn clear_finishes(edit growers: List<Grower>) {
  claim growers.size == (old growers).size and every seat, was in old growers {
    growers[seat] == Grower { ..was, has_finished_day: false }
  }

  claim every seat: Int { votes_for(growers, seat) == votes_for(old growers, seat) }
  claim every today: Int, seat: Int {
    wins_majority(growers, today, seat) == wins_majority(old growers, today, seat)
  }

  for edit grower in growers { grower.has_finished_day = false }
}

// A day runs from now, and not from the last one's end, so an outage can't use up the season.
fn Season.start_clock(edit self, now: Moment) { @day_ends = now + 1m * @day_minutes }
