// One game: who plays in it, what they have voted for, and when its days end.
import server/store
import ./beds { BedRule }
import ./cooperative { LotId }
import ./harvest { FarmMove, Harvest, ManagerMove }
import ./privacy { growers_look_alike }
import ./refusal { Refusal }
import ./settlement { PaymentRule }
import ./units { Day, Seat }
import ./voting

const min_growers = 2
const max_growers = 12

// A grower is quiet once this many harvest days running have ended with no move of theirs.
const days_until_quiet = 3

pub type SeasonName = Text where 1 <= it.char_count() <= 80

// A season that's already saved may have a name that a new one can't.
pub type NewSeasonName = SeasonName
  where not it.is_blank() and not it.has_controls(),
    "can't be only white space, or have a control character"

// How long a day may last in real time, up to a week.
pub type DayMinutes = Int where 1 <= it <= 10_080

pub type Stage = joining | assembly | harvest | settled

// The account that plays a grower.
pub data Member { id: Text, name: Text }

pub data Grower {
  member: Member?,  // It's none once they have left. Their seat stays, since the books refer to it.
  manager_vote: Seat? = none,
  rule_vote: PaymentRule? = none,
  has_finished_day: Bool = false,
  // The day of their last move. The others may know only whether they're quiet.
  moved_on: Size = 0,
}

fn Grower.has_a_say_on(self, today: Day) -> Bool {
  @member is not none and today <= @moved_on + days_until_quiet
}

pub type Season {
  pub readonly name: SeasonName,
  pub readonly day_minutes: DayMinutes,
  pub readonly beds: BedRule = :first_come,
  pub readonly invitation: Text,  // The code that lets someone join.
  pub readonly growers: List<Grower>,
  pub readonly day_ends: Moment? = none,  // It's set from the start until the settlement.
  pub readonly manager: Seat? = none,
  pub readonly harvest: Harvest? = none,
  seed: u64,  // It's private, since it foretells the harvest.
}
  // During the harvest, whoever has a majority is the manager.
  // allow(slow-guard): a season has at most 12 seats.
  claim if majority_choice(@growers, day_under_way(@harvest)) is some(elected) {
    @manager == elected
  }
  // Only a majority, before or after any night that passes, replaces a manager who is still
  // playing. Any other new manager is still playing, and nobody who is has more votes.
  claim every method {
    @manager == old @manager or match @manager {
      some(elected) => wins_majority(@growers, old @day(), elected)
        or wins_majority(@growers, @day(), elected)
        or (leads_vote(@growers, elected) and is_vacant(old self, @growers))
      none => every grower in @growers { grower.member is none }
    }
  }
  claim every method { keeps_results(old @harvest, @harvest) }
  claim every method { @beds == old @beds }

pub Season is store.Row {
  version = 2

  fn upgrade(take old: SeasonV1) -> Season {
    growers = old.growers.map(grower => Grower { ..grower, moved_on: old.harvest?.day else 0 })
    var harvest = old.harvest
    if edit harvest is some(begun) {
      begun.scale_penalties(growers.count(grower => grower.member is not none))
    }

    Season {
      name: old.name,
      day_minutes: old.day_minutes,
      beds: old.beds,
      invitation: old.invitation,
      growers,
      day_ends: old.day_ends,
      manager: majority_choice(growers, day_under_way(harvest)) else old.manager,
      harvest,
      seed: old.seed,
    }
  }
}

// A season as it was saved when moves weren't recorded, a majority took effect overnight, and
// penalties took no account of leavers.
data SeasonV1 {
  name: SeasonName,
  day_minutes: DayMinutes,
  beds: BedRule = :first_come,
  invitation: Text,
  growers: List<Grower>,
  day_ends: Moment? = none,
  manager: Seat? = none,
  harvest: Harvest? = none,
  seed: u64,
}

pub SeasonV1 is store.Row

// A harvest keeps its payment rule, and once it's settled, nothing in it changes.
pub spec fn keeps_results(before: Harvest?, after: Harvest?) -> Bool {
  was = before else return true
  after is some(now) and now.rule == was.rule and (not was.is_settled() or identical(now, was))
}

spec fn is_playing(growers: [Grower], seat: Int) -> Bool {
  0 <= seat < growers.size and growers[seat].member is not none
}

spec fn votes_for(growers: [Grower], seat: Int) -> Int {
  growers.count(grower => grower.member is not none and grower.manager_vote == seat)
}

spec fn leads_vote(growers: [Grower], seat: Int) -> Bool {
  is_playing(growers, seat) and every other in 0..growers.size {
    if is_playing(growers, other) { votes_for(growers, other) <= votes_for(growers, seat) }
  }
}

// Whether they're playing, and fewer than three whole days have passed since the day of their last
// move.
pub spec fn is_counted(grower: Grower, today: Int) -> Bool {
  grower.member is not none and today - 1 - grower.moved_on < 3
}

spec fn counted_votes_for(growers: [Grower], today: Int, seat: Int) -> Int {
  growers.count(grower => is_counted(grower, today) and grower.manager_vote == seat)
}

// Whether they have the votes of more than half of those who are playing and not quiet.
spec fn wins_majority(growers: [Grower], today: Int, seat: Int) -> Bool {
  is_playing(growers, seat)
    and 2 * counted_votes_for(growers, today, seat)
      > growers.count(grower => is_counted(grower, today))
}

pub proof fn a_majority_is_in_office(season: Season, seat: Seat) {
  require season.stage() is :harvest and wins_majority(season.growers, season.day(), seat)
  claim season.manager == seat
}

// Nobody is quiet on day 1, so a majority then is the one that led the assembly's vote.
proof fn first_majority_leads(growers: [Grower], elected: Int, leader: Int) {
  claim if wins_majority(growers, 1, elected) and leads_vote(growers, leader) { elected == leader }

  if elected != leader { votes_are_cast_once(growers, 1, elected, leader) }
}

proof fn votes_are_cast_once(growers: [Grower], today: Int, one: Int, other: Int) {
  require one != other
  claim counted_votes_for(growers, today, one) + counted_votes_for(growers, today, other)
    <= growers.count(grower => is_counted(grower, today))
}

// Whether the harvest had no manager yet, or theirs has now left.
spec fn is_vacant(was: Season, growers: [Grower]) -> Bool {
  was.harvest is none or if was.manager is some(seat) { not is_playing(growers, seat) }
}

pub fn Season.new(
  name: NewSeasonName,
  day_minutes: DayMinutes,
  invitation: Str,
  seed: u64,
  take host: Member,
  beds: BedRule = :first_come,
) -> Season {
  Season { name, day_minutes, beds, invitation, seed, growers: [Grower { member: host }] }
}

pub fn Season.stage(self) -> Stage {
  match @harvest {
    none => if @day_ends is none { :joining } else { :assembly }
    some(harvest) => if harvest.is_settled() { :settled } else { :harvest }
  }
}

pub fn Season.day(self) -> Int { @harvest?.day else 0 }

// This counts the assembly's day too.
pub fn Season.days_ended(self) -> Int {
  @day() + if @stage() is :settled { 1 } else { 0 }
}

pub fn Season.seat_of(self, member_id: Str) -> Seat? {
  @growers.find_where(grower => grower.member is some(member) and member.id == member_id)
}

// A quiet grower is left out of the majority that replaces a manager.
pub fn Season.is_quiet(self, seat: Seat) -> Bool {
  claim result
    == (@stage() is :harvest
      and is_playing(@growers, seat)
      and not is_counted(@growers[seat], @day()))

  grower = @growers[seat]
  day_under_way(@harvest) is some(today)
    and grower.member is not none
    and not grower.has_a_say_on(today)
}

// The seats of those who haven't left.
fn Season.present(self) -> List<Seat> {
  claim result.size == @growers.count(grower => grower.member is not none)
  claim every seat in result { is_playing(@growers, seat) }
  claim every seat in 0..@growers.size {
    if is_playing(@growers, seat) { result.has(seat) }
  }

  var seats = List<Seat>()
  for seat, grower in @growers {
    if grower.member is not none { seats.push(seat) }
  }

  seats
}

fn Season.empty_seats(self) -> List<Seat> {
  claim every seat: Seat {
    result.has(seat) == (seat < @growers.size and not is_playing(@growers, seat))
  }

  var seats = List<Seat>()
  for seat, grower in @growers {
    if grower.member is none { seats.push(seat) }
  }

  seats
}

// Those who haven't left, in the order of their turns at the beds, if the harvest shares them so.
pub fn Season.queue(self) -> List<Seat>? {
  claim match @harvest?.yard.turns {
    some(turns) =>
      result is some(seats) and seats == turns.filter(seat => is_playing(@growers, seat))
    none => result is none
  }

  turns = try @harvest?.yard.turns
  turns.filter(seat => @growers[seat].member is not none)
}

// The host is whoever has been in the season longest. There's none once everyone has left.
pub fn Season.host(self) -> Seat? { @growers.find_where(grower => grower.member is not none) }

pub fn Season.join(edit self, take member: Member) {
  if @seat_of(member.id) is not none { fail Refusal.already_joined }
  if @stage() is not :joining { fail Refusal.already_started }
  if @growers.size >= max_growers { fail Refusal.season_full }
  @growers.push(Grower { member })
}

pub fn Season.leave(edit self, seat: Seat, now: Moment) {
  // Once the season has started, their seat stays, without their name or their votes.
  claim if old @stage() is not :joining { @growers[seat] == Grower { member: none } }

  // A manager who leaves during the harvest is out of office at once.
  claim if old @stage() is :harvest { @manager != seat }

  // The penalties are scaled to those who stay, before any night that their leaving brings on.
  claim before Season.end_day_if_all_finished(season, _) {
    playing = season.growers.count(grower => grower.member is not none)
    if season.harvest is some(harvest) and playing < harvest.yard.growers {
      every id, terms in harvest.cooperative.contracts {
        harvest.cooperative.has_missed(id, harvest.day)
          or terms.penalty_due() == 2 * terms.weight * playing / harvest.yard.growers
      }
    }
  }

  if @stage() is :joining {
    _ = @growers.remove(seat)
    return
  }

  @set_grower(seat, Grower { member: none })
  if @stage() is :settled { return }

  playing = @present().size
  if edit @harvest is some(harvest) {
    harvest.abandon_farm(seat)
    harvest.scale_penalties(playing)
  }

  if @manager == seat { @manager = @leading_candidate() }
  @end_day_if_all_finished(now)
}

// Closes the season to newcomers, and opens the assembly.
pub fn Season.start(edit self, by: Seat, now: Moment) {
  if @host() != by { fail Refusal.not_host }
  if @stage() is not :joining { fail Refusal.already_started }
  if @growers.size < min_growers { fail Refusal.too_few_growers }
  @start_clock(now)
}

fn Season.check_running(self) {
  match @stage() {
    :joining => fail Refusal.not_started
    :assembly | :harvest => {}
    :settled => fail Refusal.season_over
  }
}

pub fn Season.vote_for_manager(edit self, voter: Seat, candidate: Seat) {
  claim if succeeds {
    @growers == (old @growers).with_item_at(voter, Grower {
      ..old @growers[voter],
      manager_vote: candidate,
      moved_on: @day(),
    })
  }

  @check_running()
  if not @present().has(candidate) { fail Refusal.no_such_grower }
  @set_grower(voter, Grower { ..@growers[voter], manager_vote: candidate, moved_on: @day() })
}

pub fn Season.vote_for_rule(edit self, voter: Seat, rule: PaymentRule) {
  claim succeeds == (old @stage() is :assembly)
  claim if succeeds {
    @growers
      == (old @growers).with_item_at(voter, Grower { ..old @growers[voter], rule_vote: rule })
  }

  @check_running()
  if @stage() is not :assembly { fail Refusal.rule_decided }
  @growers[voter].rule_vote = rule
}

fn Season.manager_votes(self) -> List<Seat> {
  claim every seat: Seat { result.count_of(seat) == votes_for(@growers, seat) } by {
    each_manager_vote_counts(@growers, seat)
  }

  @growers.filter(grower => grower.member is not none).filter_map(grower => grower.manager_vote)
}

proof fn each_manager_vote_counts(growers: [Grower], seat: Seat) {
  claim growers
      .filter(grower => grower.member is not none)
      .filter_map(grower => grower.manager_vote)
      .count_of(seat)
    == votes_for(growers, seat)
}

// Any change to a grower may make a majority, which takes effect at once.
fn Season.set_grower(edit self, seat: Seat, take grower: Grower) {
  @growers[seat] = grower
  @manager = majority_choice(@growers, day_under_way(@harvest)) else @manager
}

// It's none outside the harvest.
fn day_under_way(harvest: Harvest?) -> Day? {
  if harvest is some(begun) and not begun.is_settled() { begun.day } else { none }
}

// The grower who has the votes of more than half of those who are playing and not quiet.
fn majority_choice(growers: [Grower], harvest_day: Day?) -> Seat? {
  claim every seat: Seat {
    (result == seat) == (harvest_day is some(today) and wins_majority(growers, today, seat))
  } by {
    if result is some(elected) and harvest_day is some(today) and elected != seat {
      votes_are_cast_once(growers, today, elected, seat)
    }
  }

  today = try harvest_day
  voters = growers.count(voter => voter.has_a_say_on(today))
  for seat, candidate in growers {
    votes = growers.count(voter => voter.has_a_say_on(today) and voter.manager_vote == seat)
    if candidate.member is not none and votes > voters / 2 { return seat }
  }

  none
}

// The majority tells nothing of when anyone last moved, beyond who is quiet.
pub proof fn majority_keeps_secrets(a: Season, b: Season) {
  claim if a.stage() == b.stage()
      and a.day() == b.day()
      and growers_look_alike(a.growers, b.growers, a.day()) {
    majority_choice(a.growers, day_under_way(a.harvest))
      == majority_choice(b.growers, day_under_way(b.harvest))
  }

  if growers_look_alike(a.growers, b.growers, a.day()) {
    same_votes(
      a.growers,
      b.growers,
      a.day(),
      majority_choice(a.growers, day_under_way(a.harvest)) else 0,
    )
    same_votes(
      a.growers,
      b.growers,
      a.day(),
      majority_choice(b.growers, day_under_way(b.harvest)) else 0,
    )
  }
}

proof fn same_votes(a: [Grower], b: [Grower], today: Int, seat: Int) {
  require growers_look_alike(a, b, today)
  claim wins_majority(a, today, seat) == wins_majority(b, today, seat)
}

fn Season.leading_candidate(self) -> Seat? {
  claim match result {
    some(leader) => leads_vote(@growers, leader)
    none => every grower in @growers { grower.member is none }
  }

  voting.winner(@present(), @manager_votes())
}

fn Season.leading_rule(self) -> PaymentRule {
  claim every other: PaymentRule {
    @growers.count(grower => grower.rule_vote == other)
      <= @growers.count(grower => grower.rule_vote == result)
  }

  votes = @growers.filter_map(grower => grower.rule_vote)
  prove every rule: PaymentRule {
    votes.count_of(rule) == @growers.count(grower => grower.rule_vote == rule)
  } by {
    each_vote_counts(@growers, rule)
  }

  voting.winner(PaymentRule.all, votes) else panic("there are rules to choose from")
}

proof fn each_vote_counts(growers: [Grower], rule: PaymentRule) {
  claim growers.filter_map(grower => grower.rule_vote).count_of(rule)
    == growers.count(grower => grower.rule_vote == rule)
}

// Whether just that grower has changed, and only by having moved today.
spec fn has_moved(was: Season, now: Season, seat: Seat) -> Bool {
  now.growers == was.growers.with_item_at(seat, Grower { ..was.growers[seat], moved_on: was.day() })
}

fn Season.record_move(edit self, seat: Seat) {
  @set_grower(seat, Grower { ..@growers[seat], moved_on: @day() })
}

pub fn Season.work(edit self, grower: Seat, move: FarmMove) {
  claim before Harvest.work(_, worker, _) { worker == grower }
  claim if succeeds { has_moved(old self, self, grower) } else { @growers == old @growers }

  @check_running()
  edit harvest = @harvest else fail Refusal.no_harvest_yet
  harvest.work(grower, move)
  @record_move(grower)
}

pub fn Season.manage(edit self, by: Seat, move: ManagerMove) -> LotId {
  claim if old @manager != by { fails and identical(self, old self) }
  claim if old (@manager == by and @stage() is :harvest) { Harvest.manage called }
  claim if succeeds { has_moved(old self, self, by) } else { @growers == old @growers }

  @check_running()
  edit harvest = @harvest else fail Refusal.no_harvest_yet
  if @manager != by { fail Refusal.not_manager }
  lot = harvest.manage(move)
  @record_move(by)
  lot
}

// The grower names the day, so that a late or repeated request can't finish the next one too.
pub fn Season.finish_day(edit self, seat: Seat, day: Int, now: Moment) {
  // While someone else is still at work, it only marks this grower as finished.
  claim if succeeds and old is_waiting_for_others(@growers, seat) {
    @growers == (old @growers).with_item_at(seat, Grower {
      ..old @growers[seat],
      has_finished_day: true,
      moved_on: day,
    }) and identical(@harvest, old @harvest)
  }

  @check_running()
  if day != @day() { fail Refusal.wrong_day }
  @set_grower(seat, Grower { ..@growers[seat], has_finished_day: true, moved_on: day })
  @end_day_if_all_finished(now)
}

spec fn is_waiting_for_others(growers: [Grower], seat: Int) -> Bool {
  any other in 0..growers.size {
    other != seat and is_playing(growers, other) and not growers[other].has_finished_day
  }
}

pub fn Season.is_day_overdue(self, now: Moment) -> Bool { @day_ends is some(ends) and ends <= now }

// Ends the day if its time has run out.
pub fn Season.keep_time(edit self, now: Moment) {
  claim if not old @is_day_overdue(now) { identical(self, old self) }

  if @is_day_overdue(now) { @end_day(now) }
}

fn Season.end_day_if_all_finished(edit self, now: Moment) {
  if @growers.all(grower => grower.has_finished_day or grower.member is none) { @end_day(now) }
}

fn Season.end_day(edit self, now: Moment) {
  // No day ends on someone who still has time and hasn't finished it.
  proved require (@day_ends is some(ends) and ends <= now)
    or every grower in @growers { grower.has_finished_day or grower.member is none }

  // No day is skipped.
  claim if old @stage() is not :settled { @days_ended() == old @days_ended() + 1 }

  // Everyone keeps their seat and their votes, and has the new day still to finish.
  claim @growers.size == (old @growers).size and every seat, was in old @growers {
    @growers[seat] == Grower { ..was, has_finished_day: false }
  }

  // The assembly elects a manager. After that, a night replaces them only by making a majority.
  claim if old @harvest is none {
    match @manager {
      some(elected) => leads_vote(old @growers, elected)
      none => every grower in old @growers { grower.member is none }
    }
  } else {
    @manager == old @manager
      or (@stage() is :harvest
        and @manager is some(elected)
        and wins_majority(@growers, @day(), elected))
  }

  // The harvest begins under a rule that no other beat in the vote.
  claim if old @harvest is none {
    @harvest is some(begun) and every other: PaymentRule {
      (old @growers).count(grower => grower.rule_vote == other)
        <= (old @growers).count(grower => grower.rule_vote == begun.rule)
    }
  }

  // Its contracts and its beds are for those who begin it, however many seats there are.
  claim if old @harvest is none {
    @harvest is some(begun)
      and begun.is_sized_for((old @growers).count(grower => grower.member is not none))
  }

  // They're given out as the season's page says.
  claim if old @harvest is none { @harvest?.yard.bed_rule() == @beds }

  // Just those who have left by then are out of its settlement.
  claim if old @harvest is none {
    @harvest is some(begun)
      and begun.farms.size == @growers.size
      and every seat, grower in old @growers {
        begun.empty_seats.has(seat) == (grower.member is none)
      }
  }

  if edit @harvest is some(harvest) {
    harvest.end_day()
  } else {
    @manager = @leading_candidate()
    prove settlement.growers_in(@growers.size, @empty_seats())
      == @growers.count(grower => grower.member is not none)
    @harvest = Harvest(@leading_rule(), @growers.size, @seed, @empty_seats(), @beds)
  }

  clear_finishes(edit @growers)

  // The night may have left some growers quiet.
  proof first_majority_leads(@growers, majority_choice(@growers, 1) else 0, @manager else 0)
  @manager = majority_choice(@growers, day_under_way(@harvest)) else @manager
  if @stage() is :settled { @day_ends = none } else { @start_clock(now) }
}

fn clear_finishes(edit growers: List<Grower>) {
  claim growers.size == (old growers).size and every seat, was in old growers {
    growers[seat] == Grower { ..was, has_finished_day: false }
  }

  claim every seat: Int { votes_for(growers, seat) == votes_for(old growers, seat) }
  claim every today: Int, seat: Int {
    wins_majority(growers, today, seat) == wins_majority(old growers, today, seat)
  }

  for edit grower in growers { grower.has_finished_day = false }
}

// A day runs from now, and not from the last one's end, so an outage can't use up the season.
fn Season.start_clock(edit self, now: Moment) { @day_ends = now + 1m * @day_minutes }
