// Who plays in a season, and their joining and leaving.
part of season

const max_growers = 12

// The account that plays a grower.
pub data Member { id: Text, name: Text }

pub data Grower {
  member: Member?,  // It's none once they have left. Their seat stays, since the books refer to it.
  manager_vote: Seat? = none,
  rule_vote: PaymentRule? = none,
  has_finished_day: Bool = false,
  // The day of their last move. The others may know only whether they're quiet.
  moved_on: Size = 0,
}

pub fn Grower.is_playing(self) -> Bool { @member is not none }

// The claims have their own terms for who is still playing, so that one slip can't change both.
spec fn is_playing(growers: [Grower], seat: Int) -> Bool {
  0 <= seat < growers.size and growers[seat].member is not none
}

spec fn count_playing(growers: [Grower]) -> Int {
  growers.count(grower => grower.member is not none)
}

spec fn have_all_left(growers: [Grower]) -> Bool {
  every grower in growers { grower.member is none }
}

pub fn Season.seat_of(self, member_id: Str) -> Seat? {
  @growers.find_where(grower => grower.member is some(member) and member.id == member_id)
}

// The host is whoever has been in the season longest. There's none once everyone has left.
pub fn Season.host(self) -> Seat? { @growers.find_where(grower => grower.is_playing()) }

fn Season.playing_seats(self) -> List<Seat> {
  claim result.size == count_playing(@growers)
  claim every seat in result { is_playing(@growers, seat) }
  claim every seat in 0..@growers.size {
    if is_playing(@growers, seat) { result.has(seat) }
  }

  var seats = List<Seat>()
  for seat, grower in @growers {
    if grower.is_playing() { seats.push(seat) }
  }

  seats
}

// Everyone who has left since the start, at any stage. A harvest's `empty_seats` are just those who
// had left when it began.
fn Season.leavers(self) -> List<Seat> {
  claim every seat: Seat {
    result.has(seat) == (seat < @growers.size and not is_playing(@growers, seat))
  }

  var seats = List<Seat>()
  for seat, grower in @growers {
    if not grower.is_playing() { seats.push(seat) }
  }

  seats
}

// Those who haven't left, in the order of their turns at the beds, if the harvest shares them so.
pub fn Season.queue(self) -> List<Seat>? {
  claim match @harvest?.yard.turns {
    some(turns) =>
      result is some(seats) and seats == turns.filter(seat => is_playing(@growers, seat))
    none => result is none
  }

  turns = try @harvest?.yard.turns
  turns.filter(seat => @growers[seat].is_playing())
}

pub fn Season.join(edit self, take member: Member) {
  if @seat_of(member.id) is not none { fail Refusal.already_joined }
  if @stage() is not :joining { fail Refusal.already_started }
  if @growers.size >= max_growers { fail Refusal.season_full }
  @growers.push(Grower { member })
}

pub fn Season.leave(edit self, seat: Seat, now: Moment) {
  // Once the season has started, their seat stays, without their name or their votes.
  claim if old @stage() is not :joining { @growers[seat] == Grower { member: none } }

  // A manager who leaves during the harvest is out of office at once.
  claim if old @stage() is :harvest { @manager != seat }

  // The penalties are scaled to those who stay, before any night that their leaving brings on.
  claim before Season.end_day_if_all_finished(season, _) {
    playing = count_playing(season.growers)
    if season.harvest is some(harvest) and playing < harvest.yard.growers {
      every id, terms in harvest.cooperative.contracts {
        harvest.cooperative.has_missed(id, harvest.day)
          or terms.penalty_due() == 2 * terms.weight * playing / harvest.yard.growers
      }
    }
  }

  if @stage() is :joining {
    _ = @growers.remove(seat)
    return
  }

  @set_grower(seat, Grower { member: none })
  if @stage() is :settled { return }

  playing = @playing_seats().size
  if edit @harvest is some(harvest) {
    harvest.abandon_farm(seat)
    harvest.scale_penalties(playing)
  }

  if @manager == seat { @manager = @leading_candidate() }
  spec was = self
  @end_day_if_all_finished(now)

  // The end of the day leaves the same grower in the lead.
  prove if was.manager is some(elected) and leads_vote(was.growers, elected) {
    leads_vote(@growers, elected)
  }
}
