// One game: who plays in it, what they have voted for, and whose move it may be.
import server/store
import ./refusal { Refusal }

pub const max_growers = 12

pub type SeasonName = Text where 1 <= it.char_count() <= 80

// How long a day may last in real time, up to a week.
pub type DayMinutes = Int where 1 <= it <= 10_080

// A grower's position in the season's list of them.
pub type Seat = Size

// The account that plays a grower.
pub data Member { id: Text, name: Text }

pub data Grower { member: Member }

pub type Season {
  pub readonly name: SeasonName,
  pub readonly day_minutes: DayMinutes,
  pub readonly invitation: Text,  // The code that lets someone join.
  pub readonly growers: List<Grower>,
}

pub Season is store.Row

pub fn Season.new(
  name: SeasonName,
  day_minutes: DayMinutes,
  invitation: Str,
  take host: Member,
) -> Season {
  Season { name, day_minutes, invitation, growers: [Grower { member: host }] }
}

pub fn Season.seat_of(self, member_id: Str) -> Seat? {
  @growers.find_where(grower => grower.member.id == member_id)
}

// The host is whoever has been in the season longest. There's none once everyone has left.
pub fn Season.host(self) -> Seat? {
  if @growers.is_empty() { none } else { 0 }
}

pub fn Season.join(edit self, take member: Member) {
  if @seat_of(member.id) is not none { fail Refusal.already_joined }
  if @growers.size >= max_growers { fail Refusal.season_full }
  @growers.push(Grower { member })
}

pub fn Season.leave(edit self, seat: Seat) { _ = @growers.remove(seat) }
