// One game: who plays in it, what they have voted for, and whose move it may be.
import server/store

pub type SeasonName = Text where 1 <= it.char_count() <= 80

// How long a day may last in real time, up to a week.
pub type DayMinutes = Int where 1 <= it <= 10_080

// `member` is the id of the grower's account.
pub data Grower { member: Text, name: Text }

pub type Season {
  pub readonly name: SeasonName,
  pub readonly day_minutes: DayMinutes,
  pub readonly growers: List<Grower>,
}

pub Season is store.Row

pub fn Season.new(name: SeasonName, day_minutes: DayMinutes, take host: Grower) -> Season {
  Season { name, day_minutes, growers: [host] }
}

pub fn Season.has_member(self, member: Str) -> Bool {
  @growers.any(grower => grower.member == member)
}
