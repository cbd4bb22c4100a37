// What the tests that play a season without a server share.
import ./beds { BedRule }
import ./harvest { Harvest }
import ./season { Member, Season }
import ./units { Seat }
import ./yard { Batch }

// When each of these seasons starts. Their days last an hour.
pub const noon = Moment.epoch() + 12h

pub type Seats = Int where 2 <= it <= 12

const names: [Str] = ["ann", "bo", "cy", "di", "ed", "flo", "gil", "hal", "ida", "jo", "kit", "lu"]

// A member's id is their name.
pub fn member(name: Str) -> Member { Member { id: name, name } }

pub fn member_in(seat: Seat) -> Member { member(names[seat]) }

// A season that hasn't started, with Ann in seat 0, Bo in seat 1, Cy in seat 2 and so on.
pub fn gathered(seats: Size, seed: u64 = 1, beds: BedRule = :first_come) -> Season {
  var season = Season("Huila", 60, "code", seed, member_in(0), beds)
  for seat in 1..seats { season.join(member_in(seat)) }
  season
}

pub fn in_assembly(seats: Size, seed: u64 = 1, beds: BedRule = :first_come) -> Season {
  var season = gathered(seats, seed, beds)
  season.start(0, noon)
  season
}

// A season on day 1. Nobody has voted, so Ann manages it.
pub fn begun(seats: Size, seed: u64 = 1, beds: BedRule = :first_come) -> Season {
  var season = in_assembly(seats, seed, beds)
  run_out_day(edit season)
  season
}

pub fn run_out_day(edit season: Season) {
  season.keep_time(season.day_ends else panic("the season is running"))
}

pub fn harvest_of(season: Season) -> read Harvest { season.harvest else panic("it has begun") }

pub fn batches(season: Season) -> List<Batch> { season.harvest?.yard.batches else [] }
