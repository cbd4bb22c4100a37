// Who is the manager. Two functions decide that:
// - `leading_candidate` fills an empty office, as the assembly ends or when the manager leaves.
// - `recount` lets a majority take it over, after each change to a grower and after each night.
part of season

// Whoever has the most votes, counting quiet growers' too. There's none once everyone has left.
fn Season.leading_candidate(self) -> Seat? {
  claim match result {
    some(leader) => leads_vote(@growers, leader)
    none => have_all_left(@growers)
  }

  voting.winner(@playing_seats(), @manager_votes())
}

fn Season.manager_votes(self) -> List<Seat> {
  claim every seat: Seat { result.count_of(seat) == votes_for(@growers, seat) } by {
    each_manager_vote_counts(@growers, seat)
  }

  @growers.filter(grower => grower.is_playing()).filter_map(grower => grower.manager_vote)
}

// The manager once the votes have been counted again. It isn't a method, since a season whose
// recount is due breaks its own claim, and can't be passed to one.
fn recount(manager: Seat?, growers: [Grower], harvest: Harvest?) -> Seat? {
  majority_choice(growers, day_under_way(harvest)) else manager
}

// The grower who has the votes of more than half of those who are playing and not quiet.
fn majority_choice(growers: [Grower], harvest_day: Day?) -> Seat? {
  claim every seat: Seat {
    (result == seat) == (harvest_day is some(today) and wins_majority(growers, today, seat))
  } by {
    if result is some(elected) and harvest_day is some(today) and elected != seat {
      votes_are_cast_once(growers, today, elected, seat)
    }
  }

  today = try harvest_day
  voters = growers.count(voter => voter.has_a_say_on(today))
  for seat, candidate in growers {
    votes = growers.count(voter => voter.has_a_say_on(today) and voter.manager_vote == seat)
    if candidate.is_playing() and votes > voters / 2 { return seat }
  }

  none
}

// It's none outside the harvest.
fn day_under_way(harvest: Harvest?) -> Day? {
  if harvest is some(begun) and not begun.is_settled() { begun.day } else { none }
}

// A grower is quiet once this many harvest days running have ended with no move of theirs.
const days_until_quiet = 3

fn Grower.has_a_say_on(self, today: Day) -> Bool {
  @is_playing() and today <= @moved_on + days_until_quiet
}

// A quiet grower is left out of the majority that replaces a manager.
pub fn Season.is_quiet(self, seat: Seat) -> Bool {
  claim result
    == (@stage() is :harvest
      and is_playing(@growers, seat)
      and not is_counted(@growers[seat], @day()))

  grower = @growers[seat]
  day_under_way(@harvest) is some(today) and grower.is_playing() and not grower.has_a_say_on(today)
}

// Any change to a grower may make a majority, which takes effect at once.
fn Season.set_grower(edit self, seat: Seat, take grower: Grower) {
  @growers[seat] = grower
  @manager = recount(@manager, @growers, @harvest)
}

pub fn Season.vote_for_manager(edit self, voter: Seat, candidate: Seat) {
  claim if succeeds {
    @growers == (old @growers).with_item_at(voter, Grower {
      ..old @growers[voter],
      manager_vote: candidate,
      moved_on: @day(),
    })
  }

  @check_running()
  if not @playing_seats().has(candidate) { fail Refusal.no_such_grower }
  @set_grower(voter, Grower { ..@growers[voter], manager_vote: candidate, moved_on: @day() })
}

fn Season.record_move(edit self, seat: Seat) {
  @set_grower(seat, Grower { ..@growers[seat], moved_on: @day() })
}
