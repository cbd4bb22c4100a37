// The terms that the claims about the manager use, and their lemmas. None of this runs, and the
// terms share nothing with office.stet, so that one slip can't change both.
part of season

spec fn votes_for(growers: [Grower], seat: Int) -> Int {
  growers.count(grower => grower.member is not none and grower.manager_vote == seat)
}

spec fn leads_vote(growers: [Grower], seat: Int) -> Bool {
  is_playing(growers, seat) and every other in 0..growers.size {
    if is_playing(growers, other) { votes_for(growers, other) <= votes_for(growers, seat) }
  }
}

// Whether they're playing, and fewer than three whole days have passed since the day of their last
// move.
pub spec fn is_counted(grower: Grower, today: Int) -> Bool {
  grower.member is not none and today - 1 - grower.moved_on < 3
}

spec fn counted_votes_for(growers: [Grower], today: Int, seat: Int) -> Int {
  growers.count(grower => is_counted(grower, today) and grower.manager_vote == seat)
}

// Whether they have the votes of more than half of those who are playing and not quiet.
spec fn wins_majority(growers: [Grower], today: Int, seat: Int) -> Bool {
  is_playing(growers, seat)
    and 2 * counted_votes_for(growers, today, seat)
      > growers.count(grower => is_counted(grower, today))
}

// Whether the harvest had no manager yet, or theirs has now left.
spec fn is_vacant(was: Season, growers: [Grower]) -> Bool {
  was.harvest is none or if was.manager is some(seat) { not is_playing(growers, seat) }
}

pub proof fn a_majority_is_in_office(season: Season, seat: Seat) {
  require season.stage() is :harvest and wins_majority(season.growers, season.day(), seat)
  claim season.manager == seat
}

// Nobody is quiet on day 1, so a majority then is the one that led the assembly's vote.
proof fn first_majority_leads(growers: [Grower], elected: Int, leader: Int) {
  claim if wins_majority(growers, 1, elected) and leads_vote(growers, leader) { elected == leader }

  if elected != leader { votes_are_cast_once(growers, 1, elected, leader) }
}

proof fn votes_are_cast_once(growers: [Grower], today: Int, one: Int, other: Int) {
  require one != other
  claim counted_votes_for(growers, today, one) + counted_votes_for(growers, today, other)
    <= growers.count(grower => is_counted(grower, today))
}

proof fn each_manager_vote_counts(growers: [Grower], seat: Seat) {
  claim growers
      .filter(grower => grower.is_playing())
      .filter_map(grower => grower.manager_vote)
      .count_of(seat)
    == votes_for(growers, seat)
}
