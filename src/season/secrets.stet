// That the manager's office gives no secret away, for privacy.stet's proofs. None of this runs.
part of season

// The majority tells nothing of when anyone last moved, beyond who is quiet.
pub proof fn majority_keeps_secrets(a: Season, b: Season) {
  claim if a.stage() == b.stage()
      and a.day() == b.day()
      and growers_look_alike(a.growers, b.growers, a.day()) {
    majority_choice(a.growers, day_under_way(a.harvest))
      == majority_choice(b.growers, day_under_way(b.harvest))
  }

  if growers_look_alike(a.growers, b.growers, a.day()) {
    same_votes(
      a.growers,
      b.growers,
      a.day(),
      majority_choice(a.growers, day_under_way(a.harvest)) else 0,
    )
    same_votes(
      a.growers,
      b.growers,
      a.day(),
      majority_choice(b.growers, day_under_way(b.harvest)) else 0,
    )
  }
}

proof fn same_votes(a: [Grower], b: [Grower], today: Int, seat: Int) {
  require growers_look_alike(a, b, today)
  claim wins_majority(a, today, seat) == wins_majority(b, today, seat)
}
