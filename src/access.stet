// The ways to reach a season. Each acts for one member, and only on the seasons that they play in.
part of state

// Adds a season whose first grower is the caller, and returns its id.
pub fn State.host(edit self, edit tx: Tx, name: SeasonName, day_minutes: DayMinutes) -> Text {
  id = tx.new_id()
  @seasons.insert(id, Season(name, day_minutes, caller_as_grower(tx)))
  id
}

fn caller_as_grower(tx: Tx) -> Grower {
  account = tx.members.get(tx.user_id) else panic("a signed-in caller has an account")
  Grower { member: tx.user_id, name: account.name }
}

// Deletes a removed member's seasons. The library calls it as that member.
pub fn State.remove_member(edit self, edit tx: Tx, _member_id: Str) {
  for id in @seasons.all_with_key(it => it.member, tx.user_id).keys() { @seasons.remove(id) }
}
