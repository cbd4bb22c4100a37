// Who holds the manager's office through whole seasons, in which growers vote, fall silent, come
// back and leave. The model is written from README.md, and shares no code with the season.
import random { Rng }
import ../sample_seasons { Seats, in_assembly, noon, run_out_day }
import ../season { Season }
import ../units { Seat }

data Player {
  has_left: Bool = false,
  vote: Seat? = none,
  has_finished: Bool = false,
  has_moved: Bool = false,
  silent_days: Int = 0,  // how many harvest days running have ended with no move of theirs
}

// Day 29 is after the settlement.
type Model { players: List<Player>, day: Int = 0, manager: Seat? = none }

fn Model.playing(self) -> List<Seat> {
  seats: List<Seat> = List.filled_by(@players.size, seat => seat)
  seats.filter(seat => not @players[seat].has_left)
}

fn Model.quiet(self) -> List<Seat> {
  @playing().filter(seat => @day <= 28 and @players[seat].silent_days >= 3)
}

fn Model.most_voted(self) -> Seat? {
  @playing().max_by(seat => (@players.count(player => player.vote == seat), -seat))
}

fn Model.count_votes(edit self) {
  if @day is 0 | 29 { return }
  voters = @playing().filter(seat => not @quiet().has(seat))
  for seat in @playing() {
    if 2 * voters.count(voter => @players[voter].vote == seat) > voters.size { @manager = seat }
  }
}

fn Model.end_day(edit self) {
  if @day == 0 { @manager = @most_voted() }
  for edit player in @players {
    if @day > 0 and not player.has_moved { player.silent_days += 1 }
    player.has_moved = false
    player.has_finished = false
  }

  @day += 1
  @count_votes()
}

fn Model.moved(edit self, seat: Seat) {
  @players[seat].has_moved = true
  @players[seat].silent_days = 0
  @count_votes()
}

fn Model.leave(edit self, seat: Seat) {
  @players[seat] = Player { has_left: true }
  if @manager == seat { @manager = @most_voted() }
  @count_votes()
}

// One grower does one thing in both, which may be refused.
fn act(edit season: Season, edit model: Model, seat: Seat, edit rng: Rng) {
  playing = model.playing()
  match rng.below(12) {
    0..=3 => {
      // There are few candidates, so that majorities are common.
      candidate = playing[rng.below(min(playing.size, 3))]
      season.vote_for_manager(seat, candidate)
      model.players[seat].vote = candidate
      model.moved(seat)
    }
    4..=6 => {
      season.finish_day(seat, model.day, noon)
      model.players[seat].has_finished = true
      model.moved(seat)
    }
    7 | 8 if 1 <= model.day <= 27 => {
      season.work(seat, :schedule(27, none))
      model.moved(seat)
    }
    9 if playing.size > 1 and rng.below(4) == 0 => {
      season.leave(seat, noon)
      model.leave(seat)
    }
    else => {
      expect season.work(seat, :deliver(1)) fails _
      expect season.finish_day(seat, model.day + 1, noon) fails :wrong_day
      expect season.vote_for_manager(seat, 12) fails :no_such_grower
      expect season.manage(seat, :mix([], none)) fails _
    }
  }

  if model.playing().all(other => model.players[other].has_finished) { model.end_day() }
}

fn compare(season: Season, model: Model) {
  expect (season.days_ended(), season.manager) == (model.day, model.manager)
  for seat in 0..model.players.size { expect season.is_quiet(seat) == model.quiet().has(seat) }
}

test "whoever votes, stops playing, comes back or leaves, the manager and the quiet are the model's" (
  seed: u64,
  seats: Seats,
) {
  var season = in_assembly(seats, seed)
  var rng = random.new(seed), model = Model { players: List.filled(seats, Player {}) }
  while model.day <= 28 {
    // A grower acts about every other day, so three silent ones in a row are common.
    if rng.below(seats + 2) < 2 {
      run_out_day(edit season)
      model.end_day()
    } else {
      playing = model.playing()
      act(edit season, edit model, playing[rng.below(playing.size)], edit rng)
    }

    compare(season, model)
  }
}
