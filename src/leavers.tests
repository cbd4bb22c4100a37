// Whole seasons, in which anyone may leave at any stage.
import ./cooperative_routes { charged_penalties, shown_penalties }
import ./farm { Picking }
import ./sample_seasons { Seats, harvest_of, in_assembly, member_in, noon, run_out_day }
import ./season { Season }
import ./units { Day, Seat }

// When a grower leaves, if they do.
type Stay = throughout | until_assembly | until_day(Day) | until_settled

// The assembly is day 0, and day 29 is after the settlement.
fn Stay.last_day(self) -> Int {
  match self {
    :until_assembly => 0
    :until_day(day) => day
    :until_settled => 29
    :throughout => 30
  }
}

// A season that everyone leaves is deleted, so one grower stays throughout.
fn with_stayer(drawn: [Stay], stayer: Seat) -> List<Stay> {
  var stays = copy drawn
  stays[stayer] = :throughout
  stays
}

// Those who stay finish the day first, unless it's left to the clock, so a leaver may end it.
fn play_day(edit season: Season, day: Int, stays: [Stay], is_by_clock: Bool) {
  for seat, stay in stays {
    if day <= 28 and not is_by_clock and stay.last_day() > day {
      season.finish_day(seat, day, noon)
    }
  }

  for seat, stay in stays {
    if stay.last_day() == day { season.leave(seat, noon) }
  }

  if day <= 28 and is_by_clock { run_out_day(edit season) }
}

// Has the grower pick on day 5, and dry and deliver that batch.
fn deliver_a_batch(edit season: Season, seat: Seat) {
  match season.day() {
    5 => season.work(seat, :schedule(5, Picking { plot: :low, method: :strip, pickers: 4 }))
    6 => season.work(seat, :move_batch(5, :dryer))
    8 => season.work(seat, :deliver(5))
    else => {}
  }
}

test "whoever leaves, and whenever, a harvest and its books are for just those who began it" (
  seed: u64,
  seats: Seats,
  drawn: [Stay; 12],
  stayer: u8,
  is_by_clock: Bool,
  delivers: Bool,
) {
  stays = with_stayer(drawn[..seats], Int(stayer) % seats)
  var season = in_assembly(seats, seed)
  for day in 0..=29 {
    if delivers { deliver_a_batch(edit season, Int(stayer) % seats) }
    play_day(edit season, day, stays, is_by_clock)
  }

  for seat, stay in stays {
    if stay is :throughout { expect season.seat_of(member_in(seat).id) == seat }
  }

  began = stays.count(stay => stay is not :until_assembly)
  harvest = harvest_of(season)
  claim harvest.is_sized_for(began)

  books = harvest.cooperative
  (net, payouts) = (books.sales() - books.costs.total(), books.payouts else panic("it's settled"))
  expect payouts.size == seats and payouts.sum(each => each.final_payment) + books.advances() == net
  for seat, payout in payouts {
    if stays[seat] is :until_assembly {
      expect (payout.points, payout.share, payout.advances, payout.final_payment) == (0, 0, 0, 0)
    } else if net < 0 {
      expect (payout.share * began - net).abs() < began
    }
  }
}

// Nobody ships, so each contract is missed on its due day.
test "whoever leaves, and whenever, a penalty is for just those who played on to its due day" (
  seed: u64,
  seats: Seats,
  drawn: [Stay; 12],
  stayer: u8,
  is_by_clock: Bool,
) {
  stays = with_stayer(drawn[..seats], Int(stayer) % seats)
  began = stays.count(stay => stay is not :until_assembly)
  var season = in_assembly(seats, seed)
  for today in 0..=29 {
    play_day(edit season, today, stays, is_by_clock)

    contracts = shown_penalties(season)
    for shown in contracts {
      playing = stays.count(stay => stay.last_day() > min(today, shown.due))
      expect shown.penalty == 2 * shown.grams * playing / began
    }

    expect charged_penalties(season)
      == contracts.sum(shown => if shown.is_missed { shown.penalty } else { 0 })
  }
}
