// Seasons that earlier releases saved. Each fixture is the store's row for one season, and this
// release can't write it again. A release is named by its last commit, and by the newest file that
// it had in saved/.
import bytes
import json
import ./cooperative_routes { books_page, contract_page, penalties, warehouse_page, yard_page }
import ./farm_routes { farm_page }
import ./sample_seasons { batches, harvest_of, noon, run_out_day }
import ./season { Season }

// Release b171f37 (saved/0001), the first, sized a harvest for every seat.

// Five seats on day 1, of which seat 2 was left in the assembly.
const five_seats_day_1: [u8] = embed "fixtures/five_seats_day_1.row"

// Release ba65d35 (saved/0003) had no choice of `beds`, and no wishes.

// Two seats on day 5. Seat 0 has two batches in sacks, of which batch 1 shows 11.34% moisture, and
// has scheduled picking for day 6.
const two_seats_day_5: [u8] = embed "fixtures/two_seats_day_5.row"

// Release 05f66b1 (saved/0004) didn't show `dry_on`.

// Two seats on day 6. Seat 0 has a batch at 22.17% in the dryer, and seat 1 has made delivery 0.
const two_seats_day_6: [u8] = embed "fixtures/two_seats_day_6.row"

// Release 47e981e (saved/0004) took any name, didn't record moves, let a majority take effect only
// overnight, and charged whole penalties.

// Two seasons of two seats on day 1. One is named with a space, and the other's name has a NUL.
const named_space: [u8] = embed "fixtures/named_space.row"
const named_with_nul: [u8] = embed "fixtures/named_with_nul.row"

// Two seats on day 2. Seat 1 has voted for seat 1, and seat 0 has never moved in the harvest.
const idle_manager_day_2: [u8] = embed "fixtures/idle_manager_day_2.row"

// Four seats on day 20. Seats 1 to 3 have just voted for seat 1, and delivery 0 is unmixed.
pub const outvoted_day_20: [u8] = embed "fixtures/outvoted_day_20.row"

// Twelve seats on day 13, from seed 1015. Ten have left the harvest, and contract 0 has been
// missed.
const ten_left_day_13: [u8] = embed "fixtures/ten_left_day_13.row"

pub fn opened(row: [u8]) -> Season {
  bytes.read_row<Season>(row) else panic("the row can't be read")
}

test "a harvest that was saved when every seat counted keeps its contracts, beds and shares" {
  var season = opened(five_seats_day_1)
  expect season.day() == 1
  expect season.growers.map(grower => grower.is_playing()) == [true, true, false, true, true]
  for _ in 1..=28 { run_out_day(edit season) }

  harvest = harvest_of(season)
  expect harvest.cooperative.contracts.map(terms => terms.weight / 1000)
    == [380, 330, 405, 425, 370]
  expect (harvest.yard.beds(:patio), harvest.yard.beds(:covered), harvest.yard.beds(:dryer))
    == (10, 5, 2)

  // Four of the five that it was sized for are playing, so it owes four fifths of 3,820,000.
  expect (harvest.cooperative.payouts else []).map(payout => payout.final_payment) == [-611_200; 5]
}

test "an empty seat from the first release shows a closing cash, with its share of the loss" {
  var season = opened(five_seats_day_1)
  for _ in 1..=28 { run_out_day(edit season) }
  expect json.parse(books_page(season)).at("payouts").item(2).at("closing_cash").int()
    == 300_000 - 611_200
}

test "a season that was saved before beds could be shared by turn gives them to whoever asks" {
  var season = opened(two_seats_day_5)
  expect season.day() == 5 and season.beds == :first_come and season.queue() is none
  expect season.work(0, :wish(1, [:patio])) fails :beds_first_come
  season.work(0, :wish(1, []))
  expect season.work(0, :move_batch(1, :patio)) fails :already_dry
  season.work(0, :move_batch(4, :patio))
  expect season.harvest?.yard.batches is some([dry, wet])
    and (dry.place, dry.coffee.moisture(), wet.place) == (:sacks, 1134, :patio)

  for _ in 5..=6 { run_out_day(edit season) }
  expect batches(season).map(batch => (batch.picked_on, batch.place))
    == [(1, :sacks), (4, :patio), (6, :sacks)]
}

test "a season that was saved before dry_on shows it" {
  farm = json.parse(farm_page(opened(two_seats_day_6), 0))
  expect farm.at("day").int() == 6 and farm.at("batches").items().count() == 1

  batch = farm.at("batches").item(0)
  expect (batch.at("place").text(), batch.at("coffee").at("moisture").json()) == ("dryer", "22.17")
  expect batch.at("dry_on").int() == 7
}

// These replies are those of the release that saved the row.
test "a season that was saved before dry_on has the same yard, warehouse, contracts and books" {
  season = opened(two_seats_day_6)
  expect yard_page(season)
    == `{"places":[{"place":"patio","beds":4,"taken_by":[]},`
      + `{"place":"covered","beds":2,"taken_by":[]},`
      + `{"place":"dryer","beds":1,"taken_by":[0]}],"queue":null}`
  expect warehouse_page(season)
    == `{"unmixed":[{"delivery":0,"grower":1,"day":4,`
      + `"received":{"kg":4.872,"dry_kg":4.320,"moisture":11.34,"defects":50.00},`
      + `"coffee":{"kg":4.871,"dry_kg":4.320,"moisture":11.32,"defects":50.00},`
      + `"advance":30240}],"lots":[]}`
  expect contract_page(season, 0)
    == `{"contract":0,"status":"open","grade":"specialty","kg":168.000,"min_moisture":10.00,`
      + `"max_moisture":12.00,"max_defects":3.00,"due":12,"price":31200,"penalty":336000,"lot":null}`
  expect books_page(season)
    == `{"payment_rule":"by_weight","sales":0,`
      + `"costs":{"fuel":90000,"handling":2592,"freight":0,"penalties":0,"total":92592},`
      + `"advances":30240,"payouts":null}`
}

test "a saved season's batch leaves the dryer once it's dry, after just one more night's fuel" {
  var season = opened(two_seats_day_6)
  for _ in 6..=7 { run_out_day(edit season) }
  expect season.harvest?.yard.batches is some([batch])
    and (batch.place, batch.coffee.moisture()) == (:sacks, 1134)
  expect season.harvest?.cooperative.costs.fuel == 90_000 + 30_000
}

test "a season that was saved under a name that's now refused keeps it, and is settled" {
  for (row, name) in [(named_space, " "), (named_with_nul, "a\u{0}b")] {
    var season = opened(row)
    for _ in 1..=28 { run_out_day(edit season) }
    expect season.name == name and season.stage() == :settled
  }
}

test "in a saved season, everyone counts as having moved on the day that it was saved" {
  var season = opened(idle_manager_day_2)
  for day in 2..=5 {
    expect season.manager == 0
    season.finish_day(1, day, noon)
    run_out_day(edit season)
  }

  expect season.day() == 6 and season.manager == 1
}

test "a majority that was waiting for the night when its season was saved takes over at once" {
  var season = opened(outvoted_day_20)
  expect season.day() == 20 and season.manager == 1
  expect season.manage(0, :mix([0], none)) fails :not_manager
  expect season.manage(1, :mix([0], none)) == 0
}

test "a saved season keeps the penalty that it was charged, and its later ones shrink" {
  var season = opened(ten_left_day_13)
  expect season.day() == 13 and penalties(season) == (1_848_000, 320_000, 1_848_000)
  while season.day() < 17 { run_out_day(edit season) }
  expect penalties(season) == (1_848_000, 320_000, 2_168_000)
}
