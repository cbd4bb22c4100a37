// Every way in which the game can turn a move down. A case's name is the code that a client sees.
import error

pub table Refusal    | status: u16 | reason: Literal {
  already_joined     | 409         | "You are in this season already."
  season_full        | 409         | "A season has at most 12 growers."
  not_host           | 403         | "Only the host can start the season."
  too_few_growers    | 409         | "A season needs at least 2 growers."
  already_started    | 409         | "The season has started already."
  not_started        | 409         | "The season hasn't started yet."
  season_over        | 409         | "The season is over."
  wrong_day          | 409         | "That day isn't today."
  no_such_grower     | 404         | "Nobody is in that seat."
  rule_decided       | 409         | "The payment rule can't change once the harvest has begun."
  no_harvest_yet     | 409         | "The harvest hasn't begun yet."
  day_passed         | 409         | "That day has passed."
  too_late_to_pick   | 409         | "Nothing that's picked on the last day could be sold."
  no_such_batch      | 404         | "You have no batch from that day."
  already_dry        | 409         | "That batch is dry already, so it needs no bed."
  no_free_bed        | 409         | "Every bed there is taken."
  too_many_beds      | 409         | "A grower may hold at most 4 beds."
  beds_by_turn       | 409         | "This season's beds are shared by turn, so wish for one."
  beds_first_come    | 409         | "This season's beds go to whoever asks first, so take one."
  no_buyer           | 409         | "The buyer hasn't come today."
  too_wet_to_deliver | 409         | "The cooperative takes coffee of at most 14% moisture."
  not_manager        | 403         | "Only the manager can do that."
  nothing_to_mix     | 400         | "Name at least one delivery."
  no_such_delivery   | 404         | "There is no such delivery."
  no_such_lot        | 404         | "There is no such lot."
  already_mixed      | 409         | "One of those deliveries is in a lot already."
  lot_sold           | 409         | "That lot has been sold."
  no_such_contract   | 404         | "There is no such contract."
  already_filled     | 409         | "That contract has been filled."
  past_due           | 409         | "That contract's due day has passed."
  lot_too_light      | 409         | "The lot weighs less than the contract asks for."
  lot_too_wet        | 409         | "The lot has more than 12% moisture."
  lot_too_dry        | 409         | "The lot has less than 10% moisture."
  too_many_defects   | 409         | "The lot has more defects than the contract's grade allows."
}

pub fn Refusal.error(self) -> error.Error { error.new(@status, "{@reason}", code: "{self}") }
