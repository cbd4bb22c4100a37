// Whole seasons, played by bots. The audit is written from SPEC.md, and does its own sums.
import ./beds { Wish }
import ./bots { Style }
import ./cooperative { Cooperative }
import ./drying { Place }
import ./farm { Picking }
import ./harvest { Harvest }
import ./plot { Altitude }
import ./settlement { PaymentRule }
import ./units { Day, Seat }

// Each seat's closing cash, added up over twenty seasons.
fn earnings(rule: PaymentRule, styles: [Style]) -> List<Int> {
  var totals = List.filled(styles.size, 0)
  for seed in 0..20 {
    harvest = bots.play_season(rule, styles, u64(seed))
    audit(harvest)
    for seat in 0..styles.size { totals[seat] += harvest.cash(seat) }
  }

  totals
}

const all_careful: [Style] = [:careful, :careful, :careful, :careful]
const one_sloppy: [Style] = [:sloppy, :careful, :careful, :careful]

test "the vote matters: stripping the trees pays by weight, and doesn't by quality" {
  by_weight = earnings(:by_weight, one_sloppy)
  by_quality = earnings(:by_quality, one_sloppy)
  expect by_weight[0] > by_weight[1] and by_quality[0] < by_quality[1]
}

test "careful pooling beats both quick cash and careless pooling, by a tenth or more" {
  careful = earnings(:by_weight, all_careful).sum()
  other = each(Style.hasty, Style.sloppy)
  expect careful * 10 > earnings(:by_weight, [other; 4]).sum() * 11
}

test "README.md's first game fills its contract, whatever the season draws" (seed: u64) {
  var harvest = Harvest(:by_quality, 2, seed)
  turns: List<(Seat, Day, Altitude)> = [
    (0, 4, :low),
    (1, 6, :low),
    (0, 8, :middle),
    (1, 10, :middle),
  ]
  for (seat, day, plot) in turns {
    harvest.work(seat, :schedule(day, Picking { plot, method: :selective, pickers: 4 }))
  }

  for _ in 1..=4 { harvest.end_day() }
  for (seat, day, _) in turns {
    harvest.work(seat, :move_batch(day, :dryer))
    for _ in 0..2 { harvest.end_day() }
    harvest.work(seat, :deliver(day))
  }

  lot = harvest.manage(:mix([0, 1, 2, 3], none))
  expect harvest.manage(:ship(lot, 1)) succeeds
  for _ in 13..=28 { harvest.end_day() }
  expect harvest.is_settled()
  audit(harvest)
}

fn audit(harvest: Harvest) {
  cooperative = harvest.cooperative
  for lot in 0..cooperative.lots.size { audit_lot(cooperative, lot) }

  growers = harvest.farms.size
  on = harvest.yard.batches.map(batch => batch.place)
  expect on.count(place => place is :patio) <= 2 * growers
  expect on.count(place => place is :covered) <= growers
  expect on.count(place => place is :dryer) <= (growers + 3) / 4

  payouts = cooperative.payouts else return
  costs = cooperative.costs
  expect cooperative.deliveries.all(delivery => delivery.lot is not none)
  expect cooperative.lots.all(lot => lot.sale is not none)
  expect payouts.sum(payout => payout.final_payment)
      + cooperative.deliveries.sum(each => each.advance)
    == cooperative.lots.sum(lot => lot.sale?.proceeds else 0)
      - costs.fuel
      - costs.handling
      - costs.freight
      - costs.penalties

  var penalties = 0
  for id, contract in cooperative.contracts {
    fills = cooperative.lots.count(lot => lot.sale is some(sale) and sale.contract == id)
    expect fills <= 1
    if fills == 0 { penalties += contract.weight * 2 }
  }

  expect costs.penalties == penalties
}

fn audit_lot(cooperative: Cooperative, lot: Size) {
  parts = cooperative.deliveries.filter(delivery => delivery.lot == lot)
  dry = parts.sum(part => part.received.sound + part.received.defective)
  defective = parts.sum(part => part.coffee.defective)
  water = parts.sum(part => part.coffee.water)
  blend = cooperative.blend(lot)
  expect (blend.sound, blend.defective, blend.water) == (dry - defective, defective, water)
  expect defective >= parts.sum(part => part.received.defective)

  sale = cooperative.lots[lot].sale else return
  contract = cooperative.contracts[sale.contract else return]
  allowed_percent = match contract.grade {
    :standard => 10
    :excelso => 6
    :specialty => 3
  }

  expect sale.day <= contract.due and dry + water >= contract.weight

  // Anything over 9.99% is shown as 10.00%.
  expect 999 * (dry + water) < 10_000 * water <= 1200 * (dry + water)
  expect 100 * defective <= allowed_percent * dry
}

// With few values, moves often name something that exists. Days count from today.
type Few = Int where 0 <= it <= 4
type Someone = Int where 0 <= it <= 2

type Move =
  | let_bots_play(Few)
  | schedule(Someone, Few, Picking?)
  | move_batch(Someone, Few, Place)
  | wish(Someone, Few, Wish)
  | sell(Someone, Few)
  | deliver(Someone, Few)
  | mix(Few, Few, Few?)
  | ship(Few, Few)

fn make(edit harvest: Harvest, move: Move) {
  today = harvest.day
  newest = harvest.cooperative.deliveries.size
  match move {
    :let_bots_play(_) => {}
    :schedule(seat, ahead, picking) => {
      day = min(today + ahead, 28)
      harvest.work(seat, :schedule(day, picking)) catch :beds_first_come {
        harvest.work(seat, :schedule(day, picking.map(work => Picking { ..work, wish: [] })))
      }
    }
    :wish(seat, ago, wish) => harvest.work(seat, :wish(max(today - ago, 1), wish))
    :move_batch(seat, ago, place) => harvest.work(seat, :move_batch(max(today - ago, 1), place))
    :sell(seat, ago) => harvest.work(seat, :sell(max(today - ago, 1), today))
    :deliver(seat, ago) => harvest.work(seat, :deliver(max(today - ago, 1)))
    :mix(first, second, into) => {
      _ = harvest.manage(
        :mix([max(newest - first, 0), max(newest - second, 0)], into.map(lot => Size(lot)))
      )
    }
    :ship(lot, contract) => _ = harvest.manage(:ship(lot, contract))
  }
}

fn play_days(edit harvest: Harvest, styles: [Style], days: Int) {
  for _ in 0..days {
    if harvest.is_settled() { return }
    bots.play_day(edit harvest, styles)
    harvest.end_day()
    audit(harvest)
  }
}

test "whatever the players do, the audit passes, and a refused move changes nothing" (
  seed: u64,
  rule: PaymentRule,
  styles: [Style; 3],
  moves: List<Move>,
) {
  var harvest = Harvest(rule, 3, seed)
  play_days(edit harvest, styles, 6)
  for move in moves {
    if move is :let_bots_play(days) { play_days(edit harvest, styles, days) }
    if harvest.is_settled() { return }
    before = copy harvest
    make(edit harvest, move) catch _ { expect harvest == before }
    audit(harvest)
  }

  play_days(edit harvest, styles, 28)
  expect harvest.is_settled()
}
