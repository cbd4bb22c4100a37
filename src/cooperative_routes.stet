// The routes for what the growers share, which all of them may see.
import json { Json }
import server/http { Request, Response, SignedIn }
import server/verbs { Verbs }
import ./contract { Grade, max_moisture, min_moisture }
import ./cooperative { ContractId, Cooperative, Costs, Delivery, DeliveryId, LotId }
import ./drying { Place }
import ./harvest { Harvest, ManagerMove }
import ./privacy { harvests_look_alike, holders, seasons_look_alike, yards_look_alike }
import ./refusal { Refusal }
import ./season { Season }
import ./settlement { PaymentRule, Payout }
import ./state { database }
import ./units { Day, Pesos, Seat }
import ./views { CoffeeView, Kg, Percent, coffee_view, kg, percent }
import ./yard { Yard }

pub fn add_routes(edit router: http.Router<Text>) {
  router.read("GET /seasons/:id/yard", show_yard)
  router.read("GET /seasons/:id/warehouse", show_warehouse)
  router.write("POST /seasons/:id/lots", mix_new_lot)
  router.write("POST /seasons/:id/lots/:lot/deliveries", add_to_lot)
  router.write("POST /seasons/:id/lots/:lot/ship", ship)
  router.read("GET /seasons/:id/contracts", show_contracts)
  router.read("GET /seasons/:id/books", show_books)
}

// `taken_by` has a seat for each bed that's in use. It's sorted, since the yard's own order would
// tell whose batch was picked first.
data BedsView { place: Place, beds: Int, taken_by: List<Seat> }
data YardView { places: List<BedsView>, queue: List<Seat>? }

YardView is Json { writes_null = true }

fn beds_view(yard: Yard, place: Place) -> BedsView? {
  claim (result is none) == (place is :sacks)
  claim if result is some(view) {
    view.place == place
      and view.beds == yard.beds(place)
      and view.taken_by.is_sorted()
      and is_permutation(view.taken_by, holders(yard.batches, place))
  }

  taken_by = yard.batches.filter(batch => batch.place == place).map(batch => batch.grower)
  BedsView { place, beds: try yard.beds(place), taken_by: taken_by.sorted() }
}

fn yard_view(yard: Yard, take queue: List<Seat>?) -> YardView {
  YardView { places: Place.all.filter_map(place => beds_view(yard, place)), queue }
}

pub proof fn yard_keeps_secrets(a: Yard, b: Yard, viewer: Seat, queue: List<Seat>?) {
  require yards_look_alike(a, b, viewer)
  claim yard_view(a, queue) == yard_view(b, queue)

  beds_keep_secrets(a, b, viewer, :sacks)
  beds_keep_secrets(a, b, viewer, :patio)
  beds_keep_secrets(a, b, viewer, :covered)
  beds_keep_secrets(a, b, viewer, :dryer)
}

pub proof fn queue_keeps_secrets(a: Season, b: Season, viewer: Seat) {
  require seasons_look_alike(a, b, viewer)
  claim if a.queue() returns one and b.queue() returns other { one == other }
}

proof fn beds_keep_secrets(a: Yard, b: Yard, viewer: Seat, place: Place) {
  require yards_look_alike(a, b, viewer)
  claim beds_view(a, place) == beds_view(b, place)

  if beds_view(a, place) is some(one) and beds_view(b, place) is some(other) {
    privacy.same_holders(a, b, viewer, place)
    permutation_sorted(one.taken_by, other.taken_by, (x, y) => x < y)
  }
}

fn show_yard(caller: SignedIn<Text>, request: Request, id: Str) -> YardView {
  database.read(request, state => {
    seated = state.seated(caller.id, id)
    yard_view(seated.harvest().yard, seated.season.queue())
  })
}

data DeliveryView {
  delivery: DeliveryId,
  grower: Seat,
  day: Day,
  received: CoffeeView,
  coffee: CoffeeView,
  advance: Pesos,
}

fn delivery_view(id: DeliveryId, delivery: Delivery) -> DeliveryView {
  claim result.received == coffee_view(delivery.received)
  claim result.coffee == coffee_view(delivery.coffee)

  DeliveryView {
    delivery: id,
    grower: delivery.grower,
    day: delivery.day,
    received: coffee_view(delivery.received),
    coffee: coffee_view(delivery.coffee),
    advance: delivery.advance,
  }
}

// The deliveries in a lot, or those in none.
fn delivery_views(cooperative: Cooperative, lot: LotId?) -> List<DeliveryView> {
  var views = List<DeliveryView>()
  for id, delivery in cooperative.deliveries {
    if delivery.lot == lot { views.push(delivery_view(id, delivery)) }
  }

  views
}

data SaleView { day: Day, contract: ContractId?, proceeds: Pesos }

SaleView is Json { writes_null = true }

data LotView {
  lot: LotId,
  mixed_on: Day,
  coffee: CoffeeView,
  sale: SaleView?,
  deliveries: List<DeliveryView>,
}

LotView is Json { writes_null = true }

fn lot_view(cooperative: Cooperative, lot: LotId) -> LotView {
  claim result.coffee == coffee_view(cooperative.blend(lot))

  LotView {
    lot,
    mixed_on: cooperative.lots[lot].mixed_on,
    coffee: coffee_view(cooperative.blend(lot)),
    sale: cooperative.lots[lot].sale.map(sale => SaleView {
      day: sale.day,
      contract: sale.contract,
      proceeds: sale.proceeds,
    }),
    deliveries: delivery_views(cooperative, lot),
  }
}

data WarehouseView is Json { unmixed: List<DeliveryView>, lots: List<LotView> }

fn warehouse_view(cooperative: Cooperative) -> WarehouseView {
  WarehouseView {
    unmixed: delivery_views(cooperative, none),
    lots: List.filled_by(cooperative.lots.size, lot => lot_view(cooperative, lot)),
  }
}

fn show_warehouse(caller: SignedIn<Text>, request: Request, id: Str) -> WarehouseView {
  database.read(request, state => warehouse_view(state.seated(caller.id, id).harvest().cooperative))
}

// Makes the manager's move, and replies with its lot.
fn manage(
  caller: SignedIn<Text>,
  request: Request,
  id: Str,
  status: u16,
  move: ManagerMove,
) -> Response {
  database.write(request, caller, (state, tx) => {
    var lot = 0
    seated = state.play(tx, id, (season, seat) => { lot = season.manage(seat, move) })
    http.json_of(status, lot_view(seated.harvest().cooperative, lot))
  })
}

data Chosen is Json { deliveries: List<DeliveryId> }

fn mix_new_lot(caller: SignedIn<Text>, request: Request, id: Str, chosen: Chosen) -> Response {
  manage(caller, request, id, 201, :mix(chosen.deliveries, none))
}

fn add_to_lot(
  caller: SignedIn<Text>,
  request: Request,
  id: Str,
  lot: LotId,
  chosen: Chosen,
) -> Response {
  manage(caller, request, id, 200, :mix(chosen.deliveries, lot))
}

data Shipment is Json { contract: ContractId }

fn ship(
  caller: SignedIn<Text>,
  request: Request,
  id: Str,
  lot: LotId,
  shipment: Shipment,
) -> Response {
  manage(caller, request, id, 200, :ship(lot, shipment.contract))
}

type ContractStatus = open | filled | missed

data ContractView {
  contract: ContractId,
  status: ContractStatus,
  grade: Grade,
  kg: Kg,
  min_moisture: Percent,
  max_moisture: Percent,
  max_defects: Percent,
  due: Day,
  price: Pesos,
  penalty: Pesos,
  lot: LotId?,
}

ContractView is Json { writes_null = true }

fn contract_view(harvest: Harvest, id: ContractId) -> ContractView {
  // It's shown as filled only if a lot was shipped for it, and Cooperative says when that can be.
  claim (result.status is :filled)
    == any lot in harvest.cooperative.lots { lot.sale is some(sale) and sale.contract == id }
  claim (result.status is :missed) == harvest.cooperative.has_missed(id, harvest.day_reached())
  claim result.penalty == harvest.cooperative.contracts[id].penalty_due()

  terms = harvest.cooperative.contracts[id]
  is_missed = harvest.cooperative.is_missed(id, harvest.day)
  lot = if is_missed { none } else { harvest.cooperative.filled_by(id) }

  ContractView {
    contract: id,
    status: if is_missed { :missed } else if lot is none { :open } else { :filled },
    grade: terms.grade,
    kg: kg(terms.weight),
    min_moisture: percent(min_moisture),
    max_moisture: percent(max_moisture),
    max_defects: percent(terms.grade.max_defects),
    due: terms.due,
    price: terms.price,
    penalty: terms.penalty(),
    lot,
  }
}

// A lot is refused exactly when a figure on its page is outside the contract's, and for that
// reason.
pub proof fn lots_are_judged_as_shown(harvest: Harvest, lot: LotId, id: ContractId) {
  require lot < harvest.cooperative.lots.size and id < harvest.cooperative.contracts.size
  claim if lot_view(harvest.cooperative, lot) returns page
      and contract_view(harvest, id) returns terms {
    shown = page.coffee
    harvest.cooperative.contracts[id].shortfall(harvest.cooperative.blend(lot), harvest.day)
      == if harvest.day > terms.due {
        some(Refusal.past_due)
      } else if shown.kg < terms.kg {
        some(Refusal.lot_too_light)
      } else if shown.moisture > terms.max_moisture {
        some(Refusal.lot_too_wet)
      } else if shown.moisture < terms.min_moisture {
        some(Refusal.lot_too_dry)
      } else if shown.defects > terms.max_defects {
        some(Refusal.too_many_defects)
      } else {
        none
      }
  }
}

data ContractsView is Json { contracts: List<ContractView> }

fn contracts_view(harvest: Harvest) -> ContractsView {
  count = harvest.cooperative.contracts.size
  ContractsView { contracts: List.filled_by(count, i => contract_view(harvest, i)) }
}

pub proof fn contracts_keep_secrets(a: Harvest, b: Harvest, viewer: Seat) {
  require harvests_look_alike(a, b, viewer)
  claim contracts_view(a) == contracts_view(b)
}

fn show_contracts(caller: SignedIn<Text>, request: Request, id: Str) -> ContractsView {
  database.read(request, state => contracts_view(state.seated(caller.id, id).harvest()))
}

data CostsView { fuel: Pesos, handling: Pesos, freight: Pesos, penalties: Pesos, total: Pesos }

// `closing_cash` is the grower's score. The others only see it once the season is settled. A seat
// that was left in the assembly has none, so that it can't seem to win.
data PayoutView {
  seat: Seat,
  points: Int,
  share: Pesos,
  advances: Pesos,
  final_payment: Pesos,
  closing_cash: Pesos?,
}

PayoutView is Json { writes_null = true }

data BooksView {
  payment_rule: PaymentRule,
  sales: Pesos,
  costs: CostsView,
  advances: Pesos,
  payouts: List<PayoutView>?,
}

BooksView is Json { writes_null = true }

fn payout_view(harvest: Harvest, seat: Seat, payout: Payout) -> PayoutView {
  claim (result.closing_cash is none) == harvest.empty_seats.has(seat)

  Payout { points, share, advances, final_payment } = payout
  closing_cash: Pesos? = if harvest.empty_seats.has(seat) { none } else { harvest.cash(seat) }
  PayoutView { seat, points, share, advances, final_payment, closing_cash }
}

fn books_view(harvest: Harvest) -> BooksView {
  // The books add up as the growers see them, and not just as they're stored.
  claim (result.payouts is not none) == harvest.is_settled()
  claim if result.payouts is some(payouts) {
    payouts.sum(payout => payout.final_payment) + result.advances
      == result.sales - result.costs.total
  }

  claim result.costs.total
    == result.costs.fuel + result.costs.handling + result.costs.freight + result.costs.penalties

  cooperative = harvest.cooperative
  Costs { fuel, handling, freight, penalties } = cooperative.costs

  BooksView {
    payment_rule: harvest.rule,
    sales: cooperative.sales(),
    costs: CostsView { fuel, handling, freight, penalties, total: cooperative.costs.total() },
    advances: cooperative.advances(),
    payouts: cooperative.payouts.map(payouts => {
      List.filled_by(payouts.size, seat => payout_view(harvest, seat, payouts[seat]))
    }),
  }
}

// A harvest begins with penalties that add up, and each of its methods keeps them so.
pub proof fn books_charge_what_contracts_show(harvest: Harvest) {
  require harvest.penalties_add_up()
  claim if books_view(harvest) returns books and contracts_view(harvest) returns page {
    books.costs.penalties
      == page.contracts.sum(shown => if shown.status is :missed { shown.penalty } else { 0 })
  }
}

pub proof fn books_keep_secrets(a: Harvest, b: Harvest, viewer: Seat) {
  require harvests_look_alike(a, b, viewer)
  claim if books_view(a) returns one and books_view(b) returns other { one == other }
}

fn show_books(caller: SignedIn<Text>, request: Request, id: Str) -> BooksView {
  database.read(request, state => books_view(state.seated(caller.id, id).harvest()))
}
