// The routes for working one's own farm. Each replies with the farm as it then is.
import json { Json }
import server/http { Request, Response, SignedIn }
import server/verbs { Verbs }
import ./almanac { Weather }
import ./beds { Wish }
import ./buyer
import ./drying { Place }
import ./farm { Picking }
import ./harvest { FarmMove, Harvest }
import ./plot { Altitude, Method, Pickers, Plot }
import ./privacy { harvests_look_alike }
import ./state { database }
import ./units { Day, Pesos, Seat, last_day }
import ./views { CoffeeView, Percent, coffee_view }
import ./yard { Batch, batches_of }

pub fn add_routes(edit router: http.Router<Text>) {
  router.read("GET /seasons/:id/farm", show)
  router.write("PUT /seasons/:id/farm/picking/:day", schedule)
  router.write("DELETE /seasons/:id/farm/picking/:day", call_off)
  router.write("PUT /seasons/:id/farm/batches/:batch/place", move_batch)
  router.write("PUT /seasons/:id/farm/batches/:batch/wish", set_wish)
  router.write("POST /seasons/:id/farm/batches/:batch/sell", sell)
  router.write("POST /seasons/:id/farm/batches/:batch/deliver", deliver)
}

data FlushView { day: Day, kg: Int }

data PlotView {
  plot: Altitude,
  ripe_kg: Int,
  overripe_kg: Int,
  fallen_kg: Int,
  ripening: List<FlushView>,
}

fn plot_view(altitude: Altitude, plot: Plot) -> PlotView {
  PlotView {
    plot: altitude,
    ripe_kg: plot.ripe,
    overripe_kg: plot.overripe,
    fallen_kg: plot.fallen,
    ripening: plot.green.map(flush => FlushView { day: flush.day, kg: flush.kilos }),
  }
}

data PickingView { day: Day, plot: Altitude, method: Method, pickers: Int, wish: Wish }

fn picking_view(day: Day, picking: Picking) -> PickingView {
  PickingView {
    day,
    plot: picking.plot,
    method: picking.method,
    pickers: picking.pickers,
    wish: picking.wish,
  }
}

data BatchView {
  batch: Day,
  place: Place,
  wish: Wish,
  coffee: CoffeeView,
  dry_on: Day?,
  buyer_offer: Pesos?,
}

BatchView is Json { writes_null = true }

fn batch_view(batch: Batch, dry_on: Day?, buyer_price: Pesos?) -> BatchView {
  BatchView {
    batch: batch.picked_on,
    place: batch.place,
    wish: batch.wish,
    coffee: coffee_view(batch.coffee),
    dry_on,
    buyer_offer: buyer_price.map(price => buyer.offer(batch.coffee, price)),
  }
}

data MoneyView { cash: Pesos, buyer_sales: Pesos, advances: Pesos, wages: Pesos, interest: Pesos }

fn money_view(harvest: Harvest, seat: Seat) -> MoneyView {
  farm = harvest.farms[seat]
  MoneyView {
    cash: harvest.cash(seat),
    buyer_sales: farm.buyer_sales,
    advances: harvest.cooperative.advances_to(seat),
    wages: farm.wages,
    interest: farm.interest,
  }
}

data FarmView {
  day: Day,
  weather: Weather,
  forecast: Weather?,
  buyer_price: Pesos?,
  money: MoneyView,
  plots: List<PlotView>,
  picking: List<PickingView>,
  batches: List<BatchView>,
}

FarmView is Json { writes_null = true }

fn farm_view(harvest: Harvest, seat: Seat) -> FarmView {
  claim result.day == harvest.day and result.weather == harvest.almanac.weather_on(harvest.day)
  claim if harvest.day < last_day {
    result.forecast == harvest.almanac.weather_on(harvest.day + 1)
  }

  // `dry_on` is never in the past, and it's today exactly for a batch that shows as dry.
  claim every batch in result.batches {
    if harvest.is_settled() {
      batch.dry_on is none
    } else {
      (batch.dry_on == result.day) == (batch.coffee.moisture <= Percent.units(1200))
        and if batch.dry_on is some(day) {
          day >= result.day and (day == result.day or batch.place is not :sacks)
        }
    }
  }

  // Each batch is shown with its own day.
  claim result.batches.map(batch => (batch.batch, batch.dry_on))
    == batches_of(harvest.yard.batches, seat).map(batch => (batch.picked_on, harvest.dry_on(batch)))

  farm = harvest.farms[seat]
  buyer_price = harvest.almanac.buyer_price_on(harvest.day)
  batches = harvest.yard.batches.filter(batch => batch.grower == seat)

  FarmView {
    day: harvest.day,
    weather: harvest.almanac.weather_on(harvest.day),
    forecast: harvest.almanac.forecast(harvest.day),
    buyer_price,
    money: money_view(harvest, seat),
    plots: farm.plots.map((altitude, plot) => plot_view(altitude, plot)),
    picking: farm.schedule.map((day, work) => picking_view(day, work)).sorted_by(work => work.day),
    batches: batches.map(batch => batch_view(batch, harvest.dry_on(batch), buyer_price)),
  }
}

pub proof fn farm_keeps_secrets(a: Harvest, b: Harvest, viewer: Seat) {
  require harvests_look_alike(a, b, viewer)
  claim if farm_view(a, viewer) returns one and farm_view(b, viewer) returns other { one == other }
}

fn show(caller: SignedIn<Text>, request: Request, id: Str) -> FarmView {
  database.read(request, state => {
    seated = state.seated(caller.id, id)
    farm_view(seated.harvest(), seated.seat)
  })
}

fn work(caller: SignedIn<Text>, request: Request, id: Str, move: FarmMove) -> Response {
  database.write(request, caller, (state, tx) => {
    seated = state.play(tx, id, (season, seat) => season.work(seat, move))
    http.json_of(200, farm_view(seated.harvest(), seated.seat))
  })
}

data NewPicking is Json { plot: Altitude, method: Method, pickers: Pickers, wish: Wish = [] }

fn schedule(
  caller: SignedIn<Text>,
  request: Request,
  id: Str,
  day: Day,
  new: NewPicking,
) -> Response {
  picking = Picking { plot: new.plot, method: new.method, pickers: new.pickers, wish: new.wish }
  work(caller, request, id, :schedule(day, picking))
}

fn call_off(caller: SignedIn<Text>, request: Request, id: Str, day: Day) -> Response {
  work(caller, request, id, :schedule(day, none))
}

data NewPlace is Json { place: Place }

fn move_batch(
  caller: SignedIn<Text>,
  request: Request,
  id: Str,
  batch: Day,
  to: NewPlace,
) -> Response {
  work(caller, request, id, :move_batch(batch, to.place))
}

data NewWish is Json { wish: Wish }

fn set_wish(
  caller: SignedIn<Text>,
  request: Request,
  id: Str,
  batch: Day,
  new: NewWish,
) -> Response {
  work(caller, request, id, :wish(batch, new.wish))
}

data Sale is Json { day: Day }

fn sell(caller: SignedIn<Text>, request: Request, id: Str, batch: Day, sale: Sale) -> Response {
  work(caller, request, id, :sell(batch, sale.day))
}

fn deliver(caller: SignedIn<Text>, request: Request, id: Str, batch: Day) -> Response {
  work(caller, request, id, :deliver(batch))
}
