// One grower's farm: its plots, the picking that's scheduled on them, and its own money.
import random { Rng }
import ./beds { Wish }
import ./coffee { Coffee }
import ./plot { Altitude, Method, Pickers, Plot }
import ./units { Day, Pesos }

pub const savings = 300_000
const daily_wage = 70_000
const nightly_interest_percent = 2

// A day's work for a crew, and the wish that its batch starts with.
pub data Picking { plot: Altitude, method: Method, pickers: Pickers, wish: Wish = [] }

pub data Farm {
  plots: Map<Altitude, Plot>,
  schedule: Map<Day, Picking> = Map(),
  buyer_sales: Pesos = 0,
  wages: Pesos = 0,
  interest: Pesos = 0,
}

pub fn Farm.new(edit rng: Rng) -> Farm {
  Farm { plots: Map.of(Altitude.all, altitude => (altitude, Plot(altitude, edit rng))) }
}

// Does the picking that's scheduled for `day`, and returns its coffee and its wish if there is any
// coffee. The crew is paid either way.
pub fn Farm.pick(edit self, day: Day) -> (Coffee, Wish)? {
  picking = try @schedule.swap_remove(day)
  @wages += daily_wage * picking.pickers
  edit plot = @plots.get(picking.plot) else panic("a farm has a plot at each altitude")
  cherries = plot.pick(picking.method, picking.pickers)
  if cherries.kilos() == 0 { none } else { (cherries.pulped(), picking.wish) }
}

pub fn Farm.ripen(edit self, day: Day) {
  for _, edit plot in @plots { plot.ripen(day) }
}

// A farm whose cash is negative has borrowed from the moneylender.
pub fn Farm.cash(self, from_cooperative: Pesos) -> Pesos {
  savings + @buyer_sales + from_cooperative - @wages - @interest
}

pub fn Farm.pay_interest(edit self, from_cooperative: Pesos) {
  debt = -@cash(from_cooperative)
  if debt > 0 { @interest += debt * nightly_interest_percent / 100 }
}
