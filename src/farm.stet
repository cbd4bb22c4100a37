// One grower's farm: its plots, and the picking that's scheduled on them.
import random { Rng }
import ./coffee { Coffee }
import ./plot { Altitude, Method, Pickers, Plot }
import ./units { Day }

// A day's work for a crew.
pub data Picking { plot: Altitude, method: Method, pickers: Pickers }

pub data Farm { plots: Map<Altitude, Plot>, schedule: Map<Day, Picking> = Map() }

pub fn Farm.new(edit rng: Rng) -> Farm {
  Farm { plots: Map.of(Altitude.all, altitude => (altitude, Plot(altitude, edit rng))) }
}

// Does the picking that's scheduled for `day`, and returns its coffee if there is any.
pub fn Farm.pick(edit self, day: Day) -> Coffee? {
  picking = try @schedule.swap_remove(day)
  edit plot = @plots.get(picking.plot) else panic("a farm has a plot at each altitude")
  cherries = plot.pick(picking.method, picking.pickers)
  if cherries.kilos() == 0 { none } else { cherries.pulped() }
}

pub fn Farm.ripen(edit self, day: Day) {
  for _, edit plot in @plots { plot.ripen(day) }
}
