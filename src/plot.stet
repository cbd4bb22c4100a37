// A plot of coffee trees, whose cherries ripen in waves and don't wait to be picked.
import random { Rng }
import ./coffee { Coffee }
import ./units { Day, whole }

pub type Kilos = Int where it >= 0

// Each farm has a plot at each altitude. The lower ones ripen first.
pub table Altitude | earliest_peak: Day {
  low              | 3
  middle           | 6
  high             | 9
}

// `kilos_each` is a picker's work for a day, and `green_percent` is how much of that is unripe.
pub table Method | kilos_each: Kilos | takes_overripe: Bool | green_percent: Int {
  selective      | 60                | false                | 0
  quick          | 85                | true                 | 0
  strip          | 120               | true                 | 10
}

pub type Pickers = Int where 1 <= it <= 4

// Green cherries that will be ripe on the morning of `day`.
pub data Flush { day: Day, kilos: Kilos }

pub data Plot { green: List<Flush>, ripe: Kilos = 0, overripe: Kilos = 0, fallen: Kilos = 0 }

// A wave ripens over five days, in these proportions.
const wave_shape = [1, 2, 3, 2, 1]

// Every plot bears the same crop, in a main wave and a smaller one. Only their days are drawn.
pub fn Plot.new(altitude: Altitude, edit rng: Rng) -> Plot {
  main_peak = altitude.earliest_peak + rng.below(3)
  late_peak = main_peak + 10 + rng.below(3)
  var plot = Plot { green: wave(main_peak, 80) + wave(late_peak, 55) }
  plot.ripen(1)
  plot
}

fn wave(peak: Int, first_kilos: Kilos) -> List<Flush> {
  List.filled_by(wave_shape.size, i => Flush {
    day: peak - 2 + i,
    kilos: first_kilos * wave_shape[i],
  })
}

pub fn Plot.green_kilos(self) -> Kilos { @green.sum(flush => flush.kilos) }

// Brings the plot to the morning of `day`. Each night, a third of the overripe cherries fall, and
// a fifth of the ripe ones become overripe.
pub fn Plot.ripen(edit self, day: Day) {
  (dropped, turned) = (@overripe.ceil_div(3), @ripe.ceil_div(5))
  @fallen += dropped
  @overripe += turned - dropped
  @ripe += @green.sum(flush => if flush.day <= day { flush.kilos } else { 0 }) - turned
  @green.retain(flush => flush.day > day)
}

pub data Cherries { green: Kilos, ripe: Kilos, overripe: Kilos }

pub fn Cherries.kilos(self) -> Kilos { @green + @ripe + @overripe }

pub fn Plot.pick(edit self, method: Method, pickers: Pickers) -> Cherries {
  capacity = method.kilos_each * pickers
  green = @pick_green(capacity * method.green_percent / 100)
  overripe_in_reach = if method.takes_overripe { @overripe } else { 0 }
  in_reach = @ripe + overripe_in_reach
  red = min(capacity - green, in_reach)
  overripe = if red == 0 { 0 } else { red * overripe_in_reach / in_reach }
  @overripe -= overripe
  @ripe -= red - overripe
  Cherries { green, ripe: red - overripe, overripe }
}

// Takes the cherries that would have ripened soonest, and returns their weight.
fn Plot.pick_green(edit self, wanted: Kilos) -> Kilos {
  var picked = 0
  for edit flush in @green {
    taken = min(flush.kilos, wanted - picked)
    flush.kilos -= taken
    picked += taken
  }

  picked
}

// A kilo of cherries gives 400 g of wet parchment, which is 55% water.
const dry_grams_per_kilo = 180
const water_grams_per_kilo = 220

// 2% of ripe cherries give defective beans, 20% of overripe ones and half of the green.
pub fn Cherries.pulped(self) -> Coffee {
  defective = dry_grams_per_kilo * (@ripe * 200 + @overripe * 2000 + @green * 5000) / whole

  Coffee {
    sound: dry_grams_per_kilo * @kilos() - defective,
    defective,
    water: water_grams_per_kilo * @kilos(),
  }
}
