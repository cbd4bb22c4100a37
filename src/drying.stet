// What a night does to coffee, depending on where it lies.
import ./almanac { Weather }
import ./coffee { Coffee, rounded_up }
import ./units { BasisPoints, whole }

pub type Place = sacks | patio | covered | dryer

// Each night, moisture moves `percent` of the way toward `settles_at`. Coffee that's too wet loses
// `mold` of its sound beans for each point of moisture over the safe level.
pub data Climate { settles_at: BasisPoints, percent: Int, mold: BasisPoints }

pub table climate(place: Place, weather: Weather) -> Climate {
  :sacks   | _      => Climate { settles_at: 1200, percent: 0, mold: 50 }
  :patio   | :sun   => Climate { settles_at: 800, percent: 50, mold: 0 }
  :patio   | :cloud => Climate { settles_at: 1050, percent: 30, mold: 0 }
  :patio   | :rain  => Climate { settles_at: 3000, percent: 15, mold: 25 }
  :covered | :sun   => Climate { settles_at: 900, percent: 45, mold: 0 }
  :covered | :cloud => Climate { settles_at: 950, percent: 40, mold: 0 }
  :covered | :rain  => Climate { settles_at: 1100, percent: 30, mold: 0 }
  :dryer   | _      => Climate { settles_at: 600, percent: 67, mold: 0 }
}

pub table warehouse(weather: Weather) -> Climate {
  :sun   => Climate { settles_at: 1050, percent: 5, mold: 25 }
  :cloud => Climate { settles_at: 1200, percent: 5, mold: 25 }
  :rain  => Climate { settles_at: 1500, percent: 5, mold: 25 }
}

// A batch that shows no more than this is dry, and needs no bed.
pub const dry_moisture = 1200

const safe_moisture = 1200

// Mold grows no faster once coffee is this wet.
const soaked_moisture = 1600

// Beans that are dried further than this crack, at `cracking` a night.
pub const brittle_moisture = 900
const cracking = 100

// Returns the coffee as it is the next morning.
pub fn overnight(coffee: Coffee, climate: Climate) -> Coffee {
  // Where moisture doesn't move, rounding doesn't dry the coffee either.
  claim if climate.percent == 0 {
    rounded_up(result.water, result.sound + result.defective + result.water) >= coffee.moisture()
  }

  morning = overnight_at(coffee.moisture(), coffee, climate)
  proof more_water_shows(coffee.sound + coffee.defective, coffee.water, morning.water)
  morning
}

// The same, for coffee that takes on the moisture of a blend that it's in.
pub fn overnight_at(moisture: BasisPoints, coffee: Coffee, climate: Climate) -> Coffee {
  // No bean is made, lost or mended.
  claim result.sound + result.defective == coffee.sound + coffee.defective
  claim result.defective >= coffee.defective

  next = moisture + (climate.settles_at - moisture) * climate.percent / 100
  spoiled = coffee.sound * spoilage(moisture, next, climate) / whole

  Coffee {
    sound: coffee.sound - spoiled,
    defective: coffee.defective + spoiled,
    water: coffee.dry_weight() * next / (whole - next),
  }
}

fn spoilage(evening: BasisPoints, morning: BasisPoints, climate: Climate) -> BasisPoints {
  if morning < brittle_moisture and morning < evening { return cracking }
  (evening.clamp(safe_moisture, soaked_moisture) - safe_moisture) * climate.mold / 100
}

proof fn more_water_shows(beans: Int, less: Int, more: Int) {
  require beans >= 0 and less >= 0
  claim if less <= more {
    rounded_up(less, beans + less) <= rounded_up(more, beans + more)
  }

  if less <= more and beans + less > 0 {
    spec shown = rounded_up(more, beans + more)
    prove shown <= 10_000
    prove 10_000 * more <= shown * (beans + more)
    prove (10_000 - shown) * less <= (10_000 - shown) * more
    prove 10_000 * less <= shown * (beans + less)
  }
}
