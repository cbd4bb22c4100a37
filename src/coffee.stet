// Parchment coffee, from the pulper to the ship. It's kept as three weights and not as
// percentages, so that a blend is an exact sum.
import ./units { BasisPoints, Grams, whole }

// `sound` and `defective` are the beans' dry weights.
pub data Coffee { sound: Grams, defective: Grams, water: Grams }

pub fn Coffee.dry_weight(self) -> Grams { @sound + @defective }

pub fn Coffee.weight(self) -> Grams { @sound + @defective + @water }

pub fn Coffee.plus(self, other: Coffee) -> Coffee {
  Coffee {
    sound: @sound + other.sound,
    defective: @defective + other.defective,
    water: @water + other.water,
  }
}

// Water as a part of the whole weight, rounded up.
pub fn Coffee.moisture(self) -> BasisPoints {
  claim result == rounded_up(@water, @sound + @defective + @water)

  part_of(@water, @weight())
}

// Defective beans as a part of the dry weight, rounded up.
pub fn Coffee.defects(self) -> BasisPoints {
  claim result == rounded_up(@defective, @sound + @defective)

  part_of(@defective, @dry_weight())
}

// `part / total` in hundredths of a percent.
pub spec fn rounded_up(part: Int, total: Int) -> Int {
  if total <= 0 { 0 } else { (10_000 * part + total - 1) / total }
}

fn part_of(part: Grams, total: Grams) -> BasisPoints {
  require part <= total

  if total == 0 { 0 } else { (part * whole).ceil_div(total) }
}

test "moisture is a part of the whole weight, and defects of the dry weight" {
  coffee = Coffee { sound: 855, defective: 45, water: 100 }
  expect coffee.moisture() == 1000 and coffee.defects() == 500
  expect Coffee { ..coffee, water: 101 }.moisture() == 1009
}
