// Export contracts, and what a lot has to be to fill one.
import random { Rng }
import ./coffee { Coffee, rounded_up }
import ./refusal { Refusal }
import ./units { BasisPoints, Day, Grams, Pesos, worth }

pub table Grade | max_defects: BasisPoints | usual_price: Pesos {
  standard      | 1000                     | 21_000
  excelso       | 600                      | 25_000
  specialty     | 300                      | 30_000
}

// Every grade has to be within these.
pub const min_moisture = 1000
pub const max_moisture = 1200

const freight_per_kilo = 800
const penalty_per_kilo = 2000

// How many growers are still playing, once that's fewer than a contract was sized for.
pub data Turnout { playing: Size, sized_for: Size } where playing < sized_for

pub data Contract {
  grade: Grade,
  weight: Grams,
  price: Pesos,              // for a kilo
  due: Day,                  // A lot can be shipped until the end of this day.
  turnout: Turnout? = none,  // It's none while the whole penalty is owed.
}

const due_days: [Day] = [12, 16, 20, 24, 28]

// A season's contracts are sized to take about half of what its growers' trees bear.
pub fn draw(growers: Size, edit rng: Rng) -> List<Contract> {
  var grades: List<Grade> = [:standard, :excelso, :excelso, :specialty, :specialty]
  rng.shuffle(edit grades)

  List.filled_by(due_days.size, i => Contract {
    grade: grades[i],
    weight: 1000 * growers * rng.between(60, 85),
    price: grades[i].usual_price + 100 * rng.between(-15, 15),
    due: due_days[i],
  })
}

// Whether coffee of these weights has the contract's weight and its quality.
pub spec fn Contract.is_met_by(self, sound: Int, defective: Int, water: Int) -> Bool {
  weight = sound + defective + water
  percent_allowed = match @grade {
    :standard => 10
    :excelso => 6
    :specialty => 3
  }

  weight >= @weight
    and 1000 <= rounded_up(water, weight) <= 1200
    and rounded_up(defective, sound + defective) <= 100 * percent_allowed
}

// Returns why this coffee can't fill the contract today, or none if it can. Its weight goes by the
// gram, and its quality by the rounded percentages that players see.
pub fn Contract.shortfall(self, coffee: Coffee, today: Day) -> Refusal? {
  claim (result is none)
    == (today <= @due and @is_met_by(coffee.sound, coffee.defective, coffee.water))

  if today > @due { return :past_due }
  if coffee.weight() < @weight { return :lot_too_light }
  if coffee.moisture() > max_moisture { return :lot_too_wet }
  if coffee.moisture() < min_moisture { return :lot_too_dry }
  if coffee.defects() > @grade.max_defects { return :too_many_defects }

  none
}

pub fn Contract.value(self) -> Pesos { worth(@weight, @price) }

pub fn Contract.freight(self) -> Pesos { worth(@weight, freight_per_kilo) }

// 2,000 a kilo is 2 a gram.
pub spec fn Contract.penalty_due(self) -> Int {
  if @turnout is some(turnout) {
    2 * @weight * turnout.playing / turnout.sized_for
  } else {
    2 * @weight
  }
}

// What the cooperative pays if the contract isn't filled. The part of those who have left is let
// off.
pub fn Contract.penalty(self) -> Pesos {
  claim result == @penalty_due()
  claim 0 <= result <= 2 * @weight

  whole = worth(@weight, penalty_per_kilo)
  if @turnout is some(turnout) { whole * turnout.playing / turnout.sized_for } else { whole }
}
