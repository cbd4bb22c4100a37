// What the game counts in.

pub const last_day = 28

// A day of the harvest. The assembly meets on day 0, before it.
pub type Day = Int where 1 <= it <= last_day

// A settled harvest stays on its last day, though that day has ended. So claims count it as being
// on this one, by which every contract has fallen due.
pub const after_settlement = 29

// A grower's position in the season's list of them. It's fixed once the season has started.
pub type Seat = Size

pub type Grams = Int where it >= 0

// Hundredths of a percent, so `whole` is all of something.
pub const whole = 10_000
pub type BasisPoints = Int where 0 <= it <= whole

// Whole Colombian pesos.
pub type Pesos = Int

// What a weight is worth at a price for a kilo, rounded down.
pub fn worth(grams: Grams, per_kilo: Pesos) -> Pesos { grams * per_kilo / 1000 }
