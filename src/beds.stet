// How a season's drying beds are given out.

// Under `first_come`, a grower takes a free bed at once. Under `by_turn`, the beds are shared out
// each evening.
pub type BedRule = first_come | by_turn
