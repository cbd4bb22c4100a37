// How a season's drying beds are given out, and what a grower can ask for.
import ./drying { Place }

// Under `first_come`, a grower takes a free bed at once. Under `by_turn`, they wish for one, and
// the beds are shared out each evening.
pub type BedRule = first_come | by_turn

// Where a grower wants a batch, best first.
pub type Wish = List<Place>
  where it.size <= 3
      and it.all(place => place is not :sacks and it.count(other => other == place) == 1),
    "must be up to three of patio, covered and dryer, with none twice"
