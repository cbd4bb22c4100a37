// The drying yard, which holds each batch from its picking until it's sold or delivered.
import server/store
import ./coffee { Coffee }
import ./units { Day, Seat }

// One day's picking on one farm, so its grower knows it by that day.
pub data Batch { grower: Seat, picked_on: Day, coffee: Coffee }

pub type Yard { pub readonly batches: List<Batch> = [] }

pub Yard is store.Row

pub fn Yard.new() -> Yard { Yard {} }

pub fn Yard.add(edit self, grower: Seat, picked_on: Day, coffee: Coffee) {
  @batches.push(Batch { grower, picked_on, coffee })
}
