// The harvest itself. It knows growers only by their seats, and nothing of the real clock.
import server/store
import ./settlement { PaymentRule }
import ./units { Day, last_day }

pub type Harvest {
  pub readonly rule: PaymentRule,
  pub readonly day: Day = 1,
  pub readonly is_settled: Bool = false,
}

pub Harvest is store.Row

pub fn Harvest.new(rule: PaymentRule) -> Harvest { Harvest { rule } }

pub fn Harvest.end_day(edit self) {
  if @day == last_day { @is_settled = true } else { @day += 1 }
}
