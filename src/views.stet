// What several replies have in common.
import ./coffee { Coffee }
import ./units { BasisPoints, Grams }

pub type Kg = Decimal(3)
pub type Percent = Decimal(2)

pub fn kg(grams: Grams) -> Kg { Kg.units(grams) }

pub fn percent(part: BasisPoints) -> Percent { Percent.units(part) }

pub data CoffeeView { kg: Kg, dry_kg: Kg, moisture: Percent, defects: Percent }

pub fn coffee_view(coffee: Coffee) -> CoffeeView {
  claim result.kg == Kg.units(coffee.sound + coffee.defective + coffee.water)
  claim result.dry_kg == Kg.units(coffee.sound + coffee.defective)
  claim result.moisture == Percent.units(coffee.moisture())
  claim result.defects == Percent.units(coffee.defects())

  CoffeeView {
    kg: kg(coffee.weight()),
    dry_kg: kg(coffee.dry_weight()),
    moisture: percent(coffee.moisture()),
    defects: percent(coffee.defects()),
  }
}
