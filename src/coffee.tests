// Ten kilos of coffee that shows this moisture.
pub fn coffee_at(moisture: Int) -> Coffee {
  Coffee { sound: 10_000 - moisture, defective: 0, water: moisture }
}
