const excelso = Contract { grade: :excelso, weight: 100_000, price: 25_000, due: 12 }

test "a lot that's exactly at every limit fills a contract" {
  expect excelso.shortfall(Coffee { sound: 82_720, defective: 5280, water: 12_000 }, 12) is none
  expect excelso.shortfall(Coffee { sound: 90_000, defective: 0, water: 10_000 }, 1) is none
}

test "one that's a day or a gram past a limit doesn't" {
  limit = Coffee { sound: 82_720, defective: 5280, water: 12_000 }
  expect excelso.shortfall(limit, 13) == :past_due
  expect excelso.shortfall(Coffee { ..limit, water: 11_999 }, 12) == :lot_too_light
  expect excelso.shortfall(Coffee { ..limit, water: 12_001 }, 12) == :lot_too_wet
  expect excelso.shortfall(Coffee { ..limit, defective: 5281 }, 12) == :too_many_defects

  // These show 10.00% and 9.99%.
  expect excelso.shortfall(Coffee { sound: 90_100, defective: 0, water: 10_000 }, 12) is none
  expect excelso.shortfall(Coffee { sound: 90_101, defective: 0, water: 10_000 }, 12)
    == :lot_too_dry
}
