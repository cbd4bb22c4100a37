fn laden() -> Plot {
  Plot {
    green: [Flush { day: 9, kilos: 10 }, Flush { day: 10, kilos: 90 }],
    ripe: 300,
    overripe: 100,
  }
}

test "selective pickers take only ripe cherries" {
  var plot = laden()
  expect plot.pick(:selective, 2) == Cherries { green: 0, ripe: 120, overripe: 0 }
  expect plot.pick(:selective, 4) == Cherries { green: 0, ripe: 180, overripe: 0 }
  expect plot.pick(:selective, 4).kilos() == 0
}

test "quick pickers take overripe cherries as they come" {
  var plot = laden()
  expect plot.pick(:quick, 4) == Cherries { green: 0, ripe: 255, overripe: 85 }
}

test "stripping also takes the cherries that would have ripened next" {
  var plot = laden()
  expect plot.pick(:strip, 2) == Cherries { green: 24, ripe: 162, overripe: 54 }
  expect plot.green.map(flush => flush.kilos) == [0, 76]
}

test "cherries ripen, turn and fall overnight" {
  var plot = laden()
  plot.ripen(9)
  expect (plot.green_kilos(), plot.ripe, plot.overripe, plot.fallen) == (90, 250, 126, 34)
}

test "a batch is as good as its cherries" {
  ripe = Cherries { green: 0, ripe: 100, overripe: 0 }.pulped()
  expect (ripe.weight(), ripe.moisture(), ripe.defects()) == (40_000, 5500, 200)
  expect Cherries { green: 10, ripe: 70, overripe: 20 }.pulped().defects() == 1040
}

test "every cherry is picked, fallen or still on the tree" (
  seed: u32,
  altitude: Altitude,
  orders: List<(Method, Pickers)?>,
) {
  var rng = random.new(seed)
  var plot = Plot(altitude, edit rng), picked = 0
  for day in 2..=28 {
    if orders.get(day - 2) is some(some((method, pickers))) {
      picked += plot.pick(method, pickers).kilos()
    }

    plot.ripen(day)
    expect picked + plot.fallen + plot.green_kilos() + plot.ripe + plot.overripe == 1215
  }

  expect plot.green.is_empty()
}
