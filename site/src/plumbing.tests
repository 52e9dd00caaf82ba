import ./seeping { seep }

// A jar of red water, and four cells in a row, of which the first can drink from it.
fn wick() -> Plumbing {
  var plumbing = Plumbing(1)
  plumbing.pour(0, Sap { water: 10_000_000, red: 10_000_000 })
  for _ in 0..4 { plumbing.add_cell(1, 0) }
  for k in 0..3 { plumbing.join(k, k + 1, 1000) }
  plumbing
}

// Only the last cell is open to the air.
fn dry_the_tip(edit plumbing: Plumbing, steps: Int) {
  for _ in 0..steps {
    plumbing.drink(0, 0)
    seep(edit plumbing, 3)
    plumbing.evaporate([0, 0, 0, 20_000])
  }
}

test "with no evaporation, nothing is drawn from the jar" {
  var plumbing = wick()
  plumbing.drink(0, 0)
  seep(edit plumbing, 3)
  expect plumbing == wick()
}

test "dye gathers where the water leaves" {
  var plumbing = wick()
  dry_the_tip(edit plumbing, 2000)
  (middle, tip) = (plumbing.cells[2].sap, plumbing.cells[3].sap)
  expect (middle.red - middle.water).abs() < middle.water / 100
  expect tip.red > tip.water * 30
}

test "the tissue beyond a cut dries out and stays white" {
  var plumbing = wick()
  plumbing.cut(1)
  dry_the_tip(edit plumbing, 2000)
  expect plumbing.cells[1].sap == Sap { water: water_per_size }
  expect plumbing.cells[2].sap.water < 100 and plumbing.cells[3].sap.red == 0
}

test "a jar that's drunk dry has given up all of its dye" {
  var plumbing = wick()
  dry_the_tip(edit plumbing, 12_000)
  expect plumbing.jars[0] == Sap {}
  expect plumbing.cells.sum(cell => cell.sap.red) == 10_000_000
}

test "each jar's dye is remembered, wherever it has got to" {
  var plumbing = Plumbing(2)
  plumbing.add_cell(1, 0)
  plumbing.evaporate([500_000])
  plumbing.pour(1, Sap { water: 100, red: 7 })
  plumbing.drink(1, 0)
  plumbing.pour(1, Sap { water: 5, red: 1, blue: 2 })
  expect plumbing.jars == [Sap {}, Sap { water: 5, red: 1, blue: 2 }]
  expect plumbing.given == [Sap {}, Sap { red: 8, blue: 2 }]
}

test "water runs back down a link if the thirst is at that end" {
  var plumbing = wick()
  plumbing.evaporate([500_000, 0, 0, 0])
  seep(edit plumbing, 1)
  expect plumbing.cells.map(cell => cell.sap.water) == [37_500, 37_500, 50_000, 50_000]
}
