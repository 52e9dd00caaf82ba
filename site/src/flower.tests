import ./petal { Spot }
import ./sap { Sap }
import ./stem { Strand }
import ./wilting { wilt_of }

const red_jar = 0
const blue_jar = 1
const clear_jar = 2

// A small flower, in which each of the stem's veins feeds the petal of the same number.
fn six_petals() -> Plumbing {
  var plumbing = grow(3, 6, (number, _) => number)
  plenty = 1_000_000_000
  plumbing.pour(red_jar, Sap { water: plenty, red: plenty })
  plumbing.pour(blue_jar, Sap { water: plenty, blue: plenty })
  plumbing.pour(clear_jar, Sap { water: plenty })
  plumbing
}

fn stand(edit plumbing: Plumbing, left: Size?, right: Size?, seconds: Int) {
  air = still_air(6)
  for _ in 0..seconds * 60 {
    step(edit plumbing, [left, left, left, right, right, right], air)
  }
}

fn sap_at(plumbing: Plumbing, column: Int, row: Int) -> Sap {
  plumbing.cells[Spot { petal: 0, column, row }.cell()].sap
}

fn cut_pairs(plumbing: Plumbing) -> List<(Int, Int)> {
  plumbing.links.filter(link => link.is_cut).map(link => (Int(link.a), Int(link.b)))
}

test "a slit cuts every link across its seam, below the tape and above it, and no other" {
  var plumbing = six_petals()
  seam = each(0..5)
  stem.slit(edit plumbing, seam)
  expect cut_pairs(plumbing)
    == List.filled_by(14, level => (level * 6 + seam, level * 6 + seam + 1))
  expect stem.strands(plumbing)
    == [Strand { first: 0, last: seam }, Strand { first: seam + 1, last: 5 }]
}

test "a nick cuts the link between a cell and the one inside it" {
  var plumbing = six_petals()
  spot = Spot { petal: 4, column: 3, row: 6 }
  petal.nick(edit plumbing, spot)
  expect cut_pairs(plumbing) == [(Spot { ..spot, row: 5 }.cell(), spot.cell())]
}

test "each half of a slit stem takes its own dye to its own petals" {
  var plumbing = six_petals()
  stem.slit(edit plumbing, 2)
  stand(edit plumbing, red_jar, blue_jar, 60)
  for number in 0..6 {
    red = petal.cells_of(plumbing, number).sum(cell => cell.sap.red)
    blue = petal.cells_of(plumbing, number).sum(cell => cell.sap.blue)
    expect if number < 3 { red > 1_000_000 and blue == 0 } else { blue > 1_000_000 and red == 0 }
    expect wilt_of(plumbing, number) == 0
  }
}

test "dye runs up the veins ahead of the tissue between them" {
  var plumbing = six_petals()
  while sap_at(plumbing, 5, 4).red < 50_000 { stand(edit plumbing, red_jar, red_jar, 1) }
  expect sap_at(plumbing, 5, 4).red > sap_at(plumbing, 4, 4).red * 3 > 0
}

test "clear water after dye rinses the veins, and leaves a colored rim" {
  var plumbing = six_petals()
  stand(edit plumbing, red_jar, red_jar, 20)
  stand(edit plumbing, clear_jar, clear_jar, 80)
  expect sap_at(plumbing, 5, 9).red > sap_at(plumbing, 4, 5).red * 4
  expect sap_at(plumbing, 4, 5).red > sap_at(plumbing, 5, 5).red * 10
}

test "petals whose strand is out of the water wilt, and recover when it's put back" {
  var plumbing = six_petals()
  stem.slit(edit plumbing, 2)
  stand(edit plumbing, clear_jar, none, 120)
  expect wilt_of(plumbing, 0) == 0 and wilt_of(plumbing, 5) > 400

  stand(edit plumbing, clear_jar, clear_jar, 30)
  expect wilt_of(plumbing, 5) == 0
}

test "a petal that's cut right across stays white beyond the cut, and wilts alone" {
  var plumbing = six_petals()
  for column in 0..petal.columns { petal.nick(edit plumbing, Spot { petal: 0, column, row: 3 }) }
  stand(edit plumbing, red_jar, red_jar, 90)
  expect petal.cells_of(plumbing, 0)[3 * petal.columns..].all(cell => cell.sap.red == 0)
  expect wilt_of(plumbing, 0) > 700 and wilt_of(plumbing, 1) == 0
}

// The knife's advice promises both.
test "dye finds a way around a small cut, unless that's at the rim, where the tips dry up" {
  var plumbing = six_petals()
  row = each(1..petal.rows)
  for column in 4..=6 { petal.nick(edit plumbing, Spot { petal: 0, column, row }) }
  stand(edit plumbing, red_jar, red_jar, 60)
  tip = sap_at(plumbing, 5, 9)
  expect if row == 9 { tip.red == 0 and tip.water < 1000 } else { tip.red > 100_000 }
}
