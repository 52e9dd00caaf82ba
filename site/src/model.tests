// A slow, plain version of one step, which shares no code with the real one. The claims say what a
// step can't do, and this checks that it does all that it should, in the full-size flower.
import shading { vec2 }
import ./jars { JarNumber, Place }
import ./petal { Spot }
import ./sap { Dye, Sap }
import ./stem { Seam }
import ./world { World }

// `saps` has the jars first, and then the cells.
fn pass(edit saps: [Sap], from: Int, to: Int, water: Int) {
  if water <= 0 { return }
  (a, b) = (saps[from], saps[to])
  (red, yellow, blue) =
    (a.red * water / a.water, a.yellow * water / a.water, a.blue * water / a.water)
  saps[from] = Sap {
    water: a.water - water,
    red: a.red - red,
    yellow: a.yellow - yellow,
    blue: a.blue - blue,
  }

  saps[to] = Sap {
    water: b.water + water,
    red: b.red + red,
    yellow: b.yellow + yellow,
    blue: b.blue + blue,
  }
}

fn saps_in(world: World) -> List<Sap> {
  world.plumbing.jars + world.plumbing.cells.map(cell => cell.sap)
}

fn seep(edit saps: [Sap], world: World, link_count: Int) {
  for link in world.plumbing.links[..link_count] {
    if link.is_cut { continue }
    (a, b) = (6 + link.a, 6 + link.b)
    (a_size, b_size) = (world.plumbing.cells[link.a].size, world.plumbing.cells[link.b].size)
    surplus = (saps[a].water * b_size - saps[b].water * a_size) / (a_size + b_size)
    water = surplus * link.ease / 1000
    if water > 0 { pass(edit saps, a, b, water) } else { pass(edit saps, b, a, -water) }
  }
}

// No jar is moved here, so each one's number is its place.
fn after_a_step(world: World) -> List<Sap> {
  var saps = saps_in(world)
  for k, rate in world.drying { saps[6 + k].water -= saps[6 + k].water * rate / 1_000_000 }
  for _ in 0..20 {
    for vein, tip in world.tips {
      :in_jar(jar) = tip.rest else continue
      pass(edit saps, jar, 6 + vein, min(600_000 - saps[6 + vein].water, saps[jar].water))
    }

    seep(edit saps, world, 148)
  }

  seep(edit saps, world, world.plumbing.links.size)
  saps
}

type Change = slit(Seam) | nick(Spot) | lift(stem.Vein) | drip(JarNumber, Dye) | wait
type Changes = List<Change> where it.size <= 8

test "each step agrees with the plain version" (places: [Place; 6], changes: Changes) {
  set_time_limit(2m)
  var world = World(1, places)
  for change in changes {
    match change {
      :slit(seam) => world.slit(seam)
      :nick(spot) => world.nick(spot)
      :lift(vein) => world.move_strand(stem.strand_of(world.plumbing, vein), :in_air(vec2(0, 70)))
      :drip(jar, dye) => world.squeeze_dropper(jar, dye)
      :wait => {}
    }

    expected = after_a_step(world)
    world.step()
    expect saps_in(world) == expected
  }
}

test "they still agree once the fan is blowing and the dye has reached the rims" {
  set_time_limit(2m)
  var world = World.opening()
  world.air.switch(:fan)
  for _ in 0..900 {
    expected = after_a_step(world)
    world.step()
    expect saps_in(world) == expected
  }

  expect world.plumbing.cells[Spot { petal: 41, column: 10, row: 9 }.cell()].sap.all_dye() > 0
}
