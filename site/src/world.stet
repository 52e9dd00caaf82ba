// Everything on the table, and how it moves from one step to the next.
import shading { Camera2d, Vec2 }
import ./air { Air, Appliance, Kind }
import ./bloom { Pose }
import ./dropper { has_gained }
import ./flower { water_drunk }
import ./jars { Jar, JarNumber, Lineup, Place, Splash }
import ./petal { PetalNumber, Spot }
import ./plumbing { Millionths, Plumbing, dried }
import ./ribbons { Ribbon }
import ./room { step_seconds }
import ./sap { Dye }
import ./stem { Seam, Strand }
import ./tips { Rest, Tip }
import ./vapor { Wisp }
import ./wilting

// Every flower after the first has a whole stem, at the place where the clear jar usually stands.
pub const new_flower_place: Place = 3

// The first is already slit in three, and stands in the red, yellow and blue jars, so that there's
// something to watch at once.
const opening_places: [Place; stem.vein_count] = [1, 1, 2, 2, 4, 4]

// `tips` has one for each of the stem's veins, and `drying` has a rate for each cell. `shown` is
// the part of the room that's in the window.
pub type World {
  pub readonly plumbing: Plumbing,
  pub readonly poses: List<Pose>,
  pub jars: [Jar; jars.count],
  pub tips: [Tip; stem.vein_count],
  pub readonly drying: List<Millionths>,
  pub air: Air = Air {},
  pub readonly wisps: List<Wisp> = [],
  pub readonly shown: Camera2d = room.first_view,
  pub readonly steps: Int = 0,
}
  // Its lists fit the flower and the row of jars.
  claim @poses.size == bloom.petal_count and petal.has_petals(@plumbing, bloom.petal_count)
  claim @plumbing.cells.size == stem.cell_count + bloom.petal_count * petal.cell_count
  claim @drying.size == @plumbing.cells.size and @plumbing.jars.size == jars.count and @steps >= 0
  // No jar overflows.
  claim every jar in @plumbing.jars { jar.water <= jars.capacity }
  // Dye is only added in whole drops.
  claim every dye: Dye { @plumbing.added.amount_of(dye) % jars.drop_size == 0 }
  // Each petal is posed with just the wilt that its own water gives it.
  claim wilting.is_shown(@plumbing, @poses)
  // Once slit, one strand's tissue has no way left to another's.
  claim stem.keeps_strands_apart(@plumbing)
  // A cut never heals.
  claim every method { @plumbing.keeps_cuts_of(old @plumbing) }
  // Only time and the dropper change what the jars and the flower hold.
  claim every method except [step, squeeze_dropper] { @plumbing.is_only_cut_since(old @plumbing) }
  // Only time changes how much the flower has drunk. Topping up a jar doesn't.
  claim every method except [step] { water_drunk(@plumbing) == water_drunk(old @plumbing) }

// A white flower, with each vein standing at one of these places. The stem is slit where they
// differ.
pub fn World.new(
  seed: Int,
  places: [Place; stem.vein_count],
  lineup: Lineup = Lineup.usual(),
) -> World {
  claim result.steps == 0 and water_drunk(result.plumbing) == 0
  claim lineup.is_set_out(result.jars, result.plumbing) and result.plumbing.is_white()
  claim every vein, place in places { result.tips[vein].rest == :in_jar(place) }
  claim if every place in places { place == places[0] } { result.plumbing.is_uncut() }

  var poses = bloom.arrange(seed)
  var plumbing =
    flower.grow(jars.count, poses.size, (number, column) => poses[number].feeder(column))
  row = jars.set_out(edit plumbing, lineup)
  for seam in 0..stem.seam_count {
    if places[seam] != places[seam + 1] { stem.slit(edit plumbing, seam) }
  }

  wilting.show(plumbing, edit poses)
  var tips = [Tip(0); stem.vein_count]
  for vein, place in places { tips[vein] = Tip(place) }
  World { plumbing, poses, jars: row, tips, drying: flower.still_air(poses.size) }
}

// The table as the page opens.
pub fn World.opening(seed: Int = 1) -> World { World(seed, opening_places) }

// The jar that each vein is drinking from.
pub fn World.sources(self) -> List<Size?> { @tips.map(tip => tip.source(@jars)) }

pub fn World.has_drunk_a_jar_dry(self) -> Bool {
  @sources().any(source => source is some(jar) and @plumbing.jars[jar].water == 0)
}

pub fn World.ribbons(self) -> List<Ribbon> { ribbons.of_strands(@plumbing, @tips) }

pub fn World.move_strand(edit self, strand: Strand, rest: Rest) {
  for vein in strand.first..=strand.last { @tips[vein].rest = rest }
}

// A strand that's over a jar drops into it, and one that's anywhere else stays in the air.
pub fn World.put_down_strand(edit self, strand: Strand) {
  if @tips[strand.first].rest is :in_air(at) { @move_strand(strand, tips.rest_for(at)) }
}

// The table doesn't know which jar or strand is in hand, so this puts them all down.
pub fn World.put_all_down(edit self) {
  jars.put_all_down(edit @jars)
  for strand in stem.strands(@plumbing) { @put_down_strand(strand) }
}

pub fn World.slit(edit self, seam: Seam) {
  claim every other: Seam {
    stem.is_slit(@plumbing, other) == (other == seam or stem.is_slit(old @plumbing, other))
  }

  stem.slit(edit @plumbing, seam)
}

pub fn World.nick(edit self, spot: Spot) { petal.nick(edit @plumbing, spot) }

pub fn World.squeeze_dropper(edit self, jar: JarNumber, dye: Dye?) {
  claim if fails {
    identical(self, old self)
  } else {
    has_gained(@plumbing.added, old @plumbing.added, dye)
  }

  claim succeeds
    == (dropper.dose(old @plumbing.jars[jar], dye) returns sap
      and (old @plumbing.added).can_mix_with(sap))

  // It all goes into this jar.
  claim @plumbing.cells == old @plumbing.cells
  claim every other, was in old @plumbing.jars { other == jar or @plumbing.jars[other] == was }
  claim every other, was in old @plumbing.given { other == jar or @plumbing.given[other] == was }

  before = @plumbing.jars[jar]
  dose = dropper.dose(before, dye)
  if not @plumbing.added.can_mix_with(dose) { fail dropper.Refusal.used_up }
  @plumbing.pour(jar, dose)
  @jars[jar].splash = Splash { dye, before, age: 0 }
}

pub fn World.move_appliance(edit self, kind: Kind, to: Vec2) {
  @air.appliance(kind).move_to(to, @shown)
}

// Keeps the fan and the lamp in view.
pub fn World.fit_to(edit self, shown: Camera2d) {
  claim @is_a_view_of(old self)

  if shown == @shown { return }
  @shown = shown
  for kind in Kind.all { @move_appliance(kind, @air.appliance(kind).head) }
}

// It's the same in every way, except perhaps for the window and where that has put the two heads.
pub spec fn World.is_a_view_of(self, other: World) -> Bool {
  air = Air {
    ..other.air,
    fan: Appliance { ..other.air.fan, head: @air.fan.head },
    lamp: Appliance { ..other.air.lamp, head: @air.lamp.head },
  }

  identical(self, World { ..other, air, shown: @shown })
}

// The clock for animations, in seconds. It starts again each hour, before an F32 gets too coarse.
pub fn World.time(self) -> F32 { F32(@steps % 216_000) * step_seconds }

// Each cell has dried at its own rate, and then water has moved only as the flower's rules allow.
pub spec fn World.is_a_step_after(self, earlier: World) -> Bool {
  flower.has_only_seeped(@plumbing, dried(earlier.plumbing.cells, earlier.drying), @sources())
}

// Nothing has dried, drunk or wilted, and the clock is where it was.
pub spec fn World.has_stood_still_since(self, earlier: World) -> Bool {
  identical(self, World { ..earlier, jars: @jars, tips: @tips, air: @air })
}

pub fn World.step(edit self) {
  claim @is_a_step_after(old self) and @steps == old @steps + 1
  claim @plumbing.added == old @plumbing.added and @plumbing.links == old @plumbing.links
  claim @plumbing.given == old @plumbing.given

  // A jar that no strand stands in is left as it was.
  claim every jar, was in old @plumbing.jars { @sources().has(jar) or @plumbing.jars[jar] == was }

  // What the flower has drunk goes up by exactly what the jars lose.
  claim water_drunk(@plumbing) - water_drunk(old @plumbing)
    == (old @plumbing.jars).sum(jar => jar.water) - @plumbing.jars.sum(jar => jar.water)

  @steps += 1
  @air.step()
  for edit jar in @jars {
    jar.splash.step()
    jar.slide()
  }

  for edit tip in @tips { tip.step(@jars) }
  flower.step(edit @plumbing, @sources(), @drying)
  wilting.show(@plumbing, edit @poses)
  @stir_petals()
  vapor.drift(edit @wisps, @air, @time())
  @wisps += vapor.rising_from(@plumbing, @poses, @drying, @steps)

  // The air changes slowly, so the petals take turns to have it measured.
  @expose(@steps % @poses.size)
}

fn World.stir_petals(edit self) {
  time = @time()
  for edit pose in @poses {
    pose.stir(@air.fan.aim() * @air.wind_at(pose.point(0, 0.9)), time)
  }
}

fn World.expose(edit self, number: PetalNumber) {
  for k in 0..petal.cell_count {
    spot = Spot.numbered(number * petal.cell_count + k)
    at = @poses[number].middle_of(spot)
    @drying[spot.cell()] = @air.drying_at(at, petal.openness(spot.column, spot.row))
  }
}
