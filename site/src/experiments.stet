// Experiments that run by themselves, with a commentary, to show what can be made. Each begins as
// New flower does, with a whole stem in the clear jar.
import shading { vec2 }
import ./air { Kind }
import ./jars { Mix, Place }
import ./room { steps_per_second }
import ./sap { Dye }
import ./stem { Seam, Vein }
import ./tips { Rest }
import ./world { World }

// An experiment's last words stay on the board for this many seconds.
const closing_seconds = 15

pub table Experiment | label: Str {
  rainbow            | "Rainbow"
  edges              | "Painted edges"
  sunset             | "Sunset"
  stripes            | "Candy stripes"
  thirst             | "One thirsty side"
}

type Move =
  | bring(Mix, Place)
  | drip(Mix, Dye, drops: Int)
  | slit(Seam)
  | stand(Vein, Rest)
  | switch(Kind, is_on: Bool)

pub type Cue { pub readonly second: Int, pub readonly caption: Text, moves: List<Move> }

fn at(second: Int, caption: Str, moves: [Move]) -> Cue { Cue { second, caption, moves } }

const rainbow_cues: List<Cue> = [
  at(0, "A rainbow needs orange, so mix red and yellow.", [
    :drip(:clear, :red, 3), :drip(:clear, :yellow, 4),
  ]),
  at(3, "Put the jars in order.", [:bring(:clear, 2), :bring(:green, 4)]),
  at(5, "Slit the stem into six strands, one for each jar.", [
    :slit(0), :slit(1), :slit(2), :slit(3), :slit(4),
    :stand(0, :in_jar(0)), :stand(1, :in_jar(1)), :stand(2, :in_jar(2)), :stand(4, :in_jar(4)),
    :stand(5, :in_jar(5)),
  ]),
  at(14, "Each vein in the stem feeds its own wedge of petals.", []),
]

const edges_cues: List<Cue> = [
  at(0, "Give the flower one short drink of violet.", [:bring(:violet, 3), :switch(:fan, true)]),
  at(10, "Now chase the color with clear water.", [:bring(:clear, 3)]),
  at(24, "The water leaves by the rims, but the dye can't. It's stuck there.", [
    :switch(:fan, false),
  ]),
]

const sunset_cues: List<Cue> = [
  at(0, "Start with red. The first color ends up farthest out.", [:bring(:red, 3)]),
  at(24, "Swap in the yellow jar.", [:bring(:yellow, 3)]),
  at(34, "Yellow pushes the red outward, and they meet in orange.", []),
]

const stripes_cues: List<Cue> = [
  at(0, "Let blue soak in between the veins. That takes a while.", [:bring(:blue, 3)]),
  at(28, "Now swap in a strong red.", [:bring(:red, 3), :drip(:red, :red, 3)]),
  at(36, "Veins change color quickly and the rest slowly, and that makes stripes.", []),
]

const thirst_cues: List<Cue> = [
  at(0, "Slit the stem, and give each half a color.", [
    :slit(2), :stand(0, :in_jar(1)), :stand(3, :in_jar(4)),
  ]),
  at(14, "Lift one half out. Which petals will droop?", [:stand(0, :in_air(vec2(-24, 70)))]),
  at(38, "Water can't cross the slit, so one side went thirsty. Put it back!", [
    :stand(0, :in_jar(1)),
  ]),
]

pub table cues(experiment: Experiment) -> [Cue] {
  :rainbow => rainbow_cues
  :edges   => edges_cues
  :sunset  => sunset_cues
  :stripes => stripes_cues
  :thirst  => thirst_cues
}

// The last cue that the clock has reached, for as long as its words are on the board.
pub fn Experiment.latest_cue(self, steps: Int) -> Cue? {
  second = steps / steps_per_second
  if second >= (try cues(self).last()).second + closing_seconds { return none }
  cues(self).last_where(cue => cue.second <= second)
}

// Makes the moves that are set for the very step that the world is at, if there are any.
pub fn Experiment.perform_due_cue(self, edit world: World) {
  if @latest_cue(world.steps) is some(cue) and cue.second * steps_per_second == world.steps {
    cue.perform(edit world)
  }
}

fn Cue.perform(self, edit world: World) {
  claim world.plumbing.keeps_cuts_of(old world.plumbing)
  claim world.plumbing.cells == old world.plumbing.cells and world.drying == old world.drying
  claim world.steps == old world.steps
    and world.plumbing.added.water == old world.plumbing.added.water

  for move in @moves {
    match move {
      :bring(mix, place) => jars.move(edit world.jars, Int(mix), place)
      :drip(mix, dye, drops) => for _ in 0..drops {
        // Someone may have filled the jar with dye already, and then it needs no more.
        world.squeeze_dropper(Int(mix), dye) catch _ { break }
      }
      :slit(seam) => world.slit(seam)
      :stand(vein, rest) => world.move_strand(stem.strand_of(world.plumbing, vein), rest)
      :switch(kind, is_on) => world.air.appliance(kind).is_on = is_on
    }
  }
}
