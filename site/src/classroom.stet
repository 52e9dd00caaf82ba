// One visit to the page: the flower on the table, the hand, any experiment that's running, and
// photographs of the latest flowers.
import ./dropper { has_gained }
import ./experiments { Cue, Experiment, starting_place }
import ./hand { Gesture, Hand, dye_in }
import ./photos { Photo }
import ./room { steps_per_second }
import ./settling { Nudges, Setup }
import ./stem
import ./world { World }

// An experiment's last words stay on the board for this many seconds.
const closing_seconds = 15

pub type Input = gesture(Gesture) | new_flower | start(Experiment) | switch_pause

pub type Classroom {
  pub readonly world: World,
  pub readonly hand: Hand = Hand(),
  experiment: Experiment? = none,
  pub readonly is_paused: Bool = false,
  nudges: Nudges = Nudges {},
  pub readonly photos: List<Photo> = [],
  pub readonly flower_count: Int = 1,
}
  claim @photos.size <= photos.most_kept
  // The page changes the flower only through these two, so their claims cover all that it does.
  claim every pub method except [apply, step] { @world.plumbing == old @world.plumbing }

// The first flower is already slit and standing in dye, so there's something to watch at once.
pub fn Classroom.new() -> Classroom { Classroom { world: World(1) } }

pub fn Classroom.apply(edit self, input: Input) {
  claim never panics except [Classroom.start_over]  // That counts the flowers.
  claim terminates

  // A gesture never heals a cut, or changes what a cell holds.
  claim if input is :gesture(_) {
    @world.plumbing.keeps_cuts_of(old @world.plumbing)
      and @world.plumbing.cells == old @world.plumbing.cells
  }

  // Only a press with the dropper adds anything, and then just one drop of the dye that's in it.
  claim if input is :gesture(gesture) {
    @world.plumbing.is_only_cut_since(old @world.plumbing)
      or (succeeds
        and gesture is :press(_)
        and @hand.tool is :red | :yellow | :blue | :water
        and has_gained(@world.plumbing.added, old @world.plumbing.added, dye_in(@hand.tool)))
  }

  match input {
    :gesture(gesture) => @make(gesture)
    :new_flower => @start_over(none)
    :start(experiment) => @start_over(experiment)
    :switch_pause => @is_paused = not @is_paused
  }
}

fn Classroom.make(edit self, gesture: Gesture) {
  before = Setup.of(@world)
  @hand.apply(gesture, edit @world)
  if @is_paused { @nudges.note(before, @world) }
}

// Brings a whole white flower and fresh jars. With no experiment, the knife is ready to slit it.
fn Classroom.start_over(edit self, experiment: Experiment?) {
  @hand.apply(:pick_up(if experiment is none { :knife } else { :move }), edit @world)
  @take_photo()
  @flower_count += 1
  @world = World(@flower_count, [starting_place; stem.vein_count])
  (@experiment, @nudges) = (experiment, Nudges {})
  if experiment is not none { @is_paused = false }
}

// A flower that still looks white isn't worth a place on the board. Dye begins to show at about a
// twentieth of a cell's room.
fn Classroom.take_photo(edit self) {
  petals = @world.plumbing.cells[stem.cell_count..]
  if petals.all(cell => cell.sap.all_dye() < cell.room() / 20) { return }
  @photos.insert(0, Photo.of(@world))
  @photos.truncate(photos.most_kept)
}

pub fn Classroom.resize(edit self, aspect: F32) { @world.resize(aspect) }

pub fn Classroom.step(edit self) {
  claim never panics except [World.step]  // That counts the steps.
  claim terminates
  claim if old @is_paused {
    @world.has_stood_still_since(old @world)
  } else {
    @world.is_a_step_after(old @world)
  }

  // Unless a tool has moved something during the pause, nothing at all changes.
  claim if old @is_paused and old @nudges == Nudges {} { identical(self, old self) }
  claim @world.plumbing.keeps_cuts_of(old @world.plumbing)

  // Time adds and cuts nothing, except at the very step that an experiment has set for a cue.
  claim (old self).is_at_a_cue()
    or (@world.plumbing.added == old @world.plumbing.added
      and @world.plumbing.links == old @world.plumbing.links)

  if @is_paused { return @nudges.settle(edit @world) }
  @nudges = Nudges {}
  if @latest_cue() is some(cue) and cue.second * steps_per_second == @world.steps {
    cue.perform(edit @world)
  }

  @world.step()
}

spec fn Classroom.is_at_a_cue(self) -> Bool {
  @experiment is some(experiment)
    and any cue in experiments.cues(experiment) { cue.second * steps_per_second == @world.steps }
}

fn Classroom.latest_cue(self) -> Cue? {
  (cues, second) = (experiments.cues(try @experiment), @world.steps / steps_per_second)
  if second >= (try cues.last()).second + closing_seconds { return none }
  cues.last_where(cue => cue.second <= second)
}

// What the board says under its title.
pub fn Classroom.advice(self) -> Text {
  if @world.has_drunk_a_jar_dry() {
    return "A jar has run dry! Choose Water, and tap the jar to fill it."
  }

  if @latest_cue() is some(cue) { return cue.caption }
  if @hand.tool == :move and @world.tips.any(tip => tip.rest is :in_air(_)) {
    return "A strand can't drink in the air. Drop it in a jar, or its petals will droop."
  }

  if @is_paused { return "Paused. Every tool still works. Press Pause or P to go on." }
  if @hand.tool == :move and @world.air.lamp.is_on {
    return "Tap or drag on the bloom to aim the lamp. Drag a jar or a strand to change what the flower drinks."
  }

  @hand.tool.hint
}
