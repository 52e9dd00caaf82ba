// One visit to the page: the flower on the table and its past, the hand, any experiment that's
// running, and the latest photographs.
import ./dropper { has_gained }
import ./experiments { Experiment }
import ./flower { water_drunk }
import ./hand { Gesture, Hand }
import ./history { History }
import ./jars { Lineup, Mix }
import ./photos { Photo }
import ./plumbing { Plumbing }
import ./room { steps_per_second }
import ./sap { Dye, Sap }
import ./settling { Nudges, Setup }
import ./sight { Target }
import ./stem
import ./toolbox { dye_in }
import ./world { World, new_flower_place }

pub type Input =
  | gesture(Gesture)
  | new_flower
  | same_jars
  | start(Experiment)
  | switch_pause
  | go_to(second: Int)
  | take_photo
  | close_photos

// `world` is the moment that's shown. While that's an earlier one, the `present` waits here.
// `opened` has the photographs that are being shown large.
pub type Classroom {
  pub readonly world: World,
  present: World? = none,
  pub readonly history: History = History(),
  pub readonly hand: Hand = Hand(),
  pub readonly experiment: Experiment? = none,
  pub readonly is_paused: Bool = false,
  nudges: Nudges = Nudges {},
  pub readonly photos: List<Photo> = [],
  pub readonly opened: List<Photo> = [],
  flower_count: Int = 1,
}
  claim @photos.size <= photos.most_kept
  claim @hand.taps_only_among(@photos.size)
  // The slider reaches the present, and each earlier second for up to two minutes.
  claim @history.leads_up_to(if @present is some(present) { present.steps } else { @world.steps })
  // The past is only looked at. The clock is paused, and what's shown stays as it was kept.
  claim @present is none or (@is_paused and @history.has_kept(@world))
  // The page changes the flower only through these two, so their claims cover all that it does.
  claim every pub method except [apply, step] { @world.plumbing == old @world.plumbing }

pub fn Classroom.new() -> Classroom { Classroom { world: World.opening() } }

pub fn Classroom.apply(edit self, input: Input) {
  claim never panics except [Classroom.start_over]  // That counts the flowers.
  claim terminates

  // A gesture never heals a cut, or changes what a cell holds.
  claim if input is :gesture(_) {
    @world.plumbing.keeps_cuts_of(old @world.plumbing)
      and @world.plumbing.cells == old @world.plumbing.cells
  }

  // Only a press with the dropper adds anything, and then just one drop of the dye that's in it.
  claim if input is :gesture(gesture) {
    @world.plumbing.is_only_cut_since(old @world.plumbing)
      or (succeeds
        and gesture is :press(_)
        and @hand.tool is :red | :yellow | :blue | :water
        and has_gained(@world.plumbing.added, old @world.plumbing.added, dye_in(@hand.tool)))
  }

  // Nor does one move the clock, or change how much the flower has drunk.
  claim if input is :gesture(_) {
    @world.steps == old @world.steps
      and water_drunk(@world.plumbing) == water_drunk(old @world.plumbing)
  }

  // A gesture that opens a photograph changes nothing on the table, and forgets no moment.
  claim if input is :gesture(_) and not identical(@opened, old @opened) {
    identical(self, Classroom { ..old self, hand: @hand, opened: @opened })
  }

  // Going back shows that second as it was kept, and loses neither the present nor any other.
  claim if input is :go_to(second) {
    @is_paused
      and identical(@history, old @history)
      and identical(@present_plumbing(), (old self).present_plumbing())
      and if (old @history).at(max(second, old @history.first)) is some(kept) {
        @world.is_a_view_of(kept)
      } else {
        @present is none
      }
  }

  // Pausing, unpausing in the present and photographing leave all that the clock goes on from.
  claim if input is :take_photo | :close_photos
      or (input is :switch_pause and old @present is none) {
    identical(self, Classroom {
      ..old self,
      is_paused: @is_paused,
      photos: @photos,
      opened: @opened,
    })
  }

  // Unpausing in the past goes on from just that flower and what was in its jars.
  claim if input is :switch_pause {
    @present is none
      and @world.steps == old @world.steps
      and identical(@world.plumbing, old @world.plumbing)
  }

  // No input alters a second that's kept, and only starting over forgets an earlier one.
  claim if input is :new_flower | :same_jars | :start(_) {
    @history.end() == 0 and @world.steps == 0
  } else {
    @history.first == old @history.first and @history.is_part_of(old @history)
  }

  // Every new flower is white and uncut, and stands in the fourth place among full, still jars.
  claim if input is :new_flower | :same_jars | :start(_) {
    @world.plumbing.is_white()
      and @world.plumbing.is_uncut()
      and every tip in @world.tips { tip.rest == :in_jar(3) }
      and every jar in @world.plumbing.jars { jar.water == jars.capacity }
      and every jar in @world.jars { identical(jar, jars.standing_jar(jar.place)) }
  }

  // New flower and Show me bring the usual jars, in their usual order.
  claim if input is :new_flower | :start(_) {
    every number, mix in Mix.all {
      @world.jars[number].place == number
        and @world.plumbing.jars[number] == Sap { ..mix.dye(), water: jars.capacity }
    }
  }

  // With Same jars, each holds just the dye that it was given. Only a jar in hand changes the
  // order.
  claim if input is :same_jars {
    every number, given in old @world.plumbing.given {
      @world.plumbing.jars[number] == Sap { ..given, water: jars.capacity }
    }
  }

  claim if input is :same_jars and every jar in old @world.jars { jar.carried_to is none } {
    every number, was in old @world.jars { @world.jars[number].place == was.place }
  }

  // So no total on the board changes, and no jar loses any of the dye that's in it.
  claim if input is :same_jars {
    every dye: Dye {
      @world.plumbing.added.amount_of(dye) == (old @world.plumbing.added).amount_of(dye)
    }
      and every number, was in old @world.plumbing.jars {
        was.has_no_more_dye_than(@world.plumbing.jars[number])
      }
  }

  // Only a gesture during a pause sets anything moving there.
  claim if input is :gesture(_) and not old @is_paused { @nudges == old @nudges }

  match input {
    :gesture(gesture) => if @apply_gesture(gesture) is some(number) {
      @opened = photos.with_neighbor(@photos, number)
    }
    :new_flower => @start_over(Lineup.usual(), none)
    :same_jars => @start_over(Lineup.of(@world.jars, @world.plumbing), none)
    :start(experiment) => @start_over(Lineup.usual(), experiment)
    :switch_pause => {
      @make_this_the_present()
      @is_paused = not @is_paused
    }
    :go_to(second) => @go_to(second)
    :take_photo => @pin_up(Photo.of(@world))
    :close_photos => @opened = []
  }
}

// Returns the photograph that it opens, if any, and then it changes nothing but the hand.
fn Classroom.apply_gesture(edit self, gesture: Gesture) -> Size? {
  // In the past, it's tried on a copy first, since only a change forgets the later moments.
  if @present is not none {
    var trial = copy @world
    hand = copy @hand
    opens = @hand.apply(gesture, edit trial, @photos.size)
    if opens is not none or trial == @world { return opens }
    @hand = hand
    @make_this_the_present()
  }

  before = Setup.of(@world)
  opens = @hand.apply(gesture, edit @world, @photos.size)
  if @is_paused and opens is none { @nudges.note(before, @world) }
  opens
}

// A second that's too old gives the oldest, and one that the clock hasn't left gives the present.
// The hand is emptied at once, since what it held belongs to another moment. But the past has to
// stay as it was kept, so nothing is put down until the moment that's shown is the present.
fn Classroom.go_to(edit self, second: Int) {
  @is_paused = true
  @hand.empty()
  shown = @world.shown
  if @history.at(max(second, @history.first)) is some(kept) {
    left = replace(edit @world, kept)
    if @present is none { @present = left }
  } else {
    if @present.take() is some(present) { @world = present }
    @put_down_what_was_held()
  }

  @world.fit_to(shown)
}

fn Classroom.make_this_the_present(edit self) {
  if @present is none { return }
  @history.forget_from(@world.steps / steps_per_second)
  (@present, @nudges) = (none, Nudges {})
  @put_down_what_was_held()
}

// A moment can have a jar or a strand held up in it, by a hand that has since been emptied. Nothing
// else would ever put that down.
fn Classroom.put_down_what_was_held(edit self) {
  proved require @present is none

  before = Setup.of(@world)
  @world.put_all_down()
  @nudges.note(before, @world)
}

// Brings a whole white flower and full jars. With no experiment, the knife is ready to slit it.
fn Classroom.start_over(edit self, lineup: Lineup, experiment: Experiment?) {
  @take_last_photo()
  @hand.pick_up(if experiment is none { :knife } else { :move }, edit @world)
  @flower_count += 1
  @world = World(@flower_count, [new_flower_place; stem.vein_count], lineup: lineup)
  (@present, @history, @nudges) = (none, History(), Nudges {})
  @experiment = experiment
  if experiment is not none { @is_paused = false }
}

// A flower that still looks white isn't worth a place on the board.
fn Classroom.take_last_photo(edit self) {
  photo = Photo.of(@world)
  if photo.shows_color() and @photos.first() != photo { @pin_up(photo) }
}

fn Classroom.pin_up(edit self, take photo: Photo) {
  @photos.insert(0, photo)
  @photos.truncate(photos.most_kept)
}

spec fn Classroom.present_plumbing(self) -> Plumbing {
  if @present is some(present) { present.plumbing } else { @world.plumbing }
}

pub fn Classroom.is_in_the_past(self) -> Bool { @present is not none }

pub fn Classroom.present_steps(self) -> Int {
  if @present is some(present) { present.steps } else { @world.steps }
}

pub fn Classroom.aim(self) -> Target? { @hand.aim(@world, @photos.size) }

// `aspect` is the window's width over its height.
pub fn Classroom.resize(edit self, aspect: F32) { @world.fit_to(room.view_for(aspect)) }

pub fn Classroom.step(edit self) {
  claim never panics except [World.step]  // That counts the steps.
  claim terminates
  claim @world.plumbing.keeps_cuts_of(old @world.plumbing)
  spec is_running = not old @is_paused and old @opened.is_empty()
  claim if is_running {
    @world.is_a_step_after(old @world)
      and @world.steps == old @world.steps + 1
      and @nudges == Nudges {}
  } else {
    @world.has_stood_still_since(old @world) and identical(@history, old @history)
  }

  // Unless a tool has moved something during a pause, nothing at all changes while the clock waits.
  claim if not is_running and old @nudges == Nudges {} { identical(self, old self) }

  // The clock keeps each whole second as it leaves it, and forgets only what's over two minutes
  // old.
  claim if is_running { @history.has_recorded(old @world, old @history) }

  // The water drunk goes up by exactly what the jars lose.
  claim water_drunk(@world.plumbing) - water_drunk(old @world.plumbing)
    == (old @world.plumbing.jars).sum(jar => jar.water) - @world.plumbing.jars.sum(jar => jar.water)

  // Time adds and cuts nothing, except at the very step that an experiment has set for a cue.
  claim (old self).is_at_a_cue()
    or (@world.plumbing.added == old @world.plumbing.added
      and @world.plumbing.given == old @world.plumbing.given
      and @world.plumbing.links == old @world.plumbing.links)

  if @present is not none or not @opened.is_empty() { return }
  if @is_paused { return @nudges.settle(edit @world) }
  @nudges = Nudges {}

  // A second is kept from before its cue, so going on from there performs that cue once.
  @history.record(@world)
  if @experiment is some(experiment) { experiment.perform_due_cue(edit @world) }
  @world.step()
}

spec fn Classroom.is_at_a_cue(self) -> Bool {
  @experiment is some(experiment)
    and any cue in experiments.cues(experiment) { cue.second * steps_per_second == @world.steps }
}
