// One visit to the page: the flower on the table and its past, the hand, any experiment that's
// running, and the latest photographs.
import ./dropper { has_gained }
import ./experiments { Experiment }
import ./flower { water_drunk }
import ./hand { Gesture, Hand }
import ./history { History }
import ./jars { Lineup, Mix }
import ./photos { Photo }
import ./plumbing { Plumbing }
import ./room { steps_per_second }
import ./sap { Dye, Sap }
import ./settling { Nudges, Setup }
import ./sight { Target }
import ./stem
import ./toolbox { dye_in }
import ./world { World, new_flower_place }

part classroom_claims

pub type Input =
  | gesture(Gesture)
  | new_flower
  | same_jars
  | start(Experiment)
  | switch_pause
  | go_to(second: Int)
  | take_photo
  | close_photos

// `world` is the moment that's shown. While that's an earlier one, the `present` waits here.
// `opened` has the photographs that are being shown large.
pub type Classroom {
  pub readonly world: World,
  present: World? = none,
  pub readonly history: History = History(),
  pub readonly hand: Hand = Hand(),
  pub readonly experiment: Experiment? = none,
  pub readonly is_paused: Bool = false,
  nudges: Nudges = Nudges {},
  pub readonly photos: List<Photo> = [],
  pub readonly opened: List<Photo> = [],
  flower_count: Int = 1,
}
  claim @photos.size <= photos.most_kept
  claim @hand.taps_only_among(@photos.size)
  // The slider reaches the present, and each earlier second for up to two minutes.
  claim @history.leads_up_to(if @present is some(present) { present.steps } else { @world.steps })
  // The past is only looked at. The clock is paused, and what's shown stays as it was kept.
  claim @present is none or (@is_paused and @history.has_kept(@world))
  // The page changes the flower only through these two, so their claims cover all that it does.
  claim every pub method except [apply, step] { @world.plumbing == old @world.plumbing }

pub fn Classroom.new() -> Classroom { Classroom { world: World.opening() } }

pub fn Classroom.apply(edit self, input: Input) {
  claim never panics except [Classroom.start_over]  // That counts the flowers.
  claim terminates

  // classroom_claims.stet spells out each of these.
  spec was = old self
  claim if input is :gesture(_) { @keeps_cuts_and_cells_of(was) }
  claim if input is :gesture(_) { @keeps_clock_of(was) }
  claim if input is :gesture(gesture) { @adds_only_by_dropper(gesture, succeeds, was) }
  claim if input is :gesture(_) { @opens_photos_harmlessly(was) }
  claim if input is :gesture(_) { @nudges_only_if_paused(was) }
  claim if input is :go_to(second) { @has_gone_to(second, was) }
  claim if input is :take_photo | :close_photos { @has_only_watched(was) }
  claim if input is :switch_pause and was.present is none { @has_only_watched(was) }
  claim if input is :switch_pause { @goes_on_from(was) }
  claim if input.starts_over() { @has_no_past() } else { @keeps_past_of(was) }
  claim if input.starts_over() { @has_fresh_flower() }
  claim if input is :new_flower | :start(_) { @has_usual_jars() }
  claim if input is :same_jars { @has_mixtures_of(was) }
  claim if input is :same_jars { @keeps_places_of(was) }
  claim if input is :same_jars { @keeps_dye_of(was) }

  match input {
    :gesture(gesture) => if @apply_gesture(gesture) is some(number) {
      @opened = photos.with_neighbor(@photos, number)
    }
    :new_flower => @start_over(Lineup.usual(), none)
    :same_jars => @start_over(Lineup.of(@world.jars, @world.plumbing), none)
    :start(experiment) => @start_over(Lineup.usual(), experiment)
    :switch_pause => {
      @make_this_the_present()
      @is_paused = not @is_paused
    }
    :go_to(second) => @go_to(second)
    :take_photo => @pin_up(Photo.of(@world))
    :close_photos => @opened = []
  }
}

// Returns the photograph that it opens, if any, and then it changes nothing but the hand.
fn Classroom.apply_gesture(edit self, gesture: Gesture) -> Size? {
  claim if succeeds and result is some(number) { number < @photos.size }

  // In the past, it's tried on a copy first, since only a change forgets the later moments.
  if @present is not none {
    var trial = copy @world
    hand = copy @hand
    opens = @hand.apply(gesture, edit trial, @photos.size)
    if opens is not none or trial == @world { return opens }
    @hand = hand
    @make_this_the_present()
  }

  before = Setup.of(@world)
  opens = @hand.apply(gesture, edit @world, @photos.size)
  if @is_paused and opens is none { @nudges.note(before, @world) }
  opens
}

// A second that's too old gives the oldest, and one that the clock hasn't left gives the present.
// The hand is emptied at once, since what it held belongs to another moment. But the past has to
// stay as it was kept, so nothing is put down until the moment that's shown is the present.
fn Classroom.go_to(edit self, second: Int) {
  @is_paused = true
  @hand.empty()
  shown = @world.shown
  if @history.at(max(second, @history.first)) is some(kept) {
    left = replace(edit @world, kept)
    if @present is none { @present = left }
  } else {
    if @present.take() is some(present) { @world = present }
    @put_down_what_was_held()
  }

  @world.fit_to(shown)
}

fn Classroom.make_this_the_present(edit self) {
  if @present is none { return }
  @history.forget_from(@world.steps / steps_per_second)
  (@present, @nudges) = (none, Nudges {})
  @put_down_what_was_held()
}

// A moment can have a jar or a strand held up in it, by a hand that has since been emptied. Nothing
// else would ever put that down.
fn Classroom.put_down_what_was_held(edit self) {
  proved require @present is none

  before = Setup.of(@world)
  @world.put_all_down()
  @nudges.note(before, @world)
}

// Brings a whole white flower and full jars. With no experiment, the knife is ready to slit it.
fn Classroom.start_over(edit self, lineup: Lineup, experiment: Experiment?) {
  claim every dye: Dye {
    @world.plumbing.added.amount_of(dye) == lineup.mixtures.sum(jar => jar.amount_of(dye))
  }

  @take_last_photo()
  @hand.pick_up(if experiment is none { :knife } else { :move }, edit @world)
  @flower_count += 1
  @world = World(@flower_count, [new_flower_place; stem.vein_count], lineup: lineup)
  (@present, @history, @nudges) = (none, History(), Nudges {})
  @experiment = experiment
  if experiment is not none { @is_paused = false }
}

// A flower that still looks white isn't worth a place on the board.
fn Classroom.take_last_photo(edit self) {
  photo = Photo.of(@world)
  if photo.shows_color() and @photos.first() != photo { @pin_up(photo) }
}

fn Classroom.pin_up(edit self, take photo: Photo) {
  @photos.insert(0, photo)
  @photos.truncate(photos.most_kept)
}

pub fn Classroom.is_in_the_past(self) -> Bool { @present is not none }

pub fn Classroom.present_steps(self) -> Int {
  if @present is some(present) { present.steps } else { @world.steps }
}

pub fn Classroom.aim(self) -> Target? { @hand.aim(@world, @photos.size) }

// `aspect` is the window's width over its height.
pub fn Classroom.resize(edit self, aspect: F32) { @world.fit_to(room.view_for(aspect)) }

pub fn Classroom.step(edit self) {
  claim never panics except [World.step]  // That counts the steps.
  claim terminates
  claim @world.plumbing.keeps_cuts_of(old @world.plumbing)
  spec is_running = not old @is_paused and old @opened.is_empty()
  claim if is_running {
    @world.is_a_step_after(old @world)
      and @world.steps == old @world.steps + 1
      and @nudges == Nudges {}
  } else {
    @world.has_stood_still_since(old @world) and identical(@history, old @history)
  }

  // Unless a tool has moved something during a pause, nothing at all changes while the clock waits.
  claim if not is_running and old @nudges == Nudges {} { identical(self, old self) }

  // The clock keeps each whole second as it leaves it, and forgets only what's over two minutes
  // old.
  claim if is_running { @history.has_recorded(old @world, old @history) }

  // The water drunk goes up by exactly what the jars lose.
  claim water_drunk(@world.plumbing) - water_drunk(old @world.plumbing)
    == (old @world.plumbing.jars).sum(jar => jar.water) - @world.plumbing.jars.sum(jar => jar.water)

  // Time adds and cuts nothing, except at the very step that an experiment has set for a cue.
  claim (old self).is_at_a_cue()
    or (@world.plumbing.added == old @world.plumbing.added
      and @world.plumbing.given == old @world.plumbing.given
      and @world.plumbing.links == old @world.plumbing.links)

  if @present is not none or not @opened.is_empty() { return }
  if @is_paused { return @nudges.settle(edit @world) }
  @nudges = Nudges {}

  // A second is kept from before its cue, so going on from there performs that cue once.
  @history.record(@world)
  if @experiment is some(experiment) { experiment.perform_due_cue(edit @world) }
  @world.step()
}
