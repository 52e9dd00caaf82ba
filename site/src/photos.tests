import shading { Vec2, vec2, vec3 }
import ./classroom { Classroom, Input, drip_in_fourth_jar, stand_in_fourth_jar, with_veins_in }
import ./colors
import ./experiments { Experiment }
import ./jars { Place }
import ./landmarks { clear_jar, fan_head, lamp_head, newest_photo }
import ./pinboard
import ./pupil { drag, perform, run_seconds, run_steps, run_to, tap, with_new_flower }
import ./room
import ./sap { Dye }
import ./sight
import ./specimen { sap_at }
import ./stem
import ./toolbox { Tool }

fn seconds_of(shown: [Photo]) -> List<Int> { shown.map(photo => photo.caption.reading.seconds) }

// It has a photograph from each of the seconds 1 to `count`.
fn with_photos(count: Int) -> Classroom {
  var classroom = Classroom()
  for second in 1..=count {
    run_to(edit classroom, second)
    classroom.apply(:take_photo)
  }

  classroom
}

// ## Taking them

test "Photo pins up the moment that's shown, and the latest four outlast going back" {
  var classroom = with_photos(5)
  expect seconds_of(classroom.photos) == [5, 4, 3, 2]
  classroom.apply(:go_to(0))
  classroom.apply(:take_photo)
  expect classroom.photos[0] == Photo.of(World.opening()) and classroom.history.end() == 5
  run_to(edit classroom, 1)
  expect seconds_of(classroom.photos) == [0, 5, 4, 3]
}

type Meanwhile = nothing | a_step | the_fan | a_cut | another_photo

test "starting over photographs the flower, unless the newest photograph shows exactly that" {
  var classroom = Classroom()
  run_to(edit classroom, 9)
  classroom.apply(:take_photo)
  meanwhile = each(Meanwhile.all)
  match meanwhile {
    :nothing => {}
    :a_step => run_steps(edit classroom, 1)
    :the_fan => perform(edit classroom, [:switch(:fan)])
    :a_cut => perform(edit classroom, [:pick_up(:knife), :press(bloom.center)])
    :another_photo => {
      classroom.apply(:go_to(1))
      classroom.apply(:take_photo)
      classroom.apply(:go_to(9))
    }
  }

  (last, count) = (Photo.of(classroom.world), classroom.photos.size)
  classroom.apply(each(Input.new_flower, :same_jars))
  expect classroom.photos[0] == last
  expect classroom.photos.size == count + if meanwhile == :nothing { 0 } else { 1 }
}

// A new flower, with these drops in the jar that it stands in.
fn standing_in(drops: [Tool]) -> Classroom {
  var classroom = with_new_flower()
  for tool in drops {
    perform(edit classroom, [:pick_up(tool), :press(clear_jar), :release])
  }

  classroom
}

test "starting over again and again leaves the orange flower's photograph on the board, alone" {
  var classroom = standing_in([:red, :red, :red, :yellow, :yellow, :yellow, :yellow])
  run_to(edit classroom, 30)
  orange = Photo.of(classroom.world)
  for _ in 0..5 {
    classroom.apply(:same_jars)
    run_steps(edit classroom, 90)
  }

  expect seconds_of(classroom.photos) == [30] and classroom.photos == [orange]
}

test "the opening flower is photographed once its veins are colored, and not before" {
  (second, kept) = each<(Int, List<Int>)>((2, []), (10, [10]))
  var classroom = Classroom()
  run_to(edit classroom, second)
  classroom.apply(:new_flower)
  expect seconds_of(classroom.photos) == kept
}

test "starting over from the past photographs only the moment that's shown, if that shows color" {
  (second, kept) = each<(Int, List<Int>)>((6, []), (7, [7]))
  var classroom = Classroom()
  run_to(edit classroom, 20)
  classroom.apply(:go_to(second))
  classroom.apply(:new_flower)
  expect seconds_of(classroom.photos) == kept
}

test "one drop of blue is enough once it has reached the rims, but not while it's faint" {
  set_time_limit(2m)
  (second, kept) = each<(Int, List<Int>)>((10, []), (60, [60]))
  var classroom = standing_in([:blue])
  run_to(edit classroom, second)
  classroom.apply(:new_flower)
  expect seconds_of(classroom.photos) == kept
}

test "starting over photographs each flower that shows color, and the board keeps the latest four" {
  set_time_limit(2m)
  var classroom = Classroom(), counts = List<Int>()
  for seconds in [0, 9, 9, 0, 9, 9, 9] {
    run_seconds(edit classroom, seconds)
    classroom.apply(:start(:sunset))
    counts.push(classroom.photos.size)
  }

  expect counts == [0, 1, 2, 2, 3, 4, 4]
}

// A flower that drinks at this place for some steps, and then has clear water for some more.
fn after_a_sip(place: Place, sip: Int, rinse: Int) -> Classroom {
  var classroom = with_veins_in([place; 6])
  run_steps(edit classroom, sip)
  stand_in_fourth_jar(edit classroom)
  run_steps(edit classroom, rinse)
  classroom
}

test "a flower with pale pink edges gets its photograph" {
  var classroom = after_a_sip(1, 12, 1800)
  expect sap_at(classroom.world, 5, 9).red > 42 * 20_000
  classroom.apply(:new_flower)
  expect classroom.photos.size == 1
}

test "a flower with one yellow wedge gets its photograph" {
  var places: [Place; 6] = [3; 6]
  places[each(0..6)] = 2
  var classroom = with_veins_in(places)
  run_seconds(edit classroom, 8)
  classroom.apply(:new_flower)
  expect classroom.photos.size == 1
}

// How much dye dims the red, green or blue of the petal that's in view, at places all over the
// bloom.
fn dimming_in_view(world: World) -> List<F32> {
  pixels = bloom_drawing.dye_pixels(world.plumbing)
  grid = List.filled_by(1600, k => bloom.center + vec2(F32(k % 40), F32(k / 40)) * 1.7 - 33)
  bloom.spots_at(world.poses, grid).filter_map(found => {
    pixel = pixels[(try found).cell() - stem.cell_count]
    tint =
      colors.tint(vec3(F32(pixel & 255), F32((pixel >> 8) & 255), F32((pixel >> 16) & 255)) / 255)
    1 - min(tint.r, min(tint.g, tint.b))
  })
}

type Drops = Int where 0 <= it <= 20
type Sip = Int where 0 <= it <= 600

// Each vein has a sip from its own jar, and then they all stand in the fourth, which may have had
// drops. Between white and plainly colored, either answer will do.
test "however the next is started, a colored flower is photographed and a white one never is" (
  dye: Dye,
  drops: Drops,
  places: [Place; 6],
  sip: Sip,
  next: Experiment?,
  keeps_jars: Bool,
) {
  set_time_limit(2m)
  var classroom = with_veins_in(places)
  drip_in_fourth_jar(edit classroom, dye, drops)
  plain = if keeps_jars { Input.same_jars } else { :new_flower }
  for step in 0..=720 {
    if step == sip { stand_in_fourth_jar(edit classroom) }

    classroom.step()
    if step % 90 != 0 { continue }
    var after_starting = copy classroom
    after_starting.apply(if next is some(experiment) { :start(experiment) } else { plain })
    seen = dimming_in_view(classroom.world)
    if seen.count(share => share > 0.1) < seen.size / 60 { expect after_starting.photos.is_empty() }
    if seen.count(share => share > 0.5) > seen.size / 20 {
      expect after_starting.photos == [Photo.of(classroom.world)]
    }
  }
}

// ## Opening them

fn opened_by_tap(classroom: Classroom, at: Vec2) -> List<Int> {
  var tapped = copy classroom
  tap(edit tapped, at)
  seconds_of(tapped.opened)
}

test "a tap opens a photograph with the next older one, or the next newer if it's the oldest" {
  (count, pairs) = each<(Int, List<List<Int>>)>(
    (0, [[], [], [], []]),
    (1, [[1], [], [], []]),
    (2, [[2, 1], [1, 2], [], []]),
    (4, [[4, 3], [3, 2], [2, 1], [1, 2]]),
  )

  var classroom = with_photos(count)
  classroom.resize(each(1.6, 0.56))
  expect List.filled_by(
    4,
    k => opened_by_tap(classroom, pinboard.place_for(k, classroom.world.shown)),
  ) == pairs
}

test "only a tap with Move opens one, and only on its paper" {
  var classroom = with_photos(1)
  at = newest_photo
  expect opened_by_tap(classroom, at + vec2(6, 6)) == [1]
  expect opened_by_tap(classroom, at + vec2(0, -9)) == []
  drag(edit classroom, at, at + vec2(3, 0))
  for tool in Tool.all.filter(tool => tool != :move) {
    perform(edit classroom, [:pick_up(tool), :press(at), :release])
  }

  perform(edit classroom, [:press(at), :pick_up(:move), :release])
  expect classroom.opened.is_empty()
  tap(edit classroom, at)
  classroom.apply(:close_photos)
  perform(edit classroom, [:release])
  expect classroom.opened.is_empty()
}

test "a head, a neck or a strand in front of a photograph takes the press" {
  var classroom = with_photos(4)
  drag(edit classroom, lamp_head, vec2(47, 56))
  tap(edit classroom, vec2(47, 56))
  expect classroom.opened.is_empty() and not classroom.world.air.lamp.is_on

  drag(edit classroom, fan_head, vec2(-20, 64))
  on_neck = classroom.world.air.neck(:fan, classroom.world.shown).point(0.5)
  expect pinboard.photo_at(4, classroom.world.shown, on_neck) == 2
    and opened_by_tap(classroom, on_neck) == []

  classroom.resize(0.56)
  on_strand = classroom.world.ribbons()[2].curve.point(0.55)
  expect pinboard.photo_at(4, classroom.world.shown, on_strand) == 3
  expect opened_by_tap(classroom, on_strand) == []

  // Beside a strand a tap opens it, but a drag still takes the strand.
  beside = on_strand + vec2(2, -2)
  expect opened_by_tap(classroom, beside) == [1, 2]
  drag(edit classroom, beside, vec2(32, 85))
  expect classroom.opened.is_empty() and classroom.world.tips[5].rest == :in_jar(5)
}

// These only just reach a photograph, as when the fan blows a limp petal.
test "a petal or a jar in front of a photograph takes the press too" {
  var world = World.opening()
  world.fit_to(room.view_for(0.56))
  expect sight.thing_at(world, 4, vec2(-20, 34)) == :petal
  expect sight.thing_at(world, 4, vec2(-32, 80)) == :jar(0)
  expect sight.thing_at(world, 4, vec2(-32, 69)) == :photo(0)
}

test "a tap that began on a strand opens nothing, even if the strand has moved off by its end" {
  var classroom = with_photos(4)
  classroom.resize(0.56)
  at = classroom.world.ribbons()[2].curve.point(0.55)
  drag(edit classroom, at, vec2(6, 85))
  perform(edit classroom, [:press(at)])
  run_seconds(edit classroom, 1)
  expect opened_by_tap(classroom, at) == [1, 2]
  perform(edit classroom, [:release])
  expect classroom.opened.is_empty()
}

test "the clock waits while photographs are open, and opening them forgets nothing" {
  var classroom = with_photos(2)
  before = copy classroom.world
  tap(edit classroom, newest_photo)
  run_seconds(edit classroom, 1)
  expect classroom.world == before and not classroom.is_paused
  classroom.apply(:close_photos)
  run_seconds(edit classroom, 1)
  expect classroom.world.steps == 180

  classroom.apply(:go_to(1))
  tap(edit classroom, newest_photo)
  expect seconds_of(classroom.opened) == [2, 1]
  classroom.apply(:close_photos)
  expect classroom.is_paused and classroom.history.end() == 3
}

test "a tap beside a strand that was in hand opens the photograph, and only a drag forgets" {
  set_time_limit(2m)
  var classroom = Classroom()
  classroom.resize(0.76)
  classroom.apply(:take_photo)
  run_to(edit classroom, 2)
  perform(edit classroom, [:press(vec2(-12, 70)), :move(vec2(-30, 76))])
  run_to(edit classroom, 4)
  perform(edit classroom, [:release])
  run_to(edit classroom, 30)
  latest = copy classroom.world

  classroom.apply(:go_to(3))
  tap(edit classroom, vec2(-32, 72))
  expect seconds_of(classroom.opened) == [0]
  classroom.apply(:close_photos)
  expect classroom.history.end() == 30
  classroom.apply(:go_to(30))
  expect classroom.world == latest

  classroom.apply(:go_to(3))
  drag(edit classroom, vec2(-32, 72), vec2(6, 85))
  run_seconds(edit classroom, 2)
  expect classroom.opened.is_empty() and classroom.world.sources() == [3, 3, 2, 2, 4, 4]
  expect classroom.history.end() == 3 and classroom.present_steps() == 180
}

test "a pause among sliding jars, and a look at a photograph, leave the rainbow just the same" {
  set_time_limit(2m)
  var steady = Classroom()
  steady.apply(:start(:rainbow))
  var watched = copy steady
  run_to(edit steady, 30)

  run_steps(edit watched, 185)
  watched.apply(:switch_pause)
  run_seconds(edit watched, 5)
  run_to(edit watched, 12)
  watched.apply(:take_photo)
  tap(edit watched, newest_photo)
  run_steps(edit watched, 100)
  expect seconds_of(watched.opened) == [12]
  watched.apply(:close_photos)
  run_to(edit watched, 30)
  expect watched.world == steady.world
}
