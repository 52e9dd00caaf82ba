// A press belongs to what's drawn in front at its place.
import shading { Vec2, vec2 }
import ./air { Kind }
import ./bloom
import ./classroom { Classroom }
import ./curves { Curve }
import ./hand { Gesture }
import ./landmarks { blue_jar, clear_jar, green_jar, lamp_head, red_jar }
import ./pinboard
import ./pupil { drag, perform, run_seconds, run_to, tap, with_new_flower }
import ./specimen { cuts_in_bloom, cuts_in_petal, strand_sizes }
import ./stem { Strand }
import ./world { World }

fn has_dotted_line(classroom: Classroom) -> Bool { classroom.aim() is some(:seam(_)) }

fn is_petal_cut_at(world: World, at: Vec2) -> Bool {
  bloom.spots_at(world.poses, [at])[0] is some(spot)
    and not cuts_in_petal(world, spot.petal).is_empty()
}

test "the knife cuts a petal that hangs down to the tape, and not the stem behind it" {
  set_time_limit(2m)
  var classroom = Classroom()
  for _ in 0..2 { classroom.apply(:new_flower) }
  perform(edit classroom, [:pick_up(:move)])
  drag(edit classroom, vec2(2, 70), vec2(-25, 66))
  run_to(edit classroom, 60)
  at = vec2(-1, 59)
  perform(edit classroom, [:pick_up(:knife), :move(at)])
  expect not has_dotted_line(classroom)
  tap(edit classroom, at)
  expect is_petal_cut_at(classroom.world, at) and strand_sizes(classroom.world) == [6]
}

test "the knife cuts a petal's tip in front of the lamp, and leaves the lamp alone" {
  var classroom = with_new_flower()
  drag(edit classroom, lamp_head, vec2(20, 32))
  lamp = copy classroom.world.air.lamp
  (from, to) = each((vec2(31, 32), vec2(31, 32)), (vec2(31, 30), vec2(31, 35)))
  drag(edit classroom, from, to)
  expect is_petal_cut_at(classroom.world, vec2(31, 32))
  expect lamp.is_on and classroom.world.air.lamp == lamp
  tap(edit classroom, vec2(39, 32))
  expect not classroom.world.air.lamp.is_on
}

test "a strand in front of the lamp can be slit or taken there" {
  var classroom = Classroom()
  drag(edit classroom, lamp_head, vec2(14, 68))
  lamp = copy classroom.world.air.lamp
  var cutting = copy classroom
  perform(edit cutting, [:pick_up(:knife), :press(vec2(11, 70)), :release])
  expect strand_sizes(cutting.world) == [2, 2, 1, 1] and cutting.world.air.lamp == lamp
  drag(edit classroom, vec2(11, 70), vec2(32, 85))
  expect classroom.world.tips[5].rest == :in_jar(5) and classroom.world.air.lamp == lamp
}

test "where two jars overlap, the one in front gets the drop, or is taken" {
  var classroom = Classroom()
  perform(edit classroom, [:press(blue_jar), :move(red_jar)])
  run_to(edit classroom, 3)
  classroom.apply(:go_to(2))
  var dripping = copy classroom
  perform(edit dripping, [:pick_up(:yellow), :press(vec2(-19, each(90, 72))), :release])
  expect dripping.world.plumbing.jars.map(jar => jar.yellow > 0)
    == [false, false, true, false, true, true]
  drag(edit classroom, red_jar, green_jar)
  expect classroom.world.jars[4].place == 5
}

test "on the bare board, a press reaches the nearest thing that it only just misses" {
  var classroom = Classroom()
  drag(edit classroom, lamp_head, vec2(24, 66))
  (at, taken) = each<(Vec2, List<Seen>)>(
    (vec2(-8, 66), [:strand(Strand { first: 0, last: 1 })]),
    (vec2(17, 71.5), [:strand(Strand { first: 4, last: 5 })]),
    (vec2(16.5, 66), [:head(:lamp)]),
    (vec2(-47, 45), [:head(:fan)]),
    (vec2(38, 90), [:jar(5, none)]),
    (vec2(-21, 98), []),
    (vec2(-20, 64), []),
  )

  var after = copy classroom
  perform(edit after, gestures_for(:drag_move, at))
  expect touched(classroom, after) == taken
}

test "the knife slits a stem that shows through a jar or above the tape, but not one that's hidden" {
  (drops, at, sizes) = each<(Int, Vec2, List<Int>)>(
    (0, vec2(6.4, 90), [3, 3]),
    (0, vec2(10, 90), [6]),
    (5, vec2(6.4, 90), [6]),
    (5, vec2(6.2, 82), [3, 3]),
    (0, vec2(0, 58.8), [3, 3]),
    (0, vec2(0, 61.4), [6]),
    (0, vec2(3, 58.8), [6]),
  )

  var classroom = with_new_flower()
  for _ in 0..drops {
    perform(edit classroom, [:pick_up(:red), :press(clear_jar), :release])
  }

  perform(edit classroom, [:pick_up(:knife), :press(at), :release])
  expect strand_sizes(classroom.world) == sizes
}

test "on a phone, a photograph stops a knife tap beside a strand, but not one on it, or a swipe" {
  (beside, on_strand) = (vec2(16, 70), vec2(11, 70))
  (photo_count, from, to, is_dotted, sizes) = each<(Int, Vec2, Vec2, Bool, List<Int>)>(
    (0, beside, beside, true, [2, 2, 1, 1]),
    (4, beside, beside, false, [2, 2, 2]),
    (4, on_strand, on_strand, true, [2, 2, 1, 1]),
    (4, beside, vec2(8, 76), false, [2, 2, 1, 1]),
  )

  var classroom = Classroom()
  classroom.resize(0.76)
  classroom.apply(:switch_pause)
  for _ in 0..photo_count { classroom.apply(:take_photo) }
  perform(edit classroom, [:pick_up(:knife), :move(from)])
  expect has_dotted_line(classroom) == is_dotted
  drag(edit classroom, from, to)
  expect strand_sizes(classroom.world) == sizes
}

test "the dropper fills the jar below a photograph, and doesn't open it" {
  var classroom = Classroom()
  classroom.resize(0.76)
  classroom.apply(:take_photo)
  var after = copy classroom
  perform(edit after, gestures_for(:tap_dropper, vec2(-32, 69)))
  expect touched(classroom, after) == [:jar(0, none)]
}

// ## Any press, against a plain painter

// `through` is the strand that can be seen in a jar. The painter is `unsure` about the outlines
// that it only knows roughly.
type Seen =
  | petal
  | jar(Int, through: Strand?)
  | strand(Strand)
  | head(Kind)
  | photo
  | scenery
  | board
  | unsure

fn distance_to(curve: Curve, at: Vec2) -> F32 {
  List.filled_by(301, k => (curve.point(F32(k) / 300) - at).length()).min() else panic("none")
}

fn is_in(at: Vec2, low: Vec2, high: Vec2) -> Bool { at.max(low).min(high) == at }

// Paints one place from back to front, as drawing.stet does. No jar has been added to.
fn paint_at(classroom: Classroom, at: Vec2) -> Seen {
  world = classroom.world
  var seen = Seen.board
  if pinboard.photo_at(classroom.photos.size, world.shown, at) is not none { seen = :photo }
  for kind in Kind.all {
    neck = world.air.neck(kind, world.shown)
    (to_neck, to_foot) = (distance_to(neck, at), (at - neck.start).abs())
    if to_neck < 1 or (to_foot.x < 7.3 and to_foot.y < 3.1) { seen = :unsure }

    // A neck is a row of beads, and the board shows between them when it's stretched.
    beads = List.filled_by(110, k => neck.point(F32(k + 2) / 111))
    if beads.any(bead => (bead - at).length() < 0.7) { seen = :scenery }
  }

  for kind in [Kind.fan, Kind.lamp] {
    appliance = world.air.appliance(kind)
    offset = at - appliance.head
    on_head = vec2(offset.dot(appliance.aim()), offset.cross(appliance.aim()))
    (front, side) = if kind == :fan { (F32(4.2), F32(7.6)) } else { (F32(5.6), F32(6.7)) }
    if is_in(on_head, vec2(-8.1, -side), vec2(front, side)) { seen = :unsure }
    if is_in(on_head, vec2(-2, -4), vec2(front - 1, 4)) { seen = :head(kind) }
  }

  var strand: Strand? = none
  for ribbon in world.ribbons() {
    half_width = F32(ribbon.strand.last - ribbon.strand.first + 1) * 0.33
    if distance_to(ribbon.curve, at) > half_width { continue }
    strand = ribbon.strand
    is_at_tip = (at - ribbon.curve.end).length() < half_width + 0.1
    seen = if is_at_tip { :unsure } else { :strand(ribbon.strand) }
  }

  // These are the calyx and the leaves, and then the tape.
  if is_in(at, vec2(-17, 45), vec2(17, 63.3)) { seen = :unsure }
  if is_in(at, vec2(-5, 60.6), vec2(5, 62.2)) { seen = :scenery }

  for number in List.filled_by(6, k => k).sorted_by(k => world.jars[k].foot.y) {
    on_jar = at - world.jars[number].foot
    if not is_in(on_jar, vec2(-5.4, -17), vec2(5.4, 1)) { continue }
    if number != 3 and on_jar.y > -11.5 { strand = none }
    is_sure = is_in(on_jar, vec2(-4.4, -15.5), vec2(4.4, 0)) and not -13 < on_jar.y < -10
    seen = if is_sure and seen != :unsure { :jar(number, strand) } else { :unsure }
  }

  if bloom.spots_at(world.poses, [at])[0] is not none { :petal } else { seen }
}

// Everything that has been cut, added to, moved, switched or opened.
fn touched(before: Classroom, after: Classroom) -> List<Seen> {
  (was, now) = (before.world, after.world)
  var found = List<Seen>()
  strands = stem.strands(now.plumbing)
  for strand in stem.strands(was.plumbing) {
    if not strands.has(strand) or now.tips[strand.first] != was.tips[strand.first] {
      found.push(:strand(strand))
    }
  }

  if not cuts_in_bloom(now).is_empty() { found.push(:petal) }
  for number in 0..6 {
    if now.jars[number] != was.jars[number] { found.push(:jar(number, none)) }
  }

  for kind in Kind.all {
    if now.air.appliance(kind) != was.air.appliance(kind) { found.push(:head(kind)) }
  }

  if not after.opened.is_empty() { found.push(:photo) }
  found
}

type Try = tap_move | drag_move | tap_knife | tap_lens | tap_dropper

fn gestures_for(attempt: Try, at: Vec2) -> List<Gesture> {
  match attempt {
    :tap_move => [:pick_up(:move), :press(at), :release]
    :drag_move => [:pick_up(:move), :press(at), :move(at + vec2(2, 0))]
    :tap_knife => [:pick_up(:knife), :press(at), :release]
    :tap_lens => [:pick_up(:lens), :press(at), :release]
    :tap_dropper => [:pick_up(:red), :press(at), :release]
  }
}

// The lamp is off, so Move does nothing to a petal.
fn is_right(seen: Seen, attempt: Try, found: [Seen]) -> Bool {
  match (seen, attempt) {
    (:unsure | :board, _) => found.size <= 1
    (:head(_), _) | (:petal, :tap_knife) | (:strand(_), :drag_move) | (:photo, :tap_move) =>
      found == [seen]
    (:jar(number, _), :drag_move | :tap_dropper) => found == [:jar(number, none)]
    (:strand(strand) | :jar(_, some(strand)), :tap_knife) if strand.first < strand.last =>
      found == [:strand(strand)]

    // The dropper hangs over a jar from anywhere above it, and a photograph can't be dragged.
    (:strand(_) | :photo | :scenery, :tap_dropper) => found.all(thing => thing is :jar(_, _))
    (:photo, :drag_move) => found.all(thing => thing is :strand(_))
    else => found.is_empty()
  }
}

data Point { x: i8, y: u8 }

// A place among the strands, the photographs and the lower half of the bloom.
fn Point.in_room(self) -> Vec2 { vec2(F32(@x) * 0.4, 80 - F32(@y) * 0.2) }

// It's paused, with four photographs, and with one jar only just let go.
fn crowded(is_phone: Bool, slits: [Bool; 3], goals: [Point; 6]) -> Classroom {
  var classroom = Classroom()
  classroom.resize(if is_phone { 0.7 } else { 1.7 })
  classroom.apply(:switch_pause)
  for _ in 0..4 { classroom.apply(:take_photo) }
  for number in reverse 0..3 {
    at = classroom.world.ribbons()[number].curve.point(0.4)
    perform(edit classroom, [:pick_up(if slits[number] { :knife } else { :move })])
    drag(edit classroom, at, if slits[number] { at } else { goals[number].in_room() })
  }

  perform(edit classroom, [:pick_up(:move)])
  for kind in [Kind.fan, Kind.lamp] {
    drag(edit classroom, classroom.world.air.appliance(kind).head, goals[3 + Int(kind)].in_room())
    if classroom.world.air.appliance(kind).is_on { perform(edit classroom, [:switch(kind)]) }
  }

  perform(edit classroom, [:press(blue_jar), :move(goals[5].in_room())])
  run_seconds(edit classroom, 1)
  perform(edit classroom, [:release])
  classroom
}

test "with any tool, a press acts on what's in front there, and on nothing behind it or beside it" (
  is_phone: Bool,
  slits: [Bool; 3],
  goals: [Point; 6],
  nudge: Point,
) {
  set_time_limit(4m)
  classroom = crowded(is_phone, slits, goals)
  world = classroom.world
  middles = [world.air.fan.head, world.air.lamp.head, world.jars[4].foot - vec2(0, 9), vec2(0, 64)]
  around = middles.flat_map(
    middle => List.filled_by(
      16,
      k => middle + vec2(F32(k % 4) + F32(nudge.x) / 255, F32(k / 4) + F32(nudge.y) / 255) * 4 - 7,
    )
  )

  along = world.ribbons().flat_map(
    ribbon => List.filled_by(4, k => ribbon.curve.point((F32(k) + F32(nudge.y) / 255) / 4))
  )

  var mistakes = List<(Vec2, Seen, Try, List<Seen>)>()
  for at in around + along {
    seen = paint_at(classroom, at)
    sides = [vec2(0.1, 0), vec2(-0.1, 0), vec2(0, 0.1), vec2(0, -0.1)]
    if sides.any(side => paint_at(classroom, at + side) != seen) { continue }
    for attempt in Try.all {
      var after = copy classroom
      perform(edit after, [:pick_up(:knife), :move(at)])
      is_dotted = has_dotted_line(after)
      perform(edit after, gestures_for(attempt, at))
      found = touched(classroom, after)
      if attempt == :tap_knife { expect is_dotted == found.any(thing => thing is :strand(_)) }
      if not is_right(seen, attempt, found) { mistakes.push((at, seen, attempt, found)) }
    }
  }

  expect mistakes == []
}
