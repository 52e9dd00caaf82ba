// How many steps each frame takes, when the frames come at these times.
fn steps_at(frames: [F64], is_hurried: Bool = false) -> List<Int> {
  var pace = Pace(0), counts = List<Int>()
  for now in frames {
    pace.add_frame(now, is_hurried)
    var steps = 0
    while pace.spend_step() { steps += 1 }
    counts.push(steps)
  }

  counts
}

test "frames that come a little early or late still take their steps evenly" {
  expect steps_at([16, 34, 49, 67]) == [1, 1, 1, 1]
  expect steps_at([9, 16, 26, 34]) == [0, 1, 0, 1]
}

test "a stall is worth six steps, and the frames after it are even again" {
  expect steps_at([5000, 5016, 5034]) == [6, 1, 1]
}

test "Faster takes four steps in the time of one" {
  expect steps_at([16, 34], is_hurried: true) == [4, 4]
}
