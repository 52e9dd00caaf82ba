// How the page fits windows of many sizes.
import shading { Vec2, vec2 }
import test_tabs { BoundingBox, BrowserTab, css, wait }
import ./bloom { Pose }
import ./jars
import ./landmarks { newest_photo }
import ./pinboard
import ./room
import ./viewer { on_canvas, open_page, tap }

with test_tabs

// What a browser leaves of phones and tablets, each held both ways, and of some laptops.
const windows = [
  (320, 480), (375, 553), (390, 664), (390, 800), (768, 1024),
  (667, 331), (740, 340), (844, 340), (1024, 700),
  (800, 620), (960, 664), (1366, 650), (1920, 970),
]

fn box_around(tab: BrowserTab, middle: Vec2, half_size: Vec2) -> BoundingBox {
  ((x, y), (right, bottom)) =
    (on_canvas(tab, middle - half_size), on_canvas(tab, middle + half_size))
  BoundingBox { x, y, width: right - x, height: bottom - y }
}

fn outline_of(poses: [Pose]) -> List<Vec2> {
  poses[..11].flat_map(pose => List.filled_by(9, k => pose.point(F32(k) / 4 - 1, 1)))
}

fn faults_in(tab: BrowserTab) -> List<Text> {
  stage = tab.bounding_box(css("canvas"))
  shown = room.view_for(F32(stage.width / stage.height))
  writing = tab.bounding_boxes(css(".chalk h1, .chalk h2, .chalk p, .ledger li"))
  prints = List.filled_by(4, k => box_around(tab, pinboard.place_for(k, shown), vec2(7, 7.8)))
  row = box_around(tab, vec2(0, jars.mouth_y + jars.height / 2), vec2(38, jars.height / 2))

  var faults = List<Text>()
  if (writing + prints).any(
    box => box.x < 0 or box.x + box.width > stage.width or box.y + box.height > stage.height
  ) {
    faults.push("something runs off the board")
  }

  if writing.any(box => writing.count(other => box.overlaps(other)) > 1) {
    faults.push("the writing overlaps")
  }

  if writing.any(box => prints.any(print => box.overlaps(print))) {
    faults.push("there's writing on a photograph")
  }

  if tab.bounding_boxes(css(".toast")).any(box => box.overlaps(row)) {
    faults.push("a notice covers the jars")
  }

  rims = List.filled_by(4, k => bloom.arrange(k + 1)).flat_map(outline_of)
  if stage.width < stage.height and rims.any(at => {
    share = (at - shown.top_left) / shown.size
    (x, y) = (F64(share.x) * stage.width, F64(share.y) * stage.height)
    writing.any(box => box.overlaps(BoundingBox { x, y, width: 1, height: 1 }))
  }) {
    faults.push("there's writing on the bloom")
  }

  controls = tab.bounding_boxes(css(".toolbar button, .toolbar input"))
  if controls.any(box => box.x < 0 or box.x + box.width > stage.width or box.overlaps(stage)) {
    faults.push("a control is off the table's edge")
  }

  // The slider has a row, and the other buttons share two, or just one in a wide window.
  rows = Set.of(tab.bounding_boxes(css(".toolbar > div")).map(box => box.y.to_int_clamped(0, 9999)))
  if rows.size > if stage.width < stage.height { 3 } else { 2 } {
    faults.push("the buttons take a row from the picture")
  }

  if tab.bounding_box(css(".toolbar input")).width < 80 { faults.push("the slider is too short") }
  faults
}

test "in any window, the writing, the photographs and the jars are all in plain view" {
  set_time_limit(10m)
  tab = open_page()
  tab.click("Water")
  for _ in 0..3 { tap(tab, vec2(-32, 94)) }

  // These bring up the three longest pieces of ordinary advice.
  for button in each(["Move"][..], ["Cut"][..], ["Move", "Lamp"][..]) { tab.click(button) }

  var found = List<Text>()
  for (width, height) in windows {
    tab.resize(width, height)
    wait(100ms)
    found += faults_in(tab).map(fault => "{width} by {height}: {fault}")
  }

  expect found.join("\n") == ""
}

test "in any window, opened photographs fit, and are larger than they were on the board" {
  set_time_limit(10m)
  tab = open_page()
  for _ in 0..2 { tab.press("t") }
  tap(tab, newest_photo)
  for (width, height) in windows {
    tab.resize(width, height)
    wait(100ms)
    boxes = tab.bounding_boxes(css("figure, dialog button"))
    expect boxes.size == 3 and boxes.all(box => boxes.count(other => box.overlaps(other)) == 1)
    for box in boxes {
      expect box.x >= 0 and box.x + box.width <= F64(width)
      expect box.y >= 0 and box.y + box.height <= F64(height)
    }

    pinned = tab.bounding_box(css(".stage canvas")).height * 0.126
    expect tab.bounding_boxes(css("figure canvas")).all(box => box.width > pinned * 3)
  }
}
