// A press lands where it's seen to. These find the jar in the picture, and don't work out where it
// ought to be, since the page could make the same mistake.
import test_tabs { BrowserTab, TestColor, css, wait }
import ./viewer { open_page, pass_time }

with test_tabs

fn is_green(color: TestColor) -> Bool { color.g > color.r + 40 and color.g > color.b + 40 }

// The middle of the green jar, in the canvas's pixels.
fn green_jar_in(tab: BrowserTab) -> (F64, F64) {
  box = tab.bounding_box(css("canvas"))
  y = box.height * 0.92
  xs = List
    .filled_by(14, k => box.width / 2 + box.height * (0.16 + F64(k) * 0.02))
    .filter(x => is_green(tab.color_at(css("canvas"), x, y)))
  expect xs.size >= 3
  (xs.sum() / F64(xs.size), y)
}

fn tap_pixel(tab: BrowserTab, at: (F64, F64)) {
  tab.point_at(css("canvas"), at.0, at.1)
  tab.pointer_down()
  tab.pointer_up()
}

test "five taps on the green jar put five drops in it, in a huge page and on a scaled display" {
  set_time_limit(20m)
  (width, height, scale) = each((2478, 1809, 1.0), (994, 786, 1.25), (874, 703, 1.25))
  tab = open_page(480, 360)
  for key in ["p", "n", "r"] { tab.press(key) }
  tab.resize(width, height, pixel_ratio: scale)
  pass_time(tab, 0s)
  jar = green_jar_in(tab)
  for _ in 0..5 { tap_pixel(tab, jar) }
  pass_time(tab, 3s)
  expect tab.texts(css(".ledger span"))[0] == "14.00 + 0.00 = 14"
  color = tab.color_at(css("canvas"), jar.0, jar.1)
  expect color.r > color.g + 40
}
