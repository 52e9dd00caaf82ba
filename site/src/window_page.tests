// A press lands where it's seen to. These find the jar in the picture, and don't work out where it
// ought to be, since the page could make the same mistake.
import test_tabs { BrowserTab, TestColor, css }
import ./viewer { open_page, pass_time, sums_in }

with test_tabs

fn is_green(color: TestColor) -> Bool { color.g > color.r + 40 and color.g > color.b + 40 }

// The middle of the green jar, in the canvas's pixels.
fn green_jar_in(tab: BrowserTab) -> (F64, F64) {
  box = tab.bounding_box(css("canvas"))
  y = box.height * 0.92
  xs = List
    .filled_by(14, k => box.width / 2 + box.height * (0.16 + F64(k) * 0.02))
    .filter(x => is_green(tab.color_at(css("canvas"), x, y)))
  expect xs.size >= 3
  (xs.sum() / F64(xs.size), y)
}

// Five drops of red turn the green jar brown.
fn expect_drops_to_land(tab: BrowserTab) {
  for key in ["n", "r"] { tab.press(key) }
  pass_time(tab, 0s)
  (x, y) = green_jar_in(tab)
  tab.point_at(css("canvas"), x, y)
  for _ in 0..5 {
    tab.pointer_down()
    tab.pointer_up()
  }

  pass_time(tab, 2s)
  expect sums_in(tab)[0] == "14.00 + 0.00 = 14"
  color = tab.color_at(css("canvas"), x, y)
  expect color.r > color.g + 40
}

test "five taps on the green jar put five drops in it, in a huge page and on a scaled display" {
  set_time_limit(20m)
  (width, height, scale) = each((2478, 1809, 1.0), (994, 786, 1.25), (874, 703, 1.25))
  tab = open_page(480, 360)
  tab.press("p")
  tab.resize(width, height, pixel_ratio: scale)
  expect_drops_to_land(tab)
}

// The room is framed another way once the picture is 1.45 times as wide as it's high.
test "so they do at any scale, on both sides of the shape at which the picture changes" {
  set_time_limit(20m)
  scale = each(1.1, 1.25, 1.5)
  tab = open_page(480, 400)
  tab.press("p")
  toolbar_height = 400 - tab.bounding_box(css("canvas")).height
  for width in 477..481 {
    height = (F64(width) / 1.45 + toolbar_height).round().to_int_clamped(1, 999)
    tab.resize(width, height, pixel_ratio: scale)
    expect_drops_to_land(tab)
  }
}
