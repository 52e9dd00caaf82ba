// Same jars, on the page.
import shading { vec2 }
import test_tabs { BrowserTab, css }
import ./bloom
import ./landmarks { clear_jar, green_jar, red_jar, violet_jar, yellow_jar }
import ./viewer {
  Shade, clock_in, contrast_along, count_along, drag, ends_of_slider, open_page, pass_time,
  point_at, shade_at, sums_in, tap,
}

with test_tabs

fn open_paused(width: Int, height: Int) -> BrowserTab {
  tab = open_page(width, height)
  for button in ["Pause", "New flower"] { tab.click(button) }
  tab
}

// The table shows through clear water, which makes that look orange too.
fn jars_in(tab: BrowserTab) -> List<Shade> {
  List.filled_by(6, place => shade_at(tab, F32(place) * 12.8 - 29.5, 91))
}

// In a small window it's thinner than a pixel, so it only shows as gray.
fn has_gash(tab: BrowserTab) -> Bool { contrast_along(tab, vec2(17.5, 33), vec2(19.5, 33)) > 60 }

test "in a wide window or on a phone, Same jars brings a white flower that then turns orange" {
  set_time_limit(20m)
  (width, height) = each((720, 520), (390, 760))
  tab = open_paused(width, height)
  for key in ["r", "r", "r", "y", "y", "y", "y"] {
    tab.press(key)
    tap(tab, clear_jar)
  }

  tab.press("m")
  drag(tab, violet_jar, green_jar)
  tab.press("c")
  drag(tab, vec2(-15, 68), vec2(15, 68))
  drag(tab, vec2(18, 32), vec2(18, 34))
  pass_time(tab, 1s)
  expect has_gash(tab)
  expect count_along(tab, vec2(15, 78), vec2(21, 78), :green) > 0

  picture = tab.bounding_box(css("canvas"))
  for box in tab.bounding_boxes(css(".toolbar button")) {
    expect box.x >= 0 and box.x + box.width <= F64(width) and box.y + box.height <= F64(height)
    expect not box.overlaps(picture)
  }

  for _ in 0..3 {
    tab.click("Same jars")
    pass_time(tab, 0s)
    expect jars_in(tab) == [:green, :red, :yellow, :orange, :blue, :violet]
    expect sums_in(tab) == ["12.00 + 0.00 = 12", "14.00 + 0.00 = 14", "13.00 + 0.00 = 13"]
    expect not has_gash(tab)
    expect count_along(tab, vec2(15, 78), vec2(21, 78), :green) == 0
    expect shade_at(tab, 0, 12) == :white and tab.attribute("Pause", "aria-pressed") == "true"
  }

  tab.click("Pause")
  pass_time(tab, 30s)

  // This is the fifth flower. The dye gathers at its rims, and the rest is still pale.
  rims = bloom.arrange(5)[..11].map(pose => pose.point(0, 0.95))
  expect rims.map(at => shade_at(tab, at.x, at.y)) == List.filled(11, Shade.orange)
}

test "J lets go of a jar that the pointer is holding, and it stands in its new place at once" {
  set_time_limit(10m)
  tab = open_paused(720, 520)
  tab.click("Move")
  point_at(tab, red_jar)
  tab.pointer_down()
  point_at(tab, clear_jar)
  tab.press("j")
  pass_time(tab, 0s)
  expect jars_in(tab) == [:violet, :orange, :yellow, :red, :blue, :green]
  expect count_along(tab, vec2(2, 78), vec2(8, 78), :green) > 0

  point_at(tab, green_jar)
  tab.pointer_up()
  pass_time(tab, 1s)
  expect jars_in(tab) == [:violet, :orange, :yellow, :red, :blue, :green]
}

test "J starts the board, the slider and the switches again, and the clock runs on" {
  set_time_limit(10m)
  tab = open_page(480, 400)
  for key in ["b", "f"] { tab.press(key) }
  tap(tab, yellow_jar)
  pass_time(tab, 10s)
  tab.press("j")
  pass_time(tab, 0s)
  expect clock_in(tab) == "0:00 0 ml drunk" and sums_in(tab)[2] == "14.00 + 0.00 = 14"
  expect ends_of_slider(tab) == ["0:00", "0:00"]
  expect ["Cut", "Fan", "Pause"].map(button => tab.attribute(button, "aria-pressed"))
    == ["true", "false", "false"]
}
