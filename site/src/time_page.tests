// The clock, Pause, the slider and the photographs, on the page.
import shading { vec2 }
import test_tabs { BrowserTab, TestColor, css, wait }
import ./landmarks { blue_jar, newest_photo }
import ./viewer {
  captions_in, clock_in, count_along, drag, ends_of_slider, open_page, pass_time, point_at,
  shade_at, slider, sums_in, tap,
}

with test_tabs

test "the board shows the flower's age and the water that it has drunk" {
  set_time_limit(10m)
  tab = open_page(480, 360)
  expect clock_in(tab) == "0:00 0 ml drunk"
  pass_time(tab, 10s)

  // Each of the three strands has drunk a sixtieth of its jar.
  expect clock_in(tab) == "0:10 5 ml drunk"
}

test "a flower is slit and stood in two jars while it's paused, and Show me unpauses" {
  set_time_limit(10m)
  tab = open_page(720, 520)
  tab.press("p")
  tab.click("New flower")
  drag(tab, vec2(-15, 68), vec2(15, 68))
  tab.click("Move")
  pass_time(tab, 1s)
  drag(tab, vec2(3, 74), vec2(-19, 85))
  pass_time(tab, 10s)
  expect count_along(tab, vec2(-21, 78), vec2(-15, 78), :green) > 0
  expect count_along(tab, vec2(15, 78), vec2(21, 78), :green) > 0
  expect count_along(tab, vec2(2, 78), vec2(8, 78), :green) == 0
  expect clock_in(tab) == "0:00 0 ml drunk" and tab.attribute("Pause", "aria-pressed") == "true"
  expect tab.texts(css(".lesson p"))
    == ["Paused. Every tool still works. Press Pause or P to go on."]

  tab.click("Show me")
  tab.click("Sunset")
  pass_time(tab, 1s)
  expect clock_in(tab).starts_with("0:01") and tab.attribute("Pause", "aria-pressed") == "false"
}

test "the picture and the board follow the slider both ways, while it's still held" {
  set_time_limit(10m)
  tab = open_page(480, 400)
  pass_time(tab, 16s)
  box = tab.bounding_box(slider)
  tab.point_at(slider, box.width - 8, box.height / 2)
  tab.pointer_down()
  tab.point_at(slider, 0.0, box.height / 2)
  pass_time(tab, 1s)
  expect clock_in(tab) == "0:00 0 ml drunk" and shade_at(tab, -20, 34) == :white
  expect sums_in(tab)[0] == "9.00 + 0.00 = 9"
  expect tab.attribute("Pause", "aria-pressed") == "true"
    and ends_of_slider(tab) == ["0:00", "0:16"]

  tab.point_at(slider, box.width, box.height / 2)
  pass_time(tab, 0s)
  expect clock_in(tab) == "0:16 7 ml drunk" and shade_at(tab, -20, 34) == :red
  tab.pointer_up()
}

test "the keyboard goes back a second at a time, and a drop or unpausing forgets what came later" {
  set_time_limit(10m)
  tab = open_page(480, 400)
  pass_time(tab, 5s)
  for key in ["tab", "tab", "tab", "left", "left", "left", "left", "right"] { tab.press(key) }
  pass_time(tab, 0s)
  expect clock_in(tab).starts_with("0:03") and ends_of_slider(tab) == ["0:00", "0:05"]
  expect tab.attribute(slider, "aria-valuetext") == "0:03"

  tab.press("b")
  tap(tab, blue_jar)
  pass_time(tab, 0s)
  expect ends_of_slider(tab) == ["0:00", "0:03"]
  expect tab.attribute(slider, "aria-valuetext") == "The present"

  for key in ["left", "left", "left", "p"] { tab.press_in(slider, key) }
  pass_time(tab, 1s)
  expect ends_of_slider(tab) == ["0:00", "0:01"] and tab.value(slider) == "2"
  expect sums_in(tab)[2].ends_with("= 13")
}

test "Photo pins up the flower and keeps it, and a new flower doesn't pin it up again" {
  set_time_limit(10m)
  tab = open_page(720, 520)
  pass_time(tab, 20s)
  tab.click("Pause")

  // A photograph is printed just once, in the frame after the click, so that has to be drawn.
  tab.set_gpu_drawing(true)
  tab.click("Photo")
  pass_time(tab, 0s)
  expect shade_at(tab, -20, 34) == :red and shade_at(tab, -50, 31.5) == :red
  tab.click("New flower")
  pass_time(tab, 0s)
  expect shade_at(tab, -50, 31.5) == :red and shade_at(tab, 44, 56) == :dark
  expect clock_in(tab) == "0:00 0 ml drunk" and tab.attribute("Pause", "aria-pressed") == "true"
  expect tab.attribute(slider, "aria-disabled") == "true"

  tab.set_gpu_drawing(true)
  tab.press("t")
  wait(100ms)
  expect shade_at(tab, -50, 30) == :white and shade_at(tab, 44, 56) == :red
}

// The color on the left side of the bloom, in the first or second photograph that's open.
fn left_of_bloom(tab: BrowserTab, number: Int) -> TestColor {
  canvas = css("figure:nth-child({number}) canvas")
  side = tab.bounding_box(canvas).width
  tab.color_at(canvas, side * 17 / 74, side * 39.5 / 74)
}

test "on a phone, opening a photograph beside a strand that was in hand leaves the slider whole" {
  set_time_limit(10m)
  tab = open_page(390, 664)
  tab.press("t")
  wait(2s)
  point_at(tab, vec2(-12, 70))
  tab.pointer_down()
  point_at(tab, vec2(-30, 76))
  wait(2s)
  tab.pointer_up()
  wait(26s)
  tab.type(slider, "3")
  wait(200ms)
  tap(tab, vec2(-32, 72))
  wait(200ms)
  expect captions_in(tab) == ["0:00, 0 ml Fan off, lamp off"]
  tab.click("Close")
  wait(200ms)
  expect ends_of_slider(tab) == ["0:00", "0:30"]

  drag(tab, vec2(-32, 72), vec2(6, 85))
  wait(200ms)
  expect captions_in(tab) == [] and ends_of_slider(tab) == ["0:00", "0:03"]
}

test "on a phone, the dropper works from on top of a photograph, and so forgets what came later" {
  set_time_limit(10m)
  tab = open_page(390, 664)
  tab.click("Photo")
  wait(20s)
  tab.type(slider, "5")
  tab.click("Blue")
  tap(tab, vec2(-32, 69))
  wait(200ms)
  expect captions_in(tab) == [] and ends_of_slider(tab) == ["0:00", "0:05"]
  expect sums_in(tab)[2].ends_with("= 14")
}

test "a tap opens two photographs large, and the clock waits until they're closed" {
  set_time_limit(10m)
  tab = open_page(720, 520)
  tab.press("t")
  tab.press("f")
  pass_time(tab, 15s)
  tab.press("t")
  point_at(tab, newest_photo)
  wait(100ms)
  expect tab.attribute(css("canvas"), "class") == "cursor-pointer"
  tap(tab, newest_photo)
  pass_time(tab, 3s)
  expect captions_in(tab) == ["0:15, 9 ml Fan on, lamp off", "0:00, 0 ml Fan off, lamp off"]
  expect clock_in(tab).starts_with("0:15")
  (dyed, white) = (left_of_bloom(tab, 1), left_of_bloom(tab, 2))
  expect dyed.r > dyed.g + 50 and white.g > 140 and white.r - white.g < 20

  tab.press("escape")
  pass_time(tab, 1s)
  expect captions_in(tab) == [] and clock_in(tab).starts_with("0:16")

  // They can be closed while the GPU is missing, and stay closed.
  tap(tab, vec2(47, 56))
  wait(200ms)
  expect captions_in(tab) == ["0:00, 0 ml Fan off, lamp off", "0:15, 9 ml Fan on, lamp off"]
  tab.lose_gpu()
  wait(3s)
  tab.click("Close")
  expect captions_in(tab) == []
  wait(5s)
  expect captions_in(tab) == [] and not clock_in(tab).starts_with("0:16")
}
