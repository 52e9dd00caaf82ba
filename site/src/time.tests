// The clock, Pause, the slider and the photographs, on the page.
import shading { vec2 }
import test_tabs { BrowserTab, css }
import ./viewer { count_along, drag, open_page, pass_time }

with test_tabs

fn clock_in(tab: BrowserTab) -> Text { tab.texts(css(".clock")).join("") }

test "the board shows the flower's age and the water that it has drunk" {
  set_time_limit(10m)
  tab = open_page(480, 360)
  expect clock_in(tab) == "0:00 0 ml drunk"
  pass_time(tab, 10s)

  // Each of the three strands has drunk a sixtieth of its jar.
  expect clock_in(tab) == "0:10 5 ml drunk"
}

test "a flower is slit and stood in two jars while it's paused, and Show me unpauses" {
  set_time_limit(10m)
  tab = open_page(720, 520)
  tab.press("p")
  tab.click("New flower")
  drag(tab, vec2(-15, 68), vec2(15, 68))
  tab.click("Move")
  pass_time(tab, 1s)
  drag(tab, vec2(3, 74), vec2(-19, 85))
  pass_time(tab, 10s)
  expect count_along(tab, vec2(-21, 78), vec2(-15, 78), :green) > 0
  expect count_along(tab, vec2(15, 78), vec2(21, 78), :green) > 0
  expect count_along(tab, vec2(2, 78), vec2(8, 78), :green) == 0
  expect clock_in(tab) == "0:00 0 ml drunk" and tab.attribute("Pause", "aria-pressed") == "true"
  expect tab.texts(css(".lesson p"))
    == ["Paused. Every tool still works. Press Pause or P to go on."]

  tab.click("Show me")
  tab.click("Sunset")
  pass_time(tab, 1s)
  expect clock_in(tab).starts_with("0:01") and tab.attribute("Pause", "aria-pressed") == "false"
}
