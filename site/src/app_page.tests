// The picture, the pointer and the toolbar, on the page.
import shading { Vec2, vec2 }
import test_tabs { BrowserTab, css, wait }
import ./bloom
import ./commands
import ./landmarks {
  blue_jar, clear_jar, fan_head, green_jar, lamp_head, red_jar, violet_jar, yellow_jar,
}
import ./viewer {
  Shade, color_at, contrast_along, count_along, drag, is_lamplit, on_canvas, open_page, pass_time,
  point_at, roughness_along, shade_at, sums_in, tap,
}

with test_tabs

test "the bloom starts white, and each side takes the color that it drinks" {
  set_time_limit(10m)
  tab = open_page()
  expect [shade_at(tab, -20, 34), shade_at(tab, 0, 12), shade_at(tab, 20, 34)]
    == [:white, :white, :white]
  pass_time(tab, 30s)
  expect [shade_at(tab, -20, 34), shade_at(tab, 0, 12), shade_at(tab, 20, 34)]
    == [:red, :yellow, :blue]
}

test "six jars stand on the table, in front of the board" {
  set_time_limit(10m)
  tab = open_page()
  shades = List.filled_by(6, place => shade_at(tab, F32(place) * 12.8 - 32, 91))

  // The table shows through clear water.
  expect shades == [:violet, :red, :yellow, :orange, :blue, :green]
  expect shade_at(tab, -70, 97) == :orange and shade_at(tab, -70, 70) == :dark
}

test "each strand of the green stem fills with the dye that it stands in" {
  set_time_limit(10m)
  tab = open_page()
  expect shade_at(tab, 0, 55) == :green
  pass_time(tab, 8s)
  expect [shade_at(tab, -1, 58.8), shade_at(tab, 0.33, 58.8), shade_at(tab, 1, 58.8)]
    == [:red, :yellow, :blue]
}

test "dragging a jar to another's place swaps them, and the strand there drinks the new color" {
  set_time_limit(10m)
  tab = open_page()
  drag(tab, blue_jar, red_jar)
  pass_time(tab, 9s)
  expect [shade_at(tab, -17, 91), shade_at(tab, 17, 91)] == [:blue, :red]
  expect [shade_at(tab, -1, 58.8), shade_at(tab, 1, 58.8)] == [:blue, :red]
}

test "a second finger doesn't take a jar from the first" {
  set_time_limit(10m)
  tab = open_page()
  [red, blue, green] =
    [red_jar, blue_jar, green_jar].map(at => on_canvas(tab, at)) else panic("three")
  tab.finger_down(css("canvas"), red.0, red.1)
  tab.finger_down(css("canvas"), green.0, green.1, finger: 2)
  tab.finger_up(finger: 2)
  tab.finger_move(css("canvas"), blue.0, blue.1)
  tab.finger_up()
  pass_time(tab, 2s)
  expect [shade_at(tab, -17, 91), shade_at(tab, 17, 91), shade_at(tab, 32, 91)]
    == [:blue, :red, :green]
}

test "the top of the bloom droops when its strand is lifted out" {
  set_time_limit(10m)
  tab = open_page()
  expect shade_at(tab, 0, 11) == :white
  drag(tab, vec2(-2, 73), vec2(-30, 65))
  pass_time(tab, 20s)
  expect shade_at(tab, 0, 11) == :dark
}

test "the world is as it was left after the GPU is lost and found" {
  set_time_limit(10m)
  tab = open_page()
  drag(tab, green_jar, violet_jar)
  pass_time(tab, 2s)
  tab.lose_gpu()
  wait(3s)
  expect tab.is_visible("This page needs WebGPU.")
  pass_time(tab, 5s)
  expect not tab.is_visible("This page needs WebGPU.") and shade_at(tab, -32, 91) == :green
}

test "the knife leaves a dark gash in a petal, and slits off a strand that moves to another jar" {
  set_time_limit(10m)
  tab = open_page()
  expect count_along(tab, vec2(16, 33), vec2(20, 33), :dark) == 0
  expect count_along(tab, vec2(28, 76), vec2(35, 76), :green) == 0

  tab.click("Cut")
  pass_time(tab, 0s)
  expect tab.attribute("Cut", "aria-pressed") == "true"
  expect tab.texts(css(".lesson p")) == [
    "Tap a strand to slit it in two. Or cut a petal: dye may find a way around, but cut tips dry up.",
  ]
  drag(tab, vec2(18, 32), vec2(18, 34))
  drag(tab, vec2(10, 71), vec2(10, 71))
  pass_time(tab, 1s)
  expect count_along(tab, vec2(16, 33), vec2(20, 33), :dark) > 0
  expect count_along(tab, vec2(28, 76), vec2(35, 76), :green) > 0
}

test "a swipe across a new flower's stem sends half of it to the blue jar" {
  set_time_limit(10m)
  tab = open_page()
  tab.click("New flower")
  drag(tab, vec2(-15, 68), vec2(15, 68))
  pass_time(tab, 8s)
  expect [shade_at(tab, -0.33, 58.8), shade_at(tab, 0.33, 58.8)] == [:green, :blue]
}

test "the dropper hangs over a jar, and its red drops turn yellow water orange" {
  set_time_limit(10m)
  tab = open_page()
  tab.click("Red")
  for _ in 0..5 { tap(tab, yellow_jar) }
  pass_time(tab, 3s)
  expect shade_at(tab, -6, 64) == :red and shade_at(tab, -4, 91) == :orange

  tab.click("Water")
  tap(tab, green_jar)
  pass_time(tab, 0s)
  expect tab.is_visible("That jar is full to the top.")
}

test "the board's sums follow the dye from the jars to the flower" {
  set_time_limit(10m)
  tab = open_page(480, 360)
  expect tab.texts(css(".ledger b")) == ["Red", "Yellow", "Blue"]
  expect sums_in(tab) == ["9.00 + 0.00 = 9", "10.00 + 0.00 = 10", "13.00 + 0.00 = 13"]

  tab.click("Blue")
  tap(tab, clear_jar)
  pass_time(tab, 10s)

  // Each strand drinks a sixtieth of its jar in the first ten seconds, and each jar had five
  // drops.
  expect sums_in(tab) == ["8.92 + 0.08 = 9", "9.92 + 0.08 = 10", "13.92 + 0.08 = 14"]
}

test "the lamp and the fan are drawn where they're dragged, and light up their buttons" {
  set_time_limit(10m)
  tab = open_page()
  expect shade_at(tab, 54, 39) == :orange and shade_at(tab, -59, 50) == :green
  expect shade_at(tab, 43, 37) == :dark

  tab.click("Lamp")
  pass_time(tab, 1s)
  expect shade_at(tab, 43, 37) is :yellow | :orange
  expect shade_at(tab, 17, 34) is :yellow | :orange and shade_at(tab, -20, 34) == :white
  expect [tab.attribute("Fan", "aria-pressed"), tab.attribute("Lamp", "aria-pressed")]
    == ["false", "true"]

  drag(tab, fan_head, vec2(-50, 32.5))
  pass_time(tab, 1s)
  expect shade_at(tab, -56, 33) == :green and shade_at(tab, -53, 48) == :dark
  expect tab.attribute("Fan", "aria-pressed") == "true"

  // The top of the bloom still has its water, so neither of them droops it.
  expect shade_at(tab, 0, 10) == :white
}

test "the lamp's light is seen at whichever rim is tapped, and on no petal far from there" {
  set_time_limit(20m)
  (width, height) = each((720, 480), (390, 800))
  tab = open_page(width, height)

  // A new flower stands in clear water, so it stays white.
  for button in ["New flower", "Move", "Lamp"] { tab.click(button) }
  pass_time(tab, 2s)
  expect tab.has_text(css(".lesson p"), "Tap or drag on the bloom to aim the lamp.")
  rims = bloom.arrange(2)[..11].map(pose => pose.point(0, 0.92))
  for rim in rims {
    tap(tab, rim)
    pass_time(tab, 0s)
    expect is_lamplit(tab, rim)
    expect not rims.any(other => (other - rim).length() > 16 and is_lamplit(tab, other))
  }
}

// The sum of the red, green and blue at each of 20 places along a line.
fn light_along(tab: BrowserTab, from: Vec2, to: Vec2) -> List<Int> {
  List
    .filled_by(20, k => color_at(tab, from.mix(to, F32(k) / 19)))
    .map(color => color.r + color.g + color.b)
}

test "the lamp's spot is plain on red, yellow and blue petals, and each keeps its color" {
  set_time_limit(10m)
  tab = open_page(480, 400)
  pass_time(tab, 40s)
  for key in ["p", "l"] { tab.press(key) }
  places = [(vec2(-20, 34), Shade.red), (vec2(0, 14), Shade.yellow), (vec2(20, 38), Shade.blue)]
  unlit = places.map(((at, _)) => light_along(tab, at - vec2(4, 0), at + vec2(4, 0)).sum())
  for k, (at, shade) in places {
    tap(tab, at)
    pass_time(tab, 1s)
    expect count_along(tab, at - vec2(4, 0), at + vec2(4, 0), shade) >= 15

    // Lit yellow is as bright as the screen can show, so it gains less, and relies on its edge.
    gain = (light_along(tab, at - vec2(4, 0), at + vec2(4, 0)).sum() - unlit[k]) / 20
    expect gain > if shade == :yellow { 40 } else { 60 }
    inward = (bloom.center - at).normalize_or_zero()
    edge = light_along(tab, at + inward * 10, at + inward * 12.5).sorted()
    expect edge[19] - edge[0] > 220
  }
}

fn brightness_above_bloom(tab: BrowserTab) -> Int {
  List.filled_by(20, k => color_at(tab, vec2(F32(k) * 1.5 - 15, 5))).sum(color => color.r)
}

test "mist rises from the bloom" {
  set_time_limit(10m)
  tab = open_page()
  at_first = brightness_above_bloom(tab)
  pass_time(tab, 9s)
  expect brightness_above_bloom(tab) > at_first + 40
}

test "an experiment from the menu moves the jars, and Faster hurries it along" {
  set_time_limit(10m)
  tab = open_page()
  tab.click("Show me")
  tab.click("Painted edges")
  pass_time(tab, 2s)
  expect tab.texts(css(".lesson p")) == ["Give the flower one short drink of violet."]
  expect shade_at(tab, 9, 91) == :violet

  tab.click("Faster")
  tab.set_frame_rate(60)
  wait(1500ms)
  expect tab.texts(css(".lesson p")) == ["Give the flower one short drink of violet."]
  wait(1s)
  expect tab.texts(css(".lesson p")) == ["Now chase the color with clear water."]
}

test "a new flower is white and whole, and the old one's photograph outlasts the GPU" {
  set_time_limit(10m)
  tab = open_page()
  pass_time(tab, 18s)

  // The photograph is printed just once, in the frame after the click, so that has to be drawn.
  tab.set_gpu_drawing(true)
  tab.click("New flower")
  pass_time(tab, 0s)
  expect shade_at(tab, -20, 34) == :white and shade_at(tab, 3, 73) == :green
  expect tab.attribute("Cut", "aria-pressed") == "true"
  expect [shade_at(tab, -50, 31.5), shade_at(tab, -44, 31.5)] == [:red, :blue]

  // It's printed once more when the GPU comes back.
  tab.set_gpu_drawing(true)
  tab.lose_gpu(missing_for: 1s)
  wait(2500ms)
  expect [shade_at(tab, -50, 31.5), shade_at(tab, -44, 31.5)] == [:red, :blue]
}

test "the Z key brings the glass, which makes what's under it three times as large" {
  set_time_limit(10m)
  tab = open_page()
  tab.press("z")
  point_at(tab, blue_jar)
  pass_time(tab, 0s)
  expect [shade_at(tab, 8, 90), shade_at(tab, 32, 90), shade_at(tab, -6, 90)]
    == [:blue, :blue, :yellow]
}

test "a phone shows every jar, both appliances and every button" {
  set_time_limit(10m)
  tab = open_page(390, 800)
  expect [shade_at(tab, -32, 91), shade_at(tab, 0, 20), shade_at(tab, 32, 91)]
    == [:violet, :white, :green]
  expect shade_at(tab, -38, 53) == :green and shade_at(tab, 34, 51) == :orange
  for box in tab.bounding_boxes(css(".toolbar button, .chalk, .ledger li")) {
    expect box.x >= 0 and box.x + box.width <= 390 and box.y + box.height <= 800
  }

  expect not tab.bounding_box(css(".lesson")).overlaps(tab.bounding_box(css(".ledger ul")))
}

test "the fan blows streaks of air, and the jar goes down until it's topped up" {
  set_time_limit(10m)
  tab = open_page()
  in_still_air = contrast_along(tab, vec2(-42, 38), vec2(-42, 52))
  expect shade_at(tab, -16.5, 84.4) == :red

  tab.click("Fan")
  pass_time(tab, 60s)
  expect contrast_along(tab, vec2(-42, 38), vec2(-42, 52)) > in_still_air + 15
  expect shade_at(tab, -16.5, 84.4) == :dark

  tab.click("Water")
  tap(tab, red_jar)
  pass_time(tab, 3s)
  expect shade_at(tab, -16.5, 84.4) == :red
}

test "the knife marks the seam that it's about to slit" {
  set_time_limit(10m)
  tab = open_page()
  tab.click("New flower")
  pass_time(tab, 0s)
  expect contrast_along(tab, vec2(0.05, 63.3), vec2(0.35, 66)) < 100
  point_at(tab, vec2(0.1, 64))
  pass_time(tab, 0s)
  expect contrast_along(tab, vec2(0.05, 63.3), vec2(0.35, 66)) > 140
}

test "a strand that's drawn across the lamp gets the dotted line, and then the slit" {
  set_time_limit(10m)
  tab = open_page()
  pass_time(tab, 3s)
  tab.press("p")
  drag(tab, lamp_head, vec2(14, 68))
  tab.press("l")
  tab.press("c")
  point_at(tab, vec2(14, 66))
  pass_time(tab, 2s)
  expect count_along(tab, vec2(11, 69), vec2(11, 72), :blue) > 0
  expect count_along(tab, vec2(8, 68), vec2(13, 72), :white) == 0
  point_at(tab, vec2(11, 70))
  pass_time(tab, 0s)
  expect count_along(tab, vec2(8, 68), vec2(13, 72), :white) > 0
  tap(tab, vec2(11, 70))
  pass_time(tab, 2s)
  expect count_along(tab, vec2(28, 76), vec2(35, 76), :green) > 0
  expect tab.attribute("Lamp", "aria-pressed") == "false"
}

test "the glass shows the walls of a petal's cells" {
  set_time_limit(10m)
  tab = open_page()
  tab.click("Zoom")
  point_at(tab, vec2(19, 32))
  pass_time(tab, 0s)
  expect roughness_along(tab, vec2(15, 32), vec2(23, 32)) > 80
}

// The proofs about panics stop at Stet's graphics, which has limits on a picture's size.
test "the world runs on after its window is squeezed flat, or stretched past any texture" {
  set_time_limit(10m)
  tab = open_page(480, 360)
  for (width, height) in [(1, 1), (9000, 80)] {
    tab.resize(width, height)
    pass_time(tab, 0s)
  }

  tab.resize(480, 360)
  tab.click("Cut")
  pass_time(tab, 0s)
  expect tab.attribute("Cut", "aria-pressed") == "true" and shade_at(tab, 32, 91) == :green
}

test "a jar that's let go while the GPU is missing doesn't follow the pointer afterward" {
  set_time_limit(10m)
  tab = open_page(480, 360)
  point_at(tab, red_jar)
  tab.pointer_down()
  tab.lose_gpu()
  wait(3s)
  tab.pointer_up()
  wait(4s)
  point_at(tab, green_jar)
  pass_time(tab, 1s)
  expect [shade_at(tab, -17, 91), shade_at(tab, 32, 91)] == [:red, :green]
}

type Mishap = gpu_lost_briefly | gpu_missing | tab_hidden | another_finger | touch_canceled

test "whatever happens during a drag, the hand is empty once the finger is off the screen" {
  set_time_limit(10m)
  tab = open_page(480, 360)
  (x, y) = on_canvas(tab, red_jar)
  for mishap in Mishap.all {
    tab.finger_down(css("canvas"), x, y)
    wait(200ms)
    expect tab.attribute(css("canvas"), "class") == "cursor-grabbing"
    match mishap {
      :gpu_lost_briefly => tab.lose_gpu(missing_for: 1s)
      :gpu_missing => {
        tab.lose_gpu()
        wait(3s)
      }
      :tab_hidden => {
        tab.hide()
        wait(3s)
        tab.show()
      }
      :another_finger => tab.finger_down(css("canvas"), 5.0, 5.0, finger: 2)
      :touch_canceled => tab.cancel_touch()
    }

    if mishap != :touch_canceled { tab.finger_up() }
    if mishap == :another_finger { tab.finger_up(finger: 2) }
    wait(4s)
    expect (mishap, tab.attribute(css("canvas"), "class")) == (mishap, "cursor-grab")
  }
}

test "holding any button's key does no more than pressing it" {
  set_time_limit(10m)
  tab = open_page(480, 360)
  for command in commands.tools + commands.switches + [commands.pause] {
    tab.key_down(command.keys)
    for _ in 0..2 {
      wait(100ms)
      expect tab.attribute(command.label, "aria-pressed") == "true"
      tab.key_repeat(command.keys)
    }

    tab.key_up(command.keys)
  }

  // Another new flower would bring the knife back.
  for key in ["n", "j"] {
    tab.key_down(key)
    tab.click("Move")
    tab.key_repeat(key)
    wait(100ms)
    expect tab.attribute("Move", "aria-pressed") == "true"
  }
}
