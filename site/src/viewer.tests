// Helpers with which a page test acts and looks as a person would. Places are in the room's units.
import shading { Vec2, vec2 }
import test_tabs { BrowserTab, TestColor, css, open_blank_tab, wait }
import ./room

pub const slider = "Go back in time"

// The GPU is drawn in software, which is slow, so it only draws when a test is about to look.
pub fn open_page(width: Int = 960, height: Int = 664) -> BrowserTab {
  tab = open_blank_tab()
  tab.add_gpu()
  tab.resize(width, height)
  tab.set_frame_rate(10)
  tab.visit("/")
  pass_time(tab, 0s)
  tab
}

// Lets this long go by, and two frames more, and draws the last. Drawing is left off, since each
// click or move of the pointer would otherwise draw frames that nobody looks at.
pub fn pass_time(tab: BrowserTab, time: Duration) {
  tab.set_gpu_drawing(false)
  wait(time + 100ms)
  tab.set_gpu_drawing(true)
  wait(100ms)
  tab.set_gpu_drawing(false)
}

pub fn on_canvas(tab: BrowserTab, at: Vec2) -> (F64, F64) {
  box = tab.bounding_box(css("canvas"))
  view = room.view_for(F32(box.width / box.height))
  share = (at - view.top_left) / view.size
  (F64(share.x) * box.width, F64(share.y) * box.height)
}

pub fn point_at(tab: BrowserTab, at: Vec2) {
  (x, y) = on_canvas(tab, at)
  tab.point_at(css("canvas"), x, y)
}

pub fn drag(tab: BrowserTab, from: Vec2, to: Vec2) {
  point_at(tab, from)
  tab.pointer_down()
  point_at(tab, to)
  tab.pointer_up()
}

pub fn color_at(tab: BrowserTab, at: Vec2) -> TestColor {
  (x, y) = on_canvas(tab, at)
  tab.color_at(css("canvas"), x, y)
}

pub type Shade = white | red | orange | yellow | green | blue | violet | dark | undrawn | other

// What a person would call the color at this place in the room.
pub fn shade_at(tab: BrowserTab, x: F32, y: F32) -> Shade {
  TestColor { r, g, b, .. } = color_at(tab, vec2(x, y))
  (least, most) = (min(r, min(g, b)), max(r, max(g, b)))
  if most == 0 { return :undrawn }
  if most < 100 { return :dark }
  if most - least < 20 {
    return if least > 140 { :white } else { :other }
  }

  middle = (r + g + b - most - least * 2) * 100 / (most - least)
  if most == b {
    return if least == r { :blue } else { :violet }
  }

  if least == b and middle > 70 { return :yellow }
  if most == g { return :green }
  if least == b and middle > 25 { :orange } else { :red }
}

// How many of the places from one to another, at 20 even steps, have this shade.
pub fn count_along(tab: BrowserTab, from: Vec2, to: Vec2, shade: Shade) -> Int {
  List.filled_by(20, k => from.mix(to, F32(k) / 19)).count(at => shade_at(tab, at.x, at.y) == shade)
}

pub fn tap(tab: BrowserTab, at: Vec2) {
  point_at(tab, at)
  tab.pointer_down()
  tab.pointer_up()
}

// The difference between the lightest and the darkest of 20 places along a line.
pub fn contrast_along(tab: BrowserTab, from: Vec2, to: Vec2) -> Int {
  reds = List.filled_by(20, k => color_at(tab, from.mix(to, F32(k) / 19)).r).sorted()
  reds[19] - reds[0]
}

// How much the lightness jumps, in all, between 20 places along a line.
pub fn roughness_along(tab: BrowserTab, from: Vec2, to: Vec2) -> Int {
  reds = List.filled_by(20, k => color_at(tab, from.mix(to, F32(k) / 19)).r)
  List.filled_by(19, k => (reds[k + 1] - reds[k]).abs()).sum()
}

// Whether a white petal here looks golden. The margin is small, since a lit rim is as bright as the
// screen can show, and then the light only takes a little from its blue.
pub fn is_lamplit(tab: BrowserTab, at: Vec2) -> Bool {
  color = color_at(tab, at)
  color.g - color.b > 8
}

// ## What the page says

// The board's sums, for red, yellow and blue.
pub fn sums_in(tab: BrowserTab) -> List<Text> { tab.texts(css(".ledger span")) }

pub fn clock_in(tab: BrowserTab) -> Text { tab.texts(css(".clock")).join("") }

pub fn ends_of_slider(tab: BrowserTab) -> List<Text> { tab.texts(css(".time time")) }

// What's written under each photograph that's open.
pub fn captions_in(tab: BrowserTab) -> List<Text> { tab.texts(css("figcaption")) }
