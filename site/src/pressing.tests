// Presses on the drawing as a person does, at a place on the screen, for the page tests.
import test_tabs { BrowserTab, css, open_blank_tab }
import ./layout { Point }
import ./sample
import ./sheet { Sheet }
import ./steps { store_sheet }

pub type Pointer = mouse | finger

pub data Device { pointer: Pointer, width: Int, height: Int }

pub const upright_phone = Device { pointer: :finger, width: 390, height: 844 }
pub const sideways_phone = Device { pointer: :finger, width: 844, height: 390 }
pub const tablet = Device { pointer: :finger, width: 820, height: 1180 }
pub const desktop = Device { pointer: :mouse, width: 1440, height: 900 }
pub const small_laptop = Device { pointer: :mouse, width: 1024, height: 768 }

pub data Screen { tab: BrowserTab, pointer: Pointer }

pub fn Device.open(self, mode: Str, drawn: Sheet = sample.library()) -> Screen {
  tab = open_blank_tab()
  if @pointer is :finger { tab.add_touch_screen() }
  tab.resize(@width, @height)
  tab.visit("/")
  store_sheet(tab, drawn)
  if @pointer is :finger { tab.tap(mode) } else { tab.click(mode) }
  tab.focus("Help")  // This scrolls back to the top.
  Screen { tab, pointer: @pointer }
}

// Where a point of the paper is in the window just now.
pub fn Screen.place_of(self, at: Point) -> Point {
  paper = @tab.bounding_box(css("#paper"))
  scale = paper.width / layout.width
  Point { x: paper.x + at.x * scale, y: paper.y + at.y * scale }
}

// Both points are in the window, so they stay where they are if the drawing shifts.
pub fn Screen.slide(self, from: Point, to: Point) {
  (whole, box) = (css("html"), @tab.bounding_box(css("html")))
  if @pointer is :finger {
    @tab.finger_down(whole, from.x - box.x, from.y - box.y)
    if to != from { @tab.finger_move(whole, to.x - box.x, to.y - box.y) }
    @tab.finger_up()
  } else {
    @tab.point_at(whole, from.x - box.x, from.y - box.y)
    @tab.pointer_down()
    if to != from { @tab.point_at(whole, to.x - box.x, to.y - box.y) }
    @tab.pointer_up()
  }

  // Two quick presses would zoom in.
  test_tabs.wait(1s)
}

// Clicks or taps a point of the paper, and slips some pixels before letting go.
pub fn Screen.press(self, at: Point, across: F64 = 0.0, down: F64 = 0.0) {
  from = @place_of(at)
  @slide(from, Point { x: from.x + across, y: from.y + down })
}

// It's written as "part-18" or "link-11-18".
pub fn Screen.selected(self) -> Text? {
  chosen = css("#sheet .selected")
  if @tab.count(chosen) == 0 { none } else { @tab.attribute(chosen, "id") }
}
