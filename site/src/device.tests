// The page in a window of a known size, for the tests of what's in sight. Those run in Chromium.
import test_tabs { BoundingBox, BrowserTab, css, open_blank_tab, wait }
import ./helpers { open_as }
import ./rules/student { Student }

pub data Device { tab: BrowserTab, height: F64 }

pub fn Device.new(
  width: Int,
  height: Int,
  student: Student = Student(),
  has_touch: Bool = true,
) -> Device {
  tab = open_blank_tab()
  if has_touch { tab.add_touch_screen() }
  tab.resize(width, height)
  Device { tab: open_as(student, tab), height: F64(height) }
}

pub fn Device.boxes(self, selector: Str) -> List<BoundingBox> {
  if @tab.is_visible(css(selector)) { @tab.bounding_boxes(css(selector)) } else { [] }
}

// Whether every match is wholly in the window, and no higher than `top`. There has to be one.
pub fn Device.shows(self, selector: Str, top: F64 = 0.0) -> Bool {
  @tab.bounding_boxes(css(selector)).all(box => box.y >= top and box.y + box.height <= @height)
}

// Whether the window shows as many of these as it has room for, in order, and nothing covers them.
pub fn Device.shows_what_fits(self, selectors: [Str]) -> Bool {
  for count in 1..=selectors.size {
    wanted = selectors[..count].join(", ")
    boxes = @tab.bounding_boxes(css(wanted))
    top = boxes.map(box => box.y).min() else 0.0
    bottom = boxes.map(box => box.y + box.height).max() else 0.0

    // The first has to show if it fits at all, and the rest may be kept clear of the edges.
    spare = if count == 1 { 4.0 } else { 16.0 }
    if bottom - top + spare > @height { break }
    if not @shows(wanted) or @covers(wanted) { return false }
  }

  true
}

// The homework's word with this number is open, with its button and both of its curves in sight.
// Nothing is too wide.
pub fn Device.expect_open_word(self, number: Int, top: F64 = 0.0) {
  parts = ".homework li:nth-child({number}) :is(.entry, .staff)"
  expect @boxes(parts).size == 3 and @shows(parts, top: top)
  expect not @tab.overflows_horizontally(css("html, .sheet, .open-word"))
}

// Whether any message lies over any match.
pub fn Device.covers(self, selector: Str) -> Bool {
  messages = @boxes(".toast, .news > *, [role=alert]")
  @boxes(selector).any(box => messages.any(message => message.overlaps(box)))
}

// Turns the wheel just far enough to show the target, and taps it.
pub fn Device.reach(self, target: Str) {
  box = @tab.bounding_box(target)
  below = box.y + box.height - @height
  if below > 0.0 {
    // That takes a person a moment, or a tap in the same place would be taken for a double one.
    @tab.scroll_by(css("html"), 0.0, below.ceil())
    wait(1s)
  }

  @tab.tap(target)
}
