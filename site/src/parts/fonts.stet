// Finds out whether the device can draw Chinese. It's a port, so that a test can choose the answer.
import browser

pub port Fonts {
  has_chinese() -> Bool
}

pub data DeviceFonts {}

pub DeviceFonts is Fonts {
  // Without a Chinese font, a single stroke and a full square are both drawn as the same empty box.
  fn has_chinese(self) -> Bool {
    not window.supports("OffscreenCanvas") or ink_height("一") != ink_height("国")
  }
}

fn ink_height(character: Str) -> F64? {
  pen = try OffscreenCanvas(1, 1).get_context("2d")
  size = pen.measure_text(character)
  size.actual_bounding_box_ascent + size.actual_bounding_box_descent
}
