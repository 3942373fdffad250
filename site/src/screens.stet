// The page's four screens, and which of them is open.
import ./practice/drill

pub table Screen | label: Str {
  practice       | "Practice"
  compare        | "Compare voices"
  progress       | "Your ear"
  setting        | "Set homework"
}

pub var current = Screen.practice

pub fn open(next: Screen) {
  drill.hush()
  @current = next
}
