// How many syllables were right, and that as a percentage.
import ./attempts { Syllable }

pub data Score { right: Int, total: Int }

pub fn score(syllables: [Syllable]) -> Score {
  Score { right: syllables.count(syllable => syllable.is_right), total: syllables.size }
}

pub fn Score.text(self) -> Text { "{@right} of {@total}" }

pub fn Score.percent(self) -> Int? {
  claim (result is none) == (@total == 0)
  claim if result is some(percent) { is_fair_percent(percent, @right, @total) }

  if @total == 0 { none } else { percent_of(@right, @total) }
}

pub fn percent_of(part: Int, whole: Int) -> Int {
  require whole > 0

  nearest = (part * 100 + whole / 2) / whole
  if 0 < part < whole { nearest.clamp(1, 99) } else { nearest }
}

// Only all is 100%, and only none is 0%. Anything else is the nearest from 1% to 99%.
spec fn is_fair_percent(percent: Int, part: Int, whole: Int) -> Bool {
  if 0 <= part <= whole {
    0 <= percent <= 100
      and (percent == 100) == (part == whole)
      and (percent == 0) == (part == 0)
      and (percent == 1 or (2 * percent - 1) * whole <= 200 * part)
      and (percent == 99 or 200 * part < (2 * percent + 1) * whole)
  }
}
