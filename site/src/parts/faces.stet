// A face for each voice. Its colors are in faces.css.
import ../rules/voices { Voice }

pub view Face(voice: Voice, is_humming: Bool = false, ...svg) {
  <svg
    class="face {voice.name}"
    class.humming={is_humming}
    viewBox="-50 -62 100 100"
    aria-hidden="true"
    ...
  >
    <Ears voice={voice}/>
    <ellipse class="fur" rx="37" ry="33"/>
    <Markings voice={voice}/>
    <circle class="blush" cx="-25" cy="11" r="5"/>
    <circle class="blush" cx="25" cy="11" r="5"/>
    if is_humming {
      <path class="eyes line" d="M -19 -4 q 5 6 10 0 M 9 -4 q 5 6 10 0"/>
    } else {
      <path class="eyes dots" d="M -14 -4 v 1.5 M 14 -4 v 1.5"/>
    }
    <Nose voice={voice}/>
  </svg>
}

view Ears(voice: Voice) {
  for side in [-1, 1] {
    <g transform="scale({side} 1)">
      match voice {
        :bear | :panda => {
          <circle class="ear" cx="27" cy="-26" r="13"/>
          <circle class="inner-ear" cx="28" cy="-27" r="6"/>
        }
        :ox => {
          <path class="horn" d="M 14 -28 Q 34 -30 34 -50 Q 50 -24 26 -16 Z"/>
          <ellipse class="ear" cx="38" cy="-10" rx="11" ry="6"/>
        }
        :fox => {
          <path class="ear" d="M 7 -29 Q 20 -46 35 -51 Q 41 -30 34 -10 Z"/>
          <path class="inner-ear" d="M 19 -29 L 31 -41 L 32 -20 Z"/>
        }
        :rabbit => {
          <ellipse class="ear" cx="12" cy="-40" rx="9" ry="23" transform="rotate(7)"/>
          <ellipse class="inner-ear" cx="12" cy="-42" rx="4" ry="15" transform="rotate(7)"/>
        }
        :chick => <path class="ear" d="M 0 -28 Q -3 -46 10 -47 Q 13 -36 0 -28 Z"/>
      }
    </g>
  }
}

view Markings(voice: Voice) {
  match voice {
    :bear => <ellipse class="patch" cy="14" rx="15" ry="12"/>
    :ox => <ellipse class="patch" cy="19" rx="22" ry="14"/>
    :panda => {
      <ellipse class="patch" cx="-15" cy="-2" rx="9" ry="11" transform="rotate(25 -15 -2)"/>
      <ellipse class="patch" cx="15" cy="-2" rx="9" ry="11" transform="rotate(-25 15 -2)"/>
    }
    :fox => <path class="patch" d="M -37 1 Q -12 -1 0 12 Q 12 -1 37 1 A 37 33 0 0 1 -37 1 Z"/>
    :rabbit | :chick => {}
  }
}

view Nose(voice: Voice) {
  match voice {
    :chick => <path class="beak" d="M -8 9 L 0 3 L 8 9 L 0 17 Z"/>
    :ox => <path class="line" d="M -8 13 v 3 M 8 13 v 3 M -6 24 q 6 3 12 0"/>
    else => {
      <ellipse class="nose" cy="10" rx="4.5" ry="3.2"/>
      <path class="line" d="M -6 18 q 6 4 12 0"/>
    }
  }
}
