// Drawings of pitch, with time running to the right.
import ../rules/pitch
import ../rules/tones { Tone }

// The middle of a voice's range is at y = 0, and this many cents take one unit of the drawing.
const cents_per_unit = 10.0

// The five levels of pitch that textbooks use, in cents.
const levels = [-500.0, -250.0, 0.0, 250.0, 500.0]

const staff_span = (45.0, 255.0)

// An SVG path through a contour, which runs between the two values of x in `span`.
fn path(contour: [F64], span: (F64, F64)) -> Text {
  (left, right) = span
  var points = List<Text>()
  for i, cents in contour {
    x = left + (right - left) * F64(i) / F64(contour.size - 1)
    points.push("{x.to_fixed(1)} {y_of(cents).to_fixed(1)}")
  }

  "M " + points.join(" L ")
}

pub fn y_of(cents: F64) -> F64 { 0.0 - cents / cents_per_unit }

// A voice's own range as five lines, with room above and below for an exaggerated tone.
pub view Staff(label: Str, children: view(), ...svg) {
  <svg class="staff" viewBox="0 -92 300 190" role="img" aria-label={label} ...>
    for i, cents in levels key i {
      <line x1="14" x2="286" y1={y_of(cents)} y2={y_of(cents)}/>
    }
    children()
  </svg>
}

// One tone's curve. While it's sounding, it's traced in time with the voice.
pub view Curve(
  tone: Tone,
  contour: [F64],
  span: (F64, F64) = staff_span,
  sounding_ms: Int? = none,
) {
  live shape = path(contour, span)

  <g class="tone-{tone.name}">
    <path class="curve" class.faint={sounding_ms is not none} d={@shape}/>
    if sounding_ms is some(length) {
      <path class="trace" d={@shape} pathLength="1" style.animation-duration="{length}ms"/>
    }
  </g>
}

// The tone that a student picked by mistake, on a Staff.
pub view MistakenCurve(tone: Tone, contour: [F64]) {
  <path class="mistaken tone-{tone.name}" d={path(contour, staff_span)}/>
}

// A tone's shape, at the size of an icon.
pub view Glyph(tone: Tone, ...svg) {
  <svg class="glyph tone-{tone.name}" viewBox="-12 -66 174 132" aria-hidden="true" ...>
    <path d={path(pitch.contour(tone, :natural), (0.0, 150.0))}/>
  </svg>
}
