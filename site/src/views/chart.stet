// A small drawing of a tune. Higher notes are drawn higher, and long ones twice as wide.
import ../tune { Note, scale_size, spoken }

const beat_width = 22
const step_height = 8
const note_height = 19
const chart_height = (scale_size - 1) * step_height + note_height + 2

// The chart is sized in ems, so that a style sheet can scale it by its font size.
const units_in_an_em = 16.0

data Shape { x: F64, y: F64, width: F64 }

fn middle_of(step: Int) -> F64 {
  F64((scale_size - step) * step_height + 1) + note_height / 2.0
}

fn width_of(tune: [Note]) -> Int { tune.sum(note => Int(note.beats)) * beat_width }

fn shape_at(tune: [Note], at: Int) -> Shape {
  left = width_of(tune[..at])
  width = F64(tune[at].beats * beat_width)
  Shape { x: F64(left) + width / 2.0, y: middle_of(tune[at].step), width: width - 3.0 }
}

// `lit` is the place of the note that's sounding, and the last `to_come` notes aren't shown yet.
// `marked` is a place to point out, which may be the empty one just after the last note.
pub view Chart(tune: List<Note>, label: Str, lit: Int? = none, to_come: Int = 0, marked: Int? = none) {
  live width = width_of(tune) + if marked == tune.size { beat_width } else { 0 }

  <svg
    class="chart"
    viewBox="0 0 {@width} {chart_height}"
    style.width="{F64(@width) / units_in_an_em}em"
    style.--beats={@width / beat_width}
    role="img"
    aria-label="{label}: {spoken(tune)}"
  >
    for step in 1..=scale_size {
      <line class="rule" x2={@width} y1={middle_of(step)} y2={middle_of(step)}/>
    }
    if marked is some(place) { <Mark tune={tune} place={place}/> }
    for at in 1..tune.size - to_come {
      (from, to) = (shape_at(tune, at - 1), shape_at(tune, at))
      <line class="contour" x1={from.x} y1={from.y} x2={to.x} y2={to.y}/>
    }
    for at, note in tune key at {
      <NoteMark
        note={note}
        shape={shape_at(tune, at)}
        is_lit={lit == at}
        is_sung={at < tune.size - to_come}
      />
    }
  </svg>
}

// A dashed frame, with a cross wherever the note leaves room, so that it doesn't rest on color.
view Mark(tune: List<Note>, place: Int) {
  left = width_of(tune[..place])
  (width, cross_step) = match tune.get(place) {
    some(note) => (note.beats * beat_width, if note.step > 4 { 1 } else { scale_size })
    none => (beat_width, 4)
  }

  <rect class="mark" x={left} width={width} height={chart_height} rx="4"/>
  <path
    class="cross"
    d="M -4 -4 L 4 4 M -4 4 L 4 -4"
    transform="translate({left + width / 2} {middle_of(cross_step)})"
  />
}

view NoteMark(note: Note, shape: Shape, is_lit: Bool, is_sung: Bool) {
  <g
    class="note step-{note.step}"
    class.lit={is_lit}
    class.unsung={not is_sung}
    transform="translate({shape.x} {shape.y})"
  >
    <rect
      x={-shape.width / 2.0}
      y={-note_height / 2.0}
      width={shape.width}
      height={note_height}
      rx={note_height / 2.0}
    />
    <text y="4.2">"{note.step}"</text>
  </g>
}
