// A small drawing of a tune. Higher notes are drawn higher, and long ones twice as wide.
import ../tune { Note, scale_size, spoken }

const beat_width = 22
const step_height = 8
const note_height = 19
const chart_height = (scale_size - 1) * step_height + note_height + 2

// The chart is sized in ems, so that a style sheet can scale it by its font size.
const units_in_an_em = 16.0

data Shape { x: F64, y: F64, width: F64 }

fn middle_of(step: Int) -> F64 {
  F64((scale_size - step) * step_height + 1) + note_height / 2.0
}

fn shape_at(tune: [Note], at: Int) -> Shape {
  left = tune[..at].sum(note => Int(note.beats)) * beat_width
  width = F64(tune[at].beats * beat_width)
  Shape { x: F64(left) + width / 2.0, y: middle_of(tune[at].step), width: width - 3.0 }
}

// `lit` is the place of the note that's sounding, and the last `to_come` notes aren't shown yet.
pub view Chart(tune: List<Note>, label: Str, lit: Int? = none, to_come: Int = 0) {
  live width = tune.sum(note => Int(note.beats)) * beat_width

  <svg
    class="chart"
    viewBox="0 0 {@width} {chart_height}"
    style.width="{F64(@width) / units_in_an_em}em"
    style.--beats={@width / beat_width}
    role="img"
    aria-label="{label}: {spoken(tune)}"
  >
    for step in 1..=scale_size {
      <line class="rule" x2={@width} y1={middle_of(step)} y2={middle_of(step)}/>
    }
    for at in 1..tune.size - to_come {
      (from, to) = (shape_at(tune, at - 1), shape_at(tune, at))
      <line class="contour" x1={from.x} y1={from.y} x2={to.x} y2={to.y}/>
    }
    for at, note in tune key at {
      <NoteMark
        note={note}
        shape={shape_at(tune, at)}
        is_lit={lit == at}
        is_sung={at < tune.size - to_come}
      />
    }
  </svg>
}

view NoteMark(note: Note, shape: Shape, is_lit: Bool, is_sung: Bool) {
  <g
    class="note step-{note.step}"
    class.lit={is_lit}
    class.unsung={not is_sung}
    transform="translate({shape.x} {shape.y})"
  >
    <rect
      x={-shape.width / 2.0}
      y={-note_height / 2.0}
      width={shape.width}
      height={note_height}
      rx={note_height / 2.0}
    />
    <text y="4.2">"{note.step}"</text>
  </g>
}
