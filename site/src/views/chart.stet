// A small drawing of a tune. Higher notes are drawn higher, and long ones twice as wide.
import ../tune { Note, Step, scale_size, spoken }

const beat_width = 22
const step_height = 8
const note_height = 19
const chart_height = (scale_size - 1) * step_height + note_height + 2

// The chart is sized in ems, so that a style sheet can scale it by its font size.
const units_in_an_em = 16.0

// A chart that wraps fits a phone without shrinking.
const beats_in_a_line = 14
const line_pitch = chart_height + 14

// The room that a note takes up, which is as tall as a line.
data Slot { left: Int, top: Int, width: Int }
data Shape { x: F64, y: F64, width: F64 }

fn middle_of(step: Int) -> F64 {
  F64((scale_size - step) * step_height + 1) + note_height / 2.0
}

fn lay_out(lengths: [Int], wraps: Bool) -> List<Slot> {
  var slots = List<Slot>(), left = 0, top = 0
  for beats in lengths {
    width = beats * beat_width
    if wraps and left + width > beats_in_a_line * beat_width {
      left = 0
      top += line_pitch
    }

    slots.push(Slot { left, top, width })
    left += width
  }

  slots
}

fn shape_in(slot: Slot, step: Int) -> Shape {
  width = F64(slot.width)
  Shape { x: F64(slot.left) + width / 2.0, y: F64(slot.top) + middle_of(step), width: width - 3.0 }
}

// `lit` is the place of the note that's sounding, and the last `to_come` notes aren't shown yet.
// `marked` is a place to point out, which may be the empty one just after the last note.
pub view Chart(
  tune: List<Note>,
  label: Str,
  lit: Int? = none,
  to_come: Int = 0,
  marked: Int? = none,
  wraps: Bool = false,
) {
  live lengths = tune.map(note => Int(note.beats))
  live slots = lay_out(if marked == tune.size { @lengths + [1] } else { @lengths }, wraps)
  live width = @slots.map(slot => slot.left + slot.width).max() else 0
  live last_top = @slots.last()?.top else 0

  fn shape_at(at: Int) -> Shape { shape_in(@slots[at], tune[at].step) }

  <svg
    class="chart"
    viewBox="0 0 {@width} {@last_top + chart_height}"
    style.width="{F64(@width) / units_in_an_em}em"
    style.--beats={@width / beat_width}
    role="img"
    aria-label="{label}: {spoken(tune)}"
  >
    for top in 0..=@last_top by line_pitch {
      for step in 1..=scale_size {
        y = F64(top) + middle_of(step)
        <line class="rule" x2={@width} y1={y} y2={y}/>
      }
    }
    if marked is some(place) {
      <Mark slot={@slots[place]} step={tune.get(place)?.step}/>
    }
    for at in 1..tune.size - to_come {
      (from, to) = (shape_at(at - 1), shape_at(at))
      if @slots[at].left > 0 {
        <line class="contour" x1={from.x} y1={from.y} x2={to.x} y2={to.y}/>
      }
    }
    for at, note in tune key at {
      <NoteMark
        note={note}
        shape={shape_at(at)}
        is_lit={lit == at}
        is_sung={at < tune.size - to_come}
      />
    }
  </svg>
}

// A dashed frame, with a cross wherever the note leaves room, so that it doesn't rest on color.
view Mark(slot: Slot, step: Step?) {
  cross = shape_in(slot, match step {
    none => 4
    some(1..=4) => scale_size
    some(_) => 1
  })

  <rect class="mark" x={slot.left} y={slot.top} width={slot.width} height={chart_height} rx="4"/>
  <path class="cross" d="M -4 -4 L 4 4 M -4 4 L 4 -4" transform="translate({cross.x} {cross.y})"/>
}

view NoteMark(note: Note, shape: Shape, is_lit: Bool, is_sung: Bool) {
  <g
    class="note step-{note.step}"
    class.lit={is_lit}
    class.unsung={not is_sung}
    transform="translate({shape.x} {shape.y})"
  >
    <rect
      x={-shape.width / 2.0}
      y={-note_height / 2.0}
      width={shape.width}
      height={note_height}
      rx={note_height / 2.0}
    />
    <text y="4.2">"{note.step}"</text>
  </g>
}
