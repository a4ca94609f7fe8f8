// The grid that a tune is tapped into. Each note is a column of radio buttons, which gives it the
// arrow keys and a name for screen readers.
import icons { Icon }
import ../draft { Grid }
import ../tune { Note, scale_size, step_name }

pub view Composer(grid: Grid) {
  live notes = draft.notes_in(grid)
  live room = draft.room_in(grid)
  live is_full = @notes.size >= @room

  <div id={grid.id} class="composer" tabindex="-1">
    <div class="keys">
      for step in reverse 1..=scale_size {
        <button
          type="button"
          class="plain step-{step}"
          aria-label="Add {step_name(step)}"
          aria-disabled={@is_full}
          on.click={draft.add(grid, step)}
        >
          <b>"{step}"</b>
          {step_name(step)}
        </button>
      }
    </div>
    for at, note in @notes key at {
      <Column
        note={note}
        place={at + 1}
        on.set={draft.change(grid, at, value)}
        on.remove={draft.remove(grid, at)}
      />
    }
    if not @is_full {
      // This does the same as the keys, so it's left to the pointer.
      <div class="open-lanes" style.flex-grow={@room - @notes.size} aria-hidden="true">
        for step in reverse 1..=scale_size {
          <div class="lane step-{step}" role="presentation" on.click={draft.add(grid, step)}></div>
        }
        if @notes.is_empty() { <p>"Tap high or low to add a note"</p> }
      </div>
    }
  </div>
}

view Column(note: Note, place: Int, on.set: Note, on.remove) {
  <div class="column" class.long={note.is_long()}>
    <div role="radiogroup" aria-label="Note {place}">
      for step in reverse 1..=scale_size {
        <label class="lane step-{step}">
          <input
            type="radio"
            name="note-{place}"
            aria-label="Note {place}: {step_name(step)}"
            checked={note.step == step}
            on.change={on.set(Note { ..note, step })}
          />
          <span aria-hidden="true">"{step}"</span>
        </label>
      }
    </div>
    <button
      type="button"
      class="plain hold"
      aria-label="Hold note {place}"
      aria-pressed={note.is_long()}
      on.click={on.set(note.with_other_length())}
    >
      "hold"
    </button>
    <button
      type="button"
      class="plain remove"
      aria-label="Remove note {place}"
      on.click={on.remove()}
    >
      <Icon name={icons.x}/>
    </button>
  </div>
}
