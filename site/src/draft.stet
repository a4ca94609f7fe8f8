// The tunes that are being tapped in. The turn's grid has a prediction while a final call is
// waiting, and otherwise a call. They're kept apart, so that a half-made call is still there after
// a round of predictions. The corral has a grid of its own.
import ./finals { longest_guess }
import ./game
import ./moves
import ./sound/playback
import ./tune { Note, Step, Tune, longest_call }
import ./verdict

pub table Grid | id: Literal {
  turn         | "composer"
  corral       | "corral-composer"
}

var call: Tune = []
var guess: Tune = []
var practice: Tune = []

pub live is_open = verdict.shown is none and game.current.stage() != :won
live is_guess = game.question is not none
pub live notes = if @is_guess { @guess } else { @call }
pub live room = if @is_guess { longest_guess } else { longest_call }

task start_each_guess_afresh {
  restart on game.question

  @guess = []
}

pub fn notes_in(grid: Grid) -> Tune {
  if grid == :corral { @practice } else { @notes }
}

pub fn room_in(grid: Grid) -> Int {
  if grid == :corral { longest_call } else { @room }
}

pub fn set(tune: Tune, grid: Grid = :turn) {
  if grid == :corral { @practice = tune } else if @is_guess { @guess = tune } else { @call = tune }
}

pub fn add(grid: Grid, step: Step) {
  if notes_in(grid).size >= room_in(grid) { return }
  set(notes_in(grid) + [Note { step }], grid: grid)
  playback.hum(Note { step })
}

pub fn change(grid: Grid, at: Int, note: Note) {
  var changed = notes_in(grid)
  changed[at] = note
  set(changed, grid: grid)
  playback.hum(note)
}

pub fn remove(grid: Grid, at: Int) {
  var changed = notes_in(grid)
  changed.remove(at)
  set(changed, grid: grid)
}

pub fn send() {
  tune: Tune = @notes
  if tune.is_empty() { return }
  if @is_guess {
    @guess = []
    moves.predict(tune)
  } else {
    moves.sing(tune)

    // The call is kept if it came too late, after another tab had started a round.
    if game.reply_to(tune) is not none { @call = [] }
  }
}
