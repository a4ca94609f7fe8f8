// The tune that's being tapped in. It's a prediction while a final call is waiting, and otherwise a
// call. They're kept apart, so that a half-made call is still there after a round of predictions.
import ./finals { longest_guess }
import ./game
import ./sound/playback
import ./tune { Note, Step, Tune, longest_call }

var call: Tune = []
var guess: Tune = []

pub live is_open = game.verdict is none and game.current.stage() != :won
live is_guess = game.question is not none
pub live notes = if @is_guess { @guess } else { @call }
pub live room = if @is_guess { longest_guess } else { longest_call }

task start_each_guess_afresh {
  restart on game.question

  @guess = []
}

pub fn set(tune: Tune) {
  if @is_guess { @guess = tune } else { @call = tune }
}

pub fn add(step: Step) {
  if @notes.size >= @room { return }
  set(@notes + [Note { step }])
  playback.hum(Note { step })
}

pub fn change(at: Int, note: Note) {
  var changed = copy @notes
  changed[at] = note
  set(changed)
  playback.hum(note)
}

pub fn remove(at: Int) {
  var changed = copy @notes
  changed.remove(at)
  set(changed)
}

pub fn send() {
  tune: Tune = @notes
  if tune.is_empty() { return }
  if @is_guess {
    @guess = []
    game.predict(tune)
  } else {
    game.sing(tune)

    // The call is kept if it came too late, after another tab had started a round.
    if game.reply_to(tune) is not none { @call = [] }
  }
}
