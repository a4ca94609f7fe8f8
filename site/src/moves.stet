// The player's moves in a hunt, with what's then sung and shown.
import widgets/dialog
import widgets/toasts
import ./game
import ./riding
import ./save
import ./sound/playback
import ./tune { Tune }
import ./verdict { Verdict }

// Each canyon has its own run of seeds, one for each size of journal, so that two with the same
// jackalope ask different calls. It's harmless if a journal outgrows that, but another number here
// would change every canyon's final calls.
const seeds_per_canyon = 1000

task arrive {
  restart on riding.here.number

  clear_the_air()
}

// This is a task because the call may have been taken back in another tab.
task drop_taken_back_duet {
  run while game.current.taken_back == playback.duet.call
    and game.reply_to(playback.duet.call) is none

  playback.end_duet()
}

fn clear_the_air() {
  verdict.dismiss()
  playback.stop()
}

pub fn sing(call: Tune) {
  if game.current.stage() != :calling { return }
  verdict.dismiss()
  game.change(it => it.hunt.sing(call))
  replay(call)
}

// Nothing is played for a call that isn't in the journal, such as one that came too late, after
// another tab had started a round.
pub fn replay(call: Tune) {
  if game.reply_to(call) is some(answer) { playback.perform(call, answer) }
}

// Returns false if another tab has moved on, and then doesn't even make this the last canyon
// played.
pub fn take_back(call: Tune) -> Bool {
  save.change(riding.here, it => it.hunt.take_back(call), is_kept: was_taken => was_taken)
}

pub fn practice(call: Tune) { game.change(it => it.hunt.practice(call)) }

pub fn take_hint() { game.change(it => it.hunt.take_hint()) }

pub fn start_coaxing() {
  // Backing off and starting again brings the same calls, until the journal changes or one of them
  // is tried.
  seed = riding.here.number * seeds_per_canyon + game.entries.size
  game.change(it => it.hunt.start_coaxing(seed))
  if game.current.stage() == :calling {
    toasts.show("You’ve tried every call that it could ask you.")
  }

  play_question()
}

pub fn stop_coaxing() {
  game.change(it => it.hunt.stop_coaxing())
  playback.stop()
}

pub fn play_question() {
  if game.question is some(call) { playback.perform(call, []) }
}

pub fn predict(guess: Tune) {
  call: Tune = game.question else return
  was_waiting = game.change(it => it.hunt.predict(call, guess))
  if not was_waiting { return }
  answer = game.reply_to(call) else panic("a call is answered once it's been predicted")
  has_won = game.current.stage() == :won
  playback.answer(call, answer, has_encore: has_won)
  if not has_won { verdict.show(Verdict { call, guess, answer }) }
}

pub fn leave_verdict() {
  verdict.dismiss()
  play_question()
}

pub action ask_to_start_over() {
  skip if running

  number = riding.here.number
  detail = "This erases your journal, your hunches and any stars for {riding.here.name}. The jackalope keeps its tricks, and won’t ask you a call that you’ve already tried."
  if await dialog.confirm(
    "Start over?",
    detail: detail,
    accept: "Start over",
    is_destructive: true,
  ) {
    save.start_over(number)
    clear_the_air()
  }
}
