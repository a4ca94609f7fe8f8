// The canyon that the player is in, and their hunt there.
import widgets/toasts
import ./canyon
import ./chain { reply }
import ./hunt { Hunt }
import ./sound/playback
import ./tune { Tune }

pub data Verdict { call: Tune, guess: Tune, answer: Tune }

pub var here = canyon.numbered(1)
pub var current = Hunt(@here.secret)
pub live entries = @current.entries()
pub live question = @current.question()

// The latest prediction, until the player has looked it over.
pub var verdict: Verdict? = none

pub fn sing(call: Tune) {
  if @current.stage() != :calling { return }
  @verdict = none
  @current.sing(call)
  replay(call)
}

pub fn replay(call: Tune) { playback.perform(call, reply(@current.secret, call)) }

pub fn start_coaxing() {
  // Backing out and starting again brings the same calls, so nobody can shop for easy ones.
  seed = @here.number * 1000 + @entries.size
  @current.start_coaxing(seed)
  if @question is none {
    toasts.show("You’ve tried every call that it could ask you.")
  }

  play_question()
}

pub fn stop_coaxing() {
  @current.stop_coaxing()
  playback.stop()
}

pub fn play_question() {
  if @question is some(call) { playback.perform(call, []) }
}

pub fn predict(guess: Tune) {
  call: Tune = @question else return
  answer = reply(@current.secret, call)
  @current.predict(guess)
  playback.answer(call, answer)
  if @current.stage() != :won { @verdict = Verdict { call, guess, answer } }
}

pub fn leave_verdict() {
  @verdict = none
  play_question()
}
