// The player's hunt in the canyon that they're in.
import extra/sortable
import widgets/dialog
import widgets/toasts
import ./notebook { Side }
import ./riding
import ./save
import ./sound/playback
import ./travels { Visit }
import ./tricks { Trick }
import ./tune { Tune }

// The last two fields say how the prediction left the hunt.
pub data Verdict { call: Tune, guess: Tune, answer: Tune, entry_count: Int, next_call: Tune? }

pub live visit = save.progress.visit(riding.here)
pub live current = @visit.hunt
pub live notebook = @visit.notebook
pub live entries = @current.entries()
pub live question = @current.question()

// The latest prediction, until the player has looked it over.
pub var verdict: Verdict? = none

// Another tab may move the hunt on while a verdict is showing here.
task drop_stale_verdict {
  run while @verdict is some(shown)
    and (shown.entry_count != @entries.size or shown.next_call != @question)

  @verdict = none
}

// This is a task because the call may have been taken back in another tab.
task drop_taken_back_duet {
  run while @current.taken_back == playback.duet.call and reply_to(playback.duet.call) is none

  playback.end_duet()
}

task arrive {
  restart on riding.here.number

  @verdict = none
  playback.stop()
}

pub action ask_to_start_over() {
  skip if running

  number = riding.here.number
  detail = "This erases your journal, your hunches and any stars for {riding.here.name}. The jackalope keeps its tricks, and won’t ask you a call that you’ve already tried."
  if await dialog.confirm(
    "Start over?",
    detail: detail,
    accept: "Start over",
    is_destructive: true,
  ) {
    save.start_over(number)
    @verdict = none
    playback.stop()
  }
}

// This makes it the last canyon played, even if the visit stays as it was.
fn change<R: Owned>(make_change: pure fn(edit Visit) -> R) -> R {
  save.change(riding.here, make_change, is_kept: _ => true)
}

pub fn sing(call: Tune) {
  if @current.stage() != :calling { return }
  @verdict = none
  change(it => it.hunt.sing(call))
  replay(call)
}

// Returns false if another tab has moved on, and then doesn't even make this the last canyon
// played.
pub fn take_back(call: Tune) -> Bool {
  save.change(riding.here, it => it.hunt.take_back(call), is_kept: was_taken => was_taken)
}

pub fn reply_to(call: Tune) -> Tune? { @current.reply_to(call) }

// Nothing is played for a call that isn't in the journal, such as one that came too late, after
// another tab had started a round.
pub fn replay(call: Tune) {
  if reply_to(call) is some(answer) { playback.perform(call, answer) }
}

pub fn start_coaxing() {
  // Backing off and starting again brings the same calls, until the journal changes or one of them
  // is tried.
  seed = riding.here.number * 1000 + @entries.size
  change(it => it.hunt.start_coaxing(seed))
  if @current.stage() == :calling {
    toasts.show("You’ve tried every call that it could ask you.")
  }

  play_question()
}

pub fn stop_coaxing() {
  change(it => it.hunt.stop_coaxing())
  playback.stop()
}

pub fn play_question() {
  if @question is some(call) { playback.perform(call, []) }
}

pub fn predict(guess: Tune) {
  call: Tune = @question else return
  was_waiting = change(it => it.hunt.predict(call, guess))
  if not was_waiting { return }
  answer = reply_to(call) else panic("a call is answered once it's been predicted")
  has_won = @current.stage() == :won
  playback.answer(call, answer, has_encore: has_won)
  if not has_won {
    @verdict = Verdict { call, guess, answer, entry_count: @entries.size, next_call: @question }
  }
}

pub fn leave_verdict() {
  @verdict = none
  play_question()
}

pub fn practice(call: Tune) { change(it => it.hunt.practice(call)) }

pub fn take_hint() { change(it => it.hunt.take_hint()) }

pub fn toggle_suspicion(trick: Trick, side: Side = :hunch) {
  change(it => it.notebook.toggle_suspicion(trick, side: side))
}

pub fn toggle_ruling_out(trick: Trick) { change(it => it.notebook.toggle_ruling_out(trick)) }

pub fn reorder_hunch(side: Side, move: sortable.Move<Int>) {
  change(it => move.apply(edit it.notebook.tricks(side), trick => Int(trick)))
}

pub fn swap_hunches() { change(it => it.notebook.swap_hunches()) }
