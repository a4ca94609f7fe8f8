// The verdict on the latest prediction, which shows until the player has looked it over.
import ./game
import ./tune { Tune }

pub data Verdict { call: Tune, guess: Tune, answer: Tune }

// How far the hunt has got. Hints, hunches and practice don't change it.
data Standing { entry_count: Int = 0, question: Tune? = none }

pub var shown: Verdict? = none

live standing = Standing { entry_count: game.entries.size, question: game.question }
var standing_when_shown = Standing {}

// Another tab may move the hunt on while a verdict is showing here.
task dismiss_when_stale {
  run while @shown is not none and @standing != @standing_when_shown

  dismiss()
}

// Call this once the prediction has been made.
pub fn show(verdict: Verdict) {
  @shown = verdict
  @standing_when_shown = @standing
}

pub fn dismiss() { @shown = none }
