// The player's hunt in the canyon that they're in. moves.stet and thinking.stet change it.
import ./riding
import ./save
import ./travels { Visit }
import ./tune { Tune }

pub live visit = save.progress.visit(riding.here)
pub live current = @visit.hunt
pub live notebook = @visit.notebook
pub live entries = @current.entries()
pub live question = @current.question()

pub fn reply_to(call: Tune) -> Tune? { @current.reply_to(call) }

// This makes it the last canyon played, even if the visit stays as it was.
pub fn change<R: Owned>(make_change: pure fn(edit Visit) -> R) -> R {
  save.change(riding.here, make_change, is_kept: _ => true)
}
