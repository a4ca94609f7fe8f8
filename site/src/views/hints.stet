// The old-timer, who names the tricks one at a time for a player who's stuck.
import icons { Icon }
import widgets/dialog
import ../game
import ../guide
import ../moves

const openings: List<Text> = ["This one starts with", "Then comes", "And it ends with"]

pub view HintButton() {
  fn ask() {
    detail = "She’ll name the next trick in the chain, and you’ll give up the star for no hints."
    if await dialog.confirm("Ask the old-timer?", detail: detail, accept: "Ask her") {
      moves.take_hint()
    }
  }

  if game.current.stage() != :won and game.current.hints().size < game.current.trick_count() {
    <button class="ghost small" on.click={await ask()}>
      <Icon name={icons.lightbulb}/>"Get a hint"
    </button>
  }
}

pub view Hints() {
  live hints = game.current.hints()
  live sentences = List.filled_by(@hints.size, at => "{openings[at]} {guide.name_of(@hints[at])}.")

  if not @hints.is_empty() {
    <p class="hint" role="status">"The old-timer says: “{@sentences.join(" ")}”"</p>
  }
}
