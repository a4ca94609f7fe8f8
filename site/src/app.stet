import widgets/dialog { ConfirmDialog }
import widgets/toasts { ToastList }
import widgets/tooltips { Tooltips }
import ./game
import ./keys
import ./sound/speaker { Speaker, WebAudio }
import ./views/calling { Calling }
import ./views/coaxing { Outcome, Question }
import ./views/field_guide { FieldGuide }
import ./views/hunch { Hunch }
import ./views/journal { Journal }
import ./views/scene { Scene }
import ./views/victory { Victory }

with Speaker = WebAudio {}

view Page() {
  <main class="light" on.keydown={keys.press(event)}>
    <Scene/>
    <div class="camp">
      <div class="turn" tabindex="-1"><Turn/></div>
      <div class="clues">
        if not game.entries.is_empty() or not game.notebook.hunch.is_empty() { <Hunch/> }
        <Journal/>
      </div>
      <FieldGuide/>
    </div>
    <ConfirmDialog/>
    <Tooltips/>
    <ToastList/>
  </main>
}

// The panel for whatever the player does next.
view Turn() {
  if game.verdict is some(verdict) {
    <Outcome verdict={verdict}/>
  } else if game.question is some(call) {
    <Question call={call}/>
  } else if game.current.stage() == :won {
    <Victory/>
  } else {
    <Calling/>
  }
}
