import router
import widgets/dialog { ConfirmDialog }
import widgets/toasts { ToastList }
import widgets/tooltips { Tooltips }
import ./corral
import ./game
import ./hunt { Hunt }
import ./keys
import ./moves
import ./save
import ./sound/playback
import ./sound/speaker { Speaker, WebAudio }
import ./steps { steps_of }
import ./thinking
import ./travels { Travels }
import ./verdict
import ./views/calling { Calling }
import ./views/coaxing { Outcome, Question }
import ./views/corral_dialog { Corral }
import ./views/field_guide { FieldGuide }
import ./views/hunch { Hunch }
import ./views/journal { Journal }
import ./views/scene { Scene }
import ./views/victory { Victory }

with Speaker = WebAudio {}

// These cover every handler, action and task. The jackalope only sings a reply that a hunt has
// just given for that call, and a hunt gives none for a call that it hasn't answered.
claim before playback.perform(call, sung) {
  sung.is_empty()
    or any Hunt.reply_to(_, asked) returned answer { asked == call and answer == sung }
}

claim before playback.answer(call, sung, _) {
  any Hunt.reply_to(_, asked) returned answer { asked == call and answer == sung }
}

// The corral's steps come only from a hunt, which gives none for a tune that it could still ask.
claim never uses steps_of except [Hunt.steps_for]

claim before playback.rehearse(sung) {
  any Hunt.steps_for(_, _, _) returned given {
    any step in given { step.tune == sung }
  }
}

// Nothing gets at the secret by playing a spare copy of the hunt, apart from these moves.
claim never uses Hunt.sing except [moves.sing]
claim never uses Hunt.predict except [moves.predict]
claim never uses Hunt.take_hint except [moves.take_hint]
claim never uses Hunt.start_over except [Travels.start_over]

// Nothing forgets a hunt's calls by putting a new hunt in its place, or by beginning a new save.
claim never uses Hunt.new except [Travels.visit]
claim never uses Travels.new except [save.slot]

// Any module can see `save.change`, but only the player's moves and thinking may use it.
claim never uses save.change except [
  moves.sing, moves.take_back, moves.practice, moves.take_hint, moves.start_coaxing,
  moves.stop_coaxing, moves.predict, thinking.toggle_suspicion, thinking.toggle_ruling_out,
  thinking.reorder_hunch, thinking.swap_hunches,
]

// A hint costs a star, and starting over erases a journal, so each waits for a yes.
claim before moves.take_hint() { dialog.confirm returned true }
claim before Travels.start_over(_, _) { dialog.confirm returned true }

// A bare address means whichever canyon was played last, so it's made to name its own before it's
// left. Otherwise Back couldn't find a canyon that isn't on the map.
claim before router.push(_) { router.replace called }

view Page() {
  <main class="light" on.keydown={keys.press(event)}>
    <Scene/>
    <div class="camp">
      <div class="turn" tabindex="-1"><Turn/></div>
      <div class="clues">
        if not game.entries.is_empty() or not game.notebook.hunch.is_empty() { <Hunch/> }
        <Journal/>
      </div>
      <FieldGuide/>
    </div>
    if corral.is_open { <Corral/> }
    <ConfirmDialog/>
    <Tooltips/>
    <ToastList/>
  </main>
}

// The panel for whatever the player does next.
view Turn() {
  if verdict.shown is some(shown) {
    <Outcome verdict={shown}/>
  } else if game.question is some(call) {
    <Question call={call}/>
  } else if game.current.stage() == :won {
    <Victory/>
  } else {
    <Calling/>
  }
}
