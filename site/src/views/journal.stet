// Every call that the jackalope has answered, with the newest on top.
import icons { Icon }
import ../corral
import ../draft
import ../game
import ../hunt { Entry }
import ../moves
import ../sound/playback
import ../sound/score { Voice }
import ../stars
import ../tune { notes, spoken }
import ./chart { Chart }
import ./controls { IconButton }
import ./hunch { Mismatch }
import ./suspects { Suspects }

pub view Journal() {
  task show_newest {
    restart on game.entries.size

    Window.scroll("entries", 0, 0)
  }

  <section class="panel journal" aria-label="Journal" tabindex="-1">
    <header>
      <h2>"Journal"</h2>
      <p class="aside" tabindex="0" data-tip="Sing all you like. Staying within par earns a star.">
        "{stars.calls_used(game.current).with_noun("call", "calls")} · par {stars.par(game.current)}"
      </p>
    </header>
    if game.entries.is_empty() {
      <Welcome/>
    } else {
      <Suspects/>
      <ol id="entries">
        for at, entry in reverse game.entries key at {
          <Exchange entry={entry} number={at + 1}/>
        }
      </ol>
    }
    <p class="sr-only" role="status">
      if not playback.duet.reply.is_empty() { "It yodels {spoken(playback.duet.reply)}." }
    </p>
  </section>
}

view Welcome() {
  <div class="welcome">
    <blockquote>"Cowhands say the jackalope never repeats a tune the way it heard it."</blockquote>
    <p>
      "Sing a few notes, and hear what comes back. Work out its secret tricks, then predict three of its replies to coax it out."
    </p>
    <button on.click={moves.sing(notes("1 3 5-"))}>"Try do, mi, sol"</button>
  </div>
}

view Exchange(entry: Entry, number: Int) {
  live answer = game.reply_to(entry.call) else panic("a call in the journal has a reply")
  live is_playing = playback.duet.call == entry.call

  fn lit(voice: Voice) -> Int? {
    if @is_playing { playback.sounding_place(voice) } else { none }
  }

  fn take_back() {
    if moves.take_back(entry.call) { draft.put_in_grid(entry.call) }
  }

  <li>
    <header>
      <h3>"Call {number}"</h3>
      if game.current.is_miss(entry) {
        <span class="tag bad">"Missed"</span>
      } else if entry.guess is not none {
        <span class="tag good">"Predicted"</span>
      } else if @answer == entry.call {
        <span class="tag">"Came back unchanged"</span>
      }
      <IconButton
        icon={icons.fence}
        label="Practice call {number}"
        tip="Practice it in the corral"
        disabled={corral.is_shut}
        on.click={corral.bring(entry.call)}
      />
      <IconButton
        icon={icons.pencil}
        label="Vary call {number}"
        tip="Vary this call"
        disabled={game.current.stage() != :calling}
        on.click={draft.put_in_grid(entry.call)}
      />
      <IconButton
        icon={icons.play}
        label="Hear call {number} again"
        tip="Hear it again"
        on.click={moves.replay(entry.call)}
      />
    </header>
    <div class="tunes">
      <Chart tune={entry.call} label="Call" lit={lit(:cowhand)}/>
      <Icon name={icons.arrow_right}/>
      <Chart
        tune={@answer}
        label="Reply"
        lit={lit(:jackalope)}
        to_come={if @is_playing { playback.notes_to_come(:jackalope) } else { 0 }}
      />
    </div>
    if game.current.can_take_back(entry.call) {
      <button
        class="small take-back"
        data-tip="You can do this only once in a hunt, so that par still means something"
        on.click={take_back()}
      >
        <Icon name={icons.undo_2}/>"Take it back"
      </button>
    }
    <Mismatch call={entry.call} real={@answer}/>
  </li>
}
