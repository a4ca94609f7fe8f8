// The panels for the final calls: one to make a prediction, and one to see how it went.
import icons { Icon }
import ../draft
import ../finals { final_count }
import ../game
import ../moves
import ../tune { Tune }
import ../verdict { Verdict }
import ./chart { Chart }
import ./compared { Compared }
import ./composer { Composer }

pub view Question(call: Tune) {
  live is_empty = draft.notes_in(:turn).is_empty()

  <form class="panel question" aria-label="Your prediction" on.submit={draft.send()}>
    <div class="asking">
      <div>
        <h2>"Final call {game.current.right_so_far() + 1} of {final_count}"</h2>
        <p class="aside">"Tap in what it will yodel back."</p>
      </div>
      <button
        type="button"
        class="plain call"
        aria-label="Hear the final call"
        on.click={moves.play_question()}
      >
        <Icon name={icons.play}/>
      </button>
      <Chart tune={call} label="Final call"/>
    </div>
    <Composer grid={:turn}/>
    <div class="row">
      <button class="primary" disabled={@is_empty}>"Predict"</button>
      <button type="button" class="ghost" on.click={draft.set(:turn, call)}>"Copy the call"</button>
      <button type="button" class="ghost" disabled={@is_empty} on.click={draft.set(:turn, [])}>
        "Clear"
      </button>
      <button
        type="button"
        class="ghost end"
        data-tip="End this round, and try more calls"
        on.click={moves.stop_coaxing()}
      >
        "Back off"
      </button>
    </div>
  </form>
}

pub view Outcome(verdict: Verdict) {
  live is_right = verdict.guess == verdict.answer

  <section class="panel outcome" class.right={@is_right} aria-label="How your prediction went">
    <div id="outcome">
      if @is_right {
        <h2>"Note for note!"</h2>
        <p>
          "Something stirs behind the boulder. {final_count - game.current.right_so_far()} to go."
        </p>
      } else {
        <h2>"You spooked it"</h2>
        <p>"Its reply is in your journal. When you’re ready, there will be three new calls."</p>
      }
    </div>
    <dl>
      <Line label="The call" tune={verdict.call}/>
      if not @is_right {
        <div id="miss">
          <dt>"You predicted"</dt>
          <dd><Compared tune={verdict.guess} real={verdict.answer} label="You predicted"/></dd>
        </div>
      }
      <Line label="It yodeled" tune={verdict.answer}/>
    </dl>
    <button
      class="primary"
      autofocus
      aria-describedby={if @is_right { "outcome" } else { "outcome miss" }}
      on.click={moves.leave_verdict()}
    >
      if @is_right { "Next call" } else { "Keep listening" }
    </button>
  </section>
}

view Line(label: Str, tune: Tune) {
  <div><dt>{label}</dt><dd><Chart tune={tune} label={label}/></dd></div>
}
