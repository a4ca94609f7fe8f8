// Shows how far the calls so far have narrowed things down, without saying which tricks are left.
import ../game
import ../lineup

pub view Suspects() {
  live total = lineup.with_trick_count(game.current.trick_count()).size
  live left = game.current.suspect_count()

  // On this scale, halving the suspects always moves the bar by the same amount.
  live narrowed = 1.0 - F64(max(@left, 1)).ln() / F64(@total).ln()

  <div class="suspects">
    <progress aria-label="How far it’s narrowed down" max="1" value={@narrowed}></progress>
    <p class="aside">
      if @left <= 1 {
        "Only one jackalope fits these replies."
        if game.current.stage() == :calling { " Simple calls help show which." }
      } else {
        "{@left} of {@total} possible jackalopes fit these replies."
      }
    </p>
  </div>
}
