// A tune that's held up against the jackalope's real reply. Without one, nothing is marked.
import ../difference { Difference, Kind, first_difference }
import ../tune { Tune }
import ./chart { Chart }

pub view Compared(tune: Tune, real: read Tune?, label: Str, lit: Int? = none, wraps: Bool = false) {
  live difference = if real is some(answer) { first_difference(tune, answer) } else { none }

  <div class="compared">
    <Chart tune={tune} label={label} lit={lit} marked={@difference?.place} wraps={wraps}/>
    if @difference is some(difference) { <Caption difference={difference}/> }
  </div>
}

// The chart's mark in words, which is what a screen reader says of it.
view Caption(difference: Difference) {
  <p class="difference">
    "Goes wrong at note {difference.place + 1}: {in_words(difference.kind)}."
  </p>
}

table in_words(kind: Kind) -> Str {
  :pitch            => "another pitch"
  :length           => "another length"
  :pitch_and_length => "another pitch and length"
  :ran_out          => "it has run out"
  :ran_on           => "the real reply has run out"
}
