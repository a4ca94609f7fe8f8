// The buttons in the top corner of the sky.
import icons { Icon }
import ../corral
import ../sound/playback
import ./help { Help }
import ./trail_map { TrailMap }

pub view Toolbar() {
  var shows_map = false
  var shows_help = false

  <nav aria-label="Game">
    <button
      aria-label="Corral"
      disabled={corral.is_shut}
      data-tip={if corral.is_shut { "Shut during final calls" } else { "Try out your hunches" }}
      on.click={corral.enter()}
    >
      <Icon name={icons.fence}/><span class="wide-only">"Corral"</span>
    </button>
    <button aria-label="Canyons" on.click={@shows_map = true}>
      <Icon name={icons.map}/><span class="wide-only">"Canyons"</span>
    </button>
    <MuteButton/>
    <button
      class="icon"
      aria-label="How to play"
      data-tip="How to play"
      on.click={@shows_help = true}
    >
      <Icon name={icons.circle_question_mark}/>
    </button>
  </nav>
  if @shows_help { <Help on.close={@shows_help = false}/> }
  if @shows_map { <TrailMap on.close={@shows_map = false}/> }
}

pub view MuteButton(...button) {
  <button
    class="icon"
    aria-label="Mute"
    aria-pressed={playback.is_muted}
    data-tip={if playback.is_muted { "Turn the sound on" } else { "Mute" }}
    on.click={playback.toggle_mute()}
    ...
  >
    <Icon name={if playback.is_muted { icons.volume_x } else { icons.volume_2 }}/>
  </button>
}
