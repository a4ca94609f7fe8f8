// The buttons in the top corner of the sky.
import icons { Icon }
import ../sound/playback
import ./trail_map { TrailMap }

pub view Toolbar() {
  var shows_map = false

  <nav aria-label="Game">
    <button aria-label="Canyons" on.click={@shows_map = true}>
      <Icon name={icons.map}/><span class="wide-only">"Canyons"</span>
    </button>
    <button
      class="icon"
      aria-label="Mute"
      aria-pressed={playback.is_muted}
      data-tip={if playback.is_muted { "Turn the sound on" } else { "Mute" }}
      on.click={playback.toggle_mute()}
    >
      <Icon name={if playback.is_muted { icons.volume_x } else { icons.volume_2 }}/>
    </button>
  </nav>
  if @shows_map { <TrailMap on.close={@shows_map = false}/> }
}
