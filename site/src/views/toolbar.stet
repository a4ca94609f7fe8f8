// The buttons in the top corner of the sky.
import icons { Icon }
import ../sound/playback

pub view Toolbar() {
  <nav aria-label="Game">
    <button
      class="icon"
      aria-label="Mute"
      aria-pressed={playback.is_muted}
      data-tip={if playback.is_muted { "Turn the sound on" } else { "Mute" }}
      on.click={playback.toggle_mute()}
    >
      <Icon name={if playback.is_muted { icons.volume_x } else { icons.volume_2 }}/>
    </button>
  </nav>
}
