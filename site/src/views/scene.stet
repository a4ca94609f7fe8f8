// The canyon, with the cowhand on one rim and the jackalope on the other.
import ../game
import ../riding
import ../sound/playback
import ../sound/score { Voice }
import ../tune { Tune }
import ./chart { Chart }
import ./toolbar { Toolbar }
import ./jackalope { Hideout }
import ./scenery { Backdrop, Cowhand }

pub view Scene() {
  <div id="scene" class="scene sky-{riding.here.sky.name}">
    <Backdrop/>
    <header>
      <hgroup>
        <h1>"The Jackalope Yodels Back"</h1>
        <p>
          "{riding.here.name} · {game.current.trick_count().with_noun("secret trick", "secret tricks")}"
        </p>
      </hgroup>
      <Toolbar/>
    </header>
    <div class="rims">
      <div class="rim"><Cowhand is_singing={playback.sounding_place(:cowhand) is not none}/></div>
      if game.entries.is_empty() {
        <p class="invitation">"Something’s hiding across the canyon. Sing it a few notes."</p>
      }
      // The journal has the same tunes, so a screen reader needn't meet them here too.
      <div class="songs" aria-hidden="true">
        <Song voice={:cowhand} tune={playback.duet.call}/>
        <Song voice={:jackalope} tune={playback.duet.reply}/>
      </div>
      <div class="rim">
        <Hideout
          key={riding.here.number}
          trust={game.current.right_so_far()}
          is_singing={playback.sounding_place(:jackalope) is not none}
        />
      </div>
    </div>
  </div>
}

view Song(voice: Voice, tune: Tune) {
  live to_come = playback.notes_to_come(voice)

  <div class="song {voice.name}" class.begun={@to_come < tune.size}>
    if not tune.is_empty() {
      <Chart tune={tune} label="Song" lit={playback.sounding_place(voice)} to_come={@to_come}/>
    }
  </div>
}
