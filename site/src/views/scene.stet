// The canyon, with the cowhand on one rim and the jackalope on the other.
import ../game
import ./jackalope { Hideout }
import ./scenery { Backdrop, Cowhand }

pub view Scene() {
  <div class="scene sky-{game.here.sky.name}">
    <Backdrop/>
    <header>
      <hgroup>
        <h1>"The Jackalope Yodels Back"</h1>
        <p>
          "{game.here.name} · {game.current.secret.size.with_noun("secret trick", "secret tricks")}"
        </p>
      </hgroup>
    </header>
    <div class="rims">
      <div class="rim"><Cowhand/></div>
      <div class="rim"><Hideout key={game.here.number} trust={game.current.right_so_far()}/></div>
    </div>
  </div>
}
