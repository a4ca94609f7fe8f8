// The dialog that explains the game.
import widgets/shortcuts
import ../keys
import ./controls { HeadedDialog }

pub view Help(on.close) {
  <HeadedDialog class="help" aria-label="Help" on.close={on.close()}>
    view heading() { <h2>"How to coax a jackalope"</h2> }
    <ol>
      <li>
        <b>"Sing. "</b>
        "Tap in up to six notes. A note lasts one beat, or two if you hold it, which makes it long. If your finger slips, press Take it back on the journal’s newest call. You can do that once in a hunt, and never for a final call."
      </li>
      <li>
        <b>"Listen. "</b>
        "The jackalope knows up to three different tricks from the field guide. It always uses them in the same order, each on the tune that the last one made."
      </li>
      <li>
        <b>"Think. "</b>
        "Some tricks sleep until they meet a leap, a skip, a repeat or a long note. Try a single note, and then change one thing at a time."
      </li>
      <li>
        <b>"Practice. "</b>
        "In the corral, a tame jackalope sings any tune by your hunch, a trick at a time. Add a rival hunch, and it can find a call that tells the two apart. Practice is free, but a tune that you practice counts as tried, and the corral is shut during final calls."
      </li>
      <li>
        <b>"Coax. "</b>
        "Predict its replies to three calls that you haven’t tried. Between them, they wake every trick it knows. Miss one, and you start a new three."
      </li>
    </ol>
    <div class="wide-only">
      <h3>"Keys"</h3>
      <shortcuts.Sheet commands={keys.commands}/>
    </div>
  </HeadedDialog>
}
